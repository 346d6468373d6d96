// A badge for how well a boundary survives, such as 5/6. An unplaced one has a question mark.
import ./support { Support }

pub view Score(support: Support) {
  live standing = support.standing()
  live meaning = if support.is_placed {
    "survives {support.found} of the {support.judged} choices that can judge it"
  } else {
    @standing.meaning
  }

  <span class="score standing-{@standing.name}" title="{@standing.label}: it {@meaning}">
    if support.is_placed { "{support.found}/{support.judged}" } else { "?" }
  </span>
}
