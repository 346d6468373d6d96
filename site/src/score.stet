// A badge for how well a boundary survives, such as 5/6.
import ./survival { Support }

pub view Score(support: Support) {
  live standing = support.standing()

  <span
    class="score standing-{@standing.name}"
    title="{@standing.label}: it survives {support.found} of the {support.judged} choices that can judge it"
  >
    "{support.found}/{support.judged}"
  </span>
}
