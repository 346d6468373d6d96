// Shows how other choices zone the core, a lane for each, and what becomes of the boundaries there.
// The lanes span the selection, on the diagram's scale.
import icons { Icon }
import ./choice { Choice }
import ./curves { sparse_runs }
import ./scale { longest_label }
import ./score { Score }
import ./spacing { spread }
import ./study
import ./survival { Verdict, trial_verdicts }
import ./trials { Trial }
import ./viewport
import ./words { choice_text, zone_letter }
import ./zones { Zoning }

// A mark's width, as a percentage of the narrowest track on a page this wide. The steps are those
// at which lanes.css changes a score's room.
table mark_room(pixels: Int) -> F64 {
  0..=939    => 5.2
  940..=1259 => 2.8
  else       => 1.9
}

// Where each boundary's marks and score go. That's beside it, if a neighbor's are in the way.
live mark_places = spread(
  study.zoning.boundaries.map(boundary => study.scale.top(boundary.cut)),
  mark_room(viewport.width),
)

// The narrowest track has room for this many labels of this many characters, such as "14,000".
const max_labels = 9
const usual_label_length = 6

// Longer labels share the same room, so there are fewer of them.
live ticks = {
  length = max(longest_label(study.scale.ticks(max_labels)), usual_label_length)
  study.scale.ticks(max_labels * usual_label_length / length)
}

// The scores are set in a grid, which drops one to another row if its neighbor is in the way. With
// this many columns, each is still within a pixel or two of its marks.
const score_columns = 400

// The first column is 1.
fn score_column(place: F64) -> Int {
  1 + (F64(score_columns) / 100.0 * place).round().to_int_clamped(0, score_columns)
}

pub view SurvivalPanel() {
  <section class="panel" aria-labelledby="survival-title">
    <header>
      <hgroup>
        <h2 id="survival-title">"Which boundaries survive?"</h2>
        <p class="note">
          "Each lane zones the core by another choice. Click its name to take it up."
        </p>
      </hgroup>
      <button class="small" disabled={not study.can_pin} on.click={study.pin_choice()}>
        <Icon name={icons.pin}/>
        if study.are_pins_full { "Remove a pin to add another" } else { "Pin this choice" }
      </button>
    </header>
    <div class="scroller">
      <div class="lanes" tabindex="-1" style.--label-length={longest_label(@ticks)}>
        <Ticks/>
        <PresentLane/>
        for trial in study.trials { <TrialLane trial={trial}/> }
        <Scores/>
      </div>
    </div>
    <ul class="legend">
      for verdict in Verdict.all {
        <li><Mark verdict={verdict}/>"Your boundary {verdict.label}"</li>
      }
    </ul>
  </section>
}

view Ticks() {
  <div class="lane">
    <span class="caption">"{study.axis.label}, {study.axis.unit}"</span>
    <div class="track bare">
      for tick in @ticks {
        <span class="caption" style.left="{tick.place}%">{tick.label}</span>
      }
    </div>
  </div>
}

view PresentLane() {
  <div class="lane present">
    <div class="name"><GroupDots choice={study.choice}/><b>"Your choice"</b></div>
    <div class="track">
      <Blocks choice={study.choice} zoning={study.zoning} has_letters={true}/>
    </div>
  </div>
}

view TrialLane(trial: Trial) {
  <div class="lane trial" role="group" aria-label="Lane of {trial.label}">
    <div class="name">
      <GroupDots choice={trial.choice}/>
      <button
        class="link"
        data-tip={choice_text(trial.choice, study.core)}
        on.click={study.adopt(trial.choice)}
      >
        {trial.label}
      </button>
      if trial.kind == :pinned {
        <button
          class="ghost icon small"
          aria-label="Remove {trial.label}"
          on.click={study.unpin(trial.choice)}
        >
          <Icon name={icons.x}/>
        </button>
      }
      if not trial.has_vote {
        <small class="caption">
          if trial.choice == study.choice { "yours" } else { "repeat" }
        </small>
      }
    </div>
    <div class="track">
      <Blocks choice={trial.choice} zoning={trial.zoning} has_letters={false}/>
      for at, verdict in trial_verdicts(study.zoning, trial) if trial.has_vote key at {
        <span style.left="{@mark_places[at]}%"><Mark verdict={verdict}/></span>
      }
    </div>
  </div>
}

// A choice is zoned whole, and then cut off where it goes beyond the selection.
view Blocks(choice: Choice, zoning: Zoning, has_letters: Bool) {
  for at, zone in zoning.zones key at {
    shown = zone.overlap(study.scale.selection) else continue
    <div
      class="stretch"
      class.cut-left={shown.first != zone.first}
      class.cut-right={shown.last != zone.last}
      style.left="{study.scale.top(shown.first)}%"
      style.width="{study.scale.extent(shown)}%"
    >
      if has_letters { <b>{zone_letter(at)}</b> }
    </div>
  }
  for run in sparse_runs(study.counts, choice) key run.first {
    shown = run.overlap(study.scale.selection) else continue
    <div
      class="hatched"
      style.left="{study.scale.top(shown.first)}%"
      style.width="{study.scale.extent(shown)}%"
    ></div>
  }
}

view Scores() {
  <div class="lane">
    <span class="caption">"Survives"</span>
    <div class="scores" style.--columns={score_columns}>
      for at, place in @mark_places key at {
        <span style.--column={score_column(place)}>
          <Score support={study.supports[at]}/>
        </span>
      }
    </div>
  </div>
}

view GroupDots(choice: Choice) {
  <span class="dots" aria-hidden="true">
    for group in study.flora.groups() {
      <i class="has-{choice.sum.coverage(group, study.flora).name}" style.--color={group.color}></i>
    }
  </span>
}

view Mark(verdict: Verdict) {
  <span class="mark is-{verdict.name}" role="img" aria-label={verdict.label}>
    match verdict {
      :survives => <Icon name={icons.check}/>
      :vanishes => <Icon name={icons.x}/>
      :cannot_be_judged => "?"
    }
  </span>
}
