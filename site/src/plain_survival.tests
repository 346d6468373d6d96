// Verdicts are checked by slow code that follows README.md, and shares none with survival.stet.
import random
import ./choice { Choice }
import ./core { Core, Span }
import ./helpers/made_up { all_of, core_of, likely_choice, opened_study }
import ./invent { Seed, invent_core }
import ./survival { Verdict, trial_verdicts }
import ./trials { Trial, run_trials }
import ./zones { Boundary, Zoning, find_zones }

fn is_unplaced(boundary: Boundary, zoning: Zoning) -> Bool {
  reach_of(boundary).count(sample => not zoning.counted.has(sample)) >= 5
}

fn reach_of(boundary: Boundary) -> List<Int> {
  List.filled_by(boundary.below - boundary.above + 1, at => boundary.above + at)
}

fn touches(a: Boundary, b: Boundary) -> Bool { reach_of(a).any(sample => reach_of(b).has(sample)) }

fn can_judge(boundary: Boundary, mine: Zoning, other: Zoning) -> Bool {
  not is_unplaced(boundary, mine)
    and [0, 1, 2].any(step => other.counted.has(boundary.above - step))
    and [0, 1, 2].any(step => other.counted.has(boundary.below + step))
}

fn has_one_plant(choice: Choice, core: Core) -> Bool {
  samples = choice.selection.samples().map(at => core.samples[at].counts)
  choice.sum.plants.count(plant => samples.sum(counts => counts.of(plant)) > 0) == 1
}

fn plain_verdicts(mine: Zoning, trial: Trial, core: Core) -> List<Verdict> {
  if has_one_plant(trial.choice, core) { return mine.boundaries.map(_ => Verdict.cannot_be_judged) }

  other = trial.zoning
  var my_unpaired = mine.boundaries, their_unpaired = other.boundaries
  for apart in 0..=2 {
    for at, boundary in mine.boundaries {
      for their_at, found in other.boundaries {
        if (mine.zones[at].last - other.zones[their_at].last).abs() == apart
            and my_unpaired.has(boundary)
            and their_unpaired.has(found)
            and can_judge(boundary, mine, other)
            and not is_unplaced(found, other)
            and touches(boundary, found) {
          my_unpaired.retain(it => it != boundary)
          their_unpaired.retain(it => it != found)
        }
      }
    }
  }

  mine.boundaries.map(boundary => {
    if not my_unpaired.has(boundary) { return Verdict.survives }
    if not can_judge(boundary, mine, other) { return :cannot_be_judged }
    if their_unpaired.any(found => touches(boundary, found)) {
      :cannot_be_judged
    } else {
      :vanishes
    }
  })
}

fn expect_plain_verdicts(core: Core, choice: Choice) {
  mine = find_zones(core, choice)
  for trial in run_trials(core, choice, [Choice { ..choice, min_grains: 10, zone_count: 12 }]) {
    expect trial_verdicts(mine, trial) == plain_verdicts(mine, trial, core)
  }
}

test "every lane's verdicts come from pairing the boundaries off" (seed: Seed, number: u16) {
  expect_plain_verdicts(invent_core(seed), likely_choice(number))
}

test "so they do in an opened core, where lines are still counted in samples" (number: u16) {
  (core, choice) = opened_study(number)
  expect_plain_verdicts(core, choice)
}

// Twenty samples, in short runs of oak, pine and sparse ones.
fn crowded_study(number: Int) -> (Core, Choice) {
  var rng = random.new(number), letters = ""
  while letters.size < 20 {
    letters.add(["o", "p", "o", "p", ".", "..."][rng.below(6)].repeat(1 + rng.below(2)))
  }

  (core_of(letters), all_of(letters, zone_count: 12))
}

test "so they do where thin zones and sparse runs crowd together" (one: u16, another: u16) {
  (my_core, my_choice) = crowded_study(one)
  mine = find_zones(my_core, my_choice)
  (core, choice) = crowded_study(another)
  for trial in run_trials(core, choice, []) {
    expect trial_verdicts(mine, trial) == plain_verdicts(mine, trial, core)
  }
}

// With so low a minimum, hazel is well counted by itself, and heather is only in sparse samples.
test "a trial of one plant has no say, where each stretch of the core has only a few" (
  number: u16,
) {
  var rng = random.new(number)
  (core, choice) = crowded_study(number)
  first = rng.below(12)
  selection = Span { first, last: first + 1 + rng.below(8) }
  expect_plain_verdicts(core, Choice { ..choice, selection, min_grains: 10 })
}
