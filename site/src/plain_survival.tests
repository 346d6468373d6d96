// Verdicts are checked by slow code that follows README.md, and shares none with survival.stet.
import random
import ./choice { Choice }
import ./invent { Seed, invent_core }
import ./made_up { all_of, core_of, likely_choice, opened_study }
import ./survival { Verdict, verdicts_on }
import ./trials { run_trials }
import ./zones { Boundary, Zoning, find_zones }

fn is_unplaced(boundary: Boundary, zoning: Zoning) -> Bool {
  reach_of(boundary).count(sample => not zoning.counted.has(sample)) >= 5
}

fn reach_of(boundary: Boundary) -> List<Int> {
  List.filled_by(boundary.below - boundary.above + 1, at => boundary.above + at)
}

fn touches(a: Boundary, b: Boundary) -> Bool { reach_of(a).any(sample => reach_of(b).has(sample)) }

fn can_judge(boundary: Boundary, mine: Zoning, other: Zoning) -> Bool {
  not is_unplaced(boundary, mine)
    and [0, 1, 2].any(step => other.counted.has(boundary.above - step))
    and [0, 1, 2].any(step => other.counted.has(boundary.below + step))
}

fn plain_verdicts(mine: Zoning, other: Zoning) -> List<Verdict> {
  var my_unpaired = mine.boundaries, their_unpaired = other.boundaries
  for apart in 0..=2 {
    for at, boundary in mine.boundaries {
      for their_at, found in other.boundaries {
        if (mine.zones[at].last - other.zones[their_at].last).abs() == apart
            and my_unpaired.has(boundary)
            and their_unpaired.has(found)
            and can_judge(boundary, mine, other)
            and not is_unplaced(found, other)
            and touches(boundary, found) {
          my_unpaired.retain(it => it != boundary)
          their_unpaired.retain(it => it != found)
        }
      }
    }
  }

  mine.boundaries.map(boundary => {
    if not my_unpaired.has(boundary) { return Verdict.survives }
    if not can_judge(boundary, mine, other) { return :unseen }
    if their_unpaired.any(found => touches(boundary, found)) { :unseen } else { :vanishes }
  })
}

test "every lane's verdicts come from pairing the boundaries off" (seed: Seed, number: u16) {
  (core, choice) = (invent_core(seed), likely_choice(number))
  mine = find_zones(core, choice)
  for trial in run_trials(core, choice, [Choice { ..choice, min_grains: 10, zone_count: 12 }]) {
    expect verdicts_on(mine, trial.zoning) == plain_verdicts(mine, trial.zoning)
  }
}

test "so they do in an opened core, where lines are still counted in samples" (number: u16) {
  (core, choice) = opened_study(number)
  mine = find_zones(core, choice)
  for trial in run_trials(core, choice, [Choice { ..choice, min_grains: 10, zone_count: 12 }]) {
    expect verdicts_on(mine, trial.zoning) == plain_verdicts(mine, trial.zoning)
  }
}

// Twenty samples, in short runs of oak, pine and sparse ones.
fn crowded_zoning(number: Int) -> Zoning {
  var rng = random.new(number), letters = ""
  while letters.size < 20 {
    letters.add(["o", "p", "o", "p", ".", "..."][rng.below(6)].repeat(1 + rng.below(2)))
  }

  find_zones(core_of(letters), all_of(letters, zone_count: 12))
}

test "so they do where thin zones and sparse runs crowd together" (one: u16, another: u16) {
  (mine, other) = (crowded_zoning(one), crowded_zoning(another))
  expect verdicts_on(mine, other) == plain_verdicts(mine, other)
}
