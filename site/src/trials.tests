import ./helpers/made_up { core_of, sum_of, sum_of_groups }
import ./setup { first_choice }
import ./words { choice_text }

const oak_wood = core_of("o".repeat(96))

// Nothing in it is as the page starts, so a trial that fell back on a default would show.
const unusual = Choice {
  sum: sum_of([:oak, :pine]),
  selection: Span { first: 10, last: 20 },
  min_grains: 170,
  zone_count: 3,
}

fn listed(present: Choice, pinned: [Choice]) -> List<Text> {
  run_trials(oak_wood, present, pinned)
    .map(trial => "{trial.label}: {choice_text(trial.choice, oak_wood)}")
}

test "each trial changes just what its name says" {
  expect listed(unusual, [Choice { ..first_choice, min_grains: 30 }]) == [
    "All plants: 15 of 15 plants, 80–160 cm, at least 170 grains, 3 zones",
    "No water plants: 13 of 15 plants, 80–160 cm, at least 170 grains, 3 zones",
    "Dry land only: 11 of 15 plants, 80–160 cm, at least 170 grains, 3 zones",
    "Trees and shrubs: 8 of 15 plants, 80–160 cm, at least 170 grains, 3 zones",
    "Trees only: 5 of 15 plants, 80–160 cm, at least 170 grains, 3 zones",
    "Shrubs and herbs: 6 of 15 plants, 80–160 cm, at least 170 grains, 3 zones",
    "Upper two thirds: 2 of 15 plants, 80–136 cm, at least 170 grains, 3 zones",
    "Lower two thirds: 2 of 15 plants, 104–160 cm, at least 170 grains, 3 zones",
    "Whole core: 2 of 15 plants, 0–760 cm, at least 170 grains, 3 zones",
    "Pin 1: 15 of 15 plants, 0–760 cm, at least 30 grains, automatic zones",
  ]
}

test "a trial is zoned by its own plants and depths, and the analyst's minimum" {
  // Each sample has 150 grains of trees and 50 of shrubs.
  trials = run_trials(oak_wood, unusual, [])
  expect trials.map(trial => trial.zoning.counted.size) == [11, 11, 11, 11, 0, 0, 0, 0, 0]
  expect trials[6..].map(trial => trial.zoning.zones[0].size()) == [8, 8, 96]
}

fn depth_trials(first: Int, last: Int) -> List<Text> {
  run_trials(oak_wood, Choice { ..first_choice, selection: Span { first, last } }, [])
    .filter(trial => trial.kind == :depths)
    .map(trial => trial.label)
}

test "depths that would be just the present ones aren't tried" {
  expect depth_trials(4, 5) == ["Whole core"]
  expect depth_trials(4, 6) == ["Upper two thirds", "Lower two thirds", "Whole core"]
  expect depth_trials(0, 95) == ["Upper two thirds", "Lower two thirds"]
}

test "no choice votes twice, and the present one doesn't vote for itself" {
  trees = Choice { ..first_choice, sum: sum_of_groups([:trees]) }
  short = Choice { ..first_choice, selection: Span { first: 3, last: 50 } }

  // Only oak and hazel have grains, so the first four sums are all the same as the present one.
  trials = run_trials(oak_wood, first_choice, [trees, short, first_choice])
  expect trials.filter(trial => not trial.has_vote).map(trial => trial.label)
    == ["All plants", "No water plants", "Dry land only", "Trees and shrubs", "Pin 1", "Pin 3"]
}
