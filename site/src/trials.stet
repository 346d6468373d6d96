// Other choices that the analyst could have made, against which the boundaries are tried.
import ./choice { Choice }
import ./core { Core, Span }
import ./plants { Group, Plant, PollenSum }
import ./zones { Zoning, find_zones }

pub type Kind = plants | depths | pinned

pub data Trial {
  key label: Text,
  kind: Kind,
  choice: Choice,
  // Those of its plants that have grains in its selected samples.
  with_grains: PollenSum,
  zoning: Zoning,
  // It has none if it repeats the present choice or an earlier trial.
  has_vote: Bool,
}

const usual_sums: List<(Text, List<Group>)> = [
  ("All plants", [:trees, :shrubs, :herbs, :marsh, :aquatics]),
  ("No water plants", [:trees, :shrubs, :herbs, :marsh]),
  ("Dry land only", [:trees, :shrubs, :herbs]),
  ("Trees and shrubs", [:trees, :shrubs]),
  ("Trees only", [:trees]),
  ("Shrubs and herbs", [:shrubs, :herbs]),
]

// What a trial's name promises. Apart from a pin, it changes one thing about the present choice.
spec fn is_as_named(
  label: Str,
  kind: Kind,
  choice: Choice,
  present: Choice,
  pinned: [Choice],
  core: Core,
) -> Bool {
  match kind {
    :plants => choice == Choice { ..present, sum: choice.sum } and every plant: Plant {
      choice.sum.has(plant)
        == (plant < core.flora.taxa.size and is_in_sum_named(label, core.flora.taxa[plant].group))
    }
    :depths => choice == Choice { ..present, selection: choice.selection }
      and is_span_named(label, choice.selection, present.selection, core)
    :pinned => any at, pin in pinned { label == "Pin {at + 1}" and choice == pin }
  }
}

spec fn is_in_sum_named(label: Str, group: Group) -> Bool {
  match label {
    "All plants" => true
    "No water plants" => group != :aquatics
    "Dry land only" => group != :aquatics and group != :marsh
    "Trees and shrubs" => group == :trees or group == :shrubs
    "Trees only" => group == :trees
    "Shrubs and herbs" => group == :shrubs or group == :herbs
    else => false
  }
}

spec fn usual_names(selection: Span, core: Core) -> [Text] {
  [
    "All plants", "No water plants", "Dry land only", "Trees and shrubs", "Trees only",
    "Shrubs and herbs",
  ]
    + (if selection.last - selection.first >= 2 {
      ["Upper two thirds", "Lower two thirds"]
    } else {
      []
    })
    + (if selection.first > 0 or selection.last < core.samples.size - 1 {
      ["Whole core"]
    } else {
      []
    })
}

// Two thirds are rounded up to a whole sample.
spec fn is_span_named(label: Str, span: Span, selection: Span, core: Core) -> Bool {
  is_two_thirds =
    0 <= 3 * (span.last - span.first + 1) - 2 * (selection.last - selection.first + 1) < 3
  match label {
    "Upper two thirds" => is_two_thirds and span.first == selection.first
    "Lower two thirds" => is_two_thirds and span.last == selection.last
    "Whole core" => span.first == 0 and span.last == core.samples.size - 1
    else => false
  }
}

// They differ at most in plants that have no grains in their selected samples.
spec fn are_repeats(a: Choice, b: Choice, core: Core) -> Bool {
  a == Choice { ..b, sum: a.sum } and every plant: Plant {
    a.sum.has(plant) == b.sum.has(plant) or not has_grains(plant, a.selection, core)
  }
}

spec fn has_grains(plant: Plant, selection: Span, core: Core) -> Bool {
  any at, sample in core.samples { selection.has(at) and sample.counts.of(plant) > 0 }
}

pub fn run_trials(core: Core, present: Choice, pinned: [Choice]) -> List<Trial> {
  claim every trial in result {
    is_as_named(trial.label, trial.kind, trial.choice, present, pinned, core)
  }

  claim every trial in result { identical(trial.zoning, find_zones(core, trial.choice)) }
  claim every trial in result {
    every plant: Plant {
      trial.with_grains.has(plant)
        == (trial.choice.sum.has(plant) and has_grains(plant, trial.choice.selection, core))
    }
  }

  // None is missed, apart from depths that would be just the present ones.
  claim every label in usual_names(present.selection, core) {
    result.any(trial => trial.label == label)
  }

  claim every pin in pinned { result.any(trial => trial.choice == pin) }

  // Of several repeats only the first has a vote, and none has if one is the present choice.
  claim every at, trial in result {
    trial.has_vote
      == (not are_repeats(trial.choice, present, core)
        and every earlier in 0..at { not are_repeats(trial.choice, result[earlier].choice, core) })
  }

  var trials = List<Trial>(), tried: List<Choice> = [without_empty_plants(present, core)]
  for (label, kind, choice) in alternatives(core, present, pinned) {
    invariant tried
      == [without_empty_plants(present, core)]
        + trials.map(trial => without_empty_plants(trial.choice, core))

    trimmed = without_empty_plants(choice, core)

    // Comparing trimmed choices finds the repeats, of the present choice and of each earlier trial.
    proof repeats_zone_the_same_grains(choice, present, core)
    prove every earlier in trials {
      (trimmed == without_empty_plants(earlier.choice, core))
        == are_repeats(choice, earlier.choice, core)
    }

    has_vote = not tried.has(trimmed)
    tried.push(trimmed)
    zoning = find_zones(core, choice)
    trials.push(Trial { label, kind, choice, with_grains: trimmed.sum, zoning, has_vote })
  }

  trials
}

// It zones the very same grains. One grain keeps a plant in, even in a sparse sample.
fn without_empty_plants(choice: Choice, core: Core) -> Choice {
  require choice.selection.last < core.samples.size
  claim result == Choice { ..choice, sum: result.sum }
  claim every plant: Plant {
    result.sum.has(plant) == (choice.sum.has(plant) and has_grains(plant, choice.selection, core))
  }

  selected = core.samples[choice.selection.first..choice.selection.last + 1]
  found = choice.sum.plants.filter(plant => selected.any(sample => sample.counts.of(plant) > 0))
  Choice { ..choice, sum: PollenSum.of(found) }
}

proof fn repeats_zone_the_same_grains(a: Choice, b: Choice, core: Core) {
  require a.selection.last < core.samples.size and b.selection.last < core.samples.size

  spec one = without_empty_plants(a, core)
  spec other = without_empty_plants(b, core)
  claim (one == other) == are_repeats(a, b, core)

  if are_repeats(a, b, core) {
    same_members_sorted(one.sum.plants, other.sum.plants, (x, y) => x < y)
  }
}

// Apart from the pinned ones, each differs from the present choice in just one way.
fn alternatives(core: Core, present: Choice, pinned: [Choice]) -> List<(Text, Kind, Choice)> {
  claim every (label, kind, choice) in result {
    is_as_named(label, kind, choice, present, pinned, core)
  }

  claim every label in usual_names(present.selection, core) {
    result.any(found => found.0 == label)
  }

  claim every pin in pinned { result.any(found => found.2 == pin) }

  var found = List<(Text, Kind, Choice)>()
  for (label, groups) in usual_sums {
    found.push((label, :plants, Choice { ..present, sum: PollenSum.of_groups(groups, core.flora) }))
  }

  for (label, selection) in other_selections(present.selection, core.whole()) {
    found.push((label, :depths, Choice { ..present, selection }))
  }

  prove every label in usual_names(present.selection, core) { found.any(it => it.0 == label) }
  for at, choice in pinned { found.push(("Pin {at + 1}", :pinned, choice)) }
  found
}

fn other_selections(selection: Span, whole_core: Span) -> List<(Text, Span)> {
  third = selection.size() / 3
  var others = List<(Text, Span)>()
  if third > 0 {
    others.push(("Upper two thirds", Span { ..selection, last: selection.last - third }))
    others.push(("Lower two thirds", Span { ..selection, first: selection.first + third }))
  }

  if selection != whole_core { others.push(("Whole core", whole_core)) }
  others
}
