// Other choices that the analyst could have made, against which the boundaries are tried.
import ./choice { Choice }
import ./core { Span, whole_core }
import ./counts { Counts }
import ./plants { Group, PollenSum }
import ./zones { Zoning, find_zones }

pub type Kind = plants | depths | pinned

// A trial has no vote if it repeats the present choice or an earlier trial.
pub data Trial { key label: Text, kind: Kind, choice: Choice, zoning: Zoning, has_vote: Bool }

const usual_sums: List<(Text, List<Group>)> = [
  ("All plants", [:trees, :shrubs, :herbs, :marsh, :aquatics]),
  ("No water plants", [:trees, :shrubs, :herbs, :marsh]),
  ("Dry land only", [:trees, :shrubs, :herbs]),
  ("Trees and shrubs", [:trees, :shrubs]),
  ("Trees only", [:trees]),
  ("Shrubs and herbs", [:shrubs, :herbs]),
]

pub fn run_trials(samples: [Counts], present: Choice, pinned: [Choice]) -> List<Trial> {
  var trials = List<Trial>()
  for (label, kind, choice) in alternatives(present, pinned) {
    has_vote = choice != present and not trials.any(earlier => earlier.choice == choice)
    trials.push(Trial { label, kind, choice, zoning: find_zones(samples, choice), has_vote })
  }

  trials
}

// Apart from the pinned ones, each differs from the present choice in just one way.
fn alternatives(present: Choice, pinned: [Choice]) -> List<(Text, Kind, Choice)> {
  var found = List<(Text, Kind, Choice)>()
  for (label, groups) in usual_sums {
    found.push((label, :plants, Choice { ..present, sum: PollenSum.of_groups(groups) }))
  }

  for (label, selection) in other_selections(present.selection) {
    found.push((label, :depths, Choice { ..present, selection }))
  }

  for at, choice in pinned { found.push(("Pin {at + 1}", :pinned, choice)) }
  found
}

fn other_selections(selection: Span) -> List<(Text, Span)> {
  third = selection.size() / 3
  var others = List<(Text, Span)>()
  if third > 0 {
    others.push(("Upper two thirds", Span { ..selection, last: selection.last - third }))
    others.push(("Lower two thirds", Span { ..selection, first: selection.first + third }))
  }

  if selection != whole_core { others.push(("Whole core", whole_core)) }
  others
}
