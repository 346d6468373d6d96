// Whether a boundary is still there when the core is zoned by other choices.
import ./pairing { Pair, pair_off }
import ./trials { Trial }
import ./zones { Boundary, Zoning }

// To judge a boundary, a zoning needs a well-counted sample on each side, this close or closer.
const reach = 2

// A boundary that survives has its line this many samples from where it was, at most.
const max_drift = 2

// With more sparse samples than this in it, there's no telling where a boundary's change took
// place.
const max_sparse = 4

pub table Verdict  | label: Str {
  survives         | "survives"
  vanishes         | "vanishes"
  cannot_be_judged | "can't be judged"
}

// These are README.md's rules, for the claims. They share no code or figure with what they check.

// Five or more sparse samples lie between its two well-counted ones.
pub spec fn is_unplaced(boundary: Boundary) -> Bool { boundary.above + 5 < boundary.below }

// The other zoning has a well-counted sample within two on each side.
spec fn has_counts_around(other: Zoning, boundary: Boundary) -> Bool {
  (any sample in boundary.above - 2..=boundary.above { other.counted.has(sample) })
    and (any sample in boundary.below..=boundary.below + 2 { other.counted.has(sample) })
}

spec fn share_a_sample(a: Boundary, b: Boundary) -> Bool {
  any sample in b.above..=b.below { a.above <= sample <= a.below }
}

spec fn is_near(a: Boundary, b: Boundary) -> Bool { -2 <= a.cut - b.cut <= 2 }

spec fn may_pair(boundary: Boundary, found: Boundary, other: Zoning) -> Bool {
  not is_unplaced(boundary)
    and not is_unplaced(found)
    and share_a_sample(boundary, found)
    and is_near(boundary, found)
    and has_counts_around(other, boundary)
}

// What a trial says of each of my boundaries, from the top down.
pub fn trial_verdicts(mine: Zoning, trial: Trial) -> List<Verdict> {
  claim result.size == mine.boundaries.size

  // A lone plant is 100% throughout, so it could never find a boundary. Any other trial judges by
  // its zoning.
  spec plants = trial.with_grains.plants
  claim if result.any(verdict => verdict != :cannot_be_judged) { plants.size != 1 }
  claim if plants.size != 1 { result == compare_zonings(mine, trial.zoning) }

  if trial.with_grains.plants.size == 1 {
    return List.filled(mine.boundaries.size, Verdict.cannot_be_judged)
  }

  compare_zonings(mine, trial.zoning)
}

// What becomes of each of my boundaries in the other zoning, from the top down.
fn compare_zonings(mine: Zoning, other: Zoning) -> List<Verdict> {
  claim never panics
  claim result.size == mine.boundaries.size

  // A paired boundary survives. An unpaired one vanishes, unless it's unplaced, the other zoning
  // lacks counts around it, or an unpaired boundary of theirs touches it.
  spec paired = pair_off(possible_pairs(mine.boundaries, other))
  claim every at in 0..result.size {
    (result[at] == :survives) == any pair in paired { pair.mine == at }
  }

  claim every at, boundary in mine.boundaries {
    (result[at] == :vanishes)
      == (result[at] != :survives
        and not is_unplaced(boundary)
        and has_counts_around(other, boundary)
        and every theirs, found in other.boundaries {
          if share_a_sample(boundary, found) {
            any pair in paired { pair.theirs == theirs }
          }
        })
  }

  // Whatever the rule, both sides of a zone survive only if the other zoning has a line for each.
  claim every lower in 0..result.size {
    every upper in 0..lower {
      if result[upper] == :survives and result[lower] == :survives {
        any one, a in other.boundaries {
          any another, b in other.boundaries {
            one != another
              and is_near(mine.boundaries[upper], a)
              and is_near(mine.boundaries[lower], b)
          }
        }
      }
    }
  }

  // And a boundary that's found again in the same place is never said to vanish.
  claim every at, boundary in mine.boundaries {
    if other.boundaries.has(boundary) { result[at] != :vanishes }
  }

  possible = possible_pairs(mine.boundaries, other)
  pairs = pair_off(possible)

  // No two of my lines are in the same place, so nothing goes before a pair of equal boundaries.
  prove every at, boundary in mine.boundaries {
    every theirs, found in other.boundaries {
      if found == boundary and can_judge(other, boundary) {
        any pair in pairs { pair.mine == at }
      }
    }
  } by {
    prove possible.has(Pair { apart: 0, mine: at, theirs })
  }

  List.filled_by(mine.boundaries.size, at => judge_boundary(mine.boundaries[at], at, other, pairs))
}

fn judge_boundary(boundary: Boundary, at: Int, other: Zoning, pairs: [Pair]) -> Verdict {
  if pairs.any(pair => pair.mine == at) { return :survives }
  if not can_judge(other, boundary) { return :cannot_be_judged }

  // Across a run of sparse samples, a boundary that touches this one can be unplaced or far off.
  // There's no telling whether they mark the same change, unless that one is spoken for.
  for theirs, found in other.boundaries {
    if touch(boundary, found) and not pairs.any(pair => pair.theirs == theirs) {
      return :cannot_be_judged
    }
  }

  :vanishes
}

fn possible_pairs(mine: [Boundary], other: Zoning) -> List<Pair> {
  claim never panics
  claim every pair: Pair {
    result.has(pair)
      == (0 <= pair.mine < mine.size
        and 0 <= pair.theirs < other.boundaries.size
        and may_pair(mine[pair.mine], other.boundaries[pair.theirs], other)
        and pair.apart == (mine[pair.mine].cut - other.boundaries[pair.theirs].cut).abs())
  }

  var pairs = List<Pair>()
  for at, boundary in mine {
    if not can_judge(other, boundary) { continue }
    for theirs, found in other.boundaries {
      // A boundary may move by one well-counted sample, if that doesn't take its line far.
      apart = (boundary.cut - found.cut).abs()
      if is_placed(found) and touch(boundary, found) and apart <= max_drift {
        pairs.push(Pair { apart, mine: at, theirs })
      }
    }
  }

  pairs
}

fn can_judge(other: Zoning, boundary: Boundary) -> Bool {
  claim never panics
  claim result == (not is_unplaced(boundary) and has_counts_around(other, boundary))

  is_placed(boundary)
    and other.counted.any(sample => 0 <= boundary.above - sample <= reach)
    and other.counted.any(sample => 0 <= sample - boundary.below <= reach)
}

pub fn is_placed(boundary: Boundary) -> Bool { boundary.below - boundary.above - 1 <= max_sparse }

fn touch(a: Boundary, b: Boundary) -> Bool { a.above <= b.below and b.above <= a.below }
