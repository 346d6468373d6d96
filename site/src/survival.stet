// Whether a boundary is still there when the core is zoned by other choices.
import ./trials { Trial }
import ./zones { Boundary, Zoning }

// To judge a boundary, a zoning needs a well-counted sample on each side, this close or closer.
const reach = 2

// A boundary that survives has its line this many samples from where it was, at most.
const max_drift = 2

// With more sparse samples than this in it, there's no telling where a boundary's change took
// place.
const max_sparse = 4

pub table Verdict | label: Str {
  survives        | "survives"
  vanishes        | "vanishes"
  unseen          | "can't be judged"
}

// What becomes of each of my boundaries in the other zoning, from the top down.
pub fn verdicts_on(mine: Zoning, other: Zoning) -> List<Verdict> {
  claim result.size == mine.boundaries.size

  // Both sides of a zone survive only if the other zoning has a line for each.
  claim every lower in 0..result.size {
    every upper in 0..lower {
      if result[upper] == :survives and result[lower] == :survives {
        any one, a in other.boundaries {
          any another, b in other.boundaries {
            one != another
              and is_near(mine.boundaries[upper], a)
              and is_near(mine.boundaries[lower], b)
          }
        }
      }
    }
  }

  mine.boundaries.map(boundary => verdict_on(boundary, other))
}

spec fn is_near(a: Boundary, b: Boundary) -> Bool { -2 <= a.cut() - b.cut() <= 2 }

pub fn verdict_on(boundary: Boundary, other: Zoning) -> Verdict {
  claim never panics

  // A zoning that has left out or barely counted the samples on one side has no say.
  claim if result != :unseen {
    other.counted.any(sample => sample <= boundary.above)
      and other.counted.any(sample => sample >= boundary.below)
  }

  // A boundary that's found again in the same place is never said to vanish.
  claim if other.boundaries.has(boundary) { result != :vanishes }
  claim if other.boundaries.is_empty() { result != :survives }

  // It's never said to survive unless the other zoning draws a line within two samples of its own.
  claim if result == :survives {
    any at in 1..other.zones.size { (other.zones[at].first - boundary.cut()).abs() <= 2 }
  }

  // A line that's lost among five or more sparse samples neither gets a vote nor gives one.
  claim if is_lost(boundary) { result == :unseen }
  claim if result == :survives {
    any found in other.boundaries { not is_lost(found) and share_a_sample(boundary, found) }
  }

  // Given a well-counted sample within two on each side, it vanishes if no boundary there touches
  // it, and survives if a placed one that does has its line within two samples.
  spec is_seen = not is_lost(boundary)
    and (any sample in boundary.above - 2..=boundary.above { other.counted.has(sample) })
    and (any sample in boundary.below..=boundary.below + 2 { other.counted.has(sample) })
  claim (result == :vanishes)
    == (is_seen and every found in other.boundaries { not share_a_sample(boundary, found) })
  claim (result == :survives)
    == (is_seen and any found in other.boundaries {
      not is_lost(found)
        and share_a_sample(boundary, found)
        and -2 <= found.cut() - boundary.cut() <= 2
    })

  sees_above = other.counted.any(sample => 0 <= boundary.above - sample <= reach)
  sees_below = other.counted.any(sample => 0 <= sample - boundary.below <= reach)
  if not is_placed(boundary) or not sees_above or not sees_below { return :unseen }
  if other.boundaries.any(found => is_placed(found) and are_same(boundary, found)) {
    return :survives
  }

  // Across a run of sparse samples, a boundary that touches this one can be unplaced or far off.
  // There's no telling whether they mark the same change.
  if other.boundaries.any(found => touch(boundary, found)) { :unseen } else { :vanishes }
}

// Every sample between a boundary's two is sparse.
spec fn is_lost(boundary: Boundary) -> Bool { boundary.above + 5 < boundary.below }

spec fn share_a_sample(a: Boundary, b: Boundary) -> Bool {
  any sample in b.above..=b.below { a.above <= sample <= a.below }
}

fn is_placed(boundary: Boundary) -> Bool { boundary.below - boundary.above - 1 <= max_sparse }

fn touch(a: Boundary, b: Boundary) -> Bool { a.above <= b.below and b.above <= a.below }

// A boundary may move by one well-counted sample, if that doesn't take its line far.
fn are_same(a: Boundary, b: Boundary) -> Bool {
  touch(a, b) and (a.cut() - b.cut()).abs() <= max_drift
}

// Of the trials that could judge a boundary, how many found it. None can judge an unplaced one.
pub data Support { found: Int, judged: Int, is_placed: Bool = true }
  where 0 <= found <= judged and (is_placed or judged == 0)

pub fn support_for(boundary: Boundary, trials: [Trial]) -> Support {
  claim result.is_placed == not is_lost(boundary)
  claim result.found
    == trials.count(trial => trial.has_vote and verdict_on(boundary, trial.zoning) == :survives)
  claim result.judged - result.found
    == trials.count(trial => trial.has_vote and verdict_on(boundary, trial.zoning) == :vanishes)

  verdicts = trials.filter(trial => trial.has_vote).map(trial => verdict_on(boundary, trial.zoning))
  Support {
    found: verdicts.count(verdict => verdict == :survives),
    judged: verdicts.count(verdict => verdict != :unseen),
    is_placed: is_placed(boundary),
  }
}

pub table Standing | label: Str | meaning: Str {
  firm             | "Firm"     | "survives at least three quarters"
  shaky            | "Shaky"    | "survives more than half"
  fragile          | "Fragile"  | "survives half or fewer"
  untried          | "Untried"  | "no other choice can judge it"
  unplaced         | "Unplaced" | "could be anywhere among five or more hatched samples"
}

pub fn Support.standing(self) -> Standing {
  claim match result {
    :firm => @judged > 0 and 100 * @found >= 75 * @judged
    :shaky => 50 * @judged < 100 * @found < 75 * @judged
    :fragile => @judged > 0 and 100 * @found <= 50 * @judged
    :untried => @judged == 0 and @is_placed
    :unplaced => not @is_placed
  }

  if not @is_placed { return :unplaced }
  if @judged == 0 { return :untried }
  if 4 * @found >= 3 * @judged { return :firm }
  if 2 * @found > @judged { :shaky } else { :fragile }
}
