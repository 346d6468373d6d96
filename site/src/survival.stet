// Whether a boundary is still there when the core is zoned by other choices.
import ./trials { Trial }
import ./zones { Boundary, Zoning }

// To judge a boundary, a zoning needs a well-counted sample on each side, this close or closer.
const reach = 2

pub table Verdict | label: Str {
  survives        | "survives"
  vanishes        | "vanishes"
  unseen          | "can't be judged"
}

pub fn verdict_on(boundary: Boundary, other: Zoning) -> Verdict {
  // A zoning that has left out or barely counted the samples on one side has no say.
  claim if result != :unseen {
    other.counted.any(sample => sample <= boundary.above)
      and other.counted.any(sample => sample >= boundary.below)
  }

  // A boundary that's found again in the same place is never said to vanish.
  claim if other.boundaries.has(boundary) { result != :vanishes }
  claim if other.boundaries.is_empty() { result != :survives }

  sees_above = other.counted.any(sample => 0 <= boundary.above - sample <= reach)
  sees_below = other.counted.any(sample => 0 <= sample - boundary.below <= reach)
  if not sees_above or not sees_below { return :unseen }
  if other.boundaries.any(found => are_close(boundary, found)) { :survives } else { :vanishes }
}

// A boundary may move by one well-counted sample, and still be the same boundary.
fn are_close(a: Boundary, b: Boundary) -> Bool { a.above <= b.below and b.above <= a.below }

// Of the trials that could judge a boundary, how many found it.
pub data Support { found: Int, judged: Int } where 0 <= found <= judged

pub fn support_for(boundary: Boundary, trials: [Trial]) -> Support {
  verdicts = trials.filter(trial => trial.has_vote).map(trial => verdict_on(boundary, trial.zoning))
  Support {
    found: verdicts.count(verdict => verdict == :survives),
    judged: verdicts.count(verdict => verdict != :unseen),
  }
}

pub table Standing | label: Str | meaning: Str {
  firm             | "Firm"     | "survives at least three quarters"
  shaky            | "Shaky"    | "survives more than half"
  fragile          | "Fragile"  | "survives half or fewer"
  untried          | "Untried"  | "no other choice can judge it"
}

pub fn Support.standing(self) -> Standing {
  if @judged == 0 { return :untried }
  if 4 * @found >= 3 * @judged { return :firm }
  if 2 * @found > @judged { :shaky } else { :fragile }
}
