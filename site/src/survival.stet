// Whether a boundary is still there when the core is zoned by other choices.
import ./trials { Trial }
import ./zones { Boundary, Zoning }

// To judge a boundary, a zoning needs a well-counted sample on each side, this close or closer.
const reach = 2

pub table Verdict | label: Str {
  survives        | "survives"
  vanishes        | "vanishes"
  unseen          | "can't be judged"
}

pub fn verdict_on(boundary: Boundary, other: Zoning) -> Verdict {
  claim never panics

  // A zoning that has left out or barely counted the samples on one side has no say.
  claim if result != :unseen {
    other.counted.any(sample => sample <= boundary.above)
      and other.counted.any(sample => sample >= boundary.below)
  }

  // A boundary that's found again in the same place is never said to vanish.
  claim if other.boundaries.has(boundary) { result != :vanishes }
  claim if other.boundaries.is_empty() { result != :survives }

  // It's never said to survive unless the other zoning draws a line within two samples of its own.
  claim if result == :survives {
    any at in 1..other.zones.size { (other.zones[at].first - boundary.cut()).abs() <= 2 }
  }

  // It's judged whenever both sides have a well-counted sample within two samples.
  claim (result != :unseen)
    == ((any sample in boundary.above - 2..=boundary.above { other.counted.has(sample) })
      and (any sample in boundary.below..=boundary.below + 2 { other.counted.has(sample) }))

  // It then survives if a boundary there touches it, by sharing a sample or what lies between.
  claim if result != :unseen {
    (result == :survives) == any found in other.boundaries {
      any sample in found.above..=found.below { boundary.above <= sample <= boundary.below }
    }
  }

  sees_above = other.counted.any(sample => 0 <= boundary.above - sample <= reach)
  sees_below = other.counted.any(sample => 0 <= sample - boundary.below <= reach)
  if not sees_above or not sees_below { return :unseen }
  if other.boundaries.any(found => are_close(boundary, found)) { :survives } else { :vanishes }
}

// A boundary may move by one well-counted sample, and still be the same boundary.
fn are_close(a: Boundary, b: Boundary) -> Bool { a.above <= b.below and b.above <= a.below }

// Of the trials that could judge a boundary, how many found it.
pub data Support { found: Int, judged: Int } where 0 <= found <= judged

pub fn support_for(boundary: Boundary, trials: [Trial]) -> Support {
  claim result.found
    == trials.count(trial => trial.has_vote and verdict_on(boundary, trial.zoning) == :survives)
  claim result.judged - result.found
    == trials.count(trial => trial.has_vote and verdict_on(boundary, trial.zoning) == :vanishes)

  verdicts = trials.filter(trial => trial.has_vote).map(trial => verdict_on(boundary, trial.zoning))
  Support {
    found: verdicts.count(verdict => verdict == :survives),
    judged: verdicts.count(verdict => verdict != :unseen),
  }
}

pub table Standing | label: Str | meaning: Str {
  firm             | "Firm"     | "survives at least three quarters"
  shaky            | "Shaky"    | "survives more than half"
  fragile          | "Fragile"  | "survives half or fewer"
  untried          | "Untried"  | "no other choice can judge it"
}

pub fn Support.standing(self) -> Standing {
  claim match result {
    :firm => @judged > 0 and 100 * @found >= 75 * @judged
    :shaky => 50 * @judged < 100 * @found < 75 * @judged
    :fragile => @judged > 0 and 100 * @found <= 50 * @judged
    :untried => @judged == 0
  }

  if @judged == 0 { return :untried }
  if 4 * @found >= 3 * @judged { return :firm }
  if 2 * @found > @judged { :shaky } else { :fragile }
}
