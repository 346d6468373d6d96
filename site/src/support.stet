// A boundary's score, which adds up the trials' verdicts on it, and the standing that it earns.
import ./survival { is_unplaced, is_placed, trial_verdicts }
import ./trials { Trial }
import ./zones { Zoning }

// Of the trials that could judge a boundary, how many found it. None can judge an unplaced one.
pub data Support { found: Int, judged: Int, is_placed: Bool = true }
  where 0 <= found <= judged and (is_placed or judged == 0)

// The support for each of my boundaries, from the top down.
pub fn supports_for(mine: Zoning, trials: [Trial]) -> List<Support> {
  claim result.size == mine.boundaries.size
  claim every at, support in result { support.is_placed == not is_unplaced(mine.boundaries[at]) }

  claim every at, support in result {
    support.found
      == trials.count(trial => trial.has_vote and trial_verdicts(mine, trial)[at] == :survives)
  }

  claim every at, support in result {
    support.judged - support.found
      == trials.count(trial => trial.has_vote and trial_verdicts(mine, trial)[at] == :vanishes)
  }

  votes = trials.filter(trial => trial.has_vote).map(trial => trial_verdicts(mine, trial))
  List.filled_by(mine.boundaries.size, at => Support {
    found: votes.count(verdicts => verdicts[at] == :survives),
    judged: votes.count(verdicts => verdicts[at] != :cannot_be_judged),
    is_placed: is_placed(mine.boundaries[at]),
  })
}

pub table Standing | label: Str | meaning: Str {
  firm             | "Firm"     | "survives at least three quarters"
  shaky            | "Shaky"    | "survives more than half"
  fragile          | "Fragile"  | "survives half or fewer"
  untried          | "Untried"  | "no other choice can judge it"
  unplaced         | "Unplaced" | "could be anywhere among five or more hatched samples"
}

pub fn Support.standing(self) -> Standing {
  claim match result {
    :firm => @judged > 0 and 100 * @found >= 75 * @judged
    :shaky => 50 * @judged < 100 * @found < 75 * @judged
    :fragile => @judged > 0 and 100 * @found <= 50 * @judged
    :untried => @judged == 0 and @is_placed
    :unplaced => not @is_placed
  }

  if not @is_placed { return :unplaced }
  if @judged == 0 { return :untried }
  if 4 * @found >= 3 * @judged { return :firm }
  if 2 * @found > @judged { :shaky } else { :fragile }
}
