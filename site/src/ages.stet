// Only a few depths are dated. The ages between them are read off straight lines.
import ./depth { Depth }

// In years before today. Only a dating's age is limited, and not one that's read off a line.
pub type Age = Int where -999 <= it <= 999_999

pub data Dating { depth: Depth, age: Age }

// Deeper mud is older.
pub type AgeModel { pub readonly datings: List<Dating> }
  claim @datings.size >= 2
  claim every at in 1..@datings.size { is_above(@datings[at - 1], @datings[at]) }

fn is_above(upper: Dating, lower: Dating) -> Bool {
  upper.depth < lower.depth and upper.age < lower.age
}

// It's none if the datings are too few, or out of order.
pub fn AgeModel.of(datings: [Dating]) -> AgeModel? {
  if datings.size < 2 { return none }
  for at in 1..datings.size {
    if not is_above(datings[at - 1], datings[at]) { return none }
  }

  AgeModel { datings }
}

// The two datings whose line gives the age at a depth. Past either end, the last line carries on.
fn AgeModel.line_at(self, millimeters: F64) -> (Dating, Dating) {
  at = @datings[1..@datings.size - 1].partition_point(dating => F64(dating.depth) < millimeters)
  (@datings[at], @datings[at + 1])
}

// The exact age on the line through two datings is `years` or more, and less than a year more.
spec fn is_rounded_down(years: Int, upper: Dating, lower: Dating, depth: Int) -> Bool {
  rise = (lower.age - upper.age) * (depth - upper.depth)
  run = lower.depth - upper.depth
  (years - upper.age) * run <= rise < (years + 1 - upper.age) * run
}

// The age at a depth, rounded down to a whole year.
pub fn AgeModel.age_at(self, depth: Depth) -> Int {
  // The line is that of the datings on either side, or else of the two at the nearer end.
  claim any at in 1..@datings.size {
    (at == 1 or @datings[at - 1].depth <= depth)
      and (at == @datings.size - 1 or depth <= @datings[at].depth)
      and is_rounded_down(result, @datings[at - 1], @datings[at], depth)
  }

  (upper, lower) = @line_at(F64(depth))
  interpolate(upper, lower, depth)
}

// Samples can be less than a year apart, so a drawing needs their ages unrounded.
pub fn AgeModel.exact_age_at(self, millimeters: F64) -> F64 {
  (upper, lower) = @line_at(millimeters)
  years = F64(lower.age - upper.age) * (millimeters - F64(upper.depth))
  F64(upper.age) + years / F64(lower.depth - upper.depth)
}

fn interpolate(upper: Dating, lower: Dating, depth: Int) -> Int {
  require is_above(upper, lower)
  claim if upper.depth <= depth <= lower.depth { upper.age <= result <= lower.age }
  claim is_rounded_down(result, upper, lower, depth)

  upper.age + ((lower.age - upper.age) * (depth - upper.depth)).floor_div(lower.depth - upper.depth)
}
