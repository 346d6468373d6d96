// Only a few depths are dated. The ages between them are read off straight lines.

// A depth in centimeters below the lake bed, and its age in years before today.
pub data Dating { depth: Int, age: Int }

// Deeper mud is older.
pub type AgeModel { pub readonly datings: List<Dating> }
  claim @datings.size >= 2
  claim every at in 1..@datings.size { is_above(@datings[at - 1], @datings[at]) }

fn is_above(upper: Dating, lower: Dating) -> Bool {
  upper.depth < lower.depth and upper.age < lower.age
}

// It's none if the datings are too few, or out of order.
pub fn AgeModel.of(datings: [Dating]) -> AgeModel? {
  if datings.size < 2 { return none }
  for at in 1..datings.size {
    if not is_above(datings[at - 1], datings[at]) { return none }
  }

  AgeModel { datings }
}

// The age at a depth, rounded toward the dating above. Past either end, the last line carries on.
pub fn AgeModel.age_at(self, depth: Int) -> Int {
  var at = 1
  while at < @datings.size - 1 and @datings[at].depth < depth { at += 1 }
  interpolate(@datings[at - 1], @datings[at], depth)
}

fn interpolate(upper: Dating, lower: Dating, depth: Int) -> Int {
  require is_above(upper, lower)
  claim if upper.depth <= depth <= lower.depth { upper.age <= result <= lower.age }

  upper.age + (lower.age - upper.age) * (depth - upper.depth) / (lower.depth - upper.depth)
}
