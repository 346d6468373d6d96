// How alike two samples are, and the grid that shows it for every pair.
import ./profiles { Profile }
import ./scale { Scale }

// The percentage of their pollen that two samples have in common. For each plant, that's the
// smaller of its two percentages.
fn similarity(a: [F64], b: [F64]) -> F64 {
  var common = 0.0
  for at, fraction in a { common += min(fraction, b[at]) }
  100.0 * common
}

// The shades divide the range from `lowest` to 100% equally, and each has an SVG path of its cells.
pub data Grid { lowest: Int, paths: List<Text> }

// Sparse samples get no cells.
pub fn grid_of(profiles: [Profile?], scale: Scale, shades: Int) -> Grid {
  samples = scale.selection.samples()
  fractions = samples.map(sample => profiles[sample]?.fractions())
  rows = fractions.map(row => fractions.map(column => some(similarity(try row, try column))))
  least = rows.flat_map(row => row.filter_map(cell => cell)).min() else 0.0
  lowest = 10 * (least / 10.0).floor().to_int_clamped(0, 9)

  var paths: List<Text> = List.filled(shades, "")
  for at, row in rows {
    shaded = row.map(cell => cell.map(value => shade_of(value, lowest, shades)))
    add_row(edit paths, shaded, scale, samples[at])
  }

  Grid { lowest, paths }
}

pub fn compare(a: Profile?, b: Profile?) -> F64? {
  similarity(try a?.fractions(), try b?.fractions())
}

fn shade_of(value: F64, lowest: Int, shades: Int) -> Int {
  (F64(shades) * (value - F64(lowest)) / F64(100 - lowest)).floor().to_int_clamped(0, shades - 1)
}

// Neighboring cells of one shade are drawn as a single box, which keeps the paths short.
fn add_row(edit paths: [Text], row: [Int?], scale: Scale, sample: Int) {
  first = scale.selection.first
  (top, bottom) = (scale.top(sample), scale.bottom(sample))
  var start = 0
  for at, cell in row {
    if at + 1 < row.size and row[at + 1] == cell { continue }
    (left, right) = (scale.top(first + start), scale.bottom(first + at))
    if cell is some(shade) { paths[shade].add("M{left},{top}H{right}V{bottom}H{left}Z") }
    start = at + 1
  }
}
