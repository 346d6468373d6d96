// Depths are kept in whole millimeters, so that they're exact, and are written in centimeters.

pub const max_depth_mm = 99_999

pub type Depth = Int where 0 <= it <= max_depth_mm

pub fn centimeters(depth: Depth) -> F64 { F64(depth) / 10.0 }

// For a file, as in "38.5" and "1040".
pub fn write_depth(depth: Depth) -> Text {
  if depth % 10 == 0 { "{depth / 10}" } else { "{depth / 10}.{depth % 10}" }
}

// It's none for anything but digits with one decimal at most, as in "40", "38.5" and ".5".
pub fn read_depth(text: Str) -> Depth? {
  (whole, decimal) = text.cut('.')
  tenths = decimal else "0"
  if text.is_empty() or tenths.size != 1 { return none }
  units = if whole.is_empty() { 0 } else { try whole.parse_digits(10) }
  if units > max_depth_mm / 10 { return none }
  Depth.of(10 * units + try tenths.parse_digits(10))
}

pub proof fn a_depth_reads_back(depth: Depth) { claim read_depth(write_depth(depth)) == depth }
