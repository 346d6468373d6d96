// Depths are kept in whole millimeters, so that they're exact, and are written in centimeters.

pub const max_depth_mm = 99_999

pub type Depth = Int where 0 <= it <= max_depth_mm

pub fn centimeters(depth: Depth) -> F64 { F64(depth) / 10.0 }

// For a file, as in "38.5" and "1040".
pub fn write_depth(depth: Depth) -> Text {
  if depth % 10 == 0 { "{depth / 10}" } else { "{depth / 10}.{depth % 10}" }
}
