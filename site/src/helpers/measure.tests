// Reads a drawing that's plotted against depth back into samples, from where its parts are on
// screen.
import test_tabs { BoundingBox, BrowserTab, css }
import ../core { Span }

pub type Direction = down | across

pub type Drawing { tab: BrowserTab, selector: Text, direction: Direction, shown: Span }

pub fn Drawing.new(tab: BrowserTab, selector: Str, direction: Direction, shown: Span) -> Drawing {
  Drawing { tab, selector, direction, shown }
}

fn Drawing.ends_of(self, box: BoundingBox) -> (F64, F64) {
  if @direction == :down { (box.y, box.y + box.height) } else { (box.x, box.x + box.width) }
}

// Where each part starts and ends, in samples. Sample 7 reaches from 7.0 to 8.0.
fn Drawing.places(self, parts: Str) -> List<(F64, F64)> {
  (start, end) = @ends_of(@tab.bounding_box(css(@selector)))
  (first, per_pixel) = (F64(@shown.first), F64(@shown.size()) / (end - start))
  @tab.bounding_boxes(css("{@selector} {parts}")).map(box => {
    (from, to) = @ends_of(box)
    (first + (from - start) * per_pixel, first + (to - start) * per_pixel)
  })
}

// A line's own thickness puts it a little off, but one that's in the midst of a sample is wrong.
fn edge_at(place: F64) -> Int {
  expect place.is_near(place.round(), 0.25)
  place.round().to_int() else panic("it's on the screen")
}

pub fn Drawing.spans_of(self, parts: Str) -> List<Span> {
  @places(parts).map(((from, to)) => Span { first: edge_at(from), last: edge_at(to) - 1 })
}

pub fn Drawing.covered_by(self, parts: Str) -> List<Int> {
  @spans_of(parts).flat_map(span => span.samples())
}

// The sample that starts at the middle of each part.
pub fn Drawing.cuts_at(self, parts: Str) -> List<Int> {
  @places(parts).map(((from, to)) => edge_at((from + to) / 2.0))
}
