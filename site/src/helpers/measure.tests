// Compares where a drawing's parts are on screen with where its samples belong.
import test_tabs { BoundingBox, BrowserTab, css }
import ../core { Span }

pub type Direction = down | across

// `edges` has the depth or the age at the top of each of the core's samples, and then at the bottom
// of the last. A test works those out for itself, and never takes them from the page's Scale.
pub type Drawing {
  tab: BrowserTab,
  selector: Text,
  direction: Direction,
  shown: Span,
  edges: List<F64>,
}

// An invented core's, in centimeters.
pub const invented_edges = List.filled_by(97, sample => F64(8 * sample - 4))

pub fn Drawing.new(
  tab: BrowserTab,
  selector: Str,
  direction: Direction,
  shown: Span,
  edges: [F64] = invented_edges,
) -> Drawing {
  Drawing { tab, selector, direction, shown, edges }
}

// Where something starts and ends along the drawing, in pixels from the window's edge.
pub data Ends { from: F64, to: F64 }

fn Drawing.ends_of(self, box: BoundingBox) -> Ends {
  match @direction {
    :down => Ends { from: box.y, to: box.y + box.height }
    :across => Ends { from: box.x, to: box.x + box.width }
  }
}

pub fn Drawing.frame(self) -> Ends { @ends_of(@tab.bounding_box(css(@selector))) }

fn Drawing.parts(self, parts: Str) -> List<Ends> {
  target = css("{@selector} {parts}")
  if @tab.count(target) == 0 { [] } else { @tab.bounding_boxes(target).map(box => @ends_of(box)) }
}

// Where each of the depths or ages belongs.
pub fn Drawing.pixels_at(self, values: [F64]) -> List<F64> {
  Ends { from, to } = @frame()
  (top, bottom) = (@edges[@shown.first], @edges[@shown.last + 1])
  values.map(value => from + (to - from) * (value - top) / (bottom - top))
}

// The parts cover just these spans, to within a pixel. A thin one may be drawn 2 pixels thick.
pub fn Drawing.expect_spans(self, parts: Str, spans: [Span]) {
  (drawn, pixels) = (@parts(parts), @pixels_at(@edges))
  expect drawn.size == spans.size
  for at, span in spans {
    (top, bottom) = (pixels[span.first], pixels[span.last + 1])
    expect drawn[at].from.is_near(top, 1.0)
    expect bottom - 1.0 <= drawn[at].to <= max(bottom + 1.0, drawn[at].from + 2.0)
  }
}

// The sample that starts at a pixel, given where each does. A line's own thickness puts it a little
// off, but one that's in the midst of a sample is wrong.
fn sample_from(pixel: F64, pixels: [F64]) -> Int {
  nearest = pixels.min_by(edge => (edge - pixel).abs()) else panic("a core has edges")
  sample = pixels.find(nearest) else panic("it's one of them")
  neighbor = pixels[if sample == 0 { 1 } else { sample - 1 }]
  expect pixel.is_near(nearest, 0.25 * (nearest - neighbor).abs())
  sample
}

pub fn Drawing.spans_of(self, parts: Str) -> List<Span> {
  pixels = @pixels_at(@edges)
  @parts(parts).map(part => Span {
    first: sample_from(part.from, pixels),
    last: sample_from(part.to, pixels) - 1,
  })
}

pub fn Drawing.covered_by(self, parts: Str) -> List<Int> {
  @spans_of(parts).flat_map(span => span.samples())
}

// The sample that starts at the middle of each part.
pub fn Drawing.cuts_at(self, parts: Str) -> List<Int> {
  pixels = @pixels_at(@edges)
  @parts(parts).map(part => sample_from((part.from + part.to) / 2.0, pixels))
}
