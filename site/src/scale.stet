// Where each selected sample goes along a drawing. A place is a percentage of the drawing's length.
import ./core { Core, Span, depth_of, spacing_cm }

pub table Axis | label: Str | unit: Str {
  depth        | "Depth"    | "cm"
  age          | "Age"      | "years ago"
}

fn Axis.value_at(self, core: Core, depth: Int) -> Int {
  match self {
    :depth => depth
    :age => core.ages.age_at(depth)
  }
}

// A sample takes up the band that reaches halfway to each of its neighbors.
pub type Scale { pub readonly selection: Span, edges: List<Int>, middles: List<Int> }

pub fn Scale.new(core: Core, axis: Axis, selection: Span) -> Scale {
  depths = List.filled_by(selection.size() + 1, at => depth_of(selection.first + at))
  Scale {
    selection,
    edges: depths.map(depth => axis.value_at(core, depth - spacing_cm / 2)),
    middles: depths[..selection.size()].map(depth => axis.value_at(core, depth)),
  }
}

fn Scale.length(self) -> Int { @edges[@edges.size - 1] - @edges[0] }

// The place of a depth or an age, whichever the scale is of.
pub fn Scale.place(self, value: Int) -> F64 {
  (100.0 * F64(value - @edges[0]) / F64(@length())).round_to(2)
}

pub fn Scale.top(self, sample: Int) -> F64 { @place(@edges[sample - @selection.first]) }

pub fn Scale.middle(self, sample: Int) -> F64 { @place(@middles[sample - @selection.first]) }

pub fn Scale.bottom(self, sample: Int) -> F64 { @top(sample + 1) }

pub fn Scale.extent(self, span: Span) -> F64 { (@bottom(span.last) - @top(span.first)).round_to(2) }

// Past either end, it's the sample at that end.
pub fn Scale.sample_at(self, place: F64) -> Int {
  var sample = @selection.first
  while sample < @selection.last and @bottom(sample) <= place { sample += 1 }
  sample
}

// Round values to label, of which there are no more than `most`.
pub fn Scale.ticks(self, most: Int) -> List<Int> {
  steps = [2, 5, 10, 20, 50, 100, 200, 500, 1000, 2000, 5000]
  step = steps.first_where(size => @length() / size < most) else 10_000
  first = max(@edges[0], 0).ceil_div(step)
  last = @edges[@edges.size - 1] / step
  List.filled_by(max(last - first + 1, 0), at => (first + at) * step)
}
