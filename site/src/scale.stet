// Where each selected sample goes along a drawing. A place is a percentage of the drawing's length.
import ./core { Core, Span }
import ./words { tenths_text }

pub table Axis | label: Str | unit: Str {
  depth        | "Depth"    | "cm"
  age          | "Age"      | "years ago"
}

fn Axis.value_at(self, core: Core, millimeters: F64) -> F64 {
  match self {
    :depth => millimeters / 10.0
    :age => core.ages.exact_age_at(millimeters)
  }
}

// A sample takes up the band that reaches halfway to each of its neighbors. At an end of the core,
// it reaches as far outward as inward. This is the top of a band, or the bottom of the last.
fn edge_above(core: Core, sample: Int) -> F64 {
  last = core.samples.size - 1
  if sample == 0 { return 2.0 * F64(core.depth_of(0)) - edge_above(core, 1) }
  if sample > last {
    return 2.0 * F64(core.depth_of(last)) - edge_above(core, last)
  }

  F64(core.depth_of(sample - 1) + core.depth_of(sample)) / 2.0
}

pub type Scale { pub readonly selection: Span, edges: List<F64>, middles: List<F64> }

pub fn Scale.new(core: Core, axis: Axis, selection: Span) -> Scale {
  edges = List.filled_by(selection.size() + 1, at => edge_above(core, selection.first + at))
  Scale {
    selection,
    edges: edges.map(edge => axis.value_at(core, edge)),
    middles: selection.samples().map(sample => axis.value_at(core, F64(core.depth_of(sample)))),
  }
}

fn Scale.end(self) -> F64 { @edges[@edges.size - 1] }

fn Scale.length(self) -> F64 { @end() - @edges[0] }

// Whether a depth in centimeters or an age in years, whichever the scale is of, is on it.
pub fn Scale.has(self, value: F64) -> Bool { @edges[0] <= value <= @end() }

pub fn Scale.place(self, value: F64) -> F64 {
  (100.0 * (value - @edges[0]) / @length()).round_to(2)
}

pub fn Scale.top(self, sample: Int) -> F64 { @place(@edges[sample - @selection.first]) }

pub fn Scale.middle(self, sample: Int) -> F64 { @place(@middles[sample - @selection.first]) }

pub fn Scale.bottom(self, sample: Int) -> F64 { @top(sample + 1) }

pub fn Scale.extent(self, span: Span) -> F64 { (@bottom(span.last) - @top(span.first)).round_to(2) }

// Past either end, it's the sample at that end.
pub fn Scale.sample_at(self, place: F64) -> Int {
  var sample = @selection.first
  while sample < @selection.last and @bottom(sample) <= place { sample += 1 }
  sample
}

pub data Tick { key label: Text, place: F64 }

// Round values to label, of which there are no more than `most`. They're worked in tenths.
pub fn Scale.ticks(self, most: Int) -> List<Tick> {
  // Only a very short scale needs steps of less than 2 cm or 2 years.
  var step = if @length() < 8.0 { 1 } else { 20 }
  while 10.0 * @length() >= F64(step * most) { step = next_round_number(step) }

  // A band may stick out above the lake bed, where there's nothing to label.
  start = if @middles[0] < 0.0 { @edges[0] } else { max(@edges[0], 0.0) }
  first = (10.0 * start / F64(step)).ceil().to_int() else panic("ages are finite")
  last = (10.0 * @end() / F64(step)).floor().to_int() else panic("ages are finite")
  List
    .filled_by(last - first + 1, at => (first + at) * step)
    .map(tenths => Tick { label: tenths_text(tenths), place: @place(F64(tenths) / 10.0) })
}

// How many characters the longest label has.
pub fn longest_label(ticks: [Tick]) -> Int { ticks.map(tick => tick.label.size).max() else 0 }

// They go 1, 2, 5, 10, 20, 50 and so on.
fn next_round_number(number: Int) -> Int {
  if "{number}".starts_with("2") { number / 2 * 5 } else { number * 2 }
}
