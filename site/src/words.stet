// How samples, zones and boundaries are named on the page.
import ./choice { Choice }
import ./core { Core, Span }

// Zones have letters, from the top down, so that they aren't mistaken for figures.
pub fn zone_letter(index: Int) -> Text { "{Char(u8('A' + index))}" }

// A number of tenths, as in "38.5" and "1,040".
pub fn tenths_text(tenths: Int) -> Text {
  if tenths < 0 { return "-{tenths_text(-tenths)}" }
  whole = (tenths / 10).with_commas()
  if tenths % 10 == 0 { whole } else { "{whole}.{tenths % 10}" }
}

// A sample's depth in centimeters, without the unit.
pub fn depth_text(sample: Int, core: Core) -> Text { tenths_text(core.depth_of(sample)) }

pub fn depths_of(span: Span, core: Core) -> Text {
  "{range(depth_text(span.first, core), depth_text(span.last, core))} cm"
}

pub fn ages_of(span: Span, core: Core) -> Text {
  "{range(age_text(span.first, core), age_text(span.last, core))} years ago"
}

// No span's depths and ages together take more characters than this.
pub fn longest_span_text(core: Core) -> Int {
  samples = core.whole().samples()
  depth = samples.map(at => depth_text(at, core).size).max() else panic("a core has samples")
  age = samples.map(at => age_text(at, core).size).max() else panic("a core has samples")
  2 * (depth + age) + "- cm,  to  years ago".size
}

// Ages between the dated depths are estimates, so they're rounded to ten years.
fn age_text(sample: Int, core: Core) -> Text { nearest_ten(core.age_of(sample)).with_commas() }

// It's the older in a tie. That's just as true of an exact age that was rounded down to `years`.
fn nearest_ten(years: Int) -> Int {
  claim result % 10 == 0 and result - 5 <= years and years + 1 <= result + 5

  (years + 5).floor_div(10) * 10
}

// A dash would be hard to tell from a minus sign.
fn range(low: Str, high: Str) -> Text {
  if low == high { return low }
  if low.starts_with("-") { "{low} to {high}" } else { "{low}–{high}" }
}

pub fn choice_text(choice: Choice, core: Core) -> Text {
  plants = "{choice.sum.plants.size} of {core.flora.taxa.size} plants"
  zones = choice.zone_count?.with_noun("zone", "zones") else "automatic zones"
  "{plants}, {depths_of(choice.selection, core)}, at least {choice.min_grains} grains, {zones}"
}
