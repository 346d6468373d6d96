// How samples, zones and boundaries are named on the page.
import ./choice { Choice }
import ./core { Core, Span, depth_of }
import ./plants { plant_count }

// Zones have letters, from the top down, so that they aren't mistaken for figures.
pub fn zone_letter(index: Int) -> Text { "{Char(u8('A' + index))}" }

pub fn depths_of(span: Span) -> Text { "{range(depth_of(span.first), depth_of(span.last))} cm" }

// Ages between the dated depths are estimates, so they're rounded to ten years.
pub fn ages_of(span: Span, core: Core) -> Text {
  (newest, oldest) = (core.samples[span.first].age, core.samples[span.last].age)
  "{range((newest + 5) / 10 * 10, (oldest + 5) / 10 * 10)} years ago"
}

fn range(low: Int, high: Int) -> Text {
  if low == high { low.with_commas() } else { "{low.with_commas()}–{high.with_commas()}" }
}

pub fn choice_text(choice: Choice) -> Text {
  plants = "{choice.sum.plants().size} of {plant_count} plants"
  zones = choice.zone_count?.with_noun("zone", "zones") else "automatic zones"
  "{plants}, {depths_of(choice.selection)}, at least {choice.min_grains} grains, {zones}"
}
