// How samples, zones and boundaries are named on the page.

// Zones have letters, from the top down, so that they aren't mistaken for figures.
pub fn zone_letter(index: Int) -> Text { "{Char(u8('A' + index))}" }
