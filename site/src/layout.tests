// Whether the page can be read, from a phone's width to a laptop's.
import test_tabs { BrowserTab, css, open_tab }

with test_tabs

// These are common screens, and both sides of each width where the layout changes.
const widths = [
  360, 559, 560, 639, 640, 700, 768, 769, 820, 899, 900, 940, 1024, 1099, 1100, 1259, 1260, 1440,
]

const addresses = [
  "/",
  // Twelve zones, plotted against age.
  "/?setup=15_age_111111111111111-0-95-100-12",
  // The plants with the longest names, and a zone of a single sample.
  "/?setup=15_depth_000000001100011-0-95-10-12",
]

fn any_overlap(tab: BrowserTab, selector: Str) -> Bool {
  boxes = tab.bounding_boxes(css(selector))
  for later, box in boxes {
    if boxes[..later].any(earlier => earlier.overlaps(box)) { return true }
  }

  false
}

// Lists all that's wrong, so that one run shows it.
fn faults(tab: BrowserTab, must_fit: [Str], must_be_apart: [Str]) -> List<Text> {
  var found = List<Text>()
  for width in widths {
    tab.resize(width, 900)
    for part in must_fit {
      if tab.overflows_horizontally(css(part)) { found.push("{part} overflows at {width}") }
    }

    for part in must_be_apart {
      if any_overlap(tab, part) { found.push("{part} overlap at {width}") }
    }
  }

  found
}

test "at every width, the table of zones shows each cell whole" {
  tab = open_tab(each(addresses))

  // The last cell has no text, and on a card the data table lets its button hang into the margin.
  parts = ["html", ".zone-table", ".zone-table td:not(:last-child)", ".leaders", ".leaders span"]
  expect faults(tab, parts, [".leaders span"]) == []
}
