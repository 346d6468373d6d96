// Whether the page fits the paper's width. What reaches the sheets is read back by test/paper.py.
import test_tabs { BoundingBox, BrowserTab, css, open_tab }
import ./sheets { open_file, swamp }

with test_tabs

// Upright A4 and Letter, in pixels between Chromium's usual margins.
const papers = [(717, 1045), (739, 979)]

fn is_within(box: BoundingBox, frame: BoundingBox) -> Bool {
  frame.x <= box.x
    and box.x + box.width <= frame.x + frame.width
    and frame.y <= box.y
    and box.y + box.height <= frame.y + frame.height
}

fn expect_whole_diagram(tab: BrowserTab, curves: Int) {
  tab.set_printing(true)
  for (width, height) in papers {
    tab.resize(width, height)
    expect not tab.overflows_horizontally(css("html, .core-panel, .core-panel .scroller"))
    expect not tab.is_visible("Scroll the diagram sideways for each plant and the zones.")
    expect tab.count(css(".plant path")) == curves

    panel = tab.bounding_box(css(".core-panel"))
    parts = tab.bounding_boxes(css(".diagram :is(.plot, .slanted, .zone, .score)"))
    expect parts.all(part => part.width > 0.0 and is_within(part, panel))

    // It's level with the rulers, and the scores are on the zones' column.
    (ruler, tree) = (tab.bounding_box(css(".by-depth")), tab.bounding_box(css(".tree .plot")))
    expect tree.y.is_near(ruler.y, 1.0) and tree.height.is_near(ruler.height, 1.0)
    zones = tab.bounding_box(css(".zones .plot"))
    expect tab.bounding_boxes(css(".boundary .score")).all(score => score.overlaps(zones))
  }
}

test "the first core's diagram is printed whole, clusters and all" {
  expect_whole_diagram(open_tab("/"), 15)
}

test "so are the curves of 60 plants" {
  lines = swamp.lines()
  names = List.filled_by(55, at => ",Herb {at + 1}").join("")
  samples = lines[2..].map(line => "{line}{",1".repeat(55)}").join("\n")
  tab = open_tab("/")
  open_file(tab, "{lines[0]}{names}\n{lines[1]}{",Herbs".repeat(55)}\n{samples}")
  expect_whole_diagram(tab, 60)
}
