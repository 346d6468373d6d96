// Whether the page fits the paper's width. What reaches the sheets is read back by test/paper.py.
import test_tabs { BoundingBox, BrowserTab, css, open_tab }
import ./helpers/csv_files { numbered, random_csv, swamp, wide_file, with_plants }
import ./helpers/links { choice_of, link_to, thin_zones }
import ./helpers/tabs { in_lane, open_core }
import ./scale { Axis }

with test_tabs

// Upright A4 and Letter, in pixels between Chromium's usual margins.
const papers = [(717, 1045), (739, 979)]

fn is_within(box: BoundingBox, frame: BoundingBox) -> Bool {
  frame.x <= box.x
    and box.x + box.width <= frame.x + frame.width
    and frame.y <= box.y
    and box.y + box.height <= frame.y + frame.height
}

fn expect_whole_diagram(tab: BrowserTab, curves: Int) {
  tab.set_printing(true)
  for (width, height) in papers {
    tab.resize(width, height)
    expect not tab.overflows_horizontally(css("html, .core-panel, .core-panel .scroller"))
    expect not tab.is_visible("Scroll the diagram sideways for each plant and the zones.")
    expect tab.count(css(".plant path")) == curves

    panel = tab.bounding_box(css(".core-panel"))
    parts = tab.bounding_boxes(css(".diagram :is(.plot, .slanted, .zone, .score)"))
    expect parts.all(part => part.width > 0.0 and is_within(part, panel))

    // It's level with the rulers, and the scores are on the zones' column.
    (ruler, tree) = (tab.bounding_box(css(".by-depth")), tab.bounding_box(css(".tree .plot")))
    expect tree.y.is_near(ruler.y, 1.0) and tree.height.is_near(ruler.height, 1.0)
    zones = tab.bounding_box(css(".zones .plot"))
    expect tab.bounding_boxes(css(".boundary .score")).all(score => score.overlaps(zones))
  }
}

test "the first core's diagram is printed whole, clusters and all" {
  expect_whole_diagram(open_tab("/"), 15)
}

test "so are the curves of 60 plants" {
  tab = open_core(with_plants(swamp, numbered("Herb ", 55), "Herbs", [1, 1, 1, 1, 1, 1]))
  expect_whole_diagram(tab, 60)
}

// In the last, two dates a millimeter apart carry the ages on to a hundred billion years.
const files: List<(Text, Int)> = [
  (random_csv(1, 2, 40).text(), 2),
  (random_csv(2, 31, 300).text(), 31),
  (wide_file(20), 60),
  ("Depth,Age,Oak,Ash\nGroup,,Trees,Trees\n0,-999,,\n0.1,999999,200,0\n9999.9,,0,300", 2),
]

test "whatever the core, nothing on paper is cut off or has to be scrolled to" {
  set_time_limit(3m)
  (file, plants) = files[each(0..files.size)]
  tab = open_core(file, address: link_to(choice_of(zones: 12), axis: each(Axis.all)))
  expect_whole_diagram(tab, plants)

  for (width, height) in papers {
    tab.resize(width, height)
    must_fit = [".panel", ".scroller", ".zone-table", ".zone-table td:not(:last-child)"]
    expect must_fit.filter(part => tab.overflows_horizontally(css(part))) == []
    list = tab.bounding_box(css(".tally-box"))
    expect tab.bounding_boxes(css(".tally li")).all(row => is_within(row, list))
  }
}

// Where the marks are along a lane, with twelve zones of which several are thin.
fn mark_styles(tab: BrowserTab) -> List<Text?> {
  marks = in_lane("Trees only", ".track > span")
  List.filled_by(11, at => tab.attribute(css("{marks}:nth-of-type({at + 1})"), "style"))
}

test "crowded verdicts are spaced for the paper, and not for the window that it's printed from" {
  tab = open_tab(link_to(thin_zones, axis: :age))
  tab.resize(papers[0].0, papers[0].1)
  narrow = mark_styles(tab)
  tab.resize(1440, 900)
  wide = mark_styles(tab)
  tab.set_printing(true)
  expect mark_styles(tab) == narrow and narrow != wide
  tab.set_printing(false)
  expect mark_styles(tab) == wide
}
