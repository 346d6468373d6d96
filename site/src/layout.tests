// Whether the page can be read, from a phone's width to a laptop's.
import test_tabs { BrowserTab, css, open_tab, wait }
import ./choice { Choice }
import ./helpers/csv_files { mere, weedy_tarn, wide_file }
import ./helpers/links { choice_of, link_to, thin_zones, trees }
import ./helpers/tabs { in_lane, open_core, open_file }

with test_tabs

// These are common screens, and both sides of each width where the layout changes.
const widths = [
  360, 559, 560, 639, 640, 700, 768, 769, 820, 939, 940, 1024, 1099, 1100, 1259, 1260, 1440,
]

const twelve_zones_by_age = link_to(choice_of(zones: 12), axis: :age)
const seven_rare_plants = link_to(choice_of(first: 81, last: 95), combines_rare: true)

// It takes the most words in the table.
const unplaced_boundary = link_to(choice_of(plants: trees, min_grains: 150), core: 14)

const addresses: List<Text> = [
  "/",
  twelve_zones_by_age,
  link_to(thin_zones),
  unplaced_boundary,
  seven_rare_plants,
]

fn any_overlap(tab: BrowserTab, selector: Str) -> Bool {
  boxes = tab.bounding_boxes(css(selector))
  for later, box in boxes {
    if boxes[..later].any(earlier => earlier.overlaps(box)) { return true }
  }

  false
}

// Lists all that's wrong, so that one run shows it.
fn faults(tab: BrowserTab, must_fit: [Str], must_be_apart: [Str]) -> List<Text> {
  var found = List<Text>()
  for width in widths {
    tab.resize(width, 900)
    for part in must_fit {
      if tab.overflows_horizontally(css(part)) { found.push("{part} overflows at {width}") }
    }

    for part in must_be_apart {
      if any_overlap(tab, part) { found.push("{part} overlap at {width}") }
    }
  }

  found
}

test "at every width, the table of zones shows each cell whole" {
  set_time_limit(3m)
  tab = open_tab(each(addresses))

  // The last cell has no text, and on a card the data table lets its button hang into the margin.
  parts = ["html", ".zone-table", ".zone-table td:not(:last-child)", ".leaders", ".leaders span"]
  expect faults(tab, parts, [".leaders span"]) == []
}

test "at every width, the controls, panels and labels keep clear of one another" {
  set_time_limit(3m)
  tab = open_tab(each(addresses))
  must_fit = [".masthead", ".controls", ".panel", ".tally li", ".facts", ".lane .name"]
  must_be_apart = [
    ".masthead :is(h1, p, button)", ".control", ".panel", ".legend li", ".diagram .foot span",
    ".axis .tick", ".facts, .slide", ".lanes .track .caption", ".lanes .score",
  ]
  expect faults(tab, must_fit, must_be_apart) == []
}

test "on a laptop, the controls take one row" {
  tab = open_tab("/")
  tab.resize(each(1280, 1440), 800)
  controls = tab.bounding_boxes(css(".control"))
  expect controls.all(control => control.y == controls[0].y)
}

test "the diagram says that it scrolls, just when it does" {
  tab = open_tab("/")
  hint = "Scroll the diagram sideways for each plant and the zones."
  for width in widths {
    tab.resize(width, 900)
    expect tab.is_visible(hint) == tab.overflows_horizontally(css(".core-panel .scroller"))
  }
}

test "a score that has moved to another row is still under its boundary's marks" {
  tab = open_tab(twelve_zones_by_age)
  tab.resize(700, 900)
  scores = tab.bounding_boxes(css(".lanes .score"))
  marks = tab.bounding_boxes(css(in_lane("Trees only", ".mark")))
  expect scores.size == 11 and scores.any(score => score.y > scores[0].y)
  for at, score in scores {
    expect (score.x + score.width / 2.0).is_near(marks[at].x + marks[at].width / 2.0, 1.0)
  }
}

test "the verdicts and scores on both sides of a thin zone can be read" {
  tab = open_tab(link_to(thin_zones))
  parts = [in_lane("All plants", ".mark"), ".boundary .score"]
  expect parts.filter(part => any_overlap(tab, part)) == []
}

test "at every width, crowded boundaries' verdicts and scores keep apart, and so do zones' letters" {
  set_time_limit(3m)

  // These have twelve zones of one sample at each end of the core, thin zones among thick ones, and
  // thin zones that crowd the end of the lanes.
  choice = each(
    choice_of(first: 0, last: 11),
    choice_of(first: 82, last: 95),
    thin_zones,
    choice_of(plants: [:juniper, :sedges]),
  )
  tab = open_tab(link_to(Choice { ..choice, min_grains: 10, zone_count: 12 }, axis: :age))
  must_be_apart = [in_lane("Trees only", ".mark"), ".score", ".zone b, .letters b, .stretch b"]
  expect faults(tab, [".lanes"], must_be_apart) == []
}

test "at every width, a label at the very end of the lanes' scale is shown whole" {
  set_time_limit(3m)
  (first, last) = each((50, 62), (86, 86))
  tab = open_tab(link_to(choice_of(first: first, last: last), axis: :age))
  for width in widths {
    tab.resize(width, 900)
    (frame, labels) = (tab.bounding_box(css(".lanes")), ".lanes .track .caption")
    expect not any_overlap(tab, labels)
    for label in tab.bounding_boxes(css(labels)) {
      expect frame.x <= label.x and label.x + label.width <= frame.x + frame.width
    }
  }
}

// Two dates a millimeter apart carry the ages on to a hundred billion years.
const ancient = "Depth,Age,Oak\nGroup,,Trees\n0,-999,\n0.1,999999,200\n9999.9,,300"

test "at every width, an opened core's long names and figures fit, and keep apart" {
  set_time_limit(3m)
  tab = open_core(
    each(wide_file(20), ancient),
    name: "core".repeat(30),
    address: link_to(choice_of(), axis: :age),
  )
  open_file(tab, "x".repeat(99), name: "bad".repeat(30))
  must_fit = [
    "html", ".masthead", ".alert", ".controls", ".panel", ".tally li", ".facts", ".lanes",
    ".rulers .foot", ".zone-table td:not(:last-child)", ".leaders span",
  ]
  must_be_apart = [
    ".masthead :is(h1, p, button)",
    ".control",
    ".diagram .foot span",
    ".facts, .slide",
    ".ruler .tick, .axis .tick, .stack-column",
    ".lanes .track .caption",
  ]
  expect faults(tab, must_fit, must_be_apart) == []
}

test "at every width, the line of rare plants fits, however long their names" {
  set_time_limit(3m)
  tab = open_core(weedy_tarn(name: "W".repeat(38)), address: seven_rare_plants)
  must_fit = ["html", ".panel", "#rare-line", ".rare-box", ".tally li"]
  expect faults(tab, must_fit, ["#rare-line, .legend, .frame, .rulers"]) == []
}

test "each of 60 plants' names is whole, clear of the next, and can be clicked" {
  set_time_limit(3m)
  tab = open_tab("/")
  tab.resize(each(390, 1440), 900)
  open_file(tab, wide_file(3))
  expect tab.is_visible("Scroll the diagram sideways for each plant and the zones.")

  // That's so with all of them in the sum, and with all left out.
  for is_chosen in [true, false] {
    wait(1s)
    frame = tab.bounding_box(css(".diagram"))
    for name in tab.bounding_boxes(css(".plant button")) {
      expect frame.y <= name.y and name.x + name.width <= frame.x + frame.width
    }

    // A name is 13.7 pixels high, and slants at 68 degrees.
    columns = tab.bounding_boxes(css(".plant"))
    for at in 1..60 { expect columns[at].x - columns[at - 1].x >= 14.8 }
    expect not tab.overflows_horizontally(css("html"))
    expect tab.bounding_box(css(".by-depth")).y == tab.bounding_box(css(".overlay")).y
    if is_chosen {
      for plant in 0..60 {
        tab.click(css(".plant-{plant} button"))
        expect tab.attribute(css(".plant-{plant} button"), "aria-pressed") == "false"
      }
    }
  }

  open_file(tab, mere)
  expect tab.bounding_box(css(".plant-0 .head")).height == 80.0
}

test "a sparse sample is hatched where it can be seen, however thin it is" {
  tab = open_core("Depth,Age,Oak\nGroup,,Trees\n0,0,200\n0.1,,5\n0.2,,200\n9000,9000,200")
  expect tab.bounding_box(css(".sparse")).height >= 2.0
  expect tab.bounding_box(css(".present .hatched")).width >= 1.0
}
