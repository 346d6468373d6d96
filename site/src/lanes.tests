import test_tabs { BrowserTab, css, open_tab }
import ./core { Span }
import ./helpers/links { choice_of, link_to, trees, unusual_choice }
import ./helpers/made_up { likely_choice }
import ./helpers/measure { Drawing, invented_edges }
import ./helpers/tabs { in_lane }
import ./invent { invent_core }
import ./scale { Axis }
import ./trials { run_trials }

with test_tabs

const whole_core = Span { first: 0, last: 95 }

fn marks(tab: BrowserTab, lane: Str, verdict: Str) -> Int {
  tab.count(css(in_lane(lane, ".is-{verdict}")))
}

test "the marks in the lanes add up to the scores" {
  tab = open_tab("/")
  expect tab.texts(css(".lanes .score")) == ["6/6", "2/6", "3/6", "5/7", "5/6", "3/6"]
  expect tab.count(css(".trial .is-survives")) == 24
  expect tab.count(css(".trial .is-vanishes")) == 13
  expect tab.count(css(".trial .is-cannot_be_judged")) == 5
  expect marks(tab, "Dry land only", "vanishes") == 2 and marks(tab, "All plants", "survives") == 0
}

test "taking up a lane gives just the zones that it showed" {
  lane = each("Dry land only", "Trees only", "Lower two thirds")
  tab = open_tab("/")
  shown = Drawing(tab, in_lane(lane, ".track"), :across, whole_core).spans_of(".stretch")
  expect Drawing(tab, ".present .track", :across, whole_core).spans_of(".stretch") != shown
  hatched = tab.count(css(in_lane(lane, ".hatched")))
  tab.click(lane)
  selection = Span { first: if lane == "Lower two thirds" { 32 } else { 0 }, last: 95 }
  expect Drawing(tab, ".present .track", :across, selection).spans_of(".stretch") == shown
  expect tab.count(css(".sparse")) == hatched
}

fn zone_count(tab: BrowserTab, lane: Str) -> Int { tab.count(css(in_lane(lane, ".stretch"))) }

test "a pinned choice is kept once, votes when it differs, and can be taken up or removed" {
  tab = open_tab("/")
  tab.click("Sedges")
  tab.click("Pin this choice")
  expect tab.is_disabled("Pin this choice") and marks(tab, "Pin 1", "survives") == 0

  tab.click("Sedges")
  expect tab.texts(css(".lanes .score"))[..2] == ["7/7", "2/7"]
  tab.click("Pin 1")
  expect tab.attribute("Sedges", "aria-pressed") == "false"
  tab.click("Remove Pin 1")
  expect not tab.is_visible("Pin 1") and tab.is_enabled("Pin this choice")
}

test "the button says why a ninth choice can't be pinned" {
  tab = open_tab("/")
  for zones in 1..=8 {
    tab.type("Zones", "{zones}")
    tab.click("Pin this choice")
  }

  tab.type("Zones", "9")
  expect tab.is_disabled("Remove a pin to add another")
  tab.click("Remove Pin 3")
  expect tab.is_enabled("Pin this choice")
}

test "a lane keeps the analyst's minimum and number of zones, and a pin brings back its own" {
  tab = open_tab(link_to(choice_of(min_grains: 40, zones: 3), pins: [unusual_choice]))
  expect zone_count(tab, "Trees only") == 3
  tab.click("Trees only")
  expect tab.value("Fewest grains") == "40" and tab.value("Zones") == "3"
  tab.click("Pin 1")
  expect tab.value("Fewest grains") == "250" and tab.value("Zones") == "5"
  expect tab.value("Top depth") == "64" and tab.value("Bottom depth") == "560"
}

test "removing a pin leaves the others" {
  tab = open_tab("/")
  for zones in ["2", "3", "4"] {
    tab.type("Zones", zones)
    tab.click("Pin this choice")
  }

  tab.click("Remove Pin 2")
  expect [1, 2, 3].map(pin => zone_count(tab, "Pin {pin}")) == [2, 4, 0]
}

test "a line in the midst of sparse samples isn't called firm, where no lane has one" {
  // There are too few herbs from 216 to 640 cm, so the line between the zones falls at 428 cm.
  tab = open_tab(link_to(choice_of(plants: [:grasses, :mugwort, :cereals])))
  expect tab.texts(css(".zone-depths")) == ["0–424 cm", "432–760 cm"]
  expect tab.texts(css(".base")) == ["? Unplaced, between 208 and 648 cm"]
  expect tab.count(css(".trial .is-cannot_be_judged")) == 8
}

test "a line that's lost among sparse samples is unplaced, though other choices have it too" {
  tab = open_tab(link_to(choice_of(plants: [:grasses, :mugwort, :cereals]), core: 3))
  expect tab.texts(css(".zone-depths")) == ["0–424 cm", "432–760 cm"]
  expect tab.texts(css(".base")) == ["? Unplaced, between 184 and 672 cm"]
  expect tab.texts(css(".boundary .score")) == ["?"] and tab.texts(css(".lanes .score")) == ["?"]
  expect tab.count(css(".trial")) == 8 and tab.count(css(".trial .is-cannot_be_judged")) == 8
  expect tab.texts(css("#headline"))[0].starts_with("2 zones, with 0 of 1 boundary firm.")
}

test "a boundary keeps its score with four sparse samples in it, and is unplaced with five" {
  tab = open_tab(link_to(choice_of(plants: trees, min_grains: 150), core: 14))
  expect tab.texts(css(".base"))
    == ["1/6 Fragile", "? Unplaced, between 312 and 360 cm", "6/7 Firm", "1/6 Fragile"]
}

// Twelve zones from 160 to 400 cm, several of them a single sample thick.
const crowded = choice_of(first: 20, last: 50, zones: 12)

const crowded_scores: List<Text> = [
  "7/7", "5/7", "6/8", "7/8", "6/7", "4/7", "6/7", "5/7", "6/6", "3/7", "7/7",
]

test "a lane's one line doesn't vouch for both sides of a thin zone" {
  tab = open_tab(link_to(crowded))
  lines = [212, 220, 244, 252, 260, 268, 292, 316, 324, 340, 388]
  expect tab.texts(css(".zone-depths"))[1..].map(depths => depths.first_bytes(3).to_int())
    == lines.map(depth => some(depth + 4))
  expect tab.texts(css(".lanes .score")) == crowded_scores
  expect tab.texts(css("#headline"))[0].starts_with("12 zones, with 7 of 11 boundaries firm.")
  for at, depth in lines {
    mark = css(in_lane("Whole core", ".track > span:nth-of-type({at + 1}) .mark"))
    expect tab.attribute(mark, "aria-label")
      == if [212, 260, 324, 388].has(depth) { "survives" } else { "vanishes" }
  }
}

test "zoomed in, the selection fills each lane, and every mark is on its own boundary" {
  tab = open_tab(link_to(crowded))
  tab.resize(1440, 900)
  shown = Span { first: 20, last: 50 }
  cuts = [27, 28, 31, 32, 33, 34, 37, 40, 41, 43, 49]
  expect Drawing(tab, ".present .track", :across, shown).covered_by(".stretch") == shown.samples()
  expect Drawing(tab, ".scores", :across, shown).cuts_at(".score") == cuts
  for lane in ["Trees only", "Upper two thirds", "Whole core"] {
    track = Drawing(tab, in_lane(lane, ".track"), :across, shown)
    expect track.cuts_at(".mark") == cuts
  }

  // Its lines are at 212, 260, 324 and 388 cm.
  whole = Drawing(tab, in_lane("Whole core", ".track"), :across, shown)
  expect whole.spans_of(".stretch").map(span => (span.first, span.last))
    == [(20, 26), (27, 32), (33, 40), (41, 48), (49, 50)]
  expect whole.spans_of(":is(.cut-left, .cut-right)").map(span => span.first) == [20, 49]
}

test "a pin that's wholly outside the selection has an empty lane, which still works" {
  tab = open_tab(link_to(crowded, pins: [choice_of(first: 60, last: 95)]))
  expect tab.texts(css(".lanes .score")) == crowded_scores
  expect tab.count(css(in_lane("Pin 1", ":is(.stretch, .hatched)"))) == 0
  expect marks(tab, "Pin 1", "cannot_be_judged") == 11

  tab.click("Pin 1")
  expect tab.value("Top depth") == "480" and tab.value("Bottom depth") == "760"
  tab.click("Undo")
  tab.click("Remove Pin 1")
  expect not tab.is_visible("Pin 1") and tab.texts(css(".lanes .score")) == crowded_scores
}

test "as the page opens, the lanes span the whole core" {
  tab = open_tab("/")
  expect Drawing(tab, ".present .track", :across, whole_core)
      .spans_of(".stretch")
      .map(span => span.size())
    == [27, 6, 8, 22, 12, 6, 15]
  expect tab.texts(css(".lanes .track .caption")) == [0, 1, 2, 3, 4, 5, 6, 7].map(n => "{100 * n}")
}

fn cut_off(zones: [Span], selection: Span) -> List<Span> {
  zones.filter_map(zone => {
    shown = zone.samples().filter(sample => selection.has(sample))
    some(Span { first: try shown.first(), last: try shown.last() })
  })
}

test "each lane is its own choice's zones, cut off at the selection, under a scale of the same" {
  set_time_limit(2m)
  (number, axis) = (each(1..=4), each(Axis.all))
  (core, choice) = (invent_core(number), likely_choice(number))
  pins = [1, 2, 3].map(pin => likely_choice(100 * number + pin))
  edges = invented_edges.map(depth => if axis == :depth {
    depth
  } else {
    core.ages.exact_age_at(10.0 * depth)
  })

  tab = open_tab(link_to(choice, core: number, axis: axis, pins: pins))

  for trial in run_trials(core, choice, pins) {
    Drawing(tab, in_lane(trial.label, ".track"), :across, choice.selection, edges: edges)
      .expect_spans(".stretch", cut_off(trial.zoning.zones, choice.selection))
  }

  labels = css(".lanes .track .caption")
  values =
    tab.texts(labels).map(label => label.replace(",", "").to_float() else panic("it's a number"))
  track = Drawing(tab, ".present .track", :across, choice.selection, edges: edges)
  (frame, places) = (track.frame(), track.pixels_at(values))
  expect values.size >= 2
  for at, box in tab.bounding_boxes(labels) {
    expect (box.x + box.width / 2.0).is_near(places[at], 1.0)
    expect frame.from - 1.0 <= places[at] <= frame.to + 1.0
  }
}
