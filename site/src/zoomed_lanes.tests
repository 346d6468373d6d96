// Whatever is selected, by depth or by age, the lanes and their scale show just those samples.
import test_tabs { BoundingBox, BrowserTab, css, open_tab }
import ./core { Span }
import ./helpers/made_up { likely_choice }
import ./helpers/tabs { in_lane }
import ./link { write_setup }
import ./pins { Pins }
import ./scale { Axis }
import ./setup { Setup }
import ./trials { run_trials }

with test_tabs

// The depth or the age at the top of a sample.
fn top_of(sample: Int, setup: Setup) -> F64 {
  depth = F64(8 * sample - 4)
  if setup.axis == :depth { depth } else { setup.source.core().ages.exact_age_at(10.0 * depth) }
}

// How many pixels from the window's edge a depth or an age belongs.
fn pixels_to(value: F64, track: BoundingBox, setup: Setup) -> F64 {
  Span { first, last } = setup.choice.selection
  (start, end) = (top_of(first, setup), top_of(last + 1, setup))
  track.x + track.width * (value - start) / (end - start)
}

fn expect_zones(tab: BrowserTab, setup: Setup, lane: Str, zones: [Span]) {
  shown = zones
    .map(zone => zone.samples().filter(sample => setup.choice.selection.has(sample)))
    .filter(samples => not samples.is_empty())
  expect tab.count(css(in_lane(lane, ".stretch"))) == shown.size
  if shown.is_empty() { return }

  (track, boxes) = (
    tab.bounding_box(css(in_lane(lane, ".track"))),
    tab.bounding_boxes(css(in_lane(lane, ".stretch"))),
  )
  for at, samples in shown {
    (top, bottom) = (top_of(samples[0], setup), top_of(samples[0] + samples.size, setup))
    expect boxes[at].x.is_near(pixels_to(top, track, setup), 1.0)
    expect (boxes[at].x + boxes[at].width).is_near(pixels_to(bottom, track, setup), 1.0)
  }
}

test "each lane is its own choice's zones, cut off at the selection, under a scale of the same" {
  set_time_limit(2m)
  number = each(1..=4)
  var pinned = Pins()
  for pin in 1..=3 { _ = pinned.add(likely_choice(100 * number + pin)) }
  setup = Setup {
    source: :invented(number),
    axis: each(Axis.all),
    choice: likely_choice(number),
    pinned,
  }

  tab = open_tab("/?setup={write_setup(setup)}")

  for trial in run_trials(setup.source.core(), setup.choice, pinned.choices) {
    expect_zones(tab, setup, trial.label, trial.zoning.zones)
  }

  ticks = css(".lanes .track .caption")
  (labels, track) = (tab.texts(ticks), tab.bounding_box(css(".present .track")))
  expect labels.size >= 2
  for at, box in tab.bounding_boxes(ticks) {
    place =
      pixels_to(labels[at].replace(",", "").to_float() else panic("it's a number"), track, setup)
    expect (box.x + box.width / 2.0).is_near(place, 1.0)
    expect track.x - 1.0 <= place <= track.x + track.width + 1.0
  }
}
