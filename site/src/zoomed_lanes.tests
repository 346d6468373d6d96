// Whatever is selected, by depth or by age, the lanes and their scale show just those samples.
import test_tabs { css, open_tab }
import ./core { Span }
import ./helpers/links { link_to }
import ./helpers/made_up { likely_choice }
import ./helpers/measure { Drawing, invented_edges }
import ./helpers/tabs { in_lane }
import ./invent { invent_core }
import ./scale { Axis }
import ./trials { run_trials }

with test_tabs

fn cut_off(zones: [Span], selection: Span) -> List<Span> {
  zones.filter_map(zone => {
    shown = zone.samples().filter(sample => selection.has(sample))
    some(Span { first: try shown.first(), last: try shown.last() })
  })
}

test "each lane is its own choice's zones, cut off at the selection, under a scale of the same" {
  set_time_limit(2m)
  (number, axis) = (each(1..=4), each(Axis.all))
  (core, choice) = (invent_core(number), likely_choice(number))
  pins = [1, 2, 3].map(pin => likely_choice(100 * number + pin))
  edges = invented_edges.map(depth => if axis == :depth {
    depth
  } else {
    core.ages.exact_age_at(10.0 * depth)
  })

  tab = open_tab(link_to(choice, core: number, axis: axis, pins: pins))

  for trial in run_trials(core, choice, pins) {
    Drawing(tab, in_lane(trial.label, ".track"), :across, choice.selection, edges: edges)
      .expect_spans(".stretch", cut_off(trial.zoning.zones, choice.selection))
  }

  ticks = css(".lanes .track .caption")
  values =
    tab.texts(ticks).map(label => label.replace(",", "").to_float() else panic("it's a number"))
  track = Drawing(tab, ".present .track", :across, choice.selection, edges: edges)
  (frame, places) = (track.frame(), track.pixels_at(values))
  expect values.size >= 2
  for at, box in tab.bounding_boxes(ticks) {
    expect (box.x + box.width / 2.0).is_near(places[at], 1.0)
    expect frame.from - 1.0 <= places[at] <= frame.to + 1.0
  }
}
