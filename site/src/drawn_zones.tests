// The proofs stop at the list of zones. These check that each part of the page shows that list.
import test_tabs { css, open_tab }
import ./helpers/links { choice_of, dry_land, link_to }
import ./helpers/measure { Direction, Drawing }
import ./helpers/tabs { in_lane }
import ./invent { invent_core }
import ./setup { first_seed }
import ./zones { find_zones }

with test_tabs

const choice = choice_of(plants: dry_land, first: 20, last: 67, min_grains: 400, zones: 6)
const zoning = find_zones(invent_core(first_seed), choice)

test "the diagram, the grid, the lane and the table all show the same zones" {
  tab = open_tab(link_to(choice))
  zones = zoning.zones
  expect Drawing(tab, ".zones .plot", :down, choice.selection).spans_of(".zone") == zones
  expect Drawing(tab, ".letters", :down, choice.selection).spans_of("span") == zones
  for direction in Direction.all {
    expect Drawing(tab, ".grid", direction, choice.selection).spans_of(".block") == zones
  }

  expect Drawing(tab, ".present .track", :across, choice.selection).spans_of(".stretch") == zones
  expect tab.texts(css(".zone-depths")) == zones.map(zone => "{8 * zone.first}–{8 * zone.last} cm")
  for letters in [".zone", ".letters span", ".present .stretch", ".zone-table .letter"] {
    expect tab.texts(css(letters)) == ["A", "B", "C", "D", "E", "F"]
  }
}

test "a boundary's line, marks and score are where its zones meet, even among sparse samples" {
  expect zoning.boundaries.any(boundary => boundary.below - boundary.above > 2)

  tab = open_tab(link_to(choice))
  cuts = zoning.zones[1..].map(zone => zone.first)
  lane = in_lane("Trees only", ".track")
  expect Drawing(tab, ".overlay", :down, choice.selection).cuts_at(".boundary .score") == cuts
  expect Drawing(tab, lane, :across, choice.selection).cuts_at(".mark") == cuts
  expect Drawing(tab, ".scores", :across, choice.selection).cuts_at(".score") == cuts
  expect tab.texts(css(".boundary .score")) == tab.texts(css(".scores .score"))
  expect tab.texts(css(".boundary .score")) == tab.texts(css(".zone-table .score"))
}
