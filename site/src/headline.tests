import test_tabs { css }
import ./choice { ZoneCount }
import ./helpers/made_up { all_of, core_of, sum_of }
import ./helpers/tabs { open_core }
import ./species { Species }
import ./zones { find_zones }

fn said(letters: Str, plants: [Species], zone_count: ZoneCount) -> Text {
  choice = Choice { ..all_of(letters, zone_count: zone_count), sum: sum_of(plants) }
  zoning = find_zones(core_of(letters), choice)
  supports = zoning.boundaries.map(boundary => Support { found: boundary.above, judged: 4 })
  headline(core_of(letters), choice, zoning, supports)
}

test "it counts the firm boundaries, and points out a swamp while it's in the sum" {
  expect said("ooosppp", Species.all, 3)
    .starts_with("3 zones, with 1 of 2 boundaries firm. At 24 cm, 80.0% of the sum is sedges,")
  expect said("ooos", [:oak], 1).starts_with("1 zone, with no boundaries. Drag along")
  expect not said("ooos", [:sedges, :bulrush], 1).contains("squeezes")
}

test "it blames like samples only when they leave fewer zones than well-counted samples would" {
  same = "Only 2 zones, since neighboring samples have the same percentages."
  expect said("o.op", Species.all, each(3, 5)).starts_with(same)
  expect said("o.op", Species.all, 2).starts_with("2 zones, with")
}

test "it says why there are fewer zones than were asked for" {
  expect said("o.p", Species.all, 5).starts_with("Only 2 zones, for lack of well-counted samples.")
  expect said("..", Species.all, 5).starts_with("No selected sample has 100 grains in the sum.")
  expect said("op", [], 5).starts_with("No plants are in the sum")
}

fn said_of_sedges(oak: Int, sedges: Int) -> Text {
  file = "Depth,Age,Oak,Sedges\nGroup,,Trees,Marsh plants\n0,0,900,100\n10,100,{oak},{sedges}"
  open_core(file).texts(css("#headline"))[0]
}

test "it points out a marsh plant from 40% of a sample's sum" with test_tabs {
  expect said_of_sedges(600, 400).contains("At 10 cm, 40.0% of the sum is sedges")
  just_under = said_of_sedges(601, 399)
  expect just_under.contains("Drag along the core") and not just_under.contains("sedges")
}
