// These read the drawings back, and compare them with figures worked out from the raw counts.
import test_tabs { BrowserTab, css, open_tab }
import ./helpers/links { choice_of, dry_land, link_to, trees }
import ./invent { invent_core }
import ./setup { first_seed }
import ./species { Species }

with test_tabs

const sampled = invent_core(first_seed).counts()[36..40]

// Four samples from the swamp, without the marsh and water plants.
fn open_swamp() -> BrowserTab {
  tab = open_tab("/")
  tab.click("Marsh plants")
  tab.click("Water plants")
  tab.type("Top depth", "288")
  tab.type("Bottom depth", "312")
  tab
}

fn expect_curve(tab: BrowserTab, selector: Str, plants: [Species]) {
  path = tab.attribute(css(selector), "d") else panic("it's drawn")
  points = path.split('L').list()[2..6]
  for at, counts in sampled {
    percent = 100.0 * F64(plants.sum(it => counts.of(it.plant())))
      / F64(dry_land.sum(it => counts.of(it.plant())))
    expect points[at] == "{percent.round_to(2)},{25.0 * F64(at) + 12.5}"
  }
}

test "each curve, and each layer of the stack, is drawn from the chosen plants' counts" {
  tab = open_swamp()
  for at, plant in dry_land {
    expect_curve(tab, ".plant-{plant.plant()} path", [plant])
    expect_curve(tab, ".layer-{plant.plant()}", dry_land[..at + 1])
  }

  sedges = Species.sedges.plant()
  expect tab.count(css(".plant-{sedges} path")) == 0 and tab.count(css(".layer-{sedges}")) == 0
}

test "a column's label is the percentage at its right edge" {
  tab = open_swamp()
  highest = sampled
    .map(counts => 100 * counts.of(Species.oak.plant()) / dry_land.sum(it => counts.of(it.plant())))
    .max()
  width = ((highest else 0) / 10 + 1) * 10
  expect tab.texts(css(".plant-{Species.oak.plant()} .foot")) == ["{width}"]
  expect tab.attribute(css(".plant-{Species.oak.plant()} svg"), "viewBox") == "0 0 {width} 100"
}

test "the bars are the pollen sums, and those under the minimum are marked" {
  tab = open_swamp()
  tab.type("Fewest grains", "160")
  totals = sampled.map(counts => dry_land.sum(it => counts.of(it.plant())))
  var enough = "", too_few = ""
  for at, total in totals {
    bar = "M0,{25 * at}H{total}V{25 * at + 25}H0Z"
    if total < 160 { too_few.add(bar) } else { enough.add(bar) }
  }

  expect enough != "" and too_few != ""
  expect tab.attribute(css(".grains .enough"), "d") == enough
  expect tab.attribute(css(".grains .too-few"), "d") == too_few
}

test "hatching covers just the silt, and the dated depths are labeled" {
  tab = open_tab("/")
  tab.type("Top depth", "80")
  tab.type("Bottom depth", "104")
  expect tab.attribute(css(".sparse"), "style") == "top: 50%; height: 25%;"
  expect tab.count(css(".ribbon .dating")) == 5
  expect tab.count(css("[aria-label='Dated: 328 cm is 4,460 years old']")) == 1
}

test "the tree has a fork for each join of well-counted samples, and is cut between the zones" {
  tab = open_swamp()
  tab.type("Fewest grains", "160")
  counted = sampled.count(counts => dry_land.sum(it => counts.of(it.plant())) >= 160)
  forks = tab.attribute(css(".branches"), "d")?.bytes.count(byte => byte == 'V')
  expect forks == counted - 1 and tab.count(css(".cut")) == 0
  tab.type("Fewest grains", "100")
  tab.type("Zones", "2")
  expect tab.count(css(".cut")) == 1
}

test "an unplaced boundary has a line of its own, which the legend and the guide explain" {
  tab = open_tab(link_to(choice_of(plants: trees, min_grains: 150), core: 14))
  expect tab.texts(css(".boundary.standing-unplaced")) == ["?"]
  expect tab.texts(css(".legend .standing-unplaced"))
    == ["Unplaced boundary, which could be anywhere among five or more hatched samples"]
  tab.click("How to read it")
  expect tab.texts(css(".guide"))[0].contains("as a double line")
}
