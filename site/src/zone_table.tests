import test_tabs { css, open_tab }
import ./choice { max_zones }
import ./helpers/tabs { download_by }
import ./invent { invent_core }
import ./setup { first_seed }
import ./species { Species }

with test_tabs

test "the table lists zones that follow one another, and hold every sample" {
  tab = open_tab("/")
  expect tab.texts(css(".zone-depths")) == [
    "0–208 cm", "216–256 cm", "264–320 cm", "328–496 cm", "504–592 cm", "600–640 cm", "648–760 cm",
  ]
  expect tab.texts(css(".zone-size")) == [27, 6, 8, 22, 12, 6, 15].map(n => "{n} samples")
  expect tab.texts(css(".zone-sparse")) == [1, 1, 2].map(n => "{n} hatched, of")
  expect tab.texts(css(".zone-ages"))[3] == "4,460–8,220 years ago"
  expect tab.texts(css(".base"))[..4] == ["6/6 Firm", "2/6 Fragile", "3/6 Fragile", "5/7 Shaky"]

  swamp = invent_core(first_seed).counts()[33..41]
  grains = swamp.sum(counts => Species.all.sum(plant => counts.of(plant.plant())))
  percent = 100.0 * F64(swamp.sum(counts => counts.of(Species.sedges.plant()))) / F64(grains)
  expect tab.texts(css(".leaders span"))[6] == "Sedges {percent.to_fixed(1)}%"
  (bar, room) =
    (tab.bounding_boxes(css(".leaders i"))[6], tab.bounding_boxes(css(".leaders span"))[6])
  expect (100.0 * bar.width / room.width).is_near(percent, 0.1)
}

test "a zone can be zoomed to, and its samples downloaded" {
  tab = open_tab("/")
  tab.click("Zoom to zone C")
  file = download_by(tab, "Download samples")
  expect file.name == "pollen-core-15.csv"
  expect file.text().lines()[1..].map(line => "{line.cut(',').0}")
    == ["264", "272", "280", "288", "296", "304", "312", "320"]
}

test "a zone's leading plants are out of the chosen plants" {
  tab = open_tab("/")
  tab.click("Zoom to zone C")
  tab.type("Zones", "1")
  tab.click("Sedges")
  swamp = invent_core(first_seed).counts()[33..41]
  grains = swamp.sum(
    counts => Species.all.sum(plant => counts.of(plant.plant())) - counts.of(Species.sedges.plant())
  )
  percent = 100.0 * F64(swamp.sum(counts => counts.of(Species.oak.plant()))) / F64(grains)
  expect tab.texts(css(".leaders span"))[0] == "Oak {percent.to_fixed(1)}%"
}

test "even the most zones that there can be are all listed" {
  tab = open_tab("/")
  tab.type("Zones", "{max_zones}")
  expect tab.count(css(".zone-depths")) == max_zones
}

test "sorted by their samples, the zones keep their own depths, boundaries and buttons" {
  tab = open_tab("/")
  tab.click("Samples")
  expect tab.texts(css(".zone-table .letter")) == ["B", "F", "C", "E", "G", "D", "A"]
  expect tab.texts(css(".zone-size")) == [6, 6, 8, 12, 15, 22, 27].map(n => "{n} samples")
  expect tab.texts(css(".zone-depths")) == [
    "216–256 cm", "600–640 cm", "264–320 cm", "504–592 cm", "648–760 cm", "328–496 cm", "0–208 cm",
  ]

  // Zone G is the lowest, and has no boundary below.
  expect tab.texts(css(".base"))
    == ["2/6 Fragile", "3/6 Fragile", "3/6 Fragile", "5/6 Firm", "5/7 Shaky", "6/6 Firm"]
  tab.click("Zoom to zone C")
  expect tab.texts(css("#selection"))[0].starts_with("264–320 cm")
}
