import test_tabs { css, open_tab }
import ./invent { invent_core }
import ./setup { first_seed }
import ./species { Species }

with test_tabs

// The pollen that two samples of the first core have in common, straight from their counts.
fn in_common(a: Int, b: Int, plants: [Species]) -> Text {
  counts = invent_core(first_seed).counts()
  (total_a, total_b) =
    (plants.sum(it => counts[a].of(it.plant())), plants.sum(it => counts[b].of(it.plant())))
  common =
    plants.sum(it => min(counts[a].of(it.plant()) * total_b, counts[b].of(it.plant()) * total_a))
  (100.0 * F64(common) / F64(total_a * total_b)).to_fixed(0)
}

test "a cell says how alike its samples are, by the chosen plants" {
  tab = open_tab("/")
  cells = css(".grid svg")
  tab.point_at(cells, 100.0 * 45.5 / 96.0, 100.0 * 36.5 / 96.0)
  with_marsh = in_common(36, 45, Species.all)
  expect tab.is_visible("288 cm and 360 cm have {with_marsh}% of their pollen in common.")

  tab.click("Marsh plants")
  tab.point_at(cells, 100.0 * 45.5 / 96.0, 100.0 * 36.5 / 96.0)
  without = in_common(36, 45, Species.all.filter(plant => plant.group != :marsh))
  expect tab.is_visible("288 cm and 360 cm have {without}% of their pollen in common.")
  expect with_marsh != without

  tab.point_at(cells, 100.0 * 12.5 / 96.0, 100.0 * 36.5 / 96.0)
  expect tab.is_visible("288 cm and 96 cm can't be compared, for lack of grains.")
}

test "the grid shrinks to the selection, and outlines its zones" {
  tab = open_tab("/")
  expect tab.count(css(".block")) == 7
  tab.type("Top depth", "400")
  tab.type("Bottom depth", "400")
  expect tab.attribute(css(".block"), "width") == "100"
  expect tab.attribute(css(".cells path:last-child"), "d") == "M0,0H100V100H0Z"
  expect tab.texts(css("#least-alike")) == ["90%"]
}

test "each cell has the shade for its two samples" {
  tab = open_tab("/")
  tab.type("Top depth", "256")
  tab.type("Bottom depth", "264")

  // The last sample before the swamp and the first in it are about half alike.
  common = in_common(32, 33, Species.all).to_int() else panic("it's a number")
  lowest = common / 10 * 10
  shade = 10 * (common - lowest) / (100 - lowest)
  expect tab.texts(css("#least-alike")) == ["{lowest}%"]
  expect tab.attribute(css(".cells path:nth-child({shade + 1})"), "d")
    == "M50,0H100V50H50Z" + "M0,50H50V100H0Z"
}
