import test_tabs { BrowserTab, css, open_tab }
import ./invent { invent_core }
import ./setup { first_seed }
import ./species { Species }

with test_tabs

fn point_at_sample(tab: BrowserTab, at: Int) {
  height = tab.bounding_box(css(".probe")).height
  tab.point_at(css(".probe"), 40.0, height * (F64(at) + 0.5) / 96.0)
}

fn expect_tally(tab: BrowserTab, at: Int, chosen: [Species]) {
  counts = invent_core(first_seed).counts()[at]
  total = chosen.sum(plant => counts.of(plant.plant()))
  expect tab.is_visible("{total} grains in the sum")
  others = Species.all.sum(plant => counts.of(plant.plant())) - total
  expect tab.is_visible("{others} left out") == (others > 0)
  expect tab.texts(css(".tally .grains")) == Species.all.map(plant => "{counts.of(plant.plant())}")
  expect tab.texts(css(".tally b")) == Species.all.map(plant => {
    percent = 100.0 * F64(counts.of(plant.plant())) / F64(total)
    if chosen.has(plant) { "{percent.to_fixed(1)}%" } else { "–" }
  })
}

test "a sample shows its whole counts, and percentages of the chosen plants" {
  tab = open_tab("/")
  point_at_sample(tab, 36)
  expect tab.is_visible("Sample at 288 cm") and tab.is_visible("In zone C")
  expect_tally(tab, 36, Species.all)

  tab.click("Marsh plants")
  tab.click("Oak")
  expect_tally(tab, 36, Species.all.filter(plant => plant.group != :marsh and plant != :oak))
}

test "the arrow keys step through the selected samples, and a sparse one is marked" {
  tab = open_tab("/")
  tab.type("Bottom depth", "96")
  tab.type("Top depth", "88")
  tab.press_in("Sample to inspect", "up")
  tab.press("up")
  expect tab.is_visible("Sample at 88 cm") and not tab.is_visible("Too few to trust")
  tab.press("down")
  expect tab.is_visible("Sample at 96 cm") and tab.is_visible("Too few to trust")
  expect tab.is_visible("28 grains in the sum")
}

test "dragging over the diagram zooms in on release, unless Escape comes first" {
  tab = open_tab("/")
  point_at_sample(tab, 50)
  tab.pointer_down()
  point_at_sample(tab, 70)
  tab.press("escape")
  tab.pointer_up()
  expect tab.is_disabled("All depths")

  tab.pointer_down()
  point_at_sample(tab, 20)
  expect tab.is_disabled("All depths")
  tab.pointer_up()
  expect tab.texts(css("#selection"))[0].starts_with("160–560 cm")
}

test "a sweep that stays within one sample doesn't zoom" {
  tab = open_tab("/")
  tab.type("Bottom depth", "80")
  tab.point_at(css(".probe"), 40.0, 5.0)
  tab.pointer_down()
  tab.point_at(css(".probe"), 40.0, 25.0)
  tab.pointer_up()
  expect tab.texts(css("#selection"))[0].starts_with("0–80 cm")
}
