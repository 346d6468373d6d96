import test_tabs { css, open_tab, wait }
import ./helpers/links { choice_of, link_to }
import ./helpers/tabs { in_lane }

with test_tabs

test "a group's button and its plants' names choose what's in the sum" {
  tab = open_tab("/")
  tab.click("Marsh plants")
  expect tab.texts(css(".left-out button")) == ["Sedges", "Bulrush"]
  expect tab.count(css(".stack-column path")) == 13

  tab.click("Bulrush")
  expect tab.attribute("Marsh plants", "aria-pressed") == "mixed"
  tab.click("Marsh plants")
  expect tab.count(css(".left-out")) == 0
}

test "the swamp's boundaries are fragile, and go when marsh plants are left out" {
  tab = open_tab("/")
  expect tab.texts(css(".boundary .score")) == ["6/6", "2/6", "3/6", "5/7", "5/6", "3/6"]
  expect tab.texts(css(".boundary.standing-fragile")) == ["2/6", "3/6", "3/6"]

  // Sample 33 is the swamp's first, and 33 / 96 of the way down.
  swamp_top = css(".boundary[style*='34.38%']")
  expect tab.count(swamp_top) == 1
  tab.click("Marsh plants")
  expect tab.count(swamp_top) == 0
}

test "the number of zones can be fixed, and left to the page again" {
  tab = open_tab("/")
  tab.type("Zones", "3")
  expect tab.texts(css(".zone")) == ["A", "B", "C"] and tab.count(css(".boundary")) == 2
  tab.type("Zones", "Automatic")
  expect tab.count(css(".zone")) == 7
}

test "with oak alone in the sum, every sample is the same, and there's one zone in every lane of oak" {
  tab = open_tab(link_to(choice_of(plants: [:oak], min_grains: 10, zones: 4)))
  expect tab.texts(css(".zone-depths")) == ["0–760 cm"] and tab.count(css(".boundary")) == 0
  expect tab.texts(css("#headline"))[0]
    .starts_with("Only 1 zone, since neighboring samples have the same percentages.")
  expect tab.count(css(in_lane("Upper two thirds", ".stretch"))) == 1
  expect tab.count(css(in_lane("Trees only", ".stretch"))) == 4
}

test "samples with the same percentages stay together, though their counts differ" {
  // Oak and cereals have 194 and 3, 171 and 3, 168 and 0, 167 and 0, 185 and 0, and 178 and 0.
  tab = open_tab(
    link_to(choice_of(plants: [:oak, :cereals], first: 47, last: 52, min_grains: 10, zones: 5))
  )
  expect tab.texts(css(".zone-depths")) == ["376 cm", "384 cm", "392–416 cm"]
  expect tab.texts(css("#headline"))[0]
    .starts_with("Only 3 zones, since neighboring samples have the same percentages.")
}

test "samples are marked by the minimum, and by the plants that are chosen" {
  tab = open_tab("/")
  expect tab.is_visible("4 samples with too few grains") and tab.count(css(".sparse")) == 3

  // The silt samples have 28, 27, 9 and 15 grains.
  tab.type("Fewest grains", "10")
  expect tab.is_visible("1 sample with too few grains") and tab.count(css(".sparse")) == 1

  for group in ["Trees", "Shrubs", "Herbs", "Marsh plants", "Water plants"] { tab.click(group) }
  expect tab.is_visible("96 samples with too few grains")
  expect tab.texts(css(".zone")) == ["A"]
}

test "the diagram can be plotted against age" {
  tab = open_tab("/")
  expect tab.texts(css(".axis .tick")).last() == "700"
  tab.click("Age")
  expect tab.texts(css(".axis .tick"))[..3] == ["0", "2,000", "4,000"]
}

test "each change can be undone and redone, by the buttons or the keys" {
  tab = open_tab("/")
  tab.click("Marsh plants")
  tab.type("Fewest grains", "200")
  tab.type("Top depth", "80")
  tab.press("ctrl+z")
  expect tab.value("Top depth") == "0" and tab.value("Fewest grains") == "200"
  tab.click("Undo")
  expect tab.value("Fewest grains") == "100"
  tab.click("Undo")
  expect tab.count(css(".zone")) == 7 and tab.is_disabled("Undo")
  tab.press("ctrl+shift+z")
  expect tab.count(css(".zone")) == 5

  tab.click("Oak")
  expect tab.is_disabled("Redo")
}

test "a new core is shown whole with the same plants, and Undo brings back the last" {
  tab = open_tab("/")
  tab.click("Marsh plants")
  tab.click("Zoom to zone B")
  tab.click("New core")
  expect not tab.is_visible("Teal Water, invented core no. 15")
  expect tab.is_disabled("All depths") and tab.attribute("Marsh plants", "aria-pressed") == "false"
  tab.click("Undo")
  expect tab.is_visible("Teal Water, invented core no. 15") and tab.is_enabled("All depths")
}

test "the headline's advice works, and the guide opens and closes" {
  tab = open_tab("/")
  expect tab.texts(css("#headline"))[0]
    .starts_with("7 zones, with 2 of 6 boundaries firm. At 312 cm")
  tab.click("Marsh plants")
  expect tab.texts(css("#headline"))[0].starts_with("5 zones, with 3 of 4 boundaries firm. Drag")

  tab.click("How to read it")
  expect tab.is_visible("How to read a pollen core")
  tab.press("escape")
  expect not tab.is_visible("How to read a pollen core")
}

test "the page fits a phone" {
  tab = open_tab("/")
  tab.resize(360, 740)
  expect not tab.overflows_horizontally(css("html"))
}

test "no run of clicks, keys and reloads breaks the page" {
  set_time_limit(3m)
  open_tab("/").run_random_steps(80)
}
