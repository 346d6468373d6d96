// Whatever a pointer can find out on the page, the keyboard can too.
import test_tabs { BrowserTab, css, open_tab, role, wait }
import ./helpers/links { choice_of, dry_land, link_to, trees, unusual_choice }

with test_tabs

test "the arrow keys compare two samples" {
  tab = open_tab("/")
  tab.press_in(css(".grid"), "right")
  expect tab.texts(css("#pair"))[0].starts_with("0 cm and 8 cm have")
}

test "a plant's Latin name shows when its button has the focus" {
  tab = open_tab("/")
  tab.press_in("Elm", "tab")
  wait(1s)
  expect tab.texts(role(:tooltip)) == ["Quercus"]
}

test "the arrow keys reach every cell of the grid, and read what the pointer does there" {
  // Sample 12 is sparse.
  address = link_to(choice_of(plants: dry_land, first: 10, last: 13))
  (by_keys, by_pointer) = (open_tab(address), open_tab(address))
  by_keys.press_in("Sample to inspect", "tab")
  for row in 0..4 {
    for column in 0..4 {
      by_pointer.point_at(css(".grid svg"), 25.0 * F64(column) + 12.5, 25.0 * F64(row) + 12.5)
      expect cell_shown(by_keys) == cell_shown(by_pointer)
      by_keys.press("right")
    }

    for _ in 0..3 { by_keys.press("left") }
    by_keys.press("down")
  }

  for key in ["left", "up", "up", "up", "up", "down"] { by_keys.press(key) }
  expect by_keys.texts(css("#pair"))[0].starts_with("88 cm and 80 cm have")
}

fn cell_shown(tab: BrowserTab) -> (List<Text>, Text?) {
  (tab.texts(css("#pair")), tab.attribute(css(".crosshair"), "d"))
}

test "the Tab key comes to every tooltip on the page" {
  tab = open_tab(link_to(choice_of(plants: dry_land), pins: [unusual_choice]))
  for control in ["Oak", "Elm", "Undo"] { tab.click(control) }

  var unreached = "[data-tip]"
  tab.focus("Undo")
  for _ in 0..tab.count(css("button, input, select, [tabindex]")) {
    if tab.count(css("[data-tip]:focus")) == 1 {
      tip = tab.attribute(css(":focus"), "data-tip") else panic("it has a tip")
      unreached.add(":not([data-tip='{tip}'])")
    }

    tab.press("tab")
  }

  expect tab.texts(css(unreached)) == []
}
