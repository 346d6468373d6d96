import test_tabs { css, open_tab }

with test_tabs

test "a group's button and its plants' names choose what's in the sum" {
  tab = open_tab("/")
  tab.click("Marsh plants")
  expect tab.texts(css(".left-out button")) == ["Sedges", "Bulrush"]
  expect tab.count(css(".stack-column path")) == 13

  tab.click("Bulrush")
  expect tab.attribute("Marsh plants", "aria-pressed") == "mixed"
  tab.click("Marsh plants")
  expect tab.count(css(".left-out")) == 0
}
