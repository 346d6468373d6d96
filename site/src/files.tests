import test_tabs { open_tab }
import ./invent { invent_core }

with test_tabs

test "an invented core is saved whole, whatever is chosen" {
  tab = open_tab("/?setup=15_depth_111110000000000-20-30-100-0")
  tab.click("Save core")
  file = tab.downloads()[0]
  expect file.name == "Teal Water 15.csv" and file.text() == write_core(invent_core(15))
  expect file.text().lines().size == 98
}
