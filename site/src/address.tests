// The address is the only place where the analyst's choices and pins are kept.
import test_tabs { open_tab, wait }

with test_tabs

test "a pin is still there after a reload straight away" {
  tab = open_tab("/")
  tab.click("Pin this choice")
  tab.reload()
  expect tab.is_visible("Pin 1")
}

test "a damaged link stays in the address, where it can be mended" {
  with_full_stop = "/?setup=77_depth_111111111111111-0-95-40-3_111110000000000-8-70-250-5."
  tab = open_tab(with_full_stop)
  wait(1m)
  expect tab.address() == with_full_stop
}
