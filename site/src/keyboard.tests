// Whatever a pointer can find out on the page, the keyboard can too.
import test_tabs { BrowserTab, css, open_tab, role, wait }

with test_tabs

test "the arrow keys compare two samples" {
  tab = open_tab("/")
  tab.press_in(css(".grid"), "right")
  expect tab.texts(css("#pair"))[0].starts_with("0 cm and 8 cm have")
}

test "a plant's Latin name shows when its button has the focus" {
  tab = open_tab("/")
  tab.press_in("Elm", "tab")
  wait(1s)
  expect tab.texts(role(:tooltip)) == ["Quercus"]
}
