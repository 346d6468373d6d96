import test_tabs { BrowserTab, css, open_tab }

with test_tabs

fn marks(tab: BrowserTab, lane: Str, verdict: Str) -> Int {
  tab.count(css("[aria-label='Lane of {lane}'] .is-{verdict}"))
}

test "the marks in the lanes add up to the scores" {
  tab = open_tab("/")
  expect tab.texts(css(".lanes .score")) == ["6/6", "2/6", "3/6", "5/7", "5/6", "3/6"]
  expect tab.count(css(".trial .is-survives")) == 24
  expect tab.count(css(".trial .is-vanishes")) == 13
  expect tab.count(css(".trial .is-unseen")) == 5
  expect marks(tab, "Dry land only", "vanishes") == 2 and marks(tab, "All plants", "survives") == 0
}

test "taking up a lane gives just the zones that it showed" {
  lane = each("Dry land only", "Trees only", "Lower two thirds")
  tab = open_tab("/")
  shown = stretches(tab, "[aria-label='Lane of {lane}']")
  expect stretches(tab, ".present") != shown
  hatched = tab.count(css("[aria-label='Lane of {lane}'] .hatched"))
  tab.click(lane)
  expect stretches(tab, ".present") == shown and tab.count(css(".sparse")) == hatched
}

fn stretches(tab: BrowserTab, lane: Str) -> List<Text?> {
  count = tab.count(css("{lane} .stretch"))
  List.filled_by(count, at => tab.attribute(css("{lane} .stretch:nth-child({at + 1})"), "style"))
}

test "a pinned choice is kept once, votes when it differs, and can be taken up or removed" {
  tab = open_tab("/")
  tab.click("Sedges")
  tab.click("Pin this choice")
  expect tab.is_disabled("Pin this choice") and marks(tab, "Pin 1", "survives") == 0

  tab.click("Sedges")
  expect tab.texts(css(".lanes .score"))[..2] == ["7/7", "2/7"]
  tab.click("Pin 1")
  expect tab.attribute("Sedges", "aria-pressed") == "false"
  tab.click("Remove Pin 1")
  expect not tab.is_visible("Pin 1") and tab.is_enabled("Pin this choice")
}

test "the button says why a ninth choice can't be pinned" {
  tab = open_tab("/")
  for zones in 1..=8 {
    tab.type("Zones", "{zones}")
    tab.click("Pin this choice")
  }

  tab.type("Zones", "9")
  expect tab.is_disabled("Remove a pin to add another")
  tab.click("Remove Pin 3")
  expect tab.is_enabled("Pin this choice")
}
