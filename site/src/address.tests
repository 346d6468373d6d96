// The address is the only place where the analyst's choices and pins are kept.
import random
import test_tabs { BrowserTab, css, open_blank_tab, open_tab, wait }
import ./helpers/links { choice_of, link_to, trees, unusual_choice }

with test_tabs

test "a pin is still there after a reload straight away" {
  tab = open_tab("/")
  tab.click("Pin this choice")
  tab.reload()
  expect tab.is_visible("Pin 1")
}

test "a reload or a link shows the same core, choice and pins" {
  tab = open_tab("/")
  tab.click("New core")
  tab.click("Herbs")
  tab.click("Pin this choice")
  tab.type("Top depth", "200")
  tab.click("Age")
  wait(1s)
  expect tab.is_focused("Age")

  friend = open_tab(tab.address(), browser: "friend")
  for part in ["#lake", "#selection", ".axis .tick", ".zone-depths", ".name", ".score"] {
    expect friend.texts(css(part)) == tab.texts(css(part))
  }
}

test "undoing every change clears the address, so that a reload doesn't bring one back" {
  tab = open_tab("/")
  tab.click("Herbs")
  wait(1s)
  expect tab.address() != "/"
  tab.click("Undo")
  wait(1s)
  expect tab.address() == "/"
}

test "a damaged link says so, and shows the first core" {
  tab = open_tab("/?setup=15_depth_1-0-999")
  expect tab.is_visible("That link couldn't be read, so this is the first core.")
  expect tab.count(css(".zone")) == 7
}

test "a link that has the same pin twice is refused, since removing one would remove both" {
  link = link_to(choice_of(min_grains: 40, zones: 3), pins: [unusual_choice])
  pin = link.cut_last('_').1 else panic("it ends with its pin")
  tab = open_tab("{link}_{pin}")
  expect tab.is_visible("That link couldn't be read, so this is the first core.")
}

test "a damaged link stays in the address, where it can be mended" {
  link = link_to(choice_of(min_grains: 40, zones: 3), core: 77, pins: [unusual_choice])
  with_full_stop = "{link}."
  tab = open_tab(with_full_stop)
  wait(1m)
  expect tab.address() == with_full_stop
}

table Change | control: Str          | value: Str? {
  group      | "Herbs"               | none
  plant      | "Oak"                 | none
  top        | "Top depth"           | "200"
  all_depths | "All depths"          | none
  zoom       | "Zoom to zone A"      | none
  minimum    | "Fewest grains"       | "250"
  zones      | "Zones"               | "4"
  axis       | "Age"                 | none
  rare       | "Combine rare plants" | none
  lane       | "Trees only"          | none
  pin        | "Pin this choice"     | none
  unpin      | "Remove Pin 1"        | none
  new_core   | "New core"            | none
  undo       | "Undo"                | none
  redo       | "Redo"                | none
}

fn make(tab: BrowserTab, change: Change) {
  if tab.count(change.control) == 0 or tab.is_disabled(change.control) { return }
  if change.value is some(value) {
    tab.type(change.control, value)
  } else {
    tab.click(change.control)
  }
}

fn setup_shown(tab: BrowserTab) -> List<Text> {
  tab.texts(css("#lake, output, .left-out button, .axis .head, .name, #rare-line"))
    + [tab.value("Zones")]
}

test "the address takes each change at once, and otherwise stays as it is" {
  set_time_limit(4m)
  var rng = random.new(each(1..=3))
  var changes = Change.all.flat_map(change => [change, change])
  rng.shuffle(edit changes)
  changes.extend([Change.pin, :unpin, :undo, :redo])

  tab = open_tab(link_to(choice_of()))
  friend = open_blank_tab(browser: "friend")
  for change in changes {
    before = tab.address()
    wait(500ms)
    expect tab.address() == before

    make(tab, change)
    friend.visit(tab.address())
    expect setup_shown(friend) == setup_shown(tab)
  }
}

// Safari allows 100 changes of address in 30 seconds.
test "while a key is held, the address keeps up, but changes no faster than browsers allow" {
  tab = open_tab("/")
  var addresses = Set<Text>()
  for _ in 0..60 {
    tab.press_in("Top depth", "right")
    addresses.add(tab.address())
    wait(50ms)
  }

  expect 6 <= addresses.size < 10
  wait(500ms)
  tab.reload()
  expect tab.value("Top depth") == "480"
}

test "nor does a key that's held on a button change the address faster than browsers allow" {
  tab = open_tab(link_to(choice_of(first: 0, last: 3)))
  var changes = 0, address = tab.address()
  for _ in 0..60 {
    tab.press_in("Oak", "enter")
    changes += Int(tab.address() != address)
    address = tab.address()
    wait(50ms)
  }

  // After the first 20, there's at most one every 400 ms.
  expect 20 < changes <= 25
  wait(500ms)
  tab.reload()
  expect tab.attribute("Oak", "aria-pressed") == "true"
}
