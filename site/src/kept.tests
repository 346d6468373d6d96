import test_tabs { BrowserTab, css, open_tab, role, wait }
import ./helpers/csv_files { mere }
import ./helpers/tabs { open_core, open_file }

with test_tabs

const other_mere = mere.replace(",62,", ",63,")

const needs_file =
  "That link needs its file, so this is the first core. Open the file, and follow the link again."

fn shown(tab: BrowserTab) -> List<Text> {
  tab.texts(css("#lake, output, .left-out button, .name, .zone-depths, .base, .tally li"))
}

test "a reload shows the opened core, with its choices" {
  tab = open_tab("/")
  for control in ["Water plants", "Pin this choice"] { tab.click(control) }
  tab.type("Zones", "3")
  open_file(tab, mere)
  expect tab.texts(css(".base")) == ["4/4 Firm", "1/3 Fragile"] and not tab.is_visible("Pin 1")
  tab.click("Undo")
  expect tab.texts(css(".left-out button")) == ["Pondweed", "Water lily"]
    and tab.is_visible("Pin 1")
  for control in ["Redo", "Marsh plants"] { tab.click(control) }

  tab.reload()
  expect tab.texts(css("#lake, .left-out button")) == ["mere.csv", "Sedges"]
  expect tab.texts(css(".zone-depths")) == ["0.5–10 cm", "20 cm", "38.5–120 cm"]
  expect tab.texts(css(".boundary .score")) == ["2/3", "4/4"] and not tab.is_visible(needs_file)
}

test "a link needs the very same core to be kept, under any name" {
  set_time_limit(2m)
  tab = open_core(mere)
  for control in ["Marsh plants", "Pin this choice", "Zoom to zone B"] { tab.click(control) }
  wait(1s)
  link = tab.address()
  expect link.starts_with("/?setup=file-") and link[33..] == "_depth_1110-3-7-100-0_1110-0-7-100-0"

  first = shown(open_tab("/", browser: "fresh"))
  for stranger in [open_tab("/", browser: "empty"), open_core(other_mere, browser: "other")] {
    stranger.visit(link)
    expect stranger.is_visible(needs_file)
      and shown(stranger) == first
      and stranger.address() == link
  }

  friend = open_core(mere.replace(",", ", "), name: "copy.csv", browser: "friend")
  friend.visit(link)
  expect shown(friend) == ["copy.csv"] + shown(tab)[1..]
}

test "a link that doesn't fit its own core is damaged" {
  tab = open_core(mere)
  (good, bad) = each(("-0-7-", "-0-8-"), ("_1111-", "_11111-"))
  tab.visit(tab.address().replace(good, bad))
  expect tab.is_visible("That link couldn't be read, so this is the first core.")
}

test "it's the opened core that was last shown that's kept, even behind an invented one" {
  tab = open_core(mere)
  (link, before) = (tab.address(), shown(tab))
  open_file(tab, other_mere, name: "other.csv")
  for control in ["Undo", "New core"] { tab.click(control) }
  wait(1s)
  invented = shown(tab)
  tab.reload()
  expect shown(tab) == invented
  tab.visit(link)
  expect shown(tab) == before
}

test "each of two tabs can be reloaded once it's been shown again" {
  one = open_core(mere)
  one.hide()
  another = open_core(other_mere, name: "other.csv")
  for (tab, name) in [(one, "mere.csv"), (another, "other.csv")] {
    tab.hide()
    tab.show()
    tab.reload()
    expect tab.texts(css("#lake")) == [name]
  }
}

test "a core that can't be kept is still shown, and the page says so for as long as that's true" {
  tab = open_core(other_mere, name: "other.csv")
  tab.set_storage_full(true)
  open_file(tab, mere)
  wait(1m)
  warning: List<Text> = [
    "This browser can't keep mere.csv, so you'll have to open it again after a reload.",
  ]
  expect tab.texts(css("#lake")) == ["mere.csv"] and tab.texts(role(:alert)) == warning
  tab.click("Undo")
  expect tab.count(role(:alert)) == 0
  tab.click("Redo")
  expect tab.texts(role(:alert)) == warning

  wait(1s)
  tab.reload()
  expect tab.is_visible(needs_file) and tab.count(css(".zone")) == 7
}

test "a kept core that's been damaged is never shown" {
  tab = open_core(mere)
  kept = tab.stored(:local, key) else panic("it's kept")
  tab.store(:local, key, each("\{", kept.replace(",62,", ",x,"), kept.replace(",62,", ",63,")))
  tab.reload()
  expect tab.is_visible(needs_file) and tab.count(css(".zone")) == 7
}
