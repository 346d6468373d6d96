// Which lanes have a vote and what they say, read back from the page.
import test_tabs { BrowserTab, css, open_tab }
import ./sheets { open_file, swamp }

with test_tabs

fn open_core(file: Str) -> BrowserTab {
  tab = open_tab("/")
  open_file(tab, file)
  tab
}

fn scores(tab: BrowserTab) -> List<Text> { tab.texts(css(".base")) }

// It's a lane's verdict on the only boundary, or else why it has no vote.
fn word_of(tab: BrowserTab, label: Str) -> Text {
  lane = "[aria-label='Lane of {label}']"
  reasons = tab.texts(css("{lane} .caption"))
  expect reasons.size + tab.count(css("{lane} .mark")) == 1
  reasons.first() else tab.name_of(css("{lane} .mark"))
}

test "a column of zeros gives no lane a vote" {
  tab = open_core(swamp)
  expect tab.texts(css(".zone-depths")) == ["0–20 cm", "30–50 cm"]
  expect scores(tab) == ["2/4 Fragile"]
  expect word_of(tab, "All plants") == "yours" and word_of(tab, "No water plants") == "repeat"
  expect word_of(tab, "Dry land only") == "vanishes"
  expect word_of(tab, "Trees and shrubs") == "vanishes"

  tab.click("Water plants")
  expect scores(tab) == ["2/4 Fragile"]
  expect word_of(tab, "All plants") == "repeat" and word_of(tab, "No water plants") == "yours"
}

test "one grain makes a plant count, if it's in the selection" {
  tab = open_core(swamp.replace("50,1000,100,50,50,300,0", "50,1000,100,50,50,300,1"))
  expect scores(tab) == ["3/5 Shaky"] and word_of(tab, "No water plants") == "survives"

  tab.type("Bottom depth", "4")
  expect tab.texts(css(".zone-depths")) == ["0–20 cm", "30–40 cm"]
  expect word_of(tab, "No water plants") == "repeat" and word_of(tab, "Whole core") == "survives"
  expect scores(tab) == ["3/5 Shaky"]
}

test "so does a grain in a hatched sample" {
  tab = open_core("{swamp}\n60,,0,0,0,0,1")
  expect tab.is_visible("1 sample with too few grains")
  expect word_of(tab, "No water plants") == "survives"
}

test "of two pins that differ only in a plant with no grains, just the first votes" {
  tab = open_core(swamp)
  tab.click("Pine")
  tab.click("Pin this choice")
  tab.click("Pondweed")
  tab.click("Pin this choice")
  expect word_of(tab, "Pin 1") == "repeat" and word_of(tab, "Pin 2") == "yours"

  tab.click("All plants")
  expect word_of(tab, "Pin 1") == "survives" and word_of(tab, "Pin 2") == "repeat"
  expect scores(tab) == ["3/5 Shaky"]
}
