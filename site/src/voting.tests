// Which lanes have a vote and what they say, read back from the page.
import test_tabs { BrowserTab, css, open_tab }
import ./helpers/csv_files { swamp, with_plants }
import ./helpers/tabs { in_lane, open_core }

with test_tabs

const sharp = """
  Depth,Age,Oak,Grasses
  Group,,Trees,Herbs
  0,0,900,100
  10,,900,100
  20,,900,100
  30,,100,900
  40,,100,900
  50,1000,100,900
  """

fn scores(tab: BrowserTab) -> List<Text> { tab.texts(css(".base")) }

// It's a lane's verdict on the only boundary, or else why it has no vote.
fn word_of(tab: BrowserTab, label: Str) -> Text {
  (reasons, mark) = (tab.texts(css(in_lane(label, ".caption"))), css(in_lane(label, ".mark")))
  expect reasons.size + tab.count(mark) == 1
  reasons.first() else tab.name_of(mark)
}

test "a column of zeros gives no lane a vote" {
  tab = open_core(swamp)
  expect tab.texts(css(".zone-depths")) == ["0–20 cm", "30–50 cm"]
  expect scores(tab) == ["2/4 Fragile"]
  expect word_of(tab, "All plants") == "yours" and word_of(tab, "No water plants") == "repeat"
  expect word_of(tab, "Dry land only") == "vanishes"
  expect word_of(tab, "Trees and shrubs") == "vanishes"

  tab.click("Water plants")
  expect scores(tab) == ["2/4 Fragile"]
  expect word_of(tab, "All plants") == "repeat" and word_of(tab, "No water plants") == "yours"
}

test "one grain makes a plant count, if it's in the selection" {
  tab = open_core(swamp.replace("50,1000,100,50,50,300,0", "50,1000,100,50,50,300,1"))
  expect scores(tab) == ["3/5 Shaky"] and word_of(tab, "No water plants") == "survives"

  tab.type("Bottom depth", "4")
  expect tab.texts(css(".zone-depths")) == ["0–20 cm", "30–40 cm"]
  expect word_of(tab, "No water plants") == "repeat" and word_of(tab, "Whole core") == "survives"
  expect scores(tab) == ["3/5 Shaky"]
}

test "so does a grain in a hatched sample" {
  tab = open_core("{swamp}\n60,,0,0,0,0,1")
  expect tab.is_visible("1 sample with too few grains")
  expect word_of(tab, "No water plants") == "survives"
}

test "of two pins that differ only in a plant with no grains, just the first votes" {
  tab = open_core(swamp)
  tab.click("Pine")
  tab.click("Pin this choice")
  tab.click("Pondweed")
  tab.click("Pin this choice")
  expect word_of(tab, "Pin 1") == "repeat" and word_of(tab, "Pin 2") == "yours"

  tab.click("All plants")
  expect word_of(tab, "Pin 1") == "survives" and word_of(tab, "Pin 2") == "repeat"
  expect scores(tab) == ["3/5 Shaky"]
}

test "a trial of one plant can't judge a boundary, even beside a plant with no grains" {
  tab = open_core(each(sharp, with_plants(sharp, ["Pine"], "Trees", [0, 0, 0, 0, 0, 0])))
  expect tab.texts(css(".zone-depths")) == ["0–20 cm", "30–50 cm"]
  expect scores(tab) == ["2/2 Firm"]
  expect word_of(tab, "Trees and shrubs") == "can't be judged"
  expect word_of(tab, "Shrubs and herbs") == "can't be judged"
}

test "a trial of two plants judges, even if their percentages never change" {
  tab = open_core(with_plants(sharp, ["Pine"], "Trees", [90, 90, 90, 10, 10, 10]))
  expect word_of(tab, "Trees and shrubs") == "vanishes" and scores(tab) == ["2/3 Shaky"]
}

test "a trial's second plant counts only if it has a grain in that trial's samples" {
  tab = open_core(with_plants(sharp, ["Pine"], "Trees", [1, 0, 0, 0, 0, 0]))
  tab.click("Herbs")
  tab.click("Pin this choice")
  tab.click("Herbs")
  tab.type("Top depth", "1")
  expect word_of(tab, "Trees and shrubs") == "can't be judged"
  expect word_of(tab, "Pin 1") != "can't be judged"
}

test "a boundary that no lane can judge is untried" {
  tab = open_core("Depth,Age,Oak,Ash\nGroup,,Trees,Trees\n0,0,180,20\n10,100,20,180")
  tab.type("Zones", "2")
  expect tab.texts(css(".zone-depths")) == ["0 cm", "10 cm"] and scores(tab) == ["0/0 Untried"]
  expect tab.texts(css(".boundary.standing-untried")) == ["0/0"]
  expect tab.texts(css("#headline"))[0].starts_with("2 zones, with 0 of 1 boundary firm.")

  expect tab.count(css(".trial")) == 6 and word_of(tab, "Shrubs and herbs") == "can't be judged"
  for label in [
    "All plants", "No water plants", "Dry land only", "Trees and shrubs", "Trees only",
  ] {
    expect word_of(tab, label) == "yours"
  }
}

test "the guide explains repeats, and trials of one plant" {
  tab = open_tab("/")
  tab.click("How to read it")
  expect tab.has_text(css(".guide"), "One grain is enough to make a plant count.")
  expect tab.has_text(css(".guide"), "only one of its plants has grains")
}
