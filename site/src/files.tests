import test_tabs { BrowserTab, css, open_tab, role, wait }
import ./helpers/csv_files { mere }
import ./helpers/links { choice_of, link_to, species_in, trees, unusual_choice }
import ./helpers/tabs { download_by, open_core, open_file }
import ./invent { invent_core }

with test_tabs

test "an invented core is saved whole, whatever is chosen" {
  tab = open_tab(link_to(choice_of(plants: trees, first: 20, last: 30)))
  file = download_by(tab, "Save core")
  expect file.name == "Teal Water 15.csv" and file.text() == write_core(invent_core(15))
  expect file.text().lines().size == 98
}

fn expect_mere(tab: BrowserTab) {
  expect tab.texts(css("#lake")) == ["mere.csv"]
  expect tab.texts(css(".group")) == ["Trees", "Herbs", "Marsh plants"]
  expect tab.texts(css(".plant button")) == ["Beech", "Oak", "Grasses", "Sedges"]
  expect tab.count(css(".left-out")) == 0 and tab.count(css(".ribbon .dating")) == 3
  expect tab.texts(css(".zone-depths")) == ["0.5–20 cm", "38.5–60 cm", "100–120 cm"]
  expect tab.texts(css(".zone-ages"))
    == ["-40 to 350 years ago", "720–1,350 years ago", "2,950–3,750 years ago"]
  expect tab.texts(css(".zone-size")) == ["3 samples", "3 samples", "2 samples"]
  expect tab.texts(css(".leaders span")) == [
    "Grasses 69.8%", "Oak 17.3%", "Beech 10.3%", "Beech 53.3%", "Oak 35.2%", "Sedges 6.2%",
    "Sedges 75.3%", "Beech 14.3%", "Oak 9.0%",
  ]
  expect tab.texts(css(".base")) == ["4/4 Firm", "1/3 Fragile"]
}

test "an opened core is zoned, and drawn at its true depths" {
  tab = open_core(mere)
  expect_mere(tab)

  // The drawing goes from -4.25 to 130 cm, so these are 29.25 to 39.25 cm, and then 29.25 and 80.
  expect tab.attribute(css(".sparse"), "style") == "top: 24.95%; height: 7.45%;"
  expect tab.count(css(".boundary[style*='24.95%'], .boundary[style*='62.76%']")) == 2
  expect tab.count(css("[aria-label='Dated: 0 cm is -50 years old']")) == 1
  expect tab.texts(css("#headline"))[0].contains("At 100 cm, 75.9% of the sum is sedges")
  expect tab.count(css(".present .dots i")) == 3
}

test "its plants can be left out, and its samples downloaded" {
  tab = open_core(mere)
  tab.click("Marsh plants")
  expect tab.texts(css(".zone-depths")) == ["0.5–20 cm", "38.5–120 cm"]
  expect tab.texts(css(".base")) == ["4/4 Firm"]

  file = download_by(tab, "Download samples")
  lines = file.text().lines()
  expect file.name == "mere-samples.csv" and lines[1].starts_with("0.5,-40,A,390,")
  expect lines[4] == "38.5,720,B,18,yes,10,55.6,8,44.4,0,0.0"
  expect lines[8..] == ["120,3750,B,190,no,112,58.9,66,34.7,12,6.3"]
}

test "the slider moves a sample at a time, and the whole core is still saved" {
  tab = open_core(mere)
  tab.click("Marsh plants")
  tab.press_in("Top depth", "right")
  for _ in 0..2 { tab.press_in("Bottom depth", "left") }
  expect tab.texts(css("#selection")) == ["10–60 cm, 150–1,350 years ago"]
  expect tab.attribute("Top depth", "aria-valuetext") == "10 cm"
  expect tab.attribute("Bottom depth", "aria-valuetext") == "60 cm"
  wait(1s)
  tab.reload()
  expect tab.attribute("Top depth", "aria-valuetext") == "10 cm"

  file = download_by(tab, "Save core")
  lines = file.text().lines()
  expect file.name == "mere.csv" and lines.size == 12 and lines[6] == "38.5,,10,8,0,2"
  expect lines[..4] == [
    "Depth,Age,Beech,Oak,Grasses,Sedges",
    "Group,,Trees,Trees,Herbs,Marsh plants",
    "0,-50,,,,",
    "0.5,,40,70,280,10",
  ]

  open_file(tab, file.text())
  expect_mere(tab)
  open_file(tab, "\u{feff}{mere.replace("Trees", " trees ").replace("\n", "\r\n")},,,,,")
  expect_mere(tab)
  expect tab.count(role(:alert)) == 0
}

test "the downloads are named after the opened file, less any ending of .csv" {
  (name, stem) = each(("Mere.2026.CSV", "Mere.2026"), ("mere.txt", "mere.txt"))
  tab = open_core(mere, name: name)
  expect download_by(tab, "Save core").name == "{stem}.csv"
  expect download_by(tab, "Download samples").name == "{stem}-samples.csv"
}

fn texts_of(tab: BrowserTab, parts: Str) -> List<Text> { tab.texts(css(parts)) }

test "the first core is the same after it's saved and opened" {
  tab = open_tab("/")
  parts = "#selection, #headline, .plant, .zone-table td, .tally li, .facts, .tick, .check-mark"
  before = texts_of(tab, parts)
  open_file(tab, download_by(tab, "Save core").text(), name: "teal.csv")
  expect texts_of(tab, "#lake") == ["teal.csv"] and texts_of(tab, parts) == before
  expect texts_of(tab, ".boundary .score") == ["6/6", "2/6", "3/6", "5/7", "5/6", "3/6"]
}

test "a refused file changes nothing, and its message stays until it's dismissed or replaced" {
  tab = open_tab("/")
  for control in ["Herbs", "Pin this choice", "Oak", "Undo"] { tab.click(control) }
  wait(1s)
  parts = "#lake, output, .left-out button, .name, .zone-depths"
  (before, address) = (texts_of(tab, parts), tab.address())

  for (file, place) in [
    (mere.replace(",62,", ",62.5,"), "line 5, in column Oak"),
    (mere.replace(",62,", ",-62,"), "line 5, in column Oak"),
    (mere.replace("\n40,", "\n38.5,"), "line 8, in column Depth"),
    (mere.replace("2950", "950"), "line 11, in column Age"),
    (mere.replace("Herbs", "Ferns"), "line 2, in column Grasses"),
    (mere.replace("Oak", "beech"), "line 1,"),
    (mere.replace("76,280", "76"), "line 6,"),
    (mere.replace("0,-50,,,,\n", "").replace("50,950,,,,\n", ""), "too few dates"),
  ] {
    open_file(tab, file)
    wait(1m)
    [message] = tab.texts(role(:alert)) else panic("there's one message")
    expect message.starts_with("mere.csv wasn't opened.") and message.contains(place)
    expect texts_of(tab, parts) == before and tab.address() == address and tab.is_enabled("Redo")
  }

  tab.click("Dismiss")
  expect tab.count(role(:alert)) == 0
  for _ in 0..2 { tab.click("Undo") }
  expect tab.is_disabled("Undo")

  open_file(tab, "")
  open_file(tab, mere)
  expect tab.count(role(:alert)) == 0
}

test "a change of core starts with all plants and depths and no pins, and is one step to undo" {
  plants = species_in([:trees, :shrubs, :herbs, :marsh])
  choice = choice_of(plants: plants, first: 50, last: 90, min_grains: 20, zones: 3)
  tab = open_tab(link_to(choice, axis: :age, pins: [unusual_choice]))
  parts = "#lake, output, .left-out button, .axis .head, .name"
  first = texts_of(tab, parts)
  open_file(tab, mere)
  expect_mere(tab)
  expect not tab.is_visible("Pin 1") and tab.value("Bottom depth") == "7"
  tab.click("Undo")
  expect texts_of(tab, parts) == first and tab.is_visible("Pin 1") and tab.is_disabled("Undo")
  expect tab.value("Top depth") == "400" and tab.value("Bottom depth") == "720"

  for control in ["Redo", "Oak", "Zoom to zone A", "Pin this choice"] { tab.click(control) }
  opened = texts_of(tab, parts)
  tab.click("New core")
  expect tab.count(css(".plant:not(.left-out)")) == 15 and tab.value("Bottom depth") == "760"
  expect not tab.is_visible("Pin 1") and tab.attribute("Age", "aria-pressed") == "true"
  expect tab.value("Fewest grains") == "20" and tab.value("Zones") == "3"
  tab.click("Undo")
  expect texts_of(tab, parts) == opened
}

test "a drag that's under way ends when the core changes" {
  tab = open_core(mere)
  tab.click("Undo")
  tab.focus("Redo")
  drawing = css(each(".by-depth", ".probe"))
  tab.point_at(drawing, 20.0, 450.0)
  tab.pointer_down()
  tab.point_at(drawing, 20.0, 451.0)
  tab.press_in("Redo", "enter")
  tab.point_at(drawing, 20.0, 100.0)
  tab.pointer_up()
  expect_mere(tab)
}

test "only the dates within the drawn core are marked" {
  // The bands reach from 5 to 25 cm.
  tab = open_core("Depth,Age,Oak\nGroup,,Trees\n4.9,1,\n5,2,\n10,,200\n20,,0\n25,3,\n25.1,4,")
  expect tab.count(css(".ribbon .dating")) == 2 and tab.texts(css(".group")) == ["Trees"]
}

test "the guide's example of a file can be opened" {
  tab = open_tab("/")
  tab.click("How to read it")
  example = tab.texts(css(".guide pre"))[0]
  tab.press("escape")

  // A test reads a line break as a space.
  open_file(tab, example.replace(" ", "\n").replace("Marsh\n", "Marsh "))
  expect tab.texts(css(".plant button")) == ["Beech", "Oak", "Sedges"]
}
