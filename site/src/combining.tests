// "Combine rare plants", read back from the page.
import test_tabs { BrowserTab, css, open_tab, wait }
import ./helpers/csv_files { numbered, tarn, weedy_tarn, with_plants }
import ./helpers/tabs { download_by, downloaded_lines, open_core, open_file }

with test_tabs

const box = "Combine rare plants"
const nothing = "No plants to combine."

fn line(tab: BrowserTab) -> Text? { tab.texts(css("#rare-line")).first() }

fn headings(names: [Text]) -> Text {
  "Depth (cm),Age (years ago),Zone,Pollen sum,Too few grains,"
    + names.map(name => "{name} grains,{name} %").join(",")
}

fn expect_combined(tab: BrowserTab) {
  names: List<Text> = ["Oak", "Hazel", "Ivy", "Grasses", "Sedges", "Rare plants"]
  expect tab.is_checked(box) and line(tab) == "Rare plants: Yew, Nettle"
  expect tab.texts(css(".plant .head")) == names and tab.texts(css(".tally .label")) == names
  expect downloaded_lines(tab)[0] == headings(names)
}

fn expect_all_seven(tab: BrowserTab) {
  names: List<Text> = ["Oak", "Yew", "Hazel", "Ivy", "Grasses", "Nettle", "Sedges"]
  expect tab.texts(css(".plant .head")) == names and tab.texts(css(".tally .label")) == names
  expect downloaded_lines(tab)[0] == headings(names)
}

test "ticking the box combines the rare plants, and leaves the zones and their scores" {
  tab = open_core(tarn)
  expect not tab.is_checked(box) and line(tab) is none
  expect_all_seven(tab)
  for _ in 0..2 {
    expect tab.texts(css(".zone-depths")) == ["0–20 cm", "30–50 cm"]
    expect tab.texts(css(".boundary .score")) == ["2/2"]
    if not tab.is_checked(box) { tab.click(box) }
  }

  expect_combined(tab)
}

test "the rare plants are one curve, which breaks off at hatching, and has no button" {
  tab = open_core(tarn)
  tab.click(box)

  // They have 2, 3, 3, 2 and 4 of 200 grains.
  expect tab.attribute(css(".plant.rare path"), "d")
    == "M0,0L1,0L1,8.33L1.5,25L1.5,33.33L0,33.33Z"
      + "M0,50L1.5,50L1.5,58.33L1,75L2,91.67L2,100L0,100Z"
  expect tab.texts(css(".plant button")) == ["Oak", "Hazel", "Ivy", "Grasses", "Sedges"]
}

test "the rare plants are the last row of a sample's list" {
  tab = open_core(tarn)
  tab.click(box)
  for _ in 0..5 { tab.press_in("Sample to inspect", "down") }
  expect tab.is_visible("Sample at 50 cm")
  expect tab.texts(css(".tally .grains")) == ["112", "58", "0", "18", "8", "4"]
  expect tab.texts(css(".tally b")) == ["56.0%", "29.0%", "0.0%", "9.0%", "4.0%", "2.0%"]
}

test "the rare plants' row and curve are out of the chosen plants" {
  tab = open_core(tarn)
  tab.click(box)
  tab.click("Marsh plants")
  expect line(tab) == "Rare plants: Yew, Nettle"

  for _ in 0..5 { tab.press_in("Sample to inspect", "down") }
  expect tab.is_visible("Sample at 50 cm") and tab.is_visible("192 grains in the sum")
  expect tab.texts(css(".tally li:last-child :is(span, b)")) == ["Rare plants", "4", "2.1%"]
  expect tab.attribute(css(".plant.rare path"), "d")
    == "M0,0L1.03,0L1.03,8.33L1.56,25L1.56,33.33L0,33.33Z"
      + "M0,50L1.58,50L1.58,58.33L1.06,75L2.08,91.67L2.08,100L0,100Z"
}

test "the stack, the dots, the leading plants, the lanes and the saved core don't change" {
  // Elm and Ash are rare, and yet among the leading plants.
  tab = open_core("Depth,Age,Oak,Elm,Ash\nGroup,,Trees,Trees,Trees\n0,0,197,2,1\n9,9,196,3,1")
  tab.click(box)
  expect line(tab) == "Rare plants: Elm, Ash"
  expect tab.texts(css(".leaders span")) == ["Oak 98.3%", "Elm 1.3%", "Ash 0.5%"]
  ticked = each_plant_shown(tab)
  tab.click(box)
  expect each_plant_shown(tab) == ticked
}

fn each_plant_shown(tab: BrowserTab) -> List<Text> {
  var shown = tab.texts(css("#headline, .zone-table td, .lane"))
  shown.push(download_by(tab, "Save core").text())
  for plant in 0..3 {
    for path in [".layer-{plant}", ".slide path:nth-child({plant + 1})"] {
      shown.push(tab.attribute(css(path), "d") else panic("it's drawn"))
    }
  }

  shown
}

test "a plant that's left out keeps its name and its row, and can be brought back" {
  tab = open_core(tarn)
  tab.type("Bottom depth", "3")
  tab.click("Yew")
  tab.click(box)
  expect line(tab) == "Rare plants: Ivy, Nettle"
  expect tab.texts(css(".left-out button, .left-out .label")) == ["Yew", "Yew"]
  expect downloaded_lines(tab)[0] == headings(["Oak", "Hazel", "Grasses", "Sedges", "Rare plants"])

  // Its button goes as it's pressed, and the keys still work.
  tab.press_in("Yew", "enter")
  expect line(tab) == "Rare plants: Yew, Ivy, Nettle" and tab.count(css(".left-out")) == 0
  tab.press("ctrl+z")
  expect line(tab) == "Rare plants: Ivy, Nettle"
}

// Each of its 60 plants has 1.7% in both samples.
fn meadow() -> Text {
  with_plants("Depth,Age\nGroup,\n0,0\n9,9", numbered("Herb ", 60), "Herbs", [2, 3])
}

test "if every plant is rare, there's one curve, at 100%" {
  tab = open_core(meadow())
  tab.click(box)
  expect tab.texts(css(".plant .head, .plant .foot")) == ["Rare plants", "100"]
  expect tab.attribute(css(".plant svg"), "viewBox") == "0 0 100 100"
  expect tab.texts(css(".tally :is(span, b)")) == ["Rare plants", "120", "100.0%"]
  expect downloaded_lines(tab)[1..] == ["0,0,A,120,no,120,100.0", "9,9,A,180,no,180,100.0"]
}

test "the rare plants are the file's last two columns, in hatched samples too" {
  tab = open_core(tarn)
  tab.click(box)
  lines = downloaded_lines(tab)
  expect lines[0].ends_with("Sedges grains,Sedges %,Rare plants grains,Rare plants %")
  expect lines[1] == "0,0,A,200,no,60,30.0,30,15.0,2,1.0,100,50.0,6,3.0,2,1.0"
  expect lines[3] == "20,400,A,20,yes,8,40.0,4,20.0,0,0.0,6,30.0,1,5.0,1,5.0"
}

test "the rare plants follow the selection, and none is combined if it's all hatched" {
  tab = open_core(tarn)
  tab.click(box)
  tab.type("Bottom depth", "3")
  expect line(tab) == "Rare plants: Yew, Ivy, Nettle"
  expect downloaded_lines(tab)[2] == "10,200,A,200,no,62,31.0,28,14.0,96,48.0,8,4.0,6,3.0"

  tab.type("Top depth", "2")
  tab.type("Bottom depth", "2")
  expect line(tab) == nothing
  expect_all_seven(tab)
}

test "one rare plant isn't combined" {
  tab = open_core(tarn)
  tab.click(box)
  tab.type("Fewest grains", "20")
  expect line(tab) == nothing
  expect_all_seven(tab)
}

test "the box is one step to undo, is kept in the address, and stays when the core changes" {
  tab = open_core(tarn)
  tab.click(box)
  if each(true, false) { tab.click("Undo") } else { tab.press("ctrl+z") }
  expect not tab.is_checked(box) and line(tab) is none
  expect_all_seven(tab)

  tab.click("Redo")
  tab.reload()
  expect_combined(tab)
  tab.click("New core")
  expect tab.is_checked(box)
  open_file(tab, tarn)
  expect_combined(tab)
}

test "the box is no part of a pin or a lane" {
  tab = open_core(tarn)
  tab.click(box)
  tab.click("Pin this choice")
  tab.click(box)
  expect tab.is_disabled("Pin this choice")
  tab.click("Trees only")
  tab.click("Pin 1")
  expect not tab.is_checked(box)

  tab.click(box)
  tab.click("Trees only")
  expect tab.is_checked(box)
  tab.click("Pin 1")
  expect_combined(tab)
}

test "an invented core has rare plants in its oldest zone, and an old link doesn't combine them" {
  tab = open_tab("/")
  tab.click(box)
  expect line(tab) == nothing
  tab.click("Zoom to zone G")
  expect line(tab) == "Rare plants: Elm, Oak, Alder, Hazel, Cereals, Bulrush, Water lily"

  wait(1s)
  tab.click(box)
  old_link = "/?setup=15_depth_111111111111111-81-95-100-0"
  expect tab.address() == old_link
  tab.visit(old_link)
  expect tab.texts(css("#selection"))[0].starts_with("648–760 cm")
  expect not tab.is_checked(box) and line(tab) is none and tab.count(css(".plant path")) == 15
}

test "with 42 rare plants, the zones and clusters are in sight on a laptop, and the line on a phone" {
  tab = open_core(weedy_tarn())
  tab.click(box)
  herbs = numbered("Herb ", 40).join(", ")
  expect line(tab) == "Rare plants: Yew, Nettle, {herbs}"
  expect tab.texts(css(".plant .head"))
    == ["Oak", "Hazel", "Ivy", "Grasses", "Sedges", "Rare plants"]

  tab.resize(1440, 900)
  scroller = css(".core-panel .scroller")
  expect not tab.overflows_horizontally(scroller) and not tab.is_visible(css(".scroll-hint p"))
  tab.click(box)
  expect tab.overflows_horizontally(scroller) and tab.is_visible(css(".scroll-hint p"))
  tab.click(box)

  tab.resize(390, 800)
  (words, diagram) = (tab.bounding_box(css("#rare-line")), tab.bounding_box(scroller))
  expect words.y >= diagram.y + diagram.height and 0.0 <= words.x and words.x + words.width <= 390.0
  for part in ["html", "#rare-line"] { expect not tab.overflows_horizontally(css(part)) }
}

test "a percent is as wide in the rare plants' column as in any other" {
  tab = open_core(tarn)
  tab.click(box)
  tab.resize(each(390, 1440), 900)
  wait(1s)
  expect tab.texts(css(".plant .foot")) == ["60", "40", "20", "50", "20", "20"]
  columns = tab.bounding_boxes(css(".plant svg"))
  expect (3.0 * columns[5].width).is_near(columns[0].width, 0.5)
}

test "the rulers stay still while a drag changes which plants are rare" {
  tab = open_tab("/")
  tab.click(box)

  // It's tall enough that pointing at the ruler's foot doesn't scroll the page.
  tab.resize(1280, 1100)
  before = tab.bounding_box(css(".by-depth"))
  tab.point_at(css(".by-depth"), 20.0, before.height - 2.0)
  tab.pointer_down()
  tab.point_at(css(".by-depth"), 20.0, before.height - 60.0)
  expect tab.count(css(".plant.rare")) == 1 and tab.bounding_box(css(".by-depth")) == before
  tab.pointer_up()
}

test "the guide explains the box" {
  tab = open_tab("/")
  tab.click("How to read it")
  expect tab.has_text(css(".guide"), "under 2%") and tab.has_text(css(".guide"), box)
}
