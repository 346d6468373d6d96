// "Combine rare plants", read back from the page.
import test_tabs { BrowserTab, css, open_tab, wait }
import ./sheets { open_file, tarn }

with test_tabs

const box = "Combine rare plants"
const nothing = "No plants to combine."

fn open_ticked(file: Str = tarn) -> BrowserTab {
  tab = open_tab("/")
  open_file(tab, file, name: "tarn.csv")
  tab.click(box)
  tab
}

fn line(tab: BrowserTab) -> Text? { tab.texts(css("#rare-line")).first() }

fn downloaded(tab: BrowserTab) -> List<Text> {
  tab.click("Download samples")
  text = tab.downloads().last()?.text() else panic("it was downloaded")
  text.lines().map(row => copy row)
}

fn headings(names: [Text]) -> Text {
  "Depth (cm),Age (years ago),Zone,Pollen sum,Too few grains,"
    + names.map(name => "{name} grains,{name} %").join(",")
}

fn expect_combined(tab: BrowserTab) {
  names: List<Text> = ["Oak", "Hazel", "Ivy", "Grasses", "Sedges", "Rare plants"]
  expect tab.is_checked(box) and line(tab) == "Rare plants: Yew, Nettle"
  expect downloaded(tab)[0] == headings(names)
}

fn expect_all_seven(tab: BrowserTab) {
  names: List<Text> = ["Oak", "Yew", "Hazel", "Ivy", "Grasses", "Nettle", "Sedges"]
  expect tab.texts(css(".plant .head")) == names and tab.texts(css(".tally .label")) == names
  expect downloaded(tab)[0] == headings(names)
}

test "ticking the box combines the rare plants, and leaves the zones and their scores" {
  tab = open_tab("/")
  open_file(tab, tarn)
  expect not tab.is_checked(box) and line(tab) is none
  expect_all_seven(tab)
  for _ in 0..2 {
    expect tab.texts(css(".zone-depths")) == ["0–20 cm", "30–50 cm"]
    expect tab.texts(css(".boundary .score")) == ["2/2"]
    if not tab.is_checked(box) { tab.click(box) }
  }

  expect_combined(tab)
}

test "the rare plants are the file's last two columns, in hatched samples too" {
  lines = downloaded(open_ticked())
  expect lines[0].ends_with("Sedges grains,Sedges %,Rare plants grains,Rare plants %")
  expect lines[1] == "0,0,A,200,no,60,30.0,30,15.0,2,1.0,100,50.0,6,3.0,2,1.0"
  expect lines[3] == "20,400,A,20,yes,8,40.0,4,20.0,0,0.0,6,30.0,1,5.0,1,5.0"
}

test "the rare plants follow the selection, and none is combined if it's all hatched" {
  tab = open_ticked()
  tab.type("Bottom depth", "3")
  expect line(tab) == "Rare plants: Yew, Ivy, Nettle"
  expect downloaded(tab)[2] == "10,200,A,200,no,62,31.0,28,14.0,96,48.0,8,4.0,6,3.0"

  tab.type("Top depth", "2")
  tab.type("Bottom depth", "2")
  expect line(tab) == nothing
  expect_all_seven(tab)
}

test "one rare plant isn't combined" {
  tab = open_ticked()
  tab.type("Fewest grains", "20")
  expect line(tab) == nothing
  expect_all_seven(tab)
}

test "the box is one step to undo, is kept in the address, and stays when the core changes" {
  tab = open_ticked()
  if each(true, false) { tab.click("Undo") } else { tab.press("ctrl+z") }
  expect not tab.is_checked(box) and line(tab) is none
  expect_all_seven(tab)

  tab.click("Redo")
  tab.reload()
  expect_combined(tab)
  tab.click("New core")
  expect tab.is_checked(box)
  open_file(tab, tarn)
  expect_combined(tab)
}

test "the box is no part of a pin or a lane" {
  tab = open_ticked()
  tab.click("Pin this choice")
  tab.click(box)
  expect tab.is_disabled("Pin this choice")
  tab.click("Trees only")
  tab.click("Pin 1")
  expect not tab.is_checked(box)

  tab.click(box)
  tab.click("Trees only")
  expect tab.is_checked(box)
  tab.click("Pin 1")
  expect_combined(tab)
}

test "an invented core has rare plants in its oldest zone, and an old link doesn't combine them" {
  tab = open_tab("/")
  tab.click(box)
  expect line(tab) == nothing
  tab.click("Zoom to zone G")
  expect line(tab) == "Rare plants: Elm, Oak, Alder, Hazel, Cereals, Bulrush, Water lily"

  wait(1s)
  tab.click(box)
  old_link = "/?setup=15_depth_111111111111111-81-95-100-0"
  expect tab.address() == old_link
  tab.visit(old_link)
  expect tab.texts(css("#selection"))[0].starts_with("648–760 cm")
  expect not tab.is_checked(box) and line(tab) is none and tab.count(css(".plant path")) == 15
}
