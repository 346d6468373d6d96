// Steps and selectors that the page tests share.
import csv
import test_tabs { BrowserTab, TestFile, css, open_tab, wait }

pub fn open_file(tab: BrowserTab, text: Str, name: Str = "mere.csv") {
  tab.add_file(name, "text/csv", text.bytes)
  tab.type(css("input[type=file]"), name)
  wait(100ms)
}

// A new tab, which starts at the address and then opens the file.
pub fn open_core(
  text: Str,
  name: Str = "mere.csv",
  address: Str = "/",
  browser: Str = "tab",
) -> BrowserTab {
  tab = open_tab(address, browser: browser)
  open_file(tab, text, name: name)
  tab
}

// The one file that a click on the button gives.
pub fn download_by(tab: BrowserTab, button: Str) -> TestFile {
  before = tab.downloads().size
  tab.click(button)
  files = tab.downloads()
  expect files.size == before + 1
  files[before]
}

// The lines of "Download samples", headings and all.
pub fn downloaded_lines(tab: BrowserTab) -> List<Text> {
  download_by(tab, "Download samples").text().lines().map(line => copy line)
}

// The cells of "Download samples", with a row for each sample and none for the headings.
pub fn downloaded_rows(tab: BrowserTab) -> List<List<Text>> {
  csv.rows(download_by(tab, "Download samples").text(), ',')[1..]
}

// A selector for those parts of a trial's lane.
pub fn in_lane(label: Str, parts: Str) -> Text { "[aria-label='Lane of {label}'] {parts}" }
