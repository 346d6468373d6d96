// The ages on the page and in "Download samples".
import test_tabs { css, open_tab }
import ./helpers/tabs { downloaded_lines, open_core }

test "an age above the first date is rounded like any other" with test_tabs {
  // The top sample is 714.3 years old, and then -75.7.
  (upper, lower, range, row) = each(
    (1000, 2000, "710–2,000", "0,714,A,200,no,200,100.0"),
    (210, 1210, "-80 to 1,210", "0,-76,A,200,no,200,100.0"),
  )
  tab = open_core("Depth,Age,Oak\nGroup,,Trees\n0,,200\n20,{upper},200\n90,{lower},200")
  expect tab.texts(css(".zone-ages")) == ["{range} years ago"]
  expect tab.texts(css("#selection")) == ["0–90 cm, {range} years ago"]
  expect downloaded_lines(tab)[1] == row
}
