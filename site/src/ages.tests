import test_tabs { css }
import ./helpers/tabs { downloaded_lines, open_core }

fn dated(depth: Int, age: Int) -> Dating { Dating { depth, age } }

test "an age comes from the two datings around its depth" {
  model = AgeModel.of([dated(0, 0), dated(100, 1000), dated(200, 4000)]) else panic("in order")
  expect [0, 40, 100, 150, 200].map(depth => model.age_at(depth)) == [0, 400, 1000, 2500, 4000]
  expect model.exact_age_at(-4.0) == -40.0 and model.age_at(204) == 4120
}

test "ages are carried on above the first dating, and only a drawing's keep their fractions" {
  model = AgeModel.of([dated(100, -10), dated(400, 0), dated(500, 900)]) else panic("in order")
  expect [10, 100, 175].map(depth => model.age_at(depth)) == [-13, -10, -8]
  expect model.exact_age_at(175.0) == -7.5
}

test "datings that are too few or out of order make no model" {
  expect AgeModel.of([dated(0, 0)]) is none
  expect AgeModel.of([dated(0, 0), dated(100, 900), dated(200, 900)]) is none
  expect AgeModel.of([dated(0, 0), dated(0, 900)]) is none
}

test "an age above the first date is rounded like any other" with test_tabs {
  // The top sample is 714.3 years old, and then -75.7.
  (upper, lower, range, row) = each(
    (1000, 2000, "710–2,000", "0,714,A,200,no,200,100.0"),
    (210, 1210, "-80 to 1,210", "0,-76,A,200,no,200,100.0"),
  )
  tab = open_core("Depth,Age,Oak\nGroup,,Trees\n0,,200\n20,{upper},200\n90,{lower},200")
  expect tab.texts(css(".zone-ages")) == ["{range} years ago"]
  expect tab.texts(css("#selection")) == ["0–90 cm, {range} years ago"]
  expect downloaded_lines(tab)[1] == row
}
