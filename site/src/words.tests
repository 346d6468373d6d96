import ./ages { AgeModel, Dating }
import ./helpers/made_up { core_at, samples_of }
import ./species { invented_flora }

const model = AgeModel.of([Dating { depth: 0, age: -66 }, Dating { depth: 100, age: 34 }])
  else panic("they're in order")

const pond = Core.of(
  "",
  invented_flora,
  model,
  core_at([0, 25, 62, 385, 10_400], samples_of("ooooo")).samples,
) else panic("they're in order")

fn span(first: Int, last: Int) -> Span { Span { first, last } }

test "a depth has a decimal only if it needs one" {
  expect depths_of(span(3, 3), pond) == "38.5 cm" and depths_of(span(1, 4), pond) == "2.5–1,040 cm"
}

test "a negative age is rounded like any other, and its range has no dash" {
  expect ages_of(span(0, 1), pond) == "-70 to -40 years ago"
  expect ages_of(span(1, 3), pond) == "-40 to 320 years ago"
  expect ages_of(span(2, 3), pond) == "0–320 years ago"
  expect ages_of(span(1, 1), pond) == "-40 years ago"
}
