fn dated(depth: Int, age: Int) -> Dating { Dating { depth, age } }

test "an age comes from the two datings around its depth" {
  model = AgeModel.of([dated(0, 0), dated(100, 1000), dated(200, 4000)]) else panic("in order")
  expect [0, 40, 100, 150, 200].map(depth => model.age_at(depth)) == [0, 400, 1000, 2500, 4000]
  expect model.age_at(-4) == -40 and model.age_at(204) == 4120
}

test "datings that are too few or out of order make no model" {
  expect AgeModel.of([dated(0, 0)]) is none
  expect AgeModel.of([dated(0, 0), dated(100, 900), dated(200, 900)]) is none
  expect AgeModel.of([dated(0, 0), dated(0, 900)]) is none
}
