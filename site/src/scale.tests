import ./made_up { core_of }

const pond = core_of("oooooo")

test "by depth the samples are equally tall, and by age the slow mud is taller" {
  span = Span { first: 1, last: 4 }
  by_depth = Scale(pond, :depth, span)
  expect span.samples().map(sample => by_depth.top(sample)) == [0.0, 25.0, 50.0, 75.0]
  expect by_depth.middle(1) == 12.5 and by_depth.bottom(4) == 100.0

  // The edges are 40, 120, 280, 520 and 760 years old.
  by_age = Scale(pond, :age, span)
  expect span.samples().map(sample => by_age.top(sample)) == [0.0, 11.11, 33.33, 66.67]
  expect by_age.middle(2) == 16.67
  expect [-9.0, 11.0, 12.0, 50.0, 140.0].map(place => by_age.sample_at(place)) == [1, 1, 2, 3, 4]
}

test "ticks are round, and stay on the scale" {
  expect Scale(pond, :depth, Span { first: 0, last: 5 }).ticks(6) == [0, 10, 20, 30, 40]
  expect Scale(pond, :age, Span { first: 1, last: 4 }).ticks(5) == [200, 400, 600]
}
