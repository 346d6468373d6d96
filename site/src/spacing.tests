test "labels that have room stay where they are" {
  expect spread([], 4.0) == []
    and spread([2.0, 34.38, 38.38, 98.0], 4.0) == [2.0, 34.38, 38.38, 98.0]
}

test "crowded labels part evenly, and the others stay" {
  expect spread([10.0, 49.0, 50.0, 51.0, 90.0], 4.0) == [10.0, 46.0, 50.0, 54.0, 90.0]
}

test "at an end of the drawing, they move inward" {
  expect spread([1.0, 2.0, 3.0, 98.0, 99.0], 4.0) == [2.0, 6.0, 10.0, 94.0, 98.0]
}
