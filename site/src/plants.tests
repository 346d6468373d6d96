expect Plant.all.size == plant_count

test "a group goes out when it's wholly in, and otherwise comes in whole" {
  var sum = PollenSum.of([:oak, :sedges])
  expect sum.coverage(:marsh) == :part and sum.coverage(:herbs) == :nothing

  sum.toggle_group(:marsh)
  expect sum.plants() == [:oak, :sedges, :bulrush] and sum.coverage(:marsh) == :whole

  sum.toggle_group(:marsh)
  expect sum.plants() == [:oak]
}

test "a sum of groups has just their plants" {
  expect PollenSum.of_groups([:aquatics, :marsh]).plants()
    == [:sedges, :bulrush, :pondweed, :water_lily]
}
