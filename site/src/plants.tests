import ./helpers/made_up { sum_of, sum_of_groups }
import ./species { invented_flora }

test "a group goes out when it's wholly in, and otherwise comes in whole" {
  var sum = sum_of([:oak, :sedges])
  expect sum.coverage(:marsh, invented_flora) == :part
  expect sum.coverage(:herbs, invented_flora) == :nothing

  sum.toggle_group(:marsh, invented_flora)
  expect sum == sum_of([:oak, :sedges, :bulrush]) and sum.coverage(:marsh, invented_flora) == :whole

  sum.toggle_group(:marsh, invented_flora)
  expect sum == sum_of([:oak])
}

test "a sum of groups has just their plants" {
  expect sum_of_groups([:aquatics, :marsh]).plants.map(plant => invented_flora.taxa[plant].label)
    == ["Sedges", "Bulrush", "Pondweed", "Water lily"]
}

test "a core may lack a group, but its plants come by group" {
  (birch, sedges) = (invented_flora.taxa[0], invented_flora.taxa[11])
  flora = Flora.of([birch, sedges]) else panic("they're in order")
  expect flora.groups() == [:trees, :marsh]
  expect PollenSum.of_groups([:herbs, :marsh], flora).plants == [1]
  expect Flora.of([sedges, birch]) is none and Flora.of([]) is none
}
