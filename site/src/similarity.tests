import ./core { Span }
import ./helpers/made_up { core_of, samples_of, sum_of }
import ./profiles { profiles_of }
import ./species { Species }

fn alike(letters: Str, plants: [Species]) -> Text? {
  pair = profiles_of(samples_of(letters), sum_of(plants), 100)
  compare(pair[0], pair[1])?.to_fixed(1)
}

test "similarity is the pollen in common, out of the chosen plants" {
  expect alike("oo", Species.all) == "100.0" and alike("op", Species.all) == "25.0"
  expect alike("os", Species.all) == "20.0" and alike("os", [:oak, :hazel]) == "100.0"
  expect alike("o.", Species.all) is none
}

test "the grid shades each pair from the least alike, and leaves sparse samples blank" {
  pond = core_of("goo.p")
  made = profiles_of(pond.counts(), sum_of(Species.all), 100)
  grid = grid_of(made, Scale(pond, :depth, Span { first: 1, last: 4 }), 3)
  expect grid.lowest == 20
  expect grid.paths[0] == "M75,0H100V25H75Z" + "M75,25H100V50H75Z" + "M0,75H50V100H0Z"
  expect grid.paths[1] == ""
  expect grid.paths[2] == "M0,0H50V25H0Z" + "M0,25H50V50H0Z" + "M75,75H100V100H75Z"
}
