import ./helpers/made_up { counts_of, sum_of_groups }

const trees = sum_of_groups([:trees])

test "only the chosen plants count toward the minimum" {
  expect profile_of(counts_of([(:oak, 49), (:sedges, 500)]), trees, 50) is none
  expect profile_of(counts_of([(:oak, 50), (:sedges, 500)]), trees, 50) is not none
}

test "a profile has the shares of the chosen plants, and their roots" {
  profile = profile_of(counts_of([(:birch, 36), (:pine, 64), (:sedges, 500)]), trees, 50)
    else panic("it has enough grains")
  expect profile.fractions() == [0.36, 0.64, 0.0, 0.0, 0.0]
  expect profile.roots()[..3] == [0.6, 0.8, 0.0]
}
