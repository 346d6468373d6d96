const trees = PollenSum.of_groups([:trees])

test "only the chosen plants count toward the minimum" {
  expect profile_of(Counts([(:oak, 49), (:sedges, 500)]), trees, 50) is none
  expect profile_of(Counts([(:oak, 50), (:sedges, 500)]), trees, 50) is not none
}

test "a profile has the shares of the chosen plants, and their roots" {
  profile = profile_of(Counts([(:birch, 36), (:pine, 64), (:sedges, 500)]), trees, 50)
    else panic("it has enough grains")
  expect profile.fraction(:birch) == 0.36 and profile.fraction(:sedges) == 0.0
  expect profile.roots()[..3] == [0.6, 0.8, 0.0]
}
