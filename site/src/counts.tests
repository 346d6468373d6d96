const swamp = Counts([(:oak, 20), (:hazel, 10), (:sedges, 170)])

test "leaving the sedges out changes the total and every percentage" {
  everything = PollenSum.of(Plant.all)
  expect swamp.total(everything) == 200
  expect swamp.share(:oak, everything)?.percent() == "10.0"

  dry_land = PollenSum.of_groups([:trees, :shrubs, :herbs])
  expect swamp.total(dry_land) == 30
  expect swamp.share(:oak, dry_land)?.percent() == "66.7"
  expect swamp.share(:hazel, dry_land)?.percent() == "33.3"
  expect swamp.share(:pine, dry_land)?.percent() == "0.0"
  expect swamp.share(:sedges, dry_land) is none
}

test "no grains give no percentage" { expect swamp.share(:pine, PollenSum.of([:pine])) is none }

test "pooling adds up grains, and doesn't average percentages" {
  heap = pooled([swamp, Counts([(:oak, 50)])])
  expect heap.share(:oak, PollenSum.of(Plant.all))?.percent() == "28.0"
}
