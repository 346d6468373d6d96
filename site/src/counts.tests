import ./helpers/made_up { counts_of, sum_of, sum_of_groups }
import ./species { Species }

const swamp = counts_of([(:oak, 20), (:hazel, 10), (:sedges, 170)])

test "leaving the sedges out changes the total and every percentage" {
  everything = sum_of(Species.all)
  expect swamp.total(everything) == 200
  expect swamp.share(Species.oak.plant(), everything)?.percent() == "10.0"

  dry_land = sum_of_groups([:trees, :shrubs, :herbs])
  expect swamp.total(dry_land) == 30
  expect swamp.share(Species.oak.plant(), dry_land)?.percent() == "66.7"
  expect swamp.share(Species.hazel.plant(), dry_land)?.percent() == "33.3"
  expect swamp.share(Species.pine.plant(), dry_land)?.percent() == "0.0"
  expect swamp.share(Species.sedges.plant(), dry_land) is none
}

test "no grains give no percentage" {
  expect swamp.share(Species.pine.plant(), sum_of([:pine])) is none
}

test "pooling adds up grains, and doesn't average percentages" {
  heap = pooled([swamp, counts_of([(:oak, 50)])])
  expect heap.share(Species.oak.plant(), sum_of(Species.all))?.percent() == "28.0"
}
