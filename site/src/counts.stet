// Whole grain counts, and the percentages that come from them.
import ./plants { Plant, PollenSum, max_plants }

// How many grains of each plant were found.
pub type Counts { grains: [u32; max_plants] = [0; max_plants] }

pub fn Counts.new(found: [(Plant, u32)]) -> Counts {
  claim every plant: Plant {
    result.of(plant) == found.sum(((other, grains)) => if other == plant { Int(grains) } else { 0 })
  }

  var counts = Counts {}
  for (plant, grains) in found { counts.grains[Int(plant)] += grains }
  counts
}

pub fn Counts.of(self, plant: Plant) -> Int { @grains[Int(plant)] }

pub fn Counts.add_grain(edit self, plant: Plant) {
  claim every other: Plant { @of(other) == (old self).of(other) + Int(other == plant) }

  @grains[Int(plant)] += 1
}

// The grains of several samples, tipped into one heap.
pub fn pooled(samples: [Counts]) -> Counts {
  claim every plant: Plant { result.of(plant) == samples.sum(counts => counts.of(plant)) }

  var heap = Counts {}
  for counts in samples {
    for at in 0..max_plants { heap.grains[at] += counts.grains[at] }
  }

  heap
}

pub fn Counts.total(self, sum: PollenSum) -> Int {
  claim result == sum.plants.sum(plant => @of(plant))
  claim every plant: Plant {
    if sum.has(plant) { @of(plant) <= result }
  }

  var total = 0
  for plant in sum.plants { total += @of(plant) }
  total
}

// A percentage is kept as the two whole numbers that it comes from, so that no rounded figure is
// ever used to work out another.
pub type Share { pub readonly grains: Int, pub readonly total: Int }
  claim 0 <= @grains <= @total and @total > 0

// A plant that's left out has no share, and nor has any plant when there's nothing to divide by.
pub fn Counts.share(self, plant: Plant, sum: PollenSum) -> Share? {
  claim (result is none) == (not sum.has(plant) or @total(sum) == 0)
  claim if result is some(share) { share.grains == @of(plant) and share.total == @total(sum) }

  total = @total(sum)
  if not sum.has(plant) or total == 0 { return none }
  Share { grains: @of(plant), total }
}

// The share of each chosen plant, in their order.
pub fn Counts.shares(self, sum: PollenSum) -> List<Share> {
  require @total(sum) > 0
  claim result.size == sum.plants.size
  claim every at, plant in sum.plants { @share(plant, sum) == result[at] }

  total = @total(sum)
  sum.plants.map(plant => Share { grains: @of(plant), total })
}

// The grains of those chosen plants that are among `plants`.
pub fn Counts.joint_grains(self, plants: [Plant], sum: PollenSum) -> Int {
  claim result == sum.plants.filter(plant => plants.has(plant)).sum(plant => @of(plant))

  // With the other chosen plants' grains, they make up the whole sum.
  claim result + sum.plants.filter(plant => not plants.has(plant)).sum(plant => @of(plant))
    == @total(sum)
  claim 0 <= result <= @total(sum)

  var grains = 0
  for plant in sum.plants {
    if plants.has(plant) { grains += @of(plant) }
  }

  grains
}

// Their shares added together, with none of them rounded first.
pub fn Counts.joint_share(self, plants: [Plant], sum: PollenSum) -> Share? {
  claim (result is none) == (@total(sum) == 0)
  claim if result is some(share) {
    share.grains == @joint_grains(plants, sum) and share.total == @total(sum)
  }

  total = @total(sum)
  if total == 0 { return none }
  Share { grains: @joint_grains(plants, sum), total }
}

pub fn Share.fraction(self) -> F64 { F64(@grains) / F64(@total) }

// Whether two percentages are exactly the same, as 1 of 2 and 3 of 6 are.
pub fn Share.is_same_as(self, other: Share) -> Bool {
  claim never panics
  claim result == (@grains * other.total == other.grains * @total)

  i128(@grains) * other.total == i128(other.grains) * @total
}

// The nearest tenth of a percent, where a half rounds up.
pub fn Share.tenths(self) -> Int {
  claim 0 <= result <= 1000
  claim -@total < 2 * (result * @total - 1000 * @grains) <= @total

  (2000 * @grains + @total) / (2 * @total)
}

pub fn Share.percent(self) -> Text { "{@tenths() / 10}.{@tenths() % 10}" }

// Before they're rounded, the shares of a sample come to exactly 100%.
pub proof fn shares_make_a_whole(counts: Counts, sum: PollenSum) {
  claim sum.plants.sum(plant => counts.share(plant, sum)?.grains else 0) == counts.total(sum)
}

// However abundant a plant is, it moves no percentage once it's left out.
pub proof fn left_out_plants_distort_nothing(a: Counts, b: Counts, sum: PollenSum) {
  require every plant: Plant {
    if sum.has(plant) { a.of(plant) == b.of(plant) }
  }

  claim every plant: Plant { a.share(plant, sum) == b.share(plant, sum) }

  sum_same(sum.plants, plant => a.of(plant), plant => b.of(plant))
}
