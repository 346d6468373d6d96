import ./helpers/made_up { sum_of }
import ./species { Species }

test "a number always gives the same core, and the next gives another" {
  expect invent_core(7) == invent_core(7)
  expect invent_core(7).samples != invent_core(8).samples
}

test "a core gets older all the way down, and keeps its dated ages" (seed: Seed) {
  core = invent_core(seed)
  expect core.samples.size == sample_count and core.ages.datings.size == 6
  for at in 1..sample_count { expect core.age_of(at - 1) < core.age_of(at) }
  for dating in core.ages.datings {
    expect core.depths().find(dating.depth).map(at => core.age_of(at)) == dating.age
  }
}

test "every core has a sedge swamp, and a few samples with little pollen" (seed: Seed) {
  counts = invent_core(seed).counts()
  everything = sum_of(Species.all)
  expect counts.count(found => 3 * found.of(Species.sedges.plant()) > found.total(everything)) >= 5
  expect 4 <= counts.count(found => found.total(everything) < 50) <= 5
}
