// Zoning is checked from the raw counts to the boundaries, by slow code that follows README.md and
// shares no arithmetic with the page.
import ./choice { Choice }
import ./cluster { significant_clusters }
import ./core { Core }
import ./counts { Counts }
import ./helpers/made_up { core_with, counts_of, likely_choice, opened_study, sum_of }
import ./invent { Seed, invent_core }
import ./setup { first_choice }
import ./species { Species }
import ./zones { find_zones }

fn square_roots(counts: Counts, chosen: [Int]) -> List<F64> {
  total = chosen.sum(plant => counts.of(plant))
  chosen.map(plant => (F64(counts.of(plant)) / F64(total)).sqrt())
}

fn scatter(points: [List<F64>]) -> F64 {
  var total = 0.0
  for axis in 0..points[0].size {
    mean = points.sum(point => point[axis]) / F64(points.size)
    total += points.sum(point => (point[axis] - mean).powi(2))
  }

  total
}

// Cluster n runs from edges[n] up to edges[n + 1]. This is what it costs to remove an inner edge.
fn cost_of_joining(points: [List<F64>], edges: [Int], at: Int) -> F64 {
  (top, middle, bottom) = (edges[at - 1], edges[at], edges[at + 1])
  scatter(points[top..bottom]) - scatter(points[top..middle]) - scatter(points[middle..bottom])
}

// `gains` has the scatter that each split explains, from the first split on.
fn broken_stick_count(gains: [F64]) -> Int {
  pieces = gains.size
  margins = List.filled_by(pieces, split => {
    piece = List.filled_by(pieces - split, at => 1.0 / F64(pieces - at)).sum() / F64(pieces)
    gains[split] - piece * gains.sum()
  })

  var splits = 0
  for split in 0..pieces - 1 {
    if margins[split] > 0.0 and splits == split { splits += 1 }
    if splits == split - 1 and margins[split - 1] + margins[split] > 0.0 { splits += 2 }
  }

  min(splits + 1, 12)
}

// Two joins can be equally good, so this follows the page's order and checks that each is a best
// one.
fn expect_plain_zoning(core: Core, choice: Choice) {
  samples = core.counts()
  chosen = core.flora.plants().filter(plant => choice.sum.has(plant))
  counted = choice.selection.samples()
    .filter(at => chosen.sum(plant => samples[at].of(plant)) >= choice.min_grains)
  points = counted.map(at => square_roots(samples[at], chosen))
  zoning = find_zones(core, choice)

  var edges = List.filled_by(points.size + 1, at => at)
  var gains = List<F64>(), splits = List<Int>()
  for merge in zoning.merges {
    costs = List.filled_by(edges.size - 2, at => cost_of_joining(points, edges, at + 1))
    at = edges.find(merge.gap + 1) else panic("a gap is closed only once")
    expect costs.all(cost => costs[at - 1] <= cost + 1e-9)
    gains.insert(0, costs[at - 1])
    splits.insert(0, edges.remove(at))
  }

  expect edges.size <= 2
  var runs = 1
  for at in 1..points.size { runs += Int(points[at] != points[at - 1]) }
  count = choice.zone_count.map(asked => min(asked, runs)) else broken_stick_count(gains)
  expect zoning.boundaries.map(boundary => (boundary.above, boundary.below))
    == splits[..min(count - 1, splits.size)].sorted().map(at => (counted[at - 1], counted[at]))

  // Of two that are equally near, `min_by` gives the upper.
  for sample in choice.selection.samples() {
    nearest = counted.min_by(at => (core.samples[at].depth - core.samples[sample].depth).abs())
    expect zoning.zones.count(zone => zone.has(sample)) == 1
    expect zoning.zone_of(sample) == zoning.zone_of(nearest else choice.selection.first)
  }
}

test "an opened core is zoned in just the same way" (number: u16) {
  (core, choice) = opened_study(number)
  expect_plain_zoning(core, choice)
}

test "the boundaries are those of CONISS and the broken stick" (seed: Seed, number: u16) {
  expect_plain_zoning(invent_core(seed), likely_choice(number))
}

test "so they are with two plants, when many samples are the same" (
  seed: Seed,
  number: u16,
  plants: (Species, Species),
) {
  choice = Choice { ..likely_choice(number), sum: sum_of([plants.0, plants.1]), min_grains: 10 }

  expect_plain_zoning(invent_core(seed), choice)
}

test "so they are on a whole core, as the page first shows it" {
  expect_plain_zoning(invent_core(each(1, 15, 9999)), first_choice)
}

test "no more than 12 zones are picked, however many stand out" {
  // Each of the 15 plants has the lake to itself in turn.
  stands = List.filled_by(96, at => counts_of([(Species.all[at * 15 / 96], 200)]))
  zoning = find_zones(core_with(stands), first_choice)
  expect significant_clusters(zoning.merges) == 15 and zoning.zones.size == 12
}
