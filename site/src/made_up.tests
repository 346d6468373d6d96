// Small cores for tests, which are written with a letter for each sample.
import random
import ./ages { AgeModel, Dating }
import ./choice { Choice, ZoneCount }
import ./core { Core, Sample, Span, depth_of }
import ./counts { Counts }
import ./plants { Plant, PollenSum }

// `o` is oak wood, `p` is pine wood, `g` is grassland, and `s` is oak wood around a sedge swamp.
// A dot is a sparse sample, whose few grains are unlike any other's.
pub fn samples_of(letters: Str) -> List<Counts> {
  letters.bytes.map(letter => match letter {
    'o' => Counts([(:oak, 150), (:hazel, 50)])
    'p' => Counts([(:pine, 150), (:hazel, 50)])
    'g' => Counts([(:grasses, 180), (:oak, 20)])
    's' => Counts([(:oak, 150), (:hazel, 50), (:sedges, 800)])
    else => Counts([(:heather, 9)])
  })
}

pub fn all_of(letters: Str, zone_count: ZoneCount? = none) -> Choice {
  Choice { selection: Span { first: 0, last: letters.size - 1 }, zone_count }
}

// Down to 16 cm its mud took 10 years a centimeter, and below that 30.
pub fn core_of(letters: Str) -> Core {
  datings = [(0, 0), (16, 160), (116, 3160)].map(((depth, age)) => Dating { depth, age })
  ages = AgeModel.of(datings) else panic("they're in order")
  counts = samples_of(letters)
  samples = List.filled_by(counts.size, at => Sample {
    depth: depth_of(at),
    age: ages.age_at(depth_of(at)),
    counts: counts[at],
  })

  Core { lake: "Test Pond", ages, samples }
}

// A choice such as an analyst might make on an invented core. Those that Stet generates lean toward
// a few samples or none that's well counted.
pub fn likely_choice(number: Int) -> Choice {
  var rng = random.new(number), plants = List<Plant>()
  for plant in Plant.all {
    if rng.chance(0.7) { plants.push(plant) }
  }

  (one_end, other_end) = (rng.below(96), rng.below(96))
  Choice {
    sum: PollenSum.of(plants),
    selection: Span { first: min(one_end, other_end), last: max(one_end, other_end) },
    min_grains: 10 + rng.below(391),
    zone_count: if rng.chance(0.5) { 1 + rng.below(12) } else { none },
  }
}
