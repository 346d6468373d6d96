// Small cores for tests, which are written with a letter for each sample.
import ./ages { AgeModel, Dating }
import ./choice { Choice, ZoneCount }
import ./core { Core, Sample, Span, depth_of }
import ./counts { Counts }

// `o` is oak wood, `p` is pine wood, `g` is grassland, and `s` is oak wood around a sedge swamp.
// A dot is a sparse sample, whose few grains are unlike any other's.
pub fn samples_of(letters: Str) -> List<Counts> {
  letters.bytes.map(letter => match letter {
    'o' => Counts([(:oak, 150), (:hazel, 50)])
    'p' => Counts([(:pine, 150), (:hazel, 50)])
    'g' => Counts([(:grasses, 180), (:oak, 20)])
    's' => Counts([(:oak, 150), (:hazel, 50), (:sedges, 800)])
    else => Counts([(:heather, 9)])
  })
}

pub fn all_of(letters: Str, zone_count: ZoneCount? = none) -> Choice {
  Choice { selection: Span { first: 0, last: letters.size - 1 }, zone_count }
}

// Down to 16 cm its mud took 10 years a centimeter, and below that 30.
pub fn core_of(letters: Str) -> Core {
  datings = [(0, 0), (16, 160), (116, 3160)].map(((depth, age)) => Dating { depth, age })
  ages = AgeModel.of(datings) else panic("they're in order")
  counts = samples_of(letters)
  samples = List.filled_by(counts.size, at => Sample {
    depth: depth_of(at),
    age: ages.age_at(depth_of(at)),
    counts: counts[at],
  })

  Core { lake: "Test Pond", ages, samples }
}
