// Small cores for tests, which are written with a letter for each sample.
import random
import ../ages { AgeModel, Dating }
import ../choice { Choice, ZoneCount }
import ../core { Core, Sample, Span }
import ../core_reader { read_core }
import ../counts { Counts }
import ../plants { Group, Plant, PollenSum }
import ../setup { first_choice }
import ./csv_files { random_csv }
import ../species { Species, invented_flora }

// Unless they say otherwise, they have an invented core's plants.
pub fn counts_of(found: [(Species, u32)]) -> Counts {
  Counts(found.map(((species, grains)) => (species.plant(), grains)))
}

pub fn sum_of(chosen: [Species]) -> PollenSum { PollenSum.of(chosen.map(it => it.plant())) }

pub fn sum_of_groups(groups: [Group]) -> PollenSum { PollenSum.of_groups(groups, invented_flora) }

// `o` is oak wood, `p` is pine wood, `g` is grassland, and `s` is oak wood around a sedge swamp.
// A dot is a sparse sample, whose few grains are unlike any other's.
pub fn samples_of(letters: Str) -> List<Counts> {
  letters.bytes.map(letter => match letter {
    'o' => counts_of([(:oak, 150), (:hazel, 50)])
    'p' => counts_of([(:pine, 150), (:hazel, 50)])
    'g' => counts_of([(:grasses, 180), (:oak, 20)])
    's' => counts_of([(:oak, 150), (:hazel, 50), (:sedges, 800)])
    else => counts_of([(:heather, 9)])
  })
}

pub fn all_of(letters: Str, zone_count: ZoneCount? = none) -> Choice {
  Choice { ..first_choice, selection: Span { first: 0, last: letters.size - 1 }, zone_count }
}

// The depths are in millimeters. Down to 16 cm the mud took 10 years a centimeter, and below
// that 30.
pub fn core_at(depths: [Int], counts: [Counts]) -> Core {
  datings = [(0, 0), (160, 160), (1160, 3160)].map(((depth, age)) => Dating { depth, age })
  ages = AgeModel.of(datings) else panic("they're in order")
  samples = List.filled_by(counts.size, at => Sample { depth: depths[at], counts: counts[at] })
  Core.of("Test Pond", invented_flora, ages, samples) else panic("they're in order")
}

// Its samples are 8 cm apart.
pub fn core_with(counts: [Counts]) -> Core {
  core_at(List.filled_by(counts.size, at => 80 * at), counts)
}

pub fn core_of(letters: Str) -> Core { core_with(samples_of(letters)) }

// A choice such as an analyst might make on an invented core. Those that Stet generates lean toward
// a few samples or none that's well counted.
pub fn likely_choice(number: Int) -> Choice { choice_among(number, 15, 96) }

fn choice_among(number: Int, plant_count: Int, sample_count: Int) -> Choice {
  var rng = random.new(number), plants = List<Plant>()
  for plant in 0..plant_count {
    if rng.chance(0.7) { plants.push(plant) }
  }

  (one_end, other_end) = (rng.below(sample_count), rng.below(sample_count))
  Choice {
    sum: PollenSum.of(plants),
    selection: Span { first: min(one_end, other_end), last: max(one_end, other_end) },
    min_grains: 10 + rng.below(391),
    zone_count: if rng.chance(0.5) { 1 + rng.below(12) } else { none },
  }
}

// Any choice that fits an invented core.
pub type InventedChoice = Choice
  where it.selection.last < 96 and it.sum.plants.all(plant => plant < 15)

// An opened core of any width, with uneven depths, and a likely choice on it.
pub fn opened_study(number: Int) -> (Core, Choice) {
  var rng = random.new(number)
  (plants, samples) = (1 + rng.below(60), 2 + rng.below(70))
  core = read_core("", random_csv(number, plants, samples).text()) catch refusal {
    panic("{refusal.sentence()}")
  }

  (core, choice_among(number, plants, samples))
}
