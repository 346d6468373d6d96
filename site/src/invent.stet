// Invents a core from a number. The same number always gives the same core.
import random { Rng }
import ./ages { AgeModel, Dating }
import ./core { Core, Sample, Span }
import ./counts { Counts }
import ./depth { Depth }
import ./species { Species, invented_flora }
import ./vegetation

pub const max_seed = 9999
pub const spacing_cm = 8

const sample_count = 96

pub type Seed = Int where 1 <= it <= max_seed

const lake_names: List<Text> = [
  "Heron", "Otter", "Raven", "Curlew", "Bittern", "Marten", "Teal", "Plover", "Crane", "Lynx",
]

const lake_kinds: List<Text> = ["Mere", "Tarn", "Water", "Pool", "Loch"]

// For a while, a plant by the shore floods the lake with its own pollen.
data Bloom { plant: Species, span: Span, pollen: F64 }

// What sets one lake apart from the next.
data Lake { vigor: List<F64>, lag_years: F64, blooms: List<Bloom>, silt_layers: List<Span> }

pub fn invent_core(seed: Seed) -> Core {
  var rng = random.new(seed)
  name = "{lake_names[rng.below(lake_names.size)]} {lake_kinds[rng.below(lake_kinds.size)]}"
  ages = invent_ages(edit rng)
  lake = invent_lake(edit rng)

  var samples = List<Sample>()
  for at in 0..sample_count {
    age = ages.age_at(depth_of(at))
    samples.push(Sample { depth: depth_of(at), counts: count_grains(edit rng, lake, at, age) })
  }

  Core.of(name, invented_flora, ages, samples) else panic("the samples are evenly spaced")
}

fn depth_of(sample: Int) -> Depth { 10 * spacing_cm * sample }

// The lake bed is today, and five deeper samples are dated. Old mud is packed tighter than new.
fn invent_ages(edit rng: Rng) -> AgeModel {
  var datings: List<Dating> = [Dating { depth: 0, age: 0 }]
  for (sample, age) in [(20, 1800), (40, 4700), (58, 7900), (78, 11_000)] {
    depth = depth_of(sample + rng.below(9) - 4)
    datings.push(Dating { depth, age: age + 10 * (rng.below(81) - 40) })
  }

  datings.push(Dating { depth: depth_of(sample_count - 1), age: 13_900 + 10 * rng.below(50) })
  AgeModel.of(datings) else panic("the datings can't stray far enough to cross")
}

fn invent_lake(edit rng: Rng) -> Lake {
  var vigor = List<F64>()
  for _ in Species.all { vigor.push((0.22 * rng.normal()).exp()) }

  swamp = random_span(edit rng, top: 28 + rng.below(22), least: 8)
  reeds = random_span(edit rng, top: if rng.chance(0.5) { 5 + rng.below(8) } else { 62 }, least: 4)
  pond = random_span(edit rng, top: 10 + rng.below(60), least: 5)
  blooms: List<Bloom> = [
    Bloom { plant: :sedges, span: swamp, pollen: 150.0 + 90.0 * rng.float() },
    Bloom { plant: :bulrush, span: swamp, pollen: 14.0 },
    Bloom { plant: :bulrush, span: reeds, pollen: 15.0 + 40.0 * rng.float() },
    Bloom { plant: :water_lily, span: pond, pollen: 8.0 + 22.0 * rng.float() },
  ]

  silt_layers: List<Span> = [
    random_span(edit rng, top: 6 + rng.below(20), least: 1),
    random_span(edit rng, top: 52 + rng.below(20), least: 1),
    random_span(edit rng, top: 84 + rng.below(6), least: 2),
  ]

  Lake { vigor, lag_years: 150.0 * rng.normal(), blooms, silt_layers }
}

// It has from `least` samples to half as many again.
fn random_span(edit rng: Rng, top: Int, least: Int) -> Span {
  Span { first: top, last: top + least - 1 + rng.below(least / 2 + 1) }
}

// Draws grains one at a time, as an analyst meets them on a slide. Silt holds very few.
fn count_grains(edit rng: Rng, lake: Lake, sample: Int, age: Int) -> Counts {
  var weights = List<F64>()
  for plant in Species.all {
    weights.push(lake.pollen(plant, sample, age) * (0.14 * rng.normal()).exp())
  }

  is_silt = lake.silt_layers.any(layer => layer.has(sample))
  grains = if is_silt { 9 + rng.below(40) } else { 480 + rng.below(240) }

  var counts = Counts([])
  for _ in 0..grains {
    counts.add_grain(
      Species.all[rng.weighted(weights) else panic("something always grows")].plant()
    )
  }

  counts
}

fn Lake.pollen(self, plant: Species, sample: Int, age: Int) -> F64 {
  var pollen = @vigor[Int(plant)] * vegetation.pollen_shed(plant, F64(age) + @lag_years)
  for bloom in @blooms {
    if bloom.plant != plant or not bloom.span.has(sample) { continue }
    is_at_edge = sample == bloom.span.first or sample == bloom.span.last
    pollen += if is_at_edge { 0.6 * bloom.pollen } else { bloom.pollen }
  }

  pollen
}
