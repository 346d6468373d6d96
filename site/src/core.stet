// A core of lake mud, cut into samples at any spacing. Sample 0 is at the top.
import ./ages { AgeModel }
import ./counts { Counts }
import ./depth { Depth }
import ./plants { Flora }

pub const max_samples = 300

pub data Sample { depth: Depth, counts: Counts }

pub type Core {
  pub readonly name: Text,
  pub readonly flora: Flora,
  pub readonly ages: AgeModel,
  pub readonly samples: List<Sample>,
}
  claim 2 <= @samples.size <= max_samples
  claim every lower, sample in @samples {
    every upper in 0..lower { @samples[upper].depth < sample.depth }
  }

// It's none if the samples are too few, too many or out of order.
pub fn Core.of(name: Str, flora: Flora, ages: AgeModel, samples: [Sample]) -> Core? {
  if not 2 <= samples.size <= max_samples { return none }
  for at in 1..samples.size {
    if samples[at - 1].depth >= samples[at].depth { return none }
  }

  Core { name, flora, ages, samples }
}

pub fn Core.whole(self) -> Span { Span { first: 0, last: @samples.size - 1 } }

pub fn Core.depth_of(self, sample: Int) -> Depth { @samples[sample].depth }

pub fn Core.age_of(self, sample: Int) -> Int { @ages.age_at(@depth_of(sample)) }

pub fn Core.depths(self) -> List<Depth> { @samples.map(sample => sample.depth) }

// The counts of every sample, from the top down.
pub fn Core.counts(self) -> List<Counts> { @samples.map(sample => sample.counts) }

// A run of adjacent samples, from `first` down to `last`. It's never empty.
pub data Span { first: Int, last: Int } where 0 <= first <= last

pub fn Span.size(self) -> Int { @last - @first + 1 }

pub fn Span.samples(self) -> List<Int> { List.filled_by(@size(), at => @first + at) }

pub fn Span.has(self, sample: Int) -> Bool { @first <= sample <= @last }

// The samples that are in both, or none if there aren't any.
pub fn Span.overlap(self, other: Span) -> Span? {
  claim every sample: Int {
    (result?.has(sample) else false) == (@has(sample) and other.has(sample))
  }

  (first, last) = (max(@first, other.first), min(@last, other.last))
  if first > last { return none }
  Span { first, last }
}
