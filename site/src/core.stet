// A core of lake mud, cut into evenly spaced samples. Sample 0 is at the top.
import ./ages { AgeModel }
import ./counts { Counts }

pub const sample_count = 96
pub const spacing_cm = 8

pub data Sample { depth: Int, age: Int, counts: Counts }
pub data Core { lake: Text, ages: AgeModel, samples: List<Sample> }

pub fn depth_of(sample: Int) -> Int { sample * spacing_cm }

// A run of adjacent samples, from `first` down to `last`. It's never empty.
pub data Span { first: Int, last: Int } where 0 <= first <= last

pub const whole_core = Span { first: 0, last: sample_count - 1 }

pub fn Span.size(self) -> Int { @last - @first + 1 }

pub fn Span.samples(self) -> List<Int> { List.filled_by(@size(), at => @first + at) }

pub fn Span.has(self, sample: Int) -> Bool { @first <= sample <= @last }

// The samples that are in both, or none if there aren't any.
pub fn Span.overlap(self, other: Span) -> Span? {
  claim every sample: Int {
    (result?.has(sample) else false) == (@has(sample) and other.has(sample))
  }

  (first, last) = (max(@first, other.first), min(@last, other.last))
  if first > last { return none }
  Span { first, last }
}

// The counts of every sample, from the top down.
pub fn Core.counts(self) -> List<Counts> { @samples.map(sample => sample.counts) }
