// A profile is the make-up of a well-counted sample. A sample with too few grains has none, so
// whatever works from profiles can't be swayed by it.
import ./counts { Counts, Share }
import ./plants { Plant, PollenSum, plant_count }

// The fewest grains of the chosen plants that a sample needs.
pub type MinGrains = Int where 10 <= it <= 400

pub type Profile { shares: List<Share?> }
  claim @shares.size == plant_count

pub fn profile_of(counts: Counts, sum: PollenSum, min_grains: MinGrains) -> Profile? {
  claim (result is none) == (counts.total(sum) < min_grains)
  claim if result is some(profile) {
    every plant: Plant { profile.share(plant) == counts.share(plant, sum) }
  }

  if counts.total(sum) < min_grains { return none }
  Profile { shares: Plant.all.map(plant => counts.share(plant, sum)) }
}

pub fn profiles_of(samples: [Counts], sum: PollenSum, min_grains: MinGrains) -> List<Profile?> {
  claim result.size == samples.size
  claim every at, counts in samples { (result[at] is none) == (counts.total(sum) < min_grains) }
  claim every at, counts in samples {
    if result[at] is some(profile) {
      every plant: Plant { profile.share(plant) == counts.share(plant, sum) }
    }
  }

  samples.map(counts => profile_of(counts, sum, min_grains))
}

pub fn Profile.share(self, plant: Plant) -> Share? { @shares[Int(plant)] }

pub fn Profile.is_same_as(self, other: Profile) -> Bool {
  claim never panics

  Plant.all.all(plant => match (@share(plant), other.share(plant)) {
    (some(mine), some(theirs)) => mine.is_same_as(theirs)
    (mine, theirs) => mine == theirs
  })
}

// A plant that's left out takes up none of the profile.
pub fn Profile.fraction(self, plant: Plant) -> F64 { @share(plant)?.fraction() else 0.0 }

// Square roots keep the common plants from drowning out the rare ones when samples are clustered.
pub fn Profile.roots(self) -> List<F64> { Plant.all.map(plant => @fraction(plant).sqrt()) }
