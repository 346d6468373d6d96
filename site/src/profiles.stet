// A profile is the make-up of a well-counted sample. A sample with too few grains has none, so
// whatever works from profiles can't be swayed by it.
import ./counts { Counts, Share }
import ./plants { Plant, PollenSum }

// The fewest grains of the chosen plants that a sample needs.
pub type MinGrains = Int where 10 <= it <= 400

// It has a share for each chosen plant, in their order.
pub type Profile { pub readonly shares: List<Share> }

spec fn has_shares_of(profile: Profile, counts: Counts, sum: PollenSum) -> Bool {
  profile.shares.size == sum.plants.size
    and every at, plant in sum.plants { counts.share(plant, sum) == profile.shares[at] }
}

pub fn profile_of(counts: Counts, sum: PollenSum, min_grains: MinGrains) -> Profile? {
  claim (result is none) == (counts.total(sum) < min_grains)
  claim if result is some(profile) { has_shares_of(profile, counts, sum) }

  if counts.total(sum) < min_grains { return none }
  Profile { shares: counts.shares(sum) }
}

pub fn profiles_of(samples: [Counts], sum: PollenSum, min_grains: MinGrains) -> List<Profile?> {
  claim result.size == samples.size
  claim every at, counts in samples { (result[at] is none) == (counts.total(sum) < min_grains) }
  claim every at, counts in samples {
    if result[at] is some(profile) { has_shares_of(profile, counts, sum) }
  }

  samples.map(counts => profile_of(counts, sum, min_grains))
}

// The share that several plants have together in each sample, or none where it's sparse.
pub fn joint_shares(
  samples: [Counts],
  plants: [Plant],
  sum: PollenSum,
  min_grains: MinGrains,
) -> List<Share?> {
  claim result.size == samples.size
  claim every at, counts in samples { (result[at] is none) == (counts.total(sum) < min_grains) }
  claim every at, counts in samples {
    if result[at] is some(share) { counts.joint_share(plants, sum) == share }
  }

  samples.map(counts => if counts.total(sum) < min_grains {
    none
  } else {
    counts.joint_share(plants, sum)
  })
}

pub fn Profile.is_same_as(self, other: Profile) -> Bool {
  claim never panics

  if @shares.size != other.shares.size { return false }
  for at, share in @shares {
    if not share.is_same_as(other.shares[at]) { return false }
  }

  true
}

pub fn Profile.fractions(self) -> List<F64> { @shares.map(share => share.fraction()) }

// Square roots keep the common plants from drowning out the rare ones when samples are clustered.
pub fn Profile.roots(self) -> List<F64> { @shares.map(share => share.fraction().sqrt()) }
