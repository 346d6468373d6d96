// Divides the selected samples into zones. Only well-counted samples are clustered, and then each
// sparse one joins the zone of the nearest that was.
import ./choice { Choice, ZoneCount, max_zones }
import ./cluster { Merge, cluster, open_gaps, significant_clusters }
import ./core { Core, Span }
import ./counts { Counts, left_out_plants_distort_nothing }
import ./depth { Depth }
import ./plants { Plant }
import ./profiles { Profile, profile_of, profiles_of }

// A boundary lies between two well-counted samples. `cut` is the first sample of the lower zone.
pub data Boundary { above: Int, cut: Int, below: Int } where 0 <= above < cut <= below

// The samples down to halfway, in centimeters, go with the upper zone, and the rest with the lower.
spec fn is_cut_halfway(boundary: Boundary, depths: [Depth]) -> Bool {
  twice_halfway = depths[boundary.above] + depths[boundary.below]
  2 * depths[boundary.cut - 1] <= twice_halfway < 2 * depths[boundary.cut]
}

fn boundary_between(above: Int, below: Int, depths: [Depth]) -> Boundary {
  proved require 0 <= above < below < depths.size and depths[above] < depths[below]
  claim never panics
  claim result.above == above and result.below == below and is_cut_halfway(result, depths)

  var cut = above + 1
  while depths[cut] - depths[above] <= depths[below] - depths[cut] { cut += 1 }
  Boundary { above, cut, below }
}

pub type Zoning {
  // From the top down. Each boundary is under the zone with the same index.
  pub readonly zones: List<Span>,
  pub readonly boundaries: List<Boundary>,
  // The selected samples that have enough grains, and the steps that clustered them.
  pub readonly counted: List<Int>,
  pub readonly merges: List<Merge>,
}
  claim @zones.size == @boundaries.size + 1
  claim every sample in @counted { sample >= 0 }
  claim every at, boundary in @boundaries { divides(boundary, @zones[at], @zones[at + 1]) }
  claim every lower, boundary in @boundaries {
    every upper in 0..lower { @boundaries[upper].below <= boundary.above }
  }

spec fn divides(boundary: Boundary, upper: Span, lower: Span) -> Bool {
  upper.has(boundary.above)
    and lower.has(boundary.below)
    and upper.last + 1 == boundary.cut
    and lower.first == boundary.cut
}

spec fn is_sparse(counts: Counts, choice: Choice) -> Bool {
  counts.total(choice.sum) < choice.min_grains
}

spec fn is_counted(sample: Int, samples: [Counts], choice: Choice) -> Bool {
  choice.selection.has(sample) and not is_sparse(samples[sample], choice)
}

spec fn have_same_percentages(a: Counts, b: Counts, choice: Choice) -> Bool {
  every plant: Plant {
    if choice.sum.has(plant) {
      a.of(plant) * b.total(choice.sum) == b.of(plant) * a.total(choice.sum)
    }
  }
}

// With no well-counted samples, the sparse ones make a run.
spec fn run_count(counted: [Int], samples: [Counts], choice: Choice) -> Int {
  1 + range_list(0, counted.size - 1).count(
    gap => not have_same_percentages(samples[counted[gap]], samples[counted[gap + 1]], choice)
  )
}

// Of two that are equally far from a sample, the upper one counts as the nearer.
spec fn is_nearest(nearest: Int, sample: Int, counted: [Int], core: Core) -> Bool {
  every other in counted {
    distance = (core.samples[nearest].depth - core.samples[sample].depth).abs()
    other_distance = (core.samples[other].depth - core.samples[sample].depth).abs()
    distance < other_distance or (distance == other_distance and nearest <= other)
  }
}

pub fn find_zones(core: Core, choice: Choice) -> Zoning {
  spec samples = core.counts()
  require choice.selection.last < core.samples.size
  claim never panics
  claim terminates

  // Each selected sample is in exactly one zone, and no other sample is in any.
  claim every sample: Int {
    result.zones.count(zone => zone.has(sample)) == if choice.selection.has(sample) { 1 } else { 0 }
  }

  // A boundary lies between two well-counted samples, with only sparse ones between them.
  claim every boundary in result.boundaries {
    not is_sparse(samples[boundary.above], choice)
      and not is_sparse(samples[boundary.below], choice)
      and every sample in boundary.above + 1..boundary.below { is_sparse(samples[sample], choice) }
  }

  // No boundary parts two samples with the same percentages.
  claim every boundary in result.boundaries {
    not have_same_percentages(samples[boundary.above], samples[boundary.below], choice)
  }

  // Sparse samples are never split off as a zone of their own.
  claim result.zones.size == 1 or every zone in result.zones {
    any sample in zone.first..=zone.last { not is_sparse(samples[sample], choice) }
  }

  // The samples that are clustered are just the selected ones that have enough grains.
  claim every sample: Int {
    result.counted.has(sample) == is_counted(sample, samples, choice)
  }

  claim every at in 1..result.counted.size { result.counted[at - 1] < result.counted[at] }

  // There are as many zones as were asked for, or one for each run of well-counted samples with the
  // same percentages if that's fewer.
  claim if choice.zone_count is some(asked) {
    result.zones.size == min(asked, run_count(result.counted, samples, choice))
  }

  claim result.zones.size <= max_zones

  // A sample is in the zone of the well-counted one that's nearest in centimeters.
  claim every zone in result.zones {
    every sample in zone.first..=zone.last {
      every nearest in result.counted {
        if is_nearest(nearest, sample, result.counted, core) { zone.has(nearest) }
      }
    }
  }

  profiles = profiles_of(core.counts(), choice.sum, choice.min_grains)
  counted = well_counted(profiles, choice.selection)
  changes = changes_in(profiles, counted)
  prove every gap in 0..counted.size - 1 {
    differ(profiles[counted[gap]], profiles[counted[gap + 1]])
      == not have_same_percentages(samples[counted[gap]], samples[counted[gap + 1]], choice)
  } by {
    profiles_differ_as_percentages_do(samples[counted[gap]], samples[counted[gap + 1]], choice)
  }

  proof filter_same(
    range_list(0, counted.size - 1),
    gap => differ(profiles[counted[gap]], profiles[counted[gap + 1]]),
    gap => not have_same_percentages(samples[counted[gap]], samples[counted[gap + 1]], choice),
  )
  prove changes.size + 1 == run_count(counted, samples, choice)
  points = points_of(profiles, counted)
  zoning = divide(choice.selection, core.depths(), counted, points, changes, choice.zone_count)
  proof nearest_stays_in_zone(zoning, core)
  zoning
}

// Each cut is halfway between two well-counted samples, so what's beyond it is farther away.
proof fn nearest_stays_in_zone(zoning: Zoning, core: Core) {
  spec zones = zoning.zones
  spec counted = zoning.counted

  require every zone in zones { zone.last < core.samples.size }
  require every sample in counted { zones[0].first <= sample <= zones[zones.size - 1].last }
  require every boundary in zoning.boundaries {
    counted.has(boundary.above)
      and counted.has(boundary.below)
      and is_cut_halfway(boundary, core.depths())
      and every sample in counted { not boundary.above < sample < boundary.below }
  }

  claim every zone in zones {
    every sample in zone.first..=zone.last {
      every nearest in counted {
        if is_nearest(nearest, sample, counted, core) { zone.has(nearest) }
      }
    }
  }
}

// No well-counted sample comes between the two that a boundary names, and their percentages differ.
spec fn is_at_change(boundary: Boundary, counted: [Int], changes: [Int]) -> Bool {
  any at in 1..counted.size {
    boundary.above == counted[at - 1] and boundary.below == counted[at] and changes.has(at - 1)
  }
}

// This sees only the well-counted samples, each with its point to cluster. A boundary may only be
// in one of the gaps that `changes` lists.
fn divide(
  selection: Span,
  depths: [Depth],
  counted: [Int],
  points: [List<F64>],
  changes: [Int],
  zone_count: ZoneCount?,
) -> Zoning {
  proved require selection.last < depths.size
  proved require every lower, depth in depths {
    every upper in 0..lower { depths[upper] < depth }
  }

  proved require every later, sample in counted {
    selection.has(sample) and every earlier in 0..later { counted[earlier] < sample }
  }

  proved require points.size == counted.size
    and every point in points { point.size == points[0].size }
  proved require changes.all_distinct(gap => gap)
    and every gap in changes { 0 <= gap < counted.size - 1 }
  claim never panics
  claim result.counted == counted
  claim every sample: Int {
    result.zones.count(zone => zone.has(sample)) == if selection.has(sample) { 1 } else { 0 }
  }

  claim result.zones[0].first == selection.first
    and result.zones[result.zones.size - 1].last == selection.last
  claim every boundary in result.boundaries { is_at_change(boundary, counted, changes) }
  claim every boundary in result.boundaries { is_cut_halfway(boundary, depths) }
  claim result.zones.size == 1
    or every zone in result.zones { counted.any(sample => zone.has(sample)) }
  claim if zone_count is some(asked) { result.zones.size == min(asked, changes.size + 1) }
  claim if zone_count is none { result.zones.size <= max_zones }

  merges = cluster(points)
  splits = merges_across(changes, merges)
  gaps = open_gaps(splits, zone_count else min(significant_clusters(merges), max_zones))

  if counted.is_empty() {
    return Zoning { zones: [selection], boundaries: [], counted, merges }
  }

  var zones = List<Span>(), boundaries = List<Boundary>(), first = selection.first
  for at in 1..counted.size {
    invariant zones.size == boundaries.size and selection.first <= first <= counted[at - 1]

    // The zones so far hold each sample above `first` exactly once.
    invariant every sample: Int {
      zones.count(zone => zone.has(sample)) == if selection.first <= sample < first { 1 } else { 0 }
    }

    // The zone that starts at `first` isn't closed yet, but already reaches a well-counted sample.
    invariant every index, boundary in boundaries {
      lower = zones.get(index + 1) else Span { first, last: counted[at - 1] }
      divides(boundary, zones[index], lower) and is_at_change(boundary, counted, changes)
    }

    // Each open gap makes one boundary, since none is listed twice.
    invariant boundaries.size == gaps.count(gap => gap < at - 1)

    if not gaps.has(at - 1) { continue }
    boundary = boundary_between(counted[at - 1], counted[at], depths)
    boundaries.push(boundary)
    zones.push(Span { first, last: boundary.cut - 1 })
    first = boundary.cut
  }

  prove every gap in gaps { gap < counted.size - 1 }
  zones.push(Span { first, last: selection.last })
  Zoning { zones, boundaries, counted, merges }
}

// The merges that close the given gaps, in the order that they were made.
fn merges_across(gaps: [Int], merges: [Merge]) -> List<Merge> {
  proved require gaps.all_distinct(gap => gap) and every gap in gaps { 0 <= gap < merges.size }
  proved require merges.all_distinct(merge => merge.gap)
    and every merge in merges { 0 <= merge.gap < merges.size }
  claim never panics
  claim result.size == gaps.size and result.all_distinct(merge => merge.gap)
  claim every merge in result { gaps.has(merge.gap) }

  found = merges.filter(merge => gaps.has(merge.gap))
  proof pigeonhole_in_range(merges, merge => merge.gap, 0, merges.size)
  proof pigeonhole(found, merge => merge.gap, gaps)
  prove every gap in gaps { found.map(merge => merge.gap).has(gap) } by {
    prove any merge in merges { merge.gap == gap }
    if merges.first_where(merge => merge.gap == gap) is some(closing) {
      prove any merge in found { identical(merge, closing) }
    }
  }

  proof pigeonhole(gaps, gap => gap, found.map(merge => merge.gap))
  found
}

fn well_counted(profiles: [Profile?], selection: Span) -> List<Int> {
  require selection.last < profiles.size
  claim never panics
  claim result == range_list(selection.first, selection.last + 1)
    .filter(sample => profiles[sample] is not none)
  claim every sample: Int {
    result.has(sample) == (selection.has(sample) and profiles[sample] is not none)
  }

  claim every at in 1..result.size {
    result[at - 1] < result[at]
      and every sample in result[at - 1] + 1..result[at] { profiles[sample] is none }
  }

  var counted = List<Int>()
  for sample in selection.first..=selection.last {
    if profiles[sample] is not none { counted.push(sample) }
  }

  counted
}

// The gaps where the percentages change. Gap 0 is between the first two well-counted samples.
fn changes_in(profiles: [Profile?], counted: [Int]) -> List<Int> {
  proved require every sample in counted {
    0 <= sample < profiles.size and profiles[sample] is not none
  }

  claim never panics
  claim result == range_list(0, counted.size - 1)
    .filter(gap => differ(profiles[counted[gap]], profiles[counted[gap + 1]]))
  claim result.all_distinct(gap => gap)
  claim every gap: Int {
    result.has(gap)
      == (0 <= gap < counted.size - 1
        and differ(profiles[counted[gap]], profiles[counted[gap + 1]]))
  }

  var changes = List<Int>()
  for gap in 0..counted.size - 1 {
    if differ(profiles[counted[gap]], profiles[counted[gap + 1]]) { changes.push(gap) }
  }

  changes
}

fn differ(a: Profile?, b: Profile?) -> Bool {
  require a is not none and b is not none
  claim never panics

  (some(upper), some(lower)) = (a, b) else panic("they're well counted")
  not upper.is_same_as(lower)
}

proof fn profiles_differ_as_percentages_do(a: Counts, b: Counts, choice: Choice) {
  require not is_sparse(a, choice) and not is_sparse(b, choice)
  claim differ(
    profile_of(a, choice.sum, choice.min_grains),
    profile_of(b, choice.sum, choice.min_grains),
  ) == not have_same_percentages(a, b, choice)
}

fn points_of(profiles: [Profile?], counted: [Int]) -> List<List<F64>> {
  proved require every sample in counted {
    0 <= sample < profiles.size and profiles[sample] is not none
  }

  claim never panics

  counted.map(sample => profiles[sample]?.roots() else panic("it's well counted"))
}

// The index of the zone that a sample is in, if it's selected.
pub fn Zoning.zone_of(self, sample: Int) -> Int? { @zones.find_where(zone => zone.has(sample)) }

spec fn are_alike(a: Counts, b: Counts, choice: Choice) -> Bool {
  (is_sparse(a, choice) and is_sparse(b, choice)) or every plant: Plant {
    if choice.sum.has(plant) { a.of(plant) == b.of(plant) }
  }
}

// Whatever is in the sparse samples or outside the selection, and however many grains the plants
// that are left out have, the zones come out the same.
pub proof fn only_good_counts_of_chosen_plants_matter(one: Core, other: Core, choice: Choice) {
  spec a = one.counts()
  spec b = other.counts()

  require one.depths() == other.depths() and choice.selection.last < one.samples.size
  require every at in choice.selection.first..=choice.selection.last {
    are_alike(a[at], b[at], choice)
  }

  claim find_zones(one, choice).zones == find_zones(other, choice).zones
  claim find_zones(one, choice).boundaries == find_zones(other, choice).boundaries

  (in_a, in_b) =
    (profiles_of(a, choice.sum, choice.min_grains), profiles_of(b, choice.sum, choice.min_grains))
  prove every at in choice.selection.first..=choice.selection.last {
    identical(in_a[at], in_b[at])
  } by {
    alike_samples_have_one_profile(a[at], b[at], choice)
  }

  counted = well_counted(in_a, choice.selection)
  filter_same(
    range_list(choice.selection.first, choice.selection.last + 1),
    at => in_a[at] is not none,
    at => in_b[at] is not none,
  )
  prove identical(counted, well_counted(in_b, choice.selection))
  prove identical(points_of(in_a, counted), points_of(in_b, counted))
  filter_same(
    range_list(0, counted.size - 1),
    gap => differ(in_a[counted[gap]], in_a[counted[gap + 1]]),
    gap => differ(in_b[counted[gap]], in_b[counted[gap + 1]]),
  )
  prove identical(changes_in(in_a, counted), changes_in(in_b, counted))
}

proof fn alike_samples_have_one_profile(a: Counts, b: Counts, choice: Choice) {
  require are_alike(a, b, choice)
  claim identical(
    profile_of(a, choice.sum, choice.min_grains),
    profile_of(b, choice.sum, choice.min_grains),
  )

  // Two sparse samples have no profile. Otherwise they differ only in plants that are left out.
  if not is_sparse(a, choice) or not is_sparse(b, choice) {
    left_out_plants_distort_nothing(a, b, choice.sum)
  }
}
