// Clusters a sequence of points by CONISS (Grimm, 1987). Each step joins the two neighboring
// clusters that add the least scatter, which is the sum of squared distances from the mean.

// A step that closes the gap between the points `gap` and `gap + 1`. `added` is the scatter that
// it adds, and `scatter` is the total within all the clusters afterward.
pub data Merge { gap: Int, added: F64, scatter: F64 }

data Cluster { last: Int, size: F64, mean: List<F64> }

// The merges are in the order that they're made. Of equally good ones, the highest goes first.
pub fn cluster(points: [List<F64>]) -> List<Merge> {
  proved require every point in points { point.size == points[0].size }
  claim never panics

  // Each gap is closed just once.
  claim result.size == max(points.size - 1, 0)
  claim every merge in result { 0 <= merge.gap < points.size - 1 }
  claim result.all_distinct(merge => merge.gap)

  var clusters =
    List.filled_by(points.size, at => Cluster { last: at, size: 1.0, mean: points[at] })
  var merges = List<Merge>(), scatter = 0.0
  while clusters.size > 1 {
    // The clusters stay in order, so no two end at the same gap.
    invariant every lower, group in clusters {
      0 <= group.last < points.size
        and every upper in 0..lower { clusters[upper].last < group.last }
    }

    // A gap that's been closed is no longer at the end of a cluster, so it can't be closed again.
    invariant merges.all_distinct(merge => merge.gap)
    invariant every merge in merges {
      0 <= merge.gap < points.size - 1 and clusters.all(group => group.last != merge.gap)
    }

    (at, added) = cheapest_pair(clusters)
    scatter += added
    merges.push(Merge { gap: clusters[at].last, added, scatter })
    lower = clusters.remove(at + 1)
    clusters[at].absorb(lower)
  }

  merges
}

fn cheapest_pair(clusters: [Cluster]) -> (Int, F64) {
  require clusters.size > 1
  proved require every group in clusters { group.mean.size == clusters[0].mean.size }
  claim never panics
  claim 0 <= result.0 < clusters.size - 1

  var best = 0, least = F64.infinity()
  for at in 0..clusters.size - 1 {
    added = added_scatter(clusters[at], clusters[at + 1])
    if added < least { (best, least) = (at, added) }
  }

  (best, least)
}

// This is Ward's formula, which needs only the clusters' sizes and means.
fn added_scatter(a: Cluster, b: Cluster) -> F64 {
  var squares = 0.0
  for axis, value in a.mean { squares += (value - b.mean[axis]) * (value - b.mean[axis]) }
  squares * a.size * b.size / (a.size + b.size)
}

fn Cluster.absorb(edit self, lower: Cluster) {
  require @mean.size == lower.mean.size
  claim never panics
  claim @last == lower.last and @mean.size == old @mean.size

  @last = lower.last
  @size += lower.size
  for axis, value in lower.mean { @mean[axis] += (value - @mean[axis]) * lower.size / @size }
}

// The gaps that are still open when `count` clusters are left.
pub fn open_gaps(merges: [Merge], count: Int) -> List<Int> {
  require count >= 1
  claim result.size == max(min(count - 1, merges.size), 0)

  merges[(merges.size + 1 - count).clamp(0, merges.size)..].map(merge => merge.gap)
}

// How many clusters stand out from chance, by the broken stick test (Bennett, 1996). Splits are
// accepted for as long as each explains more scatter than the next longest piece of a stick that's
// broken at random. An episode that comes and goes takes two splits to cut out, and the first alone
// explains little, so a split that falls short is tried again together with the next.
pub fn significant_clusters(merges: [Merge]) -> Int {
  claim result >= 1

  splits = merges.reversed()
  var accepted = 0
  loop {
    if beats_chance(splits, accepted, accepted + 1) {
      accepted += 1
    } else if beats_chance(splits, accepted, accepted + 2) {
      accepted += 2
    } else {
      return accepted + 1
    }
  }
}

// The very last split is never accepted, since it would leave every point by itself.
fn beats_chance(splits: [Merge], from: Int, to: Int) -> Bool {
  if to >= splits.size { return false }
  var by_chance = 0.0
  for at in from..to {
    by_chance += splits[0].scatter * stick_piece(at + 1, splits.size)
  }

  splits[from..to].sum(split => split.added) > by_chance
}

// The expected length of the piece that's `rank`th longest, when a stick of length 1 is broken.
fn stick_piece(rank: Int, pieces: Int) -> F64 {
  var length = 0.0
  for longer in rank..=pieces { length += 1.0 / F64(longer) }
  length / F64(pieces)
}
