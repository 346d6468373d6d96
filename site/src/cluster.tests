fn on_a_line(places: [F64]) -> List<List<F64>> { places.map(place => [place]) }

test "only neighbors are joined, however alike the others are" {
  merges = cluster(on_a_line([0.0, 10.0, 12.0, 0.0]))
  expect merges.map(merge => merge.gap) == [1, 0, 2]
  expect merges[0].added == 2.0 and merges[2].scatter.is_near(123.0, 1e-9)
  expect open_gaps(merges, 1) == [] and open_gaps(merges, 2) == [2]
  expect open_gaps(merges, 9) == [1, 0, 2]
}

test "no points, or one, give no merges" {
  expect cluster([]) == [] and cluster([[1.0]]) == []
  expect significant_clusters([]) == 1
}

test "the broken stick finds three plain steps, and none in a flat line" {
  steps = on_a_line([0.0, 0.1, 0.0, 0.1, 9.0, 9.1, 9.0, 9.1, 1.0, 1.1, 1.0, 1.1, 1.0, 1.1])
  expect significant_clusters(cluster(steps)) == 3
  expect significant_clusters(cluster(on_a_line([2.0, 2.0, 2.0, 2.0]))) == 1
  expect significant_clusters(cluster(on_a_line([0.0, 1.0]))) == 1
  expect stick_piece(1, 3).is_near(11.0 / 18.0, 1e-12)
}

// The scatter within clusters, worked out from its definition. A cluster ends at each open gap.
fn plain_scatter(points: [List<F64>], open: [Int]) -> F64 {
  var total = 0.0, start = 0
  for end in 1..=points.size {
    if end < points.size and not open.has(end - 1) { continue }
    members = points[start..end]
    for axis in 0..2 {
      mean = members.sum(point => point[axis]) / F64(members.size)
      total += members.sum(point => (point[axis] - mean).powi(2))
    }

    start = end
  }

  total
}

test "each step closes the gap that leaves the least scatter" (pairs: List<(u8, u8)>) {
  points: List<List<F64>> = pairs[..min(pairs.size, 20)].map(((x, y)) => [F64(x), F64(y)])
  var open = List.filled_by(max(points.size - 1, 0), gap => gap)
  for merge in cluster(points) {
    least = open.map(gap => plain_scatter(points, open.filter(other => other != gap))).min()
    expect open.has(merge.gap)
    open.retain(gap => gap != merge.gap)
    expect merge.scatter.is_near(plain_scatter(points, open), 1e-6)
    expect merge.scatter.is_near(least else panic("a gap was open"), 1e-6)
  }

  expect open.is_empty()
}
