// The tree of clusters. Across is the scatter as a percentage of the total, and down is a place.
import ./scale { Scale }
import ./zones { Zoning }

// The tip of a cluster, whose lowest member is the well-counted sample numbered `last`.
data Branch { last: Int, x: F64, y: F64 }

pub fn tree_path(zoning: Zoning, scale: Scale) -> Text {
  var branches = List.filled_by(zoning.counted.size, at => Branch {
    last: at,
    x: 0.0,
    y: scale.middle(zoning.counted[at]),
  })

  var path = ""
  for merge in zoning.merges {
    at = branches.find_where(branch => branch.last == merge.gap) else panic("a gap closes once")
    lower = branches.remove(at + 1)
    upper = branches[at]
    x = across(zoning, merge.scatter)
    path.add("M{upper.x},{upper.y}H{x}V{lower.y}H{lower.x}")
    branches[at] = Branch { last: lower.last, x, y: ((upper.y + lower.y) / 2.0).round_to(2) }
  }

  path
}

// Where a line crosses one branch for each zone. It's none if there's only one zone.
pub fn tree_cut(zoning: Zoning) -> F64? {
  kept = zoning.merges.size - zoning.boundaries.size
  first_undone = try zoning.merges.get(kept)
  last_kept = if kept > 0 { zoning.merges[kept - 1].scatter } else { 0.0 }
  across(zoning, (last_kept + first_undone.scatter) / 2.0)
}

fn across(zoning: Zoning, scatter: F64) -> F64 {
  total = zoning.merges.last()?.scatter else 0.0
  if total > 0.0 { (100.0 * scatter / total).round_to(2) } else { 0.0 }
}
