// Pairs my boundaries off with another zoning's, so that none is used twice.

// Two boundaries, by their indexes from the top, whose lines are `apart` samples apart.
pub data Pair { apart: Int, mine: Int, theirs: Int }

// The nearest go first. In a tie it's my upper boundary, and then their upper one.
spec fn goes_no_later(a: Pair, b: Pair) -> Bool {
  a.apart < b.apart
    or (a.apart == b.apart and (a.mine < b.mine or (a.mine == b.mine and a.theirs <= b.theirs)))
}

// The pair is taken, or else one that goes before it has taken one of its boundaries.
spec fn is_settled(pair: Pair, pairs: [Pair]) -> Bool {
  any taken in pairs {
    (taken.mine == pair.mine or taken.theirs == pair.theirs) and goes_no_later(taken, pair)
  }
}

pub fn pair_off(possible: [Pair]) -> List<Pair> {
  claim never panics
  claim every pair in result { possible.has(pair) }

  // No boundary is in two pairs.
  claim every a in result {
    every b in result { a == b or (a.mine != b.mine and a.theirs != b.theirs) }
  }

  claim every pair in possible { is_settled(pair, result) }

  var pairs = List<Pair>()
  in_order = possible.sorted_by(pair => (pair.apart, pair.mine, pair.theirs))
  for at, pair in in_order {
    invariant every taken in pairs { in_order[..at].has(taken) }
    invariant every done in in_order[..at] { is_settled(done, pairs) }

    if pairs.all(taken => taken.mine != pair.mine and taken.theirs != pair.theirs) {
      pairs.push(pair)
    }
  }

  pairs
}
