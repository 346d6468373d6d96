import ./made_up { core_of }

// Presses in the middle of one sample, and drags to another.
fn dragged(selection: Span, from: Int, to: Int) -> (Int, Int) {
  ruler = Scale(core_of(""), :depth, whole_core)
  span = grip_at(ruler.middle(from), ruler, selection).drag_to(to)
  (span.first, span.last)
}

const middle = Span { first: 30, last: 50 }

test "a drag over the whole core, or outside the selection, sweeps out a new one either way" {
  expect dragged(whole_core, 0, 20) == (0, 20) and dragged(whole_core, 60, 20) == (20, 60)
  expect dragged(middle, 70, 40) == (40, 70)
}

test "a drag at an end moves that end, even past the other" {
  expect dragged(middle, 30, 10) == (10, 50) and dragged(middle, 51, 40) == (30, 40)
  expect dragged(middle, 30, 60) == (50, 60)
}

test "a drag inside slides the selection, as far as the core goes" {
  expect dragged(middle, 40, 45) == (35, 55)
  expect dragged(middle, 40, 0) == (0, 20) and dragged(middle, 40, 95) == (75, 95)
}
