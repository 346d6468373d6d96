import ./invent { Seed, invent_core }
import ./scale { Axis }

const whole_core = Span { first: 0, last: 95 }

// Presses in the middle of one sample, and drags to another.
fn dragged(selection: Span, from: Int, to: Int) -> (Int, Int) {
  ruler = Scale(invent_core(1), :depth, whole_core)
  span = grip_at(ruler.middle(from), ruler, selection).drag_to(to, whole_core)
  (span.first, span.last)
}

const middle = Span { first: 30, last: 50 }

test "a drag over the whole core, or outside the selection, sweeps out a new one either way" {
  expect dragged(whole_core, 0, 20) == (0, 20) and dragged(whole_core, 60, 20) == (20, 60)
  expect dragged(middle, 70, 40) == (40, 70)
}

test "a drag at an end moves that end, even past the other" {
  expect dragged(middle, 30, 10) == (10, 50) and dragged(middle, 51, 40) == (30, 40)
  expect dragged(middle, 30, 60) == (50, 60)
}

test "a drag inside slides the selection, as far as the core goes" {
  expect dragged(middle, 40, 45) == (35, 55)
  expect dragged(middle, 40, 0) == (0, 20) and dragged(middle, 40, 95) == (75, 95)
}

test "every selection can be held by its middle, and by each end" (seed: Seed, axis: Axis) {
  ruler = Scale(invent_core(seed), axis, whole_core)
  for first in 0..96 {
    for last in first..96 {
      span = Span { first, last }
      if span == whole_core { continue }

      (top, bottom) = (ruler.top(first), ruler.bottom(last))
      expect grip_at((top + bottom) / 2.0, ruler, span) is :slide(held, _) and held == span
      expect grip_at(top, ruler, span) == :sweep(last)
      expect grip_at(bottom, ruler, span) == :sweep(first)

      // A handle sticks out by 4 pixels, which is under 1% of a ruler.
      expect grip_at(top - 1.0, ruler, span) == :sweep(last)
      expect grip_at(bottom + 1.0, ruler, span) == :sweep(first)
    }
  }
}
