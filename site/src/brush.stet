// What a drag along a ruler does to the selection.
import ./core { Span }
import ./scale { Scale }

// A press this close to an end of the selection takes hold of it, in percent of the ruler.
const handle_reach = 1.6

// A sweep selects from its anchor to the pointer, and a slide moves a span by the sample it's held
// at.
pub type Grip = sweep(anchor: Int) | slide(span: Span, held: Int)

// While the whole core is selected there's nothing to move, so any press starts a new selection.
pub fn grip_at(place: F64, ruler: Scale, selection: Span) -> Grip {
  sample = ruler.sample_at(place)
  if selection == ruler.selection { return :sweep(sample) }

  from_top = (place - ruler.top(selection.first)).abs()
  from_bottom = (place - ruler.bottom(selection.last)).abs()

  // However short the selection is, its ends leave the middle third to slide it by.
  is_in_middle = max(from_top, from_bottom) < ruler.extent(selection) * 2.0 / 3.0
  if min(from_top, from_bottom) <= handle_reach and not is_in_middle {
    return :sweep(if from_top < from_bottom { selection.last } else { selection.first })
  }

  if selection.has(sample) { :slide(selection, sample) } else { :sweep(sample) }
}

pub fn Grip.drag_to(self, sample: Int, whole_core: Span) -> Span {
  match self {
    :sweep(anchor) => Span { first: min(anchor, sample), last: max(anchor, sample) }
    :slide(span, held) => slid(span, sample - held, whole_core)
  }
}

// A span that's pushed against an end of the core stops there, and keeps its size.
fn slid(span: Span, distance: Int, whole_core: Span) -> Span {
  require span.last <= whole_core.last
  claim result.size() == span.size() and result.last <= whole_core.last

  shift = distance.clamp(-span.first, whole_core.last - span.last)
  Span { first: span.first + shift, last: span.last + shift }
}
