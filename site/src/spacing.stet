// Keeps the labels along a drawing from covering one another.

// Places are worked in hundredths of a percent, which is as fine as a Scale gives them.
const length = 10_000

// Moves labels apart until each has `room`. The places are in order, and all are percentages.
pub fn spread(places: [F64], room: F64) -> List<F64> {
  spread_hundredths(places.map(hundredths), hundredths(room)).map(place => F64(place) / 100.0)
}

fn hundredths(percent: F64) -> Int {
  (100.0 * percent).round().to_int() else panic("it's a percentage")
}

fn spread_hundredths(places: [Int], room: Int) -> List<Int> {
  require room >= 0 and places.size * room <= length

  // They stay in order, apart, and within the drawing.
  claim result.size == places.size
  claim every at in 1..result.size { result[at] - result[at - 1] >= room }
  claim every place in result { room / 2 <= place <= length - room / 2 }

  // Each goes halfway between where the earlier ones would push it and where the later ones would.
  var pushed_on = places.list(), pushed_back = places.list()
  for at in 1..places.size {
    invariant every done in 1..at { pushed_on[done] - pushed_on[done - 1] >= room }

    pushed_on[at] = max(places[at], pushed_on[at - 1] + room)
  }

  for at in reverse 1..places.size {
    invariant every done in at + 1..places.size {
      pushed_back[done] - pushed_back[done - 1] >= room
    }

    pushed_back[at - 1] = min(places[at - 1], pushed_back[at] - room)
  }

  slack = length - places.size * room
  List.filled_by(places.size, at => {
    earliest = room / 2 + at * room
    (pushed_on[at] + pushed_back[at]).floor_div(2).clamp(earliest, earliest + slack)
  })
}
