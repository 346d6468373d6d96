// The story that invented cores tell. It's loosely that of northwest Europe since the last ice age.
import ./species { Species }

// How much pollen a plant shed, in arbitrary units, a number of years ago.
data Moment { age: F64, pollen: F64 }

// Each row lists (years ago, pollen), from today backward.
fn history(plant: Species) -> List<(Int, Int)> {
  match plant {
    :birch => [
      (0, 9), (8500, 7), (10300, 18), (10700, 52), (11500, 46), (11800, 7), (12700, 8), (13000, 36),
      (14300, 22),
    ]
    :pine => [
      (0, 16), (250, 12), (500, 2), (7600, 4), (8300, 22), (10300, 26), (10900, 14), (11800, 7),
      (14300, 6),
    ]
    :elm => [(0, 1), (5500, 2), (5800, 17), (8800, 13), (10000, 0)]
    :oak => [(0, 7), (2300, 10), (2800, 27), (7700, 25), (8500, 12), (10000, 0)]
    :alder => [(0, 6), (2300, 10), (2800, 24), (7600, 25), (8200, 0)]
    :hazel => [
      (0, 4), (2300, 8), (2800, 21), (5600, 22), (7600, 16), (8300, 40), (10100, 46), (10600, 0),
    ]
    :juniper => [(0, 0), (10400, 0), (11300, 15), (11800, 3), (12700, 4), (13100, 17), (14300, 20)]
    :heather => [(0, 15), (2200, 13), (2900, 2), (6000, 1), (11500, 1), (11900, 7), (14300, 3)]
    :grasses => [
      (0, 38), (2300, 30), (2800, 8), (5500, 6), (5900, 2), (10200, 4), (11400, 15), (11800, 38),
      (12700, 36), (13000, 20), (14300, 28),
    ]
    :mugwort => [
      (0, 3), (2400, 3), (3000, 1), (10600, 0), (11500, 3), (11800, 26), (12700, 24), (13000, 5),
      (14300, 12),
    ]
    :cereals => [(0, 13), (900, 12), (1300, 5), (2400, 4), (2900, 1), (5400, 1), (5700, 0)]
    :sedges => [(0, 6), (10500, 3), (11800, 14), (14300, 10)]
    :bulrush => [(0, 2), (10500, 2), (11800, 0)]
    :pondweed => [(0, 2), (9000, 3), (11300, 9), (11800, 2), (13200, 7), (14300, 4)]
    :water_lily => [(0, 1), (4000, 3), (9500, 4), (11300, 0)]
  }
}

pub fn pollen_shed(plant: Species, age: F64) -> F64 {
  moments = history(plant).map(((years, pollen)) => Moment { age: F64(years), pollen: F64(pollen) })
  for at in 1..moments.size {
    (later, earlier) = (moments[at - 1], moments[at])
    if age > earlier.age { continue }
    part = ((age - later.age) / (earlier.age - later.age)).clamp(0.0, 1.0)
    return later.pollen + part * (earlier.pollen - later.pollen)
  }

  moments[moments.size - 1].pollen
}
