// Small cores for tests, which are written with a letter for each sample.
import ./choice { Choice, ZoneCount }
import ./core { Span }
import ./counts { Counts }

// `o` is oak wood, `p` is pine wood, `g` is grassland, and `s` is oak wood around a sedge swamp.
// A dot is a sparse sample, whose few grains are unlike any other's.
pub fn samples_of(letters: Str) -> List<Counts> {
  letters.bytes.map(letter => match letter {
    'o' => Counts([(:oak, 150), (:hazel, 50)])
    'p' => Counts([(:pine, 150), (:hazel, 50)])
    'g' => Counts([(:grasses, 180), (:oak, 20)])
    's' => Counts([(:oak, 150), (:hazel, 50), (:sedges, 800)])
    else => Counts([(:heather, 9)])
  })
}

pub fn all_of(letters: Str, zone_count: ZoneCount? = none) -> Choice {
  Choice { selection: Span { first: 0, last: letters.size - 1 }, zone_count }
}
