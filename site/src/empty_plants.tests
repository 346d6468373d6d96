// Adding a plant with no grains to a core changes no zone and no score.
import random
import ./choice { Choice }
import ./core { Span }
import ./core_reader { read_core }
import ./helpers/csv_files { CsvFile, group_names, random_csv }
import ./plants { PollenSum }
import ./support { Support, supports_for }
import ./trials { run_trials }
import ./zones { find_zones }

// The plants go by name, since adding one moves the others.
data Wish { names: List<Text>, selection: Span, zone_count: Int }

// The first wish is the present choice, and the rest are pins.
fn findings(file: CsvFile, wishes: [Wish]) -> (List<Span>, List<Support>) {
  core = read_core("", file.text()) catch refusal { panic("{refusal.sentence()}") }
  choices = wishes.map(wish => Choice {
    sum: PollenSum.of(core.flora.plants().filter(it => wish.names.has(core.flora.taxa[it].label))),
    selection: wish.selection,
    zone_count: wish.zone_count,
  })

  zoning = find_zones(core, choices[0])
  (zoning.zones, supports_for(zoning, run_trials(core, choices[0], choices[1..])))
}

test "empty plants change no zone or score, in any group, and whichever choices have them" (
  number: u16,
) {
  // With so few plants, groups are often missing, and pins often repeat another choice.
  var rng = random.new(number)
  file = random_csv(number, 1 + rng.below(5), 20)
  selection = Span { first: rng.below(2), last: 19 }
  zone_count = 2 + rng.below(4)
  wishes = List.filled_by(1 + rng.below(4), _ => Wish {
    names: file.names.filter(_ => rng.chance(0.8)),
    selection,
    zone_count,
  })

  var padded = copy file, padded_wishes = copy wishes
  for added in 0..=rng.below(3) {
    column = rng.below(padded.names.size + 1)
    padded.names.insert(column, "Empty {added}")
    padded.groups.insert(column, group_names[rng.below(5)])
    for edit line in padded.lines {
      if edit line.counts is some(counts) { counts.insert(column, 0) }
    }

    for edit wish in padded_wishes {
      if rng.chance(0.5) { wish.names.push("Empty {added}") }
    }
  }

  expect findings(padded, padded_wishes) == findings(file, wishes)
}
