// Every part of the page that marks sparse samples is read back, and compared with the raw counts.
import test_tabs { BrowserTab, css, open_tab }
import ./core { Span }
import ./helpers/links { choice_of, dry_land, link_to, trees }
import ./helpers/measure { Drawing }
import ./helpers/tabs { downloaded_rows, in_lane }
import ./invent { invent_core }
import ./setup { first_seed }
import ./species { Species }

with test_tabs

const sampled = invent_core(first_seed).counts()

fn grains(sample: Int, plants: [Species]) -> Int {
  plants.sum(plant => sampled[sample].of(plant.plant()))
}

fn under(least: Int, plants: [Species], first: Int, last: Int) -> List<Int> {
  List.filled_by(96, at => at).filter(at => first <= at <= last and grains(at, plants) < least)
}

// The sum is dry land, and the minimum is just what sample 34, in the swamp, has.
const selection = Span { first: 20, last: 67 }
const minimum = grains(34, dry_land)
const sparse = under(minimum, dry_land, 20, 67)

// The pin has the trees of the whole core, and a minimum of its own.
fn open_strict() -> BrowserTab {
  choice = choice_of(plants: dry_land, first: 20, last: 67, min_grains: minimum)
  open_tab(link_to(choice, pins: [choice_of(plants: trees, min_grains: 60)]))
}

test "these tests' choice tells the minimum from one more, and from the usual 100" {
  expect under(minimum + 1, dry_land, 20, 67) != sparse
  expect under(100, dry_land, 20, 67) != sparse and under(minimum, Species.all, 20, 67) != sparse
}

test "the diagram and the grid hatch just the samples under the minimum" {
  tab = open_strict()
  expect Drawing(tab, ".overlay", :down, selection).covered_by(".sparse") == sparse
  expect Drawing(tab, ".grid", :down, selection).covered_by(".hatched[style*=top]") == sparse
  expect Drawing(tab, ".grid", :across, selection).covered_by(".hatched[style*=left]") == sparse
  expect tab.is_visible("{sparse.size} samples with too few grains")
}

test "each lane is hatched by its own plants, depths and minimum, as far as the selection goes" {
  tab = open_strict()
  expect Drawing(tab, ".present .track", :across, selection).covered_by(".hatched") == sparse

  lanes: List<(Text, List<Int>)> = [
    ("All plants", under(minimum, Species.all, 20, 67)),
    ("Trees only", under(minimum, trees, 20, 67)),
    ("Upper two thirds", under(minimum, dry_land, 20, 51)),
    ("Lower two thirds", under(minimum, dry_land, 36, 67)),
    ("Whole core", under(minimum, dry_land, 20, 67)),
    ("Pin 1", under(60, trees, 20, 67)),
  ]

  for (label, expected) in lanes {
    track = in_lane(label, ".track")
    expect Drawing(tab, track, :across, selection).covered_by(".hatched") == expected
  }
}

test "the table, the file and the sample's panel mark the same samples" {
  tab = open_strict()
  tab.type("Zones", "1")
  expect tab.texts(css(".zone-sparse")) == ["{sparse.size} hatched, of"]

  rows = downloaded_rows(tab)
  expect rows.filter(row => row[4] == "yes").map(row => row[0]) == sparse.map(at => "{8 * at}")

  height = tab.bounding_box(css(".probe")).height
  for sample in 32..=41 {
    tab.point_at(css(".probe"), 40.0, height * (F64(sample - 20) + 0.5) / 48.0)
    expect tab.is_visible("Sample at {8 * sample} cm")
    expect tab.is_visible("Too few to trust") == sparse.has(sample)
  }
}
