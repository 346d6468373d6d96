// Every part of the page that marks sparse samples is read back, and compared with the raw counts.
import test_tabs { BoundingBox, BrowserTab, css, open_tab }
import ./invent { invent_core }
import ./plants { Group, Plant }
import ./setup { first_seed }

with test_tabs

const sampled = invent_core(first_seed).counts()
const dry_land: List<Group> = [:trees, :shrubs, :herbs]

fn grains(sample: Int, groups: [Group]) -> Int {
  Plant.all.filter(plant => groups.has(plant.group)).sum(plant => sampled[sample].of(plant))
}

fn under(least: Int, groups: [Group], first: Int, last: Int) -> List<Int> {
  List.filled_by(96, at => at).filter(at => first <= at <= last and grains(at, groups) < least)
}

// Dry land from sample 20 to 67. The minimum is just what sample 34, in the swamp, has.
const minimum = grains(34, dry_land)
const sparse = under(minimum, dry_land, 20, 67)

// The pin has the trees of the whole core, and a minimum of its own.
fn open_strict() -> BrowserTab {
  open_tab("/?setup=15_depth_111111111110000-20-67-{minimum}-0_111110000000000-0-95-60-0")
}

type Direction = down | across

// The samples whose middles are under a mark, in a drawing of those from `first` to `last`.
fn covered(
  tab: BrowserTab,
  drawing: Str,
  marks: Str,
  direction: Direction,
  first: Int,
  last: Int,
) -> List<Int> {
  (start, length) = extent(tab.bounding_box(css(drawing)), direction)
  boxes = tab.bounding_boxes(css("{drawing} {marks}")).map(box => extent(box, direction))
  List.filled_by(last - first + 1, at => first + at).filter(sample => {
    middle = start + length * (F64(sample - first) + 0.5) / F64(last - first + 1)
    boxes.any(((from, size)) => from < middle < from + size)
  })
}

fn extent(box: BoundingBox, direction: Direction) -> (F64, F64) {
  if direction == :down { (box.y, box.height) } else { (box.x, box.width) }
}

test "these tests' choice tells the minimum from one more, and from the usual 100" {
  expect under(minimum + 1, dry_land, 20, 67) != sparse
  expect under(100, dry_land, 20, 67) != sparse and under(minimum, Group.all, 20, 67) != sparse
}

test "the diagram and the grid hatch just the samples under the minimum" {
  tab = open_strict()
  expect covered(tab, ".overlay", ".sparse", :down, 20, 67) == sparse
  expect covered(tab, ".grid", ".hatched[style*=top]", :down, 20, 67) == sparse
  expect covered(tab, ".grid", ".hatched[style*=left]", :across, 20, 67) == sparse
  expect tab.is_visible("{sparse.size} samples with too few grains")
}

test "each lane is hatched by its own plants, depths and minimum" {
  tab = open_strict()
  expect covered(tab, ".present .track", ".hatched", :across, 0, 95) == sparse

  lanes: List<(Text, List<Int>)> = [
    ("All plants", under(minimum, Group.all, 20, 67)),
    ("Trees only", under(minimum, [:trees], 20, 67)),
    ("Upper two thirds", under(minimum, dry_land, 20, 51)),
    ("Lower two thirds", under(minimum, dry_land, 36, 67)),
    ("Whole core", under(minimum, dry_land, 0, 95)),
    ("Pin 1", under(60, [:trees], 0, 95)),
  ]

  for (label, expected) in lanes {
    track = "[aria-label='Lane of {label}'] .track"
    expect covered(tab, track, ".hatched", :across, 0, 95) == expected
  }
}

test "the table, the file and the sample's panel mark the same samples" {
  tab = open_strict()
  tab.type("Zones", "1")
  expect tab.texts(css(".zone-sparse")) == ["{sparse.size} hatched, of"]

  tab.click("Download samples")
  rows =
    tab.downloads()[0].text().lines()[1..].map(line => line.split(',').list().map(cell => "{cell}"))
  expect rows.filter(row => row[4] == "yes").map(row => row[0]) == sparse.map(at => "{8 * at}")

  height = tab.bounding_box(css(".probe")).height
  for sample in 32..=41 {
    tab.point_at(css(".probe"), 40.0, height * (F64(sample - 20) + 0.5) / 48.0)
    expect tab.is_visible("Sample at {8 * sample} cm")
    expect tab.is_visible("Too few to trust") == sparse.has(sample)
  }
}
