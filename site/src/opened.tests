// The three rules, read back from the page for an opened core, and compared with its file.
import test_tabs { BrowserTab, css, open_tab, role }
import ./core { Span }
import ./helpers/csv_files { group_names, mere, random_csv, wide_file }
import ./helpers/links { choice_of, link_to }
import ./helpers/measure { Direction, Drawing }
import ./helpers/tabs { downloaded_rows, open_core, open_file }

with test_tabs

const uneven = random_csv(7, 20, 30)
const samples = uneven.lines.filter(line => line.counts is not none)
const minimum = 300

// The file's columns, in the order that the page has them.
const columns = group_names.flat_map(
  group => List.filled_by(20, at => at).filter(at => uneven.groups[at] == group)
)

const chosen = columns.filter(column => uneven.groups[column] != "Herbs")

// The herbs are left out, and so are the top two samples.
const selection = Span { first: 2, last: 29 }
const selected = selection.samples()

fn grains(sample: Int, column: Int) -> Int {
  samples[sample].counts?.get(column) else panic("it's a sample")
}

fn total(sample: Int) -> Int { chosen.sum(column => grains(sample, column)) }

fn percent(sample: Int, column: Int) -> Text {
  tenths = (1000.0 * F64(grains(sample, column)) / F64(total(sample))).round()
  (tenths / 10.0).to_fixed(1)
}

fn open_selection() -> BrowserTab {
  tab = open_core(uneven.text(), address: link_to(choice_of(min_grains: minimum, zones: 8)))
  tab.click("Herbs")
  tab.type("Top depth", "2")
  tab
}

// In millimeters.
fn top_of(sample: Int) -> F64 {
  if sample == 0 { return 2.0 * F64(samples[0].depth) - top_of(1) }
  if sample == 30 { return 2.0 * F64(samples[29].depth) - top_of(29) }
  F64(samples[sample - 1].depth + samples[sample].depth) / 2.0
}

fn drawing(tab: BrowserTab, selector: Str, direction: Direction) -> Drawing {
  Drawing(tab, selector, direction, selection, edges: List.filled_by(31, top_of))
}

// The longest runs that `is_together` allows.
fn runs_of(members: [Int], is_together: fn(Int, Int) -> Bool) -> List<Span> {
  var runs = List<Span>()
  for sample in members {
    if runs.last()?.last == sample - 1 and is_together(sample - 1, sample) {
      runs[runs.size - 1].last = sample
    } else {
      runs.push(Span { first: sample, last: sample })
    }
  }

  runs
}

test "every selected sample is in one zone, which is drawn at its true depths everywhere" {
  tab = open_selection()
  rows = downloaded_rows(tab)
  expect rows.map(row => row[0].to_float())
    == selected.map(at => some(F64(samples[at].depth) / 10.0))
  zones = runs_of(selected, (upper, lower) => rows[upper - 2][2] == rows[lower - 2][2])
  expect zones.map(zone => rows[zone.first - 2][2]).join("") == "ABCDEFGH"
  expect tab.texts(css(".zone-size"))
    == zones.map(zone => zone.size().with_noun("sample", "samples"))

  drawing(tab, ".zones .plot", :down).expect_spans(".zone", zones)
  drawing(tab, ".letters", :down).expect_spans("span", zones)
  drawing(tab, ".present .track", :across).expect_spans(".stretch", zones)
}

test "the samples under the minimum are marked everywhere, and no zone has only those" {
  tab = open_selection()
  sparse = selected.filter(sample => total(sample) < minimum)
  expect sparse.size >= 4 and tab.is_visible("{sparse.size} samples with too few grains")
  runs = runs_of(sparse, (_, _) => true)
  drawing(tab, ".overlay", :down).expect_spans(".sparse", runs)
  drawing(tab, ".grid", :down).expect_spans(".hatched[style*=top]", runs)
  drawing(tab, ".grid", :across).expect_spans(".hatched[style*=left]", runs)
  drawing(tab, ".present .track", :across).expect_spans(".hatched", runs)

  rows = downloaded_rows(tab)
  expect selected.filter(sample => rows[sample - 2][4] == "yes") == sparse
  expect rows.all(row => rows.any(other => other[2] == row[2] and other[4] == "no"))
}

test "every percentage comes from the file's counts of the chosen plants" {
  set_time_limit(2m)
  tab = open_selection()
  rows = downloaded_rows(tab)
  for _ in selected { tab.press_in("Sample to inspect", "up") }
  for sample in selected {
    expect rows[sample - 2][5..]
      == chosen.flat_map(column => ["{grains(sample, column)}", percent(sample, column)])
    expect tab.texts(css(".tally .grains")) == columns.map(column => "{grains(sample, column)}")
    expect tab.texts(css(".tally li:not(.left-out) b"))
      == chosen.map(column => "{percent(sample, column)}%")
    expect tab.is_visible("Too few to trust") == (total(sample) < minimum)
    tab.press("down")
  }

  for plant, column in columns {
    if not chosen.has(column) { continue }
    path = tab.attribute(css(".plant-{plant} path"), "d") else panic("it's drawn")
    for sample in selected {
      across = (100.0 * F64(grains(sample, column)) / F64(total(sample))).round_to(2)
      down = 100.0 * (F64(samples[sample].depth) - top_of(2)) / (top_of(30) - top_of(2))
      expect path.contains("L{across},{down.round_to(2)}L") == (total(sample) >= minimum)
    }
  }
}

test "the largest core can be brushed and zoned, and a larger one is refused" {
  set_time_limit(3m)
  tab = open_tab("/")
  tab.resize(each(390, 1440), 900)
  open_file(tab, wide_file(300))
  expect tab.count(css(".plant")) == 60 and tab.value("Bottom depth") == "299"
  expect not tab.overflows_horizontally(css("html"))

  tab.point_at(css(".by-depth"), 20.0, 50.0)
  tab.pointer_down()
  tab.point_at(css(".by-depth"), 20.0, 150.0)
  tab.pointer_up()
  tab.click(css(".plant-59 button"))
  tab.type("Zones", "5")
  expect tab.is_enabled("All depths") and tab.count(css(".zone")) == 5
  expect tab.count(css(".plant.left-out")) == 1

  open_file(tab, random_csv(1, 60, 301).text())
  expect tab.has_text(role(:alert), "more than 300 samples")
  open_file(tab, random_csv(1, 61, 300).text())
  expect tab.has_text(role(:alert), "more than 60 plants") and tab.count(css(".zone")) == 5
}

test "no run of clicks, keys and reloads breaks the page with a core open" {
  set_time_limit(3m)
  tab = open_core(mere)
  open_file(tab, each(uneven.text(), "Depth,Age,Reed\nGroup,,Marsh plants\n0,0,0\n0.1,1,10"))
  tab.run_random_steps(50)
}
