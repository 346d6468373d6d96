// Cores as CSV files, for tests to open.
import random

// This is the example in README.md.
pub const mere = """
  Depth,Age,Sedges,Beech,Oak,Grasses
  Group,,Marsh plants,Trees,Trees,Herbs
  0,-50,,,,
  0.5,,10,40,70,280
  10,,12,48,62,278
  20,,8,36,76,280
  38.5,,2,10,8,
  40,,10,110,70,10
  50,950,,,,
  60,,14,104,70,12
  100,2950,600,108,72,10
  120,,560,112,66,12

  """

pub const tarn = """
  Depth,Age,Oak,Yew,Hazel,Ivy,Grasses,Nettle,Sedges
  Group,,Trees,Trees,Shrubs,Shrubs,Herbs,Herbs,Marsh plants
  0,0,60,1,30,2,100,1,6
  10,,62,0,28,3,96,3,8
  20,,8,1,4,0,6,0,1
  30,,110,3,60,1,16,0,10
  40,,106,2,62,4,14,0,12
  50,1000,112,3,58,0,18,1,8
  """

// It has 40 more herbs, which have no grains.
pub fn weedy_tarn(name: Str = "Herb ") -> Text {
  with_plants(tarn, numbered(name, 40), "Herbs", [0, 0, 0, 0, 0, 0])
}

pub const swamp = """
  Depth,Age,Oak,Pine,Grasses,Sedges,Pondweed
  Group,,Trees,Trees,Herbs,Marsh plants,Water plants
  0,0,100,50,50,0,0
  10,,100,50,50,0,0
  20,,100,50,50,0,0
  30,,100,50,50,300,0
  40,,100,50,50,300,0
  50,1000,100,50,50,300,0
  """

// Adds a column for each of the names. They all have these grains, from the top down.
pub fn with_plants(file: Str, names: [Text], group: Str, grains: [Int]) -> Text {
  var lines = file.lines().map(line => "{line}")
  for name in names {
    cells: List<Text> = [name, group] + grains.map(count => "{count}")
    for at, edit line in lines { line.add(",{cells[at]}") }
  }

  lines.join("\n")
}

// Such as "Herb 1", "Herb 2" and "Herb 3".
pub fn numbered(name: Str, count: Int) -> List<Text> {
  List.filled_by(count, at => "{name}{at + 1}")
}

pub const group_names: List<Text> = ["Trees", "Shrubs", "Herbs", "Marsh plants", "Water plants"]

// The depth is in millimeters. A line that's only a date has no counts.
pub data Line { depth: Int, age: Int?, counts: List<Int>? }

// What a good file says, in the file's order.
pub data CsvFile { names: List<Text>, groups: List<Text>, lines: List<Line> }

const odd_names: List<Text> = [
  "Age", "depth", "=1+1", "'=1+1", "Oak, \"cork\"", "Two\r\nlines", "Épicéa", "ブナ", "-5", "<b>",
]

// Its depths are uneven, some samples are sparse, and the vegetation changes now and then.
pub fn random_csv(number: Int, plants: Int, samples: Int) -> CsvFile {
  var rng = random.new(number), file = CsvFile { names: [], groups: [], lines: [] }
  for at in 0..plants {
    is_odd = at < odd_names.size and rng.chance(0.4)
    file.names.push(if is_odd { odd_names[at] } else { "Plant {at}" })
    file.groups.push(group_names[rng.below(5)])
  }

  var depth = rng.below(3), age = rng.below(2000) - 999, usual = List<Int>()
  for at in 0..samples {
    if at == 0 or rng.chance(0.05) {
      usual = List.filled_by(plants, _ => 1 + rng.below(1 + rng.below(1500 / plants)))
    }

    is_dated = at == 0 or at == samples - 1 or rng.chance(0.1)
    is_dated_apart = is_dated and rng.chance(0.5)
    if is_dated { age += 1 + rng.below([1, 3000][rng.below(2)]) }
    if is_dated_apart {
      file.lines.push(Line { depth, age, counts: none })
      depth += 1 + rng.below(20)
    }

    is_sparse = rng.chance(0.2)
    counts =
      usual.map(grains => if is_sparse { rng.below(2) } else { grains + rng.below(1 + grains / 2) })
    file.lines.push(Line {
      depth,
      age: if is_dated and not is_dated_apart { age } else { none },
      counts,
    })

    depth += 1 + rng.below([3, 300][rng.below(2)])
  }

  file
}

// It has the most plants and grains, the longest names, and the deepest and oldest mud.
pub fn wide_file(samples: Int) -> Text {
  var file = random_csv(1, 60, samples)
  file.names = List.filled_by(60, at => match at % 3 {
    0 => "Ranunculus acris-type (cf. bulbosus) {100 + at}"
    1 => "Plant {at}"
    else => if at == 59 { "W".repeat(40) } else { "Caryophyllaceae undiff. {at}" }
  })

  last = file.lines.size - 1
  file.lines[last] = Line { depth: 99_999, age: 999_999, counts: [10_000] + List.filled(59, 0) }
  for edit line in file.lines[..last] { line.depth *= 3 }
  file.text()
}

pub fn CsvFile.text(self) -> Text { text_of(@rows()) }

fn CsvFile.rows(self) -> List<List<Text>> {
  var rows: List<List<Text>> = [["Depth", "Age"] + @names, ["Group", ""] + @groups]
  for line in @lines {
    counts: List<Text> = line.counts?.map(grains => "{grains}") else @names.map(_ => "")
    rows.push(
      ["{line.depth / 10}.{line.depth % 10}", line.age.map(age => "{age}") else ""] + counts
    )
  }

  rows
}

// Every cell is in quotes, with spaces around.
pub fn text_of(rows: [List<Text>]) -> Text {
  rows.map(row => row.map(cell => " \"{cell.replace("\"", "\"\"")}\" ").join(",")).join("\n")
}
