import ./core_writer { write_core }
import ./helpers/csv_files { group_names, mere, random_csv, text_of }
import ./invent { Seed, invent_core }

type PlantCount = Int where 1 <= it <= 60
type SampleCount = Int where 2 <= it <= 40

// What a file has to carry, which leaves out the colors and the Latin names.
fn contents(core: Core) -> (List<(Text, Group)>, List<Dating>, List<Sample>) {
  (core.flora.taxa.map(taxon => (taxon.label, taxon.group)), core.ages.datings, core.samples)
}

fn refusal_of(file: [u8]) -> Text {
  _ = read_core("", file) catch e { return e.sentence() }
  "It was taken."
}

test "every name, group, depth, date and count is taken as the file has it" (
  number: u16,
  plants: PlantCount,
  samples: SampleCount,
) {
  file = random_csv(number, plants, samples)
  core = read_core("", file.text())

  var order = List<Int>()
  for group in group_names {
    for at in 0..plants {
      if file.groups[at] == group { order.push(at) }
    }
  }

  expect core.flora.taxa.map(taxon => (taxon.label, "{taxon.group.label}"))
    == order.map(at => (file.names[at], file.groups[at]))
  expect core.ages.datings
    == file.lines.filter_map(line => some(Dating { depth: line.depth, age: try line.age }))
  lines = file.lines.filter(line => line.counts is not none)
  expect core.depths() == lines.map(line => line.depth)
  for at, line in lines {
    expect core.flora.plants().map(plant => core.samples[at].counts.of(plant))
      == line.counts.map(counts => order.map(column => counts[column]))
  }

  expect read_core("", write_core(core)) == core
}

test "an invented core opens as it was saved" (seed: Seed) {
  core = invent_core(seed)
  expect contents(read_core("", write_core(core))) == contents(core)
}

type Piece = Int where 0 <= it < 9
type Pieces = List<Piece> where it.size <= 8

test "a name with any of CSV's special characters is taken exactly, and saved exactly" (
  pieces: Pieces,
) {
  inside = pieces.map(at => ["\"", ",", " ", "\r", "\n", "\t", "'", "=", "a"][at]).join("")
  name = "{"{inside}z{inside}".trim()}"
  core = read_core("", mere.replace("Oak", "\"{name.replace("\"", "\"\"")}\""))
  expect core.flora.taxa[1].label == name and read_core("", write_core(core)) == core
}

test "a mark, spaces, empty rows, line ends and the case of headings make no difference" {
  variant = each(
    "\u{feff}{mere.replace("Trees", " trees ").replace("\n", "\r\n")},,,,,",
    "\u{feff}\"DEPTH\",age{mere[9..].replace("Group", "gROUP")}",
    ",,\n\n{mere.replace("\n", "\n \t, \n")}",
    mere.replace(",", " , ").replace("Oak", "\" Oak\u{a0}\""),
    mere.replace("\n", "\r"),
    mere.replace("0.5", ".5").replace("\n40,", "\n40.0,").replace("8,\n", "8,0\n"),
  )
  expect read_core("", variant) == read_core("", mere)
}

test "a row with only a depth is a sample with no grains, and so is a dated row of zeros" {
  core = read_core("", "Depth,Age,Oak\nGroup,,Trees\n0,-999,\n1,,\n2,5,0\n9999.9,999999,10000")
  expect core.depths() == [10, 20, 99_999] and core.ages.datings.size == 3
  expect core.counts().map(counts => counts.of(0)) == [0, 0, 10_000]
  expect read_core("", write_core(core)) == core
}

test "a refusal says what's wrong, and where" {
  (good, bad, sentence) = each(
    (
      ",62,",
      ",62.5,",
      "On line 5, in column Oak, “62.5” isn't a whole number of grains from 0 to 10000.",
    ),
    (
      ",62,",
      ",-62,",
      "On line 5, in column Oak, “-62” isn't a whole number of grains from 0 to 10000.",
    ),
    ("\n40,", "\n38.5,", "On line 8, in column Depth, 38.5 isn't deeper than the 38.5 before it."),
    ("\n60,", "\n50,", "On line 10, in column Depth, 50 isn't deeper than the 50 before it."),
    ("2950", "950", "On line 11, in column Age, 950 isn't older than the 950 before it."),
    (
      "Herbs",
      "Ferns",
      "On line 2, in column Grasses, “Ferns” isn't one of the groups: {group_names.join(", ")}.",
    ),
    ("Oak", "beech", "On line 1, in column 5, “beech” is the same name as “Beech”."),
    (
      "Beech,Oak",
      "Épi,e\u{301}PI",
      "On line 1, in column 5, “e\u{301}PI” is the same name as “Épi”.",
    ),
    ("76,280", "76", "On line 6, the row has 5 cells, where the first has 6."),
    ("76,280", "76,280,", "On line 6, the row has 7 cells, where the first has 6."),
    ("600,", "9811,", "On line 11, the sample has 10,001 grains, which is more than 10,000."),
    ("Oak", "", "On line 1, in column 5, an empty cell isn't a name of 1 to 40 characters."),
    ("Age", "Years", "On line 1, in column 2, “Years” should be “Age”."),
    ("Group,", "0,", "On line 2, in column Depth, “0” should be “Group”."),
    ("Group,", "Group,BP", "On line 2, in column Age, the row of groups needs an empty cell."),
  )
  expect refusal_of(mere.replace(good, bad)) == sentence
}

test "a file with too little in it is refused" {
  lines = mere.lines()
  expect refusal_of(" ,\n") == "The file is empty."
  expect refusal_of("Depth") == "On line 1, in column 2, the heading “Age” is missing."
  expect refusal_of("Depth,Age") == "On line 1, no plants are named."
  expect refusal_of(lines[0]) == "The file has no row of groups."
  expect refusal_of((lines[..4] + lines[8..9]).join("\n"))
    .starts_with("The file has too few samples")
  expect refusal_of((lines[..2] + lines[3..8] + lines[9..]).join("\n"))
    .starts_with("The file has too few dates")
}

test "a number that isn't plain, or is out of range, is refused in any column" {
  bad = each(
    "x",
    "1e2",
    "+1",
    "1.",
    "1.25",
    "1 0",
    "1,0",
    "0x1",
    "٣",
    "-",
    "-1000",
    "1000000",
    "9".repeat(30),
  )
  (at, column) = each((0, "Depth"), (1, "Age"), (5, "Grasses"))
  var rows = csv.rows(mere, ',')
  rows[2][at] = bad
  expect refusal_of(text_of(rows)).starts_with("On line 3, in column {column}, “{bad}” isn't")
}

test "lines are counted as an editor counts them, and the first bad one is named" {
  file = "\n" + mere.replace("Oak", "\"Cork\noak\"").replace(",62,", ",x,").replace("2950", "\"")
  expect refusal_of(file).starts_with("On line 7, in column Cork\noak, “x”")
}

test "broken quotes and other encodings are refused" {
  bad = each("6\"2", "\"62", "\"6\"2", "6\r2")
  expect refusal_of(mere.replace(",62,", ",{bad},")).starts_with("On line 5, in column Oak, ")
  expect refusal_of("Depth,Age,\"a,b\",c\"d").starts_with("On line 1, in column 4, ")
  expect refusal_of(concat(["\nDepth,Age,", [u8(0xc9)], "pi"]))
    == "On line 2, the text isn't UTF-8."
}

test "the limits on plants, samples and names are exact" {
  expect read_core("", random_csv(1, 60, 300).text()).samples.size == 300
  expect refusal_of(random_csv(1, 61, 2).text())
    == "On line 1, in column 63, there are more than 60 plants."
  too_long = random_csv(1, 1, 301).text()
  expect refusal_of(too_long) == "On line {too_long.lines().size}, there are more than 300 samples."

  letter = each("x", "é", "e\u{301}", "🌳")
  expect read_core("", mere.replace("Oak", letter.repeat(40))).flora.taxa[1].label
    == letter.repeat(40)
  expect refusal_of(mere.replace("Oak", letter.repeat(41))).ends_with("1 to 40 characters.")
}

test "a group's plants have different shades, the first of them its own color" {
  group = each(Group.all)
  shades = List.filled_by(60, number => "{group.shade(number)}")
  expect shades[0] == group.color and Set.of(shades).size == 60
}
