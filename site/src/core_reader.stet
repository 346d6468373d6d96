// Reads a core from the CSV file that README.md describes. The rows are checked from the top down,
// and the cells from the left, so a refusal is about the first that's bad.
import csv
import unicode
import ./ages { Age, AgeModel, Dating }
import ./core { Core, Sample, max_samples }
import ./counts { Counts }
import ./depth { Depth, read_depth, write_depth }
import ./plants { Flora, Group, Plant, Taxon, max_plants }

const max_name_length = 40
const max_grains = 10_000

// A column is known by its heading, or by its number if the heading is what's wrong.
pub data Refusal { line: Int? = none, column: Text? = none, reason: Text }

pub fn Refusal.sentence(self) -> Text {
  line = @line else return "The file {@reason}."
  column = @column else return "On line {line}, {@reason}."
  "On line {line}, in column {column}, {@reason}."
}

// Its cells are trimmed, and not all of them are empty.
data Row { line: Int, cells: List<Text> }

fn Row.refusal(self, column: Str?, reason: Str) -> Refusal {
  Refusal { line: @line, column: column.map(name => "{name}"), reason }
}

// Where a plant is in each row.
data Column { at: Int, name: Text, group: Group }

pub fn read_core(name: Str, file: [u8]) -> Core fails Refusal {
  text = file.utf8() else fail Refusal {
    line: file.split('\n').list().find_where(line => line.utf8() is none).map(at => at + 1),
    reason: "the text isn't UTF-8",
  }

  strict = csv.repair(text.strip_prefix("\u{feff}") else text, ',', csv.Leniency {
    trim_around_quotes: true,
  })

  var reader = csv.reader(strict, ',')
  headings = next_row(edit reader, strict, []) else fail Refusal { reason: "is empty" }
  check_headings(headings)
  groups = next_row(edit reader, strict, headings.cells)
    else fail Refusal { reason: "has no row of groups" }
  columns = read_columns(groups, headings.cells)

  // The sort is stable, so each group's plants stay in the file's order.
  plants = columns.sorted_by(column => Int(column.group))
  var samples = List<Sample>(), datings = List<Dating>(), above: Depth? = none
  while next_row(edit reader, strict, headings.cells) is some(row) {
    depth = depth_in(row, above)
    above = depth
    age = age_in(row, datings.last()?.age)
    if age is some(years) { datings.push(Dating { depth, age: years }) }
    if age is not none and row.cells[2..].all(cell => cell.is_empty()) { continue }

    if samples.size == max_samples {
      fail row.refusal(none, "there are more than {max_samples} samples")
    }

    check_counts(row, columns)
    samples.push(Sample { depth, counts: counts_in(row, plants) })
  }

  if samples.size < 2 {
    fail Refusal { reason: "has too few samples, since a core needs at least 2" }
  }

  if datings.size < 2 {
    fail Refusal { reason: "has too few dates, since at least 2 rows need an age" }
  }

  ages = AgeModel.of(datings) else panic("the dates have been checked")
  Core.of(name, flora_of(plants), ages, samples) else panic("the samples have been checked")
}

// The next row that isn't empty. There are no `headings` until the first has been read.
fn next_row(edit reader: csv.Reader, text: Str, headings: [Text]) -> Row? {
  loop {
    has_row = reader.next() catch e {
      column = broken_cell(text, e.line).map(at => headings.get(at) else "{at + 1}")
      fail Refusal { line: e.line, column, reason: e.kind.message().text() }
    }

    if not has_row { return none }
    row = Row { line: reader.line, cells: reader.row.map(cell => "{unicode.trim(cell)}") }
    if row.cells.all(cell => cell.is_empty()) { continue }
    if headings.is_empty() or row.cells.size == headings.size { return row }
    cells = row.cells.size.with_noun("cell", "cells")
    fail row.refusal(none, "the row has {cells}, where the first has {headings.size}")
  }
}

// The CSV reader only says which line is broken. A cell ends at the first comma where it parses.
fn broken_cell(text: Str, line: Int) -> Int? {
  var cell = "", at = 0
  for part in (try text.lines().get(line - 1)).split(',') {
    cell.add(part)
    _ = csv.rows(cell, ',') catch e {
      if e.kind != :unclosed_quote { return at }
      cell.add(",")
      continue
    }

    (cell, at) = ("", at + 1)
  }

  if cell.is_empty() { none } else { at }
}

// A cell as a message shows it. One from the wrong kind of file could fill the page.
fn quoted(cell: Str) -> Text {
  if cell.is_empty() { return "an empty cell" }
  if cell.size > 60 { "“{cell.first_bytes(50)}…”" } else { "“{cell}”" }
}

fn check_headings(row: Row) {
  for at, heading in ["Depth", "Age"] {
    cell = row.cells.get(at) else fail row.refusal("{at + 1}", "the heading “{heading}” is missing")
    if not cell.equals_no_case_ascii(heading) {
      fail row.refusal("{at + 1}", "{quoted(cell)} should be “{heading}”")
    }
  }

  names = row.cells[2..]
  if names.is_empty() { fail row.refusal(none, "no plants are named") }
  var taken = Map<Text, Text>()
  for at, name in names {
    column = "{at + 3}"
    if at == max_plants {
      fail row.refusal(column, "there are more than {max_plants} plants")
    }

    // An accented letter is one character, however it was typed.
    if not 1 <= unicode.nfc(name).char_count() <= max_name_length {
      fail row.refusal(column, "{quoted(name)} isn't a name of 1 to {max_name_length} characters")
    }

    if taken.get(unicode.name_key(name)) is some(earlier) {
      fail row.refusal(column, "“{name}” is the same name as “{earlier}”")
    }

    taken[unicode.name_key(name)] = name
  }
}

fn read_columns(row: Row, headings: [Text]) -> List<Column> {
  if not row.cells[0].equals_no_case_ascii("Group") {
    fail row.refusal("Depth", "{quoted(row.cells[0])} should be “Group”")
  }

  if not row.cells[1].is_empty() {
    fail row.refusal("Age", "the row of groups needs an empty cell")
  }

  var columns = List<Column>()
  for at in 2..headings.size {
    group = Group.all.first_where(group => row.cells[at].equals_no_case_ascii(group.label)) else {
      labels = Group.all.map(group => "{group.label}").join(", ")
      fail row.refusal(headings[at], "{quoted(row.cells[at])} isn't one of the groups: {labels}")
    }

    columns.push(Column { at, name: headings[at], group })
  }

  columns
}

fn flora_of(plants: [Column]) -> Flora {
  taxa = List.filled_by(plants.size, plant => {
    Column { name, group, .. } = plants[plant]
    Taxon { label: name, group, color: group.shade(plants[..plant].count(it => it.group == group)) }
  })

  Flora.of(taxa) else panic("the plants have been checked and sorted")
}

fn depth_in(row: Row, above: Depth?) -> Depth {
  depth = read_depth(row.cells[0]) else fail row.refusal(
    "Depth",
    "{quoted(row.cells[0])} isn't a depth from 0 to 9999.9 with one decimal at most",
  )
  if above is some(last) and depth <= last {
    fail row.refusal(
      "Depth",
      "{write_depth(depth)} isn't deeper than the {write_depth(last)} before it",
    )
  }

  depth
}

fn age_in(row: Row, above: Age?) -> Age? {
  cell = row.cells[1]
  if cell.is_empty() { return none }
  age = read_age(cell)
    else fail row.refusal("Age", "{quoted(cell)} isn't a whole number of years from -999 to 999999")
  if above is some(last) and age <= last {
    fail row.refusal("Age", "{age} isn't older than the {last} before it")
  }

  age
}

fn read_age(cell: Str) -> Age? {
  if cell.starts_with("+") { none } else { Age.of(try cell.to_int()) }
}

spec fn is_count_in(cell: Str, grains: Int) -> Bool {
  if cell.is_empty() { grains == 0 } else { parsed_int(cell) == grains }
}

fn read_count(cell: Str) -> u32? {
  claim if result is some(grains) { grains <= 10_000 and is_count_in(cell, grains) }

  grains = if cell.is_empty() { 0 } else { try cell.parse_digits(10) }
  if grains <= max_grains { u32(grains) } else { none }
}

fn check_counts(row: Row, columns: [Column]) {
  var total = 0
  for column in columns {
    cell = row.cells[column.at]
    total += read_count(cell) else fail row.refusal(
      column.name,
      "{quoted(cell)} isn't a whole number of grains from 0 to {max_grains}",
    )
  }

  if total > max_grains {
    fail row.refusal(
      none,
      "the sample has {total.with_commas()} grains, which is more than {max_grains.with_commas()}",
    )
  }
}

fn counts_in(row: Row, plants: [Column]) -> Counts {
  claim every plant, column in plants { is_count_in(row.cells[column.at], result.of(plant)) }

  Counts(List.filled_by(plants.size, plant => {
    (Plant(plant), read_count(row.cells[plants[plant].at]) else panic("it's been checked"))
  }))
}
