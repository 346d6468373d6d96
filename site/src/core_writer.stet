// Writes a whole core as the CSV file that README.md describes.
import csv
import ./core { Core }
import ./depth { Depth, write_depth }

pub fn write_core(core: Core) -> Text {
  // A writer for people would put a mark before a name such as "=Oak", and so change it.
  var writer = csv.Writer.for_programs(',')
  writer.write_row(["Depth", "Age"] + core.flora.taxa.map(taxon => taxon.label))
  writer.write_row(["Group", ""] + core.flora.taxa.map(taxon => "{taxon.group.label}"))

  // A sample and a date at the same depth share a row.
  ages = Map.of(core.ages.datings, dating => (dating.depth, dating.age))
  counts = Map.of(core.samples, sample => (sample.depth, sample.counts))
  for depth in (core.depths() + ages.keys().filter(depth => not counts.has(depth))).sorted() {
    writer.write_cell(write_depth(depth))
    writer.write_cell(cell(ages.get(depth)))
    found = counts.get(depth)
    for plant in 0..core.flora.taxa.size { writer.write_cell(cell(found?.of(plant))) }
    writer.end_row()
  }

  writer.take_text()
}

fn cell(number: Int?) -> Text {
  if number is some(value) { "{value}" } else { "" }
}
