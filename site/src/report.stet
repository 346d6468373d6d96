// What's reported about the zones, in the table and in the file to download.
import csv
import ./choice { Choice }
import ./core { Core, Sample, Span }
import ./counts { Counts, Share, pooled }
import ./depth { write_depth }
import ./plants { Plant, PollenSum }
import ./profiles { profile_of }
import ./rare { Listing, list_plants }
import ./words { zone_letter }
import ./zones { find_zones }

// The three commonest of the chosen plants, when all of a zone's grains are taken together.
pub fn leading_plants(samples: [Counts], zone: Span, sum: PollenSum) -> List<(Plant, Share)> {
  require zone.last < samples.size
  spec grains = pooled(samples[zone.first..zone.last + 1])
  claim every (plant, share) in result { grains.share(plant, sum) == share and share.grains > 0 }

  // They go from the commonest down, and no plant that's missing is commoner than one that's there.
  claim result.size <= 3 and result.all_distinct(leader => leader.0)
  claim every at in 1..result.size { result[at - 1].1.grains >= result[at].1.grains }
  claim every plant: Plant {
    if sum.has(plant) and not result.any(leader => leader.0 == plant) {
      grains.of(plant) <= if result.size == 3 { result[2].1.grains } else { 0 }
    }
  }

  var shares = shares_found(pooled(samples[zone.first..zone.last + 1]), sum)
  shares.sort_by(((_, share)) => -share.grains)
  shares.truncate(min(shares.size, 3))
  shares
}

// The chosen plants that have any grains.
fn shares_found(counts: Counts, sum: PollenSum) -> List<(Plant, Share)> {
  claim every (plant, share) in result { counts.share(plant, sum) == share and share.grains > 0 }
  claim result.all_distinct(found => found.0)
  claim every plant: Plant {
    if sum.has(plant) and counts.of(plant) > 0 { result.any(found => found.0 == plant) }
  }

  var shares = List<(Plant, Share)>()
  for plant in sum.plants {
    if counts.share(plant, sum) is some(share) and share.grains > 0 { shares.push((plant, share)) }
  }

  shares
}

// A row for each selected sample, with the grains and percentage of each chosen plant. Any rare
// plants that are combined come last, as one.
pub fn samples_csv(core: Core, choice: Choice, combines_rare: Bool = false) -> Text {
  listing = list_plants(core, choice, combines_rare)
  names = listing.chosen_entries(choice.sum).map(entry => entry.label(core.flora))
  var headings = csv.Writer.for_people(',')
  headings.write_row(
    ["Depth (cm)", "Age (years ago)", "Zone", "Pollen sum", "Too few grains"]
      + names.flat_map(name => ["{name} grains", "{name} %"])
  )

  // Only a name could run as a formula, and a writer for people quotes a row with a negative age.
  var rows = csv.Writer.for_programs(',')
  for row in sample_rows(core, choice, listing) { rows.write_row(row) }
  headings.take_text() + rows.take_text()
}

fn sample_rows(core: Core, choice: Choice, listing: Listing) -> List<List<Text>> {
  require choice.selection.last < core.samples.size

  // The selected samples come once each, from the top down, with the zone that they're in.
  claim result.size == choice.selection.last - choice.selection.first + 1
  claim every at, row in result {
    sample = choice.selection.first + at
    any zone, span in find_zones(core, choice).zones {
      span.has(sample)
        and row == sample_row(core.samples[sample], core.age_of(sample), zone, choice, listing)
    }
  }

  zoning = find_zones(core, choice)
  choice.selection.samples().map(at => {
    zone = zoning.zone_of(at) else panic("every selected sample is in a zone")
    sample_row(core.samples[at], core.age_of(at), zone, choice, listing)
  })
}

fn sample_row(sample: Sample, age: Int, zone: Int, choice: Choice, listing: Listing) -> List<Text> {
  spec total = sample.counts.total(choice.sum)
  claim result[0] == write_depth(sample.depth) and result[1] == "{age}"
  claim result[2] == zone_letter(zone) and result[3] == "{total}"
  claim result[4] == if total < choice.min_grains { "yes" } else { "no" }
  claim result[5..] == plant_cells(sample.counts, choice.sum, listing)

  Sample { depth, counts } = sample
  mark = if profile_of(counts, choice.sum, choice.min_grains) is none { "yes" } else { "no" }
  [write_depth(depth), "{age}", zone_letter(zone), "{counts.total(choice.sum)}", mark]
    + plant_cells(counts, choice.sum, listing)
}

fn plant_cells(counts: Counts, sum: PollenSum, listing: Listing) -> List<Text> {
  spec entries = listing.chosen_entries(sum)
  claim result.size == 2 * entries.size
  claim every at, entry in entries {
    result[2 * at] == "{entry.grains(counts, sum)}"
      and result[2 * at + 1] == (entry.share(counts, sum)?.percent() else "")
  }

  var cells = List<Text>()
  for entry in listing.chosen_entries(sum) {
    cells.push("{entry.grains(counts, sum)}")
    cells.push(entry.share(counts, sum)?.percent() else "")
  }

  cells
}
