// What's reported about the zones, in the table and in the file to download.
import csv
import ./choice { Choice }
import ./core { Core, Span }
import ./counts { Counts, Share, pooled }
import ./plants { Plant, PollenSum }
import ./words { zone_letter }
import ./zones { find_zones }

// The three commonest of the chosen plants, when all of a zone's grains are taken together.
pub fn leading_plants(samples: [Counts], zone: Span, sum: PollenSum) -> List<(Plant, Share)> {
  heap = pooled(samples[zone.first..zone.last + 1])
  var shares = Plant.all.filter_map(plant => heap.share(plant, sum).map(share => (plant, share)))
  shares.retain(((_, share)) => share.grains > 0)
  shares.sort_by(((_, share)) => -share.grains)
  shares.truncate(min(shares.size, 3))
  shares
}

// A row for each selected sample, with the grains and percentage of each chosen plant.
pub fn samples_csv(core: Core, choice: Choice) -> Text {
  var writer = csv.Writer.for_people(',')
  writer.write_row(
    ["Depth (cm)", "Age (years ago)", "Zone", "Pollen sum", "Too few grains"]
      + choice.sum.plants().flat_map(plant => ["{plant.label} grains", "{plant.label} %"])
  )

  for at, zone in find_zones(core.counts(), choice).zones {
    for sample in core.samples[zone.first..zone.last + 1] {
      total = sample.counts.total(choice.sum)
      mark = if total < choice.min_grains { "yes" } else { "no" }
      writer.write_row(
        ["{sample.depth}", "{sample.age}", zone_letter(at), "{total}", mark]
          + plant_cells(sample.counts, choice.sum)
      )
    }
  }

  writer.take_text()
}

fn plant_cells(counts: Counts, sum: PollenSum) -> List<Text> {
  sum.plants()
    .flat_map(plant => ["{counts.of(plant)}", counts.share(plant, sum)?.percent() else ""])
}
