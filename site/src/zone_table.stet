// The zones as a table, from the top of the core down.
import browser
import fields
import icons { Icon }
import extra/data_table
import ./core { Span }
import ./report { leading_plants, samples_csv }
import ./score { Score }
import ./study
import ./words { ages_of, depth_text, depths_of, zone_letter }

data ZoneRow { zone: Text, index: Int, samples: Int }
ZoneRow is fields.Fields

live rows = List.filled_by(study.zoning.zones.size, index => ZoneRow {
  zone: zone_letter(index),
  index,
  samples: study.zoning.zones[index].size(),
})

fn download() {
  text = samples_csv(study.core, study.choice, combines_rare: study.combines_rare)
  Files.download(File([text], study.traits.samples_name))
}

pub view ZonesPanel() {
  live columns = [
    data_table.column("zone", "Zone"),
    data_table.column("depths", "Depth", sortable: false, has_data: false),
    data_table.column("ages", "Age", sortable: false, has_data: false),
    data_table.column("samples", "Samples"),
    data_table.column("plants", "Leading plants", sortable: false, has_data: false),
    data_table.column("boundary", "Boundary below", sortable: false, has_data: false),
    data_table.actions_column("Zoom"),
  ]

  // Every zone fits on the first page. A table without pages wouldn't fit its columns to their
  // cells.
  live table = data_table.table(@rows, row => row.zone, @columns)

  <section class="panel" aria-labelledby="zones-title">
    <header>
      <hgroup>
        <h2 id="zones-title">"The zones"</h2>
        <p class="note">"Percentages are of all of a zone's grains together."</p>
      </hgroup>
      <button class="small" on.click={download()}>
        <Icon name={icons.download}/>"Download samples"
      </button>
    </header>
    <data_table.Table table={@table} label="Table of zones" class="zone-table">
      view cell(row, field) {
        zone = study.zoning.zones.get(row.index) else return
        match field {
          "zone" => <b class="letter">{row.zone}</b>
          "depths" => <span class="zone-depths">{depths_of(zone, study.core)}</span>
          "ages" => <span class="zone-ages">{ages_of(zone, study.core)}</span>
          "samples" => <SampleCount zone={zone}/>
          "plants" => <Leaders zone={zone}/>
          "boundary" => <Base index={row.index}/>
          else => <ZoomButton zone={zone} letter={row.zone}/>
        }
      }
    </data_table.Table>
  </section>
}

view SampleCount(zone: Span) {
  live sparse = zone.samples().count(sample => study.profiles[sample] is none)

  if @sparse > 0 { <span class="zone-sparse">"{@sparse} hatched, of "</span> }
  <span class="zone-size">{zone.size().with_noun("sample", "samples")}</span>
}

view Leaders(zone: Span) {
  <div class="leaders">
    for (plant, share) in leading_plants(study.counts, zone, study.choice.sum) key plant {
      taxon = study.flora.taxa[plant]
      <span>
        "{taxon.label} {share.percent()}%"
        <i style.background-color={taxon.color} style.width="{100.0 * share.fraction()}%"></i>
      </span>
    }
  </div>
}

// The lowest zone has no boundary under it.
view Base(index: Int) {
  if study.supports.get(index) is some(support) {
    boundary = study.zoning.boundaries[index]
    <div class="base">
      <Score support={support}/>
      " {support.standing().label}"
      if not support.is_placed {
        ", "
        <span class="between">
          "between {depth_text(boundary.above, study.core)} and {depth_text(boundary.below, study.core)} cm"
        </span>
      }
    </div>
  }
}

view ZoomButton(zone: Span, letter: Str) {
  <button
    class="ghost icon small"
    aria-label="Zoom to zone {letter}"
    data-tip="Select just this zone"
    disabled={zone == study.choice.selection}
    on.click={study.select(zone)}
  >
    <Icon name={icons.zoom_in}/>
  </button>
}
