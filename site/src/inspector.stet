// One sample's grains, and the percentages that come from them.
import ./core { Span }
import ./counts { Counts }
import ./rare { Entry }
import ./slide { dot_width, scatter_grains }
import ./study
import ./words { ages_of, depths_of, zone_letter }

var pointed_at: Int? = none

// Until a sample is pointed at, it's the one with the most of the first marsh plant, where the
// choice matters most. In an invented core that's sedge.
live marsh_peak = study.flora.plants_in([:marsh])
  .first()
  .map(
    plant => study.choice.selection.samples()
        .max_by(at => study.counts[at].share(plant, study.all_plants)?.tenths() else 0)
      else panic("a selection is never empty")
  )

pub live sample = (@pointed_at else @marsh_peak else 0).clamp(
  study.choice.selection.first, study.choice.selection.last,
)

pub fn inspect(at: Int) { @pointed_at = at }

pub view SamplePanel() {
  live span = Span { first: @sample, last: @sample }
  live counts = study.counts[@sample]
  live total = study.totals[@sample]
  live left_out = @counts.total(study.all_plants) - @total

  <section class="panel" aria-labelledby="sample-title">
    <div class="summary">
      <div class="facts">
        <h2 id="sample-title">"Sample at {depths_of(@span, study.core)}"</h2>
        <p class="note">{ages_of(@span, study.core)}</p>
        if study.zoning.zone_of(@sample) is some(zone) {
          <p class="note">"In zone {zone_letter(zone)}"</p>
        }
        <p class="total">"{@total.with_noun("grain", "grains")} in the sum"</p>
        if @left_out > 0 { <p class="note">"{@left_out} left out"</p> }
        if study.profiles[@sample] is none { <p class="too-few hatched">"Too few to trust"</p> }
      </div>
      <Slide counts={@counts}/>
    </div>
    <div class="tally-box">
      <ul
        class="tally"
        class.long-names={study.flora.taxa.any(taxon => taxon.has_long_name())}
        aria-label="Grains and percentage of each plant"
      >
        for entry in study.entries key entry.plant() {
          <EntryCount entry={entry} counts={@counts}/>
        }
      </ul>
    </div>
  </section>
}

view Slide(counts: Counts) {
  live dots = scatter_grains(counts, study.flora)

  <svg
    class="slide"
    style.--dot={dot_width(counts.total(study.all_plants))}
    viewBox="-52 -52 104 104"
    role="img"
    aria-label="A dot for each grain"
  >
    for plant, taxon in study.flora.taxa key plant {
      <path stroke={taxon.color} class.left-out={not study.choice.sum.has(plant)} d={@dots[plant]}/>
    }
  </svg>
}

view EntryCount(entry: Entry, counts: Counts) {
  live sum = study.choice.sum

  <li class.left-out={entry.is_left_out(@sum)}>
    <i style.background-color={entry.color(study.flora)}></i>
    <span class="label" data-tip={entry.latin(study.flora)}>{entry.label(study.flora)}</span>
    <span class="grains">"{entry.grains(counts, @sum)}"</span>
    <b>
      if entry.share(counts, @sum) is some(share) { "{share.percent()}%" } else { "–" }
    </b>
  </li>
}
