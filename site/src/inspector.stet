// One sample's grains, and the percentages that come from them.
import ./core { Span }
import ./counts { Counts }
import ./plants { Plant, PollenSum }
import ./slide { scatter_grains }
import ./study
import ./words { ages_of, depths_of, zone_letter }

var pointed_at: Int? = none

// Until a sample is pointed at, it's the one with the most sedge, where the choice matters most.
live sedge_peak = study.choice.selection.samples()
  .max_by(at => study.counts[at].share(:sedges, PollenSum.of(Plant.all))?.tenths() else 0)

pub live sample = (@pointed_at else @sedge_peak else panic("a selection is never empty")).clamp(
  study.choice.selection.first, study.choice.selection.last,
)

pub fn inspect(at: Int) { @pointed_at = at }

pub view SamplePanel() {
  live span = Span { first: @sample, last: @sample }
  live counts = study.counts[@sample]
  live total = study.totals[@sample]
  live left_out = @counts.total(PollenSum.of(Plant.all)) - @total

  <section class="panel" aria-labelledby="sample-title">
    <div class="summary">
      <div class="facts">
        <h2 id="sample-title">"Sample at {depths_of(@span, study.core)}"</h2>
        <p class="note">{ages_of(@span, study.core)}</p>
        if study.zoning.zone_of(@sample) is some(zone) {
          <p class="note">"In zone {zone_letter(zone)}"</p>
        }
        <p class="total">"{@total.with_noun("grain", "grains")} in the sum"</p>
        if @left_out > 0 { <p class="note">"{@left_out} left out"</p> }
        if study.profiles[@sample] is none { <p class="too-few hatched">"Too few to trust"</p> }
      </div>
      <Slide counts={@counts}/>
    </div>
    <ul class="tally" aria-label="Grains and percentage of each plant">
      for plant in Plant.all { <PlantCount plant={plant} counts={@counts}/> }
    </ul>
  </section>
}

view Slide(counts: Counts) {
  live dots = scatter_grains(counts)

  <svg class="slide" viewBox="-52 -52 104 104" role="img" aria-label="A dot for each grain">
    for plant in Plant.all {
      <path
        stroke={plant.color}
        class.left-out={not study.choice.sum.has(plant)}
        d={@dots[Int(plant)]}
      />
    }
  </svg>
}

view PlantCount(plant: Plant, counts: Counts) {
  live share = counts.share(plant, study.choice.sum)

  <li class="count-{plant.name}" class.left-out={not study.choice.sum.has(plant)}>
    <i style.background-color={plant.color}></i>
    <span data-tip={plant.latin}>{plant.label}</span>
    <span class="grains">"{counts.of(plant)}"</span>
    <b>
      if @share is some(share) { "{share.percent()}%" } else { "–" }
    </b>
  </li>
}
