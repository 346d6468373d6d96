// The similarity grid, which compares every selected sample with every other.
import ./core { Span }
import ./similarity { compare, grid_of }
import ./study
import ./words { depth_text, zone_letter }

// These run from the least alike to the most.
const shades: List<Literal> = [
  "#fbf4dc", "#f3e6b4", "#e2d893", "#c2ca7e", "#9bb974", "#72a56f", "#4d8e6b", "#2f7565",
  "#1b5a59", "#123f48",
]

// The two samples whose cell the pointer or the keys have come to.
var pair: (Int, Int)? = none

live grid = grid_of(study.profiles, study.scale, shades.size)

live shown_pair = if @pair is some((row, column))
    and [row, column].all(it => study.choice.selection.has(it)) {
  @pair
} else {
  none
}

fn point_at_cell(event: PointerEvent) {
  row = study.scale.sample_at(100.0 * event.y / event.height)
  @pair = (row, study.scale.sample_at(100.0 * event.x / event.width))
}

// The keys start from the top left corner.
fn move_by(rows: Int, columns: Int) {
  Span { first, last } = study.choice.selection
  (row, column) = @shown_pair else (first, first)
  @pair = ((row + rows).clamp(first, last), (column + columns).clamp(first, last))
}

pub view SimilarityPanel() {
  <section class="panel" aria-labelledby="grid-title">
    <header><h2 id="grid-title">"Similarity"</h2><Ramp/></header>
    <div class="frame">
      <div class="letters">
        for at, zone in study.zoning.zones key at {
          <span
            style.top="{study.scale.top(zone.first)}%"
            style.height="{study.scale.extent(zone)}%"
          >
            <b>{zone_letter(at)}</b>
          </span>
        }
      </div>
      <div
        class="grid"
        tabindex="0"
        role="application"
        aria-label="Two samples to compare, by the arrow keys"
        on.pointerdown={point_at_cell(event)}
        on.pointermove={point_at_cell(event)}
        on.pointerleave={if not event.touch { @pair = none }}
        on.focus={move_by(0, 0)}
        on.blur={@pair = none}
        on.keydown.up.prevent={move_by(-1, 0)}
        on.keydown.down.prevent={move_by(1, 0)}
        on.keydown.left.prevent={move_by(0, -1)}
        on.keydown.right.prevent={move_by(0, 1)}
      >
        <Cells/>
        <SparseLines/>
      </div>
    </div>
    <p id="pair" class="note" aria-live="polite">{describe(@shown_pair)}</p>
  </section>
}

view Ramp() {
  <div class="ramp">
    <span id="least-alike">"{@grid.lowest}%"</span>
    <span class="swatches">
      for at, shade in shades key at { <i style.background-color={shade}></i> }
    </span>
    <span>"100%"</span>
  </div>
}

view Cells() {
  <svg viewBox="0 0 100 100" role="img" aria-label="How alike each pair of samples is">
    <g class="cells">
      for at, path in @grid.paths key at { <path fill={shades[at]} d={path}/> }
    </g>
    for at, zone in study.zoning.zones key at {
      (start, size) = (study.scale.top(zone.first), study.scale.extent(zone))
      <rect class="block" x={start} y={start} width={size} height={size}/>
    }
    if @shown_pair is some((row, column)) {
      <path
        class="crosshair"
        d="M0,{study.scale.middle(row)}H100M{study.scale.middle(column)},0V100"
      />
    }
  </svg>
}

view SparseLines() {
  for run in study.hatching key run.first {
    (start, size) = (study.scale.top(run.first), study.scale.extent(run))
    <div class="hatched" style.top="{start}%" style.height="{size}%"></div>
    <div class="hatched" style.left="{start}%" style.width="{size}%"></div>
  }
}

fn describe(cell: (Int, Int)?) -> Text {
  (row, column) = cell
    else return "Each sample against every other. Dark pairs are alike, and zones are outlined."
  both = "{depth_text(row, study.core)} cm and {depth_text(column, study.core)} cm"
  common = compare(study.profiles[row], study.profiles[column])
    else return "{both} can't be compared, for lack of grains."
  "{both} have {common.to_fixed(0)}% of their pollen in common."
}
