// The pollen diagram. Its columns all share one scale, which runs down the core.
import ./curves { Curve, bars, column_width, curve_of, silhouette, stacked_silhouette }
import ./name_room { NameRoom }
import ./probe { Probe }
import ./rare { Entry, rare_label }
import ./scale { longest_label }
import ./score { Score }
import ./spacing { spread }
import ./study
import ./support { Standing }
import ./tree { tree_cut, tree_path }
import ./words { zone_letter }

// A score's height, as a percentage of the shortest that the diagram can be.
const score_room = 3.4

live ticks = study.scale.ticks(11)

// The width is in percent. A plant that's left out has no curve, and takes none.
data Column { entry: Entry, curve: Curve?, width: Int }

live columns = study.entries.map(entry => {
  curve = curve_of(entry, study.counts, study.profiles, study.choice)
  Column { entry, curve, width: curve.map(column_width) else 0 }
})

pub view Diagram() {
  <div
    class="frame"
    style.--label-length={longest_label(@ticks)}
    style.--plants={@columns.size}
    style.--left-out={@columns.count(column => column.curve is none)}
    style.--percent={@columns.sum(column => column.width)}
  >
    <div class="scroller">
      <div class="diagram">
        <AxisColumn/>
        <StackColumn/>
        for column in @columns key column.entry.plant() { <EntryColumn column={column}/> }
        <GrainsColumn/>
        <ZonesColumn/>
        <TreeColumn/>
        <div class="overlay"><SparseBands/><BoundaryLines/><Probe/></div>
      </div>
    </div>
    <div class="scroll-hint">
      <p>"Scroll the diagram sideways for each plant and the zones."</p>
    </div>
  </div>
}

view AxisColumn() {
  <div class="column axis">
    <div class="head"><b>{study.axis.label}</b>{study.axis.unit}</div>
    <NameRoom/>
    <div class="plot">
      for tick in @ticks {
        <span class="tick" style.top="{tick.place}%">{tick.label}</span>
      }
    </div>
  </div>
}

view StackColumn() {
  <div class="column stack-column">
    <div class="head"><b>"Pollen sum"</b>"stacked to 100%"</div>
    <svg
      class="plot"
      viewBox="0 0 100 100"
      preserveAspectRatio="none"
      role="img"
      aria-label="The chosen plants, stacked"
    >
      // Each layer starts at zero, so the widest has to be painted first.
      for at, plant in reverse study.choice.sum.plants key plant {
        <path
          class="layer-{plant}"
          fill={study.flora.taxa[plant].color}
          d={stacked_silhouette(study.profiles, study.scale, at + 1)}
        />
      }
    </svg>
    <div class="foot"><span>"0"</span><span>"100%"</span></div>
  </div>
}

// A column's width follows its range, so a percent is equally wide in all of them.
view EntryColumn(column: Column) {
  Column { entry, curve, width } = column

  <div
    class={if entry is :single(plant) { "column plant plant-{plant}" } else { "column plant rare" }}
    class.left-out={curve is none}
    style.flex-grow={width}
  >
    <div class="head"><EntryName entry={entry}/></div>
    <svg class="plot" viewBox="0 0 {width} 100" preserveAspectRatio="none" aria-hidden="true">
      if curve is some(shares) {
        <path fill={entry.color(study.flora)} d={silhouette(shares, study.scale)}/>
      }
    </svg>
    <div class="foot">
      if curve is not none { <span>"{width}"</span> }
    </div>
  </div>
}

// Only a single plant can be clicked in or out of the sum.
view EntryName(entry: Entry) {
  live label = entry.label(study.flora)

  if entry is :single(plant) {
    <button
      class="plain slanted"
      aria-pressed={study.choice.sum.has(plant)}
      data-tip={entry.latin(study.flora)}
      on.click={study.toggle_plant(plant)}
    >
      {@label}
    </button>
  } else {
    <span class="slanted">{@label}</span>
  }
}

view GrainsColumn() {
  live samples = study.choice.selection.samples()
  live sparse = @samples.filter(sample => study.profiles[sample] is none)
  live largest =
    @samples.map(sample => study.totals[sample]).max() else panic("a selection is never empty")
  live most = max(@largest, study.choice.min_grains)

  <div class="column grains">
    <div class="head"><b>"Grains"</b>"in sum"</div>
    <svg
      class="plot"
      viewBox="0 0 {@most} 100"
      preserveAspectRatio="none"
      role="img"
      aria-label="Grains counted in each sample"
    >
      <path class="enough" d={bars(study.totals, study.scale, study.zoning.counted)}/>
      <path class="too-few" d={bars(study.totals, study.scale, @sparse)}/>
      <path class="minimum" d="M{study.choice.min_grains},0V100"/>
    </svg>
    <div class="foot"><span>"0"</span><span>"{@most}"</span></div>
  </div>
}

view ZonesColumn() {
  <div class="column zones">
    <div class="head"><b>"Zones"</b>"survival"</div>
    <div class="plot">
      for at, zone in study.zoning.zones key at {
        <div
          class="zone"
          style.top="{study.scale.top(zone.first)}%"
          style.height="{study.scale.extent(zone)}%"
        >
          <b>{zone_letter(at)}</b>
        </div>
      }
    </div>
  </div>
}

view TreeColumn() {
  <div class="column tree">
    <div class="head"><b>"Clusters"</b>"of neighbors"</div>
    <svg
      class="plot"
      viewBox="0 0 101 100"
      preserveAspectRatio="none"
      role="img"
      aria-label="The tree of clusters"
    >
      <path class="branches" d={tree_path(study.zoning, study.scale)}/>
      if tree_cut(study.zoning) is some(x) { <path class="cut" d="M{x},0V100"/> }
    </svg>
  </div>
}

view BoundaryLines() {
  live lines = study.zoning.boundaries.map(boundary => study.scale.top(boundary.cut))
  live scores = spread(@lines, score_room)

  for at, support in study.supports key at {
    <div class="boundary standing-{support.standing().name}" style.top="{@lines[at]}%">
      <span style.--shift={@scores[at] - @lines[at]}><Score support={support}/></span>
    </div>
  }
}

view SparseBands() {
  for run in study.hatching key run.first {
    <div
      class="sparse hatched"
      style.top="{study.scale.top(run.first)}%"
      style.height="{study.scale.extent(run)}%"
    ></div>
  }
}

pub view RareLine() {
  if study.combines_rare {
    <p id="rare-line" class="note">
      if study.entries.last() is some(:rare(plants)) {
        "{rare_label}:"
        for plant in plants {
          " "
          <span>
            {study.flora.taxa[plant].label}
            if plant != plants.last() { "," }
          </span>
        }
      } else {
        "No plants to combine."
      }
    </p>
  }
}

pub view Legend() {
  live selection = study.choice.selection
  live sparse = @selection.size() - study.zoning.counted.size

  <ul class="legend">
    for standing in Standing.all {
      <li class="standing-{standing.name}">
        <span class="key-line"></span>"{standing.label} boundary"
        if standing == :unplaced { ", which {standing.meaning}" }
      </li>
    }
    <li><span class="dating"></span>"Dated depth"</li>
    <li>
      <span class="key-box hatched"></span>
      "{@sparse.with_noun("sample", "samples")} with too few grains"
    </li>
  </ul>
}
