// The whole core, drawn once by depth and once by age. Dragging along either one selects samples.
import ./brush { Grip, grip_at }
import ./core { Sample, Span }
import ./depth { centimeters }
import ./name_room { NameRoom }
import ./plants { PollenSum }
import ./scale { Axis, Scale, longest_label }
import ./study
import ./words { tenths_text }

// A press that moves fewer pixels than this is a click, and selects nothing.
pub const least_drag = 3.0

data Drag { pointer: Int, start_y: F64, grip: Grip, before: Span, has_moved: Bool = false }

var drag: Drag? = none

live herbs = PollenSum.of_groups([:herbs], study.flora)
live by_depth = Scale(study.core, :depth, study.whole_core)
live by_age = Scale(study.core, :age, study.whole_core)

// A drag has hold of samples, which another core may not have.
task let_go_of_old_core {
  restart on study.source

  @drag = none
}

pub fn place_of(event: PointerEvent) -> F64 { 100.0 * event.y / event.height }

fn start_drag(event: PointerEvent, ruler: Scale) {
  if event.button != 0 or @drag is not none { return }
  before = study.choice.selection
  @drag = Drag {
    pointer: event.id,
    start_y: event.y,
    grip: grip_at(place_of(event), ruler, before),
    before,
  }
}

fn continue_drag(event: PointerEvent, ruler: Scale) {
  held = @drag else return
  if held.pointer != event.id { return }
  if not held.has_moved and (event.y - held.start_y).abs() < least_drag { return }
  study.preview_selection(held.grip.drag_to(ruler.sample_at(place_of(event)), ruler.selection))
  @drag = Drag { ..held, has_moved: true }
}

fn finish_drag(event: PointerEvent) {
  if @drag?.pointer != event.id { return }
  @drag = none
  study.settle()
}

// Puts the selection back as it was before the drag.
pub fn cancel_drag() {
  if @drag.take() is some(held) { study.select(held.before) }
}

pub view Rulers() {
  <div
    class="rulers"
    style.--depth-length={longest_label(@by_depth.ticks(9))}
    style.--age-length={longest_label(@by_age.ticks(9))}
  >
    <NameRoom/>
    <div class="head"><b>"Whole core"</b>"Drag to select"</div>
    <Ruler axis={:depth} ruler={@by_depth}/>
    <Ribbon/>
    <Ruler axis={:age} ruler={@by_age}/>
    <div class="foot"><span>"cm"</span><span>"years ago"</span></div>
  </div>
}

view Ruler(axis: Axis, ruler: Scale) {
  live selection = study.choice.selection

  <div
    class="ruler by-{axis.name}"
    on.pointerdown={start_drag(event, ruler)}
    on.pointermove={continue_drag(event, ruler)}
    on.pointerup={finish_drag(event)}
    on.pointercancel={cancel_drag()}
    on.dblclick={study.select(study.whole_core)}
  >
    for tick in ruler.ticks(9) {
      <span class="tick" style.top="{tick.place}%">{tick.label}</span>
    }
    <svg class="mud" viewBox="0 0 1 100" preserveAspectRatio="none" aria-hidden="true">
      for at, sample in study.core.samples key at {
        <rect y={ruler.top(at)} width="1" height="100" fill="hsl(33 27% {mud_lightness(sample)}%)"/>
      }
      <path
        class="veil"
        d="M0,0H1V{ruler.top(@selection.first)}H0ZM0,{ruler.bottom(@selection.last)}H1V100H0Z"
      />
    </svg>
    if @selection != study.whole_core {
      <div
        class="window"
        style.top="{ruler.top(@selection.first)}%"
        style.height="{ruler.extent(@selection)}%"
      ></div>
    }
  </div>
}

// A sample with fewer grains than this, of all plants, is drawn as silt. This has nothing to do
// with the analyst's minimum, since the mud looks the same whatever is chosen.
const silt_grains = 100

// Mud from under a forest is dark, and it lightens with the share of herbs. Silt is paler still.
const forest_lightness = 22
const grassland_lightness = 72
const silt_lightness = 78

// In percent.
fn mud_lightness(sample: Sample) -> Int {
  grains = sample.counts.total(study.all_plants)
  if grains < silt_grains { return silt_lightness }
  forest_lightness + (grassland_lightness - forest_lightness) * sample.counts.total(@herbs) / grains
}

// Joins the selection, and each dated depth, to its place on the ruler of ages.
view Ribbon() {
  live selection = study.choice.selection
  live tops = (@by_depth.top(@selection.first), @by_age.top(@selection.first))
  live bottoms = (@by_depth.bottom(@selection.last), @by_age.bottom(@selection.last))
  live dated = study.traits.marked_dates.filter(it => @by_depth.has(centimeters(it.depth)))
  live datings =
    @dated.map(it => (it, @by_depth.place(centimeters(it.depth)), @by_age.place(F64(it.age))))

  <div class="ribbon">
    <svg viewBox="0 0 1 100" preserveAspectRatio="none" aria-hidden="true">
      <path class="band" d="M0,{@tops.0}L1,{@tops.1}V{@bottoms.1}L0,{@bottoms.0}Z"/>
      <path class="ties" d={@datings.map(((_, left, right)) => "M0,{left}L1,{right}").join("")}/>
    </svg>
    for at, (dating, left, right) in @datings key at {
      label = "Dated: {tenths_text(dating.depth)} cm is {dating.age.with_commas()} years old"
      <span
        class="dating"
        role="img"
        tabindex="0"
        aria-label={label}
        data-tip={label}
        style.top="{(left + right) / 2.0}%"
      ></span>
    }
  </div>
}
