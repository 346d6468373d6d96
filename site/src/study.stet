// What the analyst has chosen, all that follows from it, and the steps that can be undone.
import extra/undo
import ./address { linked_setup }
import ./choice { Choice, ZoneCount }
import ./core { Core, Span }
import ./curves { sparse_runs }
import ./invent { max_seed }
import ./plants { Group, Plant, PollenSum }
import ./profiles { MinGrains, profiles_of }
import ./rare { list_plants }
import ./scale { Axis, Scale }
import ./setup { Setup }
import ./source { Source }
import ./support { supports_for }
import ./trials { run_trials }
import ./zones { find_zones }

var current = linked_setup()

// This lags behind `current` during a drag, so that the whole drag is one step to undo.
pub var settled = @current
var history = undo.History<Setup>.new()

pub live source = @current.source
pub live choice = @current.choice
pub live axis = @current.axis
pub live combines_rare = @current.combines_rare

pub live core = @source.core()
pub live traits = @source.traits(@core)
pub live flora = @core.flora
pub live all_plants = PollenSum.of(@flora.plants())
pub live whole_core = @core.whole()
pub live counts = @core.counts()
pub live totals = @counts.map(found => found.total(@choice.sum))
pub live profiles = profiles_of(@counts, @choice.sum, @choice.min_grains)
pub live hatching = sparse_runs(@counts, @choice)
pub live entries = list_plants(@core, @choice, @combines_rare).entries()
pub live zoning = find_zones(@core, @choice)
pub live trials = run_trials(@core, @choice, @current.pinned.choices)
pub live supports = supports_for(@zoning, @trials)
pub live scale = Scale(@core, @axis, @choice.selection)

pub live are_pins_full = @current.pinned.are_full()
pub live can_pin = @current.pinned.can_add(@choice)
pub live can_undo = @history.can_undo()
pub live can_redo = @history.can_redo()

// A drag calls these as it goes, and then `settle` at its end.
pub fn preview_selection(selection: Span) { @current.choice.selection = selection }

pub fn preview_min_grains(grains: MinGrains) { @current.choice.min_grains = grains }

// Makes one step of whatever has changed.
pub fn settle() {
  if @current == @settled { return }
  @history.record(@settled)
  @settled = @current
}

pub fn step_back() {
  settle()
  @history.undo(edit @settled)
  @current = @settled
}

pub fn step_forward() {
  settle()
  @history.redo(edit @settled)
  @current = @settled
}

pub fn toggle_group(group: Group) {
  @current.choice.sum.toggle_group(group, @flora)
  settle()
}

pub fn toggle_plant(plant: Plant) {
  @current.choice.sum.toggle(plant)
  settle()
}

pub fn select(selection: Span) {
  preview_selection(selection)
  settle()
}

pub fn set_zone_count(count: ZoneCount?) {
  @current.choice.zone_count = count
  settle()
}

pub fn plot_against(new_axis: Axis) {
  @current.axis = new_axis
  settle()
}

pub fn combine_rare(is_wanted: Bool) {
  @current.combines_rare = is_wanted
  settle()
}

pub fn adopt(other: Choice) {
  @current.choice = other
  settle()
}

pub fn pin_choice() {
  _ = @current.pinned.add(@choice)
  settle()
}

pub fn unpin(pin: Choice) {
  @current.pinned.remove(pin)
  settle()
}

pub fn show_opened(opened: Core) {
  @current.start_on(Source.of_file(opened))
  settle()
}

// Any core but the present one may come up. It's shown whole, and after another invented one, with
// the same plants chosen.
pub fn take_new_core() {
  if @source is :invented(seed) {
    @current.source = :invented((seed + Random.below(max_seed - 1)) % max_seed + 1)
  } else {
    @current.start_on(:invented(1 + Random.below(max_seed)))
  }

  select(@whole_core)
}
