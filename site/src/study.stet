// What the analyst has chosen, and all that follows from it.
import router
import extra/undo
import widgets/toasts
import ./choice { Choice, ZoneCount }
import ./core { Core, Span }
import ./curves { sparse_runs }
import ./invent { max_seed }
import ./kept { keep, kept_source }
import ./link { needs_its_file, read_setup, write_setup }
import ./plants { Group, Plant, PollenSum }
import ./profiles { MinGrains, profiles_of }
import ./rare { list_plants }
import ./scale { Axis, Scale }
import ./setup { Setup }
import ./source { Source }
import ./support { supports_for }
import ./trials { run_trials }
import ./zones { find_zones }

var current = linked_setup()

// This lags behind `current` during a drag, so that the whole drag is one step to undo.
var settled = @current
var history = undo.History<Setup>.new()

pub live source = @current.source
pub live choice = @current.choice
pub live axis = @current.axis
pub live combines_rare = @current.combines_rare

pub live core = @source.core()
pub live traits = @source.traits(@core)
pub live flora = @core.flora
pub live all_plants = PollenSum.of(@flora.plants())
pub live whole_core = @core.whole()
pub live counts = @core.counts()
pub live totals = @counts.map(found => found.total(@choice.sum))
pub live profiles = profiles_of(@counts, @choice.sum, @choice.min_grains)
pub live hatching = sparse_runs(@counts, @choice)
pub live entries = list_plants(@core, @choice, @combines_rare).entries()
pub live zoning = find_zones(@core, @choice)
pub live trials = run_trials(@core, @choice, @current.pinned.choices)
pub live supports = supports_for(@zoning, @trials)
pub live scale = Scale(@core, @axis, @choice.selection)

pub live are_pins_full = @current.pinned.are_full()
pub live can_pin = @current.pinned.can_add(@choice)
pub live can_undo = @history.can_undo()
pub live can_redo = @history.can_redo()

fn linked_setup() -> Setup {
  code = router.query("setup") else return Setup {}
  read_setup(code, kept: kept_source()) else Setup {}
}

task report_bad_link {
  code = router.query("setup") else return
  kept = kept_source()
  if needs_its_file(code, kept) {
    toasts.show(
      "That link needs its file, so this is the first core. Open the file, and follow the link again.",
      kind: :warning,
      duration: 20s,
    )
  } else if read_setup(code, kept: kept) is none {
    toasts.show("That link couldn't be read, so this is the first core.", kind: :warning)
  }
}

// Whether a reload would lose the opened core that's shown.
pub var is_unkept = false

fn keep_shown_core() { @is_unkept = @traits.needs_keeping and not keep(@core) }

// Another tab may have kept its own core since this one was last used.
task keep_on_change {
  restart on @settled

  keep_shown_core()
}

task keep_on_return {
  loop {
    await Window.wait_for(["visibilitychange", "focus"])
    if Window.is_visible() { keep_shown_core() }
  }
}

// The address holds the setup, so that a reload or a shared link shows the same thing. It's left
// alone until something changes, so that a damaged link can still be mended.
task follow_in_address {
  var written = @settled, hurried = List<Moment>()
  loop {
    await until @settled != written
    may_be_slider = @settled.source == written.source
      and (@settled.choice.selection != written.choice.selection
        or @settled.choice.min_grains != written.choice.min_grains)
    written = @settled
    if written == Setup {} {
      router.replace("/")
    } else {
      router.replace("/?setup={write_setup(written)}")
    }

    // Safari allows 100 changes in 30 seconds, and a held key would make more. The pause allows 75,
    // so a few quick clicks can do without it, and a reload straight after them loses nothing.
    now = Clock.now()
    hurried.retain(time => now - time < 30s)
    if may_be_slider or hurried.size == 20 { await sleep(400ms) } else { hurried.push(now) }
  }
}

// A drag calls these as it goes, and then `settle` at its end.
pub fn preview_selection(selection: Span) { @current.choice.selection = selection }

pub fn preview_min_grains(grains: MinGrains) { @current.choice.min_grains = grains }

// Makes one step of whatever has changed.
pub fn settle() {
  if @current == @settled { return }
  @history.record(@settled)
  @settled = @current
}

pub fn step_back() {
  settle()
  @history.undo(edit @settled)
  @current = @settled
}

pub fn step_forward() {
  settle()
  @history.redo(edit @settled)
  @current = @settled
}

pub fn toggle_group(group: Group) {
  @current.choice.sum.toggle_group(group, @flora)
  settle()
}

pub fn toggle_plant(plant: Plant) {
  @current.choice.sum.toggle(plant)
  settle()
}

pub fn select(selection: Span) {
  preview_selection(selection)
  settle()
}

pub fn set_zone_count(count: ZoneCount?) {
  @current.choice.zone_count = count
  settle()
}

pub fn plot_against(new_axis: Axis) {
  @current.axis = new_axis
  settle()
}

pub fn combine_rare(is_wanted: Bool) {
  @current.combines_rare = is_wanted
  settle()
}

pub fn adopt(other: Choice) {
  @current.choice = other
  settle()
}

pub fn pin_choice() {
  _ = @current.pinned.add(@choice)
  settle()
}

pub fn unpin(pin: Choice) {
  @current.pinned.remove(pin)
  settle()
}

pub fn show_opened(opened: Core) {
  @current.start_on(Source.of_file(opened))
  settle()
}

// Any core but the present one may come up. It's shown whole, and after another invented one, with
// the same plants chosen.
pub fn take_new_core() {
  if @source is :invented(seed) {
    @current.source = :invented((seed + Random.below(max_seed - 1)) % max_seed + 1)
  } else {
    @current.start_on(:invented(1 + Random.below(max_seed)))
  }

  select(@whole_core)
}
