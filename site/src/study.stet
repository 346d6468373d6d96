// What the analyst has chosen, and all that follows from it.
import ./choice { Choice, ZoneCount }
import ./core { Span }
import ./invent { Seed, invent_core }
import ./plants { Group, Plant }
import ./profiles { MinGrains, profiles_of }
import ./scale { Axis, Scale }
import ./survival { support_for }
import ./trials { run_trials }
import ./zones { find_zones }

pub const seed_at_start: Seed = 15

pub var seed = seed_at_start
pub var choice = Choice {}
pub var pinned: List<Choice> = []
pub var axis = Axis.depth

pub live core = invent_core(@seed)
pub live counts = @core.counts()
pub live totals = @counts.map(found => found.total(@choice.sum))
pub live profiles = profiles_of(@counts, @choice.sum, @choice.min_grains)
pub live zoning = find_zones(@counts, @choice)
pub live trials = run_trials(@counts, @choice, @pinned)
pub live supports = @zoning.boundaries.map(boundary => support_for(boundary, @trials))
pub live scale = Scale(@core, @axis, @choice.selection)
pub live can_pin = not @pinned.has(@choice)

pub fn toggle_group(group: Group) { @choice.sum.toggle_group(group) }

pub fn toggle_plant(plant: Plant) { @choice.sum.toggle(plant) }

pub fn select(selection: Span) { @choice.selection = selection }

pub fn set_zone_count(count: ZoneCount?) { @choice.zone_count = count }

pub fn set_min_grains(grains: MinGrains) { @choice.min_grains = grains }

pub fn plot_against(new_axis: Axis) { @axis = new_axis }

pub fn adopt(other: Choice) { @choice = other }

pub fn pin_choice() {
  if @can_pin { @pinned.push(@choice) }
}

pub fn unpin(pin: Choice) { @pinned.retain(other => other != pin) }
