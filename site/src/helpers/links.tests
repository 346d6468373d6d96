// Links to an invented core, in words. That their form hasn't changed is checked in link.tests.
import ../choice { Choice, ZoneCount }
import ../core { Span }
import ../invent { Seed }
import ../link { write_setup }
import ../plants { Group }
import ../profiles { MinGrains }
import ../scale { Axis }
import ../setup { Setup, first_seed }
import ../species { Species }
import ./made_up { sum_of }

pub fn species_in(groups: [Group]) -> List<Species> {
  Species.all.filter(species => groups.has(species.group))
}

pub const trees = species_in([:trees])
pub const dry_land = species_in([:trees, :shrubs, :herbs])

// Whatever isn't given is as the page starts. `first` and `last` number the selected samples, which
// are 8 cm apart.
pub fn choice_of(
  plants: [Species] = Species.all,
  first: Int = 0,
  last: Int = 95,
  min_grains: MinGrains = 100,
  zones: ZoneCount? = none,
) -> Choice {
  Choice { sum: sum_of(plants), selection: Span { first, last }, min_grains, zone_count: zones }
}

pub fn link_to(
  choice: Choice,
  core: Seed = first_seed,
  axis: Axis = :depth,
  combines_rare: Bool = false,
  pins: [Choice] = [],
) -> Text {
  var setup = Setup { source: :invented(core), choice, axis, combines_rare }
  for pin in pins {
    if not setup.pinned.add(pin) { panic("the pins are few, and all different") }
  }

  "/?setup={write_setup(setup)}"
}

// Nothing in it is as the page starts.
pub const unusual_choice = choice_of(plants: trees, first: 8, last: 70, min_grains: 250, zones: 5)

// These plants have the longest names. Several of their zones are thin, and one is a single sample.
pub const thin_zones =
  choice_of(plants: [:grasses, :mugwort, :pondweed, :water_lily], min_grains: 10, zones: 12)
