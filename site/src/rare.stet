// Which plants are shown by themselves, and which are combined as "Rare plants".
import colors { Color }
import ./choice { Choice }
import ./core { Core }
import ./counts { Counts, Share }
import ./plants { Flora, Plant, PollenSum }

pub const rare_label = "Rare plants"
const rare_color = colors.rgb(140, 140, 140)

// What has a column in the diagram, a row in a sample's list, and two cells in "Download samples".
pub type Entry = single(Plant) | rare(List<Plant>)

// It's none for the rare plants.
pub fn Entry.plant(self) -> Plant? {
  if self is :single(plant) { plant } else { none }
}

pub fn Entry.label(self, flora: Flora) -> Text {
  if self is :single(plant) { flora.taxa[plant].label } else { rare_label }
}

pub fn Entry.color(self, flora: Flora) -> Color {
  if self is :single(plant) { flora.taxa[plant].color } else { rare_color }
}

pub fn Entry.latin(self, flora: Flora) -> Text? { flora.taxa[try @plant()].latin }

// Only chosen plants can be rare, so their entry is never left out.
pub fn Entry.is_left_out(self, sum: PollenSum) -> Bool {
  self is :single(plant) and not sum.has(plant)
}

pub fn Entry.grains(self, counts: Counts, sum: PollenSum) -> Int {
  claim if self is :single(plant) { result == counts.of(plant) }
  claim if self is :rare(plants) { result == counts.joint_grains(plants, sum) }

  match self {
    :single(plant) => counts.of(plant)
    :rare(plants) => counts.joint_grains(plants, sum)
  }
}

pub fn Entry.share(self, counts: Counts, sum: PollenSum) -> Share? {
  claim if self is :single(plant) { result == counts.share(plant, sum) }
  claim if self is :rare(plants) { result == counts.joint_share(plants, sum) }

  match self {
    :single(plant) => counts.share(plant, sum)
    :rare(plants) => counts.joint_share(plants, sum)
  }
}

// Both are in the plants' usual order. If nothing is combined, `rare` is empty. Other files only
// see the entries.
pub type Listing { alone: List<Plant>, rare: List<Plant> }

// Each of `alone` has its own, in order, and then any rare plants share one.
spec fn are_entries_for(entries: [Entry], alone: [Plant], rare: [Plant]) -> Bool {
  entries.size == alone.size + (if rare.is_empty() { 0 } else { 1 })
    and (every at, plant in alone { entries[at] == :single(plant) })
    and (rare.is_empty() or (entries[alone.size] is :rare(plants) and plants == rare))
}

// Those of the diagram and a sample's list, which have the plants that are left out too.
pub fn Listing.entries(self) -> List<Entry> {
  claim are_entries_for(result, @alone, @rare)

  @with_rare_last(@alone)
}

// Those of "Download samples".
pub fn Listing.chosen_entries(self, sum: PollenSum) -> List<Entry> {
  claim are_entries_for(result, @chosen_alone(sum), @rare)

  @with_rare_last(@chosen_alone(sum))
}

fn Listing.with_rare_last(self, plants: [Plant]) -> List<Entry> {
  var entries = plants.map(plant => Entry.single(plant))
  if not @rare.is_empty() { entries.push(:rare(@rare)) }
  entries
}

// The chosen plants that aren't combined.
fn Listing.chosen_alone(self, sum: PollenSum) -> List<Plant> {
  claim every plant: Plant {
    result.has(plant) == (sum.has(plant) and not @rare.has(plant))
  }

  claim is_in_order(result)
  claim if @rare.is_empty() { result == sum.plants }

  sum.plants.filter(plant => not @rare.has(plant))
}

// Whether the sample is hatched, or has under 2% of the plant.
spec fn is_scarce_in(counts: Counts, plant: Plant, choice: Choice) -> Bool {
  total = counts.total(choice.sum)
  total < choice.min_grains or 100 * counts.of(plant) < 2 * total
}

// A plant that's left out has no percentage, so it's never rare.
spec fn is_rare(plant: Plant, core: Core, choice: Choice) -> Bool {
  choice.sum.has(plant) and every at, sample in core.samples {
    if choice.selection.has(at) { is_scarce_in(sample.counts, plant, choice) }
  }
}

spec fn is_all_hatched(core: Core, choice: Choice) -> Bool {
  every at, sample in core.samples {
    if choice.selection.has(at) { sample.counts.total(choice.sum) < choice.min_grains }
  }
}

spec fn is_in_order(plants: [Plant]) -> Bool {
  every later, plant in plants {
    every earlier in 0..later { plants[earlier] < plant }
  }
}

pub fn list_plants(core: Core, choice: Choice, combines_rare: Bool) -> Listing {
  require choice.selection.last < core.samples.size
  spec plant_count = core.flora.taxa.size
  spec are_two_rare = any first: Plant {
    any second: Plant {
      first < second < plant_count
        and is_rare(first, core, choice)
        and is_rare(second, core, choice)
    }
  }

  spec is_combined = combines_rare and are_two_rare and not is_all_hatched(core, choice)
  claim every plant: Plant {
    result.rare.has(plant) == (is_combined and plant < plant_count and is_rare(plant, core, choice))
  }

  // No plant goes missing or is shown twice, and one that's left out can always be clicked back in.
  claim every plant: Plant {
    Int(result.alone.has(plant)) + Int(result.rare.has(plant)) == Int(plant < plant_count)
  }

  claim is_in_order(result.alone) and is_in_order(result.rare)
  claim every plant in result.rare { choice.sum.has(plant) }

  var rare = List<Plant>()
  if combines_rare and rare_plants(core, choice) is some(found) and found.size >= 2 {
    // These are the two rare plants that the first claim asks for.
    prove found.has(found[0]) and found.has(found[1]) and found[0] < found[1]
    rare = found
  }

  Listing { alone: core.flora.plants().filter(plant => not rare.has(plant)), rare }
}

// It's none if there's no sample to judge by.
fn rare_plants(core: Core, choice: Choice) -> List<Plant>? {
  require choice.selection.last < core.samples.size
  claim (result is none) == is_all_hatched(core, choice)
  claim if result is some(rare) {
    is_in_order(rare) and every plant: Plant {
      rare.has(plant) == (plant < core.flora.taxa.size and is_rare(plant, core, choice))
    }
  }

  var rare = core.flora.plants().filter(plant => choice.sum.has(plant)), is_any_counted = false
  for at in choice.selection.first..=choice.selection.last {
    invariant is_any_counted == any upper in choice.selection.first..at {
      core.samples[upper].counts.total(choice.sum) >= choice.min_grains
    }

    invariant every plant: Plant {
      rare.has(plant)
        == (plant < core.flora.taxa.size
          and choice.sum.has(plant)
          and every upper in choice.selection.first..at {
            is_scarce_in(core.samples[upper].counts, plant, choice)
          })
    }

    counts = core.samples[at].counts
    total = counts.total(choice.sum)
    if total < choice.min_grains { continue }
    is_any_counted = true
    rare.retain(plant => 100 * counts.of(plant) < 2 * total)
  }

  if is_any_counted { rare } else { none }
}
