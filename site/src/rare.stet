// Which plants are shown by themselves, and which are combined as "Rare plants".
import ./choice { Choice }
import ./core { Core }
import ./counts { Counts }
import ./plants { Plant, PollenSum }

pub const rare_label = "Rare plants"

// Both are in the plants' usual order. If nothing is combined, `rare` is empty.
pub type Listing { pub readonly alone: List<Plant>, pub readonly rare: List<Plant> }

// The chosen plants that aren't combined.
pub fn Listing.chosen_alone(self, sum: PollenSum) -> List<Plant> {
  claim every plant: Plant {
    result.has(plant) == (sum.has(plant) and not @rare.has(plant))
  }

  claim is_in_order(result)
  claim if @rare.is_empty() { result == sum.plants }

  sum.plants.filter(plant => not @rare.has(plant))
}

// Whether the sample is hatched, or has under 2% of the plant.
spec fn is_scarce_in(counts: Counts, plant: Plant, choice: Choice) -> Bool {
  total = counts.total(choice.sum)
  total < choice.min_grains or 100 * counts.of(plant) < 2 * total
}

// A plant that's left out has no percentage, so it's never rare.
spec fn is_rare(plant: Plant, core: Core, choice: Choice) -> Bool {
  choice.sum.has(plant) and every at, sample in core.samples {
    if choice.selection.has(at) { is_scarce_in(sample.counts, plant, choice) }
  }
}

spec fn is_all_hatched(core: Core, choice: Choice) -> Bool {
  every at, sample in core.samples {
    if choice.selection.has(at) { sample.counts.total(choice.sum) < choice.min_grains }
  }
}

spec fn is_in_order(plants: [Plant]) -> Bool {
  every later, plant in plants {
    every earlier in 0..later { plants[earlier] < plant }
  }
}

pub fn list_plants(core: Core, choice: Choice, combines_rare: Bool) -> Listing {
  require choice.selection.last < core.samples.size
  spec plant_count = core.flora.taxa.size
  spec are_two_rare = any first: Plant {
    any second: Plant {
      first < second < plant_count
        and is_rare(first, core, choice)
        and is_rare(second, core, choice)
    }
  }

  spec is_combined = combines_rare and are_two_rare and not is_all_hatched(core, choice)
  claim every plant: Plant {
    result.rare.has(plant) == (is_combined and plant < plant_count and is_rare(plant, core, choice))
  }

  // No plant goes missing or is shown twice, and one that's left out can always be clicked back in.
  claim every plant: Plant {
    Int(result.alone.has(plant)) + Int(result.rare.has(plant)) == Int(plant < plant_count)
  }

  claim is_in_order(result.alone) and is_in_order(result.rare)
  claim every plant in result.rare { choice.sum.has(plant) }

  var rare = List<Plant>()
  if combines_rare and rare_plants(core, choice) is some(found) and found.size >= 2 {
    // These are the two rare plants that the first claim asks for.
    prove found.has(found[0]) and found.has(found[1]) and found[0] < found[1]
    rare = found
  }

  Listing { alone: core.flora.plants().filter(plant => not rare.has(plant)), rare }
}

// It's none if there's no sample to judge by.
fn rare_plants(core: Core, choice: Choice) -> List<Plant>? {
  require choice.selection.last < core.samples.size
  claim (result is none) == is_all_hatched(core, choice)
  claim if result is some(rare) {
    is_in_order(rare) and every plant: Plant {
      rare.has(plant) == (plant < core.flora.taxa.size and is_rare(plant, core, choice))
    }
  }

  var rare = core.flora.plants().filter(plant => choice.sum.has(plant)), is_any_counted = false
  for at in choice.selection.first..=choice.selection.last {
    invariant is_any_counted == any upper in choice.selection.first..at {
      core.samples[upper].counts.total(choice.sum) >= choice.min_grains
    }

    invariant every plant: Plant {
      rare.has(plant)
        == (plant < core.flora.taxa.size
          and choice.sum.has(plant)
          and every upper in choice.selection.first..at {
            is_scarce_in(core.samples[upper].counts, plant, choice)
          })
    }

    counts = core.samples[at].counts
    total = counts.total(choice.sum)
    if total < choice.min_grains { continue }
    is_any_counted = true
    rare.retain(plant => 100 * counts.of(plant) < 2 * total)
  }

  if is_any_counted { rare } else { none }
}
