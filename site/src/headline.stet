// A sentence or two that say what the present choice shows, and what to try next.
import unicode
import ./choice { Choice }
import ./core { Core }
import ./counts { Share }
import ./plants { Flora, Plant }
import ./support { Support }
import ./words { depth_text }
import ./zones { Zoning }

// A marsh plant is pointed out once it takes this much of a sample's sum.
const swamping_fraction = 0.4

pub fn headline(core: Core, choice: Choice, zoning: Zoning, supports: [Support]) -> Text {
  if choice.sum.plants.is_empty() {
    return "No plants are in the sum, so there are no percentages. Click a group to put it back."
  }

  if zoning.counted.is_empty() {
    return "No selected sample has {choice.min_grains} grains in the sum. Add plants, or lower the minimum."
  }

  "{zones_found(choice, zoning, supports)} {advice(core, choice, zoning)}"
}

// Whether any choice could put a long name in the headline, which only names marsh plants.
pub fn may_have_long_name(flora: Flora) -> Bool {
  flora.taxa.any(taxon => taxon.group == :marsh and taxon.has_long_name())
}

fn zones_found(choice: Choice, zoning: Zoning, supports: [Support]) -> Text {
  count = supports.size + 1
  zones = count.with_noun("zone", "zones")
  asked = choice.zone_count else 0
  if count < min(asked, zoning.counted.size) {
    return "Only {zones}, since neighboring samples have the same percentages."
  }

  if count < asked { return "Only {zones}, for lack of well-counted samples." }
  if supports.is_empty() { return "1 zone, with no boundaries." }

  firm = supports.count(support => support.standing() == :firm)
  "{zones}, with {firm} of {supports.size.with_noun("boundary", "boundaries")} firm."
}

fn advice(core: Core, choice: Choice, zoning: Zoning) -> Text {
  if marsh_peak(core, choice, zoning) is some(peak) and peak.share.fraction() >= swamping_fraction {
    name = unicode.lower(core.flora.taxa[peak.plant].label)
    return "At {depth_text(peak.sample, core)} cm, {peak.share.percent()}% of the sum is {name}, "
      + "which squeezes every other percentage. Click “Marsh plants” to see the core without them."
  }

  "Drag along the core to select depths or ages, or click a plant's name to take it in or out."
}

data Peak { plant: Plant, sample: Int, share: Share }

// With only marsh plants in the sum, there's nothing for them to squeeze.
fn marsh_peak(core: Core, choice: Choice, zoning: Zoning) -> Peak? {
  marsh = core.flora.plants_in([:marsh])
  if choice.sum.coverage(:marsh, core.flora) != :whole or choice.sum.plants == marsh { return none }

  var peaks = List<Peak>()
  for sample in zoning.counted {
    for plant in marsh {
      share = core.samples[sample].counts.share(plant, choice.sum)
        else panic("it's chosen, and well counted")
      peaks.push(Peak { plant, sample, share })
    }
  }

  peaks.max_by(peak => peak.share.tenths())
}
