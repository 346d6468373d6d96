// The outlines in the pollen diagram, as SVG paths. Across is a percentage of the pollen sum, and
// down is a place on the scale.
import ./core { Span }
import ./plants { Plant }
import ./profiles { Profile }
import ./scale { Scale }

// The longest runs of selected samples that are all sparse, or all well counted.
pub fn runs(profiles: [Profile?], selection: Span, is_sparse: Bool) -> List<Span> {
  var found = List<Span>()
  for sample in selection.first..=selection.last {
    if (profiles[sample] is none) != is_sparse { continue }
    if found.last()?.last == sample - 1 {
      found[found.size - 1].last = sample
    } else {
      found.push(Span { first: sample, last: sample })
    }
  }

  found
}

// The area from zero to the plants' combined percentage. It breaks off at sparse samples, so that
// it never shows a figure that can't be trusted.
pub fn silhouette(profiles: [Profile?], scale: Scale, plants: [Plant]) -> Text {
  var path = ""
  for run in runs(profiles, scale.selection, false) {
    (top, bottom) = (scale.top(run.first), scale.bottom(run.last))
    path.add("M0,{top}L{percent(profiles[run.first], plants)},{top}")
    for sample in run.first..=run.last {
      path.add("L{percent(profiles[sample], plants)},{scale.middle(sample)}")
    }

    path.add("L{percent(profiles[run.last], plants)},{bottom}L0,{bottom}Z")
  }

  path
}

fn percent(profile: Profile?, plants: [Plant]) -> F64 {
  (100.0 * plants.sum(plant => profile?.fraction(plant) else 0.0)).round_to(2)
}

// How wide a plant's column has to be, in whole tens of percent. Its name needs at least two.
pub fn column_width(profiles: [Profile?], selection: Span, plant: Plant) -> Int {
  shares = profiles[selection.first..selection.last + 1].filter_map(it => it?.share(plant))
  tens = shares.map(share => (10 * share.grains).ceil_div(share.total)).max() else 0
  10 * max(tens, 2)
}

// A bar from zero for each of the samples, as long as its entry in `lengths`.
pub fn bars(lengths: [Int], scale: Scale, samples: [Int]) -> Text {
  samples.map(at => "M0,{scale.top(at)}H{lengths[at]}V{scale.bottom(at)}H0Z").join("")
}
