// The outlines in the pollen diagram, as SVG paths. Across is a percentage of the pollen sum, and
// down is a place on the scale.
import ./choice { Choice }
import ./core { Span }
import ./counts { Counts, Share }
import ./profiles { Profile, joint_shares, profiles_of }
import ./rare { Entry }
import ./scale { Scale }

// What's hatched, wherever a choice is drawn.
pub fn sparse_runs(samples: [Counts], choice: Choice) -> List<Span> {
  require choice.selection.last < samples.size
  claim every sample: Int {
    result.any(run => run.has(sample))
      == (choice.selection.has(sample) and samples[sample].total(choice.sum) < choice.min_grains)
  }

  runs(profiles_of(samples, choice.sum, choice.min_grains), choice.selection, true)
}

// The longest runs of selected samples that are all sparse, or all well counted. A sparse sample is
// one that has no figure.
fn runs<T>(figures: [T?], selection: Span, is_sparse: Bool) -> List<Span> {
  require selection.last < figures.size
  claim every sample: Int {
    result.any(run => run.has(sample))
      == (selection.has(sample) and (figures[sample] is none) == is_sparse)
  }

  claim every at in 1..result.size { result[at - 1].last + 1 < result[at].first }

  var found = List<Span>()
  for sample in selection.first..=selection.last {
    if (figures[sample] is none) != is_sparse { continue }
    if found.last()?.last == sample - 1 {
      found[found.size - 1].last = sample
    } else {
      found.push(Span { first: sample, last: sample })
    }
  }

  found
}

// A share of each selected sample, from the top down, or none where it's sparse.
pub type Curve = List<Share?>

// It's none for a plant that's left out. `profiles` are those of the samples, by the same choice.
pub fn curve_of(entry: Entry, samples: [Counts], profiles: [Profile?], choice: Choice) -> Curve? {
  Span { first, last } = choice.selection
  match entry {
    :single(plant) => {
      at = try choice.sum.plants.find(plant)
      some(profiles[first..last + 1].map(profile => profile?.shares[at]))
    }
    :rare(plants) => joint_shares(samples[first..last + 1], plants, choice.sum, choice.min_grains)
  }
}

// The area from zero to the curve.
pub fn silhouette(curve: Curve, scale: Scale) -> Text {
  outline(curve, scale, share => share.fraction())
}

// The area from zero to the sum of the first `plants` chosen plants.
pub fn stacked_silhouette(profiles: [Profile?], scale: Scale, plants: Int) -> Text {
  selected = profiles[scale.selection.first..scale.selection.last + 1]
  outline(selected, scale, profile => profile.shares[..plants].sum(share => share.fraction()))
}

// There's a figure for each of the scale's samples. The outline breaks off at the sparse ones, so
// that it never shows a percentage that can't be trusted.
fn outline<T>(figures: [T?], scale: Scale, fraction_of: fn(T) -> F64) -> Text {
  var path = ""
  for run in runs(figures, Span { first: 0, last: figures.size - 1 }, false) {
    percents = figures[run.first..run.last + 1].map(figure => {
      counted = figure else panic("curves only run through well-counted samples")
      (100.0 * fraction_of(counted)).round_to(2)
    })

    first = scale.selection.first + run.first
    (top, bottom) = (scale.top(first), scale.bottom(first + percents.size - 1))
    path.add("M0,{top}L{percents[0]},{top}")
    for at, percent in percents { path.add("L{percent},{scale.middle(first + at)}") }
    path.add("L{percents[percents.size - 1]},{bottom}L0,{bottom}Z")
  }

  path
}

// How wide a curve's column has to be, in whole tens of percent. Its name needs at least two.
pub fn column_width(curve: Curve) -> Int {
  tens = curve.filter_map(it => it.map(share => (10 * share.grains).ceil_div(share.total))).max()
  10 * max(tens else 0, 2)
}

// A bar from zero for each of the samples, as long as its entry in `lengths`.
pub fn bars(lengths: [Int], scale: Scale, samples: [Int]) -> Text {
  samples.map(at => "M0,{scale.top(at)}H{lengths[at]}V{scale.bottom(at)}H0Z").join("")
}
