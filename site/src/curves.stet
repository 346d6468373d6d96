// The outlines in the pollen diagram, as SVG paths. Across is a percentage of the pollen sum, and
// down is a place on the scale.
import ./choice { Choice }
import ./core { Span }
import ./counts { Counts }
import ./profiles { Profile, profiles_of }
import ./scale { Scale }

// What's hatched, wherever a choice is drawn.
pub fn sparse_runs(samples: [Counts], choice: Choice) -> List<Span> {
  require choice.selection.last < samples.size
  claim every sample: Int {
    result.any(run => run.has(sample))
      == (choice.selection.has(sample) and samples[sample].total(choice.sum) < choice.min_grains)
  }

  runs(profiles_of(samples, choice.sum, choice.min_grains), choice.selection, true)
}

// The longest runs of selected samples that are all sparse, or all well counted.
fn runs(profiles: [Profile?], selection: Span, is_sparse: Bool) -> List<Span> {
  require selection.last < profiles.size
  claim every sample: Int {
    result.any(run => run.has(sample))
      == (selection.has(sample) and (profiles[sample] is none) == is_sparse)
  }

  claim every at in 1..result.size { result[at - 1].last + 1 < result[at].first }

  var found = List<Span>()
  for sample in selection.first..=selection.last {
    if (profiles[sample] is none) != is_sparse { continue }
    if found.last()?.last == sample - 1 {
      found[found.size - 1].last = sample
    } else {
      found.push(Span { first: sample, last: sample })
    }
  }

  found
}

// The area from zero to the combined percentage of the chosen plants numbered `from` up to `to`. It
// breaks off at sparse samples, so that it never shows a figure that can't be trusted.
pub fn silhouette(profiles: [Profile?], scale: Scale, from: Int, to: Int) -> Text {
  var path = ""
  for run in runs(profiles, scale.selection, false) {
    (top, bottom) = (scale.top(run.first), scale.bottom(run.last))
    path.add("M0,{top}L{percent(profiles[run.first], from, to)},{top}")
    for sample in run.first..=run.last {
      path.add("L{percent(profiles[sample], from, to)},{scale.middle(sample)}")
    }

    path.add("L{percent(profiles[run.last], from, to)},{bottom}L0,{bottom}Z")
  }

  path
}

fn percent(profile: Profile?, from: Int, to: Int) -> F64 {
  counted = profile else panic("curves only run through well-counted samples")
  (100.0 * counted.shares[from..to].sum(share => share.fraction())).round_to(2)
}

// How wide the column of the chosen plant numbered `at` has to be, in whole tens of percent. Its
// name needs at least two.
pub fn column_width(profiles: [Profile?], selection: Span, at: Int) -> Int {
  shares = profiles[selection.first..selection.last + 1].filter_map(it => it?.shares[at])
  tens = shares.map(share => (10 * share.grains).ceil_div(share.total)).max() else 0
  10 * max(tens, 2)
}

// A bar from zero for each of the samples, as long as its entry in `lengths`.
pub fn bars(lengths: [Int], scale: Scale, samples: [Int]) -> Text {
  samples.map(at => "M0,{scale.top(at)}H{lengths[at]}V{scale.bottom(at)}H0Z").join("")
}
