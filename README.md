# Pollen Core Zones

A pollen dashboard for an invented core of lake mud. It recalculates every percentage as you choose
plants and depths, divides the core into zones, and shows which boundaries survive other choices.

It's written in Stet, whose pages are experimental, and has only been tried in Chromium.

    stet run --watch    # serves it at http://127.0.0.1:8080, and needs Node 22.15 or later
    stet test           # runs the tests, some of them in Chromium
    stet prove          # proves the claims
    stet release        # writes the site to site/dist

## Using it

- **Click a plant group,** or a plant's name, to take it in or out of the pollen sum. Start with
  "Marsh plants": the forest's collapse at 3 m was only a sedge swamp.
- **Drag along the core,** by depth or by age, to select samples. Drag the selection or its ends to
  adjust it, press Escape to take a drag back, and double-click for all depths. Dragging over the
  diagram zooms in.
- **Point at the diagram** for a sample's grains, or focus it and use the arrow keys. Point at the
  grid to compare two samples.
- **Read the lanes** to see how other choices zone the core. Click one to take it up, or pin up to
  eight of your own.
- Every change can be undone. The address holds the core and your choices, so it can be shared.
  "Download samples" gives the selection's counts, percentages and zones as CSV.

## The rules

1. Zones contain only adjacent samples, and every selected sample belongs to exactly one.
2. Percentages always come from the whole grain counts of the chosen plants.
3. Samples with too few grains are marked, and never define a boundary alone.

Where the brief was silent, the page decides as follows.

- A plant that's left out keeps its count, but has no percentage. Percentages are rounded one at a
  time, so those shown may not add up to exactly 100.
- A sample is *sparse* if the chosen plants have fewer grains than the minimum, which starts at 100.
  It's hatched, and left out of the curves, the grid and the clustering. It joins the zone of the
  nearest well-counted sample, or the upper one in a tie, and its grains count in that zone's
  percentages. If every selected sample is sparse, they make one zone.
- Clustering is CONISS on square roots. "Automatic" picks up to 12 zones by the broken stick test.
  Unlike the published test, it retries a weak split together with the next, since an episode that
  comes and goes would otherwise be missed.
- Similarity is the pollen in common: each plant's smaller percentage, added up.
- Each boundary is tried against six usual pollen sums, the upper and lower two thirds of the
  selection, the whole core and any pins. It survives one that has a boundary within one
  well-counted sample of it. A choice has no vote if it's the present one, if it repeats another, or
  if it lacks a well-counted sample within two samples on either side.

## What's proved

These hold for any counts and any choice, for calls that return.

- **Zones** (zones.stet). Each zone is an unbroken run of samples. Every selected sample is in
  exactly one, and no other sample is in any.
- **Percentages** (counts.stet). A plant's share is its whole grains out of the chosen plants'
  grains. A sample's shares come to exactly 100%, a plant that's left out changes none of them, and
  each is rounded to the nearest tenth of a percent.
- **Sparse samples** (profiles.stet, zones.stet). A sample is treated as sparse exactly when it's
  under the minimum. Every boundary lies between two well-counted samples, and if there are several
  zones, each has a well-counted sample. Changing the counts of samples that stay sparse, or of
  plants that are left out, can't change the zones.
- **Survival** (survival.stet). A choice can't judge a boundary unless it has well-counted samples
  above and below it, and a boundary that it finds in the same place is never said to vanish.

## What's only tested

- That the boundaries are in the best places, and that there are as many as were asked for. The
  proofs would allow one big zone. Clustering is compared with a slow version that works from the
  definition, but not with any other program.
- The broken stick test, the survival scores, similarity, ages, links and the CSV file.
- All that's drawn or printed, including the hatching. Page tests read back the curves, bars, grid,
  lanes and table, and try interrupted drags, undo, damaged links and a random session.

## The code

It's all in site/src. The rules have no vars or views, and run from `plants`, `counts` and
`profiles` through `cluster` and `zones` to `trials` and `survival`. `invent` makes a core, and
`scale`, `curves`, `tree`, `similarity` and `slide` work out the drawings. `study` holds the state,
and `app` puts the views together.

The page uses Stet's look, data table, range slider, dialog, tooltips, toasts, shortcuts, icons and
undo. It leaves out extra/zoomable, since zooming here selects samples and zones them again, where
that part magnifies a picture. It leaves out extra/panes, since the page scrolls and doesn't fill
the window. The rulers are drawn by hand, since the range slider can't sweep out or slide a range
along a scale of ages, and that slider is beside them for the keyboard.
