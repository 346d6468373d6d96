# Pollen Core Zones

A pollen dashboard for a core of lake mud, invented or your own. It recalculates every percentage as
you choose plants and depths, divides the core into zones, and shows which boundaries survive other
choices.

It's written in Stet, whose pages are experimental, and has only been tried in Chromium.

    stet run --watch    # serves it at http://127.0.0.1:8080, and needs Node 22.15 or later
    stet test           # runs the tests, some of them in Chromium
                        # with --scripts, it runs those in test/ too, which need Python 3.10
    stet prove          # proves the claims
    stet release        # writes the site to site/dist

## Using it

- **Click a plant group,** or a plant's name, to take it in or out of the pollen sum. Start with
  "Marsh plants": the forest's collapse at 3 m was only a sedge swamp.
- **Drag along the core,** by depth or by age, to select samples. Drag the selection or its ends to
  adjust it, press Escape to take a drag back, and double-click for all depths. Dragging over the
  diagram zooms in.
- **Point at the diagram** for a sample's grains, or at the grid to compare two samples. Both take
  the focus, and then the arrow keys do the same.
- **Read the lanes** to see how other choices zone the core. Click one to take it up, or pin up to
  eight of your own. They span just the selection, as the diagram does. Each choice is zoned and
  judged whole, and a zone that goes on beyond the selection is cut off square.
- **Tick "Combine rare plants"** to show those that never reach 2% as one, and make room.
- The last 1,000 changes can be undone, until a reload. The address holds the core, your choices and
  your pins, so it can be shared. One that can't be read is left there until you change something.
- "Download samples" gives the selection's zones, and the chosen plants' counts and percentages, as
  CSV.
- "Open core" reads your own core from a CSV file. "Save core" downloads the whole present core in
  the same form, whatever is chosen.
- **Print it** with Chromium's default settings, on upright A4 or Letter, and it has every mark that
  the screen does. The whole diagram is shrunk to the paper's width, so with many plants its names
  are very small. "Combine rare plants" makes room. No row of the table is split between sheets.
- **In high contrast,** the groups' buttons take the theme's colors, and the chosen ones are ticked.
  The hatching, the diamonds, the grid's key and the plants' colors stay, and the lanes' zones are
  outlined.

## A core's file

    Depth,Age,Sedges,Beech,Oak
    Group,,Marsh plants,Trees,Trees
    0,-50,,,
    0.5,,10,40,70
    38.5,,2,10,
    100,2950,600,108,72

- The first row is "Depth", "Age" and the names of 1 to 60 plants. A name has 1 to 40 characters,
  and names have to differ by more than case.
- The second is "Group", an empty cell, and each plant's group: Trees, Shrubs, Herbs, Marsh plants
  or Water plants.
- Each later row has a depth in centimeters, from 0 to 9999.9, with one decimal at most. Depths
  increase, at any spacing.
- At least two rows have an age, in whole years from -999 to 999999. Ages increase too.
- A row with an age and no counts is only a date. Any other is a sample, in which an empty count is
  0. Counts are whole, and never negative. There are 2 to 300 samples, each with 10,000 grains at
  most.
- A byte order mark, spaces around cells, rows with only empty cells, and the case of headings and
  groups are ignored. Every other row has as many cells as the first.
- The file is UTF-8. A name with a comma, a quote or a line break goes in quotes, as usual in CSV.
  Numbers are plain digits, so "1,200", "+5", "1e3" and a count of "62.0" are refused.

A file is taken whole and exactly, or it's refused and nothing changes. The message says what's
wrong, with the first bad line and its column, and stays until it's dismissed or another file is
tried. Saving any core and opening that file gives the same plants, groups, depths, dates and
counts. So "Save core" writes each name just as it is, even one such as "=Oak" that a spreadsheet
would run. "Download samples" puts a mark before that.

An opened core works as an invented one does.

- Its plants come by group, and then in the file's order, in shades of their group's color. A group
  with no plants has no button, and the six usual sums go by the file's groups.
- Samples are drawn at their true depths. A sample's band reaches halfway to each neighbor, and at
  the core's ends as far outward as inward. The depth slider moves a sample at a time.
- Ages follow straight lines between the dates, carried on past both ends. Every date within the
  drawn core is marked, where an invented core leaves out its lake bed's. A range with a negative
  age has "to" for its dash. At every depth, "Download samples" rounds the exact age down to a whole
  year, so -75.7 is -76. The page gives the nearest ten years, and the older in a tie.
- Opening a file chooses all of its plants and depths, and drops the pins. The minimum, the number
  of zones, the axis and "Combine rare plants" stay. "New core" does the same when it leaves an
  opened core. Either is one step to undo.
- The browser keeps the opened core that was last shown, or the page says that it can't. Counts
  never leave the device, or go in the address. So a link to an opened core works only where that
  same core is kept. Anywhere else, the page says that it needs its file, and shows the first core.
  Two files hold the same core if "Save core" would give the same text, whatever they're called. Of
  several tabs, it's the one that was last changed or returned to whose core is kept.

## The rules

1. Zones contain only adjacent samples, and every selected sample belongs to exactly one.
2. Percentages always come from the whole grain counts of the chosen plants.
3. Samples with too few grains are marked, and never define a boundary alone.

Where the brief was silent, the page decides as follows.

- A plant that's left out keeps its count, but has no percentage. Percentages are rounded one at a
  time, so those shown may not add up to exactly 100.
- A sample is *sparse* if the chosen plants have fewer grains than the minimum, which starts at 100.
  It's hatched, and left out of the curves, the grid and the clustering. It joins the zone of the
  well-counted sample that's nearest in centimeters, or the upper one in a tie, and its grains count
  in that zone's percentages. If every selected sample is sparse, they make one zone. The other
  rules count samples, whatever their spacing.
- Clustering is CONISS on square roots. No boundary parts two neighboring well-counted samples whose
  unrounded percentages are the same for every chosen plant. There are as many zones as were asked
  for, or one for each run of such samples if that's fewer, and then the headline says why. Sparse
  samples don't break a run.
- "Automatic" picks up to 12 zones by the broken stick test. Unlike the published test, it retries a
  weak split together with the next, since an episode that comes and goes would otherwise be missed.
- Similarity is the pollen in common: each plant's smaller percentage, added up.
- Each boundary is tried against six usual pollen sums, the upper and lower two thirds of the
  selection, the whole core and any pins. Apart from a pin, each of these trials changes only what
  its name says, and keeps your minimum and your number of zones.
- A boundary reaches from the well-counted sample above it to the one below. With five or more
  sparse samples between those, it's *unplaced*. It still divides the zones, but no trial can judge
  it. It has a double line and "?" for a score, and the table gives those two samples' depths.
- Your boundaries are paired off with each trial's. Two can be paired if both are placed, they
  touch, their lines are within two samples, and the trial has a well-counted sample within two
  samples on each side of yours. The nearest lines are paired first. In a tie it's your upper
  boundary, and then the trial's upper one. No boundary is in two pairs.
- A paired boundary survives. An unpaired one can't be judged if it's unplaced, if the trial lacks
  those well-counted samples, or if an unpaired boundary of the trial's touches it. Otherwise it
  vanishes.
- If only one of a trial's plants has grains in its selected samples, sparse ones included, it can't
  judge any boundary, since that plant is 100% throughout. A trial with two such plants judges as
  usual, even if their percentages never change.
- Two choices are *repeats* if they differ only in plants that have no grains in their selected
  samples. Only the first has a vote, and neither has if one is yours. That goes for pins too. A
  lane with no vote says "repeat", or "yours" if it's exactly your choice. So adding a plant with no
  grains changes no zone and no score. But one grain makes a plant count, even in a sparse sample,
  so a single stray grain can give a lane a vote and change a score.
- Where boundaries are crowded, their verdicts and scores move apart, and keep their order. A zone
  that's too thin for its letter is drawn without it.

## Rare plants

A plant is *rare* if it's under 2% in every selected sample that isn't hatched, so the rare plants
change with your choices. With "Combine rare plants" ticked, they give way to a single entry, "Rare
plants", after the other plants. Its grains and its percentage are theirs added together.

- In the diagram it's one gray curve, on the same scale as the others, and its name isn't a button.
  A line under the diagram names the plants in it, in their usual order. It's one row in the
  sample's list, and the last two columns of "Download samples".
- If fewer than two plants are rare, or every selected sample is hatched, nothing is combined, and
  the line says "No plants to combine."
- The stacked column, the dots and the zones' leading plants still show each plant by itself.
- The box starts unticked, and then there's no line. Like the axis, it's kept in the address, is one
  step to undo, stays when the core changes, and is no part of a pin or a lane.
- Ticking it never changes the zones or their scores. No plant goes missing: each is shown by itself
  or among the rare plants, and never both.

Where the ticket was silent, the page decides as follows.

- A plant that's left out of the sum has no percentage, so it's never rare. It keeps its row, and
  its name can be clicked to bring it back. To leave out just one rare plant, untick the box first.
- Nothing is rounded until it's shown. A plant at 1.96% is rare, though it reads 2.0%, and the
  entry's percentage comes from its grains, and not from its plants' rounded percentages.
- A file's own plant that's called "Rare plants" is a plant like any other, and keeps that name.

## A limit of "Automatic"

With few plants chosen, it can find zones in chance. On 96 samples that differ only by the luck of
counting, it found zones in 54 of 100 tries with two plants, 10 with three, and none with five.
Short selections fare worse. Without the retry, those are 16, 5 and none, but it would miss some
real episodes.

## What's proved

These hold for any core, invented or opened, and any choice of its plants and depths. The proofs
cover the calculations. That the page gives them the right values, and draws or prints their answers
rightly, is only tested. Zoning is also proved to finish without a crash. The other proofs hold
whenever a calculation gives an answer.

- **Zones** (zones.stet). Each zone is an unbroken run of samples. Every selected sample is in
  exactly one, and no other sample is in any. A boundary never parts two neighboring well-counted
  samples with the same percentages. You get as many zones as you ask for, unless there are too few
  places left for a boundary, and then every such place gets one. There are never more than 12
  zones. Which places are picked, and how many zones "Automatic" finds, is only tested.
- **Sparse samples** (profiles.stet, zones.stet, curves.stet). A selected sample is treated as
  sparse, and picked for hatching, exactly when it's under the minimum. It joins the zone of the
  well-counted sample that's nearest in centimeters, or the upper in a tie. Every boundary lies
  between two well-counted samples, and if there are several zones, each has a well-counted sample.
  Changing the counts of samples that stay sparse, of samples outside the selection, or of plants
  that are left out, can't change the zones.
- **Percentages** (counts.stet, profiles.stet, report.stet). A plant's percentage is its whole
  grains out of the chosen plants' grains, so a plant that's left out changes none. Before rounding,
  a sample's percentages come to exactly 100. Each is rounded to the nearest tenth, so those shown
  may not. A zone's leading plants are its three commonest chosen ones, in order, out of all its
  grains together. Turning a percentage into the number that's drawn or clustered is only tested.
- **Choosing plants** (plants.stet). Taking a plant or a group in or out changes no other.
- **Rare plants** (rare.stet, counts.stet, profiles.stet). The plants that are combined are exactly
  the rare ones, if the box is ticked, two or more are rare and some selected sample isn't hatched.
  Otherwise there are none. Each plant is listed by itself or among them, never both, and in the
  usual order. Their percentage is their grains together, out of the pollen sum.
- **Ages** (ages.stet, words.stet). A sample's age is read off the line through the dates on either
  side of it, or the nearest two if it's past an end, and rounded down to a whole year. From that,
  the page's figure is the exact age's nearest ten years, and the older in a tie. The unrounded ages
  that place things in a drawing are only tested.
- **The rows of "Download samples"** (report.stet). There's one for each selected sample, from the
  top down, with its zone, its pollen sum, and each chosen plant's grains and percentage. Plants
  that are combined have one pair of cells in place of their own, at the end. It says "yes" for too
  few grains exactly when the sample is under your minimum, and has the sample's age. The zones'
  letters, that the right plants are combined in the file, and that each heading is over its own
  column, are only tested.
- **Trials** (trials.stet). Each trial differs from your choice only as its name says, and is zoned
  by its own choice. All the trials in the rules above are run, apart from those of depths that
  would be just yours. A trial has a vote exactly when it repeats neither your choice nor an earlier
  trial.
- **Survival** (survival.stet, pairing.stet). Boundaries are paired off, and each survives, vanishes
  or can't be judged, exactly as the rules above say. So no boundary of a trial counts for two of
  yours, an unplaced one is never paired, and a trial in which only one plant has grains judges
  none. A score counts just the trials that have a vote and can judge. It's firm from three quarters
  up, and fragile at half or less. Verdicts are also compared with a slow version
  (plain_survival.tests).
- **Crowded scores and verdicts** (spacing.stet). Their places are in order, a set distance apart,
  and within the drawing. That the distance is enough, and that they stay near their boundaries, is
  only tested.
- **Pins** (pins.stet). There are never more than eight, or two the same. Adding or removing one
  leaves the others as they were.
- **Opening or leaving your own core** (setup.stet). This chooses all of the next core's plants and
  depths, drops the pins, and keeps the minimum, the number of zones, the axis and "Combine rare
  plants". Undoing it is only tested. So is "New core" from one invented core to another, which
  keeps your plants and pins.
- **Files** (depth.stet, core_reader.stet). A depth that the page writes is read back as the same
  depth. A plant's count is the number in its column's cell, or 0 if that's empty. The rest is only
  tested, including reading the depths and ages that you wrote, finding the rows and each plant's
  column, and refusing a bad file.

## What's only tested

- That the boundaries are in the best places, and the broken stick test. On generated cores and
  choices, both are compared with a slow version that works from the raw counts
  (plain_zoning.tests), but not with any other program. Those cores are both invented and opened.
- That a file is taken exactly or refused, and that a saved core opens the same. Generated files
  with awkward names are compared with what they say, and each limit is tried (core_reader.tests).
- That adding a plant with no grains changes no zone and no score, on generated cores, choices and
  pins (empty_plants.tests).
- That ticking "Combine rare plants" leaves the zones and their scores alone (combining.tests,
  report.tests). The box is no part of a choice, so zoning and the trials are never told of it.
- Similarity, the tree of clusters, the invented cores, links and keeping a core.
- All that's drawn or printed. Page tests measure where the zones, boundaries and hatching are in
  the diagram, the grid and the lanes, and that the lanes span the selection by depth and by age.
  They read back the headline, curves, bars, table and file, and also try interrupted drags, the
  keyboard, undo, reloads, damaged links and a random session. For an opened core with uneven
  depths, the three rules are read back and compared with its file (opened.tests).
- That the page can be read, at 17 widths from 360 to 1,440 pixels and the usual size of text
  (layout.tests). The table's cells have to fit, and the controls, panels, axis labels, verdicts,
  scores and letters have to keep apart. Where its plants don't fit, as below 940 pixels, the
  diagram scrolls sideways, and says so. Each of 60 plants' names is clicked at 390 and 1,440.
- Printouts. For the first core and some generated ones, Chromium's PDF is read back for the marks,
  and for a diagram, lane or row that's split between sheets (test/paper.py). The widths are
  measured with the print styles on (printing.tests). No real printer has been tried.
- High contrast, in Chromium's imitation of it, light and dark. Pictures of the first core are
  measured for marks that are lost, and for text under 4.5 to 1 (test/contrast.py). It hasn't
  been tried on Windows itself.

## What's checked as it runs

A selection, a minimum and a number of zones are checked against their limits whenever one is made,
and a link that breaks them is refused. A core is checked as it's made, for 1 to 60 plants and 2 to
300 samples whose depths increase, and the proofs start from that. A kept core is checked like any
file. Outside zoning, an index or a sum that isn't proved safe is checked each time, and none of the
three rules depends on that.

## The code

It's all in site/src. The rules have no vars or views, and run from `plants`, `counts` and
`profiles` through `cluster` and `zones` to `trials`, `pairing` and `survival`. `invent` and
`core_reader` make a core, and `core_writer` saves one. `rare` says which plants are combined.
`scale`, `spacing`, `curves`, `tree`, `similarity` and `slide` work out the drawings. `study` holds
the state, `kept` keeps a core in the browser, and `app` puts the views together.

The page uses Stet's look, data table, range slider, dialog, tooltips, toasts, shortcuts, icons,
undo and the file button of uploads. It leaves out the rest of uploads, since nothing is sent, and a
refusal isn't a toast, since the next file has to clear it. It leaves out extra/zoomable, since
zooming here selects samples and zones them again, where that part magnifies a picture. It leaves
out extra/panes, since the page scrolls and doesn't fill the window. The rulers are drawn by hand,
since the range slider can't sweep out or slide a range along a scale of ages, and that slider is
beside them for the keyboard.
