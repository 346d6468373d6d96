# Pollen Core Zones

Pollen that settles in a lake is buried in its mud, so a *core* of that mud records how the
vegetation changed. An analyst cuts the core into *samples*, counts each plant's grains, and groups
neighboring samples that are alike into *zones*. But one abundant marsh plant can distort every
percentage, and so make a *boundary* between zones where the forest never changed.

This page lets you choose which plants and depths to include. It works out the percentages and the
zones again as you go, and shows which boundaries survive other choices. It can invent a core or
open your own, and it runs in the browser with no server.

## Start it, and zone a core

The page is written in Stet, and needs Node 22.15 or later. Run this, and go to
http://127.0.0.1:8080.

    stet run --watch

1. Save these lines as mere.csv.

   ```csv
   Depth,Age,Sedges,Beech,Oak,Grasses
   Group,,Marsh plants,Trees,Trees,Herbs
   0,-50,,,,
   0.5,,10,40,70,280
   10,,12,48,62,278
   20,,8,36,76,280
   38.5,,2,10,8,
   40,,10,110,70,10
   50,950,,,,
   60,,14,104,70,12
   100,2950,600,108,72,10
   120,,560,112,66,12
   ```

2. Click "Open core", and pick that file. The diagram draws a curve for each plant. The sample at
   38.5 cm has too few grains to trust, so it's *hatched*, or covered with stripes. The table at the
   foot of the page has three zones.

   | Zone | Depth      | Boundary below |
   |------|------------|----------------|
   | A    | 0.5–20 cm  | 4/4 Firm       |
   | B    | 38.5–60 cm | 1/3 Fragile    |
   | C    | 100–120 cm |                |

3. Look at "Which boundaries survive?" Each strip there is a *lane*, which zones the core by another
   choice, such as "Trees only". The *score* 1/3 means that three of those choices can judge the
   lower boundary, and only one finds it.

4. Click "Marsh plants". That takes the sedges out of the *pollen sum*, which is the total that
   percentages are taken of. The fragile boundary was only a sedge swamp, and it goes.

   | Zone | Depth       | Boundary below |
   |------|-------------|----------------|
   | A    | 0.5–20 cm   | 4/4 Firm       |
   | B    | 38.5–120 cm |                |

"New core" invents a core to try, and "How to read it" explains the drawings.

## The rules

Three rules hold whatever you do, and the rest fill them in.

1. Zones contain only adjacent samples, and every selected sample belongs to exactly one.
2. Percentages always come from the whole grain counts of the chosen plants.
3. Samples with too few grains are marked, and never define a boundary alone.

### Making a choice

A *choice* is the plants in the pollen sum, the selected samples, the *minimum* of grains that a
sample needs, and the number of zones.

- Click a group, or a plant's name, to take it in or out of the sum. A plant that's left out keeps
  its count, but has no percentage.
- Drag along the core, by depth or by age, to select samples. Drag the selection or its ends to
  adjust it, press Escape to take a drag back, and double-click for all depths. Dragging over the
  diagram zooms in. The depth slider moves a sample at a time.
- Point at the diagram for a sample's grains, or at the grid to compare two samples. Both take the
  focus, and then the arrow keys do the same. Two samples' similarity is their pollen in common,
  which is each plant's smaller percentage, added up.
- Click a lane's name to take up its choice. "Pin this choice" gives yours a lane of its own, called
  a *pin*. You can have up to eight, all different.
- The last 1,000 changes can be undone, until a reload.
- The address holds the core, your choice, your pins, the axis and "Combine rare plants", so it can
  be shared. One that can't be read is left there until you change something.

### Percentages and zones

- Nothing is rounded until it's shown. Percentages are then rounded one at a time, to the nearest
  tenth, so those shown may not add up to exactly 100.
- A sample is *sparse* if the chosen plants have fewer grains than the minimum, which starts at 100.
  Any other is *well counted*. A sparse sample is hatched, and left out of the curves, the grid and
  the clustering.
- A sparse sample joins the zone of the well-counted sample that's nearest in centimeters, or the
  upper one in a tie, and its grains count in that zone's percentages. If every selected sample is
  sparse, they make one zone. All the other rules count samples, whatever their spacing.
- The well-counted samples are clustered by joining the most alike neighbors again and again, which
  is the method CONISS, on square roots. No boundary parts two neighboring well-counted samples
  whose percentages are the same for every chosen plant.
- There are as many zones as you ask for, or one for each run of such samples if that's fewer, and
  then the headline says why. Sparse samples don't break a run.
- "Automatic" picks up to 12 zones by the broken stick test, which keeps the splits that explain
  more than chance would. Unlike the published test, it retries a weak split together with the
  next, since an episode that comes and goes would otherwise be missed.
- A zone's leading plants are its three commonest chosen ones, out of all its grains together.

### Scores

Each lane but your own is a *trial*. The trials are six usual pollen sums, the upper and lower two
thirds of the selection, the whole core and any pins. Apart from a pin, each changes only what its
name says, and keeps your minimum and your number of zones.

- A boundary reaches from the well-counted sample above it to the one below, and its line is where
  its zones meet. With five or more sparse samples in it, it's *unplaced*. It still divides the
  zones, but it has a double line and "?" for a score, and the table gives its two samples' depths.
- Your boundaries are paired off with each trial's. Two can be paired if both are placed, they
  touch, their lines are within two samples, and the trial has a well-counted sample within two
  samples on each side of yours. The nearest lines are paired first. In a tie it's your upper
  boundary, and then the trial's upper one. No boundary is in two pairs.
- A paired boundary *survives*. An unpaired one *can't be judged* if it's unplaced, if the trial
  lacks those well-counted samples, or if an unpaired boundary of the trial's touches it. Otherwise
  it *vanishes*.
- If only one of a trial's plants has grains in its selected samples, it can't judge any boundary,
  since that plant is 100% throughout. A trial with two such plants judges as usual, even if their
  percentages never change.
- Two choices are *repeats* if they differ only in plants that have no grains in their selected
  samples. Only the first has a vote, and neither has if one is yours. That goes for pins too. A
  lane with no vote says "repeat", or "yours" if it's exactly your choice. So adding a plant with no
  grains changes no zone and no score.
- In those last two rules, one grain makes a plant count, even in a sparse sample.
- A score is how many trials a boundary survives, out of those that have a vote and can judge it.
  It's "Firm" from three quarters up, "Fragile" at half or less, and "Shaky" in between. If none can
  judge a boundary that's placed, it's "Untried".

### Rare plants

A chosen plant is *rare* if it's under 2% in every selected sample that's well counted, so the rare
plants change with your choice. A plant at 1.96% is rare, though it reads 2.0%. With "Combine rare
plants" ticked, they give way to one entry, "Rare plants", after the other plants. It has their
grains added together, and its percentage comes from those.

- In the diagram it's one gray curve, on the same scale as the others, and a line under the diagram
  names the plants in it, in their usual order. It's one row in the sample's list, and the last two
  columns of "Download samples". Each plant is shown by itself or in it, and never both.
- Its name isn't a button, so untick the box to leave out just one rare plant. A plant that's left
  out is never rare. It keeps its row, and its name can be clicked to bring it back.
- If fewer than two plants are rare, or every selected sample is sparse, nothing is combined, and
  the line says "No plants to combine."
- The box never changes the zones or their scores. The stacked column, the dots and the zones'
  leading plants still show each plant by itself.
- The box starts unticked, and then there's no line. Like the axis, it's one step to undo, and is no
  part of a pin or a lane.
- A file's own plant that's called "Rare plants" is a plant like any other, and keeps that name.

### A core's file

- The first row is "Depth", "Age" and the names of 1 to 60 plants. A name has 1 to 40 characters,
  and names have to differ by more than case.
- The second is "Group", an empty cell, and each plant's group, which is Trees, Shrubs, Herbs, Marsh
  plants or Water plants.
- Each later row has a depth in centimeters, from 0 to 9999.9, with one decimal at most. Depths
  increase, at any spacing.
- At least two rows have an age, in whole years from -999 to 999999. Ages increase too.
- A row with an age and no counts is only a date. Any other is a sample, in which an empty count is
  0. Counts are whole, and never negative. There are 2 to 300 samples, each with 10,000 grains at
  most.
- A byte order mark, spaces around cells, rows with only empty cells, and the case of headings and
  groups are ignored. Every other row has as many cells as the first.
- The file is UTF-8. A name with a comma, a quote or a line break goes in quotes, as usual in CSV.
  Numbers are plain digits, so "1,200", "+5", "1e3" and a count of "62.0" are refused.

A file is taken whole and exactly, or it's refused and nothing changes. The message says what's
wrong, with the first bad line and its column, and stays until it's dismissed or another file is
tried.

### Opening, keeping and saving a core

- An opened core works as an invented one does. Its plants come by group, and then in the file's
  order, in shades of their group's color. A group with no plants has no button, and the six usual
  sums go by the file's groups.
- Opening a file chooses all of its plants and depths, and drops the pins. "New core" does the same
  when it leaves an opened core, but keeps your plants and pins after an invented one. Each is one
  step to undo, and keeps the minimum, the number of zones, the axis and "Combine rare plants".
- The browser keeps the opened core that was last shown, or the page says that it can't. Of several
  tabs, it keeps the core of the one that was last changed or returned to.
- Counts never leave the device, or go in the address. So a link to an opened core works only where
  that same core is kept. Anywhere else, the page says that it needs its file, and shows the first
  core. Two files hold the same core if "Save core" would give the same text, whatever they're
  called.
- "Save core" downloads the whole core as a file of that form, whatever is chosen. Opening it gives
  the same plants, groups, depths, dates and counts. So each name is written just as it is, even one
  such as "=Oak" that a spreadsheet would run.
- "Download samples" gives the selected samples' zones, and the chosen plants' counts and
  percentages, as CSV. It puts a mark before a name that a spreadsheet would run.

### Ages and drawings

- Ages follow straight lines between the dates, carried on past both ends. The page gives the
  nearest ten years, and the older in a tie. "Download samples" rounds the exact age down to a whole
  year, so -75.7 is -76. A range with a negative age has "to" for its dash.
- A diamond marks every date within the drawn core, apart from an invented core's lake bed.
- Samples are drawn at their true depths. A sample's band reaches halfway to each neighbor, and at
  the core's ends as far outward as inward.
- The lanes span just the selection, as the diagram does. Each trial is zoned and judged whole, and
  a zone that goes on beyond the selection is cut off square.
- Where boundaries are crowded, their verdicts and scores move apart, and keep their order. A zone
  that's too thin for its letter is drawn without it.
- Where its plants don't fit, as below 940 pixels, the diagram scrolls sideways, and says so.
- Printed with Chromium's default settings, on upright A4 or Letter, the page has every mark that
  the screen does. The whole diagram is shrunk to the paper's width, and no row of the table is
  split between sheets.
- In high contrast, the groups' buttons take the theme's colors, and the chosen ones are ticked. The
  hatching, the diamonds, the grid's key and the plants' colors stay, and the lanes' zones are
  outlined.

## Limits

- With few plants chosen, "Automatic" can find zones in chance. On 96 samples that differ only by
  the luck of counting, it found zones in 54 of 100 tries with two plants, 10 with three, and none
  with five. Short selections fare worse. Without its retry, those figures are 16, 5 and none.
- With a set number of zones, chance alone can get "Firm" boundaries, since every trial has to draw
  as many lines as you do.
- A single stray grain can give a lane a vote, and so change a score.
- Ages that are carried on above the first date can be far in the future. Dating the top of the core
  avoids that.
- A refusal can name the wrong column after a name with a line break. Text that isn't UTF-8 is
  reported ahead of an earlier bad line, and on line 1 if lines end in CR alone.
- A file that's cut off just after its last comma is taken, since an empty count is 0.
- A file's own "Rare plants" can give "Download samples" two pairs of columns with the same
  headings.
- A reload within 0.4 s can lose the last change, and returning to an older tab replaces the kept
  core.
- With many plants, the printed diagram's names are very small. "Combine rare plants" makes room.
- Stet's pages are experimental, and this one has only been tried in Chromium. It hasn't been tried
  on a real printer, or in Windows' own high contrast.

## What's proved, and what's only tested

    stet prove           # proves the claims
    stet test            # runs the tests, some of them in Chromium
    stet test --scripts  # also runs those in test/, which need Python 3.10

### Proved

The proofs cover the calculations, for any core and any choice. That the page gives them the right
values, and draws or prints their answers rightly, is only tested. Zoning is proved to finish
without a crash, and the other proofs hold whenever a calculation gives an answer.

- **Zones** (zones.stet). Each is an unbroken run, every selected sample is in exactly one, and no
  other sample is in any. No boundary parts well-counted neighbors with the same percentages. You
  get as many zones as the rules say when you ask for a number, and never more than 12.
- **Sparse samples** (profiles.stet, zones.stet, curves.stet). A selected sample is treated as
  sparse, and picked for hatching, exactly when it's under the minimum, and it joins the zone that
  the rules say. Every boundary lies between two well-counted samples, and if there are several
  zones, each has one. The zones don't depend on the counts of samples that stay sparse, of samples
  outside the selection, or of plants that are left out.
- **Percentages** (counts.stet, profiles.stet, report.stet). Each is a plant's whole grains out of
  the chosen plants' grains, and is rounded as the rules say. Before rounding, a sample's come to
  exactly 100. A zone's leading plants are the right ones, in order.
- **Choosing** (plants.stet, pins.stet). Taking a plant, a group or a pin in or out changes no
  other. There are never more than eight pins, or two the same.
- **Trials** (trials.stet). All those in the rules are run, apart from depths that would be just
  yours. Each differs from your choice only as its name says, is zoned by its own choice, and has a
  vote exactly when it repeats neither your choice nor an earlier trial.
- **Verdicts and scores** (survival.stet, pairing.stet, support.stet). Boundaries are paired off,
  judged and scored exactly as the rules say. Both sides of a zone survive only if the trial has a
  line for each, and a boundary that's found again in the same place never vanishes.
- **Rare plants** (rare.stet, counts.stet, profiles.stet). Exactly those that the rules say are
  combined. Each plant is listed by itself or among them, never both, and in the usual order. Their
  entry comes last, and its percentage is their grains together, out of the pollen sum.
- **Ages** (ages.stet, words.stet). A sample's age is read off the right line, and rounded as the
  rules say, both for the download and for the page.
- **The rows of "Download samples"** (report.stet). There's one for each selected sample, from the
  top down, with its age, its zone, its pollen sum, and whether it has too few grains. It then has
  each chosen plant's grains and percentage, with one pair at the end for any that are combined.
- **Crowded verdicts and scores** (spacing.stet). Their places are in order, a set distance apart,
  and within the drawing.
- **Opening or leaving your own core** (setup.stet). It resets and keeps what the rules say.
- **Files** (depth.stet, core_reader.stet). A depth that the page writes is read back as the same
  depth. A plant's count is the number in its column's cell, or 0 if that's empty.

### Only tested

- Where the boundaries go, and how many zones "Automatic" finds, are compared with a slow version on
  generated cores and choices (plain_zoning.tests), but not with any other program. Verdicts are
  compared with a slow version too (plain_survival.tests).
- The rest of reading a file is tested, including its depths and ages, finding its rows and columns,
  each refusal and each limit, and that a saved core opens the same (core_reader.tests).
- Tests show that a plant with no grains changes no zone or score (empty_plants.tests), and that
  "Combine rare plants" doesn't either (combining.tests, report.tests).
- In "Download samples", tests cover the zones' letters, that the right plants are combined, and
  that each heading is over its own column.
- Similarity, the tree of clusters, the invented cores, links, undo, keeping a core and going from
  one invented core to another have tests, and no proofs.
- All that's drawn is only tested, and so is turning a percentage or an age into the number that's
  drawn or clustered. Page tests measure where the zones, boundaries and hatching are, and read back
  the headline, curves, bars, table and files, including those of the example above (files.tests).
  They also try interrupted drags, the keyboard, reloads, damaged links and random sessions. The
  three rules are read back for an opened core with uneven depths (opened.tests).
- The layout is measured at 17 widths from 360 to 1,440 pixels, at the usual size of text
  (layout.tests). Cells have to fit, and controls, labels, verdicts and scores have to keep apart.
  That crowded verdicts and scores stay near their boundaries is only tested too.
- Printouts are measured for their width (printing.tests), and Chromium's PDF is read back for lost
  marks and for parts that are split between sheets (test/paper.py).
- Pictures in Chromium's imitation of high contrast, light and dark, are measured for lost marks and
  for text under 4.5 to 1. On an ordinary screen, your own lane's hatching has to reach 3 to 1
  (test/contrast.py).

### Checked as it runs

A selection, a minimum and a number of zones are checked against their limits whenever one is made,
and a link that breaks them is refused. A core is checked as it's made, for its numbers of plants
and samples and the order of its depths, and the proofs start from that. A kept core is checked like
any file. Outside zoning, an index or a sum that isn't proved safe is checked each time, and none of
the three rules depends on that.

## The code

The code is in site/src, and `stet release` writes the site to site/dist. The rules have no vars or
views, and run from `plants`, `counts` and `profiles` through `cluster` and `zones` to `trials`,
`pairing`, `survival` and `support`. `invent` and `core_reader` make a core, `source` says how those
two kinds differ, and `core_writer` saves one. `rare` lists the entries that are shown. `scale`,
`spacing`, `curves`, `tree`, `similarity` and `slide` work out the drawings. `study` holds the
state, `address` and `kept` carry it over a reload, and `app` puts the views together.

A file's tests are beside it, under the same name, and the other tests are named for their subject.
What they share is in site/src/helpers.

The page uses Stet's look, data table, range slider, dialog, tooltips, toasts, shortcuts, icons,
undo and the file button of uploads. It leaves out the rest of uploads, since nothing is sent, and a
refusal isn't a toast, since the next file has to clear it. It leaves out extra/zoomable, since
zooming here selects samples and zones them again, where that part magnifies a picture. It leaves
out extra/panes, since the page scrolls and doesn't fill the window. The rulers are drawn by hand,
since the range slider can't sweep out or slide a range along a scale of ages, and that slider is
beside them for the keyboard.
