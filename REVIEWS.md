# Reviews

## 2027-01-09, after "Combine the rare plants"

There are two small bugs, both in the message for a file that's rightly refused. I found no wrong
zone, percentage or score.

### What I tried

All of it was on the built page, in Chromium.

- About 1,200 random clicks, drags, keys, undos and changes of core, on invented cores and on files
  of 1 to 60 plants and 2 to 130 samples. After each, the download, the scores, the leading plants,
  the sample's list and the rare plants agreed with a separate model of the rules. Most steps were
  also compared with the same link, loaded afresh.
- About 65 odd files: other line endings and encodings, awkward names and quotes, huge numbers, a
  file cut short, one pasted twice, and one edited and opened again. Those taken were saved and
  reopened, and came back the same.
- All 60 plants rare, damaged links, two tabs, replacing a core and getting it back, and undoing
  1,000 changes.
- 300 samples of 60 plants, with eight pins: about 0.2 s for each move of a drag. With 99,000 dates
  too, the file opens in 4 s, and the page says that it can't be kept.

### Bugs

README.md says that a refusal gives "the first bad line and its column".

**1. After a name with a line break, a misplaced quote is blamed on the wrong column.** Open this:

    Depth,Age,"Oak
    type",Yew,Ivy "cf"
    Group,,Trees,Trees,Shrubs
    0,0,1,2,3
    10,100,1,2,3

It should name column 5, as it does when the first name is just `Oak`. It says "On line 2, in column
1, an unquoted cell contains a quote." Column 1 is "Depth", and the name that starts line 2 is
rightly quoted.

**2. A file that isn't UTF-8 can be refused at the wrong line.** Take the ticket's tarn.csv, and put
the byte A0 (a no-break space in Latin-1) before the `106` on line 7.

- End its lines with CR alone, which the page otherwise accepts and counts. It should name line 7.
  It says "On line 1, the text isn't UTF-8.", though line 1 is plain ASCII.
- Or keep LF, and change the `62` on line 4 to `x`. The first bad line is then 4, in column Oak. It
  says "On line 7, the text isn't UTF-8."

### For the owner to decide

These keep to README.md, but could hurt a user.

1. **A column of zeros raises the scores.** This boundary is "2/4 Fragile":

       Depth,Age,Oak,Grasses,Sedges
       Group,,Trees,Herbs,Marsh plants
       0,0,150,50,0
       10,,150,50,0
       20,,150,50,0
       30,,150,50,300
       40,,150,50,300
       50,1000,150,50,300

   Add Pondweed, a water plant with no grains, and it's "3/5 Shaky". "No water plants" now gets a
   vote, though it zones the very same grains. A lab's standard sheet could well have such columns.
   Should a trial that differs only in plants with no grains count as a repeat?
2. **"Automatic" finds zones in chance, and the headline doesn't warn.** With 96 samples of 400
   grains, each split at random between two plants, 19 of 40 files got zones, as many as 12. None of
   their boundaries was firm. README.md and the guide do mention it.
3. **Just looking at an older tab replaces the kept core.** Open one file in a tab, and another in
   a second. Return to the first tab and paste the second's link: it "needs its file".
4. **"Rare plants" can head two pairs of columns.** Rename tarn.csv's Oak to "Rare plants", and tick
   the box. "Download samples" has "Rare plants grains" twice, with 60 and 2 in the first row, so a
   script that reads by heading could take the wrong one.
5. **A file that's cut off just after its last comma is taken.** Without its final `8`, tarn.csv
   opens with no Sedges at 50 cm, since an empty count is 0.
6. **A reload can lose the last change, if it's very quick.** Zoom to a zone, tick the box and
   reload, all within 0.4 s, and the box is unticked.

## 2027-01-09, a second look at the same code

There are two more bugs: one in high contrast, and a small one in the ages. I found no wrong zone,
percentage or score, and no panic.

### What I tried

All of it was on the built page, in Chromium, and away from what the first review covered.

- The drawings, in 138 views of random files with uneven depths and dates, by depth and by age. The
  axes' labels, the curves' points and scale, the grid's shades and the number of dates marked all
  agreed with a separate model. So did about 1,000 ages, to within a year, but see bug 2.
- 250 random drags, keys, undos and changes of core, after which the depth slider, its spoken values
  and the address always agreed. Also undo from the controls and during a slider's drag, a drag let
  go off the ruler, two buttons, two fingers, a double tap, a sorted table, and the browser's Back.
- Dark mode, high contrast, text half as large again, printing, and storage that's full.
- Large files: 50 MB of noise, JSON, 20,000 columns after an open quote, and a million empty rows.
  Each was refused or opened within 3 s.

### Bugs

**1. In high contrast, the chosen groups' names can hardly be seen.** Load `/` with `forced-colors:
active`, which Windows' contrast themes turn on, and which I emulated in Chromium. The names should
be readable, since these buttons are the page's main control and the headline says to click "Marsh
plants". All five are white on a pale tint in the light theme, and black on near black in the dark
one. For "Trees" that's `#ffffff` on `#e4ede7`, and `#000000` on `#1f251d`. A name shows once its
group is left out. The hatching and the dates' diamonds are gone too, so the lanes don't mark the
samples with too few grains at all, and the diagram and the grid only leave gaps.

**2. An age above the first date can be rounded the wrong way.** README.md says that the page rounds
ages to ten years, and that "Download samples" cuts them to whole years. Open this:

    Depth,Age,Oak
    Group,,Trees
    0,,200
    20,1000,200
    90,2000,200

The line gives 714.3 years at 0 cm, so the page should say 710 and the download 714. The page says
"720 years ago", in the selection, the sample and the table, and the download has 715. Negative ages
can go wrong too: -75.7 was shown as -70, and not -80.

### For the owner to decide

These keep to README.md, but could hurt a user.

1. **With a set number of zones, chance gets firm boundaries.** I made 20 files of 20 samples, each
   of 400 grains spread at random over ten plants in the five groups. "Automatic" rightly gave one
   zone every time. With 6 zones, 67 of the 100 boundaries were "Firm", and with 96 samples, 26 were.
   Every trial has to draw as many lines as you do, so in a short selection many land near yours.
   Should the headline say when you've asked for more zones than stand out from chance?
2. **A trial of a single plant votes against a boundary that it could never find.** This change
   could hardly be sharper, but it's "2/4 Fragile":

       Depth,Age,Oak,Grasses
       Group,,Trees,Herbs
       0,0,900,100
       10,,900,100
       20,,900,100
       30,,100,900
       40,,100,900
       50,1000,100,900

   "Trees and shrubs" is just Oak, and "Shrubs and herbs" is just Grasses. Each is 100% throughout,
   so both say that it vanishes. Should they say that it can't be judged?
3. **Ages can run far into the future, with no warning.** With dates of 5,000 years at 200 cm and
   8,000 at 250 cm, a sample at 0 cm is -7,000 years old, on the page and in the download. A file
   that gave that age would be refused. Any core whose top isn't dated could get such ages.
4. **A printout misleads.** With Chromium's defaults, every chosen group prints with an empty circle,
   as if it were left out. The hatching and the dates' diamonds are missing, and most of the clusters
   are cut off, even for the first core.
