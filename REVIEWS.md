# Reviews

## 2027-01-09, at 78e4c17

I found one small bug, and no wrong figure, forbidden cut or panic.

### Bug: Undo stops after 1,000 changes, without warning

- **Input.** Cut five trees on the sample. Load a plot of 1,000 trees in its place, and mark each tree Leave. That's 1,006 changes, in one tab and with no reload. Then Undo until it stops.
- **Right answer.** The sample and its five cuts come back on the way. README.md says that "each change can be undone until you reload or work in another tab", and allows 1,000 trees.
- **What it did.** Undo was disabled after 1,000 steps, with the large plot still open. The work that it replaced was gone for good. Few people will undo that far.

### For the owner to decide

The first three are gaps that README.md names. I saw each of these.

- **Mending a mistyped correction doesn't bring back its cuts.** On the sample, cut until the queue ends, which is 49 trees. Correct Red oak 103 from 18.9 inches to 1.6, and the form says that it takes back 5, 2 and 63. Correct it to 18.9 again, and 46 cuts remain. Only Undo restores them, and not after a reload. Once the form closes nothing names them, though they may have paint on them.
- **A conifer under another name loses its board feet.** A good 10-inch, 80-foot "White pine" has 69 bd ft. As "WP", "Pinus strobus" or "White pines" it has 0.23 cords, and the preview doesn't say so. "Cedar elm", a hardwood, gets the conifer's 69.
- **A long opening passes the gap limit.** With trees 20 feet apart and crowns of radius 12, a whole row of 20 can be cut under a 30-foot limit. That opens a lane 400 feet long, while the report says that no cut opens a gap over 30 ft.
- **A row whose species is "Corner" is a stake, even with a diameter and a quality.** Adding `3,Corner,100,0,20,good,yes` to a plot given by (0, 0) and (100, 100) makes it a triangle of half the area, and drops that tree. The preview gives the new acres and the trees over the line, but not the cause.
- **Streams with blank tags are joined into one.** Two along the west and east sides of a 100-foot square gain a diagonal between them, whose buffer keeps the tree at (50, 50) from being cut. The dialog's example leaves the corners' tags blank, and doesn't say that each stream needs its own.

### What I tried

All of it was on the built page, in Chromium.

- About 2,600 random verdicts, corrections, new limits, undos, redos and reloads, on 121 plots with slanted boundaries, streams and trees over the line. A model of my own agreed on the cuts, the cuts named as taken back, both densities, the light, the gap's width, the queue's first tree and the saved file.
- Double clicks and double taps on Correct and Apply, a held Enter, and C and Ctrl+Z with the form open.
- Two tabs correcting different trees, full storage, a killed browser, and replacing a plot and undoing that.
- Files that were doubled, cut short, empty or in UTF-16, other separators and line endings, and tags such as `007`, `=A1` and `a,b` through a save and a load.
- Printing to PDF. All 294 rows of a marking list were on its sheets, even after scrolling.
- The largest trees on the largest and the smallest ground, and a stream of 20,000 points. On 1,000 trees a verdict took 0.4 seconds. The slowest was 3.3, where they stood as 500 twin stems within 200 corners.

## 2027-01-09, second review, at 6d24b84

I looked where the review above didn't, and found one bug. I saw no panic or lost work.

### Bug: on a plot that bends inward, a cut is suggested that opens a gap beyond the limit

**Input.** Load this U-shaped plot, and set the density to 0. Leave the gap at 30 feet.

    tag,species,x,y,dbh,quality,habitat
    1,Ash,45,60,15,poor,
    2,Oak,35,48,15,good,
    3,Oak,35,72,15,good,
    ,corner,0,0,,,
    ,corner,120,0,,,
    ,corner,120,100,,,
    ,corner,80,100,,,
    ,corner,80,20,,,
    ,corner,50,20,,,
    ,corner,50,100,,,
    ,corner,0,100,,,

**Right answer.** Ash 1 is neither suggested nor cut. SPEC.md says that a cut is never suggested if it opens a gap beyond the limit, and README.md calls that proved "for a plot of any shape". A circle 140 feet across at (120, 60) is centered on the plot and touches only the ash's crown, so by README.md the cut opens that gap. If a circle across a notch isn't meant to count, then the forecast and the refusals below are wrong instead.

**What it did.**

- It suggested Ash 1, with "a gap of 172 ft" in its own forecast, and took the cut. The report then said that no cut "opens a gap over 30 ft".
- A looser limit forbids what a tighter one allows. The cut stands at 30 and 45 feet, but at 46, 60 or 148 the form says "These limits take back 1 cut: 1."
- The forecast can miss the gap too. Change both corners at x = 80 to 83, and add `4,Oak,119,60,8,good,`. At a limit of 30, the ash can be cut with "a gap of 15 ft". At 60, "Cutting it would open a gap more than 60 ft across" stands right above that same 15.

It happens under the default limits too. I put about 100 random trees on a lot of 200 by 100 feet with a bare driveway, whose corners were (0, 0), (200, 0), (200, 220), (180, 220), (180, 100) and (0, 100), and cut all that was suggested. In 3 of 30 stands, one suggestion forecast "a gap of over 200 ft". Twenty stands on a U with a 60-foot notch forecast none over the limit.

### For the owner to decide

- **The queue suggests cutting a tree that it has just made room for.** On the sample, press C until the queue ends. Beech 110 and Hemlock 112 are cut for the sake of Hemlock 111, which is then suggested for Red oak 87. So is Red oak 22, after Red oak 24 was cut for it. Nothing says that earlier cuts were for that tree.
- **An open Limits form undoes another tab's limits.** Open it in one tab, and set the buffer to 60 in another. The form still shows 25, so changing only the density puts the buffer back to 25. The Correct form warns in such a case, and this one doesn't.
- **The Limits form doesn't give its ranges.** A density of 301 or 80.5 gets only "This isn't valid.", though plot.stet has a sentence with the range.
- **Ditto marks in a hand-typed file drop a tree.** With a lone `"` in a notes column on two rows running, the second row is read as part of the first one's note. A file of four trees loaded as three, without its habitat tree, and only the preview's counts showed it. That is valid CSV.

### What I tried

All of it was on the built page, in Chromium.

- The forecast's gap against the limit, on U-shaped plots and lots with a driveway.
- The report on 40 random plots with 889 cuts, with diameters and heights at the edges of the size classes and of sawtimber. A model of my own agreed on each row's volume, the harvest, the species table and the sizes.
- Sorting the marking list, and downloading it with negative coordinates. Printing to PDF in dark mode, and with 150 species.
- Ctrl+C, Ctrl+F and Ctrl+L, a capital C, a held Enter on Cut, and C and Ctrl+Z over the Limits and Load dialogs. Finding a tree by its tag, and clicking stems on a zoomed plan.
- Files with short and long rows, a repeated or blank heading, a blank first line, inch marks and decimal commas.
