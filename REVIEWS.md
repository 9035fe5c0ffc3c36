# Reviews

## 2027-01-09, at 78e4c17

I found one small bug, and no wrong figure, forbidden cut or panic.

### Bug: Undo stops after 1,000 changes, without warning

- **Input.** Cut five trees on the sample. Load a plot of 1,000 trees in its place, and mark each tree Leave. That's 1,006 changes, in one tab and with no reload. Then Undo until it stops.
- **Right answer.** The sample and its five cuts come back on the way. README.md says that "each change can be undone until you reload or work in another tab", and allows 1,000 trees.
- **What it did.** Undo was disabled after 1,000 steps, with the large plot still open. The work that it replaced was gone for good. Few people will undo that far.

### For the owner to decide

The first three are gaps that README.md names. I saw each of these.

- **Mending a mistyped correction doesn't bring back its cuts.** On the sample, cut until the queue ends, which is 49 trees. Correct Red oak 103 from 18.9 inches to 1.6, and the form says that it takes back 5, 2 and 63. Correct it to 18.9 again, and 46 cuts remain. Only Undo restores them, and not after a reload. Once the form closes nothing names them, though they may have paint on them.
- **A conifer under another name loses its board feet.** A good 10-inch, 80-foot "White pine" has 69 bd ft. As "WP", "Pinus strobus" or "White pines" it has 0.23 cords, and the preview doesn't say so. "Cedar elm", a hardwood, gets the conifer's 69.
- **A long opening passes the gap limit.** With trees 20 feet apart and crowns of radius 12, a whole row of 20 can be cut under a 30-foot limit. That opens a lane 400 feet long, while the report says that no cut opens a gap over 30 ft.
- **A row whose species is "Corner" is a stake, even with a diameter and a quality.** Adding `3,Corner,100,0,20,good,yes` to a plot given by (0, 0) and (100, 100) makes it a triangle of half the area, and drops that tree. The preview gives the new acres and the trees over the line, but not the cause.
- **Streams with blank tags are joined into one.** Two along the west and east sides of a 100-foot square gain a diagonal between them, whose buffer keeps the tree at (50, 50) from being cut. The dialog's example leaves the corners' tags blank, and doesn't say that each stream needs its own.

### What I tried

All of it was on the built page, in Chromium.

- About 2,600 random verdicts, corrections, new limits, undos, redos and reloads, on 121 plots with slanted boundaries, streams and trees over the line. A model of my own agreed on the cuts, the cuts named as taken back, both densities, the light, the gap's width, the queue's first tree and the saved file.
- Double clicks and double taps on Correct and Apply, a held Enter, and C and Ctrl+Z with the form open.
- Two tabs correcting different trees, full storage, a killed browser, and replacing a plot and undoing that.
- Files that were doubled, cut short, empty or in UTF-16, other separators and line endings, and tags such as `007`, `=A1` and `a,b` through a save and a load.
- Printing to PDF. All 294 rows of a marking list were on its sheets, even after scrolling.
- The largest trees on the largest and the smallest ground, and a stream of 20,000 points. On 1,000 trees a verdict took 0.4 seconds. The slowest was 3.3, where they stood as 500 twin stems within 200 corners.
