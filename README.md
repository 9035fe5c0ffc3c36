# Cut or Leave This Tree

This is a web page, with no server, that helps a forester thin a woodlot one tree at a time. It presents the tree that most crowds a good neighbor, and shows what cutting it would do to the light and shelter around it. The owner gets a marking list, the timber volume, and the species and sizes that remain.

## Thin a plot

Run `stet run --watch`, and open http://127.0.0.1:8080. The page starts on a sample acre. To try a plot of your own, save these lines as `Back lot.csv`.

```csv
tag,species,x,y,dbh,quality,habitat
1,Red oak,30,30,16,good,
2,Red maple,42,32,14,fair,
3,Beech,22,20,10,poor,
4,Beech,18,42,20,poor,yes
5,Sugar maple,48,50,14,good,
6,Hemlock,48,12,12,fair,
7,Red maple,8,10,12,fair,
,corner,0,0,,,
,corner,60,60,,,
```

`x` and `y` are feet east and north, and `dbh` is the diameter in inches. The figures below are for the default **Limits**.

1. Press **Load a plot**, and choose the file. The preview finds 7 trees on 0.08 acres, at 94.7 sq ft/acre. Press **Load**.
2. The page suggests Red maple 2, which crowds Red oak 1. A cut would leave 81.8 sq ft to the acre and a gap of 26 ft. You can answer **Cut**, **Leave** or **Favor**, or press C, L or F.
3. Press **Cut**. The light on good trees goes from 59% to 74%. Nothing more is suggested, since 1 tree is kept for habitat and 3 are needed to keep the density.
4. Pick the middle tree on the plan, Red oak 1, and press **Favor**. You can change any tree's mark that way, or press **Correct** to mend its measurements.
5. Open the **Owner's report**. It lists those two trees and a harvest of 106 bd ft, and you can print it or download the list.

To keep the plot in a file, press **Load a plot** and then **Save the open plot**.

## The rules

The rules under **Proved** hold for a plot of any shape and any order of verdicts and corrections. The others are only tested.

### Limits

| Limit | Whole numbers | Default |
|-|-|-|
| Least density, in square feet of basal area to the acre | 0 to 300 | 80 |
| Widest gap, in feet | 5 to 200 | 30 |
| Least canopy diameter, in inches | 1 to 12 | 5 |
| Stream buffer, in feet | 0 to 300 | 25 |

A field that holds anything else gives its range, and no limit changes. Stored work or a file with only three limits has a canopy diameter of 5.

**Proved:**

- No cut, suggested or picked by hand, takes the density below your limit, over the whole plot or outside the buffers. Nor do all the cuts together.
- No cut opens a gap wider than your limit, and nor do all the cuts together. That goes for a gap in the canopy too, whatever grows beneath it.
- No habitat tree is suggested or cut, and nor is a tree in a buffer. A tree is in one just when its center is within the buffer's width of any part of a stream.
- No line tree or tree over the line is suggested or cut. That reason is given before any other.
- A cut is refused for those reasons alone, and the reason that's given is true. If both densities would fall short, the whole plot's is named.

### Density

The density outside the buffers is that of the standing trees in no buffer, over the plot's area in no buffer. That area counts overlapping buffers once, is never too small, and is within half a percent of the plot's area, however thin the plot is.

Both densities are shown if a buffer has any of the plot's ground or its own trees. If buffers have all of both, the page says that there's no ground to thin, which may overlook a treeless sliver under a tenth of a foot wide.

### Gaps

A gap is a circle that's centered on the plot and touches no crown that counts. Its center and radius are in whole tenths of a foot. A cut opens it if that tree's crown was the last to touch it, even from across a notch in the boundary. So a clearing that's already over the limit can't be widened. But an opening counts by its width alone, so a narrow lane of any length can be cut, and the report still says that no gap is over the limit.

When a tree of the canopy diameter or more is cut, only standing canopy trees count. When a smaller one is, every standing crown does. That diameter doesn't affect light, wind, volume or the size classes. Land beyond the boundary is open, for gaps and for wind, but for the trees that were entered there. The forecast rounds a gap up to a whole foot, or gives it as over 200 feet.

**Proved:**

- The forecast's search finds a real gap. Unless that's 200 feet or more across, there's none as wide as the next whole foot. It reaches your limit just when a gap forbids the cut.
- Loosening the gap limit takes back no cut, and forbids none that could be made.

### The boundary

A plot is the ground inside its boundary or on it. Three to 200 corners give the boundary, in the order of their rows, either way round. A corner that repeats the one before, or a last that repeats the first, is ignored and isn't counted. The plans draw the boundary, which has to enclose some area. One that crosses or touches itself is refused, with the lines of two sides that meet.

- **A line tree** has its center on the plot, within half its diameter of the boundary. It counts in every figure, and may be left or favored. The plans give it a yellow hexagon.
- **A tree over the line** has its center beyond the boundary, and is the adjoining owner's. It takes light, gives shelter, closes gaps and is listed in forecasts, but counts in none of the plot's figures, nor among the trees that have to stay. Picking it shows no forecast or volume. The plans always give it a pale crown and a triangle.
- **With no corners,** the plot reaches five feet past its trees, and has no boundary and neither kind of tree. Its area is called an estimate wherever it's shown, and its saved file has no corners either. Stored work that doesn't say it's an estimate counts as measured.

**Proved:**

- Corners are taken for a rectangle along x and y just when they're two opposite corners, or all four in any order with any number of others on the sides.
- A tree over the line adds nothing to the density, takes no mark, and has nothing suggested for its sake.

### The queue and the marks

A good neighbor is a tree of good quality, or a favored one, which counts double. A good tree isn't suggested for the sake of a smaller one unless that's favored. A tree that's been given room can still be suggested for another's sake, so the page names the cuts that gave it room, once each, in the order that they were made.

**Proved:**

- Of the unmarked trees that may be cut, none scores higher for crowding a good neighbor than the queue's first. The queue is empty only if none scores at all.
- A tree that's marked for cutting takes no one's light, is never suggested, and has nothing suggested for its sake.
- A verdict gives its tree that mark, and changes no other tree's. Repeating one changes no mark, nor the order of the marks.
- The cuts that are said to have given a tree room are just those that would take some of its light if they stood. They're named only for a good or favored tree of the owner's that isn't marked for cutting.
- The marking list has every cut or favored tree, with its own tag, species, diameter, position and mark, and has no other tree.

### Corrections, and cuts that are taken back

A correction's numbers are read as a file's are, and none is estimated again. It's one step for Undo, and leaves that tree as your pick. With nothing altered it changes nothing, not even the pick.

Tighter limits can forbid a cut, and so can a correction that makes a habitat tree or a line tree, lowers the density or opens a gap. The latest cuts that no longer fit are then taken back. The form names them first, but nothing does once it closes, so check them for paint. Looser limits or correcting the tree back won't make them again, and only Undo does. Files and stored work lose their forbidden cuts too. The preview names a file's, along with any mark on a tree over the line. The page names those of stored work until your next change.

**Proved:**

- A correction gives its tree the new diameter, height, crown radius, quality and habitat. It never changes that tree's tag, species or position, any other tree, the boundary, the streams or the limits.
- New limits, loading a plot and a correction add no mark. They drop only the forbidden cuts, and the marks on trees over the line.
- The list of cuts that were taken back has each such tree, and no other.

### Files

A file is UTF-8 CSV of up to 5,000,000 bytes, with the example's columns. It can have 1,000 trees, counting those over the line. It's refused if any row is bad, if no tree is on the plot, or if one is more than 100 feet beyond it. Line numbers are the file's own, so a blank line above the heading counts.

- Numbers are rounded to a tenth, and then held to their ranges. `x` and `y` are within 2,000 feet of the origin, and `dbh` is 1 to 120 inches. `height` is 5 to 350 feet and `crown_radius` is 1 to 75, and either is estimated from the diameter if it's missing. The preview names any column that isn't used.
- A row whose species is "corner" or "stream" is never a tree, even if it has a diameter and a quality. A stream's rows are joined by their tag, so give each stream its own, or those with blank tags become one. The preview warns of neither.
- A lone `"`, such as a ditto mark, opens a cell that runs to the next one, and the trees on the lines that it takes in aren't loaded. So the preview warns of each row that runs over several lines, and gives its first and last.
- A saved file brings back the limits, the marks and their order. A file with no limits is held to yours. Marks with no `mark_order` count as the latest, in the order of their rows.

### Saving, Undo and other tabs

Your work is kept in the browser, even through a crash. If the browser won't store it, the page says so, offers it as a file, and asks before you leave. Undo goes back 1,000 changes, until you reload or work in another tab. Older ones are forgotten without warning.

If another tab changes the limits or the tree that an open form is for, the form says so and can't be applied until it's opened again. If a tab has missed another's save, and Apply or Load would then take back cuts or put back old limits, it says so and waits for a second press.

### Light, wind and the report

Light falls as other crowns reach into a tree's growing space, and taller ones count for more. Exposure is how many of eight sides have no standing neighbor to shelter them, and a slender stem is at risk sooner. Both are indexes for comparing choices, and haven't been checked in the field.

Volume is an estimate for eastern North America. It's in International ¼-inch board feet for sound sawtimber, and in cords for other stems of 5 inches or more. A conifer is known by a word of its English name, such as pine or fir. So "WP", "Pinus strobus" and "White pines" count as hardwoods, and "Cedar elm" as a conifer, with no warning.

The report shows every figure without sideways scrolling, on a screen of 320 pixels or more. On a phone, each row of its tables is a card.

### Speed

These times were measured by hand. On the largest plot, a verdict takes up to about half a second, and a correction about a second. Stems that stand an inch or two apart on a large bare plot take longer: a second for five, or six for a hundred in a row.

The buffers are measured when a plot opens or their width changes. That adds about half a second for a stream of 5,000 points, or two seconds within 200 corners. A hundred streams that each cross the plot add two seconds, or twenty if each crosses all 200 sides.

## What the proofs leave out

The proofs cover the calls that finish. They don't rule out a panic, which is an error that stops a change or blanks part of the page. They also rest on these jobs, which are only tested:

- **Measuring the plot** is tested against plain models and areas worked out by hand. That's joining its corners into sides, telling which side of the boundary a point is on, and finding its area and how much of that the buffers cover.
- **The page's use of the rules** is tested in a browser. That's handing them your saved work, choosing the tree on show or under correction, calling the right rule from each control, and drawing its answer in time. Each verdict checks, as it's given, that the plot and limits on show are the saved ones.
- **Reading and writing files and forms** is tested, and includes finding a file's habitat trees, streams, corners and limits.
- **The formulas** for basal area, crowding, exposure and volume are tested. So are the totals, the mix, the counts of trees that have to stay, and that the marking list has no row twice.

Recovery from a crash has only been tried by hand. Layout and printing are tested in Chromium alone. A list of 300 trees is whole in the print styles, but no test splits it into sheets.

## For programmers

The page is written in Stet, whose pages are experimental. Check a change with `stet prove --thorough` and then `stet test --thorough --scripts`, which needs Chromium.

In site/src, rules/ has the forestry and its claims, session.stet has the state, and views/ draws it. A module's tests are beside it. Tests that follow one subject through the page are in tests/, and their helpers are in tests/helpers/.

It uses Stet's look, data_table, zoomable, undo, uploads, icons, dialog, tabs, tooltips, shortcuts and combobox. It leaves out toasts, which would cover the plan, menus, since the commands fit in the bar, and panes, since the columns have to stack on a phone. The marking list draws its own rows, since data_table's scrolling body leaves some off paper.
