# Cut or Leave This Tree

A web page, with no server, for thinning a woodlot one tree at a time. It presents the tree that most crowds a good neighbor, and shows what a cut would do to the light and shelter around it. You answer **Cut**, **Leave** or **Favor** (or press C, L or F), and the crowns open on the plan. The owner's report has the marking list, the timber volume, and the species and sizes that remain.

It opens on a sample acre. **Load a plot** takes your own CSV of up to 1,000 trees and 200 corners, shows its format, and saves the open plot with its marks and limits. **Limits** sets the density, the gap, the canopy diameter and the buffer. Pick any tree on the plan to change its mark. **Correct** mends a slip in the tally of the tree on show. Your work is kept in the browser, even through a crash, and Undo goes back 1,000 changes, until you reload or work in another tab. If the browser won't store it, the page says so, offers that file, and asks before you leave. A verdict takes up to about half a second on the largest plot, and a correction up to about a second. Stems that stand an inch or two apart on a large bare plot can take longer: a second for five, or six for a hundred in a row. The buffers are measured when a plot opens or their width changes, which adds about half a second for a stream of 5,000 points, or two seconds within 200 corners. A hundred streams that each cross the plot add two seconds, or twenty if each crosses all 200 sides.

    stet run --watch                    # serves the page
    stet prove --thorough
    stet test --thorough --scripts      # the page's tests need Chromium

It's written in Stet, whose pages are experimental. In site/src, rules/ has the forestry, session.stet has the state, and views/ draws it.

## The rules that it keeps

These are proved, for a plot of any shape and any order of verdicts and corrections. The claims are in rules/.

- No cut, suggested or picked by hand, takes the density below your limit, over the whole plot or outside the buffers. Nor do all the cuts together.
- No cut opens a gap wider than your limit, however wide it is and wherever on the plot it's centered, and nor do all the cuts together. That goes for a gap in the canopy too, whatever grows beneath it. A gap is a circle, so an opening that's narrower than the limit may be any length. Its center and radius are in whole tenths of a foot.
- Loosening the gap limit takes back no cut, and forbids none that could be made.
- No tree is suggested or cut if it's over the line, or if the boundary touches its stem. That reason is given before any other.
- A tree over the line adds nothing to the density, takes no mark, and has nothing suggested for its sake. So it's never on the marking list.
- No habitat tree is suggested or cut, and nor is any tree in a buffer. A tree is in one just when its center is within the buffer's width of any part of a stream.
- A cut is refused for those reasons alone, and the reason that's given is true. If both densities would fall short, the whole plot's is named.
- A verdict gives its tree that mark, and changes no other tree's.
- Giving a tree the mark that it already has changes no mark, nor the order of the marks.
- Setting new limits or loading a plot adds no mark. It drops only the cuts that are forbidden, and the marks on trees over the line.
- A correction gives its tree the new diameter, height, crown radius, quality and habitat. It never changes that tree's tag, species or position, any other tree, the boundary, the streams or the limits.
- A correction gives no tree a new mark, and keeps every mark but the cuts that are then forbidden.
- The list of cuts that were taken back has each such tree, and no other.
- A tree that's marked for cutting takes no one's light, is never suggested, and has nothing suggested for its sake.
- Of the unmarked trees that may be cut, none scores higher for crowding a good neighbor than the queue's first. The queue is empty only if none scores at all.
- The cuts that are said to have given a tree room are just those that would take some of its light if they stood. None is named unless the tree is good or favored, and is neither over the line nor marked for cutting.
- The search for a cut's widest gap finds a real one that's centered on the plot. Unless that's 200 feet or more across, there's none as wide as the next whole foot. The one that it finds reaches your limit just when a gap forbids the cut.
- The marking list has every cut or favored tree, with its own tag, species, diameter, position and mark, and has no other tree.
- A file's corners are taken for a rectangle just when they're its two opposite corners, or all four with any others on its sides.

Three cautions go for all of those rules.

- **Measuring the plot is only tested.** That's joining its corners into sides, telling which side of the boundary a point is on, and finding its area and the part that's outside the buffers. Each is tested against a plain model or areas worked out by hand, and so is whether buffers cover none of the ground, or all of it.
- **The page's use of the rules is only tested.** That's handing them your saved plot, limits and marks, choosing the tree on show, calling the right rule from each control, and drawing its answer. Each verdict checks, as it's given, that the plot and limits on show are the saved ones.
- **The proofs don't rule out a panic,** which is an error that stops a change or blanks part of the page. They cover the calls that finish.

The rest is only tested too.

- Reading and writing files, which includes finding the habitat trees, the streams, the corners and the limits in one, and that an estimated area stays an estimate. So are refusing a boundary that meets itself or a tree that's too far beyond it, and naming the marks that are dropped and the lines that quote marks join.
- Reading the numbers in the Correct form, that it's applied to the tree that it opened on, and that one Undo puts back everything as it was.
- The formulas for basal area, crowding, exposure and volume, and that a cut tree gives no shelter.
- The totals, the mix, the counts of the trees that have to stay, that trees over the line are left out of those and of the average light and the wind count, that the marking list has no row twice, and how a gap's width is rounded.
- That the cuts which gave a tree room are named once each, in the order that they were made.
- That it's the latest cuts which are taken back, and that the page shows their list in time.
- That the Limits form gives each field's range, and never puts back a limit that another tab has changed.
- Saving in the browser, and Undo. Recovery from a crash has only been tried by hand.
- Layout and printing, in Chromium alone. A list of 300 trees is whole in the print styles, but no test splits it into sheets.

## Where the brief was silent

- **Units** are feet, inches and acres.
- **A plot** is the ground inside its boundary or on it, within 2,000 feet of its origin. Three to 200 corners give the boundary, in the order of their rows, either way round. A corner that repeats the one before, or a last that repeats the first, is ignored, and isn't counted. A boundary with no area is refused, and so is one that crosses or touches itself, with the lines of two sides that meet. For a rectangle along x and y, two opposite corners will do, or all four in any order, with any number of other stakes on the sides.
- **A tree over the line** has its center beyond the boundary, and is the adjoining owner's. It takes light, gives shelter and closes gaps, and the forecast lists it, but it counts in none of the plot's figures, nor among the trees that have to stay. It takes no mark, and a file's preview names any that's dropped. A file is refused if a tree is more than 100 feet beyond, or if none is on the plot. The limit of 1,000 counts every tree.
- **A line tree** has its center on the plot, and no farther from the boundary than half its diameter. It counts in every figure, and may be left or favored, but is never suggested or cut. That reason comes before any other, and its stored or loaded cut is taken back and named.
- **The plans** draw the boundary, a yellow hexagon on a line tree, and a pale crown with a triangle for a tree over the line, whatever the crowns are colored by. Picking one of those over the line shows no forecast or volume.
- **With no corners,** the plot reaches five feet past its trees, and has no boundary to draw, no line trees and none over the line. Its area is called an estimate wherever it's shown, and in the report on screen and paper. Its saved file has no corners either, so it loads as the same estimate. A plot that was stored before the page kept track of this counts as measured.
- **Density** is basal area, in square feet to the acre. The limit holds twice: over the whole plot, and for the standing trees that are in no buffer, over the plot's area that's in no buffer.
- **The area outside the buffers** is found by cutting the plot into strips from west to east, which end at its boundary. Only ground that a buffer covers across a strip's whole depth is taken off, so overlaps count once, land beyond the boundary doesn't count, and the area is never too small. Each strip is halved until at most 0.4% of it is in doubt, which keeps the area within half a percent of the plot's, however thin that is.
- **Both densities are shown** where a buffer has some of the plot's ground or any of its own trees, and otherwise just one. Where buffers have all of both, the page says that there's no ground to thin. That may overlook a treeless sliver under a tenth of a foot wide.
- **A canopy tree** is one of the least canopy diameter or more. That limit is in whole inches from 1 to 12, and is 5 by default, and in stored work or a file that has only the other three. It doesn't affect light, wind, volume or the size classes.
- **A gap** is a circle that's centered on the plot and touches no crown that counts, to a tenth of a foot. A cut opens it if that tree's crown was the last to touch it, even from across a notch in the boundary. When a canopy tree is cut, only standing canopy trees count. When a smaller one is, every standing crown does. The forecast's gap follows the same rule, and is rounded up to a whole foot, or given as over 200 feet. A long, narrow opening counts by its width alone. A clearing that's already over the limit can't be widened. Land beyond the boundary counts as open, for gaps and for wind, but for the trees that were entered there.
- **A buffer** is measured from the stream's line to the stem.
- **A good neighbor** is a tree of good quality, or a favored one, which counts double. A good tree isn't suggested for the sake of a smaller one unless that's favored, or the queue would begin with the best trees.
- **A tree that's been given room** can still be suggested for the sake of another, in its usual place in the queue. Whenever a good or favored tree of the owner's is on show, and isn't marked for cutting, the page names the cuts that have given it room, if there are any.
- **The limits** are whole numbers: a density from 0 to 300, a gap from 5 to 200, a canopy diameter from 1 to 12 and a buffer from 0 to 300. A field that holds anything else says so, with its range, and no limit changes.
- **Tighter limits** take back the latest cuts that no longer fit, and the form names them first. Stored work and files lose their forbidden cuts in the same way. A file's preview names those trees, and for stored work the page does, until your next change. Looser limits don't make those cuts again. If the tab had missed another's save, Apply and Load show the new list and wait for a second press.
- **If another tab changes a limit** while the Limits form is open, the form says so and can't be applied. Opened again, it has the saved limits. If a file would put back limits whose change the tab had missed, Load says so and waits for a second press.
- **A correction** changes a tree's diameter, height, crown radius, quality or habitat, and never its tag, species or position. Its numbers are rounded to a tenth and then held to their ranges, as a file's are, and none is estimated again. It's one step for Undo, and leaves that tree as your pick. With nothing altered it changes nothing, not even the pick.
- **A correction can forbid a cut,** of that tree or another: by making it a habitat tree or a line tree, lowering the density or opening a gap. The limits still hold, so the latest cuts that no longer fit are taken back, as with tighter limits, and the form names them first. Correcting the tree back doesn't make them again, but Undo does. If another tab changes or replaces the tree while the form is open, the form says so and can't be applied.
- **A file that the page saves** has the limits and the order of the marks, and loading it brings both back. A file with no limits is held to yours, and marks with no `mark_order` count as the latest, in the order of their rows. The preview names any column that isn't used.
- **A row whose species is "corner" or "stream"** is never a tree, even if it has a diameter and a quality. A stream's rows are joined by their tag, so streams with blank tags are joined into one.
- **Ditto marks** can't be told from a note of several lines. A lone `"` opens a cell that runs to the next one, so the trees on the lines that it takes in aren't loaded. Wherever a row runs over several lines, the preview warns that a tree may be missing, and gives that row's first and last line. Line numbers are the file's own, so a blank line above the heading counts.
- **The report** shows every figure without sideways scrolling, on a screen of 320 pixels or more. On a phone, each row of its tables is a card.
- **Light** falls as other crowns reach into a tree's growing space, and taller ones count for more. **Exposure** is how many of eight sides have no standing neighbor to shelter them, and a slender stem is at risk sooner. Both are indexes for comparing choices, and haven't been checked in the field.
- **Volume** is an estimate for eastern North America: International ¼-inch board feet for sound sawtimber, and cords for other stems of 5 inches or more. A missing height or crown is estimated from the diameter. A conifer is known by a word of its English name, such as pine or fir, so a code or a Latin name counts as a hardwood.

## Stet's parts

It uses the look, data_table, zoomable, undo, uploads, icons, dialog, tabs, tooltips, shortcuts and combobox. It leaves out toasts, since one for each verdict would cover the plan, menus, since the few commands fit in the bar, and panes, since the two columns have to stack on a phone. The marking list draws all of its own rows, since data_table's scrolling body left some out under the print styles.
