# Cut or Leave This Tree

A web page, with no server, for thinning a woodlot one tree at a time. It presents the tree that most crowds a good neighbor, and shows what a cut would do to the light and shelter around it. You answer **Cut**, **Leave** or **Favor** (or press C, L or F), and the crowns open on the plan. The owner's report has the marking list, the timber volume, and the species and sizes that remain.

It opens on a sample acre. **Load a plot** takes your own CSV of up to 1,000 trees, shows its format, and saves the open plot with its marks. **Limits** sets the density, the gap and the buffer. Pick any tree on the plan to change its mark. Your work is kept in the browser, and each change can be undone until you reload. A verdict takes about half a second on the largest plot.

    stet run --watch                    # serves the page
    stet prove --thorough
    stet test --thorough --scripts      # the page's tests need Chromium

It's written in Stet, whose pages are experimental. In site/src, rules/ has the forestry, session.stet has the state, and views/ draws it.

## The rules that it keeps

These are proved, for any plot and any order of verdicts (rules/stand, gaps, queue and light).

- No cut, suggested or picked by hand, takes the stand below the chosen density or opens a gap beyond the limit. Nor do all the cuts together.
- No habitat tree, and no tree that's found to be in a stream's buffer, is suggested or cut. Measuring the distance to the stream is only tested.
- A cut is refused for those four reasons alone, and a verdict changes no other tree's mark.
- A tree that's marked for cutting takes no one's light, is never suggested, and has nothing suggested for its sake.
- Of the unmarked trees that may be cut, none scores higher for crowding a good neighbor than the queue's first. The queue is empty only if none scores at all.

The rest is only tested: the formulas for basal area, crowding, exposure and volume, the gap width that's displayed, the totals, the files, saving, undo, and all that the page draws. Printing has no test.

## Where the brief was silent

- **Units** are feet, inches and acres. A plot is a rectangle, within 2,000 feet of its origin.
- **Density** is basal area, in square feet to the acre, over the whole plot with its buffers.
- **A gap** is a circle of open sky that's centered in the plot and touches no standing crown, to a tenth of a foot. So a long, narrow opening counts by its width. A clearing that's already over the limit can't be widened. Land beyond the boundary counts as open, for gaps and for wind.
- **A buffer** is measured from the stream's line to the stem.
- **A good neighbor** is a tree of good quality, or a favored one, which counts double. A good tree isn't suggested for the sake of a smaller one unless that's favored, or the queue would begin with the best trees.
- **Tighter limits** take back the latest cuts that no longer fit, and the form names them first.
- **Light** falls as other crowns reach into a tree's growing space, and taller ones count for more. **Exposure** is how many of eight sides have no standing neighbor to shelter them, and a slender stem is at risk sooner. Both are indexes for comparing choices, and haven't been checked in the field.
- **Volume** is an estimate for eastern North America: International ¼-inch board feet for sound sawtimber, and cords for other stems of 5 inches or more. A missing height or crown is estimated from the diameter.

## Stet's parts

It uses the look, data_table, zoomable, undo, uploads, icons, dialog, tabs, tooltips, shortcuts and combobox. It leaves out toasts, since one for each verdict would cover the plan, menus, since the few commands fit in the bar, and panes, since the two columns have to stack on a phone.
