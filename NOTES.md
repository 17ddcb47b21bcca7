# Notes

## Open questions
- Should a page's share of the dots go by the spacing as I wrote it, as the cloth's does? The ticket
  doesn't name the pages, so they still go by the rounded spacing. At 10/3mm, 51 spacings would just
  fit across upright A4, and a page takes 50.

## Rules that must always hold
1. Dots that I link by any chain of ties become exactly one point, even across repeats.
2. Dots that I don't link stay separate points.
3. The repeats that I'm told to mark cover my panel, by the estimate, and one fewer either way wouldn't.
4. If the preview would stretch the cloth between any two dots, tied or not, I'm told.
5. The chart has every tie of every repeat, at its true size, and no tie that I didn't ask for.
6. However large or sparse the repeat, the estimate is the arrangement with the most area that the
   cloth allows, or with a fullness the most height. A plan with no fullness is never flagged.
7. If I run again with the fullness that I'm told to try, the plan isn't flagged.
8. Lined up on their shared dots, the pages are the whole chart at true size: every dot and tie in
   its place, and no others.
9. After a run that prints a plan, any pages in its folder are that plan's.
10. With `--cloth`, the dots that I'm told to mark never span more than that width.
11. Cloth that holds the plan without `--fullness` is never called too narrow.
12. Between straight edges, the preview's dashed panel lies wholly on the cloth.
13. I can tell from the chart and the pages which dots make each knot, or they warn me.

## Other rules
- The panel is pinned out square, with its rows and columns of repeats on the grain. A pattern that
  would lean if left alone is planned with more cloth than it would then need.
- A chain of ties that never ends is refused, since it draws a whole line of repeats into one point.
- The estimated size is the number of repeats times a gathered repeat's size. A scalloped edge is
  measured along its middle.
- The dashed panel is centered between the planned repeats' first and last columns, and their first
  and last rows, as they're drawn. The middle of a scalloped edge is halfway between its extremes.
- The grid has one more column and row to close the last repeat, and more if that repeat's knots need them.
- Every knot that fits on the grid is sewn, and one that would run off its edge is left out whole.
  The preview places its dots as if the pattern went on.
- On the chart, a tie bends around the dots that it passes, and joins only the two at its ends.
- A tie only takes a detour if it would otherwise run into one of another knot that's on the chart.
  All its copies then take the same one. Ties of one knot may run together.
- If the ties are too crowded on the chart or at the pages' scale, the chart and every page say so,
  with or without `--paper`. The picture on which they're too crowded has no detours at all.
- An untied dot is a point too. Two separate points may lie at one place in the preview, where one
  is folded over the other. Plain cloth looks smooth, and isn't crumpled or folded where it needn't be.
- With at most 20 knots and a panel of a few repeats, at any fullness, a repeat of up to 50 x 50 dots
  takes under ten seconds, and a larger one no longer than a 100 x 100 honeycomb.
- For a fullness, the last 0.1% of the widest that the cloth could open may count as out of reach.
- A fullness that's out of reach shows the usual arrangement pulled out to that width, so one that
  only just misses can be flagged with a stretch of 20% or more.
- A flagged plan names a fullness to try: the flat repeat's width over the width that it gathers to
  with no fullness, rounded up to two decimal places, with no trailing zeros. That width is in whole
  micrometers, so 20 mm that gathers to a third of 10 mm gives 6.01. If the ties gather a repeat to
  nothing, the line says so and names no fullness.
- A plan fits the cloth if its grid, from the first column to the last, is no wider. That includes
  any columns that the last repeat's knots need. An exact fit counts.
- The dots' span, each way, is the spacing as I wrote it times the number of spacings, and only that
  total is rounded up, so 144 spacings of 1/6in are 24 in. The chart and the pages mark the dots at
  that spacing too. The estimate and the check for stretch go by the rounded spacing.
- A plan that fits is the same as without `--cloth`, even if it's flagged. The fullness that it then
  names may need more cloth, in which case that run is lowered like any other. If that run would be
  refused as too narrow, the flagged plan names no fullness, and says that the cloth is too narrow.
- A plan that doesn't fit gives way to the one at the greatest fullness, in hundredths, that does.
  If that one would be flagged, I get the plan without `--fullness`, if it fits. Otherwise, or if even
  1 doesn't fit, the cloth is too narrow. A fullness is never lowered so far that it would stretch.
  The limits on dots and pages apply only to the plan that fits.
- Stretching of up to 0.02% and a micrometer each way is put down to rounding, and isn't flagged.
- The warning names one badly stretched pair of dots, which needn't be the worst.
- A pattern is UTF-8 text, whose lines end with LF, CR LF or CR.
- Lengths are rounded up to the next 0.001 mm, and go up to 1 km. The spacing is at least 1 mm, and
  the fullness at least 1.
- A gathered repeat's size is in whole micrometers too, and may be up to one short. So where it
  gathers to a fraction of a spacing, such as a third of 10 mm, an exact panel can get one more repeat.
- A repeat has at most 100 x 100 dots, a tie's columns and rows are from -10,000 to 10,000, and a
  plan has at most 4 million dots. These keep a slip of the hand from filling the memory.
- The pictures and the pages replace those of an earlier run, but never the pattern file. A refused
  run saves and removes nothing.
- Each file is saved whole: the chart, the preview and then the pages. A run that's stopped or fails
  in between may leave its chart beside an earlier run's preview, but not beside its pages, which
  are removed first.
- Without `--paper`, a `dots-pages.html` that's the pattern file or a folder is left alone. One that
  links to somewhere outside its folder ends any run with 3, as such a picture does.
- Runs that save to the same folder at once take turns.
- A page's dots span at most its width less 40 mm and its height less 60 mm, as it lies. From dot
  0,0, each page takes as many whole spacings as fit, and an exact fit counts, with the spacing
  rounded as above. Neighbors share one line of dots, and no page holds only a shared line.
- All pages lie whichever way takes fewer, or upright if that's equal. A way that can't hold two
  columns and two rows isn't used. If neither can, or it takes over 200 pages, the run is refused.
- A page has the chart's shading and rules, and every tie that touches its part of the chart. A tie
  runs on a little past a shared line, so that it doesn't seem to end there.
- A page numbers its first and last column and row, and the rules between them that there's room for.
- Nothing is drawn within 10 mm of the paper's edge. So where the dots are over 10 mm apart, a page
  draws dots and ties as thick, and bends ties as far, as the chart would at 10 mm.
- A page's text is at least 2.5 mm in size, and covers no dot or other text.
