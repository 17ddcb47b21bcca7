# Notes

## Rules that must always hold
1. Dots are one point exactly when I link them by some chain of ties, even across repeats.
2. The repeats that I'm told to mark cover my panel, by the estimate, and one fewer either way wouldn't.
3. If the preview would stretch the cloth between any two dots, tied or not, I'm told.
4. The chart has every tie of every repeat, at its true size, and no tie that I didn't ask for.
5. However large or sparse the repeat, the estimate is the arrangement with the most area that the
   cloth allows, or with a fullness the most height. A plan with no fullness is never flagged.
6. If I run again with the fullness that I'm told to try, the plan isn't flagged.
7. Lined up on their shared dots, the pages are the whole chart at true size: every dot and tie in
   its place, and no others.
8. After a run that prints a plan, any pages in its folder are that plan's.
9. With `--cloth`, the dots that I'm told to mark never span more than that width.
10. Cloth that holds the plan without `--fullness` is never called too narrow.
11. Between straight edges, the preview's dashed panel lies wholly on the cloth.
12. I can tell from the chart and the pages which dots make each knot, or they warn me.

## Other rules

### Input
- A pattern is UTF-8 text, whose lines end with LF, CR LF or CR.
- A length is at most 1 km, a spacing at least 1 mm, and a fullness at least 1. A repeat has at most
  100 x 100 dots, a tie's columns and rows are from -10,000 to 10,000, and a plan has at most
  4 million dots.
- The dots are marked at the spacing as I wrote it, on the chart and the pages. The estimate, the
  check for stretch and each page's share of the dots go by the rounded spacing. So at 10/3mm, upright
  A4 takes 50 spacings across, where 51 would just fit.

### The estimate
- The panel is pinned out square, with its rows and columns of repeats on the grain. A pattern that
  would lean if left alone is planned with more cloth than it would then need.
- The estimated size is the number of repeats times a gathered repeat's size. That size is in whole
  micrometers, and may be up to one short. So where a repeat gathers to a fraction of a spacing, such
  as a third of 10 mm, an exact panel can get one more repeat.
- A scalloped edge is measured along its middle, which is halfway between its extremes. The dashed
  panel is centered by those middles too.
- An untied dot is a point too. Two separate points may lie at one place in the preview, where one
  is folded over the other. Plain cloth looks smooth, and isn't crumpled or folded where it needn't be.
- The preview places the dots of a knot that's left unsewn as if the pattern went on.
- With at most 20 knots and a panel of a few repeats, at any fullness, a repeat of up to 50 x 50 dots
  takes under ten seconds, and a larger one no longer than a 100 x 100 honeycomb.

### Fullness and cloth
- A fullness that's out of reach shows the usual arrangement pulled out to that width, so one that
  only just misses can be flagged with a stretch of 20% or more. The last 0.1% of the widest that the
  cloth could open may count as out of reach.
- The warning names one badly stretched pair of dots, which needn't be the worst.
- The fullness to try goes by the gathered width in whole micrometers, so 20 mm that gathers to a third
  of 10 mm gives 6.01. It has no trailing zeros. If the ties gather a repeat to nothing, the line says
  so and names no fullness.
- With `--cloth`, the fullness to try may need more cloth than I have, and that run is then lowered
  like any other.
- The columns that the last repeat's knots need have to fit the cloth too. The limits on dots and
  pages apply only to the plan that fits.

### The chart and the pages
- A tie only takes a detour if it would otherwise run into one of another knot that's on the chart.
  All its copies then take the same one. Ties of one knot may run together.
- Ties that are too crowded at either the chart's scale or the pages' get the warning, with or without
  `--paper`. The picture on which they're too crowded has no detours at all.
- A page's dots span at most its width less 40 mm and its height less 60 mm, as it lies. The pages
  are filled from dot 0,0, and an exact fit counts. A way that can't hold two columns and two rows
  isn't used.
- A page has the chart's shading and rules, and every tie that touches its part of the chart. A tie
  runs on a little past a shared line, so that it doesn't seem to end there.
- A page numbers its first and last column and row, and the rules between them that there's room for.
  Its text is at least 2.5 mm in size.
- Nothing is drawn within 10 mm of the paper's edge. So where the dots are over 10 mm apart, a page
  draws dots and ties as thick, and bends ties as far, as the chart would at 10 mm.

### Files
- The pictures and the pages replace those of an earlier run. Each is saved whole: the chart, the
  preview and then the pages. A run that's stopped or fails in between may leave its chart beside an
  earlier run's preview.
- Without `--paper`, a `dots-pages.html` that's the pattern file or a folder is left alone. One that
  links to somewhere outside its folder ends any run with 3, as such a picture does.
- Runs that save to the same folder at once take turns.
