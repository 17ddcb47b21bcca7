# Notes

## Open questions
- **How far is the smocking opened out?** Smocking is elastic, and the spec doesn't say. The plan
  takes the arrangement with the most area that the cloth allows, pinned out square, so that its rows
  and columns of repeats stay on the grain.
- **What if a chain of ties never ends?** It would draw a whole line of repeats into one point, so
  no number of them could cover a panel. Such a pattern is refused.
- **How much counts as stretching?** More than 0.5%, which leaves room for rounding.

## Rules that must always hold
1. Dots that I link by any chain of ties become exactly one point, even across repeats.
2. Dots that I don't link stay separate points.
3. The repeats that I'm told to mark cover my panel, by the estimate, and one fewer either way wouldn't.
4. If the preview would stretch the cloth between any two dots, I'm told.
5. The chart has every tie of every repeat, at its true size, and no tie that I didn't ask for.
