// Checks a layout against the cloth, in exact arithmetic and without trusting how it was found.
part proofs/stretch

import ./gather
import ./grid { Grid }
import ./layout { Layout }
import ./pattern { Dot, Repeat }

// Two dots that a layout puts farther apart than the cloth between them reaches.
pub data Stretch { from: Dot, to: Dot }

// How far one dot is from another along one axis, and what each repeat between them adds to that.
data Gap { flat: Int, gathered: Int, flat_step: Int, gathered_step: Int }

// Whether two dots lie farther apart than they did on the flat cloth, by more than rounding
// explains.
pub spec fn is_stretched(layout: Layout, a: Dot, b: Dot) -> Bool {
  (x, y) = (layout.x_of(b) - layout.x_of(a), layout.y_of(b) - layout.y_of(a))
  flat_x = (b.column - a.column) * layout.pattern.pitch.across.rounded
  flat_y = (b.row - a.row) * layout.pattern.pitch.down.rounded
  is_too_long(x, y, flat_x, flat_y)
}

// Rounding a layout may add a micrometer to a gap each way, and 0.01% to its size. This allows that
// micrometer, and 1 in 2,500 of the length's square, which is 0.02% of the length.
spec fn is_too_long(x: Int, y: Int, flat_x: Int, flat_y: Int) -> Bool {
  2500 * (least_square(x) + least_square(y)) > 2501 * (flat_x * flat_x + flat_y * flat_y)
}

// The square of a gap that's a micrometer shorter.
spec fn least_square(gap: Int) -> Int {
  if gap > 0 { (gap - 1) * (gap - 1) } else if gap < 0 { (gap + 1) * (gap + 1) } else { 0 }
}

// Whether this is a stretched pair of the grid's dots, or is none because there's no such pair.
pub spec fn is_verdict(verdict: Stretch?, layout: Layout, grid: Grid) -> Bool {
  if verdict is some(found) { return found.is_real(layout, grid) }
  every a: Dot {
    every b: Dot {
      if grid.has(a) and grid.has(b) { not is_stretched(layout, a, b) }
    }
  }
}

spec fn Stretch.is_real(self, layout: Layout, grid: Grid) -> Bool {
  grid.has(@from) and grid.has(@to) and is_stretched(layout, @from, @to)
}

// Looks at every pair of dots on the grid, and returns a badly stretched one if any is stretched.
pub fn find_stretch(layout: Layout, grid: Grid) -> Stretch? {
  claim is_verdict(result, layout, grid)

  dots = first_dots(layout.gathering.repeat, grid)
  var worst: Stretch? = none
  for at, a in dots {
    invariant if worst is some(known) {
      known.is_real(layout, grid)
    } else {
      every done in dots[..at] {
        every b in dots { copies_fit(layout, grid, done, b) }
      }
    }

    for other, b in dots {
      invariant if worst is some(known) {
        known.is_real(layout, grid)
      } else {
        (every done in dots[..at] {
          every c in dots { copies_fit(layout, grid, done, c) }
        }) and every done in dots[..other] { copies_fit(layout, grid, a, done) }
      }

      found = stretched_copies(layout, grid, a, b) else continue
      if worst is some(known) and known.strain(layout) >= found.strain(layout) { continue }
      worst = found
    }
  }

  worst
}

// The grid's dots that are in the first repeat.
fn first_dots(repeat: Repeat, grid: Grid) -> List<Dot> {
  claim every first in result { grid.has(first) and repeat.is_first_copy(first, first) }
  claim every dot: Dot {
    if grid.has(dot) {
      any first in result { repeat.is_first_copy(first, dot) }
    }
  }

  dots = repeat.dots()
  prove every dot: Dot { repeat.is_first_copy(dots[repeat.index_of(dot)], dot) }
  dots.filter(dot => dot.column < grid.columns and dot.row < grid.rows)
}

// Looks at every copy of `a` with every copy of `b`. The excess is a sum of one term for each axis,
// so the worst number of repeats across, and the worst number down, can be found separately.
fn stretched_copies(layout: Layout, grid: Grid, a: Dot, b: Dot) -> Stretch? {
  proved require grid.has(a) and layout.gathering.repeat.is_first_copy(a, a)
  proved require grid.has(b) and layout.gathering.repeat.is_first_copy(b, b)
  claim if result is some(found) {
    found.is_real(layout, grid)
  } else {
    copies_fit(layout, grid, a, b)
  }

  repeat = layout.gathering.repeat
  (from, to) = (layout.position(a), layout.position(b))
  sideways = Gap {
    flat: (b.column - a.column) * layout.pattern.pitch.across.rounded,
    gathered: to.x - from.x,
    flat_step: repeat.columns * layout.pattern.pitch.across.rounded,
    gathered_step: layout.width,
  }

  downward = Gap {
    flat: (b.row - a.row) * layout.pattern.pitch.down.rounded,
    gathered: to.y - from.y,
    flat_step: repeat.rows * layout.pattern.pitch.down.rounded,
    gathered_step: layout.height,
  }

  across = sideways.tightest(
    (grid.columns - 1 - a.column) / repeat.columns,
    (grid.columns - 1 - b.column) / repeat.columns,
  )
  down =
    downward.tightest((grid.rows - 1 - a.row) / repeat.rows, (grid.rows - 1 - b.row) / repeat.rows)
  if sideways.excess(across) + downward.excess(down) <= 0 {
    proof no_copies_are_stretched(layout, grid, a, b, sideways, downward, across, down)
    return none
  }

  found = Stretch {
    from: repeat.moved(a, max(-across, 0), max(-down, 0)),
    to: repeat.moved(b, max(across, 0), max(down, 0)),
  }

  proof moved_dots_are_copies(repeat, a, max(-across, 0), max(-down, 0))
  proof moved_dots_are_copies(repeat, b, max(across, 0), max(down, 0))
  proof excess_measures_stretch(layout, a, b, found.from, found.to, sideways, downward)
  found
}

// Returns the number of repeats, from `-back` to `forward`, that has the most excess.
fn Gap.tightest(self, back: Int, forward: Int) -> Int {
  require back >= 0, forward >= 0
  claim -back <= result <= forward
  claim every repeats in -back..=forward { @exact_excess(repeats) <= @exact_excess(result) }

  (first, last) = @near_peak(-back, forward)
  var best = forward, most = @excess(forward)
  for repeats in first..min(last + 1, forward) {
    invariant -back <= best <= forward
      and most == @exact_excess(best)
      and @exact_excess(forward) <= most
    invariant every done in first..repeats { @exact_excess(done) <= most }

    excess = @excess(repeats)
    if excess > most { (best, most) = (repeats, excess) }
  }

  best
}

// Narrows a range of repeats to a part that has the most excess. Unless the layout is larger than
// the flat cloth, the excess rises to one peak and then falls, so halving finds that.
fn Gap.near_peak(self, low: Int, high: Int) -> (Int, Int) {
  require low <= high
  claim low <= result.0 <= result.1 <= high
  claim every repeats in low..result.0 { @exact_excess(repeats) <= @exact_excess(result.0) }
  claim every repeats in result.1..=high { @exact_excess(repeats) <= @exact_excess(result.1) }

  var first = low, last = high
  while last - first > 4 and 0 <= @gathered_step <= @flat_step {
    // Nothing that's been cut off the low end beats that end.
    invariant every repeats in low..first { @exact_excess(repeats) <= @exact_excess(first) }

    // The same goes for the high end.
    invariant every repeats in last..=high { @exact_excess(repeats) <= @exact_excess(last) }

    // The peak is nearly always from -1 to 1, so the first cuts are on each side of that.
    middle = if first <= -2 < last {
      -2
    } else if first <= 1 < last {
      1
    } else {
      first + (last - first) / 2
    }

    if @excess(middle) < @excess(middle + 1) {
      first = middle + 1
      prove every repeats in low..first { @exact_excess(repeats) <= @exact_excess(first) } by {
        has_been_rising(self, repeats, first)
      }
    } else {
      last = middle
      prove every repeats in last..=high { @exact_excess(repeats) <= @exact_excess(last) } by {
        keeps_falling(self, last, repeats)
      }
    }
  }

  (first, last)
}

// The excess with this many more repeats in the gap.
fn Gap.excess(self, repeats: Int) -> i128 {
  claim result == @exact_excess(repeats)

  axis_excess(@gathered + repeats * @gathered_step, @flat + repeats * @flat_step)
}

// Two dots are stretched if this adds up to more than 0 over the two axes.
fn axis_excess(gathered: Int, flat: Int) -> i128 {
  claim result == 2500 * least_square(gathered) - 2501 * (flat * flat)

  (least, cloth) = (i128(max(gathered.abs() - 1, 0)), i128(flat))
  2500 * (least * least) - 2501 * (cloth * cloth)
}

pub fn stretches(layout: Layout, a: Dot, b: Dot) -> Bool {
  claim result == is_stretched(layout, a, b)

  (from, to) = (layout.position(a), layout.position(b))
  flat_x = (b.column - a.column) * layout.pattern.pitch.across.rounded
  flat_y = (b.row - a.row) * layout.pattern.pitch.down.rounded
  axis_excess(to.x - from.x, flat_x) + axis_excess(to.y - from.y, flat_y) > 0
}

// How far apart the two dots are in the layout, and on the flat cloth, in micrometers.
pub fn Stretch.apart(self, laid: Layout) -> F64 {
  layout.distance(laid.position(@from), laid.position(@to))
}

pub fn Stretch.cloth(self, laid: Layout) -> F64 {
  gap = laid.pattern.pitch.rounded_gap(@from, @to)
  gap.x.hypot(gap.y)
}

pub fn Stretch.strain(self, laid: Layout) -> F64 { @apart(laid) / @cloth(laid) }
