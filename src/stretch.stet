// Checks a layout against the cloth, in exact arithmetic and without trusting how it was found.
import ./layout { Layout }
import ./pattern { Dot }

// Two dots that a layout puts farther apart than the cloth between them reaches.
pub data Stretch { from: Dot, to: Dot }

// The grid of marked dots, which starts at 0,0.
pub data Grid { columns: Size, rows: Size }

// How far one dot is from another along one axis, and what each repeat between them adds to that.
data Gap { flat: Int, gathered: Int, flat_step: Int, gathered_step: Int }

pub spec fn Grid.has(self, dot: Dot) -> Bool { 0 <= dot.column < @columns and 0 <= dot.row < @rows }

// Whether two dots lie more than 0.5% farther apart than they did on the flat cloth.
pub spec fn is_stretched(layout: Layout, a: Dot, b: Dot) -> Bool {
  (x, y) = (layout.x_of(b) - layout.x_of(a), layout.y_of(b) - layout.y_of(a))
  flat_x = (b.column - a.column) * layout.pattern.column_spacing
  flat_y = (b.row - a.row) * layout.pattern.row_spacing
  1000 * 1000 * (x * x + y * y) > 1005 * 1005 * (flat_x * flat_x + flat_y * flat_y)
}

// Looks at every pair of dots on the grid, and returns a badly stretched one if any is stretched.
pub fn find_stretch(layout: Layout, grid: Grid) -> Stretch? {
  claim if result is some(found) {
    grid.has(found.from) and grid.has(found.to) and is_stretched(layout, found.from, found.to)
  }

  claim if result is none {
    every a: Dot {
      every b: Dot {
        if grid.has(a) and grid.has(b) { not is_stretched(layout, a, b) }
      }
    }
  }

  dots =
    layout.gathering.repeat.dots().filter(dot => dot.column < grid.columns and dot.row < grid.rows)
  var worst: Stretch? = none
  for a in dots {
    for b in dots {
      found = stretched_copies(layout, grid, a, b) else continue
      if worst is some(known) and known.strain(layout) >= found.strain(layout) { continue }
      worst = found
    }
  }

  worst
}

// Looks at every copy of `a` with every copy of `b`. The excess is a sum of one term for each axis,
// so the worst number of repeats across, and the worst number down, can be found separately.
fn stretched_copies(layout: Layout, grid: Grid, a: Dot, b: Dot) -> Stretch? {
  repeat = layout.gathering.repeat
  (from, to) = (layout.position(a), layout.position(b))
  sideways = Gap {
    flat: (b.column - a.column) * layout.pattern.column_spacing,
    gathered: to.x - from.x,
    flat_step: repeat.columns * layout.pattern.column_spacing,
    gathered_step: layout.width,
  }

  downward = Gap {
    flat: (b.row - a.row) * layout.pattern.row_spacing,
    gathered: to.y - from.y,
    flat_step: repeat.rows * layout.pattern.row_spacing,
    gathered_step: layout.height,
  }

  across = sideways.tightest(
    (grid.columns - 1 - a.column) / repeat.columns,
    (grid.columns - 1 - b.column) / repeat.columns,
  )
  down =
    downward.tightest((grid.rows - 1 - a.row) / repeat.rows, (grid.rows - 1 - b.row) / repeat.rows)
  if sideways.excess(across) + downward.excess(down) <= 0 { return none }

  Stretch {
    from: repeat.moved(a, max(-across, 0), max(-down, 0)),
    to: repeat.moved(b, max(across, 0), max(down, 0)),
  }
}

// Returns the number of repeats, from `-back` to `forward`, that has the most excess.
fn Gap.tightest(self, back: Int, forward: Int) -> Int {
  var best = forward, most = @excess(forward)
  for repeats in -back..forward {
    excess = @excess(repeats)
    if excess > most { (best, most) = (repeats, excess) }
  }

  best
}

// This is gathered² - (1.005 * flat)², times 200², with this many more repeats in the gap.
fn Gap.excess(self, repeats: Int) -> i128 {
  gathered = i128(200 * (@gathered + repeats * @gathered_step))
  allowed = i128(201 * (@flat + repeats * @flat_step))
  gathered * gathered - allowed * allowed
}

// How far apart the two dots are in the layout, and on the flat cloth, in micrometers.
pub fn Stretch.apart(self, laid: Layout) -> F64 {
  layout.distance(laid.position(@from), laid.position(@to))
}

pub fn Stretch.cloth(self, laid: Layout) -> F64 {
  layout.distance(laid.flat_position(@from), laid.flat_position(@to))
}

fn Stretch.strain(self, laid: Layout) -> F64 { @apart(laid) / @cloth(laid) }
