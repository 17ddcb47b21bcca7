// Why the search for stretch misses no pair of dots. Whether two copies are stretched depends only
// on how many repeats apart they are each way, and along each axis the excess has a single peak.
part of stretch

// Whether no copy of `a` on the grid is stretched from any copy of `b`.
spec fn copies_fit(layout: Layout, grid: Grid, a: Dot, b: Dot) -> Bool {
  repeat = layout.gathering.repeat
  every c: Dot {
    every d: Dot {
      if grid.has(c) and grid.has(d) and repeat.is_first_copy(a, c) and repeat.is_first_copy(b, d) {
        not is_stretched(layout, c, d)
      }
    }
  }
}

spec fn Gap.exact_excess(self, repeats: Int) -> Int {
  gathered = @gathered + repeats * @gathered_step
  flat = @flat + repeats * @flat_step
  2500 * least_square(gathered) - 2501 * (flat * flat)
}

// Each repeat adds no more to the excess than the one before it did, which is why it has one peak.
proof fn excess_bends_down(gap: Gap, at: Int) {
  require 0 <= gap.gathered_step <= gap.flat_step
  claim gap.exact_excess(at - 1) + gap.exact_excess(at + 1) <= 2 * gap.exact_excess(at)
}

proof fn has_been_rising(gap: Gap, earlier: Int, at: Int) {
  require 0 <= gap.gathered_step <= gap.flat_step
  require earlier <= at, gap.exact_excess(at - 1) <= gap.exact_excess(at)
  claim gap.exact_excess(earlier) <= gap.exact_excess(at)
  decreases at - earlier

  if earlier < at {
    excess_bends_down(gap, at - 1)  // So it rose before that too.
    has_been_rising(gap, earlier, at - 1)
  }
}

proof fn keeps_falling(gap: Gap, at: Int, later: Int) {
  require 0 <= gap.gathered_step <= gap.flat_step
  require at <= later, gap.exact_excess(at + 1) <= gap.exact_excess(at)
  claim gap.exact_excess(later) <= gap.exact_excess(at)
  decreases later - at

  if at < later {
    excess_bends_down(gap, at + 1)  // So it falls after that too.
    keeps_falling(gap, at + 1, later)
  }
}

proof fn copy_is_in_range(line: Int, side: Int, lines: Int) {
  require side >= 1, 0 <= line < lines
  claim 0 <= line.floor_div(side) <= (lines - 1 - line.floor_mod(side)) / side
}

proof fn moved_dots_are_copies(repeat: Repeat, first: Dot, across: Int, down: Int) {
  require repeat.is_first_copy(first, first)

  spec column = first.column + across * repeat.columns
  spec row = first.row + down * repeat.rows
  claim column.floor_mod(repeat.columns) == first.column
    and column.floor_div(repeat.columns) == across
  claim row.floor_mod(repeat.rows) == first.row and row.floor_div(repeat.rows) == down
}

// Whether these are the gaps from `a` to `b`.
spec fn are_gaps(layout: Layout, a: Dot, b: Dot, sideways: Gap, downward: Gap) -> Bool {
  (repeat, pitch) = (layout.gathering.repeat, layout.pattern.pitch)
  sideways.flat == (b.column - a.column) * pitch.across.rounded
    and sideways.flat_step == repeat.columns * pitch.across.rounded
    and sideways.gathered == layout.x_of(b) - layout.x_of(a)
    and sideways.gathered_step == layout.width
    and downward.flat == (b.row - a.row) * pitch.down.rounded
    and downward.flat_step == repeat.rows * pitch.down.rounded
    and downward.gathered == layout.y_of(b) - layout.y_of(a)
    and downward.gathered_step == layout.height
}

// If the worst numbers of repeats across and down have no excess, then none do.
proof fn no_copies_are_stretched(
  layout: Layout,
  grid: Grid,
  a: Dot,
  b: Dot,
  sideways: Gap,
  downward: Gap,
  across: Int,
  down: Int,
) {
  spec repeat = layout.gathering.repeat

  require are_gaps(layout, a, b, sideways, downward)
  require sideways.exact_excess(across) + downward.exact_excess(down) <= 0
  require every repeats in -((grid.columns - 1 - a.column) / repeat.columns)
      ..=(grid.columns - 1 - b.column) / repeat.columns {
    sideways.exact_excess(repeats) <= sideways.exact_excess(across)
  }

  require every repeats in -((grid.rows - 1 - a.row) / repeat.rows)
      ..=(grid.rows - 1 - b.row) / repeat.rows {
    downward.exact_excess(repeats) <= downward.exact_excess(down)
  }

  claim copies_fit(layout, grid, a, b)

  prove every c: Dot {
    every d: Dot {
      if grid.has(c) and grid.has(d) and repeat.is_first_copy(a, c) and repeat.is_first_copy(b, d) {
        not is_stretched(layout, c, d)
      }
    }
  } by {
    if grid.has(c) and grid.has(d) and repeat.is_first_copy(a, c) and repeat.is_first_copy(b, d) {
      excess_measures_stretch(layout, a, b, c, d, sideways, downward)
      copy_is_in_range(c.column, repeat.columns, grid.columns)
      copy_is_in_range(d.column, repeat.columns, grid.columns)
      copy_is_in_range(c.row, repeat.rows, grid.rows)
      copy_is_in_range(d.row, repeat.rows, grid.rows)
    }
  }
}

// The gaps between `a` and `b` decide whether their copies `c` and `d` are stretched.
proof fn excess_measures_stretch(
  layout: Layout,
  a: Dot,
  b: Dot,
  c: Dot,
  d: Dot,
  sideways: Gap,
  downward: Gap,
) {
  spec repeat = layout.gathering.repeat

  require repeat.is_first_copy(a, c), repeat.is_first_copy(b, d)
  require are_gaps(layout, a, b, sideways, downward)

  spec across = d.column.floor_div(repeat.columns) - c.column.floor_div(repeat.columns)
  spec down = d.row.floor_div(repeat.rows) - c.row.floor_div(repeat.rows)
  claim is_stretched(layout, c, d)
    == (sideways.exact_excess(across) + downward.exact_excess(down) > 0)

  gather.point_follows_repeat(layout.gathering, a, c)
  gather.point_follows_repeat(layout.gathering, b, d)
  prove layout.x_of(d) - layout.x_of(c) == sideways.gathered + across * sideways.gathered_step
  prove layout.y_of(d) - layout.y_of(c) == downward.gathered + down * downward.gathered_step
  prove (d.column - c.column) * layout.pattern.pitch.across.rounded
    == sideways.flat + across * sideways.flat_step
  prove (d.row - c.row) * layout.pattern.pitch.down.rounded
    == downward.flat + down * downward.flat_step
  excess_measures_length(sideways, across, downward, down)
}

proof fn excess_measures_length(sideways: Gap, across: Int, downward: Gap, down: Int) {
  claim (sideways.exact_excess(across) + downward.exact_excess(down) > 0) == is_too_long(
    sideways.gathered + across * sideways.gathered_step,
    downward.gathered + down * downward.gathered_step,
    sideways.flat + across * sideways.flat_step,
    downward.flat + down * downward.flat_step,
  )
}
