// Why exactly the ties of the knots that fit are sewn. Each of the pattern's ties is in one of the
// first repeat's knots, and a copy of such a knot fits just if its far corner is on the grid.
part of plan

spec data Shift { across: Int, down: Int }

// Whether this is a whole point that starts in the first repeat, with only ties that belong to it.
spec fn is_first_knot(layout: Layout, knot: Knot) -> Bool {
  layout.gathering.is_whole_point(knot.dots)
    and gather.starts_in_first_repeat(layout.gathering.repeat, knot.dots)
    and every tie in knot.ties {
      is_tied(layout.pattern, site_of(tie.from), site_of(tie.to))
        and layout.gathering.merges(site_of(knot.dots[0]), site_of(tie.from))
    }
}

// Whether the knot has some repeat's copy of this tie.
spec fn Knot.has_copy(self, repeat: Repeat, tie: Tie) -> Bool {
  any own in @ties {
    is_copy(repeat, tie, site_of(own.from), site_of(own.to))
      or is_copy(repeat, tie, site_of(own.to), site_of(own.from))
  }
}

// Whether the knot, moved by this many repeats, has a tie between the two dots.
spec fn Knot.sews_moved(self, repeat: Repeat, across: Int, down: Int, a: Site, b: Site) -> Bool {
  @sews(a.moved(repeat, -across, -down), b.moved(repeat, -across, -down))
}

spec fn is_far_corner(corner: Dot, dots: [Dot]) -> Bool {
  (every dot in dots { dot.column <= corner.column and dot.row <= corner.row })
    and (corner.column == 0 or any dot in dots { dot.column == corner.column })
    and (corner.row == 0 or any dot in dots { dot.row == corner.row })
    and corner.column >= 0
    and corner.row >= 0
}

// Whether the knot's dots are all on the grid, once they're moved by this many repeats.
spec fn Knot.fits_moved(self, repeat: Repeat, grid: Grid, across: Int, down: Int) -> Bool {
  every dot in @dots { is_on(grid, site_of(dot).moved(repeat, across, down)) }
}

// Whether some copy of the knot that's on the grid has a tie between the two dots.
spec fn Knot.sews_on(self, repeat: Repeat, grid: Grid, a: Site, b: Site) -> Bool {
  any shift: Shift {
    @fits_moved(repeat, grid, shift.across, shift.down)
      and @sews_moved(repeat, shift.across, shift.down, a, b)
  }
}

proof fn fits_by_its_corner(
  knot: Knot,
  repeat: Repeat,
  grid: Grid,
  corner: Dot,
  across: Int,
  down: Int,
) {
  require gather.starts_in_first_repeat(repeat, knot.dots), is_far_corner(corner, knot.dots)
  claim knot.fits_moved(repeat, grid, across, down)
    == (0 <= across < (grid.columns - corner.column).ceil_div(repeat.columns)
      and 0 <= down < (grid.rows - corner.row).ceil_div(repeat.rows))
}

proof fn ties_repeat(given: Pattern, a: Site, b: Site, across: Int, down: Int) {
  require is_tied(given, a, b)
  claim is_tied(given, a.moved(given.repeat, across, down), b.moved(given.repeat, across, down))
}

// A tie of a moved knot was asked for, and it fits just if that moved knot does.
proof fn a_moved_tie(
  layout: Layout,
  grid: Grid,
  knot: Knot,
  across: Int,
  down: Int,
  a: Site,
  b: Site,
) {
  spec repeat = layout.pattern.repeat

  require layout.gathering.follows(layout.pattern), is_first_knot(layout, knot)
  require knot.sews_moved(repeat, across, down, a, b)

  claim is_tied(layout.pattern, a, b)
  claim knot_fits(layout.pattern, grid, a) == knot.fits_moved(repeat, grid, across, down)

  gathering = layout.gathering
  (first, second) = (a.moved(repeat, -across, -down), b.moved(repeat, -across, -down))
  ties_repeat(layout.pattern, first, second, across, down)
  chain.linked_through(layout.pattern, first, first, second, second)
  prove gathering.merges(site_of(knot.dots[0]), first)
  gather.point_moves(gathering, a, -across, -down)
  prove every other: Site {
    is_linked(layout.pattern, a, other) == is_among(knot.dots, other.moved(repeat, -across, -down))
  } by {
    gather.point_moves(gathering, other, -across, -down)
  }

  prove every dot in knot.dots {
    is_linked(layout.pattern, a, site_of(dot).moved(repeat, across, down))
  }
}

// A knot that has one copy of a tie has any other, once it's moved.
proof fn a_copy_is_sewn(layout: Layout, grid: Grid, knot: Knot, tie: Tie, a: Site, b: Site) {
  spec repeat = layout.pattern.repeat

  require layout.gathering.follows(layout.pattern), is_first_knot(layout, knot)
  require knot.has_copy(repeat, tie), is_copy(repeat, tie, a, b) or is_copy(repeat, tie, b, a)
  require knot_fits(layout.pattern, grid, a)

  claim knot.sews_on(repeat, grid, a, b)

  prove every from: Site {
    every to: Site {
      if is_copy(repeat, tie, from, to) and knot.sews(from, to) { knot.sews_on(repeat, grid, a, b) }
    }
  } by {
    if is_copy(repeat, tie, from, to) and knot.sews(from, to) {
      start = if is_copy(repeat, tie, a, b) { a } else { b }
      shift = Shift {
        across: start.column.floor_div(repeat.columns) - from.column.floor_div(repeat.columns),
        down: start.row.floor_div(repeat.rows) - from.row.floor_div(repeat.rows),
      }

      a_moved_tie(layout, grid, knot, shift.across, shift.down, a, b)
    }
  }
}

proof fn copies_sew_what_fits(layout: Layout, grid: Grid, firsts: [Knot], a: Site, b: Site) {
  spec repeat = layout.pattern.repeat

  require layout.gathering.follows(layout.pattern),
    every knot in firsts { is_first_knot(layout, knot) }
  require every tie in layout.pattern.ties {
    any knot in firsts { knot.has_copy(repeat, tie) }
  }

  claim (any knot in firsts { knot.sews_on(repeat, grid, a, b) })
    == (is_tied(layout.pattern, a, b) and knot_fits(layout.pattern, grid, a))

  prove every knot in firsts {
    every shift: Shift {
      if knot.fits_moved(repeat, grid, shift.across, shift.down)
          and knot.sews_moved(repeat, shift.across, shift.down, a, b) {
        is_tied(layout.pattern, a, b) and knot_fits(layout.pattern, grid, a)
      }
    }
  } by {
    if knot.sews_moved(repeat, shift.across, shift.down, a, b) {
      a_moved_tie(layout, grid, knot, shift.across, shift.down, a, b)
    }
  }

  if knot_fits(layout.pattern, grid, a) {
    prove every tie in layout.pattern.ties {
      every knot in firsts {
        if knot.has_copy(repeat, tie)
            and (is_copy(repeat, tie, a, b) or is_copy(repeat, tie, b, a)) {
          knot.sews_on(repeat, grid, a, b)
        }
      }
    } by {
      if knot.has_copy(repeat, tie) and (is_copy(repeat, tie, a, b) or is_copy(repeat, tie, b, a)) {
        a_copy_is_sewn(layout, grid, knot, tie, a, b)
      }
    }
  }
}

// A grid that reaches the last repeat's copy of a corner has room for all that's within the corner.
proof fn clusters_have_room(
  layout: Layout,
  clusters: [List<Dot>],
  corner: Dot,
  grid: Grid,
  across: Int,
  down: Int,
) {
  spec repeat = layout.pattern.repeat

  require layout.gathering.follows(layout.pattern)
  require every dots in clusters {
    layout.gathering.is_whole_point(dots) and is_within(dots, corner)
  }

  require every dot: Dot {
    any dots in clusters {
      layout.gathering.family_of(dots[0]) == layout.gathering.family_of(dot)
    }
  }

  require corner.column >= repeat.columns, corner.row >= repeat.rows
  require grid.columns == corner.column + (across - 1) * repeat.columns + 1
  require grid.rows == corner.row + (down - 1) * repeat.rows + 1

  claim has_room(layout.pattern, grid, across, down)

  prove every dot: Dot {
    every dots in clusters {
      if layout.gathering.family_of(dots[0]) == layout.gathering.family_of(dot) {
        any first: Site {
          are_counterparts(repeat, site_of(dot), first)
            and fits_in_each(layout.pattern, grid, first, across, down)
        }
      }
    }
  } by {
    if layout.gathering.family_of(dots[0]) == layout.gathering.family_of(dot) {
      a_cluster_has_room(layout, dots, dot, corner, grid, across, down)
    }
  }
}

spec fn is_within(dots: [Dot], corner: Dot) -> Bool {
  every dot in dots {
    0 <= dot.column <= corner.column and 0 <= dot.row <= corner.row
  }
}

proof fn a_cluster_has_room(
  layout: Layout,
  dots: [Dot],
  dot: Dot,
  corner: Dot,
  grid: Grid,
  across: Int,
  down: Int,
) {
  spec repeat = layout.pattern.repeat
  spec gathering = layout.gathering

  require gathering.follows(layout.pattern), gathering.is_whole_point(dots), is_within(dots, corner)
  require gathering.family_of(dots[0]) == gathering.family_of(dot)
  require grid.columns == corner.column + (across - 1) * repeat.columns + 1
  require grid.rows == corner.row + (down - 1) * repeat.rows + 1

  claim any first: Site {
    are_counterparts(repeat, site_of(dot), first)
      and fits_in_each(layout.pattern, grid, first, across, down)
  }

  (home, point) = (gathering.point_at(site_of(dots[0])), gathering.point_at(site_of(dot)))
  first = site_of(dot).moved(repeat, home.across - point.across, home.down - point.down)
  gather.point_moves(gathering, site_of(dot), home.across - point.across, home.down - point.down)
  prove gathering.merges(site_of(dots[0]), first)
  prove every right in 0..across {
    every below in 0..down {
      every other: Site {
        if is_linked(layout.pattern, first.moved(repeat, right, below), other) {
          is_on(grid, other)
        }
      }
    }
  } by {
    gather.point_moves(gathering, first, right, below)
    gather.point_moves(gathering, other, -right, -below)
    prove 0 <= right * repeat.columns <= (across - 1) * repeat.columns
    prove 0 <= below * repeat.rows <= (down - 1) * repeat.rows
    if is_linked(layout.pattern, first.moved(repeat, right, below), other) {
      prove gathering.merges(site_of(dots[0]), other.moved(repeat, -right, -below))
    }
  }
}
