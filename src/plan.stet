// Chooses how many repeats to mark for a panel, and which dots and ties that puts on the cloth.
part proofs/plan

import ./chain { Site, are_counterparts, is_among, is_copy, is_linked, is_tied, site_of }
import ./gather { Gathering }
import ./grid { Grid }
import ./layout { Layout }
import ./length { Micrometers }
import ./pattern { Dot, Pattern, Repeat, Tie }
import ./stretch { Stretch }

// This is a 10 m square at 5 mm. It's here so that a slip in a size can't fill the memory.
pub const max_dots = 4_000_000

// The finished size that the dressmaker needs.
pub data Panel { width: Micrometers, height: Micrometers }

pub type Plan {
  pub readonly layout: Layout,
  pub readonly panel: Panel,
  // The number of repeats each way.
  pub readonly across: Int,
  pub readonly down: Int,
  pub readonly grid: Grid,
  // Two marked dots between which the layout would stretch the cloth, if there are any.
  pub readonly stretch: Stretch?,
}
  claim @layout.gathering.follows(@layout.pattern)
  claim stretch.is_verdict(@stretch, @layout, @grid)
  claim is_fewest(@across, @layout.width, @panel.width)
  claim is_fewest(@down, @layout.height, @panel.height)
  claim has_room(@layout.pattern, @grid, @across, @down)

// Two or more dots that are drawn into one point, and the ties that do it.
pub data Knot { dots: List<Dot>, ties: List<Tie> }

// How many times a knot is sewn, each way.
pub data Copies { across: Int, down: Int }

// Which of the first repeat's knots a tie is in, and how many copies of that are sewn.
pub data Owner { knot: Size, copies: Copies }

pub data OwnedTie { tie: Tie, owner: Owner }

pub data TooManyDots { columns: Int, rows: Int }

// This many repeats cover the length that's needed, and no smaller number does.
spec fn is_fewest(repeats: Int, each_repeat: Int, needed: Int) -> Bool {
  repeats >= 1 and repeats * each_repeat >= needed and (repeats - 1) * each_repeat < needed
}

// The distance from the grid's first column to its last.
pub spec fn Plan.span(self) -> Int {
  @layout.pattern.pitch.across.written.total(@grid.columns - 1)
}

// That distance, in a plan that has this many repeats across.
pub spec fn span_of(given: Pattern, gathering: Gathering, across: Int) -> Int {
  given.pitch.across.written.total(
    corner_of_one_repeat(gathering).column + (across - 1) * given.repeat.columns
  )
}

// Whether the grid closes the last of this many repeats, and each dot's knot fits in all of them.
spec fn has_room(given: Pattern, grid: Grid, across: Int, down: Int) -> Bool {
  grid.columns > across * given.repeat.columns
    and grid.rows > down * given.repeat.rows
    and every dot: Dot {
      any first: Site {
        are_counterparts(given.repeat, site_of(dot), first)
          and fits_in_each(given, grid, first, across, down)
      }
    }
}

spec fn fits_in_each(given: Pattern, grid: Grid, first: Site, across: Int, down: Int) -> Bool {
  every right in 0..across {
    every below in 0..down {
      knot_fits(given, grid, first.moved(given.repeat, right, below))
    }
  }
}

pub fn Plan.new(take layout: Layout, panel: Panel) -> Plan {
  proved require layout.gathering.follows(layout.pattern)
  claim if succeeds {
    identical(result.layout, old layout) and result.panel == panel
  }

  claim if succeeds {
    result.span() == span_of(result.layout.pattern, result.layout.gathering, result.across)
  }

  across = panel.width.ceil_div(layout.width)
  down = panel.height.ceil_div(layout.height)

  corner = corner_of_one_repeat(layout.gathering)
  last = layout.pattern.repeat.moved(corner, across - 1, down - 1)
  (columns, rows) = (last.column + 1, last.row + 1)
  if columns > max_dots / rows { fail TooManyDots { columns, rows } }

  grid = Grid { columns, rows }
  proof clusters_have_room(layout, layout.gathering.clusters(), corner, grid, across, down)
  found = stretch.find_stretch(layout, grid)
  Plan { layout, panel, across, down, grid, stretch: found }
}

// The last dot of the grid for a single repeat. That has a line of dots to close the repeat, and
// more if its knots need it.
fn corner_of_one_repeat(gathering: Gathering) -> Dot {
  claim result.column >= gathering.repeat.columns and result.row >= gathering.repeat.rows
  claim every dots in gathering.clusters() { is_within(dots, result) }

  closing = Dot { column: gathering.repeat.columns, row: gathering.repeat.rows }
  clusters = gathering.clusters()
  reached = [closing] + clusters.flat_map(dots => dots)
  prove every dots in clusters {
    every dot in dots { reached.has(dot) }
  }

  far_corner(reached)
}

// The most repeats across whose grid is no wider than the cloth. It's below 1 if none fits.
pub fn most_across(given: Pattern, cloth: Micrometers) -> Int {
  claim if succeeds {
    every across: Int {
      (across <= result) == (span_of(given, gather.gather(given), across) <= cloth)
    }
  }

  gathering = gather.gather(given)
  written = given.pitch.across.written
  (spacings, first) = (written.most_in(cloth), corner_of_one_repeat(gathering).column)
  most = 1 + (spacings - first).floor_div(given.repeat.columns)
  prove every across: Int {
    (across <= most) == (span_of(given, gathering, across) <= cloth)
  } by {
    spec count = first + (across - 1) * given.repeat.columns
    length.more_is_no_shorter(written, count, spacings)
    length.more_is_no_shorter(written, spacings + 1, count)
  }

  most
}

// The estimated size of the smocked cloth, in micrometers.
pub fn Plan.finished_size(self) -> (Int, Int) {
  claim result.0 >= @panel.width and result.0 - @layout.width < @panel.width
  claim result.1 >= @panel.height and result.1 - @layout.height < @panel.height

  (@across * @layout.width, @down * @layout.height)
}

// The distances from the first marked dot to the last, in micrometers.
pub fn Plan.flat_size(self) -> (Int, Int) {
  claim result.0 == @span() and result.1 == @layout.pattern.pitch.down.written.total(@grid.rows - 1)

  pitch = @layout.pattern.pitch
  (pitch.across.written.times(@grid.columns - 1), pitch.down.written.times(@grid.rows - 1))
}

// Every knot that lies wholly on the marked grid. One that would run off the edge is left unsewn.
pub fn Plan.knots(self) -> List<Knot> {
  claim every a: Site {
    every b: Site {
      is_sewn(result, a, b)
        == (is_tied(@layout.pattern, a, b) and knot_fits(@layout.pattern, @grid, a))
    }
  }

  repeat = @layout.pattern.repeat
  firsts = first_knots(@layout)
  var knots = List<Knot>()
  for at, knot in firsts {
    invariant every a: Site {
      every b: Site {
        is_sewn(knots, a, b) == any done in firsts[..at] { done.sews_on(repeat, @grid, a, b) }
      }
    }

    knots.append(knot.copies_on(repeat, @grid))
  }

  prove every a: Site {
    every b: Site {
      is_sewn(knots, a, b)
        == (is_tied(@layout.pattern, a, b) and knot_fits(@layout.pattern, @grid, a))
    }
  } by {
    copies_sew_what_fits(@layout, @grid, firsts, a, b)
  }

  knots
}

// The first copy of each tie that's sewn.
pub fn Plan.first_ties(self) -> List<OwnedTie> {
  var ties = List<OwnedTie>()
  for at, knot in first_knots(@layout) {
    copies = copies_that_fit(far_corner(knot.dots), @layout.pattern.repeat, @grid)
    ties.append(knot.ties.map(tie => OwnedTie { tie, owner: Owner { knot: at, copies } }))
  }

  ties
}

// How many copies of a knot with this far corner fit on the grid.
fn copies_that_fit(corner: Dot, repeat: Repeat, grid: Grid) -> Copies {
  Copies {
    across: (grid.columns - corner.column).ceil_div(repeat.columns),
    down: (grid.rows - corner.row).ceil_div(repeat.rows),
  }
}

// Whether one of the knots has a tie between these two dots, in either direction.
spec fn is_sewn(knots: [Knot], a: Site, b: Site) -> Bool {
  any knot in knots { knot.sews(a, b) }
}

spec fn Knot.sews(self, a: Site, b: Site) -> Bool {
  any tie in @ties {
    (site_of(tie.from) == a and site_of(tie.to) == b)
      or (site_of(tie.from) == b and site_of(tie.to) == a)
  }
}

// Whether every dot that's linked to this one is on the grid.
spec fn knot_fits(given: Pattern, grid: Grid, site: Site) -> Bool {
  every other: Site {
    if is_linked(given, site, other) { is_on(grid, other) }
  }
}

spec fn is_on(grid: Grid, site: Site) -> Bool {
  0 <= site.column < grid.columns and 0 <= site.row < grid.rows
}

// The copies of one of the first repeat's knots that lie wholly on the grid.
fn Knot.copies_on(self, repeat: Repeat, grid: Grid) -> List<Knot> {
  proved require gather.starts_in_first_repeat(repeat, @dots)
  claim every a: Site {
    every b: Site { is_sewn(result, a, b) == @sews_on(repeat, grid, a, b) }
  }

  corner = far_corner(@dots)
  count = copies_that_fit(corner, repeat, grid)
  var copies = List<Knot>()
  for down in 0..count.down {
    for across in 0..count.across {
      invariant every a: Site {
        every b: Site {
          is_sewn(copies, a, b) == any shift: Shift {
            0 <= shift.across < count.across
              and 0 <= shift.down
              and (shift.down < down or (shift.down == down and shift.across < across))
              and @sews_moved(repeat, shift.across, shift.down, a, b)
          }
        }
      }

      copies.push(@moved(repeat, across, down))
    }
  }

  prove every shift: Shift {
    @fits_moved(repeat, grid, shift.across, shift.down)
      == (0 <= shift.across < count.across and 0 <= shift.down < count.down)
  } by {
    fits_by_its_corner(self, repeat, grid, corner, shift.across, shift.down)
  }

  copies
}

fn Knot.moved(self, repeat: Repeat, across: Int, down: Int) -> Knot {
  claim every a: Site {
    every b: Site { result.sews(a, b) == @sews_moved(repeat, across, down, a, b) }
  }

  Knot {
    dots: @dots.map(dot => repeat.moved(dot, across, down)),
    ties: @ties.map(tie => repeat.moved_tie(tie, across, down)),
  }
}

// The knots of the first repeat, with each of the pattern's ties moved to its knot.
fn first_knots(layout: Layout) -> List<Knot> {
  proved require layout.gathering.follows(layout.pattern)
  claim every knot in result { is_first_knot(layout, knot) }
  claim every tie in layout.pattern.ties {
    any knot in result { knot.has_copy(layout.pattern.repeat, tie) }
  }

  var by_family = Map<Int, Knot>()
  for dots in layout.gathering.clusters() {
    invariant every family, knot in by_family {
      is_first_knot(layout, knot) and layout.gathering.family_of(knot.dots[0]) == family
    }

    if dots.size > 1 {
      by_family[layout.gathering.point_of(dots[0]).family] = Knot { dots, ties: [] }
    }
  }

  for at, tie in layout.pattern.ties {
    invariant every family, knot in by_family {
      is_first_knot(layout, knot) and layout.gathering.family_of(knot.dots[0]) == family
    }

    invariant every done in layout.pattern.ties[..at] {
      by_family.get(layout.gathering.family_of(done.from)) is some(knot)
        and knot.has_copy(layout.pattern.repeat, done)
    }

    edit knot =
      by_family.get(layout.gathering.point_of(tie.from).family) else panic("a tie joins two dots")
    knot.add_copy(layout, tie)
  }

  by_family.values()
}

// Adds the copy of the tie that belongs to this knot, unless the knot has it already.
fn Knot.add_copy(edit self, layout: Layout, tie: Tie) {
  proved require layout.gathering.follows(layout.pattern), layout.pattern.ties.has(tie)
  proved require is_first_knot(layout, self)
  proved require layout.gathering.family_of(@dots[0]) == layout.gathering.family_of(tie.from)
  claim is_first_knot(layout, self) and @dots == old @dots
  claim @has_copy(layout.pattern.repeat, tie)
  claim every other: Tie {
    if (old self).has_copy(layout.pattern.repeat, other) { @has_copy(layout.pattern.repeat, other) }
  }

  (point, home) = (layout.gathering.point_of(tie.from), layout.gathering.point_of(@dots[0]))
  moved = layout.pattern.repeat.moved_tie(tie, home.across - point.across, home.down - point.down)
  proof gather.point_moves(
    layout.gathering,
    site_of(tie.from),
    home.across - point.across,
    home.down - point.down,
  )
  prove is_copy(layout.pattern.repeat, tie, site_of(moved.from), site_of(moved.to))
  if not @ties.has(Tie { from: moved.to, to: moved.from }) { _ = @ties.push_unique(moved) }
}

// The bottom right corner of the grid from 0,0 that holds these dots.
fn far_corner(dots: [Dot]) -> Dot {
  claim is_far_corner(result, dots)

  var corner = Dot { column: 0, row: 0 }
  for dot in dots {
    corner = Dot { column: max(corner.column, dot.column), row: max(corner.row, dot.row) }
  }

  corner
}
