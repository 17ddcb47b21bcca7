// Chooses how many repeats to mark for a panel, and which dots and ties that puts on the cloth.
import ./layout { Layout }
import ./length { Micrometers }
import ./pattern { Dot, Tie }
import ./stretch { Grid, Stretch }

// This is a 10 m square at 5 mm. It's here so that a slip in a size can't fill the memory.
pub const max_dots = 4_000_000

// The finished size that the dressmaker needs.
pub data Panel { width: Micrometers, height: Micrometers }

pub type Plan {
  pub readonly layout: Layout,
  pub readonly panel: Panel,
  // The number of repeats each way.
  pub readonly across: Int,
  pub readonly down: Int,
  pub readonly grid: Grid,
  // Two marked dots between which the layout would stretch the cloth, if there are any.
  pub readonly stretch: Stretch?,
}
  claim @layout.gathering.follows(@layout.pattern)
  claim stretch.is_verdict(@stretch, @layout, @grid)
  claim is_fewest(@across, @layout.width, @panel.width)
  claim is_fewest(@down, @layout.height, @panel.height)

// Two or more dots that are drawn into one point, and the ties that do it.
pub data Knot { dots: List<Dot>, ties: List<Tie> }

pub data TooManyDots { columns: Int, rows: Int }

// This many repeats cover the length that's needed, and no smaller number does.
spec fn is_fewest(repeats: Int, each_repeat: Int, needed: Int) -> Bool {
  repeats >= 1 and repeats * each_repeat >= needed and (repeats - 1) * each_repeat < needed
}

pub fn Plan.new(take layout: Layout, panel: Panel) -> Plan {
  proved require layout.gathering.follows(layout.pattern)
  claim if succeeds {
    identical(result.layout, old layout) and result.panel == panel
  }

  across = panel.width.ceil_div(layout.width)
  down = panel.height.ceil_div(layout.height)

  // The grid has a line of dots to close the last repeat, and more if that repeat's knots need it.
  repeat = layout.pattern.repeat
  closing = Dot { column: repeat.columns, row: repeat.rows }
  corner = far_corner([closing] + layout.gathering.clusters().flat_map(dots => dots))
  last = repeat.moved(corner, across - 1, down - 1)
  (columns, rows) = (last.column + 1, last.row + 1)
  if columns > max_dots / rows { fail TooManyDots { columns, rows } }

  grid = Grid { columns, rows }
  found = stretch.find_stretch(layout, grid)
  Plan { layout, panel, across, down, grid, stretch: found }
}

// The estimated size of the smocked cloth, in micrometers.
pub fn Plan.finished_size(self) -> (Int, Int) {
  claim result.0 >= @panel.width and result.0 - @layout.width < @panel.width
  claim result.1 >= @panel.height and result.1 - @layout.height < @panel.height

  (@across * @layout.width, @down * @layout.height)
}

// The distances from the first marked dot to the last, in micrometers.
pub fn Plan.flat_size(self) -> (Int, Int) {
  corner = @layout.flat_position(Dot { column: @grid.columns - 1, row: @grid.rows - 1 })
  (corner.x, corner.y)
}

// Every knot that lies wholly on the marked grid. One that would run off the edge is left unsewn.
pub fn Plan.knots(self) -> List<Knot> {
  repeat = @layout.pattern.repeat
  var knots = List<Knot>()
  for knot in first_knots(@layout) {
    corner = far_corner(knot.dots)
    for down in 0..(@grid.rows - corner.row).ceil_div(repeat.rows) {
      for across in 0..(@grid.columns - corner.column).ceil_div(repeat.columns) {
        knots.push(Knot {
          dots: knot.dots.map(dot => repeat.moved(dot, across, down)),
          ties: knot.ties.map(tie => repeat.moved_tie(tie, across, down)),
        })
      }
    }
  }

  knots
}

// The knots of the first repeat, with each of the pattern's ties moved to its knot.
fn first_knots(layout: Layout) -> List<Knot> {
  var by_family = Map<Int, Knot>()
  for dots in layout.gathering.clusters() {
    if dots.size > 1 {
      by_family[layout.gathering.point_of(dots[0]).family] = Knot { dots, ties: [] }
    }
  }

  for tie in layout.pattern.ties {
    point = layout.gathering.point_of(tie.from)
    edit knot = by_family.get(point.family) else panic("a tie joins two dots")
    home = layout.gathering.point_of(knot.dots[0])
    moved = layout.pattern.repeat.moved_tie(tie, home.across - point.across, home.down - point.down)
    if not knot.ties.has(Tie { from: moved.to, to: moved.from }) {
      _ = knot.ties.push_unique(moved)
    }
  }

  by_family.values()
}

// The bottom right corner of the grid from 0,0 that holds these dots.
fn far_corner(dots: [Dot]) -> Dot {
  var corner = Dot { column: 0, row: 0 }
  for dot in dots {
    corner = Dot { column: max(corner.column, dot.column), row: max(corner.row, dot.row) }
  }

  corner
}
