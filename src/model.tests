// Slow, plain answers for the tests to compare with. These only walk along a pattern's ties, and
// call none of the program's functions, so that one slip can't change both.
import ./pattern { Dot, Pattern, Tie }

// The dots that some repeat's ties join to this one.
pub fn tied_to(given: Pattern, here: Dot) -> List<Dot> {
  var dots = List<Dot>()
  for tie in given.ties {
    for (near, far) in [(tie.from, tie.to), (tie.to, tie.from)] {
      (right, down) = (here.column - near.column, here.row - near.row)
      if right % given.repeat.columns == 0 and down % given.repeat.rows == 0 {
        _ = dots.push_unique(Dot { column: far.column + right, row: far.row + down })
      }
    }
  }

  dots
}

// Walks from a dot along every copy of every tie. Returns none if it finds more dots than a repeat
// has, since two of them then match, and the chain between those goes on forever.
pub fn linked_dots(given: Pattern, start: Dot) -> Set<Dot>? {
  var found = Set.of([start]), waiting: List<Dot> = [start]
  while waiting.pop() is some(here) {
    for next in tied_to(given, here) {
      if not found.has(next) { waiting.push(next) }
      _ = found.add(next)
    }

    if found.size > given.repeat.columns * given.repeat.rows { return none }
  }

  found
}

// The dots of a grid from 0,0, in reading order.
pub fn grid_dots(columns: Size, rows: Size) -> List<Dot> {
  var dots = List<Dot>()
  for row in 0..rows {
    for column in 0..columns { dots.push(Dot { column, row }) }
  }

  dots
}

pub fn in_order(dots: [Dot]) -> List<Dot> { dots.sorted_by(dot => (dot.row, dot.column)) }

// Each group of linked dots that lies wholly on a grid, in reading order.
pub fn knots_on(given: Pattern, columns: Size, rows: Size) -> List<List<Dot>> {
  grid_dots(columns, rows).filter_map(start => {
    linked = linked_dots(given, start) else panic("the chain is endless")
    dots = in_order(linked.keys())
    fits = dots.all(dot => 0 <= dot.column < columns and 0 <= dot.row < rows)
    if fits and dots.size > 1 and dots[0] == start { dots } else { none }
  })
}

// The ties that make those knots, as `sorted_ties` gives them.
pub fn ties_on(given: Pattern, columns: Size, rows: Size) -> List<Tie> {
  var ties = List<Tie>()
  for from in knots_on(given, columns, rows).flat_map(dots => dots) {
    ties.append(tied_to(given, from).map(to => Tie { from, to }))
  }

  // Each tie was found from both its ends.
  var sorted = sorted_ties(ties)
  sorted.dedup()
  sorted
}

// Turns each tie to run in reading order, and sorts them. A tie that's there twice stays twice.
pub fn sorted_ties(ties: [Tie]) -> List<Tie> {
  ties
    .map(tie => {
      ends = in_order([tie.from, tie.to])
      Tie { from: ends[0], to: ends[1] }
    })
    .sorted_by(tie => (tie.from.row, tie.from.column, tie.to.row, tie.to.column))
}

// The first and last line of each page along one side, found by adding a line at a time. Returns
// none if two lines don't fit.
pub fn page_lines(lines: Int, spacing: Int, room: Int) -> List<(Int, Int)>? {
  if spacing > room { return none }

  var pages = List<(Int, Int)>(), first = 0
  for line in 1..lines {
    if (line - first) * spacing > room {
      pages.push((first, line - 1))
      first = line - 1
    }
  }

  pages + [(first, lines - 1)]
}

// The first and last dot of each page, in reading order, on paper that lies this wide and high.
pub fn pages_on(given: Pattern, columns: Int, rows: Int, paper: (Int, Int)) -> List<(Dot, Dot)>? {
  across = try page_lines(columns, given.pitch.across.rounded, paper.0 - 40_000)
  down = try page_lines(rows, given.pitch.down.rounded, paper.1 - 60_000)
  down.flat_map(
    ((top, bottom)) => across.map(
      ((left, right)) => (Dot { column: left, row: top }, Dot { column: right, row: bottom })
    )
  )
}

test "the model finds the arrows that fit on a grid, by hand" {
  arrows = pattern.parse("repeat 4 x 2\nspacing 10mm\ntie 0,0 1,1 2,0\ntie 2,1 3,2 4,1")
  expect "{knots_on(arrows, 5, 3)}" == "[[0,0, 2,0, 1,1], [2,1, 4,1, 3,2]]"
  expect "{knots_on(arrows, 4, 3)}" == "[[0,0, 2,0, 1,1]]"
  expect ties_on(arrows, 4, 3).map(tie => "{tie.from} {tie.to}") == ["0,0 1,1", "2,0 1,1"]
}
