import ./gather
import ./relax
import ./samples { Sketch, dot, honeycomb, plan_for }

test "a panel that fits exactly gets no extra repeat, and a hair more does" {
  exact = plan_for(honeycomb, 300_000, 173_210)
  expect (exact.across, exact.down, exact.grid.columns, exact.grid.rows) == (30, 10, 61, 21)
  expect exact.finished_size() == (300_000, 173_210)
  expect exact.flat_size() == (600_000, 200_000)

  larger = plan_for(honeycomb, 300_001, 173_211)
  expect (larger.across, larger.down) == (31, 11)
}

test "the smallest panel gets one repeat, and its closing row is sewn too" {
  smallest = plan_for(honeycomb, 1, 1)
  expect (smallest.across, smallest.down) == (1, 1)
  expect smallest.knots().map(knot => knot.dots)
    == [[dot(0, 0), dot(1, 0)], [dot(0, 2), dot(1, 2)], [dot(2, 1), dot(1, 1)]]
}

test "the grid grows to hold the last repeat's knots" {
  wide = plan_for("repeat 2 x 1\nspacing 10mm\ntie -1,0 2,0", 1, 1)
  expect (wide.grid.columns, wide.grid.rows) == (5, 2)
}

test "a tie that's given twice is sewn once" {
  twice = plan_for(honeycomb + "tie 3,0 2,0\ntie 1,1 2,1", 1, 1)
  expect twice.knots().all(knot => knot.ties.size == 1)
}

test "a plan may have 4 million dots, but no more" {
  plain = "repeat 1 x 1\nspacing 1mm"
  expect plan_for(plain, 1_999_000, 1_999_000).grid.columns == 2000
  expect plan_for(plain, 1_999_000, 2_000_000) fails TooManyDots { columns: 2000, rows: 2001 }
  expect plan_for(plain, 1_000_000_000, 1_000_000_000) fails TooManyDots { .. }
}

fn is_copy_of(given: pattern.Pattern, sewn: Tie, tie: Tie) -> Bool {
  [(sewn.from, sewn.to), (sewn.to, sewn.from)].any(((from, to)) => {
    (right, down) = (from.column - tie.from.column, from.row - tie.from.row)
    right % given.repeat.columns == 0
      and down % given.repeat.rows == 0
      and to == dot(tie.to.column + right, tie.to.row + down)
  })
}

type Count = Int where 1 <= it <= 3

test "every repeat's ties are sewn, on the grid, and no others" (
  sketch: Sketch,
  across: Count,
  down: Count,
) {
  given = sketch.pattern()
  relaxed = relax.relax(given) catch gather.EndlessChain(_) { return }
  planned = Plan(relaxed, Panel { width: across * relaxed.width, height: down * relaxed.height })
  expect (planned.across, planned.down) == (across, down)

  knots = planned.knots()
  sewn = knots.flat_map(knot => knot.ties)
  expect Set.of(sewn).size == sewn.size
  expect sewn.all(one => given.ties.any(tie => is_copy_of(given, one, tie)))
  for tie in given.ties {
    expect sewn.count(one => is_copy_of(given, one, tie)) >= across * down
  }

  dots = knots.flat_map(knot => knot.dots)
  expect Set.of(dots).size == dots.size
  expect dots.all(
    one => 0 <= one.column < planned.grid.columns and 0 <= one.row < planned.grid.rows
  )
  for knot in knots {
    expect Set.of(knot.ties.flat_map(tie => [tie.from, tie.to])) == Set.of(knot.dots)
    expect knot.dots.all(one => relaxed.position(one) == relaxed.position(knot.dots[0]))
  }
}
