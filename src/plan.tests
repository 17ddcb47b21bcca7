import ./gather
import ./model
import ./relax
import ./samples { Job, Sketch, dot, each_example, honeycomb, plan_for }

test "a panel that fits exactly gets no extra repeat, and a hair more does" {
  exact = plan_for(honeycomb, 300_000, 173_210)
  expect (exact.across, exact.down, exact.grid.columns, exact.grid.rows) == (30, 10, 61, 21)
  expect exact.finished_size() == (300_000, 173_210)
  expect exact.flat_size() == (600_000, 200_000)

  larger = plan_for(honeycomb, 300_001, 173_211)
  expect (larger.across, larger.down) == (31, 11)
}

test "the smallest panel gets one repeat, and its closing row is sewn too" {
  smallest = plan_for(honeycomb, 1, 1)
  expect (smallest.across, smallest.down) == (1, 1)
  expect smallest.knots().map(knot => knot.dots)
    == [[dot(0, 0), dot(1, 0)], [dot(0, 2), dot(1, 2)], [dot(2, 1), dot(1, 1)]]
}

test "the grid grows to hold the last repeat's knots" {
  wide = plan_for("repeat 2 x 1\nspacing 10mm\ntie -1,0 2,0", 1, 1)
  expect (wide.grid.columns, wide.grid.rows) == (5, 2)
}

test "a tie that's given twice is sewn once" {
  twice = plan_for(honeycomb + "tie 3,0 2,0\ntie 1,1 2,1", 1, 1)
  expect twice.knots().all(knot => knot.ties.size == 1)
}

test "a plan may have 4 million dots, but no more" {
  plain = "repeat 1 x 1\nspacing 1mm"
  expect plan_for(plain, 1_999_000, 1_999_000).grid.columns == 2000
  expect plan_for(plain, 1_999_000, 2_000_000) fails TooManyDots { columns: 2000, rows: 2001 }
  expect plan_for(plain, 1_000_000_000, 1_000_000_000) fails TooManyDots { .. }
}

fn is_copy_of(given: pattern.Pattern, sewn: Tie, tie: Tie) -> Bool {
  [(sewn.from, sewn.to), (sewn.to, sewn.from)].any(((from, to)) => {
    (right, down) = (from.column - tie.from.column, from.row - tie.from.row)
    right % given.repeat.columns == 0
      and down % given.repeat.rows == 0
      and to == dot(tie.to.column + right, tie.to.row + down)
  })
}

type Count = Int where 1 <= it <= 3

test "every repeat's ties are sewn, on the grid, and no others" (
  sketch: Sketch,
  across: Count,
  down: Count,
) {
  given = sketch.pattern()
  relaxed = relax.relax(given) catch gather.EndlessChain(_) { return }
  planned = Plan(relaxed, Panel { width: across * relaxed.width, height: down * relaxed.height })
  expect (planned.across, planned.down) == (across, down)

  knots = planned.knots()
  sewn = knots.flat_map(knot => knot.ties)
  expect Set.of(sewn).size == sewn.size
  expect sewn.all(one => given.ties.any(tie => is_copy_of(given, one, tie)))
  for tie in given.ties {
    expect sewn.count(one => is_copy_of(given, one, tie)) >= across * down
  }

  dots = knots.flat_map(knot => knot.dots)
  expect Set.of(dots).size == dots.size
  expect dots.all(
    one => 0 <= one.column < planned.grid.columns and 0 <= one.row < planned.grid.rows
  )
  for knot in knots {
    expect Set.of(knot.ties.flat_map(tie => [tie.from, tie.to])) == Set.of(knot.dots)
    expect knot.dots.all(one => relaxed.position(one) == relaxed.position(knot.dots[0]))
  }
}

fn expect_the_knots_that_fit(planned: Plan) {
  (given, grid) = (planned.layout.pattern, planned.grid)
  knots = planned.knots()
  expect knots
      .map(knot => model.in_order(knot.dots))
      .sorted_by(dots => (dots[0].row, dots[0].column))
    == model.knots_on(given, grid.columns, grid.rows)
  expect model.sorted_ties(knots.flat_map(knot => knot.ties))
    == model.ties_on(given, grid.columns, grid.rows)
}

test "exactly the knots that fit on the grid are sewn" (job: Job) {
  expect_the_knots_that_fit(job.plan())
}

test "each example has exactly the knots that fit" { expect_the_knots_that_fit(each_example()) }

test "a knot is sewn in the closing column, and left out whole where it runs off" {
  planned = plan_for("repeat 3 x 2\nspacing 10mm\ntie 0,0 0,1\ntie 1,0 2,0 2,1", 1, 1)
  expect (planned.grid.columns, planned.grid.rows) == (4, 3)

  // The closing row has both ends of the tie 1,2 2,2, but not the rest of its knot.
  expect planned.knots().map(knot => knot.dots)
    == [[dot(0, 0), dot(0, 1)], [dot(3, 0), dot(3, 1)], [dot(1, 0), dot(2, 0), dot(2, 1)]]
}

// Whether a grid closes the plan's last repeat, and has each knot as often as it's planned, each
// way.
fn has_room(planned: Plan, columns: Size, rows: Size) -> Bool {
  given = planned.layout.pattern
  repeat = given.repeat
  knotted = model.knots_on(given, columns, rows).flat_map(dots => dots)
  columns > planned.across * repeat.columns
    and rows > planned.down * repeat.rows
    and given.ties.all(tie => {
      copies = knotted.filter(
        one => (one.column - tie.from.column) % repeat.columns == 0
          and (one.row - tie.from.row) % repeat.rows == 0
      )
      Set.of(copies.map(one => one.column)).size >= planned.across
        and Set.of(copies.map(one => one.row)).size >= planned.down
    })
}

test "the grid is the smallest that has room for every repeat" (job: Job) {
  planned = job.plan()
  (columns, rows) = (planned.grid.columns, planned.grid.rows)
  expect has_room(planned, columns, rows)
  expect not has_room(planned, columns - 1, rows) and not has_room(planned, columns, rows - 1)
}

test "the most repeats across are those of the widest grid that the cloth holds" (job: Job) {
  planned = job.plan()
  (given, span) = (planned.layout.pattern, planned.flat_size().0)
  expect most_across(given, span - 1) == planned.across - 1
  expect most_across(given, span) == planned.across
  expect most_across(given, span + given.flat_width() - 1) == planned.across
}
