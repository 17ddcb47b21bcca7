import ./samples

// Whether lines through these places, in millimeters, are clear in a repeat of 4 x 4 dots that are
// 10 mm apart.
fn are_clear(lines: [(List<(F64, F64)>, Owner)]) -> Bool {
  pitch = samples.pitch_of(10_000, 10_000)
  var drawn = Crowd(Repeat { columns: 4, rows: 4 }, pitch, 10_000.0, twice.copies)
  for (corners, owner) in lines {
    _ = drawn.add(corners.map(((x, y)) => Vec2 { x, y } * 1000.0), owner)
  }

  drawn.is_clear(drawn.since(0))
}

fn once(knot: Size) -> Owner { Owner { knot, copies: Copies { across: 1, down: 1 } } }

const twice = Owner { knot: 0, copies: Copies { across: 2, down: 1 } }

const level: List<(F64, F64)> = [(0.0, 5.0), (30.0, 5.0)]

fn clears_level(corners: [(F64, F64)]) -> Bool {
  are_clear([(level, once(0)), (copy corners, once(1))])
}

test "ties side by side need a line's width of paper between them" {
  expect clears_level([(0.0, 6.7), (30.0, 6.7)]) and not clears_level([(0.0, 6.6), (30.0, 6.6)])
}

test "ties may cross at 30 degrees or more" {
  expect clears_level([(5.0, -0.8), (25.0, 10.8)]) and not clears_level([(5.0, -0.7), (25.0, 10.7)])
}

test "a tie may not touch another, or barely cross it, and turn back" {
  expect not clears_level([(5.0, 15.0), (15.0, each(6.6, 5.0, 3.4)), (25.0, 15.0)])
  expect clears_level([(5.0, 15.0), (15.0, each(6.7, 3.3)), (25.0, 15.0)])
}

test "the ties of one knot may run together" {
  expect are_clear([(level, once(0)), (level, once(0))])
}

test "a tie only meets the copies that are sewn" {
  // This lies on the level line's copy in the next repeat to the right.
  beside: List<(F64, F64)> = [(45.0, 5.0), (65.0, 5.0)]
  expect are_clear([(level, once(0)), (beside, once(1))])
  expect are_clear([(level, once(1)), (beside, twice)])
  expect not are_clear([(level, twice), (beside, once(1))])
  expect not are_clear([([(0.0, 5.0), (50.0, 5.0)], twice)])
}

test "a tie meets another's copy wherever on the grid they are" (column: i8, row: i8) {
  (x, y) = (10.0 * F64(column), 10.0 * F64(row) + 5.0)
  lines: List<(List<(F64, F64)>, Owner)> = [
    ([(x, y), (x + 2.0, y)], twice),
    ([(x + 40.0, y), (x + 42.0, y)], once(1)),
  ]
  expect not are_clear(lines) and not are_clear(lines.reversed())
}
