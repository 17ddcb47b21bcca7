type Unknown = Size where it < 12

test "the solution is found, wherever the rows begin" (
  springs: List<(Unknown, Unknown, u8)>,
  wanted: [i8; 12],
) {
  var first_columns = List.filled_by(12, row => Size(row))
  for (a, b, _) in springs {
    first_columns[max(a, b)] = min(first_columns[max(a, b)], min(a, b))
  }

  // The identity matrix, with a spring between each pair of unknowns.
  var matrix = Matrix(first_columns), right_side = wanted.map(value => F64(value))
  for row in 0..12 { matrix.add(row, row, 1.0) }
  for (a, b, stiffness) in springs {
    if a == b { continue }
    matrix.add(a, a, F64(stiffness))
    matrix.add(b, b, F64(stiffness))
    matrix.add(max(a, b), min(a, b), -F64(stiffness))
    force = F64(stiffness) * (F64(wanted[a]) - F64(wanted[b]))
    right_side[a] += force
    right_side[b] -= force
  }

  for at, value in matrix.solve(right_side) { expect (value - F64(wanted[at])).abs() < 1e-7 }
}

test "an undetermined unknown is 0" {
  var matrix = Matrix([0, 0])
  for (row, column) in [(0, 0), (1, 0), (1, 1)] { matrix.add(row, column, 4.0) }
  expect matrix.solve([8.0, 8.0]) == [2.0, 0.0]
}
