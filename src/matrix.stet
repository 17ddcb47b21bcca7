// Solves symmetric, positive definite equations by Cholesky's method. Each row is stored only from
// its first entry to the diagonal, so a large repeat, whose dots mostly pull on nearby ones, stays
// small and quick.

// A pivot this much smaller than its diagonal entry is only rounding error.
const lost_pivot = 1e-15

pub type Matrix { rows: List<Row> }

type Row { first_column: Size, entries: List<F64> }

// Makes a matrix of zeros, in which each row has room from its first column to the diagonal.
pub fn Matrix.new(first_columns: [Size]) -> Matrix {
  Matrix {
    rows: List.filled_by(first_columns.size, row => Row {
      first_column: first_columns[row],
      entries: List.filled(row - first_columns[row] + 1, 0.0),
    }),
  }
}

// Adds to an entry on or below the diagonal. Its mirror image is implied.
pub fn Matrix.add(edit self, row: Size, column: Size, amount: F64) {
  edit stored = @rows[row]
  stored.entries[column - stored.first_column] += amount
}

// Returns the x for which this matrix times x is `right_side`. An unknown that rounding has left
// undetermined is 0.
pub fn Matrix.solve(take self, take right_side: List<F64>) -> List<F64> {
  var rows = @rows, unknowns = right_side
  for at in 0..rows.size { factor_row(rows[..at], edit rows[at]) }

  for at, row in rows {
    last = row.entries.size - 1
    known = dot(row.entries[..last], unknowns[row.first_column..at])
    unknowns[at] = (unknowns[at] - known) / row.entries[last]
  }

  for at, row in reverse rows {
    last = row.entries.size - 1
    value = unknowns[at] / row.entries[last]
    unknowns[at] = value
    for offset, entry in row.entries[..last] {
      unknowns[row.first_column + offset] -= entry * value
    }
  }

  unknowns
}

// Replaces a row by that row of the factor, given the factor's rows above it.
fn factor_row(above: [Row], edit row: Row) {
  first = row.first_column
  for column in first..above.size {
    other = above[column]
    last = other.entries.size - 1
    start = max(first, other.first_column)
    known = dot(
      row.entries[start - first..column - first],
      other.entries[start - other.first_column..last],
    )
    row.entries[column - first] = (row.entries[column - first] - known) / other.entries[last]
  }

  diagonal = row.entries.size - 1
  pivot = row.entries[diagonal] - dot(row.entries[..diagonal], row.entries[..diagonal])
  is_lost = pivot <= row.entries[diagonal] * lost_pivot
  row.entries[diagonal] = if is_lost { F64.infinity() } else { pivot.sqrt() }
}

// Keeps four sums, so that each addition needn't wait for the one before.
pub fn dot(a: [F64], b: [F64]) -> F64 {
  require a.size == b.size

  var sums = [0.0; 4]
  whole = a.size / 4 * 4
  for at in 0..whole by 4 {
    for lane in 0..4 { sums[lane] += a[at + lane] * b[at + lane] }
  }

  for at in whole..a.size { sums[0] += a[at] * b[at] }
  sums.sum()
}
