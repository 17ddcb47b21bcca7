// A ceiling on the size that any layout of a pattern could have, by which to tell that the solver
// didn't stop short. It shares no code with the solver.
//
// Take any strands of cloth, and give each any positive tension. No strand is longer than its
// cloth, so in every layout, Σ tension × span² ≤ Σ tension × cloth². Wherever the points lie, the
// left side is at least a multiple of width² plus a multiple of height², and a linear solve finds
// the two. That limits the size. Poor tensions only make the ceiling higher, so they can come from
// anywhere, even from the solver.
import ./model
import ./pattern { Dot, Pattern }

// The cloth between the points of two dots.
pub data Strand { from: Dot, to: Dot, tension: F64 }

// A strand between two of a repeat's points, the second of which is some repeats away.
data Spring { from: Size, to: Size, repeats: [F64; 2], cloth_squared: F64, tension: F64 }

// What a layout is to have the most of.
pub type Aim = area | width | height_at(width: F64)

// Returns a ceiling on the aim. It stops lowering it once it reaches the goal.
pub fn ceiling(given: Pattern, strands: [Strand], aim: Aim, goal: F64) -> F64 {
  var springs = springs_of(given, strands), lowest = F64.infinity()
  for _ in 0..2000 {
    spans = [least_spans(springs, 0), least_spans(springs, 1)]
    total = springs.sum(spring => spring.tension * spring.cloth_squared)
    var sideways = 0.0, downward = 0.0
    for at, spring in springs {
      sideways += spring.tension * spans[0][at].powi(2) / total
      downward += spring.tension * spans[1][at].powi(2) / total
    }

    // The best size that has sideways × width² + downward × height² ≤ 1.
    width = match aim {
      :area => (0.5 / sideways).sqrt()
      :width => (1.0 / sideways).sqrt()
      :height_at(held) => held
    }

    height = (max(1.0 - sideways * width * width, 0.0) / downward).sqrt()
    lowest = min(lowest, match aim {
      :area => width * height
      :width => width
      :height_at(_) => height
    })

    if lowest <= goal { break }

    // Tightens the strands that would be too long at that size, and eases the others.
    for at, edit spring in springs {
      span = (spans[0][at] * width).hypot(spans[1][at] * height)
      spring.tension = max(
        spring.tension / total * span / spring.cloth_squared.sqrt(),
        1e-14 / spring.cloth_squared,
      )
    }
  }

  lowest
}

fn springs_of(given: Pattern, strands: [Strand]) -> List<Spring> {
  (columns, rows) = (given.repeat.columns, given.repeat.rows)
  var numbers = Map<(Int, Int), Size>(), springs = List<Spring>()
  for strand in strands {
    (from, to) = (dots_of_point(given, strand.from), dots_of_point(given, strand.to))
    ends = [from[0], to[0]].map(first => {
      next = numbers.size
      copy numbers.get_or_insert((first.column.floor_mod(columns), first.row.floor_mod(rows)), next)
    })

    lengths = from.flat_map(a => to.map(b => {
      F64((a.column - b.column) * given.pitch.across.rounded).powi(2)
        + F64((a.row - b.row) * given.pitch.down.rounded).powi(2)
    }))

    springs.push(Spring {
      from: ends[0],
      to: ends[1],
      repeats: [
        F64(to[0].column.floor_div(columns) - from[0].column.floor_div(columns)),
        F64(to[0].row.floor_div(rows) - from[0].row.floor_div(rows)),
      ],
      cloth_squared: lengths.min_by(length => length) else panic("a point has a dot"),
      tension: strand.tension,
    })
  }

  springs
}

fn dots_of_point(given: Pattern, dot: Dot) -> List<Dot> {
  model.in_order((model.linked_dots(given, dot) else panic("the chain is endless")).keys())
}

// Each spring's span along an axis, in a repeat of size 1, when Σ tension × span² is least.
fn least_spans(springs: [Spring], axis: Size) -> List<F64> {
  count =
    1 + (springs.map(spring => max(spring.from, spring.to)).max() else panic("it has no strands"))

  // Between each two points, the total tension, and the total of tension × repeats.
  var tensions = List.filled(count, List.filled(count, 0.0))
  var pulls = List.filled(count, List.filled(count, 0.0))
  for spring in springs.filter(one => one.from != one.to) {
    for (from, to, sign) in [(spring.from, spring.to, 1.0), (spring.to, spring.from, -1.0)] {
      tensions[from][to] += spring.tension
      pulls[from][to] += sign * spring.tension * spring.repeats[axis]
    }
  }

  // Takes out one point at a time, and joins its neighbors by springs that act as it did. Gauss's
  // elimination does the same by subtracting, which loses weak springs beside strong ones.
  for point in 0..count - 1 {
    total = tensions[point][point + 1..].sum()
    for a in point + 1..count {
      for b in point + 1..count {
        tensions[a][b] += tensions[a][point] * tensions[point][b] / total
        pulls[a][b] += (pulls[a][point] * tensions[point][b] + tensions[a][point] * pulls[point][b])
          / total
      }
    }
  }

  // The last point is at 0, and each of the others is where its springs balance.
  var places = List.filled(count, 0.0)
  for point in reverse 0..count - 1 {
    total = tensions[point][point + 1..].sum()
    for other in point + 1..count {
      places[point] += (tensions[point][other] * places[other] + pulls[point][other]) / total
    }
  }

  springs.map(spring => places[spring.to] - places[spring.from] + spring.repeats[axis])
}

test "the ceiling comes down to a honeycomb's true size, and no further" {
  given = pattern.parse("repeat 2 x 2\nspacing 10mm\ntie 0,0 1,0\ntie 1,1 2,1")
  ends = [(1, 0, 2, 0), (0, 0, 0, 1), (1, 0, 1, 1), (0, 1, 0, 2), (1, 1, 1, 2), (0, 0, 3, 4)]
  strands = List.filled_by(ends.size, at => Strand {
    from: Dot { column: ends[at].0, row: ends[at].1 },
    to: Dot { column: ends[at].2, row: ends[at].3 },
    tension: F64(at + 1),
  })

  (aim, best) = each(
    (Aim.area, 10_000.0 * 10_000.0 * F64(3).sqrt()),
    (Aim.width, 10_000.0),
    (Aim.height_at(5_000.0), 5_000.0 * F64(15).sqrt()),
  )
  expect (ceiling(given, strands, aim, goal: 0.0) / best - 1.0).abs() < 1e-9
}
