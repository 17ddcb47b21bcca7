import ./gather
import ./layout { Spot }
import ./relax
import ./samples { Sketch, dot, honeycomb }

test "a stretch of a micrometer and 0.02% is allowed, and no more" {
  plain = relax.relax(pattern.parse("repeat 1 x 1\nspacing 12mm"))
  grid = Grid { columns: 2, rows: 2 }
  expect find_stretch(Layout { ..plain, width: 12_003, height: 12_003 }, grid) is none
  expect find_stretch(Layout { ..plain, width: 12_004 }, grid) is not none
  expect find_stretch(Layout { ..plain, height: 12_004 }, grid) is not none
}

test "a honeycomb that's pulled too wide is stretched between its knots" {
  pulled = Layout { ..relax.relax(pattern.parse(honeycomb)), width: 12_000 }
  found = find_stretch(pulled, Grid { columns: 9, rows: 9 }) else panic("it wasn't found")
  expect (found.apart(pulled), found.cloth(pulled)) == (12_000.0, 10_000.0)
}

test "a relaxed layout stretches nothing" (sketch: Sketch) {
  relaxed = relax.relax(sketch.pattern()) catch gather.EndlessChain(_) { return }
  expect find_stretch(relaxed, Grid { columns: 500, rows: 500 }) is none
}

// In hundredths of a percent.
type Pull = Int where 0 <= it <= 100

// This is the bound that relax.tests holds the estimate to.
test "a plan that isn't flagged stretches the cloth no more than an estimate may" (
  sketch: Sketch,
  pull: Pull,
) {
  given = sketch.sewable()
  opened = F64(relax.relax(given).width) * (1.0 + F64(pull) / 10_000.0)
  laid = relax.relax(given, max(F64(given.flat_width()) / opened, 1.0))
  grid = Grid { columns: 9, rows: 9 }
  if find_stretch(laid, grid) is not none { return }
  for from in grid.dots() {
    for to in grid.dots() {
      pair = Stretch { from, to }
      expect pair.apart(laid) <= pair.cloth(laid) * 1.0003 + 1.5
    }
  }
}

type Lines = Size where it <= 9

test "the search for stretch agrees with measuring every pair of dots" (
  sketch: Sketch,
  columns: Lines,
  rows: Lines,
  nudge: (i8, i8, u8),
) {
  var nudged = relax.relax(sketch.pattern()) catch gather.EndlessChain(_) { return }
  edit place = nudged.places.get(0) else panic("the first dot names a family")
  place = Spot { x: place.x + 4 * Int(nudge.0), y: place.y + 4 * Int(nudge.1) }
  nudged.width += nudge.2

  dots = List.filled_by(columns * rows, at => dot(at % columns, at / columns))
  is_too_far = dots.any(from => dots.any(to => {
    (a, b) = (nudged.position(from), nudged.position(to))
    least = F64(max((a.x - b.x).abs() - 1, 0)).hypot(F64(max((a.y - b.y).abs() - 1, 0)))
    least > F64(1.0004).sqrt() * Stretch { from, to }.cloth(nudged) + 1e-9
  }))

  expect (find_stretch(nudged, Grid { columns, rows }) is not none) == is_too_far
}
