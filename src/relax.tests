import ./samples { Sketch, dot, honeycomb }
import ./stretch

fn gathered_size(text: Str) -> (Int, Int) {
  found = relax(pattern.parse(text))
  (found.width, found.height)
}

test "cloth with no ties doesn't shrink" {
  expect gathered_size("repeat 3 x 2\nspacing 3/8in x 7mm") == (28_575, 14_000)
}

test "a pleat takes up just the cloth that's in it" {
  expect gathered_size("repeat 5 x 1\nspacing 10mm\ntie 1,0 3,0") == (30_000, 10_000)
  expect gathered_size("repeat 1 x 4\nspacing 10mm\ntie 0,3 0,4") == (10_000, 30_000)
}

test "a honeycomb opens to equilateral triangles, at half its width" {
  found = relax(pattern.parse(honeycomb))
  expect (found.width, found.height) == (10_000, 17_321)  // The height is 2 * 10 mm * sin 60°.
  expect found.position(dot(1, 1)) == found.position(dot(2, 1))
  expect (layout.distance(found.position(dot(1, 0)), found.position(dot(1, 1))) - 10_000.0).abs()
    < 2.0
  expect found.shrinkage().0 == 0.5
}

test "a honeycomb with close rows opens only until its cells are square" {
  expect gathered_size(honeycomb.replace("10mm", "30mm x 10mm")) == (14_142, 14_142)
}

test "dots that aren't neighbors limit the layout too" {
  // The only cloth between one knot and the next along the row is 7 columns and 1 row.
  found = relax(pattern.parse("repeat 9 x 9\nspacing 10mm\ntie 0,0 2,1"))
  expect found.width <= 70_711
}

test "ties that leave nothing of a repeat are refused" {
  expect gathered_size("repeat 2 x 1\nspacing 1mm\ntie 0,0 9999,0") fails GatheredToNothing {}
}

test "no two dots end up farther apart than the cloth between them" (sketch: Sketch) {
  found = relax(sketch.pattern()) catch gather.EndlessChain(_) { return }
  for from in found.pattern.repeat.dots() {
    for row in -12..16 {
      for column in -12..16 {
        to = dot(column, row)
        cloth = layout.distance(found.flat_position(from), found.flat_position(to))
        expect layout.distance(found.position(from), found.position(to)) <= cloth * 1.0003 + 1.5
      }
    }
  }
}

test "a pattern that's turned on its side has the same size, turned" (sketch: Sketch) {
  turned = Sketch {
    columns: sketch.rows,
    rows: sketch.columns,
    spacings: (sketch.spacings.1, sketch.spacings.0),
    ties: sketch.ties.map(ends => (ends.1, ends.0, ends.3, ends.2)),
  }

  first = relax(sketch.pattern()) catch gather.EndlessChain(_) { return }
  second = relax(turned.pattern())
  expect (first.width - second.height).abs() <= 1 + first.width / 1000
  expect (first.height - second.width).abs() <= 1 + first.height / 1000
}

test "giving two repeats as one doubles the width" (sketch: Sketch) {
  single = sketch.pattern()
  copies = single.ties.map(tie => single.repeat.moved_tie(tie, 1, 0))
  repeat = pattern.Repeat { columns: 2 * sketch.columns, rows: sketch.rows }
  first = relax(single) catch gather.EndlessChain(_) { return }
  second = relax(Pattern { ..single, repeat, ties: single.ties + copies })
  expect (2 * first.width - second.width).abs() <= 2 + second.width / 1000
  expect (first.height - second.height).abs() <= 1 + second.height / 1000
}

test "a slanted pleat has one size, however many of it make a repeat" {
  spacing = "spacing 1mm x 21.018mm"
  (width, height) = gathered_size("repeat 1 x 2\n{spacing}\ntie 0,1 1,0")
  doubled = gathered_size("repeat 2 x 2\n{spacing}\ntie 0,1 1,0\ntie 1,1 2,0")
  expect (doubled.0 - 2 * width).abs() <= 1 and (doubled.1 - height).abs() <= 1
}

test "a honeycomb that's held narrower gets taller" {
  held = relax(pattern.parse(honeycomb), 4.0)
  expect (held.width, held.height) == (5_000, 19_365)  // The height is 2 * √(10² - 2.5²) mm.
}

test "a honeycomb with close rows can trade its height for width" {
  held = relax(pattern.parse(honeycomb.replace("10mm", "32mm x 10mm")), 4.0)
  expect (held.width, held.height) == (16_000, 12_000)
}

test "a fullness that the cloth can't reach is still given" {
  pulled = relax(pattern.parse(honeycomb), 1.0)
  expect (pulled.width, pulled.height) == (20_000, 17_321)
}

test "more fullness than the estimate never stretches the cloth" (sketch: Sketch, extra: u8) {
  free = relax(sketch.pattern()) catch gather.EndlessChain(_) { return }
  fullness = F64(free.pattern.flat_width()) / F64(free.width) + F64(extra) / 50.0
  held = relax(free.pattern, fullness)
  expect (F64(held.width) - F64(free.pattern.flat_width()) / fullness).abs() <= 1.001
  expect stretch.find_stretch(held, stretch.Grid { columns: 99, rows: 99 }) is none
}

test "a repeat that opens to a whole number of spacings is exactly that size" {
  expect gathered_size("repeat 4 x 4\nspacing 1/2in\ntie 0,0 1,1 2,0\ntie 2,2 3,3 4,2")
    == (25_400, 25_400)
}
