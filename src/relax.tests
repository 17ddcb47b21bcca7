import random
import ./ceiling { Aim, Strand, ceiling }
import ./grid { Grid }
import ./samples { Percent, Sketch, UsualSpacing, dot, each_example, honeycomb }
import ./stretch

fn gathered_size(text: Str) -> (Int, Int) {
  found = relax(pattern.parse(text))
  (found.width, found.height)
}

test "cloth with no ties doesn't shrink" {
  expect gathered_size("repeat 3 x 2\nspacing 3/8in x 7mm") == (28_575, 14_000)
}

test "a pleat takes up just the cloth that's in it" {
  expect gathered_size("repeat 5 x 1\nspacing 10mm\ntie 1,0 3,0") == (30_000, 10_000)
  expect gathered_size("repeat 1 x 4\nspacing 10mm\ntie 0,3 0,4") == (10_000, 30_000)
}

test "a honeycomb opens to equilateral triangles, at half its width" {
  found = relax(pattern.parse(honeycomb))
  expect (found.width, found.height) == (10_000, 17_321)  // The height is 2 * 10 mm * sin 60°.
  expect found.position(dot(1, 1)) == found.position(dot(2, 1))
  expect (layout.distance(found.position(dot(1, 0)), found.position(dot(1, 1))) - 10_000.0).abs()
    < 2.0
  expect found.shrinkage().0 == 0.5
}

test "a honeycomb with close rows opens only until its cells are square" {
  expect gathered_size(honeycomb.replace("10mm", "30mm x 10mm")) == (14_142, 14_142)
}

test "the cloth between dots that aren't neighbors limits the layout" {
  // The only cloth between one knot and the next along the row is 7 columns and 1 row.
  found = relax(pattern.parse("repeat 9 x 9\nspacing 10mm\ntie 0,0 2,1"))
  expect found.width <= 70_711
}

test "ties that leave nothing of a repeat are refused" {
  expect gathered_size("repeat 2 x 1\nspacing 1mm\ntie 0,0 9999,0") fails GatheredToNothing {}
}

test "no two dots end up farther apart than the cloth between them" (sketch: Sketch) {
  found = relax(sketch.pattern()) catch gather.EndlessChain(_) { return }
  for from in found.pattern.repeat.dots() {
    for row in -12..16 {
      for column in -12..16 {
        to = dot(column, row)
        cloth = found.pattern.pitch.rounded_gap(from, to).length()
        expect layout.distance(found.position(from), found.position(to)) <= cloth * 1.0003 + 1.5
      }
    }
  }
}

test "a pattern that's turned on its side has the same size, turned" (sketch: Sketch) {
  turned = Sketch {
    columns: sketch.rows,
    rows: sketch.columns,
    spacings: (sketch.spacings.1, sketch.spacings.0),
    ties: sketch.ties.map(ends => (ends.1, ends.0, ends.3, ends.2)),
  }

  first = relax(sketch.pattern()) catch gather.EndlessChain(_) { return }
  second = relax(turned.pattern())
  expect (first.width - second.height).abs() <= 1 + first.width / 1000
  expect (first.height - second.width).abs() <= 1 + first.height / 1000
}

test "giving two repeats as one doubles the width" (sketch: Sketch) {
  single = sketch.pattern()
  copies = single.ties.map(tie => single.repeat.moved_tie(tie, 1, 0))
  repeat = pattern.Repeat { columns: 2 * sketch.columns, rows: sketch.rows }
  first = relax(single) catch gather.EndlessChain(_) { return }
  second = relax(Pattern { ..single, repeat, ties: single.ties + copies })
  expect (2 * first.width - second.width).abs() <= 2 + second.width / 1000
  expect (first.height - second.height).abs() <= 1 + second.height / 1000
}

test "a slanted pleat has one size, however many of it make a repeat" {
  spacing = "spacing 1mm x 21.018mm"
  (width, height) = gathered_size("repeat 1 x 2\n{spacing}\ntie 0,1 1,0")
  doubled = gathered_size("repeat 2 x 2\n{spacing}\ntie 0,1 1,0\ntie 1,1 2,0")
  expect (doubled.0 - 2 * width).abs() <= 1 and (doubled.1 - height).abs() <= 1
}

test "a honeycomb that's held narrower gets taller" {
  held = relax(pattern.parse(honeycomb), 4.0)
  expect (held.width, held.height) == (5_000, 19_365)  // The height is 2 * √(10² - 2.5²) mm.
}

test "a honeycomb with close rows can trade its height for width" {
  held = relax(pattern.parse(honeycomb.replace("10mm", "32mm x 10mm")), 4.0)
  expect (held.width, held.height) == (16_000, 12_000)
}

test "a width that the cloth can only just reach is reached without stretching" {
  // Its cells close up entirely at 20 mm. The height is √(20² - 19.96²) mm.
  held = relax(pattern.parse(honeycomb.replace("10mm", "39.92mm x 10mm")), 4.0)
  expect (held.width, held.height) == (19_960, 1_264)
  expect stretch.find_stretch(held, Grid { columns: 99, rows: 99 }) is none
}

test "a fullness that the cloth can't reach is still given" {
  pulled = relax(pattern.parse(honeycomb), 1.0)
  expect (pulled.width, pulled.height) == (20_000, 17_321)
}

test "more fullness than the estimate never stretches the cloth" (sketch: Sketch, extra: u8) {
  free = relax(sketch.pattern()) catch gather.EndlessChain(_) { return }
  fullness = F64(free.pattern.flat_width()) / F64(free.width) + F64(extra) / 50.0
  held = relax(free.pattern, fullness)
  expect (F64(held.width) - F64(free.pattern.flat_width()) / fullness).abs() <= 1.001
  expect stretch.find_stretch(held, Grid { columns: 99, rows: 99 }) is none
}

type Digits = Int where 0 <= it <= 18

test "any fullness gives its width, rounded up to a micrometer" (sketch: Sketch, digits: Digits) {
  (given, fullness) = (sketch.sewable(), Int(10).pow(digits))
  expect relax(given, F64(fullness)).width == given.flat_width().ceil_div(fullness)
}

test "a repeat that opens to a whole number of spacings is exactly that size" {
  expect gathered_size("repeat 4 x 4\nspacing 1/2in\ntie 0,0 1,1 2,0\ntie 2,2 3,3 4,2")
    == (25_400, 25_400)
}

// The cloth that the solver linked, with more tension where it left less slack.
fn Cloth.strands(self, found: Spread) -> List<Strand> {
  firsts = @numbers.keys().map(family => @pattern.repeat.dot_at(family))
  @links().map(link => {
    (from, to) = (firsts[link.from], @pattern.repeat.moved(firsts[link.to], link.across, link.down))
    span = @gathered(found, to) - @gathered(found, from)
    Strand { from, to, tension: 1.0 / (link.length * link.length - span.length_squared()) }
  })
}

// Whether nothing beats the solver's answer by 0.001%. A ceiling that's below the answer would be
// a fault in the ceiling or a strain in the layout, so that doesn't count.
fn Cloth.is_best(self, found: Spread, aim: Aim, answer: F64) -> Bool {
  goal = answer * 1.00001
  answer * 0.999 <= ceiling(@pattern, @strands(found), aim, goal) <= goal
}

// Rounding may take off a micrometer, and may go 0.01% either way to a whole number of spacings.
fn is_rounded_from(extent: Int, exact: F64) -> Bool {
  exact / 1.0001 - 1.0 <= F64(extent) <= exact * 1.0001
}

fn expect_the_most_area(given: Pattern) {
  var cloth = Cloth(given)
  found = cloth.settle(none)
  expect cloth.is_best(found, :area, found.width * found.height)

  estimate = relax(given) catch GatheredToNothing(_) {
    expect min(found.width, found.height) < 1.0
    return
  }

  expect is_rounded_from(estimate.width, found.width)
  expect is_rounded_from(estimate.height, found.height)
  expect stretch.find_stretch(estimate, Grid { columns: 99, rows: 99 }) is none
}

test "no layout has more area than the estimate" (sketch: Sketch) {
  expect_the_most_area(sketch.sewable())
}

test "each example has the most area" { expect_the_most_area(each_example().layout.pattern) }

test "larger repeats have the most area" (seed: u64) {
  set_time_limit(120s)
  expect_the_most_area(samples.scattered(seed, side: 6, reach: 2, spacing_digits: 1))
}

test "a large repeat of loose dots has the most area" {
  set_time_limit(120s)
  expect_the_most_area(pattern.parse("repeat 9 x 9\nspacing 10mm\ntie 0,0 2,1"))
}

test "far ties and very unequal spacings have the most area" (seed: u64) {
  reach = [2, 30, 9000][Int(seed % 3)]
  expect_the_most_area(samples.scattered(seed, side: 3, reach, spacing_digits: 6))
}

fn expect_the_most_height(given: Pattern, opening: Percent) {
  usual = relax(given)
  estimate = relax(given, samples.fullness_for(usual, opening))
  var cloth = Cloth(given)
  held = cloth.settle(estimate.width)
  if held.width * 1.0001 >= F64(estimate.width) {
    expect cloth.is_best(held, :height_at(held.width), held.height)
    expect is_rounded_from(estimate.height, held.height)
    expect stretch.find_stretch(estimate, Grid { columns: 99, rows: 99 }) is none
  } else {
    // The solver gives up the last 0.1% of width, where that would cost nearly all the height.
    goal = F64(estimate.width) * 1.001
    expect ceiling(given, cloth.strands(held), :width, goal) <= goal
    expect estimate.height == usual.height
  }
}

test "a fullness gets the most height, unless the cloth can't open that far" (
  sketch: Sketch,
  opening: Percent,
) {
  expect_the_most_height(sketch.sewable(), opening)
}

// Its cells are diamonds, whose sides are a row apart. They open until they're square, or until
// the cloth along a row is taut.
test "a honeycomb of any spacing has the size that geometry gives" (
  across: UsualSpacing,
  down: UsualSpacing,
) {
  width = min(F64(across), F64(2).sqrt() * F64(down))
  height = (F64(4 * down * down) - width * width).sqrt()
  given = pattern.parse(honeycomb)
  found = relax(samples.pattern_of(given.repeat, (across, down), given.ties))
  expect is_rounded_from(found.width, width) and is_rounded_from(found.height, height)
}

// The area is nearly level in these, so a solver that's a hair short of it is well off in width.
test "a size is exact where width only just stops trading for height" {
  square = "repeat 2 x 3\nspacing 1in\ntie 0,0 0,1 1,0\ntie 1,1 2,2\ntie 1,2 0,3"
  expect gathered_size(square) == (25_400, 25_400)
  expect gathered_size(honeycomb.replace("10mm", "25.327mm x 17.914mm")) == (25_327, 25_341)
}

test "columns that are 14,000 times as far apart as the rows have the most area" {
  expect_the_most_area(pattern.parse("repeat 2 x 3\nspacing 12000cm x 8.34mm\ntie 1,0 3,1"))
}

test "a sparse repeat has the most area, and its loose dots stretch nothing" (seed: u64) {
  set_time_limit(120s)
  (reach, spacing_digits) = [(1, 1), (3, 1), (2, 6), (30, 2), (9000, 6)][Int(seed % 5)]
  expect_the_most_area(samples.sparse(seed, reach, spacing_digits))
}

test "the springs across far ties don't hold a sparse repeat back" {
  seed: u64 = each(24, 29, 13006240848278169994)
  expect_the_most_area(samples.sparse(seed, reach: 9000, spacing_digits: 6))
}

test "a sparse repeat gets the most height at a fullness" (seed: u64, opening: Percent) {
  set_time_limit(120s)
  expect_the_most_height(samples.sparse(seed, reach: 2, spacing_digits: 1), opening)
}

// This leaves out the draping, which test/scattered.py tries at these sizes.
test "the largest sparse repeats have the most area, or the most height" (seed: u64) {
  set_time_limit(120s)
  var rng = random.new(seed), given = samples.sparse(seed, reach: 3, spacing_digits: 2)
  given.repeat = pattern.Repeat { columns: 40 + rng.below(61), rows: 40 + rng.below(61) }
  for edit tie in given.ties {
    (right, down) = (rng.below(100), rng.below(100))
    tie = pattern.Tie { from: tie.from.step(right, down), to: tie.to.step(right, down) }
  }

  var cloth = Cloth(given), held_cloth = Cloth(given)
  found = cloth.settle(none)
  expect cloth.is_best(found, :area, found.width * found.height)

  width = whole(found.width * (1.0 - 0.5 * rng.float()))
  held = held_cloth.settle(width)
  expect held.width * 1.0001 >= F64(width)
  expect held_cloth.is_best(held, :height_at(held.width), held.height)
}

// The small one is solved with every dot, and the large one with only the tied ones.
test "a small repeat has the same size when many of it are written out as one" (sketch: Sketch) {
  set_time_limit(120s)
  small = sketch.sewable()
  (across, down) = (Int(9).ceil_div(sketch.columns), Int(9).ceil_div(sketch.rows))
  repeat = pattern.Repeat { columns: across * sketch.columns, rows: down * sketch.rows }
  ties = small.ties.flat_map(tie => {
    List.filled_by(across * down, at => small.repeat.moved_tie(tie, at % across, at / across))
  })

  var whole_cloth = Cloth(small), knots_only = Cloth(Pattern { ..small, repeat, ties })
  (one, many) = (whole_cloth.settle(none), knots_only.settle(none))
  expect (many.width / (F64(across) * one.width) - 1.0).abs() < 0.0001
  expect (many.height / (F64(down) * one.height) - 1.0).abs() < 0.0001
}

// Up to four small motifs in 24 x 24 dots, each somewhere in its own quarter.
fn motifs(seed: u64, count: samples.Side) -> Pattern {
  shapes: [List<(Int, Int)>; 5] = [
    [(1, 0)],
    [(0, 1)],
    [(2, 1)],
    [(1, 1), (2, 0)],
    [(1, 0), (1, 1), (0, 1)],
  ]
  var rng = random.new(seed), drawn = pattern.parse("repeat 24 x 24\nspacing 10mm")
  for quarter in 0..count {
    from = dot(quarter % 2 * 12 + rng.below(8), quarter / 2 * 12 + rng.below(8))
    for (right, down) in shapes[rng.below(shapes.size)] {
      drawn.ties.push(pattern.Tie { from, to: from.step(right, down) })
    }
  }

  drawn
}

// From one dot of a layout to another, in spacings.
fn span(laid: Layout, from: Dot, to: Dot) -> Vec2<F64> {
  (a, b) = (laid.position(from), laid.position(to))
  Vec2 { x: F64(b.x - a.x), y: F64(b.y - a.y) } / laid.pattern.pitch.rounded_place(dot(1, 1))
}

fn cells_face_down(laid: Layout) -> F64 {
  laid.pattern.repeat.dots().sum(one => {
    area = span(laid, one, one.step(1, 1)).cross(span(laid, one.step(1, 0), one.step(0, 1))) / 2.0
    max(-area, 0.0)
  })
}

test "the untied dot inside a lone arrowhead folds nothing" {
  laid = relax(pattern.parse("repeat 24 x 24\nspacing 10mm\ntie 0,0 1,1 2,0"))
  expect cells_face_down(laid) < 0.01
}

test "the plain cloth around small motifs is neither folded nor crumpled" (
  seed: u64,
  count: samples.Side,
  is_held: Bool,
) {
  set_time_limit(120s)
  laid = relax(motifs(seed, count), if is_held { 1.5 } else { none })
  dots = laid.pattern.repeat.dots()

  // Of the 576 cells, less than half of one lies face down.
  expect cells_face_down(laid) < 0.5

  // A kink is how far a dot is from midway between its neighbors. A motif may close a pleat right
  // across the repeat, whose kinks add up to 24 spacings, and there's little more than that.
  for (right, down) in [(1, 0), (0, 1)] {
    kinks = dots.map(one => {
      (span(laid, one, one.step(right, down)) + span(laid, one, one.step(-right, -down))).length()
        / 2.0
    })

    expect kinks.sum() < 30.0 * F64(count)
  }
}
