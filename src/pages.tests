import random
import ./layout { Spot }
import ./model
import ./pattern { Pattern, Tie }
import ./picture { attribute, element, lines_in_group, micrometers, spot_of, ties_run_together }
import ./plan { Panel }
import ./relax
import ./samples { Sketch, dot, each_example, honeycomb, plan_for }

// One page, and its picture.
data Printed { page: Page, svg: Text }

fn print(planned: Plan, on: Paper) -> List<Printed> {
  division = paper.divide(planned.layout.pattern, planned.grid, on)
  pictures =
    pages(Draft(planned), division, :mm).split_text("<svg").list()[1..].map(svg => Text(svg))
  expect pictures.size == division.page_count()
  division.pages().map(page => Printed { page, svg: pictures[page.number - 1] })
}

fn Printed.group(self, name: Str) -> List<Text> { lines_in_group(@svg, "{name}-{@page.number}") }

fn Printed.number(self, id: Str, name: Str) -> Int {
  micrometers(attribute(element(@svg, "{id}-{@page.number}"), name))
}

fn Printed.paper_size(self) -> Spot {
  Spot {
    x: micrometers(attribute(@svg, "width").trim_suffix("mm")),
    y: micrometers(attribute(@svg, "height").trim_suffix("mm")),
  }
}

// Whether all that's within `reach` of a place on the chart is 10 mm from the paper's edge.
fn Printed.has_room_at(self, spots: [Spot], reach: Int) -> Bool {
  origin = picture.drawing_origin(@svg) else return false
  (size, edge) = (@paper_size(), 10_000 + reach)
  spots.all(
    spot => edge <= origin.x + spot.x <= size.x - edge
      and edge <= origin.y + spot.y <= size.y - edge
  )
}

test "each page is the paper's size, and a browser is told so" {
  // The large spacing only fits along the paper's long side.
  (on, short, long, large) = each(
    (Paper.a4, "210", "297", 200),
    (Paper.a3, "297", "420", 300),
    (Paper.letter, "215.9", "279.4", 200),
  )
  (spacing, width, height) =
    each(("10mm x {large}mm", short, long), ("{large}mm x 10mm", long, short))
  planned = plan_for("repeat 1 x 1\nspacing {spacing}", 310_000, 310_000)
  file = pages(Draft(planned), paper.divide(planned.layout.pattern, planned.grid, on), :mm)
  expect file.contains("@page \{ size: {width}mm {height}mm; margin: 0 }")
  expect print(planned, on)
    .all(one => one.paper_size() == Spot { x: micrometers(width), y: micrometers(height) })
}

test "a tie that leaves from a shared dot shows on both pages" {
  printed = print(plan_for("repeat 2 x 1\nspacing 100mm x 200mm\ntie 1,0 2,1", 1, 1), :a4)
  expect printed.map(one => one.group("ties"))
    == [["<path d='M100 0L105 10'/>"], ["<path d='M100 0L200 200'/>"]]
}

test "a tie is drawn on a page that has neither of its ends" {
  printed = print(plan_for("repeat 7 x 1\nspacing 100mm x 200mm\ntie 0,0 6,0", 1, 1), :a4)
  expect printed[2].group("ties")
    == ["<path d='M195 -3.45L300 -4.5L305 -4.45'/>", "<path d='M195 196.55L300 195.5L305 195.55'/>"]
}

fn vector(spot: Spot) -> Vec2<F64> { Vec2 { x: F64(spot.x), y: F64(spot.y) } }

// Places along a piece of a line: its ends, and some between them.
fn along(piece: (Vec2<F64>, Vec2<F64>)) -> List<Spot> {
  List.filled_by(6, at => {
    place = piece.0.mix(piece.1, F64(at) / 5.0)
    Spot {
      x: place.x.round().to_int_clamped(-1_000_000_000, 1_000_000_000),
      y: place.y.round().to_int_clamped(-1_000_000_000, 1_000_000_000),
    }
  })
}

// A bow that's cut is drawn in straight pieces, which stray by up to 12 micrometers.
fn lie_on(spots: [Spot], pieces: [(Vec2<F64>, Vec2<F64>)]) -> Bool {
  spots.all(spot => pieces.any(piece => picture.distance_to(piece, spot) < 15.0))
}

// The ties that the model expects, each drawn whole. Up to a spacing of 10 mm, they're the chart's.
fn whole_ties(planned: Plan) -> List<Text> {
  given = planned.layout.pattern
  sewn = planned.knots().flat_map(knot => knot.ties)
  expect model.sorted_ties(sewn) == model.ties_on(given, planned.grid.columns, planned.grid.rows)
  if given.closest_spacing() <= 10_000.0 {
    return lines_in_group(chart.chart_of(planned, :mm), "ties")
  }

  drafted = Draft(planned)
  sewn.map(tie => "<path d='{drafted.page_pen.route(tie).path()}'/>")
}

// Lines the pages up, and compares each with its part of the whole.
fn expect_true_pages(planned: Plan, on: Paper) {
  (given, grid) = (planned.layout.pattern, planned.grid)
  (printed, whole) = (print(planned, on), whole_ties(planned))
  size = printed[0].paper_size()
  parts = model.pages_on(given, grid.columns, grid.rows, (size.x, size.y)) else panic("none fit")
  expect printed.size == parts.size

  ends = Set.of(whole.flat_map(path => ends_of(path)))
  whole_pieces = whole.flat_map(path => picture.pieces(path))
  whole_spots = whole_pieces.flat_map(piece => along(piece))
  for at, one in printed {
    (first, last) = parts[at]
    marks = picture.centers(one.svg, "dots-{at + 1}")
    expect picture.is_true_size(one.svg) and one.paper_size() == size
    expect marks
      == model.grid_dots(grid.columns, grid.rows)
        .filter(it => first.column <= it.column <= last.column and first.row <= it.row <= last.row)
        .map(it => spot_of(given, it))

    // Past an edge of the whole chart, there's no other page to show a tie's bend.
    (low, high) = (spot_of(given, first), spot_of(given, last))
    mine = whole_spots.filter(
      spot => (first.column == 0 or spot.x >= low.x)
        and (first.row == 0 or spot.y >= low.y)
        and (last.column == grid.columns - 1 or spot.x <= high.x)
        and (last.row == grid.rows - 1 or spot.y <= high.y)
    )
    paths = one.group("ties")
    pieces = paths.flat_map(path => picture.pieces(path))
    spots = pieces.flat_map(piece => along(piece))
    expect lie_on(mine, pieces) and lie_on(spots, whole_pieces)

    (radius, thickness) =
      (micrometers(attribute(one.group("dots")[0], "r")), one.number("ties", "stroke-width"))
    expect one.has_room_at(marks, radius) and one.has_room_at(spots, thickness / 2)

    // A line touches a dot only where a tie really ends.
    for path in paths {
      (drawn, tips) = (picture.pieces(path), ends_of(path))
      touched = marks.filter(
        mark => drawn.any(piece => picture.distance_to(piece, mark) < F64(radius + thickness))
      )
      expect touched.all(mark => tips.has(mark) and ends.has(mark))
    }
  }
}

fn ends_of(path: Str) -> List<Spot> {
  line = picture.strokes(path)[0]
  [line[0], line[line.size - 1]]
}

test "each example's pages are true" { expect_true_pages(each_example(), :a4) }

// A pattern whose grid takes a few pages. Its ties reach up to 7 dots, and it has a spacing on
// either side of 10 mm.
fn spread_over_pages(seed: u64) -> Plan {
  var rng = random.new(~seed), given = samples.scattered(seed, side: 4, reach: 7, spacing_digits: 1)
  given.ties.truncate(2)
  spacings = [1000 + rng.below(40_000), 40_000 + rng.below(110_000)]
  at = rng.below(2)
  laid = relax.relax(samples.pattern_of(given.repeat, (spacings[at], spacings[1 - at]), given.ties))
  Plan(laid, Panel {
    width: laid.width * (1 + rng.below(3)),
    height: laid.height * (1 + rng.below(3)),
  })
}

test "lined up, the pages are the whole chart" (seed: u64, on: Paper) {
  expect_true_pages(spread_over_pages(seed), on)
}

test "a full page is true at the least and the most spacing" {
  expect_true_pages(
    each(
      plan_for("repeat 5 x 1\nspacing 1mm x 237mm\ntie 0,0 7,0", 70_000, 1),
      plan_for("repeat 3 x 3\nspacing 170mm x 237mm\ntie 0,0 2,0 2,2 0,2 0,0", 1, 1),
      plan_for("repeat 3 x 3\nspacing 257mm x 150mm\ntie 0,0 0,2 2,2 2,0 0,0", 1, 1),
    ),
    :a4,
  )
}

fn words_of(text: Str) -> Text { (text.cut('>').1 else "").cut('<').0 }

// The numbers above the dots, or beside them.
fn Printed.numbers(self, anchor: Str) -> List<Text> {
  @group("numbers")
    .filter(text => attribute(text, "text-anchor") == anchor)
    .map(text => words_of(text))
}

test "a page has its share of the shading and the rules, and the chart's numbers" {
  printed = print(plan_for("repeat 3 x 2\nspacing 80mm x 200mm", 480_000, 1), :a4)
  expect printed.size == 6
  expect element(printed[0].svg, "repeat-1").starts_with(" x='0' y='0' width='160' height='200' ")
  expect element(printed[4].svg, "repeat-5")
    .starts_with(" x='160' y='200' width='80' height='200' ")
  expect not printed[2].svg.contains("repeat-")
  expect attribute(element(printed[4].svg, "rules-5"), "d") == "M240 200V400M160 400H320"
  expect printed[4].group("numbers") == [
    "<text x='160' y='194.4' text-anchor='middle'>2</text>",
    "<text x='240' y='194.4' text-anchor='middle'>3</text>",
    "<text x='320' y='194.4' text-anchor='middle'>4</text>",
    "<text x='154.4' y='200.867' text-anchor='end'>1</text>",
    "<text x='154.4' y='400.867' text-anchor='end'>2</text>",
  ]
}

test "as on the chart, no rule lies past the last repeat" {
  [one] = print(plan_for("repeat 2 x 1\nspacing 10mm\ntie 0,0 7,0", 1, 1), :a4)
    else panic("it isn't one page")
  expect attribute(element(one.svg, "rules-1"), "d") == "M0 0V10M20 0V10M0 0H70M0 10H70"
  expect one.numbers("middle") == ["0", "2", "7"]
}

test "every page numbers its first and last column and row" (seed: u64, on: Paper) {
  for one in print(spread_over_pages(seed), on) {
    (columns, rows) = (one.numbers("middle"), one.numbers("end"))
    expect "{columns[0]},{rows[0]}" == "{one.page.first}"
    expect "{columns[columns.size - 1]},{rows[rows.size - 1]}" == "{one.page.last}"
  }
}

test "a page has a heading, the plan's repeats and spacing, and a ruler" {
  printed =
    print(plan_for("repeat 2 x 1\nspacing 180mm x 10mm\ntie 0,0 1,0", 360_000, 200_000), :a4)
  expect printed[2].group("captions").map(text => words_of(text)) == [
    "Page 3 of 8: row 1, column 3",
    "2 x 20 repeats: 5 x 21 dots, 180 x 10 mm apart",
    "",
    "50 mm when printed at 100%",
  ]
  expect attribute(element(printed[2].svg, "ruler-3"), "d") == "M11 197.6V198.8H61V197.6"
  expect printed[4].svg.contains(">Page 5 of 8: row 2, column 1<")
}

fn pulled_flat(text: Str, width: length.Micrometers, height: length.Micrometers) -> Plan {
  Plan(relax.relax(pattern.parse(text), 1.0), Panel { width, height })
}

test "every page of a flagged plan has the warning" {
  flagged = pulled_flat(honeycomb, 400_000, 10_000)
  [warning] = report.warnings(flagged, :mm) else panic("it isn't flagged")
  expect print(flagged, :a4).map(one => one.svg.contains(">{warning.words}<")) == [true, true]
}

// Each join's line, as "x=…" if it runs down the page and "y=…" if across, and the page it names.
fn Printed.joins(self) -> List<(Text, Int)> {
  @group("joins").chunks(2).map(mark => {
    path = attribute(mark[0], "d")
    (x, rest) = path[1..].cut(' ')
    line = if path.contains("V") {
      "x={micrometers(x)}"
    } else {
      "y={micrometers((rest else "").cut('H').0)}"
    }

    (line, words_of(mark[1]).words().filter_map(word => word.to_int())[0])
  })
}

test "each shared line is marked with the page that has the same dots" (seed: u64, on: Paper) {
  printed = print(spread_over_pages(seed), on)
  corners = printed.map(one => {
    marks = picture.centers(one.svg, "dots-{one.page.number}")
    (marks[0], marks[marks.size - 1])
  })

  for at, (low, high) in corners {
    var expected = List<(Text, Int)>()
    for other, (first, last) in corners {
      if first.y == low.y and last.x == low.x { expected.push(("x={low.x}", other + 1)) }
      if first.y == low.y and first.x == high.x { expected.push(("x={high.x}", other + 1)) }
      if first.x == low.x and last.y == low.y { expected.push(("y={low.y}", other + 1)) }
      if first.x == low.x and first.y == high.y { expected.push(("y={high.y}", other + 1)) }
    }

    expect printed[at].joins().sorted() == expected.sorted()
  }
}

// The space that each text takes on the paper, in a font that's as wide as any common one.
fn Printed.text_boxes(self) -> List<(Spot, Spot)> {
  origin = picture.drawing_origin(@svg) else panic("the drawing is more than moved")
  var boxes = List<(Spot, Spot)>()
  for (name, shift) in [("captions", Spot { x: 0, y: 0 }), ("numbers", origin), ("joins", origin)] {
    for text in @group(name).filter(line => line.starts_with("<text")) {
      size = if text.contains("font-size") {
        micrometers(attribute(text, "font-size"))
      } else {
        @number(name, "font-size")
      }

      expect size >= 2500

      width = words_of(text).char_count() * size * 64 / 100
      before = if text.contains("'middle'") {
        width / 2
      } else if text.contains("'end'") {
        width
      } else {
        0
      }

      (x, y) = (
        shift.x + micrometers(attribute(text, "x")) - before,
        shift.y + micrometers(attribute(text, "y")),
      )
      boxes.push((Spot { x, y: y - size * 95 / 100 }, Spot { x: x + width, y: y + size / 4 }))
    }
  }

  expect boxes.size == @svg.count("<text")
  boxes
}

fn overlap(a: (Spot, Spot), b: (Spot, Spot)) -> Bool {
  a.0.x < b.1.x and b.0.x < a.1.x and a.0.y < b.1.y and b.0.y < a.1.y
}

fn expect_clear_text(one: Printed) {
  origin = picture.drawing_origin(one.svg) else panic("the drawing is more than moved")
  marks = picture.centers(one.svg, "dots-{one.page.number}")
  (first, last) = (marks[0], marks[marks.size - 1])
  radius = micrometers(attribute(one.group("dots")[0], "r"))
  dots = (
    Spot { x: origin.x + first.x - radius, y: origin.y + first.y - radius },
    Spot { x: origin.x + last.x + radius, y: origin.y + last.y + radius },
  )

  (boxes, size) = (one.text_boxes(), one.paper_size())
  for at, box in boxes {
    expect min(box.0.x, box.0.y) >= 10_000 and min(size.x - box.1.x, size.y - box.1.y) >= 10_000
    expect not overlap(box, dots) and not boxes[..at].any(other => overlap(box, other))
  }
}

test "text is inside the margins, and covers no dot or other text" (seed: u64, on: Paper) {
  for one in print(spread_over_pages(seed), on) { expect_clear_text(one) }
}

test "text is clear on the narrowest and the fullest pages, with the longest numbers" {
  // The first two end on a page that's 1 mm wide or high, with numbers of five digits.
  planned = each(
    plan_for("repeat 1 x 1\nspacing 1mm x 237mm", 10_201_000, 474_000),
    plan_for("repeat 1 x 1\nspacing 170mm x 1mm", 340_000, 10_192_000),
    plan_for("repeat 1 x 1\nspacing 86mm x 237mm", 1_720_000, 2_370_000),
    pulled_flat("repeat 2 x 2\nspacing 170mm x 237mm\ntie 0,0 1,0\ntie 1,1 2,1", 600_000, 900_000),
  )
  for one in print(planned, :a4) { expect_clear_text(one) }
}

test "long slanted ties and nested pleats are kept apart on the pages" {
  planned = plan_for(samples.each_with_close_ties(), 10_000, 10_000)
  printed = print(planned, :a4)
  expect ties_run_together(planned, printed[0].svg, whole_ties(planned)) == []
    and printed.all(one => not one.svg.contains(alarm))
  expect_true_pages(planned, :a4)
}

test "ties of different knots only meet where they cross, or every page says so" (seed: u64) {
  set_time_limit(120s)
  planned = samples.long_ties(seed)
  (printed, is_crowded) =
    (print(planned, :a4), chart.chart_of(planned, :mm).contains("TOO CROWDED"))
  expect printed.all(one => one.svg.contains("TOO CROWDED") == is_crowded)
  expect is_crowded or ties_run_together(planned, printed[0].svg, whole_ties(planned)) == []
}

test "the warnings of stretch and of crowding are clear of a page's longest heading" {
  planned = pulled_flat(samples.crowded.replace("10mm", "170mm x 200mm"), 8_000_000, 600_000)
  printed = print(planned, :a4)
  expect printed.size >= 100
  for one in printed {
    expect one.svg.contains("TOO CROWDED") and one.svg.contains("WOULD STRETCH")
    expect_clear_text(one)
  }
}

test "detours are whole on the pages, and clear of their dots and margins" (seed: u64) {
  set_time_limit(120s)
  expect_true_pages(samples.long_ties(seed), :a4)
}
