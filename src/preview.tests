import ./gather
import ./model
import ./picture { attribute, element, lines_in_group, strokes }
import ./plan { Panel }
import ./relax
import ./samples { Job, Percent, Sketch, each_example, honeycomb, plan_for }

fn fold_count(svg: Str) -> Int {
  (svg.cut_text("id='folds'").1 else panic("it has no folds")).cut('>').0.count("C")
}

test "each knot is drawn once, where its dots meet" {
  svg = preview(plan_for(honeycomb, 1, 1), :mm)
  expect lines_in_group(svg, "knots") == [
    "<circle cx='2.5' cy='0' r='1.25'/>",
    "<circle cx='2.5' cy='17.321' r='1.25'/>",
    "<circle cx='7.5' cy='8.661' r='1.25'/>",
  ]
}

test "a honeycomb's folds are the sides of its diamonds" {
  // Each of the 5 columns of dots has a fold above its middle row, and one below.
  expect fold_count(preview(plan_for(honeycomb, 20_000, 1), :mm)) == 5 * 2
}

test "a square knot has a fold on each side, whichever sides are sewn" {
  dots = each("1,1 2,1 2,2 1,2", "2,1 2,2 1,2 1,1 2,1")
  expect fold_count(preview(plan_for("repeat 3x3\nspacing 15mm\ntie {dots}", 1, 1), :mm)) == 8
}

test "stretched cloth is named and drawn, and only then" {
  panel = Panel { width: 1, height: 1 }
  pulled = preview(Plan(relax.relax(pattern.parse(honeycomb), 1.6), panel), :mm)
  expect pulled.contains("WOULD STRETCH the 10 mm of cloth")
  expect lines_in_group(pulled, "stretched").has("<path d='M3.125 0L15.625 0'/>")
  expect not preview(plan_for(honeycomb, 1, 1), :mm).contains(alarm)
}

test "any pattern can be drawn" (sketch: Sketch) {
  relaxed = relax.relax(sketch.pattern()) catch gather.EndlessChain(_) { return }
  planned = Plan(relaxed, Panel { width: 2 * relaxed.width, height: relaxed.height })
  svg = preview(planned, :cm)
  expect lines_in_group(svg, "knots").size == planned.knots().size
  expect not svg.contains("NaN") and not svg.contains("inf") and not svg.contains(alarm)
}

test "the dashed panel is the one that was asked for, centered on the finished cloth" {
  // The finished cloth is 30 x 17.321 mm.
  svg = preview(plan_for(honeycomb, 26_000, 9_321), :mm)
  expect lines_in_group(svg, "panel").map(path => attribute(path, "d"))
    == ["M2 4h26v9.321H2Z", "M2 4h26v9.321H2Z"]
}

fn expect_the_layout_drawn(planned: Plan) {
  (laid, columns, rows) = (planned.layout, planned.grid.columns, planned.grid.rows)
  svg = preview(planned, :mm)
  places = model.grid_dots(columns, rows).map(dot => laid.position(dot))
  along_rows = List.filled_by(rows, row => copy places[row * columns..(row + 1) * columns])
  down_columns = List.filled_by(columns, column => along_rows.map(row => row[column]))
  expect strokes(element(svg, "grain")) == down_columns + along_rows
  expect strokes(element(svg, "edge")) == [
    along_rows[0]
      + down_columns[columns - 1]
      + along_rows[rows - 1].reversed()
      + down_columns[0].reversed(),
  ]

  // Each knot has one bead, which is where all its dots are.
  knots = model.knots_on(laid.pattern, columns, rows)
  beads = picture.centers(svg, "knots")
  expect beads.map(bead => (bead.x, bead.y)).sorted()
    == knots.map(dots => (laid.position(dots[0]).x, laid.position(dots[0]).y)).sorted()
  expect knots.all(dots => dots.all(dot => laid.position(dot) == laid.position(dots[0])))

  // A fold runs from a knot to a marked dot that's next to one of the knot's own.
  var sides = Set<(Spot, Spot)>()
  for dot in knots.flat_map(dots => dots) {
    for next in [dot.step(1, 0), dot.step(0, 1), dot.step(-1, 0), dot.step(0, -1)] {
      if planned.grid.holds(next) { _ = sides.add((laid.position(dot), laid.position(next))) }
    }
  }

  expect strokes(element(svg, "folds")).all(curve => sides.has((curve[0], curve[3])))

  corner = Spot { x: planned.across * laid.width, y: planned.down * laid.height }
  expect picture.is_true_size(svg) and picture.shows(svg, places + [Spot { x: 0, y: 0 }, corner])
}

test "every dot and knot is drawn where the layout puts it" (job: Job) {
  expect_the_layout_drawn(job.plan())
}

test "at any fullness, every dot and knot is drawn where the layout puts it" (
  job: Job,
  opening: Percent,
) {
  expect_the_layout_drawn(job.plan_opened_to(opening))
}

test "each example's layout is drawn" { expect_the_layout_drawn(each_example()) }

// Whether the places that two dots are drawn at, less a micrometer each way, are over 0.02% farther
// apart than the dots were.
fn is_too_far(given: pattern.Pattern, a: (Dot, Spot), b: (Dot, Spot)) -> Bool {
  flat_x = (a.0.column - b.0.column) * given.pitch.across.rounded
  flat_y = (a.0.row - b.0.row) * given.pitch.down.rounded
  (x, y) = (max((a.1.x - b.1.x).abs() - 1, 0), max((a.1.y - b.1.y).abs() - 1, 0))
  10_000 * (x * x + y * y) > 10_004 * (flat_x * flat_x + flat_y * flat_y)
}

// This measures the picture, and doesn't look at the layout or at the plan's verdict.
test "the picture is flagged exactly if the cloth that it shows is stretched" (
  job: Job,
  opening: Percent,
) {
  planned = job.plan_opened_to(opening)
  (given, columns, rows) = (planned.layout.pattern, planned.grid.columns, planned.grid.rows)
  svg = preview(planned, :mm)
  grain = strokes(element(svg, "grain"))
  drawn = model.grid_dots(columns, rows).map(dot => (dot, grain[dot.column][dot.row]))

  var too_far = Set<List<Spot>>(), neighbors_too_far = List<List<Spot>>()
  for a in drawn {
    for b in drawn.filter(other => is_too_far(given, a, other)) {
      _ = too_far.add([a.1, b.1])
      if (a.0.column - b.0.column).abs() <= 1 and (a.0.row - b.0.row).abs() <= 1 {
        neighbors_too_far.push([a.1, b.1])
      }
    }
  }

  expect svg.contains("WOULD STRETCH") == not too_far.is_empty()
  expect svg.contains(alarm) == not too_far.is_empty()
  if too_far.is_empty() { return }

  red = Set.of(lines_in_group(svg, "stretched").flat_map(path => strokes(path)))
  expect not red.is_empty() and too_far.has_all(red)
  expect neighbors_too_far.all(ends => red.has(ends) or red.has(ends.reversed()))
}

test "the captions give the finished size, the panel and the shrinkage" {
  svg = preview(plan_for(honeycomb, 26_000, 9_000), :cm)
  expect svg.contains(">Finished about 3 x 1.732 cm, for a panel of 2.6 x 0.9 cm (dashed)<")
  expect svg.contains(">3 x 1 repeats, which shrink 50% in width, 13.4% in height<")
}

// The top left and bottom right corners of the dashed panel.
fn panel_in(svg: Str) -> (Spot, Spot) {
  outline = attribute(lines_in_group(svg, "panel")[0], "d")
  [x, y, width, height, _] = outline.split_in(ascii_set("M hvHZ"))
      .filter(word => word != "")
      .map(word => picture.micrometers(word))
    else panic("it isn't a rectangle")
  (Spot { x, y }, Spot { x: x + width, y: y + height })
}

test "the dashed panel lies on box pleats, and on tucks" {
  (text, width, height, left, top) = each(
    ("repeat 20 x 1\nspacing 10mm\ntie 0,0 5,0 10,0", 300_000, 100_000, 25_000, 0),
    ("repeat 1 x 12\nspacing 10mm\ntie 0,0 0,2\ntie 0,3 0,5", 200_000, 160_000, 0, 11_667),
  )
  svg = preview(plan_for(text, width, height), :mm)
  (low, high) = (Spot { x: left, y: top }, Spot { x: left + width, y: top + height })
  edge = strokes(element(svg, "edge"))[0]
  expect edge[0] == low and edge[edge.size / 2] == high
  expect panel_in(svg) == (low, high)
}

// Whether a place is inside one of the shapes that are filled as cloth.
fn is_on_cloth(svg: Str, place: Vec2<F64>) -> Bool {
  svg.lines().filter(line => line.contains("fill=\"{hollow}\"")).any(path => {
    corners = strokes(path)[0].map(spot => vector(spot) - place)
    var turned = 0.0
    for step, from in corners {
      to = corners[(step + 1) % corners.size]
      turned += from.cross(to).atan2(from.dot(to))
    }

    turned.abs() > 1.0
  })
}

// This measures the picture, and only asks the plan which columns and rows are its repeats'.
fn expect_a_centered_panel(planned: Plan) {
  (svg, repeat) = (preview(planned, :mm), planned.layout.pattern.repeat)
  (last_column, last_row) = (planned.across * repeat.columns, planned.down * repeat.rows)
  grain = strokes(element(svg, "grain"))
  [left, right] = [0, last_column].map(
    column => grain[column][..=last_row].map(spot => spot.x).sorted()
  ) else panic("there are two")
  [top, bottom] = [0, last_row].map(row => grain[..=last_column].map(line => line[row].y).sorted())
    else panic("there are two")

  // The two margins are the same each way, to the middle of a scallop and within a micrometer.
  (low, high) = panel_in(svg)
  expect (high.x - low.x, high.y - low.y) == (planned.panel.width, planned.panel.height)
  expect (2 * (low.x + high.x) - left[0] - left[last_row] - right[0] - right[last_row]).abs() <= 4
  expect (2 * (low.y + high.y) - top[0] - top[last_column] - bottom[0] - bottom[last_column]).abs()
    <= 4
  expect picture.shows(svg, [low, high])

  // An edge is straight if it only wavers by the solver's rounding.
  if 2000 * (left[last_row] - left[0]) > high.x - low.x { return }
  if 2000 * (top[last_column] - top[0]) > high.y - low.y { return }
  expect left[0] <= low.x
    and high.x <= right[last_row]
    and top[0] <= low.y
    and high.y <= bottom[last_column]
  for part in [0.001, 0.3, 0.7, 0.999] {
    expect is_on_cloth(svg, vector(low).mix(vector(high), part))
  }
}

test "the panel is centered between the edges of the repeats, as they're drawn" (
  job: Job,
  opening: Percent?,
) {
  expect_a_centered_panel(
    if opening is some(percent) { job.plan_opened_to(percent) } else { job.plan() }
  )
}

type Line = Int where 0 <= it <= 79

// A wide pleat in a large repeat is drawn folded, and may fold back over the last repeat's edge.
test "the panel lies wholly on cloth that's pleated or tucked anywhere" (
  start: Line,
  depth: Line,
  is_tuck: Bool,
) {
  end = start + 1 + depth / 2
  text = if is_tuck {
    "repeat 1 x 80\nspacing 10mm\ntie 0,{start} 0,{end}"
  } else {
    "repeat 80 x 1\nspacing 10mm\ntie {start},0 {end},0"
  }

  laid = relax.relax(pattern.parse(text))
  expect_a_centered_panel(Plan(laid, Panel { width: 2 * laid.width, height: 2 * laid.height }))
}

test "the panel lies on cloth that the last pleat folds back from" {
  expect_a_centered_panel(plan_for("repeat 80 x 1\nspacing 10mm\ntie 70,0 92,0", 580_000, 50_000))
}
