import ./layout { Spot }
import ./model
import ./pattern { Tie }
import ./picture { attribute, element, lines_in_group, micrometers, ties_run_together }
import ./relax
import ./samples { Job, each_example, honeycomb, plan_for }

pub fn chart_of(planned: Plan, unit: Unit) -> Text { chart(Draft(planned), unit) }

test "the chart has each dot and tie at its place, in millimeters" {
  svg = chart_of(plan_for(honeycomb.replace("10mm", "11mm x 1/2in"), 1, 1), :mm)
  expect lines_in_group(svg, "ties")
    == ["<path d='M0 0L11 0'/>", "<path d='M0 25.4L11 25.4'/>", "<path d='M11 12.7L22 12.7'/>"]
  expect lines_in_group(svg, "dots") == ["0", "12.7", "25.4"].flat_map(
    y => [0, 11, 22].map(x => "<circle cx='{x}' cy='{y}' r='1'/>")
  )
}

test "the chart's units are millimeters, even for a plan in inches" {
  svg = chart_of(plan_for(honeycomb, 300_000, 200_000), :inches)
  (width, height) = (attribute(svg, "width"), attribute(svg, "height"))
  expect width.ends_with("mm") and height.ends_with("mm")
  expect attribute(svg, "viewBox") == "0 0 {width} {height}".replace("mm", "")
  expect svg.contains("2 in when printed at 100%")
  expect lines_in_group(svg, "dots").size == 61 * 25
  expect lines_in_group(svg, "ties").size == 30 * 25
}

test "a tie bows around a dot that it skips" {
  svg = chart_of(plan_for("repeat 3 x 2\nspacing 10mm\ntie 0,1 2,1", 1, 1), :mm)
  expect lines_in_group(svg, "ties") == ["<path d='M0 10Q10 4 20 10'/>"]
}

// The dots that a tie passes without half its own width of paper in between.
fn dots_touched_in_passing(svg: Str) -> List<Spot> {
  radius = micrometers(attribute(lines_in_group(svg, "dots")[0], "r"))
  reach = F64(radius + micrometers(attribute(element(svg, "ties"), "stroke-width")))
  marks = picture.centers(svg, "dots")
  lines_in_group(svg, "ties").flat_map(path => {
    (line, pieces) = (picture.strokes(path)[0], picture.pieces(path))
    marks.filter(
      mark => mark != line[0]
        and mark != line[line.size - 1]
        and pieces.any(piece => picture.distance_to(piece, mark) < reach)
    )
  })
}

test "a long tie doesn't look joined to a dot that it passes" {
  end = each("6,2", "10,0", "9,1")
  svg = chart_of(plan_for("repeat 7 x 1\nspacing 10mm\ntie 0,0 {end}", 1, 1), :mm)
  expect dots_touched_in_passing(svg) == []
}

// Reads the chart as a dressmaker would: which dots are marked, and which of them a tie joins.
fn expect_a_true_chart(planned: Plan) {
  (given, grid) = (planned.layout.pattern, planned.grid)
  svg = chart_of(planned, :mm)
  dots = model.grid_dots(grid.columns, grid.rows)
  marks = picture.centers(svg, "dots")
  expect marks == dots.map(dot => picture.spot_of(given, dot))

  lines = lines_in_group(svg, "ties").flat_map(path => picture.strokes(path))
  drawn = lines.map(line => Tie {
    from: dots[marks.find(line[0]) else panic("a tie begins between dots")],
    to: dots[marks.find(line[line.size - 1]) else panic("a tie ends between dots")],
  })

  expect model.sorted_ties(drawn) == model.ties_on(given, grid.columns, grid.rows)
  expect dots_touched_in_passing(svg) == []
  expect picture.is_true_size(svg) and picture.shows(svg, marks + lines.flat_map(line => line))
}

test "the chart has every dot, and exactly the ties of the knots that fit" (job: Job) {
  expect_a_true_chart(job.plan())
}

test "each example's chart is true" { expect_a_true_chart(each_example()) }

type Reach = Int where -14 <= it <= 14

// A tie that went a whole number of repeats both ways would be endless.
fn side_for(reach: Reach) -> Int { [2, 3, 5].first_where(side => reach % side != 0) else 1 }

test "a tie of any length and slope is drawn between its dots, and touches no others" (
  right: Reach,
  down: Reach,
  spacings: (samples.UsualSpacing, samples.UsualSpacing),
) {
  if right == 0 and down == 0 { return }

  given = samples.pattern_of(
    pattern.Repeat { columns: side_for(right), rows: side_for(down) },
    spacings,
    [Tie { from: Dot { column: 0, row: 0 }, to: Dot { column: right, row: down } }],
  )

  expect_a_true_chart(Plan(relax.relax(given), plan.Panel { width: 1, height: 1 }))
}

test "all three ties of a flower are drawn" {
  svg = chart_of(plan_for("repeat 3 x 3\nspacing 15mm\ntie 1,1 2,1 2,2 1,2", 1, 1), :mm)
  expect lines_in_group(svg, "ties")
    == ["<path d='M15 15L30 15'/>", "<path d='M30 15L30 30'/>", "<path d='M30 30L15 30'/>"]
}

test "the guides shade one repeat, and rule off and number the rest" {
  svg = chart_of(plan_for("repeat 3 x 2\nspacing 10mm x 7mm", 60_000, 14_000), :mm)
  expect element(svg, "repeat").starts_with(` width="30" height="14" `)
  expect attribute(element(svg, "rules"), "d") == "M0 0V14M30 0V14M60 0V14M0 0H60M0 14H60"
  expect lines_in_group(svg, "numbers") == [
    "<text x='0' y='-4.7' text-anchor='middle'>0</text>",
    "<text x='30' y='-4.7' text-anchor='middle'>3</text>",
    "<text x='60' y='-4.7' text-anchor='middle'>6</text>",
    "<text x='-4.7' y='0.8' text-anchor='end'>0</text>",
    "<text x='-4.7' y='14.8' text-anchor='end'>2</text>",
  ]
}

test "the ruler is as long as it says" {
  (unit, label, length) =
    each((Unit.mm, "50 mm", 50_000), (Unit.cm, "5 cm", 50_000), (Unit.inches, "2 in", 50_800))
  svg = chart_of(plan_for(honeycomb, 1, 1), unit)
  path = attribute(element(svg, "ruler"), "d")
  left = path[1..].cut(' ').0
  right = (path.cut('H').1 else panic("the ruler has no length")).cut('V').0
  expect micrometers(right) - micrometers(left) == length
  expect svg.contains(">{label} when printed at 100%<")
}

test "the caption says what to mark, and on how much cloth" {
  expect chart_of(plan_for(honeycomb, 26_000, 9_000), :cm)
    .contains(">3 x 1 repeats: 7 x 3 dots, 1 x 1 cm apart, over 6 x 2 cm<")
}

test "long slanted ties and nested pleats are kept apart on the chart" {
  planned = plan_for(samples.each_with_close_ties(), 10_000, 10_000)
  svg = chart_of(planned, :mm)
  expect ties_run_together(planned, svg) == [] and not svg.contains(sheet.alarm)
  expect_a_true_chart(planned)
}

fn expect_ties_apart_or_a_warning(planned: Plan) {
  svg = chart_of(planned, :mm)
  expect svg.contains("TOO CROWDED") or ties_run_together(planned, svg) == []
}

test "ties of different knots only meet where they cross, or the chart says so" (job: Job) {
  set_time_limit(120s)
  expect_ties_apart_or_a_warning(job.plan())
}

test "long ties are drawn truly, and only meet where they cross unless the chart says so" (
  seed: u64,
) {
  set_time_limit(120s)
  planned = samples.long_ties(seed)
  expect_ties_apart_or_a_warning(planned)
  expect_a_true_chart(planned)
}

test "no example is called crowded" { expect not chart_of(each_example(), :mm).contains("CROWDED") }

test "close ties are kept apart in a panel of several repeats, and at any of four spacings" {
  set_time_limit(120s)
  text = samples.each_with_close_ties().replace("10mm", each("10mm", "1mm", "1in", "10mm x 15mm"))
  laid = relax.relax(pattern.parse(text))
  (across, down) = each((1, 2), (2, 1), (2, 2), (4, 4))
  planned = Plan(laid, plan.Panel { width: across * laid.width, height: down * laid.height })
  svg = chart_of(planned, :mm)
  expect ties_run_together(planned, svg) == [] and not svg.contains(sheet.alarm)
  expect dots_touched_in_passing(svg) == []
}

test "four pleats may pass the same dots, nested or staggered, along a row or a column" {
  (count, is_nested, is_down) = (each(2..=5), each(false, true), each(false, true))
  repeat = if is_down { "1 x 14" } else { "14 x 1" }
  var text = "repeat {repeat}\nspacing {each("10mm", "17mm x 7mm", "13mm x 10mm")}"
  for at in 0..count {
    end = if is_nested { 10 - at } else { 6 + at }
    text.add(if is_down { "\ntie 0,{at} 0,{end}" } else { "\ntie {at},0 {end},0" })
  }

  planned = plan_for(text, 1, 1)
  expect chart_of(planned, :mm).contains("TOO CROWDED") == (count > 4)
  expect_ties_apart_or_a_warning(planned)
  expect_a_true_chart(planned)
}

test "an outer pleat goes around an inner one, and a tie that's clear of both is left alone" {
  svg = chart_of(plan_for(samples.nested_pleats + "\ntie 7,1 9,1", 1, 1), :mm)
  expect lines_in_group(svg, "ties").filter(path => not path.contains(" 20L")) == [
    "<path d='M0 0L5 0L10 -2L15 -2L20 -4L65 -4L70 0'/>",
    "<path d='M10 0L15 0L20 -2L55 -2L60 0'/>",
    "<path d='M70 10Q80 4 90 10'/>",
  ]
}

test "four nested pleats have room at a spacing of 3/16in" {
  text = "repeat 14 x 1\nspacing 3/16in\ntie 0,0 12,0\ntie 1,0 11,0\ntie 2,0 10,0\ntie 3,0 9,0"
  planned = plan_for(text, 1, 1)
  svg = chart_of(planned, :mm)
  expect ties_run_together(planned, svg) == [] and not svg.contains(sheet.alarm)
}
