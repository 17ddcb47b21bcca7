// Draws the chart on pages of ordinary paper, as one HTML file. Lengths are in micrometers. A page
// draws its part in the whole chart's coordinates, which it only shifts, so the parts line up.
import markup
import vectors { Vec2 }
import ./chart
import ./draft { Draft }
import ./grid { Grid }
import ./guides { Axis, Guides, Number, shade_color }
import ./length { Unit }
import ./paper { Division, Page, Paper, Way }
import ./pattern { Dot, RepeatSide }
import ./pen { Pen }
import ./plan { Plan }
import ./report { Warning }
import ./route { Route, Window }
import ./sheet { alarm, ink, mm, pair }

// Where a page's first dot is on the paper. Of the margins that paper.stet keeps, that leaves 16 mm
// to the right and 24 mm below. All that's around the dots has to fit there, without the outer 10
// mm.
const first_dot = Vec2 { x: 24_000.0, y: 36_000.0 }

// The captions' type, and their distances from the paper's sides, its top and its foot.
const heading_type = 4_500.0
const caption_type = 3_000.0
const caption_margin = 11_000.0
const heading_baseline = 14_800.0
const caption_baseline = 19_000.0
const stretch_baseline = 22_800.0
const ruler_margin = 11_200.0

// The type for numbers and joins, and the room that a digit and a line of it take in a wide font.
const small_type = 2_600.0
const digit_width = 0.65 * small_type
const line_height = 1.3 * small_type

// How far the numbers are from the dots, which clears the largest spill.
const number_gap = 5_600.0

const join_color = "#1f6fb5"

// A join's line is thinner than the dots that it runs through, but thick enough to print.
const joins_per_scale = 40.0
const thinnest_join = 100.0

// How far a left or right join's label is from its line, and about half of a label's width.
const label_inset = 1_000.0
const half_label = 12_000.0

// The top and bottom labels are centered at least this far from the first column, so that on a
// narrow page they keep clear of the left one.
const least_middle = 42_000.0

pub fn pages(draft: Draft, division: Division, unit: Unit) -> Text {
  plan = draft.plan
  pen = draft.page_pen
  routes = plan.knots().flat_map(knot => knot.ties.map(tie => pen.route(tie)))
  bounds = routes.map(route => route.bounds())
  (width, height) = division.paper.size(division.way)
  size = Vec2 { x: F64(width), y: F64(height) }
  warnings = report.warnings(plan, unit, draft.is_crowded)
  var pictures: Html = ""
  for page in division.pages() {
    part = Part { pen, page }
    pictures.add("""
      <svg xmlns="http://www.w3.org/2000/svg" width="{mm(size.x)}mm" height="{mm(size.y)}mm" viewBox="0 0 {pair(size)}" font-family="sans-serif" fill="{ink}">
      {captions(plan, division, page, unit, warnings)}
      <g transform="translate({pair(first_dot - part.area().low)})" stroke-linecap="round" stroke-linejoin="round">
      {part.guides(plan)}{part.joins(division)}{part.ties(routes, bounds)}{part.dots()}</g>
      </svg>

      """)
  }

  file: Html = """
    <!doctype html>
    <html lang="en">
    <meta charset="utf-8">
    <title>Dots to mark</title>
    {page_rule(division.paper, division.way)}
    <style>
    body \{ margin: 0 }
    svg \{ display: block; break-inside: avoid }
    svg + svg \{ break-before: page }
    @media screen \{ body \{ background: #ccc } svg \{ margin: 5mm auto; background: #fff } }
    </style>
    <body>
    {pictures}</body>
    </html>

    """
  file.into_text()
}

// Tells a browser which paper to print on. These are written out since a style can't take a value.
table page_rule(paper: Paper, way: Way) -> Html {
  :a4     | :upright  => "<style>@page \{ size: 210mm 297mm; margin: 0 }</style>"
  :a4     | :sideways => "<style>@page \{ size: 297mm 210mm; margin: 0 }</style>"
  :a3     | :upright  => "<style>@page \{ size: 297mm 420mm; margin: 0 }</style>"
  :a3     | :sideways => "<style>@page \{ size: 420mm 297mm; margin: 0 }</style>"
  :letter | :upright  => "<style>@page \{ size: 215.9mm 279.4mm; margin: 0 }</style>"
  :letter | :sideways => "<style>@page \{ size: 279.4mm 215.9mm; margin: 0 }</style>"
}

// The heading and any warnings at the top of the paper, and the ruler at its foot.
fn captions(plan: Plan, division: Division, page: Page, unit: Unit, warnings: [Warning]) -> Html {
  (width, height) = division.paper.size(division.way)
  (left, right) = (caption_margin, F64(width) - caption_margin)
  alarms: List<Html> = warnings.map(warning => match warning.about {
    :stretch =>
      "<text x='{mm(left)}' y='{mm(stretch_baseline)}' fill='{alarm}'>{warning.words}</text>\n"
    :crowding => "<text x='{mm(right)}' y='{mm(heading_baseline)}' text-anchor='end' fill='{alarm}'>{warning.words}</text>\n"
  })

  """
    <g id='captions-{page.number}' font-size="{mm(caption_type)}">
    <text x='{mm(left)}' y='{mm(heading_baseline)}' font-size="{mm(heading_type)}" font-weight="bold">Page {page.number} of {division.page_count()}: row {page.row}, column {page.column}</text>
    <text x='{mm(left)}' y='{mm(caption_baseline)}'>{report.repeats(plan)}: {report.grid(plan, unit)}</text>
    {alarms}{sheet.ruler("ruler-{page.number}", unit, caption_type, left, F64(height) - ruler_margin)}
    </g>
    """
}

// A page's part of the chart.
data Part { pen: read Pen, page: Page }

// From the page's first dot to its last.
fn Part.area(self) -> Window {
  Window { low: @pen.pitch.written_place(@page.first), high: @pen.pitch.written_place(@page.last) }
}

// The area and half the scale around it. That holds the bend of a tie along its edge, and cuts off
// a tie that leaves it well clear of any dot.
fn Part.view(self) -> Window {
  spill = Vec2 { x: @pen.scale / 2.0, y: @pen.scale / 2.0 }
  Window { low: @area().low - spill, high: @area().high + spill }
}

fn Part.ties(self, routes: [Route], bounds: [Window]) -> Html {
  view = @view()
  var paths: Html = ""
  for at, route in routes {
    if not view.meets(bounds[at]) { continue }
    for shown in route.within(view) { paths.add(chart.tie_path(shown)) }
  }

  chart.tie_group("ties-{@page.number}", paths, @pen)
}

fn Part.dots(self) -> Html {
  (first, last) = (@page.first, @page.last)
  grid = Grid { columns: last.column - first.column + 1, rows: last.row - first.row + 1 }
  dots = grid.dots().map(dot => first.step(dot.column, dot.row))
  chart.dot_group("dots-{@page.number}", dots, @pen)
}

// The chart's shading and rules, and the numbers of the columns and rows.
fn Part.guides(self, plan: Plan) -> Html {
  (first, last) = (@page.first, @page.last)
  columns = ruled(first.column, last.column, @pen.repeat.columns, plan.across)
  rows = ruled(first.row, last.row, @pen.repeat.rows, plan.down)
  number_width = (F64("{last.column}".size) + 0.75) * digit_width
  drawn = Guides {
    area: @area(),
    number_gap,
    columns: axis(first.column, last.column, columns, @pen.pitch.across.unrounded, number_width),
    rows: axis(first.row, last.row, rows, @pen.pitch.down.unrounded, line_height),
    scale: @pen.scale,
    type_size: small_type,
  }

  "{@shading()}{drawn.svg("-{@page.number}")}"
}

// The page's share of the first repeat.
fn Part.shading(self) -> Html {
  area = @area()
  size = area.high.min(@pen.pitch.written_place(Dot {
    column: @pen.repeat.columns,
    row: @pen.repeat.rows,
  })) - area.low

  if size.x <= 0.0 or size.y <= 0.0 { return "" }
  "<rect id='repeat-{@page.number}' x='{mm(area.low.x)}' y='{mm(area.low.y)}' width='{mm(size.x)}' height='{mm(size.y)}' fill='{shade_color}'/>\n"
}

// The lines of dots, from first to last, on which a planned repeat begins or ends.
fn ruled(first: Int, last: Int, side: RepeatSide, repeats: Int) -> List<Int> {
  var lines = List<Int>()
  for repeat in first.ceil_div(side)..=min(last / side, repeats) { lines.push(repeat * side) }
  lines
}

// Rules these lines, and numbers those that can be `room` apart. The first and the last line always
// have a number, so on a very narrow page those two move outward.
fn axis(first: Int, last: Int, lines: [Int], spacing: F64, room: F64) -> Axis {
  (start, end) = (F64(first) * spacing, F64(last) * spacing)
  outward = max(room - (end - start), 0.0) / 2.0
  rules = lines.map(line => F64(line) * spacing)
  var numbers: List<Number> = [Number { line: first, place: start - outward }], previous = start
  for at, place in rules {
    if place - previous >= room and end - place >= room {
      numbers.push(Number { line: lines[at], place })
      previous = place
    }
  }

  numbers.push(Number { line: last, place: end + outward })
  Axis { rules, numbers }
}

// A page's edges, each with the way to its neighbor, and how its label is aligned and pointed.
table Edge | across: Int | down: Int | anchor: Str | before: Str | after: Str {
  left     | -1          | 0         | "start"     | "← "        | ""
  right    | 1           | 0         | "end"       | ""          | " →"
  top      | 0           | -1        | "middle"    | "↑ "        | ""
  bottom   | 0           | 1         | "middle"    | "↓ "        | ""
}

// A dashed line along each shared line of dots, with the number of the page that joins there.
fn Part.joins(self, division: Division) -> Html {
  var marks = List<Html>()
  for edge in Edge.all {
    neighbor = division.number_at(@page.row + edge.down, @page.column + edge.across) else continue
    marks.push(@join(edge, neighbor))
  }

  "<g id='joins-{@page.number}' font-size='{mm(small_type)}' fill='{join_color}'>\n{marks}</g>\n"
}

fn Part.join(self, edge: Edge, neighbor: Int) -> Html {
  (area, view, label) = (@area(), @view(), @label_place(edge))
  shared = if edge is :left | :top { area.low } else { area.high }

  // Each line runs on as far as its label.
  line = if edge is :left | :right {
    "M{mm(shared.x)} {mm(view.low.y)}V{mm(label.y)}"
  } else {
    "M{mm(view.low.x)} {mm(shared.y)}H{mm(max(view.high.x, label.x + half_label))}"
  }

  thickness = max(@pen.scale / joins_per_scale, thinnest_join)
  """
    <path d='{line}' stroke='{join_color}' stroke-width='{mm(thickness)}' stroke-dasharray='2 1'/>
    <text x='{mm(label.x)}' y='{mm(label.y)}' text-anchor='{edge.anchor}'>{edge.before}joins page {neighbor}{edge.after}</text>

    """
}

// The top edge's label is above the column numbers, and the others are below the dots.
fn Part.label_place(self, edge: Edge) -> Vec2<F64> {
  Window { low, high } = @area()
  middle = max((low.x + high.x) / 2.0, low.x + least_middle)
  x = match edge {
    :left => low.x + label_inset
    :right => high.x - label_inset
    :top | :bottom => middle
  }

  y = if edge is :top { low.y - number_gap - line_height } else { high.y + number_gap + small_type }
  Vec2 { x, y }
}
