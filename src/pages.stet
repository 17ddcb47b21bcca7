// Draws the chart on pages of ordinary paper, as one HTML file. Lengths are in micrometers. A page
// draws its part in the whole chart's coordinates, which it only shifts, so the parts line up.
import markup
import vectors { Vec2 }
import ./chart
import ./paper { Division, Page, Paper, Way }
import ./pattern { Dot, Pattern, RepeatSide }
import ./plan { Plan }
import ./route { Route, Window, route_of }
import ./sheet { ink, mm, pair }
import ./stretch { Grid }

// Where a page's first dot is on the paper.
const first_dot = Vec2 { x: 24_000.0, y: 36_000.0 }

// Dots and ties are drawn as on the chart up to this spacing. Larger ones would spill into the
// text.
const max_scale = 10_000.0

// The type for numbers, and the room that a digit and a line of it take in a wide font.
const small_type = 2_600.0
const digit_width = 0.65 * small_type
const line_height = 1.3 * small_type

// How far the numbers are from the dots, which clears the largest spill.
const number_gap = 5_600.0

pub fn pages(plan: Plan, division: Division) -> Text {
  pattern = plan.layout.pattern
  scale = min(pattern.closest_spacing(), max_scale)
  routes = plan.knots().flat_map(knot => knot.ties.map(tie => route_of(pattern, tie, scale)))
  bounds = routes.map(route => route.bounds())
  (width, height) = division.paper.size(division.way)
  size = Vec2 { x: F64(width), y: F64(height) }
  var sheets: Html = ""
  for page in division.pages() {
    part = Part { pattern, page, scale }
    sheets.add("""
      <svg xmlns="http://www.w3.org/2000/svg" width="{mm(size.x)}mm" height="{mm(size.y)}mm" viewBox="0 0 {pair(size)}" font-family="sans-serif" fill="{ink}">
      <g transform="translate({pair(first_dot - part.area().low)})" stroke-linecap="round" stroke-linejoin="round">
      {part.guides(plan)}{part.ties(routes, bounds)}{part.dots()}</g>
      </svg>

      """)
  }

  file: Html = """
    <!doctype html>
    <html lang="en">
    <meta charset="utf-8">
    <title>Dots to mark</title>
    {page_rule(division.paper, division.way)}
    <style>
    body \{ margin: 0 }
    svg \{ display: block; break-inside: avoid }
    svg + svg \{ break-before: page }
    @media screen \{ body \{ background: #ccc } svg \{ margin: 5mm auto; background: #fff } }
    </style>
    <body>
    {sheets}</body>
    </html>

    """
  file.into_text()
}

// Tells a browser which paper to print on. These are written out since a style can't take a value.
table page_rule(paper: Paper, way: Way) -> Html {
  :a4     | :upright  => "<style>@page \{ size: 210mm 297mm; margin: 0 }</style>"
  :a4     | :sideways => "<style>@page \{ size: 297mm 210mm; margin: 0 }</style>"
  :a3     | :upright  => "<style>@page \{ size: 297mm 420mm; margin: 0 }</style>"
  :a3     | :sideways => "<style>@page \{ size: 420mm 297mm; margin: 0 }</style>"
  :letter | :upright  => "<style>@page \{ size: 215.9mm 279.4mm; margin: 0 }</style>"
  :letter | :sideways => "<style>@page \{ size: 279.4mm 215.9mm; margin: 0 }</style>"
}

// A page's part of the chart.
data Part { pattern: read Pattern, page: Page, scale: F64 }

// From the page's first dot to its last.
fn Part.area(self) -> Window {
  Window { low: @pattern.flat(@page.first), high: @pattern.flat(@page.last) }
}

// The area and half the scale around it. That holds the bend of a tie along its edge, and cuts off
// a tie that leaves it well clear of any dot.
fn Part.view(self) -> Window {
  spill = Vec2 { x: @scale / 2.0, y: @scale / 2.0 }
  Window { low: @area().low - spill, high: @area().high + spill }
}

fn Part.ties(self, routes: [Route], bounds: [Window]) -> Html {
  view = @view()
  var paths: Html = ""
  for at, route in routes {
    if not view.meets(bounds[at]) { continue }
    for shown in route.within(view) { paths.add(chart.tie_path(shown)) }
  }

  chart.tie_group("ties-{@page.number}", paths, @scale)
}

fn Part.dots(self) -> Html {
  (first, last) = (@page.first, @page.last)
  grid = Grid { columns: last.column - first.column + 1, rows: last.row - first.row + 1 }
  dots = grid.dots().map(dot => first.step(dot.column, dot.row))
  chart.dot_group("dots-{@page.number}", @pattern, dots, @scale)
}

// The chart's shading and rules, and the numbers of the columns and rows.
fn Part.guides(self, plan: Plan) -> Html {
  (first, last, area) = (@page.first, @page.last, @area())
  columns = ruled(first.column, last.column, @pattern.repeat.columns, plan.across)
  rows = ruled(first.row, last.row, @pattern.repeat.rows, plan.down)
  (across, down) = (F64(@pattern.column_spacing), F64(@pattern.row_spacing))
  var lines = "", numbers = List<Html>()
  for column in columns {
    lines.add("M{mm(F64(column) * across)} {mm(area.low.y)}V{mm(area.high.y)}")
  }

  for row in rows {
    lines.add("M{mm(area.low.x)} {mm(F64(row) * down)}H{mm(area.high.x)}")
  }

  number_width = (F64("{last.column}".size) + 0.75) * digit_width
  for (column, x) in numbered(first.column, last.column, columns, across, number_width) {
    numbers.push(
      "<text x='{mm(x)}' y='{mm(area.low.y - number_gap)}' text-anchor='middle'>{column}</text>\n"
    )
  }

  for (row, y) in numbered(first.row, last.row, rows, down, line_height) {
    numbers.push(
      "<text x='{mm(area.low.x - number_gap)}' y='{mm(y + small_type / 3.0)}' text-anchor='end'>{row}</text>\n"
    )
  }

  """
    {@shading()}<path id='rules-{@page.number}' d="{lines}" stroke="{chart.rule_color}" stroke-width="{mm(@scale / 50.0)}"/>
    <g id='numbers-{@page.number}' font-size="{mm(small_type)}" fill="{chart.number_color}">
    {numbers}</g>

    """
}

// The page's share of the first repeat.
fn Part.shading(self) -> Html {
  area = @area()
  size = area.high.min(@pattern.flat_size()) - area.low
  if size.x <= 0.0 or size.y <= 0.0 { return "" }
  "<rect id='repeat-{@page.number}' x='{mm(area.low.x)}' y='{mm(area.low.y)}' width='{mm(size.x)}' height='{mm(size.y)}' fill='{chart.shade_color}'/>\n"
}

// The lines of dots, from first to last, on which a planned repeat begins or ends.
fn ruled(first: Int, last: Int, side: RepeatSide, repeats: Int) -> List<Int> {
  var lines = List<Int>()
  for repeat in first.ceil_div(side)..=min(last / side, repeats) { lines.push(repeat * side) }
  lines
}

// The lines to number, and where each number goes, so that they're all `room` apart. The first and
// the last always have one, so on a very narrow page those two move outward.
fn numbered(first: Int, last: Int, rules: [Int], spacing: F64, room: F64) -> List<(Int, F64)> {
  (start, end) = (F64(first) * spacing, F64(last) * spacing)
  outward = max(room - (end - start), 0.0) / 2.0
  var numbers: List<(Int, F64)> = [(first, start - outward)], previous = start
  for line in rules {
    place = F64(line) * spacing
    if place - previous >= room and end - place >= room {
      numbers.push((line, place))
      previous = place
    }
  }

  numbers + [(last, end + outward)]
}
