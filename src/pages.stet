// Draws the chart on pages of ordinary paper, as one HTML file. Lengths are in micrometers. A page
// draws its part in the whole chart's coordinates, which it only shifts, so the parts line up.
import markup
import vectors { Vec2 }
import ./chart
import ./paper { Division, Page, Paper, Way }
import ./pattern { Dot, Pattern }
import ./plan { Plan }
import ./route { Route, Window, route_of }
import ./sheet { ink, mm, pair }
import ./stretch { Grid }

// Where a page's first dot is on the paper.
const first_dot = Vec2 { x: 24_000.0, y: 36_000.0 }

// Dots and ties are drawn as on the chart up to this spacing. Larger ones would spill into the
// text.
const max_scale = 10_000.0

pub fn pages(plan: Plan, division: Division) -> Text {
  pattern = plan.layout.pattern
  scale = min(pattern.closest_spacing(), max_scale)
  routes = plan.knots().flat_map(knot => knot.ties.map(tie => route_of(pattern, tie, scale)))
  bounds = routes.map(route => route.bounds())
  (width, height) = division.paper.size(division.way)
  size = Vec2 { x: F64(width), y: F64(height) }
  var sheets: Html = ""
  for page in division.pages() {
    part = Part { pattern, page, scale }
    sheets.add("""
      <svg xmlns="http://www.w3.org/2000/svg" width="{mm(size.x)}mm" height="{mm(size.y)}mm" viewBox="0 0 {pair(size)}" font-family="sans-serif" fill="{ink}">
      <g transform="translate({pair(first_dot - part.area().low)})" stroke-linecap="round" stroke-linejoin="round">
      {part.ties(routes, bounds)}{part.dots()}</g>
      </svg>

      """)
  }

  file: Html = """
    <!doctype html>
    <html lang="en">
    <meta charset="utf-8">
    <title>Dots to mark</title>
    {page_rule(division.paper, division.way)}
    <style>
    body \{ margin: 0 }
    svg \{ display: block; break-inside: avoid }
    svg + svg \{ break-before: page }
    @media screen \{ body \{ background: #ccc } svg \{ margin: 5mm auto; background: #fff } }
    </style>
    <body>
    {sheets}</body>
    </html>

    """
  file.into_text()
}

// Tells a browser which paper to print on. These are written out since a style can't take a value.
table page_rule(paper: Paper, way: Way) -> Html {
  :a4     | :upright  => "<style>@page \{ size: 210mm 297mm; margin: 0 }</style>"
  :a4     | :sideways => "<style>@page \{ size: 297mm 210mm; margin: 0 }</style>"
  :a3     | :upright  => "<style>@page \{ size: 297mm 420mm; margin: 0 }</style>"
  :a3     | :sideways => "<style>@page \{ size: 420mm 297mm; margin: 0 }</style>"
  :letter | :upright  => "<style>@page \{ size: 215.9mm 279.4mm; margin: 0 }</style>"
  :letter | :sideways => "<style>@page \{ size: 279.4mm 215.9mm; margin: 0 }</style>"
}

// A page's part of the chart.
data Part { pattern: read Pattern, page: Page, scale: F64 }

// From the page's first dot to its last.
fn Part.area(self) -> Window {
  Window { low: @pattern.flat(@page.first), high: @pattern.flat(@page.last) }
}

// The area and half the scale around it. That holds the bend of a tie along its edge, and cuts off
// a tie that leaves it well clear of any dot.
fn Part.view(self) -> Window {
  spill = Vec2 { x: @scale / 2.0, y: @scale / 2.0 }
  Window { low: @area().low - spill, high: @area().high + spill }
}

fn Part.ties(self, routes: [Route], bounds: [Window]) -> Html {
  view = @view()
  var paths: Html = ""
  for at, route in routes {
    if not view.meets(bounds[at]) { continue }
    for shown in route.within(view) { paths.add(chart.tie_path(shown)) }
  }

  chart.tie_group("ties-{@page.number}", paths, @scale)
}

fn Part.dots(self) -> Html {
  (first, last) = (@page.first, @page.last)
  grid = Grid { columns: last.column - first.column + 1, rows: last.row - first.row + 1 }
  dots = grid.dots().map(dot => first.step(dot.column, dot.row))
  chart.dot_group("dots-{@page.number}", @pattern, dots, @scale)
}
