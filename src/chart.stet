// Draws the dots to mark on the flat cloth, and the ties to sew between them.
import markup
import vectors { Vec2 }
import ./draft { Draft }
import ./guides { Axis, Guides, Number, shade_color }
import ./length { Unit }
import ./pattern { Dot, RepeatSide }
import ./pen { Pen }
import ./plan { Plan }
import ./report
import ./route { Route, Window }
import ./sheet { Sheet, mm }

const thread = "#b0306a"

pub fn chart(draft: Draft, unit: Unit) -> Text {
  plan = draft.plan
  pen = draft.chart_pen
  (width, height) = plan.flat_size()
  sheet = Sheet {
    title: "Dots to mark",
    captions: [
      "{report.repeats(plan)}: {report.grid(plan, unit)}, over {report.cloth(plan, unit)}",
      "Draw each group of joined dots into one knot. The shaded block is one repeat.",
    ],
    warnings: report.warnings(plan, unit, draft.is_crowded),
    unit,
    width: F64(width),
    height: F64(height),
    spill: pen.scale / 2.0,
  }

  dots = dot_group("dots", plan.grid.dots(), pen)
  sheet.svg(Html.join([repeat_guides(plan, sheet, pen), ties(plan, pen), dots]))
}

// Shades the first repeat, rules off the rest, and numbers their columns and rows.
fn repeat_guides(plan: Plan, sheet: Sheet, pen: Pen) -> Html {
  repeat = pen.repeat
  block = pen.pitch.written_place(Dot { column: repeat.columns, row: repeat.rows })
  type_size = 0.75 * sheet.type_size()
  drawn = Guides {
    area: Window { low: Vec2.zero(), high: Vec2 { x: sheet.width, y: sheet.height } },
    number_gap: sheet.spill + type_size / 2.0,
    columns: axis(plan.across, repeat.columns, block.x, room: 3.5 * type_size),
    rows: axis(plan.down, repeat.rows, block.y, room: 2.0 * type_size),
    scale: pen.scale,
    type_size,
  }

  """
    <rect id='repeat' width="{mm(block.x)}" height="{mm(block.y)}" fill="{shade_color}"/>
    {drawn.svg("")}
    """
}

// Rules off this many repeats, and numbers them evenly, as often as leaves each number its room.
fn axis(repeats: Int, side: RepeatSide, repeat_length: F64, room: F64) -> Axis {
  step = (room / repeat_length).ceil().to_int() else panic("a repeat has a length")
  rules = List.filled_by(repeats + 1, at => F64(at) * repeat_length)
  numbers = List.filled_by(repeats / step + 1, at => Number {
    line: at * step * side,
    place: rules[at * step],
  })

  Axis { rules, numbers }
}

fn ties(plan: Plan, pen: Pen) -> Html {
  var paths: Html = ""
  for knot in plan.knots() {
    for tie in knot.ties { paths.add(tie_path(pen.route(tie))) }
  }

  tie_group("ties", paths, pen)
}

pub fn tie_path(route: Route) -> Html { "<path d='{route.path()}'/>\n" }

pub fn tie_group(id: Str, paths: Html, pen: Pen) -> Html {
  "<g id='{id}' fill='none' stroke='{thread}' stroke-width='{mm(pen.line_width())}'>\n{paths}</g>\n"
}

pub fn dot_group(id: Str, dots: [Dot], pen: Pen) -> Html {
  radius = mm(pen.dot_radius())
  var circles: Html = ""
  for dot in dots {
    place = pen.pitch.written_place(dot)
    circles.add("<circle cx='{mm(place.x)}' cy='{mm(place.y)}' r='{radius}'/>\n")
  }

  "<g id='{id}'>\n{circles}</g>\n"
}
