// Draws the dots to mark on the flat cloth, and the ties to sew between them.
import markup
import ./draft { Draft }
import ./length { Unit }
import ./pattern { Dot }
import ./pen { Pen }
import ./plan { Plan }
import ./report
import ./route { Route }
import ./routing
import ./sheet { Sheet, mm }

const thread = "#b0306a"
pub const shade_color = "#fdeec9"
pub const rule_color = "#c5d3dc"
pub const number_color = "#66757f"

pub fn chart(draft: Draft, unit: Unit) -> Text {
  plan = draft.plan
  pen = draft.chart_pen
  (width, height) = plan.flat_size()
  var warnings = List<Text>()
  if report.warning(plan, unit) is some(words) { warnings.push(words) }
  if draft.is_crowded { warnings.push(routing.warning) }

  page = Sheet {
    title: "Dots to mark",
    captions: [
      "{report.repeats(plan)}: {report.grid(plan, unit)}, over {report.cloth(plan, unit)}",
      "Draw each group of joined dots into one knot. The shaded block is one repeat.",
    ],
    warnings,
    unit,
    width: F64(width),
    height: F64(height),
    spill: pen.scale / 2.0,
  }

  dots = dot_group("dots", plan.grid.dots(), pen)
  page.svg(Html.join([guides(plan, page), ties(plan, pen), dots]))
}

// Shades the first repeat, rules off the rest, and numbers their columns and rows.
fn guides(plan: Plan, page: Sheet) -> Html {
  pattern = plan.layout.pattern
  corner =
    pattern.pitch.written_place(Dot { column: pattern.repeat.columns, row: pattern.repeat.rows })
  (width, height) = (corner.x, corner.y)
  size = 0.75 * page.type_size()
  gap = -page.spill - size / 2.0
  var lines = "", numbers = List<Html>()
  for repeat in 0..=plan.across {
    x = mm(F64(repeat) * width)
    lines.add("M{x} 0V{mm(page.height)}")
    if repeat % numbering_step(width, 3.5 * size) == 0 {
      numbers.push(
        "<text x='{x}' y='{mm(gap)}' text-anchor='middle'>{repeat * pattern.repeat.columns}</text>\n"
      )
    }
  }

  for repeat in 0..=plan.down {
    y = F64(repeat) * height
    lines.add("M0 {mm(y)}H{mm(page.width)}")
    if repeat % numbering_step(height, 2.0 * size) == 0 {
      numbers.push(
        "<text x='{mm(gap)}' y='{mm(y + size / 3.0)}' text-anchor='end'>{repeat * pattern.repeat.rows}</text>\n"
      )
    }
  }

  """
    <rect id='repeat' width="{mm(width)}" height="{mm(height)}" fill="{shade_color}"/>
    <path id='rules' d="{lines}" stroke="{rule_color}" stroke-width="{mm(pattern.closest_spacing() / 50.0)}"/>
    <g id='numbers' font-size="{mm(size)}" fill="{number_color}">
    {numbers}</g>

    """
}

// Returns how many repeats apart the numbers have to be, for each to have this much room.
fn numbering_step(repeat_length: F64, room: F64) -> Int {
  (room / repeat_length).ceil().to_int() else panic("a repeat has a length")
}

fn ties(plan: Plan, pen: Pen) -> Html {
  var paths: Html = ""
  for knot in plan.knots() {
    for tie in knot.ties { paths.add(tie_path(pen.route(tie))) }
  }

  tie_group("ties", paths, pen)
}

pub fn tie_path(route: Route) -> Html { "<path d='{route.path()}'/>\n" }

pub fn tie_group(id: Str, paths: Html, pen: Pen) -> Html {
  "<g id='{id}' fill='none' stroke='{thread}' stroke-width='{mm(pen.line_width())}'>\n{paths}</g>\n"
}

pub fn dot_group(id: Str, dots: [Dot], pen: Pen) -> Html {
  radius = mm(pen.dot_radius())
  var circles: Html = ""
  for dot in dots {
    place = pen.pitch.written_place(dot)
    circles.add("<circle cx='{mm(place.x)}' cy='{mm(place.y)}' r='{radius}'/>\n")
  }

  "<g id='{id}'>\n{circles}</g>\n"
}
