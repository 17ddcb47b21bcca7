// Draws the dots to mark on the flat cloth, and the ties to sew between them.
import markup
import ./length { Unit }
import ./pattern { Dot, Tie }
import ./plan { Plan }
import ./report
import ./sheet { Sheet, mm }

const thread = "#b0306a"

pub fn chart(plan: Plan, unit: Unit) -> Text {
  (width, height) = plan.flat_size()
  page = Sheet {
    title: "Dots to mark",
    captions: [
      "{report.repeats(plan)}: {report.grid(plan, unit)}, over {report.cloth(plan, unit)}",
      "Draw each group of joined dots into one knot. The shaded block is one repeat.",
    ],
    warning: report.warning(plan, unit),
    unit,
    width: F64(width),
    height: F64(height),
    spill: plan.layout.pattern.closest_spacing() / 2.0,
  }

  page.svg(Html.join([guides(plan, page), ties(plan), dots(plan)]))
}

fn at(plan: Plan, dot: Dot) -> (F64, F64) {
  spot = plan.layout.flat_position(dot)
  (F64(spot.x), F64(spot.y))
}

// Shades the first repeat, rules off the rest, and numbers their columns and rows.
fn guides(plan: Plan, page: Sheet) -> Html {
  pattern = plan.layout.pattern
  (width, height) = (F64(pattern.flat_width()), F64(pattern.flat_height()))
  size = 0.75 * page.type_size()
  gap = -page.spill - size / 2.0
  var lines = "", numbers = List<Html>()
  for repeat in 0..=plan.across {
    x = mm(F64(repeat) * width)
    lines.add("M{x} 0V{mm(page.height)}")
    if repeat % numbering_step(width, 3.5 * size) == 0 {
      numbers.push(
        "<text x='{x}' y='{mm(gap)}' text-anchor='middle'>{repeat * pattern.repeat.columns}</text>\n"
      )
    }
  }

  for repeat in 0..=plan.down {
    y = F64(repeat) * height
    lines.add("M0 {mm(y)}H{mm(page.width)}")
    if repeat % numbering_step(height, 2.0 * size) == 0 {
      numbers.push(
        "<text x='{mm(gap)}' y='{mm(y + size / 3.0)}' text-anchor='end'>{repeat * pattern.repeat.rows}</text>\n"
      )
    }
  }

  """
    <rect id='repeat' width="{mm(width)}" height="{mm(height)}" fill="#fdeec9"/>
    <path id='rules' d="{lines}" stroke="#c5d3dc" stroke-width="{mm(pattern.closest_spacing() / 50.0)}"/>
    <g id='numbers' font-size="{mm(size)}" fill="#66757f">
    {numbers}</g>

    """
}

// Returns how many repeats apart the numbers have to be, for each to have this much room.
fn numbering_step(repeat_length: F64, room: F64) -> Int {
  (room / repeat_length).ceil().to_int() else panic("a repeat has a length")
}

fn ties(plan: Plan) -> Html {
  var paths: Html = ""
  for knot in plan.knots() {
    for tie in knot.ties { paths.add("<path d='{tie_path(plan, tie)}'/>\n") }
  }

  thickness = mm(plan.layout.pattern.closest_spacing() / 12.0)
  "<g id='ties' fill='none' stroke='{thread}' stroke-width='{thickness}'>\n{paths}</g>\n"
}

// A tie that would run through other dots bows around them, so that they don't look tied.
fn tie_path(plan: Plan, tie: Tie) -> Text {
  ((x, y), (end_x, end_y)) = (at(plan, tie.from), at(plan, tie.to))
  (start, end) = ("{mm(x)} {mm(y)}", "{mm(end_x)} {mm(end_y)}")
  steps = (tie.to.column - tie.from.column).abs().gcd((tie.to.row - tie.from.row).abs())
  if steps == 1 { return "M{start}L{end}" }

  bow = 0.6 * plan.layout.pattern.closest_spacing() / (end_x - x).hypot(end_y - y)
  (bend_x, bend_y) = ((x + end_x) / 2.0 + (end_y - y) * bow, (y + end_y) / 2.0 - (end_x - x) * bow)
  "M{start}Q{mm(bend_x)} {mm(bend_y)} {end}"
}

fn dots(plan: Plan) -> Html {
  radius = mm(plan.layout.pattern.closest_spacing() / 11.0)
  var circles: Html = ""
  for dot in plan.grid.dots() {
    (x, y) = at(plan, dot)
    circles.add("<circle cx='{mm(x)}' cy='{mm(y)}' r='{radius}'/>\n")
  }

  "<g id='dots'>\n{circles}</g>\n"
}
