// Draws the dots to mark on the flat cloth, and the ties to sew between them.
import markup
import vectors { Vec2 }
import ./length { Unit }
import ./pattern { Dot, Tie }
import ./plan { Plan }
import ./report
import ./sheet { Sheet, mm, pair }

const thread = "#b0306a"

// Up to this many columns and rows, a straight line or a plain bow clears the dots that it passes.
const max_short_tie = 4

pub fn chart(plan: Plan, unit: Unit) -> Text {
  (width, height) = plan.flat_size()
  page = Sheet {
    title: "Dots to mark",
    captions: [
      "{report.repeats(plan)}: {report.grid(plan, unit)}, over {report.cloth(plan, unit)}",
      "Draw each group of joined dots into one knot. The shaded block is one repeat.",
    ],
    warning: report.warning(plan, unit),
    unit,
    width: F64(width),
    height: F64(height),
    spill: plan.layout.pattern.closest_spacing() / 2.0,
  }

  page.svg(Html.join([guides(plan, page), ties(plan), dots(plan)]))
}

fn at(plan: Plan, dot: Dot) -> Vec2<F64> {
  spot = plan.layout.flat_position(dot)
  Vec2 { x: F64(spot.x), y: F64(spot.y) }
}

// Shades the first repeat, rules off the rest, and numbers their columns and rows.
fn guides(plan: Plan, page: Sheet) -> Html {
  pattern = plan.layout.pattern
  (width, height) = (F64(pattern.flat_width()), F64(pattern.flat_height()))
  size = 0.75 * page.type_size()
  gap = -page.spill - size / 2.0
  var lines = "", numbers = List<Html>()
  for repeat in 0..=plan.across {
    x = mm(F64(repeat) * width)
    lines.add("M{x} 0V{mm(page.height)}")
    if repeat % numbering_step(width, 3.5 * size) == 0 {
      numbers.push(
        "<text x='{x}' y='{mm(gap)}' text-anchor='middle'>{repeat * pattern.repeat.columns}</text>\n"
      )
    }
  }

  for repeat in 0..=plan.down {
    y = F64(repeat) * height
    lines.add("M0 {mm(y)}H{mm(page.width)}")
    if repeat % numbering_step(height, 2.0 * size) == 0 {
      numbers.push(
        "<text x='{mm(gap)}' y='{mm(y + size / 3.0)}' text-anchor='end'>{repeat * pattern.repeat.rows}</text>\n"
      )
    }
  }

  """
    <rect id='repeat' width="{mm(width)}" height="{mm(height)}" fill="#fdeec9"/>
    <path id='rules' d="{lines}" stroke="#c5d3dc" stroke-width="{mm(pattern.closest_spacing() / 50.0)}"/>
    <g id='numbers' font-size="{mm(size)}" fill="#66757f">
    {numbers}</g>

    """
}

// Returns how many repeats apart the numbers have to be, for each to have this much room.
fn numbering_step(repeat_length: F64, room: F64) -> Int {
  (room / repeat_length).ceil().to_int() else panic("a repeat has a length")
}

fn ties(plan: Plan) -> Html {
  var paths: Html = ""
  for knot in plan.knots() {
    for tie in knot.ties { paths.add("<path d='{tie_path(plan, tie)}'/>\n") }
  }

  thickness = mm(plan.layout.pattern.closest_spacing() / 12.0)
  "<g id='ties' fill='none' stroke='{thread}' stroke-width='{thickness}'>\n{paths}</g>\n"
}

// A tie keeps clear of the dots that it passes, so that they don't look tied.
fn tie_path(plan: Plan, tie: Tie) -> Text {
  (start, end) = (at(plan, tie.from), at(plan, tie.to))
  (columns, rows) = ((tie.to.column - tie.from.column).abs(), (tie.to.row - tie.from.row).abs())
  (span, steps) = (max(columns, rows), columns.gcd(rows))
  aside = (start - end).perpendicular().normalize_or_zero() * plan.layout.pattern.closest_spacing()
  middle = (start + end) / 2.0
  if span <= max_short_tie {
    if steps == 1 { return line_through([start, end]) }
    return "M{pair(start)}Q{pair(middle + aside * 0.6)} {pair(end)}"
  }

  if steps < span {
    return line_through(
      [start] + weave(end - start, columns, rows).map(turn => start + turn) + [end]
    )
  }

  // It runs along a row, a column or a diagonal, and has to be clear by the first dot that it
  // skips.
  step = (end - start) / F64(steps)
  line_through([
    start,
    start + step + aside * 0.25,
    middle + aside * 0.45,
    end - step + aside * 0.25,
    end,
  ])
}

// Where a long, slanted tie turns, from its start. If it's wider than it's tall, it keeps to the
// lane between two rows of dots, and crosses into the next lane midway between two columns.
fn weave(whole: Vec2<F64>, columns: Int, rows: Int) -> List<Vec2<F64>> {
  (span, lanes) = (max(columns, rows), min(columns, rows))
  var turns = List<(Int, F64)>()
  for lane in 0..lanes {
    (first, last) = (lane * span / lanes + 1, min((lane + 1) * span / lanes, span - 1))
    if first == last {
      turns.push((first, F64(lane) + 0.5))
    } else {
      turns.append([(first, F64(lane) + 0.3), (last, F64(lane) + 0.7)])
    }
  }

  turns.map(((line, lane)) => {
    (along, across) = (F64(line) / F64(span), lane / F64(lanes))
    whole * if columns > rows { Vec2 { x: along, y: across } } else { Vec2 { x: across, y: along } }
  })
}

fn line_through(places: [Vec2<F64>]) -> Text { "M" + places.map(place => pair(place)).join("L") }

fn dots(plan: Plan) -> Html {
  radius = mm(plan.layout.pattern.closest_spacing() / 11.0)
  var circles: Html = ""
  for dot in plan.grid.dots() {
    place = at(plan, dot)
    circles.add("<circle cx='{mm(place.x)}' cy='{mm(place.y)}' r='{radius}'/>\n")
  }

  "<g id='dots'>\n{circles}</g>\n"
}
