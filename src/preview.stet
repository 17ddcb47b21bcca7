// Draws the gathered cloth: its knots, the folds that run between them, and any stretched cloth.
import markup
import vectors { Vec2 }
import ./grid { Grid }
import ./layout { Spot }
import ./length { Unit }
import ./pattern { Dot, Tie }
import ./plan { Knot, Plan }
import ./report
import ./sheet { Sheet, alarm, ink, mm, pair }
import ./stretch

const hollow = "#2b6672"

// A fold is shaded by strokes from its foot to its crest. Each has a width, as a part of the
// drawing's scale, and a color.
const fold_shades = [
  (0.70, "#316e7a"),
  (0.59, "#387883"),
  (0.49, "#468892"),
  (0.40, "#589aa2"),
  (0.31, "#6fadb3"),
  (0.23, "#8ac1c4"),
  (0.15, "#a8d4d4"),
  (0.07, "#cbe8e4"),
]

// With their opposites, these lead to the eight dots around a dot.
const steps = [(1, 0), (0, 1), (1, 1), (1, -1)]

pub fn preview(plan: Plan, unit: Unit) -> Text {
  scale = drawing_scale(plan)
  knots = plan.knots()
  var low = 0.0, high = Vec2 { x: F64(plan.finished_size().0), y: F64(plan.finished_size().1) }
  for dot in plan.grid.dots() {
    place = at(plan, dot)
    (low, high) = (min(low, min(place.x, place.y)), high.max(place))
  }

  sheet = Sheet {
    title: "Gathered pattern",
    captions: [
      "Finished {report.finished(plan, unit)} (dashed)",
      "{report.repeats(plan)}, which shrink {report.shrinkage(plan)}",
    ],
    warnings: report.warnings(plan, unit),
    unit,
    width: high.x,
    height: high.y,
    spill: scale / 2.0 - low,
  }

  layers = [
    repeats_under_cloth(plan),
    cloth(plan, scale),
    folds(plan, knots, scale),
    stretches(plan, scale),
    beads(plan, knots, scale),
    panel_outline(plan, sheet),
  ]

  sheet.svg(Html.join(layers))
}

fn vector(spot: Spot) -> Vec2<F64> { Vec2 { x: F64(spot.x), y: F64(spot.y) } }
fn at(plan: Plan, dot: Dot) -> Vec2<F64> { vector(plan.layout.position(dot)) }

// Sets the size of all that's drawn. It's the dots' spacing, or less if they're gathered by more
// than half, so that folds don't crowd each other out.
fn drawing_scale(plan: Plan) -> F64 {
  (across, down) = plan.layout.shrinkage()
  plan.layout.pattern.closest_spacing() * min(1.0, 2.0 * (1.0 - max(across, down)))
}

// Lines of dots that the last knots need may fold back, and the cloth's outline then leaves out
// some of the repeats. So if there are such lines, the repeats are filled first.
fn repeats_under_cloth(plan: Plan) -> Html {
  repeat = plan.layout.pattern.repeat
  repeats = Grid { columns: plan.across * repeat.columns + 1, rows: plan.down * repeat.rows + 1 }
  if repeats == plan.grid { return "" }
  "<path id='repeats' d=\"{outline(plan, repeats)}\" fill=\"{hollow}\"/>\n"
}

// The cloth's outline, and its grain: the lines that the columns and rows of dots now follow.
fn cloth(plan: Plan, scale: F64) -> Html {
  (columns, rows) = (plan.grid.columns, plan.grid.rows)
  down_column = List.filled_by(columns, column => List.filled_by(rows, row => Dot { column, row }))
  along_row = List.filled_by(rows, row => List.filled_by(columns, column => Dot { column, row }))
  grain = (down_column + along_row).map(dots => line_through(plan, dots)).join("\n")
  """
    <path id='edge' d="{outline(plan, plan.grid)}" fill="{hollow}" stroke="{hollow}" stroke-width="{mm(0.7 * scale)}"/>
    <path id='grain' d="{grain}" fill="none" stroke="#468892" stroke-width="{mm(scale / 40.0)}"/>

    """
}

// A closed line through the outermost dots of a grid.
fn outline(plan: Plan, grid: Grid) -> Text {
  Grid { columns, rows } = grid
  edge = List.filled_by(columns, column => Dot { column, row: 0 })
    + List.filled_by(rows, row => Dot { column: columns - 1, row })
    + List.filled_by(columns, column => Dot { column, row: rows - 1 }).reversed()
    + List.filled_by(rows, row => Dot { column: 0, row }).reversed()
  "{line_through(plan, edge)}Z"
}

fn line_through(plan: Plan, dots: [Dot]) -> Text {
  "M" + dots.map(dot => pair(at(plan, dot))).join("L")
}

// A tie closes the cloth on each side of it into a fold, which leaves the knot at right angles to
// the tie and runs to the next dots.
fn folds(plan: Plan, knots: [Knot], scale: F64) -> Html {
  pitch = plan.layout.pattern.pitch
  var drawn = Set<(Spot, Spot)>(), curves = ""
  for knot in knots {
    for tie in pinches(knot) {
      start = plan.layout.position(tie.from)
      along = pitch.rounded_gap(tie.from, tie.to)
      outward = along.perpendicular().normalize_or_zero()
      for dot in flanking_dots(tie).filter(dot => plan.grid.holds(dot)) {
        end = plan.layout.position(dot)
        if start == end or drawn.has((start, end)) or drawn.has((end, start)) { continue }
        _ = drawn.add((start, end))
        (from, to) = (vector(start), vector(end))
        handle = outward * (0.4 * (to - from).dot(outward))
        curves.add("M{pair(from)}C{pair(from + handle)} {pair(to - handle)} {pair(to)}\n")
      }
    }
  }

  var strokes: Html = ""
  for (width, color) in fold_shades {
    strokes.add("<use href='#folds' stroke='{color}' stroke-width='{mm(width * scale)}'/>\n")
  }

  "<defs><path id='folds' fill='none' d='{curves}'/></defs>\n{strokes}"
}

// A knot's ties, and those that it implies between dots that are side by side. A square of dots has
// the same folds whichever three of its sides are sewn.
fn pinches(knot: Knot) -> List<Tie> {
  dots = Set.of(knot.dots)
  sides = knot.dots.flat_map(from => [
    Tie { from, to: from.step(1, 0) },
    Tie { from, to: from.step(0, 1) },
  ])
  sides.filter(side => dots.has(side.to)) + knot.ties
}

// The dots that are next to one of a tie's ends, and are level with some part of the tie.
fn flanking_dots(tie: Tie) -> List<Dot> {
  (right, down) = (tie.to.column - tie.from.column, tie.to.row - tie.from.row)
  var dots = List<Dot>()
  for (column, row) in [(1, 0), (0, 1), (-1, 0), (0, -1)] {
    if column * right + row * down >= 0 {
      dots.append([tie.from.step(column, row), tie.to.step(-column, -row)])
    }
  }

  dots
}

// Marks the pair that the plan found, and each pair of neighboring dots that's stretched too.
fn stretches(plan: Plan, scale: F64) -> Html {
  found = plan.stretch else return ""
  var lines: Html = "<path d='{line_through(plan, [found.from, found.to])}'/>\n"
  for from in plan.grid.dots() {
    for (right, down) in steps {
      to = from.step(right, down)
      if plan.grid.holds(to) and stretch.stretches(plan.layout, from, to) {
        lines.add("<path d='{line_through(plan, [from, to])}'/>\n")
      }
    }
  }

  "<g id='stretched' stroke='{alarm}' stroke-width='{mm(scale / 12.0)}'>\n{lines}</g>\n"
}

fn beads(plan: Plan, knots: [Knot], scale: F64) -> Html {
  var circles: Html = ""
  for knot in knots {
    place = at(plan, knot.dots[0])
    circles.add("<circle cx='{mm(place.x)}' cy='{mm(place.y)}' r='{mm(scale / 8.0)}'/>\n")
  }

  "<g id='knots' fill='#ffd98a' stroke='#8a5a1c' stroke-width='{mm(scale / 35.0)}'>\n{circles}</g>\n"
}

// The panel, centered between the planned repeats' edges. It has two colors, to show on light and
// dark alike.
fn panel_outline(plan: Plan, sheet: Sheet) -> Html {
  (width, height) = plan.finished_size()
  repeat = plan.layout.pattern.repeat

  // Every repeat is drawn alike, so the right and bottom edges are the finished size from these.
  left_edge = middle(List.filled_by(repeat.rows, row => at(plan, Dot { column: 0, row }).x))
  top_edge = middle(List.filled_by(repeat.columns, column => at(plan, Dot { column, row: 0 }).y))
  left = left_edge + F64(width - plan.panel.width) / 2.0
  top = top_edge + F64(height - plan.panel.height) / 2.0
  rectangle =
    "M{mm(left)} {mm(top)}h{mm(F64(plan.panel.width))}v{mm(F64(plan.panel.height))}H{mm(left)}Z"
  dash = sheet.type_size() / 2.0
  """
    <g id='panel' fill="none" stroke-width="{mm(dash / 4.0)}" stroke-linecap="butt">
    <path d="{rectangle}" stroke="#fff"/>
    <path d="{rectangle}" stroke="{ink}" stroke-dasharray="{mm(dash)}"/>
    </g>

    """
}

// Halfway between the tips of an edge's scallops and their hollows.
fn middle(edge: [F64]) -> F64 {
  sorted = edge.sorted_by(place => place)
  (sorted[0] + sorted[sorted.size - 1]) / 2.0
}
