// The plan in words.
import ./advice { Advice }
import ./fit { Fit, Hundredths }
import ./length { Unit }
import ./paper { Division }
import ./plan { Plan }

pub fn report(plan: Plan, unit: Unit, fitted: Fit? = none) -> Text {
  layout = plan.layout
  pattern = layout.pattern
  knots = plan.knots()
  dot_count = plan.grid.columns * plan.grid.rows
  tied_count = knots.sum(knot => knot.dots.size)
  point_count = dot_count - tied_count + knots.size
  fits = if fitted is some(how) { fits_line(plan, how, unit) } else { "" }
  """
    Repeat     {unit.show_size(pattern.flat_width(), pattern.flat_height())} gathers to {unit.show_size(layout.width, layout.height)}
    Shrinkage  {shrinkage(plan)}
    Mark       {repeats(plan)}: {grid(plan, unit)}
    Cloth      {cloth(plan, unit)} from the first dot to the last, before seam allowances
    {fits}Sew        {knots.size.with_noun("knot", "knots")} of {tied_count.with_commas()} dots, which gathers {dot_count.with_commas()} dots into {point_count.with_commas()} points
    Finished   {finished(plan, unit)}
    Stretch    {stretch_warning(plan, unit) else "none"}

    """
}

fn fits_line(plan: Plan, fitted: Fit, unit: Unit) -> Text {
  spare = fitted.cloth - plan.flat_size().0
  changed = match fitted.choice {
    :as_asked => ""
    :lowered(hundredths) => " at fullness {fullness(hundredths)}"
    :patterns_own => " at the pattern's own fullness"
  }

  "Fits       a width of {unit.show(fitted.cloth)}{changed}, with {unit.show(spare)} to spare\n"
}

pub fn print_line(division: Division) -> Text {
  "Print      {division.page_count().with_noun("page", "pages")} of {division.paper}, {division.way.name}, {division.across.pages()} across and {division.down.pages()} down\n"
}

pub fn repeats(plan: Plan) -> Text { "{plan.across} x {plan.down} repeats" }

pub fn grid(plan: Plan, unit: Unit) -> Text {
  pattern = plan.layout.pattern
  "{plan.grid.columns} x {plan.grid.rows} dots, {unit.show_size(pattern.pitch.across.rounded, pattern.pitch.down.rounded)} apart"
}

pub fn cloth(plan: Plan, unit: Unit) -> Text {
  (width, height) = plan.flat_size()
  unit.show_size(width, height)
}

pub fn finished(plan: Plan, unit: Unit) -> Text {
  (width, height) = plan.finished_size()
  "about {unit.show_size(width, height)}, for a panel of {unit.show_size(plan.panel.width, plan.panel.height)}"
}

pub fn shrinkage(plan: Plan) -> Text {
  (across, down) = plan.layout.shrinkage()
  "{percent(across)} in width, {percent(down)} in height"
}

// What a picture says in red.
pub data Warning { about: Trouble, words: Text }

pub type Trouble = stretch | crowding

// Only a picture that shows the ties can be crowded.
pub fn warnings(plan: Plan, unit: Unit, is_crowded: Bool = false) -> List<Warning> {
  var all = List<Warning>()
  if stretch_warning(plan, unit) is some(words) { all.push(Warning { about: :stretch, words }) }
  if is_crowded {
    all.push(Warning { about: :crowding, words: "TIES TOO CROWDED to tell every knot apart" })
  }

  all
}

// Returns none if the preview doesn't stretch the cloth.
fn stretch_warning(plan: Plan, unit: Unit) -> Text? {
  claim (result is none) == (plan.stretch is none)

  found = try plan.stretch
  excess = found.strain(plan.layout) - 1.0
  between = found.cloth(plan.layout).round().to_int() else panic("the grid is finite")
  "WOULD STRETCH the {unit.show(between)} of cloth between dots {found.from} and {found.to} by {percent(excess, places: 2)}"
}

pub fn advice_line(advice: Advice) -> Text {
  ending = match advice {
    :try_fullness(hundredths) => "so try --fullness {fullness(hundredths)}, or leave it out"
    :cloth_too_narrow => "and the cloth is too narrow for a plan that wouldn't"
    :no_usual_width => "since the ties gather a repeat to nothing"
  }

  "this preview would stretch the cloth, {ending}"
}

pub fn fullness(hundredths: Hundredths) -> Text {
  "{hundredths / 100}.{(hundredths % 100).zero_pad(2)}".without_trailing_zeros()
}

fn percent(fraction: F64, places: Int = 1) -> Text {
  "{(fraction * 100.0).to_fixed(places).without_trailing_zeros()}%"
}
