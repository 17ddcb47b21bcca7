// Chooses the routes of a plan's ties together, so that those of different knots can be told apart.
import ./crowd { Crowd, Owner }
import ./pattern { Pitch, Tie }
import ./plan { Plan }
import ./route { Route, route_of }

// A page's dots and ties are drawn as on the chart up to this spacing. Larger ones would spill into
// its text.
const max_page_scale = 10_000.0

pub const warning = "TIES TOO CROWDED to tell every knot apart"

// If the ties are too crowded on the chart or on the pages, both say so.
pub data Routing { chart: Routes, pages: Routes, is_crowded: Bool }

// The routes for a picture whose dots and lines are sized for this scale.
pub type Routes { pub readonly pitch: Pitch, pub readonly scale: F64, is_crowded: Bool }

pub fn Routing.new(plan: Plan) -> Routing {
  scale = plan.layout.pattern.closest_spacing()
  chart = Routes(plan, scale)
  pages = if scale <= max_page_scale { chart } else { Routes(plan, max_page_scale) }
  Routing { chart, pages, is_crowded: chart.is_crowded or pages.is_crowded }
}

fn Routes.new(plan: Plan, scale: F64) -> Routes {
  (repeat, pitch) = (plan.layout.pattern.repeat, plan.layout.pattern.pitch())
  var usual = Crowd(repeat, pitch, scale), ranges = List<(Size, Size)>()
  for (tie, owner) in first_ties(plan) {
    ranges.push(usual.add(route_of(pitch, tie, scale).corners(), owner))
  }

  Routes { pitch, scale, is_crowded: not ranges.all(((first, end)) => usual.is_clear(first, end)) }
}

// One copy of each tie.
fn first_ties(plan: Plan) -> List<(Tie, Owner)> {
  var ties = List<(Tie, Owner)>()
  for at, (knot, across, down) in plan.repeated_knots() {
    ties.append(knot.ties.map(tie => (tie, Owner { knot: at, across, down })))
  }

  ties
}

pub fn Routes.of(self, tie: Tie) -> Route { route_of(@pitch, tie, @scale) }
