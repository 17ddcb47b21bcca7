// Chooses the routes of a plan's ties together, so that those of different knots can be told apart.
import vectors { Vec2 }
import ./crowd { Crowd, Owner }
import ./detour
import ./pattern { Pitch, Repeat, Tie }
import ./plan { Plan }
import ./route { Route, route_of }

// A page's dots and ties are drawn as on the chart up to this spacing. Larger ones would spill into
// its text.
const max_page_scale = 10_000.0

// How many times the ties that need a detour are drawn, in other orders and on alternate sides,
// before they're called too crowded.
const tries = 6

pub const warning = "TIES TOO CROWDED to tell every knot apart"

// If the ties are too crowded on the chart or on the pages, both say so.
pub data Routing { chart: Routes, pages: Routes, is_crowded: Bool }

// The routes for a picture whose dots and lines are sized for this scale.
pub type Routes {
  repeat: Repeat,
  pub readonly pitch: Pitch,
  pub readonly scale: F64,
  // Where each tie that leaves its usual route turns, from its start.
  detours: Map<Tie, List<Vec2<F64>>>,
  is_crowded: Bool,
}

pub fn Routing.new(plan: Plan) -> Routing {
  scale = plan.layout.pattern.closest_spacing()
  chart = Routes(plan, scale)
  pages = if scale <= max_page_scale { chart } else { Routes(plan, max_page_scale) }
  Routing { chart, pages, is_crowded: chart.is_crowded or pages.is_crowded }
}

fn Routes.new(plan: Plan, scale: F64) -> Routes {
  (repeat, pitch) = (plan.layout.pattern.repeat, plan.layout.pattern.pitch)
  ties = first_ties(plan)
  var copies = (1, 1)
  for (_, owner) in ties {
    copies = (max(copies.0, owner.across), max(copies.1, owner.down))
  }

  var all = Crowd(repeat, pitch, scale, copies), ranges = List<(Size, Size)>()
  for (tie, owner) in ties {
    ranges.push(all.add(route_of(pitch, tie, scale).corners(), owner))
  }

  // A tie that's clear of all the others on its usual route keeps it.
  var kept = Crowd(repeat, pitch, scale, copies), moving = List<(Tie, Owner)>()
  for at, (tie, owner) in ties {
    if all.is_clear(ranges[at].0, ranges[at].1) {
      _ = kept.add(route_of(pitch, tie, scale).corners(), owner)
    } else {
      moving.push((tie, owner))
    }
  }

  detours = find_detours(edit kept, moving)
  Routes { repeat, pitch, scale, is_crowded: detours is none, detours: detours else Map() }
}

// Short ties go first, so that a pleat lies inside a longer one. A tie that finds no way through
// goes first on the next try.
fn find_detours(edit drawn: Crowd, ties: [(Tie, Owner)]) -> Map<Tie, List<Vec2<F64>>>? {
  var order = ties.sorted_by(
    ((tie, _)) => (drawn.pitch.written_place(tie.to) - drawn.pitch.written_place(tie.from)).length()
  )
  kept = drawn.size()
  for attempt in 0..tries {
    side = if attempt % 2 == 0 { 1.0 } else { -1.0 }
    var detours = Map<Tie, List<Vec2<F64>>>()
    for (tie, owner) in order {
      turns = detour.draw(edit drawn, tie, owner, side) else break
      detours[in_first_repeat(drawn.repeat, tie)] = turns
    }

    if detours.size == order.size { return detours }
    order.insert(0, order.remove(detours.size))
    drawn.truncate(kept)
  }

  none
}

// The copy of a tie that begins in the first repeat.
fn in_first_repeat(repeat: Repeat, tie: Tie) -> Tie {
  repeat.moved_tie(
    tie,
    -tie.from.column.floor_div(repeat.columns),
    -tie.from.row.floor_div(repeat.rows),
  )
}

// One copy of each tie.
fn first_ties(plan: Plan) -> List<(Tie, Owner)> {
  var ties = List<(Tie, Owner)>()
  for at, (knot, across, down) in plan.repeated_knots() {
    ties.append(knot.ties.map(tie => (tie, Owner { knot: at, across, down })))
  }

  ties
}

pub fn Routes.of(self, tie: Tie) -> Route {
  turns = @detours.get(in_first_repeat(@repeat, tie)) else return route_of(@pitch, tie, @scale)
  start = @pitch.written_place(tie.from)
  :line([start] + turns.map(turn => start + turn) + [@pitch.written_place(tie.to)])
}
