// Chooses the routes of a plan's ties together, so that those of different knots can be told apart.
import vectors { Vec2 }
import ./crowd { Crowd, PieceRange }
import ./detour
import ./pattern { Pitch, Repeat, Tie }
import ./plan { Copies, OwnedTie, Plan }
import ./route { Route, route_of }

// A page's dots and ties are drawn as on the chart up to this spacing. Larger ones would spill into
// its text.
const max_page_scale = 10_000.0

// How many times the ties that need a detour are drawn, in other orders and on alternate sides,
// before they're called too crowded.
const tries = 6

pub const warning = "TIES TOO CROWDED to tell every knot apart"

// If the ties are too crowded on the chart or on the pages, both say so.
pub data Routing { chart: Routes, pages: Routes, is_crowded: Bool }

// The routes for a picture whose dots and lines are sized for this scale.
pub type Routes {
  repeat: Repeat,
  pub readonly pitch: Pitch,
  pub readonly scale: F64,
  // Where each tie that leaves its usual route turns, from its start.
  detours: Map<Tie, List<Vec2<F64>>>,
  is_crowded: Bool,
}

pub fn Routing.new(plan: Plan) -> Routing {
  scale = plan.layout.pattern.closest_spacing()
  chart = Routes(plan, scale)
  pages = if scale <= max_page_scale { chart } else { Routes(plan, max_page_scale) }
  Routing { chart, pages, is_crowded: chart.is_crowded or pages.is_crowded }
}

fn Routes.new(plan: Plan, scale: F64) -> Routes {
  (repeat, pitch) = (plan.layout.pattern.repeat, plan.layout.pattern.pitch)
  ties = plan.first_ties()
  most = most_copies(ties)
  var all = Crowd(repeat, pitch, scale, most), ranges = List<PieceRange>()
  for one in ties {
    ranges.push(all.add(route_of(pitch, one.tie, scale).corners(), one.owner))
  }

  // A tie that's clear of all the others on its usual route keeps it.
  var kept = Crowd(repeat, pitch, scale, most), moving = List<OwnedTie>()
  for at, one in ties {
    if all.is_clear(ranges[at]) {
      _ = kept.add(route_of(pitch, one.tie, scale).corners(), one.owner)
    } else {
      moving.push(one)
    }
  }

  detours = find_detours(edit kept, moving)
  Routes { repeat, pitch, scale, is_crowded: detours is none, detours: detours else Map() }
}

fn most_copies(ties: [OwnedTie]) -> Copies {
  Copies {
    across: ties.map(one => one.owner.copies.across).max() else 1,
    down: ties.map(one => one.owner.copies.down).max() else 1,
  }
}

// Short ties go first, so that a pleat lies inside a longer one. A tie that finds no way through
// goes first on the next try.
fn find_detours(edit drawn: Crowd, ties: [OwnedTie]) -> Map<Tie, List<Vec2<F64>>>? {
  pitch = drawn.pitch
  var order = ties.sorted_by(
    one => (pitch.written_place(one.tie.to) - pitch.written_place(one.tie.from)).length()
  )
  kept = drawn.size()
  for attempt in 0..tries {
    side = if attempt % 2 == 0 { 1.0 } else { -1.0 }
    var detours = Map<Tie, List<Vec2<F64>>>()
    for OwnedTie { tie, owner } in order {
      turns = detour.draw(edit drawn, tie, owner, side) else break
      detours[in_first_repeat(drawn.repeat, tie)] = turns
    }

    if detours.size == order.size { return detours }
    order.insert(0, order.remove(detours.size))
    drawn.truncate(kept)
  }

  none
}

// The copy of a tie that begins in the first repeat.
fn in_first_repeat(repeat: Repeat, tie: Tie) -> Tie {
  repeat.moved_tie(
    tie,
    -tie.from.column.floor_div(repeat.columns),
    -tie.from.row.floor_div(repeat.rows),
  )
}

pub fn Routes.of(self, tie: Tie) -> Route {
  turns = @detours.get(in_first_repeat(@repeat, tie)) else return route_of(@pitch, tie, @scale)
  start = @pitch.written_place(tie.from)
  :line([start] + turns.map(turn => start + turn) + [@pitch.written_place(tie.to)])
}
