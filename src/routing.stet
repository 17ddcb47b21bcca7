// Chooses the routes of a plan's ties together, so that those of different knots can be told apart.
import ./crowd { Crowd, PieceRange }
import ./detour
import ./pen { Detours }
import ./plan { Copies, OwnedTie, Plan }
import ./route { route_of }

// How many times the ties that need a detour are drawn, in other orders and on alternate sides,
// before they're called too crowded.
const tries = 6

// The detours for a picture of this scale, or none if the ties are too crowded.
pub fn detours_for(plan: Plan, scale: F64) -> Detours? {
  (repeat, pitch) = (plan.layout.pattern.repeat, plan.layout.pattern.pitch)
  ties = plan.first_ties()
  most = most_copies(ties)
  var all = Crowd(repeat, pitch, scale, most), ranges = List<PieceRange>()
  for one in ties {
    ranges.push(all.add(route_of(pitch, one.tie, scale).corners(), one.owner))
  }

  // A tie that's clear of all the others on its usual route keeps it.
  var kept = Crowd(repeat, pitch, scale, most), moving = List<OwnedTie>()
  for at, one in ties {
    if all.is_clear(ranges[at]) {
      _ = kept.add(route_of(pitch, one.tie, scale).corners(), one.owner)
    } else {
      moving.push(one)
    }
  }

  find_detours(edit kept, moving)
}

fn most_copies(ties: [OwnedTie]) -> Copies {
  Copies {
    across: ties.map(one => one.owner.copies.across).max() else 1,
    down: ties.map(one => one.owner.copies.down).max() else 1,
  }
}

// Short ties go first, so that a pleat lies inside a longer one. A tie that finds no way through
// goes first on the next try.
fn find_detours(edit drawn: Crowd, ties: [OwnedTie]) -> Detours? {
  pitch = drawn.pitch
  var order = ties.sorted_by(
    one => (pitch.written_place(one.tie.to) - pitch.written_place(one.tie.from)).length()
  )
  kept = drawn.size()
  for attempt in 0..tries {
    side = if attempt % 2 == 0 { 1.0 } else { -1.0 }
    var detours: Detours = Map()
    for OwnedTie { tie, owner } in order {
      turns = detour.draw(edit drawn, tie, owner, side) else break
      detours[drawn.repeat.first_copy(tie)] = turns
    }

    if detours.size == order.size { return detours }
    order.insert(0, order.remove(detours.size))
    drawn.truncate(kept)
  }

  none
}
