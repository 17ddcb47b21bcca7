// Fits a plan's dots to the width of the cloth. The cloth holds only so many repeats, so a lower
// fullness lets each of them cover more of the panel.
import ./gather
import ./length { Micrometers }
import ./pattern { Pattern }
import ./plan { Panel, Plan }
import ./relax { Fullness }

// A fullness, such as 280 for 2.8.
pub type Hundredths = Int where it >= 100

// The width that there is for the dots, and how the fullness was chosen for them to fit it.
pub data Fit { cloth: Micrometers, choice: Choice = :as_asked }

pub type Choice = as_asked | lowered(Hundredths) | patterns_own

pub type TooNarrow = at_any_fullness | would_stretch(Hundredths)

// Whether the dots fit the cloth when each repeat gathers to this width.
spec fn fits(cloth: Int, given: Pattern, panel: Panel, width: Int) -> Bool {
  gathering = gather.gather(given) catch _ { return false }
  width >= 1 and plan.span_of(given, gathering, panel.width.ceil_div(width)) <= cloth
}

// Whether the cloth holds the plan that has no fullness. That no repeat opens wider than it is when
// flat is left to the tests.
spec fn holds_usual_plan(cloth: Int, given: Pattern, panel: Panel) -> Bool {
  usual = relax.relax(given) catch _ { return false }
  usual.width <= given.flat_width() and fits(cloth, given, panel, usual.width)
}

// Whether this is a plan of the pattern and the panel that spans at most this many repeats across.
spec fn is_within(planned: Plan, given: Pattern, panel: Panel, repeats: Int) -> Bool {
  gathering = gather.gather(given) catch _ { return false }
  planned.layout.pattern == given
    and planned.panel == panel
    and planned.across <= repeats
    and planned.span() == plan.span_of(given, gathering, planned.across)
}

spec fn width_for(given: Pattern, hundredths: Hundredths) -> Int {
  (100 * given.flat_width()).ceil_div(hundredths)
}

// Tries three plans in turn: the one that was asked for, the one at the greatest fullness that
// fits, and the one with no fullness.
pub fn plan_within(
  cloth: Micrometers,
  given: Pattern,
  fullness: Fullness?,
  panel: Panel,
) -> (Plan, Fit) {
  claim if succeeds { result.0.span() <= cloth and result.1.cloth == cloth }
  claim if succeeds { result.0.layout.pattern == given and result.0.panel == panel }

  // The plan is the one that I asked for, unless that doesn't fit.
  claim if succeeds and result.1.choice is :as_asked {
    identical(result.0.layout, relax.relax(given, fullness))
  }

  claim if (succeeds and result.1.choice is not :as_asked) or fails TooNarrow(_) {
    not fits(
      cloth,
      given,
      panel,
      if fullness is some(ratio) { relax.width_at(given, ratio) } else { relax.relax(given).width },
    )
  }

  // A fullness that's lowered is the greatest that fits, and is never flagged.
  claim if succeeds and result.1.choice is :lowered(lowered) {
    result.0.layout.width == width_for(given, lowered)
      and result.0.stretch is none
      and every other: Hundredths {
        fits(cloth, given, panel, width_for(given, other)) == (other <= lowered)
      }
  }

  claim if succeeds and result.1.choice is :patterns_own {
    identical(result.0.layout, relax.relax(given))
  }

  claim if fails TooNarrow(:at_any_fullness) {
    every other: Hundredths { not fits(cloth, given, panel, width_for(given, other)) }
  }

  // I'm never sent for more cloth when mine would do.
  claim if fails TooNarrow(_) { not holds_usual_plan(cloth, given, panel) }

  repeats = plan.most_across(given, cloth)
  prove every width: Int {
    if width >= 1 {
      fits(cloth, given, panel, width) == (repeats * width >= panel.width)
    }
  }

  if asked_plan(given, fullness, panel, repeats) is some(asked) { return (asked, Fit { cloth }) }

  prove width_for(given, 100) == given.flat_width()
  hundredths = greatest_fullness(given, panel, repeats) else fail TooNarrow.at_any_fullness
  if lowered_plan(given, hundredths, panel, repeats) is some(lowered) {
    return (lowered, Fit { cloth, choice: :lowered(hundredths) })
  }

  // The pattern's own fullness may lie between this hundredth and the next. If no fullness was
  // asked for, it was the first to be tried.
  if fullness is not none and own_plan(given, panel, repeats) is some(own) {
    return (own, Fit { cloth, choice: :patterns_own })
  }

  fail TooNarrow.would_stretch(hundredths)
}

// The plan at this fullness, or none if it takes more than this many repeats across.
fn asked_plan(given: Pattern, fullness: Fullness?, panel: Panel, repeats: Int) -> Plan? {
  claim if succeeds and result is some(asked) {
    is_within(asked, given, panel, repeats)
      and identical(asked.layout, relax.relax(given, fullness))
  }

  // Relaxing a large repeat can take over a minute, so it's skipped for a fullness that won't fit.
  if fullness is some(ratio) and repeats * relax.width_at(given, ratio) < panel.width {
    return none
  }

  // This isn't made a plan unless it fits, since it might be refused for dots that I won't mark.
  laid = relax.relax(given, fullness)
  if repeats * laid.width < panel.width { return none }
  Plan(laid, panel)
}

// The plan at a fullness that fits in this many repeats, or none if it would stretch the cloth.
fn lowered_plan(given: Pattern, hundredths: Hundredths, panel: Panel, repeats: Int) -> Plan? {
  proved require repeats * width_for(given, hundredths) >= panel.width
  claim if succeeds and result is some(lowered) {
    is_within(lowered, given, panel, repeats)
      and lowered.layout.width == width_for(given, hundredths)
      and lowered.stretch is none
  }

  lowered = Plan(relax.relax_to(given, (100 * given.flat_width()).ceil_div(hundredths)), panel)
  prove lowered.layout.width == width_for(given, hundredths)
  prove lowered.across <= repeats
  if lowered.stretch is none { lowered } else { none }
}

// The plan with no fullness, or none if it takes more than this many repeats or can't be made with
// any.
fn own_plan(given: Pattern, panel: Panel, repeats: Int) -> Plan? {
  asked_plan(given, none, panel, repeats) catch relax.GatheredToNothing(_) { none }
}

// The greatest fullness at which this many repeats cover the panel's width.
fn greatest_fullness(given: Pattern, panel: Panel, repeats: Int) -> Hundredths? {
  require repeats < panel.width
  claim every hundredths: Hundredths {
    (repeats * width_for(given, hundredths) >= panel.width)
      == (result is some(greatest) and hundredths <= greatest)
  }

  if repeats < 1 { return none }

  // A repeat's width is rounded up, so it only has to be over this.
  just_short = panel.width.ceil_div(repeats) - 1
  Hundredths.of((100 * given.flat_width() - 1) / just_short)
}
