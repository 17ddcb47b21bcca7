// Fits a plan's dots to the width of the cloth. The cloth holds only so many repeats, so a lower
// fullness lets each of them cover more of the panel.
import ./gather
import ./length { Micrometers }
import ./pattern { Pattern }
import ./plan { Panel, Plan }
import ./relax { Fullness }

// A fullness, such as 280 for 2.8.
pub type Hundredths = Int where it >= 100

// The width that there is for the dots, and the fullness at which they fit it.
pub data Fit { cloth: Micrometers, fullness: Chosen = :as_asked }

pub type Chosen = as_asked | lowered(Hundredths) | patterns_own

pub type TooNarrow = at_any_fullness | would_stretch(Hundredths)

// Whether the dots fit the cloth when each repeat gathers to this width.
spec fn fits(cloth: Int, given: Pattern, panel: Panel, width: Int) -> Bool {
  gathering = gather.gather(given) catch _ { return false }
  width >= 1 and plan.span_of(given, gathering, panel.width.ceil_div(width)) <= cloth
}

// Whether the cloth holds the plan that has no fullness. That no repeat opens wider than it is when
// flat is left to the tests.
spec fn holds_usual_plan(cloth: Int, given: Pattern, panel: Panel) -> Bool {
  usual = relax.relax(given) catch _ { return false }
  usual.width <= given.flat_width() and fits(cloth, given, panel, usual.width)
}

spec fn width_for(given: Pattern, hundredths: Hundredths) -> Int {
  (100 * given.flat_width()).ceil_div(hundredths)
}

pub fn plan_within(
  cloth: Micrometers,
  given: Pattern,
  fullness: Fullness?,
  panel: Panel,
) -> (Plan, Fit) {
  claim if succeeds { result.0.span() <= cloth and result.1.cloth == cloth }
  claim if succeeds { result.0.layout.pattern == given and result.0.panel == panel }

  // The plan is the one that I asked for, unless that doesn't fit.
  claim if succeeds and result.1.fullness is :as_asked {
    identical(result.0.layout, relax.relax(given, fullness))
  }

  claim if (succeeds and result.1.fullness is not :as_asked) or fails TooNarrow(_) {
    not fits(
      cloth,
      given,
      panel,
      if fullness is some(ratio) { relax.width_at(given, ratio) } else { relax.relax(given).width },
    )
  }

  // A fullness that's lowered is the greatest that fits, and is never flagged.
  claim if succeeds and result.1.fullness is :lowered(lowered) {
    result.0.layout.width == width_for(given, lowered)
      and result.0.stretch is none
      and every other: Hundredths {
        fits(cloth, given, panel, width_for(given, other)) == (other <= lowered)
      }
  }

  claim if succeeds and result.1.fullness is :patterns_own {
    identical(result.0.layout, relax.relax(given))
  }

  claim if fails TooNarrow(:at_any_fullness) {
    every other: Hundredths { not fits(cloth, given, panel, width_for(given, other)) }
  }

  // I'm never sent for more cloth when mine would do.
  claim if fails TooNarrow(_) { not holds_usual_plan(cloth, given, panel) }

  repeats = plan.most_across(given, cloth)
  prove every width: Int {
    if width >= 1 {
      fits(cloth, given, panel, width) == (repeats * width >= panel.width)
    }
  }

  // Relaxing a large repeat can take over a minute, so it's skipped for a fullness that won't fit.
  is_too_full = fullness is some(ratio) and repeats * relax.width_at(given, ratio) < panel.width
  if not is_too_full {
    // This isn't made a plan unless it fits, since it might be refused for dots that I won't mark.
    asked = relax.relax(given, fullness)
    if repeats * asked.width >= panel.width { return (Plan(asked, panel), Fit { cloth }) }
  }

  prove width_for(given, 100) == given.flat_width()
  prove if holds_usual_plan(cloth, given, panel) { repeats * given.flat_width() >= panel.width }
  hundredths = greatest_fullness(given, panel, repeats) else fail TooNarrow.at_any_fullness
  lowered = Plan(relax.relax_to(given, (100 * given.flat_width()).ceil_div(hundredths)), panel)
  prove repeats * width_for(given, hundredths) >= panel.width
  prove lowered.layout.width == width_for(given, hundredths)
  prove lowered.across <= repeats

  if lowered.stretch is none {
    return (lowered, Fit { cloth, fullness: :lowered(hundredths) })
  }

  // The pattern's own fullness may lie between this hundredth and the next.
  if fullness is not none {
    usual = relax.relax(given) catch relax.GatheredToNothing(_) {
      fail TooNarrow.would_stretch(hundredths)
    }

    if repeats * usual.width >= panel.width {
      own = Plan(usual, panel)
      prove own.across <= repeats
      return (own, Fit { cloth, fullness: :patterns_own })
    }
  }

  fail TooNarrow.would_stretch(hundredths)
}

// The greatest fullness at which this many repeats cover the panel's width.
fn greatest_fullness(given: Pattern, panel: Panel, repeats: Int) -> Hundredths? {
  require repeats < panel.width
  claim every hundredths: Hundredths {
    (repeats * width_for(given, hundredths) >= panel.width)
      == (result is some(greatest) and hundredths <= greatest)
  }

  if repeats < 1 { return none }

  // A repeat's width is rounded up, so it only has to be over this.
  just_short = panel.width.ceil_div(repeats) - 1
  Hundredths.of((100 * given.flat_width() - 1) / just_short)
}
