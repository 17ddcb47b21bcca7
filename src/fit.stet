// Fits a plan's dots to the width of the cloth. The cloth holds only so many repeats, so a lower
// fullness lets each of them cover more of the panel.
import ./length { Micrometers }
import ./pattern { Pattern }
import ./plan { Panel, Plan }
import ./relax { Fullness }

// A fullness, such as 280 for 2.8.
pub type Hundredths = Int where it >= 100

// The width that there is for the dots, and the plan's fullness if it had to be lowered.
pub data Fit { cloth: Micrometers, lowered_to: Hundredths? = none }

pub type TooNarrow = at_any_fullness | would_stretch(Hundredths)

pub fn plan_within(
  cloth: Micrometers,
  given: Pattern,
  fullness: Fullness?,
  panel: Panel,
) -> (Plan, Fit) {
  repeats = plan.most_across(given, cloth)

  // Relaxing a large repeat can take over a minute, so it's skipped for a fullness that won't fit.
  is_too_full = fullness is some(ratio) and repeats * relax.width_at(given, ratio) < panel.width
  if not is_too_full {
    // This isn't made a plan unless it fits, since it might be refused for dots that I won't mark.
    asked = relax.relax(given, fullness)
    if repeats * asked.width >= panel.width { return (Plan(asked, panel), Fit { cloth }) }
  }

  hundredths = greatest_fullness(given, panel, repeats) else fail TooNarrow.at_any_fullness
  lowered = Plan(relax.relax_to(given, (100 * given.flat_width()).ceil_div(hundredths)), panel)

  // Flagging it would be no help, since any fullness that I tried would be lowered to this again.
  if lowered.stretch is not none { fail TooNarrow.would_stretch(hundredths) }
  (lowered, Fit { cloth, lowered_to: hundredths })
}

// The greatest fullness at which this many repeats cover the panel's width.
fn greatest_fullness(given: Pattern, panel: Panel, repeats: Int) -> Hundredths? {
  require repeats < panel.width

  if repeats < 1 { return none }

  // A repeat's width is rounded up, so it only has to be over this.
  just_short = panel.width.ceil_div(repeats) - 1
  Hundredths.of((100 * given.flat_width() - 1) / just_short)
}
