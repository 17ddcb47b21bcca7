// Fits a plan's dots to the width of the cloth.
import ./length { Micrometers }
import ./pattern { Pattern }
import ./plan { Panel, Plan }
import ./relax { Fullness }

// The width that there is for the dots.
pub data Fit { cloth: Micrometers }

pub data TooNarrow {}

pub fn plan_within(
  cloth: Micrometers,
  given: Pattern,
  fullness: Fullness?,
  panel: Panel,
) -> (Plan, Fit) {
  asked = relax.relax(given, fullness)
  if plan.most_across(given, cloth) < panel.width.ceil_div(asked.width) { fail TooNarrow {} }
  (Plan(asked, panel), Fit { cloth })
}
