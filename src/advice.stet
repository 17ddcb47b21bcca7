// Decides what to suggest for a plan that would stretch the cloth.
import ./fit { Hundredths, TooNarrow }
import ./layout { Extent }
import ./length { Micrometers }
import ./plan { Plan }

pub type Advice = try_fullness(Hundredths) | cloth_too_narrow | no_usual_width

// On narrow cloth this may plan everything again, which takes as long as it did the first time.
pub fn advise(flagged: Plan, cloth: Micrometers?) -> Advice {
  claim (result is :no_usual_width) == (flagged.layout.opening is not :pulled_from(_))
  claim if cloth is none { result is not :cloth_too_narrow }

  // The fullness to try is the least, in hundredths, that's no wider than usual.
  claim if result is :try_fullness(hundredths) and flagged.layout.opening is :pulled_from(usual) {
    (hundredths - 1) * usual < 100 * flagged.layout.pattern.flat_width() <= hundredths * usual
  }

  usual_width = match flagged.layout.opening {
    :pulled_from(width) => width
    // A layout that's only relaxed has none either, but the tests find that it's never flagged.
    :pulled_from_nothing | :relaxed => return :no_usual_width
  }

  if cloth is some(room) and refuses_usual_plan(room, flagged, usual_width) {
    return :cloth_too_narrow
  }

  :try_fullness((100 * flagged.layout.pattern.flat_width()).ceil_div(usual_width))
}

// Whether this cloth would be called too narrow if a flagged plan's fullness were left out. The
// fullness to try gets the same answer, since it gathers at least as closely.
fn refuses_usual_plan(cloth: Micrometers, flagged: Plan, usual_width: Extent) -> Bool {
  (given, panel) = (flagged.layout.pattern, flagged.panel)
  {
    // Where the usual plan fits, there's no need to relax the repeat again.
    if plan.most_across(given, cloth) * usual_width < panel.width {
      _ = fit.plan_within(cloth, given, none, panel)
    }

    false
  } catch problem {
    problem is TooNarrow(_)
  }
}
