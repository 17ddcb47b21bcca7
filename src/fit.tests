import ./layout { Layout }
import ./samples { Job, Percent, honeycomb }

fn fitted(text: Str, width: Micrometers, cloth: Micrometers, fullness: Fullness?) -> (Plan, Fit) {
  plan_within(cloth, pattern.parse(text), fullness, Panel { width, height: 20_000 })
}

test "cloth that is a micrometer too narrow costs a repeat" {
  expect fitted(honeycomb, 300_000, 900_000, 3.0).1.choice is :as_asked

  (planned, how) = fitted(honeycomb, 300_000, 899_999, 3.0)
  expect planned.across == 44 and how.choice == :lowered(293)
}

test "the fullness may go down to where the cloth is taut, but no further" {
  expect fitted(honeycomb, 300_000, 600_000, 3.0).1.choice == :lowered(200)
  expect fitted(honeycomb, 300_001, 600_000, 3.0) fails TooNarrow.would_stretch(199)
}

test "cloth with no ties may go down to fullness 1" {
  plain = "repeat 1 x 1\nspacing 10mm"
  expect fitted(plain, 300_000, 300_000, 3.0).1.choice == :lowered(100)
  expect fitted(plain, 300_001, 300_000, 3.0) fails TooNarrow.at_any_fullness
}

test "a pattern that has no fullness of its own is still refused as too narrow" {
  to_nothing = "repeat 2 x 1\nspacing 1mm\ntie 0,0 2999,0"
  expect fitted(to_nothing, 1000, 2_999_000, 3.0) fails TooNarrow.would_stretch(200)
}

test "a plan that's flagged and doesn't fit isn't stretched further" {
  expect fitted(honeycomb, 300_000, 450_000, 1.6) fails TooNarrow.would_stretch(146)
}

test "the cloth has to hold one repeat's knots, however small the panel" {
  long_tie = "repeat 2 x 1\nspacing 10mm\ntie -1,0 2,0"
  expect fitted(long_tie, 1, 40_000, none).0.flat_size().0 == 40_000
  expect fitted(long_tie, 1, 39_999, none) fails TooNarrow.at_any_fullness
}

test "only the plan that fits is limited to 4 million dots" {
  (given, panel) = (pattern.parse(honeycomb), Panel { width: 400_000, height: 400_000 })
  expect Plan(relax.relax(given, 1e12), panel) fails plan.TooManyDots { .. }
  expect plan_within(1_120_000, given, 1e12, panel).1.choice == :lowered(280)

  tall = Panel { ..panel, height: 1_000_000_000 }
  expect plan_within(1_120_000, given, 1e12, tall) fails plan.TooManyDots { columns: 113, .. }
}

fn span(planned: Plan) -> Int {
  (planned.grid.columns - 1) * planned.layout.pattern.pitch.across.rounded
}

// Tries one fullness after another, as a dressmaker would, but only counts the repeats for each.
fn fullness_by_trial(asked: Plan, cloth: Int) -> Hundredths? {
  flat = asked.layout.pattern.flat_width()
  beyond_repeats = span(asked) - asked.across * flat
  for hundredths in reverse 100..=(100 * flat).ceil_div(asked.layout.width) {
    repeats = asked.panel.width.ceil_div((100 * flat).ceil_div(hundredths))
    if repeats * flat + beyond_repeats <= cloth { return hundredths }
  }

  none
}

fn expect_the_plan_by_trial(usual: Layout, fullness: Fullness?, asked: Plan, cloth: Micrometers) {
  (given, panel) = (usual.pattern, asked.panel)
  if span(asked) <= cloth {
    expect plan_within(cloth, given, fullness, panel) == (asked, Fit { cloth })
    return
  }

  hundredths = fullness_by_trial(asked, cloth) else {
    expect plan_within(cloth, given, fullness, panel) fails TooNarrow.at_any_fullness
    return
  }

  by_hand = Plan(relax.relax(given, F64(hundredths) / 100.0), panel)
  expect span(by_hand) <= cloth
  expect span(Plan(relax.relax(given, F64(hundredths + 1) / 100.0), panel)) > cloth
  own = Plan(usual, panel)
  if by_hand.stretch is none {
    expect plan_within(cloth, given, fullness, panel)
      == (by_hand, Fit { cloth, choice: :lowered(hundredths) })
  } else if span(own) <= cloth {
    expect plan_within(cloth, given, fullness, panel) == (own, Fit { cloth, choice: :patterns_own })
  } else {
    expect plan_within(cloth, given, fullness, panel) fails TooNarrow.would_stretch(_)
  }
}

type Share = Int where 30 <= it <= 110

// The cloth is a percentage of what the plan would take without it.
test "the plan is the one that trying each fullness in turn would find" (
  job: Job,
  opening: Percent?,
  times: samples.Side,
  share: Share,
) {
  set_time_limit(120s)
  given = job.sketch.sewable()
  usual = job.plan()
  fullness = opening.map(percent => samples.fullness_for(usual.layout, percent.ceil_div(2)))
  panel = Panel { ..usual.panel, width: times * usual.panel.width }
  asked = Plan(relax.relax(given, fullness), panel)
  cloth: Micrometers = min(span(asked) * share / 100, 1_000_000_000)
  expect_the_plan_by_trial(usual.layout, fullness, asked, cloth)
}

// The cloth and the panel are both exact, which leaves a lowered fullness the least room.
test "cloth that holds the plan with no fullness is never too narrow" (
  sketch: samples.Sketch,
  repeats: Percent,
  opening: Percent,
) {
  usual = relax.relax(sketch.sewable())
  expect usual.width <= usual.pattern.flat_width()

  panel = Panel { width: repeats * usual.width, height: 1 }
  cloth: Micrometers = span(Plan(usual, panel))
  fullness = samples.fullness_for(usual, opening)
  expect span(plan_within(cloth, usual.pattern, fullness, panel).0) <= cloth
  expect_the_plan_by_trial(
    usual,
    fullness,
    Plan(relax.relax(usual.pattern, fullness), panel),
    cloth,
  )
}
