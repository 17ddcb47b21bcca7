import ./pattern
import ./layout { Layout }
import ./model
import ./picture { micrometers }
import ./plan { Panel }
import ./relax
import ./samples { Job, Percent, each_example, plan_for }

test "knots of three and four dots are counted dot by dot" {
  mixed = "repeat 6 x 3\nspacing 10mm\ntie 1,1 2,1 2,2 1,2\ntie 3,1 4,2 5,1"
  expect report(plan_for(mixed, 1, 1), :cm)
    .contains("Sew        2 knots of 7 dots, which gathers 28 dots into 23 points\n")
}

test "the warning gives the cloth's length, its two dots and how much too far apart they are" {
  plain = relax.relax(pattern.parse("repeat 1 x 1\nspacing 10mm x 20mm"))
  pulled = Plan(Layout { ..plain, height: 21_500 }, Panel { width: 1, height: 1 })
  expect stretch_warning(pulled, :cm)
    == "WOULD STRETCH the 2 cm of cloth between dots 0,0 and 0,1 by 7.5%"

  barely = Plan(Layout { ..plain, height: 20_006 }, Panel { width: 1, height: 1 })
  expect stretch_warning(barely, :cm)
    == "WOULD STRETCH the 2 cm of cloth between dots 0,0 and 0,1 by 0.03%"
}

// The numbers on the report's line with this heading, in thousandths.
fn numbers_on(text: Str, heading: Str) -> List<Int> {
  line = text.lines().first_where(one => one.starts_with(heading)) else panic("it's missing")
  words = line.replace(",", "").replace("%", "")
  words.words().filter(word => word.to_float() is not none).map(word => micrometers(word))
}

fn counts_on(text: Str, heading: Str) -> List<Int> {
  numbers_on(text, heading).map(thousandths => thousandths / 1000)
}

fn are_within(shown: [Int], exact: [Int], rounding: Int) -> Bool {
  shown.size == exact.size
    and every at in 0..shown.size { (shown[at] - exact[at]).abs() <= rounding }
}

// Millimeters are shown to 10 micrometers, and percentages to a tenth.
fn expect_a_true_report(planned: Plan) {
  (laid, given) = (planned.layout, planned.layout.pattern)
  (columns, rows) = (planned.grid.columns, planned.grid.rows)
  (across, down) = (given.pitch.across.rounded, given.pitch.down.rounded)
  (flat_width, flat_height) = (given.repeat.columns * across, given.repeat.rows * down)
  text = report(planned, :mm)
  expect are_within(
    numbers_on(text, "Repeat"),
    [flat_width, flat_height, laid.width, laid.height],
    5,
  )
  expect are_within(
    numbers_on(text, "Shrinkage"),
    [100_000 - 100_000 * laid.width / flat_width, 100_000 - 100_000 * laid.height / flat_height],
    50,
  )
  expect counts_on(text, "Mark")[..4] == [planned.across, planned.down, columns, rows]
  expect are_within(numbers_on(text, "Mark")[4..], [across, down], 5)
  expect are_within(numbers_on(text, "Cloth"), [(columns - 1) * across, (rows - 1) * down], 5)
  expect are_within(
    numbers_on(text, "Finished"),
    [
      planned.across * laid.width,
      planned.down * laid.height,
      planned.panel.width,
      planned.panel.height,
    ],
    5,
  )
  expect text.contains("Stretch    none\n") == (planned.stretch is none)

  knots = model.knots_on(given, columns, rows)
  tied = Set.of(knots.flat_map(dots => dots))
  loose = model.grid_dots(columns, rows).count(dot => not tied.has(dot))
  expect counts_on(text, "Sew") == [knots.size, tied.size, columns * rows, knots.size + loose]
}

test "every number in the report is the plan's" (job: Job, opening: Percent) {
  expect_a_true_report(job.plan())
  expect_a_true_report(job.plan_opened_to(opening))
}

test "each example's report is true" { expect_a_true_report(each_example()) }
