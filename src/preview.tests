import ./gather
import ./picture { lines_in_group }
import ./plan { Panel }
import ./relax
import ./samples { Sketch, honeycomb, plan_for }

fn fold_count(svg: Str) -> Int {
  (svg.cut_text("id='folds'").1 else panic("it has no folds")).cut('>').0.count("C")
}

test "each knot is drawn once, where its dots meet" {
  svg = preview(plan_for(honeycomb, 1, 1), :mm)
  expect lines_in_group(svg, "knots") == [
    "<circle cx='2.5' cy='0' r='1.25'/>",
    "<circle cx='2.5' cy='17.321' r='1.25'/>",
    "<circle cx='7.5' cy='8.661' r='1.25'/>",
  ]
}

test "a honeycomb's folds are the sides of its diamonds" {
  // Each of the 5 columns of dots has a fold above its middle row, and one below.
  expect fold_count(preview(plan_for(honeycomb, 20_000, 1), :mm)) == 5 * 2
}

test "a square knot has a fold on each side, whichever sides are sewn" {
  dots = each("1,1 2,1 2,2 1,2", "2,1 2,2 1,2 1,1 2,1")
  expect fold_count(preview(plan_for("repeat 3x3\nspacing 15mm\ntie {dots}", 1, 1), :mm)) == 8
}

test "stretched cloth is named and drawn, and only then" {
  panel = Panel { width: 1, height: 1 }
  pulled = preview(Plan(relax.relax(pattern.parse(honeycomb), 1.6), panel), :mm)
  expect pulled.contains("WOULD STRETCH the 10 mm of cloth")
  expect lines_in_group(pulled, "stretched").has("<path d='M3.125 0L15.625 0'/>")
  expect not preview(plan_for(honeycomb, 1, 1), :mm).contains(alarm)
}

test "any pattern can be drawn" (sketch: Sketch) {
  relaxed = relax.relax(sketch.pattern()) catch gather.EndlessChain(_) { return }
  planned = Plan(relaxed, Panel { width: 2 * relaxed.width, height: relaxed.height })
  svg = preview(planned, :cm)
  expect lines_in_group(svg, "knots").size == planned.knots().size
  expect not svg.contains("NaN") and not svg.contains("inf") and not svg.contains(alarm)
}
