// The plan that the command prints and saves, and how it counts lengths.
import server/scenarios { CommandResult, read_file, run_command }
import ../chart
import ../length
import ../main { run_pattern, with_tool }
import ../picture
import ../preview
import ../relax
import ../report
import ../samples { Job, Part, Percent, honeycomb, in_mm, pattern_file }

test "a honeycomb panel is planned" with scenarios {
  with_tool(() => {
    expect run_command("honeycomb --width 30cm --height 200mm") == CommandResult {
      stdout: """
        Repeat     2 x 2 cm gathers to 1 x 1.732 cm
        Shrinkage  50% in width, 13.4% in height
        Mark       30 x 12 repeats: 61 x 25 dots, 1 x 1 cm apart
        Cloth      60 x 24 cm from the first dot to the last, before seam allowances
        Sew        750 knots of 1,500 dots, which gathers 1,525 dots into 775 points
        Finished   about 30 x 20.785 cm, for a panel of 30 x 20 cm
        Stretch    none
        Saved      smocking/dots.svg and smocking/gathered.svg

        """,
    }
  })
}

test "a knot across the repeat's edge is planned from a file with comments and CR LF"
    with scenarios {
  with_tool(() => {
    text = "# Flowers, across the edge\r\ntie -1,1 0,1 0,2 -1,2  # one knot\r\n\r\nspacing 1.2cm\r\nrepeat 4x4\r\n"
    expect run_pattern(text, "--width 100mm --height 2in --out cuff/left") == CommandResult {
      stdout: """
        Repeat     48 x 48 mm gathers to 36 x 36 mm
        Shrinkage  25% in width, 25% in height
        Mark       3 x 2 repeats: 13 x 9 dots, 12 x 12 mm apart
        Cloth      144 x 96 mm from the first dot to the last, before seam allowances
        Sew        6 knots of 24 dots, which gathers 117 dots into 99 points
        Finished   about 108 x 72 mm, for a panel of 100 x 50.8 mm
        Stretch    none
        Saved      cuff/left/dots.svg and cuff/left/gathered.svg

        """,
    }
  })
}

// The report and the pictures are checked against the model in their own modules' tests.
test "the command prints and saves the plan for the pattern and panel that it's given" (
  job: Job,
  opening: Percent?,
) with scenarios {
  given = job.sketch.sewable()
  fullness = opening.map(percent => samples.fullness_for(relax.relax(given), percent))
  planned = if opening is some(percent) { job.plan_opened_to(percent) } else { job.plan() }
  var options =
    "--width {in_mm(planned.panel.width)} --height {in_mm(planned.panel.height)} --out here"
  if fullness is some(ratio) { options.add(" --fullness {ratio}") }

  with_tool(() => {
    ran = run_pattern(pattern_file(given), options)
    expect ran.stdout
      == report.report(planned, :mm) + "Saved      here/dots.svg and here/gathered.svg\n"
    expect read_file("here/dots.svg") == chart.chart_of(planned, :mm)
    expect read_file("here/gathered.svg") == preview.preview(planned, :mm)
    expect ran.exit_code == if planned.stretch is none { 0 } else { 4 }
    expect (ran.stderr == "") == (planned.stretch is none)
  })
}

test "a panel in inches that fits exactly gets no extra repeat" with scenarios {
  with_tool(() => {
    planned = run_pattern(honeycomb.replace("10mm", "3/8in"), "--width 12in --height 1/2in")
    expect planned.stdout.contains(
      "Mark       32 x 1 repeats: 65 x 3 dots, 0.375 x 0.375 in apart\n"
    )
  })
}

test "gingham at six checks to the inch takes 72 repeats to the foot" with scenarios {
  with_tool(() => {
    planned = run_pattern(honeycomb.replace("10mm", "1/6in"), "--width 12in --height 1/4in")
    expect planned.stdout.contains("Mark       72 x 1 repeats")
  })
}

// Cloth with no ties keeps its size, so the panel here is just that many spacings each way.
test "a panel that's a whole number of repeats, as written, gets that number" (
  numerator: Part,
  denominator: Part,
  across: Part,
  down: Part,
) with scenarios {
  with_tool(() => {
    planned = run_pattern(
      "repeat 1 x 1\nspacing {numerator}/{denominator}in",
      "--width {across * numerator}/{denominator}in --height {down * numerator}/{denominator}in",
    )
    expect planned.stdout.contains("Mark       {across} x {down} repeats")
  })
}

// A spacing as it's written, and its micrometers as a numerator and a denominator.
data Fraction { text: Text, above: Int, below: Int }

fn fraction(above: Part, below: Part, unit: length.Unit, is_decimal: Bool) -> Fraction {
  if is_decimal {
    places = 4 * 100 * above + below
    return Fraction {
      text: "1.{places.zero_pad(5)}{unit.suffix()}",
      above: (100_000 + places) * unit.micrometers,
      below: 100_000,
    }
  }

  Fraction {
    text: "1-{above}/{below}{unit.suffix()}",
    above: (below + above) * unit.micrometers,
    below,
  }
}

type Parts = (Part, Part, length.Unit, Bool)

test "the dots span the spacing as written times their spacings, wherever that's shown or used" (
  written: (Parts, Parts),
  columns: Part,
  rows: Part,
) with scenarios {
  [across, down] =
    [written.0, written.1].map(it => fraction(it.0, it.1, it.2, it.3)) else panic("there are two")
  width = (columns * across.above).ceil_div(across.below)
  height = (rows * down.above).ceil_div(down.below)
  text = "repeat 1 x 1\nspacing {across.text} x {down.text}"
  size = "--width {in_mm(width)} --height {in_mm(height)}"
  with_tool(() => {
    span = length.Unit.mm.show_size(width, height)
    fitted = run_pattern(text, "{size} --cloth {in_mm(width)}").stdout
    expect fitted.contains("Cloth      {span} from ") and fitted.contains(" mm, with 0 mm to spare")
    expect run_pattern(text, "{size} --cloth {in_mm(width - 1)}").stderr.contains("too narrow")

    svg = read_file("smocking/dots.svg") else panic("the chart is missing")
    last = picture.centers(svg, "dots").last() else panic("the chart has no dots")
    expect svg.contains(", over {span}<")
    expect width - 1 <= last.x <= width and height - 1 <= last.y <= height
  })
}
