// These tests run the real main on a simulated machine.
import server/scenarios { CommandResult, read_file, run_command, write_file }
import ./picture
import ./samples { Job, Percent, Sketch, honeycomb }

fn with_tool(scene: fn()) {
  scenarios.run(main, autostart: false, files: [("honeycomb", honeycomb)], scene)
}

fn refusal(message: Str) -> CommandResult {
  CommandResult { exit_code: 1, stderr: "smock: {message}\n" }
}

fn run_pattern(text: Str, size: Str = "--width 1cm --height 1cm") -> CommandResult {
  write_file("pattern", text)
  run_command("pattern {size}")
}

test "a honeycomb panel is planned" with scenarios {
  with_tool(() => {
    expect run_command("honeycomb --width 30cm --height 200mm") == CommandResult {
      stdout: """
        Repeat     2 x 2 cm gathers to 1 x 1.732 cm
        Shrinkage  50% in width, 13.4% in height
        Mark       30 x 12 repeats: 61 x 25 dots, 1 x 1 cm apart
        Cloth      60 x 24 cm from the first dot to the last, before seam allowances
        Sew        750 knots of 1,500 dots, which gathers 1,525 dots into 775 points
        Finished   about 30 x 20.785 cm, for a panel of 30 x 20 cm
        Stretch    none
        Saved      smocking/dots.svg and smocking/gathered.svg

        """,
    }
  })
}

test "a panel in inches that fits exactly gets no extra repeat" with scenarios {
  with_tool(() => {
    planned = run_pattern(honeycomb.replace("10mm", "3/8in"), "--width 12in --height 1/2in")
    expect planned.stdout.contains(
      "Mark       32 x 1 repeats: 65 x 3 dots, 0.375 x 0.375 in apart\n"
    )
  })
}

test "gingham at six checks to the inch takes 72 repeats to the foot" with scenarios {
  with_tool(() => {
    planned = run_pattern(honeycomb.replace("10mm", "1/6in"), "--width 12in --height 1/4in")
    expect planned.stdout.contains("Mark       72 x 1 repeats")
  })
}

type Part = Int where 1 <= it <= 25

// Cloth with no ties keeps its size, so the panel here is just that many spacings each way.
test "a panel that's a whole number of repeats, as written, gets that number" (
  numerator: Part,
  denominator: Part,
  across: Part,
  down: Part,
) with scenarios {
  with_tool(() => {
    planned = run_pattern(
      "repeat 1 x 1\nspacing {numerator}/{denominator}in",
      "--width {across * numerator}/{denominator}in --height {down * numerator}/{denominator}in",
    )
    expect planned.stdout.contains("Mark       {across} x {down} repeats")
  })
}

test "a preview that would stretch the cloth is flagged" with scenarios {
  with_tool(() => {
    expect run_command("honeycomb --width 30cm --height 2cm --fullness 2").exit_code == 0

    pulled = run_command("honeycomb --width 30cm --height 2cm --fullness 1.6")
    expect pulled.exit_code == 4
    expect pulled.stdout.contains("Mark       24 x 2 repeats")
    expect pulled.stdout.contains(
      "Stretch    WOULD STRETCH the 1 cm of cloth between dots 2,0 and 1,0 by 25%\n"
    )
    expect pulled.stderr
      == "smock: this preview would stretch the cloth, so try --fullness 2, or leave it out\n"
  })
}

fn advice_to_try(fullness: Str) -> Text {
  "smock: this preview would stretch the cloth, so try --fullness {fullness}, or leave it out\n"
}

test "a flagged plan names a fullness that works" with scenarios {
  with_tool(() => {
    text = honeycomb.replace("10mm", "16mm x 10mm")
    expect run_pattern(text, "--width 30cm --height 10cm --fullness 1.6") == CommandResult {
      exit_code: 4,
      stderr: advice_to_try("2.27"),
      stdout: """
        Repeat     3.2 x 2 cm gathers to 2 x 1.414 cm
        Shrinkage  37.5% in width, 29.3% in height
        Mark       15 x 8 repeats: 31 x 17 dots, 1.6 x 1 cm apart
        Cloth      48 x 16 cm from the first dot to the last, before seam allowances
        Sew        255 knots of 510 dots, which gathers 527 dots into 272 points
        Finished   about 30 x 11.314 cm, for a panel of 30 x 10 cm
        Stretch    WOULD STRETCH the 1.6 cm of cloth between dots 2,0 and 1,0 by 25%
        Saved      smocking/dots.svg and smocking/gathered.svg

        """,
    }

    expect run_pattern(text, "--width 30cm --height 10cm --fullness 2.27") == CommandResult {
      stdout: """
        Repeat     3.2 x 2 cm gathers to 1.41 x 1.419 cm
        Shrinkage  55.9% in width, 29.1% in height
        Mark       22 x 8 repeats: 45 x 17 dots, 1.6 x 1 cm apart
        Cloth      70.4 x 16 cm from the first dot to the last, before seam allowances
        Sew        374 knots of 748 dots, which gathers 765 dots into 391 points
        Finished   about 31.013 x 11.35 cm, for a panel of 30 x 10 cm
        Stretch    none
        Saved      smocking/dots.svg and smocking/gathered.svg

        """,
    }
  })
}

test "an exact fullness isn't rounded up" with scenarios {
  with_tool(() => {
    text = honeycomb.replace("10mm", "10mm x 15mm")
    expect run_pattern(text, "--width 12in --height 4in --fullness 1.6") == CommandResult {
      exit_code: 4,
      stderr: advice_to_try("2"),
      stdout: """
        Repeat     0.787 x 1.181 in gathers to 0.492 x 1.114 in
        Shrinkage  37.5% in width, 5.7% in height
        Mark       25 x 4 repeats: 51 x 9 dots, 0.394 x 0.591 in apart
        Cloth      19.685 x 4.724 in from the first dot to the last, before seam allowances
        Sew        225 knots of 450 dots, which gathers 459 dots into 234 points
        Finished   about 12.303 x 4.454 in, for a panel of 12 x 4 in
        Stretch    WOULD STRETCH the 0.394 in of cloth between dots 2,0 and 1,0 by 25%
        Saved      smocking/dots.svg and smocking/gathered.svg

        """,
    }
  })
}

test "the fullness to try has up to two places, and no trailing zeros" with scenarios {
  (text, fullness) = each(
    ("repeat 4 x 2\nspacing 1/2in\ntie 0,0 1,1 2,0\ntie 2,1 3,2 4,1", "2.83"),
    ("repeat 11 x 1\nspacing 10mm\ntie 0,0 1,0", "1.1"),
    ("repeat 21 x 21\nspacing 3/8in\ntie 1,1 2,1 2,2 1,2", "1.05"),
    ("repeat 4 x 1\nspacing 10mm\ntie 0,0 1,0", "1.34"),
    ("repeat 10 x 1\nspacing 10mm\ntie 0,0 9,0", "10"),
  )
  with_tool(() => {
    size = "--width 30cm --height 2cm"
    expect run_pattern(text, "{size} --fullness 1").stderr == advice_to_try(fullness)
    expect run_pattern(text, "{size} --fullness {fullness}").exit_code == 0
  })
}

test "no fullness is named if the ties leave no width to go by" with scenarios {
  with_tool(() => {
    pulled = run_pattern(
      "repeat 2x1\nspacing 1mm\ntie 0,0 2999,0",
      "--width 1mm --height 1mm --fullness 2",
    )
    expect pulled.exit_code == 4
    expect pulled.stderr
      == "smock: this preview would stretch the cloth, since the ties gather a repeat to nothing\n"
  })
}

test "a slight stretch is flagged too" with scenarios {
  with_tool(() => {
    // These 220 repeats can open to 220 cm, and no further.
    pulled = run_command("honeycomb --width 221cm --height 1cm --fullness 1.991")
    expect pulled.stdout.contains("Mark       220 x 1 repeats")
    expect pulled.exit_code == 4
    expect pulled.stdout.contains("WOULD STRETCH the 1 cm of cloth")
  })
}

test "a fullness is a number from 1 up" with scenarios {
  with_tool(() => {
    fullness = each("0.9", "0", "-2", "nan", "inf", "wide")
    expect run_command("honeycomb --width 1cm --height 1cm --fullness={fullness}").exit_code == 2
  })
}

test "a huge fullness isn't blamed on the ties" with scenarios {
  with_tool(() => {
    expect run_pattern("repeat 1 x 1\nspacing 10mm", "--width 30cm --height 30cm --fullness 1e12")
      == refusal("the panel needs 300001 x 31 dots, and a plan can have at most 4,000,000")
  })
}

test "a pattern that can't be planned is refused with the reason" with scenarios {
  with_tool(() => {
    expect run_pattern("") == refusal("the pattern needs a line such as `repeat 2 x 2`")
    expect run_pattern(honeycomb + "tie 0,0")
      == refusal("line 5: a tie needs at least two different dots")
    expect run_pattern(honeycomb + "tie 1,0 2,0") == refusal(
      "the tie from 1,0 to 2,0 makes a chain that runs through every repeat in its line and draws them all into one point, so no number of repeats can cover a panel"
    )
    expect run_pattern("repeat 2x1\nspacing 1mm\ntie 0,0 9999,0")
      == refusal("the ties gather a repeat to nothing, so no number of repeats can cover a panel")
    expect run_pattern(honeycomb, "--width 3000cm --height 3000cm")
      == refusal("the panel needs 6001 x 3467 dots, and a plan can have at most 4,000,000")
  })
}

test "a picture never replaces the pattern" with scenarios {
  with_tool(() => {
    name = each("dots.svg", "gathered.svg")
    write_file(name, honeycomb)
    expect run_command("{name} --width 1cm --height 1cm --out .").exit_code == 2
    expect read_file(name) == honeycomb
  })
}

test "a run that's refused for the pattern's sake leaves the earlier chart" with scenarios {
  with_tool(() => {
    write_file("gathered.svg", honeycomb)
    write_file("dots.svg", "an earlier chart")
    expect run_command("gathered.svg --width 1cm --height 1cm --out .").exit_code == 2
    expect read_file("dots.svg") == "an earlier chart"
  })
}

test "a run replaces both pictures of an earlier one, and so its warning" with scenarios {
  with_tool(() => {
    for (fullness, is_flagged) in [("2", false), ("1.6", true), ("3", false)] {
      _ = run_command("honeycomb --width 3cm --height 2cm --fullness {fullness}")
      for name in ["smocking/dots.svg", "smocking/gathered.svg"] {
        expect read_file(name)?.contains("WOULD STRETCH") == is_flagged
      }
    }
  })
}

fn in_mm(micrometers: Int) -> Text { "{micrometers / 1000}.{(micrometers % 1000).zero_pad(3)}mm" }

fn pattern_file(given: pattern.Pattern) -> Text {
  "repeat {given.repeat.columns} x {given.repeat.rows}\n"
    + "spacing {in_mm(given.column_spacing)} x {in_mm(given.row_spacing)}\n"
    + given.ties.map(tie => "tie {tie.from} {tie.to}\n").join("")
}

// The report and the pictures are checked against the model in their own modules' tests.
test "the command prints and saves the plan for the pattern and panel that it's given" (
  job: Job,
  opening: Percent?,
) with scenarios {
  given = job.sketch.sewable()
  fullness = opening.map(percent => samples.fullness_for(relax.relax(given), percent))
  planned = if opening is some(percent) { job.plan_opened_to(percent) } else { job.plan() }
  var options =
    "--width {in_mm(planned.panel.width)} --height {in_mm(planned.panel.height)} --out here"
  if fullness is some(ratio) { options.add(" --fullness {ratio}") }

  with_tool(() => {
    ran = run_pattern(pattern_file(given), options)
    expect ran.stdout
      == report.report(planned, :mm) + "Saved      here/dots.svg and here/gathered.svg\n"
    expect read_file("here/dots.svg") == chart.chart(planned, :mm)
    expect read_file("here/gathered.svg") == preview.preview(planned, :mm)
    expect ran.exit_code == if planned.stretch is none { 0 } else { 4 }
    expect (ran.stderr == "") == (planned.stretch is none)
  })
}

test "running again with the fullness that's named is never flagged" (sketch: Sketch, seed: u64?)
    with scenarios {
  set_time_limit(120s)
  given = if seed is some(drawn) {
    samples.sparse(drawn, reach: 2, spacing_digits: 2)
  } else {
    sketch.sewable()
  }

  usual = relax.relax(given)
  size = "--width {in_mm(2 * given.flat_width())} --height {in_mm(2 * usual.height)}"
  with_tool(() => {
    pulled = run_pattern(pattern_file(given), "{size} --fullness 1")
    if pulled.exit_code == 0 { return }

    hundredths = (100 * given.flat_width()).ceil_div(usual.width)
    fullness = "{F64(hundredths) / 100.0}"
    expect pulled.stderr == advice_to_try(fullness)
    expect run_pattern(pattern_file(given), "{size} --fullness {fullness}").exit_code == 0
  })
}

test "a picture that can't be saved exits with 3, and prints no plan" with scenarios {
  with_tool(() => {
    failed = run_command("honeycomb --width 1cm --height 1cm --out honeycomb")
    expect failed.exit_code == 3 and failed.stdout == ""
  })
}

test "a wrong command line exits with 2" with scenarios {
  with_tool(() => {
    expect run_command("missing --width 1cm --height 1cm")
      == CommandResult { exit_code: 2, stderr: "smock: \"missing\": no such file or folder\n" }
    expect run_command("honeycomb --width 1cm").exit_code == 2

    no_unit = run_command("honeycomb --width 30 --height 1cm")
    expect no_unit.exit_code == 2 and no_unit.stderr.contains("with its unit")
    expect run_command("--help").stdout.contains("--width LENGTH")
  })
}

test "a bodice panel takes four pages of A4" with scenarios {
  with_tool(() => {
    text = "repeat 2 x 2\nspacing 10mm x 15mm\ntie 0,0 1,0\ntie 1,1 2,1"
    expect run_pattern(text, "--width 30cm --height 8cm --fullness 3 --paper a4") == CommandResult {
      stdout: """
        Repeat     2 x 3 cm gathers to 0.667 x 2.925 cm
        Shrinkage  66.7% in width, 2.5% in height
        Mark       45 x 3 repeats: 91 x 7 dots, 1 x 1.5 cm apart
        Cloth      90 x 9 cm from the first dot to the last, before seam allowances
        Sew        315 knots of 630 dots, which gathers 637 dots into 322 points
        Finished   about 30.002 x 8.775 cm, for a panel of 30 x 8 cm
        Stretch    none
        Print      4 pages of A4, sideways, 4 across and 1 down
        Saved      smocking/dots.svg, smocking/gathered.svg and smocking/dots-pages.html

        """,
    }
  })
}

test "a lattice in inches is printed on Letter" with scenarios {
  with_tool(() => {
    text = "repeat 2 x 2\nspacing 25.4mm x 25.4mm\ntie 0,0 1,1\ntie 2,1 1,2"
    expect run_pattern(text, "--width 9in --height 6in --paper letter") == CommandResult {
      stdout: """
        Repeat     2 x 2 in gathers to 1 x 1 in
        Shrinkage  50% in width, 50% in height
        Mark       9 x 6 repeats: 19 x 13 dots, 1 x 1 in apart
        Cloth      18 x 12 in from the first dot to the last, before seam allowances
        Sew        108 knots of 216 dots, which gathers 247 dots into 139 points
        Finished   about 9 x 6 in, for a panel of 9 x 6 in
        Stretch    none
        Print      4 pages of Letter, sideways, 2 across and 2 down
        Saved      smocking/dots.svg, smocking/gathered.svg and smocking/dots-pages.html

        """,
    }
  })
}

test "a small chart takes one page" with scenarios {
  with_tool(() => {
    text = "repeat 2 x 2\nspacing 10mm x 15mm\ntie 0,0 1,0\ntie 1,1 2,1"
    expect run_pattern(text, "--width 12cm --height 14cm --paper A4") == CommandResult {
      stdout: """
        Repeat     2 x 3 cm gathers to 1 x 2.828 cm
        Shrinkage  50% in width, 5.7% in height
        Mark       12 x 5 repeats: 25 x 11 dots, 1 x 1.5 cm apart
        Cloth      24 x 15 cm from the first dot to the last, before seam allowances
        Sew        132 knots of 264 dots, which gathers 275 dots into 143 points
        Finished   about 12 x 14.142 cm, for a panel of 12 x 14 cm
        Stretch    none
        Print      1 page of A4, sideways, 1 across and 1 down
        Saved      smocking/dots.svg, smocking/gathered.svg and smocking/dots-pages.html

        """,
    }
  })
}

test "the pages are upright if sideways takes as many" with scenarios {
  with_tool(() => {
    text = "repeat 4 x 1\nspacing 10mm x 20mm\ntie 3,0 6,0"
    expect run_pattern(text, "--width 6cm --height 10cm --paper a4") == CommandResult {
      stdout: """
        Repeat     4 x 2 cm gathers to 1 x 2 cm
        Shrinkage  75% in width, 0% in height
        Mark       6 x 5 repeats: 27 x 6 dots, 1 x 2 cm apart
        Cloth      26 x 10 cm from the first dot to the last, before seam allowances
        Sew        36 knots of 72 dots, which gathers 162 dots into 126 points
        Finished   about 6 x 10 cm, for a panel of 6 x 10 cm
        Stretch    none
        Print      2 pages of A4, upright, 2 across and 1 down
        Saved      smocking/dots.svg, smocking/gathered.svg and smocking/dots-pages.html

        """,
    }
  })
}

test "a flagged plan gets its pages, and still exits with 4" with scenarios {
  with_tool(() => {
    text = "repeat 2 x 2\nspacing 10mm x 15mm\ntie 0,0 1,0\ntie 1,1 2,1"
    expect run_pattern(text, "--width 12in --height 4in --fullness 1.6 --paper a3 --out bodice")
      == CommandResult {
        exit_code: 4,
        stderr: advice_to_try("2"),
        stdout: """
          Repeat     0.787 x 1.181 in gathers to 0.492 x 1.114 in
          Shrinkage  37.5% in width, 5.7% in height
          Mark       25 x 4 repeats: 51 x 9 dots, 0.394 x 0.591 in apart
          Cloth      19.685 x 4.724 in from the first dot to the last, before seam allowances
          Sew        225 knots of 450 dots, which gathers 459 dots into 234 points
          Finished   about 12.303 x 4.454 in, for a panel of 12 x 4 in
          Stretch    WOULD STRETCH the 0.394 in of cloth between dots 2,0 and 1,0 by 25%
          Print      2 pages of A3, upright, 2 across and 1 down
          Saved      bodice/dots.svg, bodice/gathered.svg and bodice/dots-pages.html

          """,
      }
  })
}

test "the pages are sideways if only that way holds two columns" with scenarios {
  with_tool(() => {
    text = "repeat 2 x 1\nspacing 180mm x 10mm\ntie 0,0 1,0"
    expect run_pattern(text, "--width 36cm --height 20cm --paper a4") == CommandResult {
      stdout: """
        Repeat     36 x 1 cm gathers to 18 x 1 cm
        Shrinkage  50% in width, 0% in height
        Mark       2 x 20 repeats: 5 x 21 dots, 18 x 1 cm apart
        Cloth      72 x 20 cm from the first dot to the last, before seam allowances
        Sew        42 knots of 84 dots, which gathers 105 dots into 63 points
        Finished   about 36 x 20 cm, for a panel of 36 x 20 cm
        Stretch    none
        Print      8 pages of A4, sideways, 4 across and 2 down
        Saved      smocking/dots.svg, smocking/gathered.svg and smocking/dots-pages.html

        """,
    }
  })
}

fn saved_files() -> List<Text?> {
  ["dots.svg", "gathered.svg", "dots-pages.html"].map(name => read_file("smocking/{name}"))
}

test "a chart that can't be printed is refused, and the earlier files stay" with scenarios {
  (spacing, side, message) = each(
    (
      "180mm",
      "36cm",
      "the dots are too far apart for A4 paper, since a page has to hold two columns and two rows",
    ),
    ("20mm", "150cm", "the chart needs 266 pages of A4, and can have at most 200"),
  )
  with_tool(() => {
    _ = run_command("honeycomb --width 3cm --height 2cm --paper a3")
    before = saved_files()
    lattice = "repeat 2 x 2\nspacing {spacing}\ntie 0,0 1,1\ntie 2,1 1,2"
    expect run_pattern(lattice, "--width {side} --height {side} --paper a4") == refusal(message)
    expect saved_files() == before and not before.has(none)
  })
}

test "any other paper is a wrong command line" with scenarios {
  with_tool(() => {
    wrong = run_command("honeycomb --width 1cm --height 1cm --paper={each("a5", "", "4")}")
    expect wrong.exit_code == 2 and wrong.stderr.contains("a4, a3 or letter")
  })
}

test "--paper saves the plan's pages, and changes neither the plan nor the pictures" (
  job: Job,
  on: Paper,
) with scenarios {
  planned = job.plan()
  division = paper.divide(planned.layout.pattern, planned.grid, on)
  options =
    "--width {in_mm(planned.panel.width)} --height {in_mm(planned.panel.height)} --paper {on}"
  with_tool(() => {
    ran = run_pattern(pattern_file(planned.layout.pattern), options)
    expect ran.exit_code == 0 and ran.stdout.starts_with(report.report(planned, :mm) + "Print ")
    expect saved_files() == [
      chart.chart(planned, :mm),
      preview.preview(planned, :mm),
      pages.pages(planned, division, :mm),
    ]
  })
}

test "the pages never replace the pattern" with scenarios {
  with_tool(() => {
    write_file("dots-pages.html", honeycomb)
    expect run_command("dots-pages.html --width 1cm --height 1cm --paper a4 --out .").exit_code == 2
    expect read_file("dots-pages.html") == honeycomb and read_file("dots.svg") is none
  })
}

test "a run without --paper removes an earlier run's pages, and reports as before" with scenarios {
  with_tool(() => {
    command = "honeycomb --width 3cm --height 2cm --fullness {each("2", "1.6")}"
    usual = run_command(command)
    _ = run_command("honeycomb --width 9cm --height 2cm --paper a4")
    expect read_file("smocking/dots-pages.html") is not none
    expect run_command(command) == usual
    expect read_file("smocking/dots-pages.html") is none
  })
}

test "a refused run removes no pages" with scenarios {
  with_tool(() => {
    write_file("dots-pages.html", "earlier pages")
    write_file("gathered.svg", honeycomb)
    (command, code) = each(("gathered.svg --width 1cm", 2), ("honeycomb --width 100000cm", 1))
    expect run_command("{command} --height 100cm --out .").exit_code == code
    expect read_file("dots-pages.html") == "earlier pages"
  })
}

test "a pattern that's named like the pages isn't removed" with scenarios {
  with_tool(() => {
    write_file("dots-pages.html", honeycomb)
    expect run_command("dots-pages.html --width 1cm --height 1cm --out .").exit_code == 0
    expect read_file("dots-pages.html") == honeycomb
  })
}

test "whatever fails, a chart is never left beside another plan's pages" with scenarios {
  option = each("", "--paper a4")
  with_tool(() => {
    _ = run_command("honeycomb --width 1cm --height 1cm --paper a4")
    ran = simulate(() => run_command("honeycomb --width 2cm --height 1cm {option}"))
    is_new = saved_files().map(file => file?.contains("2 x 1 repeats"))
    if is_new[2] is some(has_new_pages) { expect is_new[0] == has_new_pages }
    if ran.stdout != "" {
      expect is_new == [true, true, if option == "" { none } else { true }]
    }
  })
}

test "two runs at once leave the files of just one" with scenarios {
  with_tool(
    () => scenarios.check_concurrent(
      "honeycomb --width 1cm --height 1cm {each("", "--paper a4")}",
      "honeycomb --width 2cm --height 1cm {each("", "--paper a3")}",
    )
  )
}

const bodice = "repeat 2 x 2\nspacing 10mm x 15mm\ntie 0,0 1,0\ntie 1,1 2,1"

test "a plan that fits the cloth says how much is to spare" with scenarios {
  with_tool(() => {
    options = "--width 30cm --height 8cm --fullness 3 --cloth 112cm"
    expect run_pattern(bodice, options) == CommandResult {
      stdout: """
        Repeat     2 x 3 cm gathers to 0.667 x 2.925 cm
        Shrinkage  66.7% in width, 2.5% in height
        Mark       45 x 3 repeats: 91 x 7 dots, 1 x 1.5 cm apart
        Cloth      90 x 9 cm from the first dot to the last, before seam allowances
        Fits       a width of 112 cm, with 22 cm to spare
        Sew        315 knots of 630 dots, which gathers 637 dots into 322 points
        Finished   about 30.002 x 8.775 cm, for a panel of 30 x 8 cm
        Stretch    none
        Saved      smocking/dots.svg and smocking/gathered.svg

        """,
    }
  })
}

test "an exact fit counts, and the cloth may be in another unit" with scenarios {
  with_tool(() => {
    options = "--width 30cm --height 8cm --cloth 600mm"
    expect run_pattern(bodice, options) == CommandResult {
      stdout: """
        Repeat     2 x 3 cm gathers to 1 x 2.828 cm
        Shrinkage  50% in width, 5.7% in height
        Mark       30 x 3 repeats: 61 x 7 dots, 1 x 1.5 cm apart
        Cloth      60 x 9 cm from the first dot to the last, before seam allowances
        Fits       a width of 60 cm, with 0 cm to spare
        Sew        210 knots of 420 dots, which gathers 427 dots into 217 points
        Finished   about 30 x 8.485 cm, for a panel of 30 x 8 cm
        Stretch    none
        Saved      smocking/dots.svg and smocking/gathered.svg

        """,
    }
  })
}

test "a plan that fits is saved and flagged as it is without --cloth" with scenarios {
  with_tool(() => {
    options =
      "--width 30cm --height 8cm --paper a4 {each("", "--fullness 3.001", "--fullness 1.6")}"
    (usual, files) = (run_pattern(bodice, options), saved_files())
    fitted = run_pattern(bodice, "{options} --cloth 112cm")
    expect (fitted.exit_code, fitted.stderr) == (usual.exit_code, usual.stderr)
    expect fitted.stdout.lines().filter(line => not line.starts_with("Fits"))
      == usual.stdout.lines()
    expect saved_files() == files
  })
}

test "the cloth doesn't limit the height" with scenarios {
  with_tool(() => {
    expect run_pattern(bodice, "--width 1cm --height 30cm --cloth 2cm").stdout
      .contains("Cloth      2 x 33 cm")
  })
}

test "cloth that's too narrow is refused, and the earlier files stay" with scenarios {
  (cloth, reason) = each(
    ("1cm", " for the dots, even at fullness 1"),
    ("25cm", " for the dots, even at fullness 1"),
    ("30cm", ", since the dots only fit at fullness 1 or less, which would stretch it"),
    ("599.999mm", ", since the dots only fit at fullness 1.93 or less, which would stretch it"),
  )
  fullness = each("--fullness 3", "")
  with_tool(() => {
    _ = run_command("honeycomb --width 3cm --height 2cm --paper a3")
    before = saved_files()
    expect run_pattern(bodice, "--width 30cm --height 8cm {fullness} --cloth {cloth}")
      == refusal("the cloth is too narrow{reason}")
    expect saved_files() == before and not before.has(none)
  })
}

test "a bad width of cloth is a wrong command line" with scenarios {
  with_tool(() => {
    cloth = each("112", "0cm", "-1cm", "", "100001cm")
    wrong = run_pattern(bodice, "--width 30cm --height 8cm --cloth={cloth}")
    expect wrong.exit_code == 2 and wrong.stdout == "" and wrong.stderr.contains("--cloth")
  })
}

test "a plan that doesn't fit gets the greatest fullness that does" with scenarios {
  with_tool(() => {
    options = "--width 40cm --height 8cm --fullness 3 --cloth 112cm"
    expect run_pattern(bodice, options) == CommandResult {
      stdout: """
        Repeat     2 x 3 cm gathers to 0.714 x 2.914 cm
        Shrinkage  64.3% in width, 2.9% in height
        Mark       56 x 3 repeats: 113 x 7 dots, 1 x 1.5 cm apart
        Cloth      112 x 9 cm from the first dot to the last, before seam allowances
        Fits       a width of 112 cm at fullness 2.8, with 0 cm to spare
        Sew        392 knots of 784 dots, which gathers 791 dots into 399 points
        Finished   about 40.001 x 8.741 cm, for a panel of 40 x 8 cm
        Stretch    none
        Saved      smocking/dots.svg and smocking/gathered.svg

        """,
    }
  })
}

test "the pages are for the lowered fullness, and the cloth is shown in the panel's unit"
    with scenarios {
  with_tool(() => {
    text = "repeat 2 x 2\nspacing 9.525mm x 12.7mm\ntie 0,0 1,0\ntie 1,1 2,1"
    options = "--width 16in --height 3in --fullness 3.5 --cloth 110cm --paper letter"
    expect run_pattern(text, options) == CommandResult {
      stdout: """
        Repeat     0.75 x 1 in gathers to 0.281 x 0.96 in
        Shrinkage  62.5% in width, 4% in height
        Mark       57 x 4 repeats: 115 x 9 dots, 0.375 x 0.5 in apart
        Cloth      42.75 x 4 in from the first dot to the last, before seam allowances
        Fits       a width of 43.307 in at fullness 2.67, with 0.557 in to spare
        Sew        513 knots of 1,026 dots, which gathers 1,035 dots into 522 points
        Finished   about 16.012 x 3.839 in, for a panel of 16 x 3 in
        Stretch    none
        Print      5 pages of Letter, sideways, 5 across and 1 down
        Saved      smocking/dots.svg, smocking/gathered.svg and smocking/dots-pages.html

        """,
    }
  })
}

test "the estimate is lowered too, where the cloth can open further" with scenarios {
  with_tool(() => {
    text = "repeat 2 x 2\nspacing 20mm x 10mm\ntie 0,0 1,0\ntie 1,1 2,1"
    options = "--width 48cm --height 4cm --cloth 130cm"
    expect run_pattern(text, options) == CommandResult {
      stdout: """
        Repeat     4 x 2 cm gathers to 1.504 x 1.319 cm
        Shrinkage  62.4% in width, 34.1% in height
        Mark       32 x 4 repeats: 65 x 9 dots, 2 x 1 cm apart
        Cloth      128 x 8 cm from the first dot to the last, before seam allowances
        Fits       a width of 130 cm at fullness 2.66, with 2 cm to spare
        Sew        288 knots of 576 dots, which gathers 585 dots into 297 points
        Finished   about 48.122 x 5.274 cm, for a panel of 48 x 4 cm
        Stretch    none
        Saved      smocking/dots.svg and smocking/gathered.svg

        """,
    }
  })
}

test "the columns that the last knots need have to fit too" with scenarios {
  with_tool(() => {
    text = "repeat 4 x 2\nspacing 10mm x 15mm\ntie 0,0 2,0\ntie 3,1 5,1"
    options = "--width 30cm --height 5cm --fullness 3 --cloth 88cm"
    expect run_pattern(text, options) == CommandResult {
      stdout: """
        Repeat     4 x 3 cm gathers to 1.429 x 3 cm
        Shrinkage  64.3% in width, 0% in height
        Mark       21 x 2 repeats: 86 x 5 dots, 1 x 1.5 cm apart
        Cloth      85 x 6 cm from the first dot to the last, before seam allowances
        Fits       a width of 88 cm at fullness 2.8, with 3 cm to spare
        Sew        105 knots of 210 dots, which gathers 430 dots into 325 points
        Finished   about 30.001 x 6 cm, for a panel of 30 x 5 cm
        Stretch    none
        Saved      smocking/dots.svg and smocking/gathered.svg

        """,
    }
  })
}

test "a lowered plan's files are those of the fullness that it names" with scenarios {
  with_tool(() => {
    size = "--width 40cm --height 8cm --paper a4"
    _ = run_pattern(bodice, "{size} --fullness 2.8")
    by_hand = saved_files()
    _ = run_pattern(bodice, "{size} --fullness 3")
    expect saved_files() != by_hand

    // At fullness 300 the chart would take too many pages.
    lowered = run_pattern(bodice, "{size} --fullness {each("3", "300")} --cloth 112cm")
    expect lowered.stdout.contains(" at fullness 2.8, ") and saved_files() == by_hand
  })
}

test "the fullness to try isn't flagged on the same cloth" with scenarios {
  // The plan at 1.6 spans 48 cm, and the one at 2.27 spans 70.4 cm.
  (cloth, code, line) = each(
    ("70.4cm", 0, "Fits       a width of 70.4 cm, with 0 cm to spare"),
    ("64cm", 0, "Fits       a width of 64 cm at fullness 2.13, with 0 cm to spare"),
    ("48cm", 1, "too narrow"),
  )
  with_tool(() => {
    text = honeycomb.replace("10mm", "16mm x 10mm")
    options = "--width 30cm --height 10cm --cloth {cloth}"
    expect run_pattern(text, "{options} --fullness 1.6").stderr
      == if code == 0 { advice_to_try("2.27") } else { no_advice }

    again = run_pattern(text, "{options} --fullness 2.27")
    expect again.exit_code == code and (again.stdout + again.stderr).contains(line)
  })
}

const sixteenths = "repeat 2 x 2\nspacing 3/16in x 3/8in\ntie 0,0 1,0\ntie 1,1 2,1"

test "192 spacings of 3/16in are just 36 in" with scenarios {
  with_tool(() => {
    size = "--width 18in --height 3in"
    expect run_pattern(sixteenths, size).stdout.contains("Cloth      36 x 3.75 in ")
    expect run_pattern(sixteenths, "{size} --cloth 36in").stdout
      .contains("Fits       a width of 36 in, with 0 in to spare\n")
  })
}

test "a fullness that fits exactly in sixteenths isn't lowered" with scenarios {
  with_tool(() => {
    text = sixteenths.replace("3/8in", "1/2in")
    expect run_pattern(text, "--width 1in --height 1.5in --fullness 3 --cloth 3in")
      == CommandResult {
        stdout: """
          Repeat     0.375 x 1 in gathers to 0.125 x 0.992 in
          Shrinkage  66.7% in width, 0.8% in height
          Mark       8 x 2 repeats: 17 x 5 dots, 0.188 x 0.5 in apart
          Cloth      3 x 2 in from the first dot to the last, before seam allowances
          Fits       a width of 3 in, with 0 in to spare
          Sew        40 knots of 80 dots, which gathers 85 dots into 45 points
          Finished   about 1 x 1.984 in, for a panel of 1 x 1.5 in
          Stretch    none
          Saved      smocking/dots.svg and smocking/gathered.svg

          """,
      }
  })
}

test "pleats in sixteenths fit their own span, and no less" with scenarios {
  with_tool(() => {
    (text, size) =
      ("repeat 12 x 1\nspacing 3/16in x 1in\ntie 0,0 8,0", "--width 2.9in --height 2.5in")
    expect run_pattern(text, "{size} --cloth 9in") == CommandResult {
      stdout: """
        Repeat     2.25 x 1 in gathers to 0.75 x 1 in
        Shrinkage  66.7% in width, 0% in height
        Mark       4 x 3 repeats: 49 x 4 dots, 0.188 x 1 in apart
        Cloth      9 x 3 in from the first dot to the last, before seam allowances
        Fits       a width of 9 in, with 0 in to spare
        Sew        16 knots of 32 dots, which gathers 196 dots into 180 points
        Finished   about 3 x 3 in, for a panel of 2.9 x 2.5 in
        Stretch    none
        Saved      smocking/dots.svg and smocking/gathered.svg

        """,
    }

    short = run_pattern(text, "{size} --cloth 8.999in")
    expect short.exit_code == 1 and short.stdout == "" and short.stderr.contains("too narrow")
  })
}

// A spacing as it's written, and its micrometers as a numerator and a denominator.
data Fraction { text: Text, above: Int, below: Int }

fn fraction(above: Part, below: Part, unit: length.Unit, is_decimal: Bool) -> Fraction {
  if is_decimal {
    places = 4 * 100 * above + below
    return Fraction {
      text: "1.{places.zero_pad(5)}{unit.suffix()}",
      above: (100_000 + places) * unit.micrometers,
      below: 100_000,
    }
  }

  Fraction {
    text: "1-{above}/{below}{unit.suffix()}",
    above: (below + above) * unit.micrometers,
    below,
  }
}

type Parts = (Part, Part, length.Unit, Bool)

test "the dots span the spacing as written times their spacings, wherever that's shown or used" (
  written: (Parts, Parts),
  columns: Part,
  rows: Part,
) with scenarios {
  [across, down] =
    [written.0, written.1].map(it => fraction(it.0, it.1, it.2, it.3)) else panic("there are two")
  width = (columns * across.above).ceil_div(across.below)
  height = (rows * down.above).ceil_div(down.below)
  text = "repeat 1 x 1\nspacing {across.text} x {down.text}"
  size = "--width {in_mm(width)} --height {in_mm(height)}"
  with_tool(() => {
    span = length.Unit.mm.show_size(width, height)
    fitted = run_pattern(text, "{size} --cloth {in_mm(width)}").stdout
    expect fitted.contains("Cloth      {span} from ") and fitted.contains(" mm, with 0 mm to spare")
    expect run_pattern(text, "{size} --cloth {in_mm(width - 1)}").stderr.contains("too narrow")

    svg = read_file("smocking/dots.svg") else panic("the chart is missing")
    last = picture.centers(svg, "dots").last() else panic("the chart has no dots")
    expect svg.contains(", over {span}<")
    expect width - 1 <= last.x <= width and height - 1 <= last.y <= height
  })
}

const flowers = "repeat 4 x 4\nspacing 10mm\ntie 1,1 2,1 2,2 1,2"

test "cloth that only holds the pattern's own fullness gets that plan" with scenarios {
  with_tool(() => {
    size = "--width 60cm --height 9cm"
    expect run_pattern(flowers, "{size} --fullness 1.5 --cloth 83.9cm") == CommandResult {
      stdout: """
        Repeat     4 x 4 cm gathers to 3 x 3 cm
        Shrinkage  25% in width, 25% in height
        Mark       20 x 3 repeats: 81 x 13 dots, 1 x 1 cm apart
        Cloth      80 x 12 cm from the first dot to the last, before seam allowances
        Fits       a width of 83.9 cm at the pattern's own fullness, with 3.9 cm to spare
        Sew        60 knots of 240 dots, which gathers 1,053 dots into 873 points
        Finished   about 60 x 9 cm, for a panel of 60 x 9 cm
        Stretch    none
        Saved      smocking/dots.svg and smocking/gathered.svg

        """,
    }

    expect run_pattern(flowers, "{size} --fullness 1.5 --cloth 79.9cm") == refusal(
      "the cloth is too narrow, since the dots only fit at fullness 1.26 or less, which would stretch it"
    )
  })
}

test "at the pattern's own fullness, the files are those of a run without one" with scenarios {
  with_tool(() => {
    size = "--width 60cm --height 9cm --paper a4"
    _ = run_pattern(flowers, size)
    usual = saved_files()
    _ = run_pattern(flowers, "{size} --fullness 1.5")
    expect run_pattern(flowers, "{size} --fullness 1.5 --cloth 80cm").exit_code == 0
    expect saved_files() == usual
  })
}

const no_advice = "smock: this preview would stretch the cloth, and the cloth is too narrow for a plan that wouldn't\n"

test "advice is only given if the cloth is wide enough to follow it" with scenarios {
  (cloth, spare, message) = each((50, 2, no_advice), (60, 12, advice_to_try("2")))
  with_tool(() => {
    options = "--width 30cm --height 8cm --fullness 1.6 --cloth {cloth}cm"
    expect run_pattern(bodice, options) == CommandResult {
      exit_code: 4,
      stderr: message,
      stdout: """
        Repeat     2 x 3 cm gathers to 1.25 x 2.828 cm
        Shrinkage  37.5% in width, 5.7% in height
        Mark       24 x 3 repeats: 49 x 7 dots, 1 x 1.5 cm apart
        Cloth      48 x 9 cm from the first dot to the last, before seam allowances
        Fits       a width of {cloth} cm, with {spare} cm to spare
        Sew        168 knots of 336 dots, which gathers 343 dots into 175 points
        Finished   about 30 x 8.485 cm, for a panel of 30 x 8 cm
        Stretch    WOULD STRETCH the 1 cm of cloth between dots 2,0 and 1,0 by 25%
        Saved      smocking/dots.svg and smocking/gathered.svg

        """,
    }

    expect read_file("smocking/dots.svg")?.contains("24 x 3 repeats") == true
  })
}

// The cloth is anywhere from what the flagged plan needs to half as much again as the usual one.
test "on any cloth, advice can be followed, and is only withheld if it can't" (
  sketch: Sketch,
  repeats: Part,
  share: Percent,
) with scenarios {
  set_time_limit(120s)
  usual = relax.relax(sketch.sewable())
  panel = Panel { width: repeats * usual.width, height: 1 }
  flagged = Plan(relax.relax(usual.pattern, 1.0), panel)
  if flagged.stretch is none { return }

  (least, most) = (flagged.flat_size().0, Plan(usual, panel).flat_size().0)
  cloth = least + (most - least) * share / 200
  options = "--width {in_mm(panel.width)} --height 0.001mm --cloth {in_mm(cloth)}"
  fullness = "{F64((100 * usual.pattern.flat_width()).ceil_div(usual.width)) / 100.0}"
  with_tool(() => {
    text = pattern_file(usual.pattern)
    pulled = run_pattern(text, "{options} --fullness 1")
    expect pulled.exit_code == 4
    for again in ["--fullness {fullness}", ""].map(
      advice => run_pattern(text, "{options} {advice}")
    ) {
      if again.stderr.contains("too narrow") {
        expect pulled.stderr == no_advice
      } else {
        expect pulled.stderr == advice_to_try(fullness) and again.exit_code == 0
      }
    }
  })
}

test "nested pleats are planned and printed" with scenarios {
  with_tool(() => {
    expect run_pattern(samples.close_ties[2], "--width 5cm --height 3cm --paper a4")
      == CommandResult {
        stdout: """
          Repeat     10 x 2 cm gathers to 3 x 2 cm
          Shrinkage  70% in width, 0% in height
          Mark       2 x 2 repeats: 21 x 5 dots, 1 x 1 cm apart
          Cloth      20 x 4 cm from the first dot to the last, before seam allowances
          Sew        12 knots of 24 dots, which gathers 105 dots into 93 points
          Finished   about 6 x 4 cm, for a panel of 5 x 3 cm
          Stretch    none
          Print      1 page of A4, sideways, 1 across and 1 down
          Saved      smocking/dots.svg, smocking/gathered.svg and smocking/dots-pages.html

          """,
      }
  })
}

test "ties that are too crowded are only mentioned on the chart and the pages" with scenarios {
  with_tool(() => {
    ran = run_pattern(samples.crowded, "--width 4cm --height 2cm --paper a4")
    expect ran.exit_code == 0 and ran.stderr == "" and not ran.stdout.contains("CROWDED")
    expect saved_files().map(file => file?.contains(">TIES TOO CROWDED to tell every knot apart<"))
      == [true, false, true]
  })
}
