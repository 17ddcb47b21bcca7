// The pages that --paper saves.
import server/scenarios { CommandResult, run_command }
import ../chart
import ../draft { Draft }
import ../main { advice_to_try, refusal, run_pattern, saved_files, with_tool }
import ../pages
import ../paper { Paper }
import ../preview
import ../report
import ../samples { Job, bodice, in_mm, pattern_file }

test "a bodice panel takes four pages of A4" with scenarios {
  with_tool(() => {
    expect run_pattern(bodice, "--width 30cm --height 8cm --fullness 3 --paper a4")
      == CommandResult {
        stdout: """
          Repeat     2 x 3 cm gathers to 0.667 x 2.925 cm
          Shrinkage  66.7% in width, 2.5% in height
          Mark       45 x 3 repeats: 91 x 7 dots, 1 x 1.5 cm apart
          Cloth      90 x 9 cm from the first dot to the last, before seam allowances
          Sew        315 knots of 630 dots, which gathers 637 dots into 322 points
          Finished   about 30.002 x 8.775 cm, for a panel of 30 x 8 cm
          Stretch    none
          Print      4 pages of A4, sideways, 4 across and 1 down
          Saved      smocking/dots.svg, smocking/gathered.svg and smocking/dots-pages.html

          """,
      }
  })
}

test "a lattice in inches is printed on Letter" with scenarios {
  with_tool(() => {
    text = "repeat 2 x 2\nspacing 25.4mm x 25.4mm\ntie 0,0 1,1\ntie 2,1 1,2"
    expect run_pattern(text, "--width 9in --height 6in --paper letter") == CommandResult {
      stdout: """
        Repeat     2 x 2 in gathers to 1 x 1 in
        Shrinkage  50% in width, 50% in height
        Mark       9 x 6 repeats: 19 x 13 dots, 1 x 1 in apart
        Cloth      18 x 12 in from the first dot to the last, before seam allowances
        Sew        108 knots of 216 dots, which gathers 247 dots into 139 points
        Finished   about 9 x 6 in, for a panel of 9 x 6 in
        Stretch    none
        Print      4 pages of Letter, sideways, 2 across and 2 down
        Saved      smocking/dots.svg, smocking/gathered.svg and smocking/dots-pages.html

        """,
    }
  })
}

test "a small chart takes one page" with scenarios {
  with_tool(() => {
    expect run_pattern(bodice, "--width 12cm --height 14cm --paper A4") == CommandResult {
      stdout: """
        Repeat     2 x 3 cm gathers to 1 x 2.828 cm
        Shrinkage  50% in width, 5.7% in height
        Mark       12 x 5 repeats: 25 x 11 dots, 1 x 1.5 cm apart
        Cloth      24 x 15 cm from the first dot to the last, before seam allowances
        Sew        132 knots of 264 dots, which gathers 275 dots into 143 points
        Finished   about 12 x 14.142 cm, for a panel of 12 x 14 cm
        Stretch    none
        Print      1 page of A4, sideways, 1 across and 1 down
        Saved      smocking/dots.svg, smocking/gathered.svg and smocking/dots-pages.html

        """,
    }
  })
}

test "the pages are upright if sideways takes as many" with scenarios {
  with_tool(() => {
    text = "repeat 4 x 1\nspacing 10mm x 20mm\ntie 3,0 6,0"
    expect run_pattern(text, "--width 6cm --height 10cm --paper a4") == CommandResult {
      stdout: """
        Repeat     4 x 2 cm gathers to 1 x 2 cm
        Shrinkage  75% in width, 0% in height
        Mark       6 x 5 repeats: 27 x 6 dots, 1 x 2 cm apart
        Cloth      26 x 10 cm from the first dot to the last, before seam allowances
        Sew        36 knots of 72 dots, which gathers 162 dots into 126 points
        Finished   about 6 x 10 cm, for a panel of 6 x 10 cm
        Stretch    none
        Print      2 pages of A4, upright, 2 across and 1 down
        Saved      smocking/dots.svg, smocking/gathered.svg and smocking/dots-pages.html

        """,
    }
  })
}

test "a flagged plan gets its pages, and still exits with 4" with scenarios {
  with_tool(() => {
    expect run_pattern(bodice, "--width 12in --height 4in --fullness 1.6 --paper a3 --out bodice")
      == CommandResult {
        exit_code: 4,
        stderr: advice_to_try("2"),
        stdout: """
          Repeat     0.787 x 1.181 in gathers to 0.492 x 1.114 in
          Shrinkage  37.5% in width, 5.7% in height
          Mark       25 x 4 repeats: 51 x 9 dots, 0.394 x 0.591 in apart
          Cloth      19.685 x 4.724 in from the first dot to the last, before seam allowances
          Sew        225 knots of 450 dots, which gathers 459 dots into 234 points
          Finished   about 12.303 x 4.454 in, for a panel of 12 x 4 in
          Stretch    WOULD STRETCH the 0.394 in of cloth between dots 2,0 and 1,0 by 25%
          Print      2 pages of A3, upright, 2 across and 1 down
          Saved      bodice/dots.svg, bodice/gathered.svg and bodice/dots-pages.html

          """,
      }
  })
}

test "the pages are sideways if only that way holds two columns" with scenarios {
  with_tool(() => {
    text = "repeat 2 x 1\nspacing 180mm x 10mm\ntie 0,0 1,0"
    expect run_pattern(text, "--width 36cm --height 20cm --paper a4") == CommandResult {
      stdout: """
        Repeat     36 x 1 cm gathers to 18 x 1 cm
        Shrinkage  50% in width, 0% in height
        Mark       2 x 20 repeats: 5 x 21 dots, 18 x 1 cm apart
        Cloth      72 x 20 cm from the first dot to the last, before seam allowances
        Sew        42 knots of 84 dots, which gathers 105 dots into 63 points
        Finished   about 36 x 20 cm, for a panel of 36 x 20 cm
        Stretch    none
        Print      8 pages of A4, sideways, 4 across and 2 down
        Saved      smocking/dots.svg, smocking/gathered.svg and smocking/dots-pages.html

        """,
    }
  })
}

test "the pages go by the rounded spacing, so 51 spacings of 10/3mm take two" with scenarios {
  with_tool(() => {
    text = "repeat 3 x 1\nspacing 10/3mm x 20mm\n"
    expect run_pattern(text, "--width 17cm --height 22cm --paper a4") == CommandResult {
      stdout: """
        Repeat     1 x 2 cm gathers to 1 x 2 cm
        Shrinkage  0% in width, 0% in height
        Mark       17 x 11 repeats: 52 x 12 dots, 0.333 x 2 cm apart
        Cloth      17 x 22 cm from the first dot to the last, before seam allowances
        Sew        0 knots of 0 dots, which gathers 624 dots into 624 points
        Finished   about 17.003 x 22 cm, for a panel of 17 x 22 cm
        Stretch    none
        Print      2 pages of A4, upright, 2 across and 1 down
        Saved      smocking/dots.svg, smocking/gathered.svg and smocking/dots-pages.html

        """,
    }
  })
}

test "a chart that can't be printed is refused, and the earlier files stay" with scenarios {
  (spacing, side, message) = each(
    (
      "180mm",
      "36cm",
      "the dots are too far apart for A4 paper, since a page has to hold two columns and two rows",
    ),
    ("20mm", "150cm", "the chart needs 266 pages of A4, and can have at most 200"),
  )
  with_tool(() => {
    _ = run_command("honeycomb --width 3cm --height 2cm --paper a3")
    before = saved_files()
    lattice = "repeat 2 x 2\nspacing {spacing}\ntie 0,0 1,1\ntie 2,1 1,2"
    expect run_pattern(lattice, "--width {side} --height {side} --paper a4") == refusal(message)
    expect saved_files() == before and not before.has(none)
  })
}

test "--paper saves the plan's pages, and changes neither the plan nor the pictures" (
  job: Job,
  on: Paper,
) with scenarios {
  planned = job.plan()
  division = paper.divide(planned.layout.pattern, planned.grid, on)
  options =
    "--width {in_mm(planned.panel.width)} --height {in_mm(planned.panel.height)} --paper {on}"
  with_tool(() => {
    ran = run_pattern(pattern_file(planned.layout.pattern), options)
    expect ran.exit_code == 0 and ran.stdout.starts_with(report.report(planned, :mm) + "Print ")
    expect saved_files() == [
      chart.chart_of(planned, :mm),
      preview.preview(planned, :mm),
      pages.pages(Draft(planned), division, :mm),
    ]
  })
}

test "nested pleats are planned and printed" with scenarios {
  with_tool(() => {
    expect run_pattern(samples.nested_pleats, "--width 5cm --height 3cm --paper a4")
      == CommandResult {
        stdout: """
          Repeat     10 x 2 cm gathers to 3 x 2 cm
          Shrinkage  70% in width, 0% in height
          Mark       2 x 2 repeats: 21 x 5 dots, 1 x 1 cm apart
          Cloth      20 x 4 cm from the first dot to the last, before seam allowances
          Sew        12 knots of 24 dots, which gathers 105 dots into 93 points
          Finished   about 6 x 4 cm, for a panel of 5 x 3 cm
          Stretch    none
          Print      1 page of A4, sideways, 1 across and 1 down
          Saved      smocking/dots.svg, smocking/gathered.svg and smocking/dots-pages.html

          """,
      }
  })
}

test "ties that are too crowded are only mentioned on the chart and the pages" with scenarios {
  with_tool(() => {
    expect run_pattern(samples.crowded, "--width 4cm --height 2cm --paper a4") == CommandResult {
      stdout: """
        Repeat     12 x 1 cm gathers to 2 x 1 cm
        Shrinkage  83.3% in width, 0% in height
        Mark       2 x 2 repeats: 25 x 3 dots, 1 x 1 cm apart
        Cloth      24 x 2 cm from the first dot to the last, before seam allowances
        Sew        30 knots of 60 dots, which gathers 75 dots into 45 points
        Finished   about 4 x 2 cm, for a panel of 4 x 2 cm
        Stretch    none
        Print      1 page of A4, sideways, 1 across and 1 down
        Saved      smocking/dots.svg, smocking/gathered.svg and smocking/dots-pages.html

        """,
    }

    expect saved_files().map(file => file?.contains(">TIES TOO CROWDED to tell every knot apart<"))
      == [true, false, true]
  })
}
