// Fitting the dots to the width that --cloth gives.
import server/scenarios { CommandResult, run_command }
import ../main { refusal, run_pattern, saved_files, with_tool }
import ../samples { bodice }

test "a plan that fits the cloth says how much is to spare" with scenarios {
  with_tool(() => {
    options = "--width 30cm --height 8cm --fullness 3 --cloth 112cm"
    expect run_pattern(bodice, options) == CommandResult {
      stdout: """
        Repeat     2 x 3 cm gathers to 0.667 x 2.925 cm
        Shrinkage  66.7% in width, 2.5% in height
        Mark       45 x 3 repeats: 91 x 7 dots, 1 x 1.5 cm apart
        Cloth      90 x 9 cm from the first dot to the last, before seam allowances
        Fits       a width of 112 cm, with 22 cm to spare
        Sew        315 knots of 630 dots, which gathers 637 dots into 322 points
        Finished   about 30.002 x 8.775 cm, for a panel of 30 x 8 cm
        Stretch    none
        Saved      smocking/dots.svg and smocking/gathered.svg

        """,
    }
  })
}

test "an exact fit counts, and the cloth may be in another unit" with scenarios {
  with_tool(() => {
    options = "--width 30cm --height 8cm --cloth 600mm"
    expect run_pattern(bodice, options) == CommandResult {
      stdout: """
        Repeat     2 x 3 cm gathers to 1 x 2.828 cm
        Shrinkage  50% in width, 5.7% in height
        Mark       30 x 3 repeats: 61 x 7 dots, 1 x 1.5 cm apart
        Cloth      60 x 9 cm from the first dot to the last, before seam allowances
        Fits       a width of 60 cm, with 0 cm to spare
        Sew        210 knots of 420 dots, which gathers 427 dots into 217 points
        Finished   about 30 x 8.485 cm, for a panel of 30 x 8 cm
        Stretch    none
        Saved      smocking/dots.svg and smocking/gathered.svg

        """,
    }
  })
}

test "a plan that fits is saved and flagged as it is without --cloth" with scenarios {
  with_tool(() => {
    options =
      "--width 30cm --height 8cm --paper a4 {each("", "--fullness 3.001", "--fullness 1.6")}"
    (usual, files) = (run_pattern(bodice, options), saved_files())
    fitted = run_pattern(bodice, "{options} --cloth 112cm")
    expect (fitted.exit_code, fitted.stderr) == (usual.exit_code, usual.stderr)
    expect fitted.stdout.lines().filter(line => not line.starts_with("Fits"))
      == usual.stdout.lines()
    expect saved_files() == files
  })
}

test "the cloth doesn't limit the height" with scenarios {
  with_tool(() => {
    expect run_pattern(bodice, "--width 1cm --height 30cm --cloth 2cm").stdout
      .contains("Cloth      2 x 33 cm")
  })
}

const sixteenths = "repeat 2 x 2\nspacing 3/16in x 3/8in\ntie 0,0 1,0\ntie 1,1 2,1"

test "192 spacings of 3/16in are just 36 in" with scenarios {
  with_tool(() => {
    size = "--width 18in --height 3in"
    expect run_pattern(sixteenths, size).stdout.contains("Cloth      36 x 3.75 in ")
    expect run_pattern(sixteenths, "{size} --cloth 36in").stdout
      .contains("Fits       a width of 36 in, with 0 in to spare\n")
  })
}

test "a fullness that fits exactly in sixteenths isn't lowered" with scenarios {
  with_tool(() => {
    text = sixteenths.replace("3/8in", "1/2in")
    expect run_pattern(text, "--width 1in --height 1.5in --fullness 3 --cloth 3in")
      == CommandResult {
        stdout: """
          Repeat     0.375 x 1 in gathers to 0.125 x 0.992 in
          Shrinkage  66.7% in width, 0.8% in height
          Mark       8 x 2 repeats: 17 x 5 dots, 0.188 x 0.5 in apart
          Cloth      3 x 2 in from the first dot to the last, before seam allowances
          Fits       a width of 3 in, with 0 in to spare
          Sew        40 knots of 80 dots, which gathers 85 dots into 45 points
          Finished   about 1 x 1.984 in, for a panel of 1 x 1.5 in
          Stretch    none
          Saved      smocking/dots.svg and smocking/gathered.svg

          """,
      }
  })
}

test "pleats in sixteenths fit their own span, and no less" with scenarios {
  with_tool(() => {
    (text, size) =
      ("repeat 12 x 1\nspacing 3/16in x 1in\ntie 0,0 8,0", "--width 2.9in --height 2.5in")
    expect run_pattern(text, "{size} --cloth 9in") == CommandResult {
      stdout: """
        Repeat     2.25 x 1 in gathers to 0.75 x 1 in
        Shrinkage  66.7% in width, 0% in height
        Mark       4 x 3 repeats: 49 x 4 dots, 0.188 x 1 in apart
        Cloth      9 x 3 in from the first dot to the last, before seam allowances
        Fits       a width of 9 in, with 0 in to spare
        Sew        16 knots of 32 dots, which gathers 196 dots into 180 points
        Finished   about 3 x 3 in, for a panel of 2.9 x 2.5 in
        Stretch    none
        Saved      smocking/dots.svg and smocking/gathered.svg

        """,
    }

    short = run_pattern(text, "{size} --cloth 8.999in")
    expect short.exit_code == 1 and short.stdout == "" and short.stderr.contains("too narrow")
  })
}

test "a plan that doesn't fit gets the greatest fullness that does" with scenarios {
  with_tool(() => {
    options = "--width 40cm --height 8cm --fullness 3 --cloth 112cm"
    expect run_pattern(bodice, options) == CommandResult {
      stdout: """
        Repeat     2 x 3 cm gathers to 0.714 x 2.914 cm
        Shrinkage  64.3% in width, 2.9% in height
        Mark       56 x 3 repeats: 113 x 7 dots, 1 x 1.5 cm apart
        Cloth      112 x 9 cm from the first dot to the last, before seam allowances
        Fits       a width of 112 cm at fullness 2.8, with 0 cm to spare
        Sew        392 knots of 784 dots, which gathers 791 dots into 399 points
        Finished   about 40.001 x 8.741 cm, for a panel of 40 x 8 cm
        Stretch    none
        Saved      smocking/dots.svg and smocking/gathered.svg

        """,
    }
  })
}

test "the pages are for the lowered fullness, and the cloth is shown in the panel's unit"
    with scenarios {
  with_tool(() => {
    text = "repeat 2 x 2\nspacing 9.525mm x 12.7mm\ntie 0,0 1,0\ntie 1,1 2,1"
    options = "--width 16in --height 3in --fullness 3.5 --cloth 110cm --paper letter"
    expect run_pattern(text, options) == CommandResult {
      stdout: """
        Repeat     0.75 x 1 in gathers to 0.281 x 0.96 in
        Shrinkage  62.5% in width, 4% in height
        Mark       57 x 4 repeats: 115 x 9 dots, 0.375 x 0.5 in apart
        Cloth      42.75 x 4 in from the first dot to the last, before seam allowances
        Fits       a width of 43.307 in at fullness 2.67, with 0.557 in to spare
        Sew        513 knots of 1,026 dots, which gathers 1,035 dots into 522 points
        Finished   about 16.012 x 3.839 in, for a panel of 16 x 3 in
        Stretch    none
        Print      5 pages of Letter, sideways, 5 across and 1 down
        Saved      smocking/dots.svg, smocking/gathered.svg and smocking/dots-pages.html

        """,
    }
  })
}

test "a plan with no fullness is lowered to fit, where the cloth can open further" with scenarios {
  with_tool(() => {
    text = "repeat 2 x 2\nspacing 20mm x 10mm\ntie 0,0 1,0\ntie 1,1 2,1"
    options = "--width 48cm --height 4cm --cloth 130cm"
    expect run_pattern(text, options) == CommandResult {
      stdout: """
        Repeat     4 x 2 cm gathers to 1.504 x 1.319 cm
        Shrinkage  62.4% in width, 34.1% in height
        Mark       32 x 4 repeats: 65 x 9 dots, 2 x 1 cm apart
        Cloth      128 x 8 cm from the first dot to the last, before seam allowances
        Fits       a width of 130 cm at fullness 2.66, with 2 cm to spare
        Sew        288 knots of 576 dots, which gathers 585 dots into 297 points
        Finished   about 48.122 x 5.274 cm, for a panel of 48 x 4 cm
        Stretch    none
        Saved      smocking/dots.svg and smocking/gathered.svg

        """,
    }
  })
}

test "the columns that the last knots need have to fit the cloth" with scenarios {
  with_tool(() => {
    text = "repeat 4 x 2\nspacing 10mm x 15mm\ntie 0,0 2,0\ntie 3,1 5,1"
    options = "--width 30cm --height 5cm --fullness 3 --cloth 88cm"
    expect run_pattern(text, options) == CommandResult {
      stdout: """
        Repeat     4 x 3 cm gathers to 1.429 x 3 cm
        Shrinkage  64.3% in width, 0% in height
        Mark       21 x 2 repeats: 86 x 5 dots, 1 x 1.5 cm apart
        Cloth      85 x 6 cm from the first dot to the last, before seam allowances
        Fits       a width of 88 cm at fullness 2.8, with 3 cm to spare
        Sew        105 knots of 210 dots, which gathers 430 dots into 325 points
        Finished   about 30.001 x 6 cm, for a panel of 30 x 5 cm
        Stretch    none
        Saved      smocking/dots.svg and smocking/gathered.svg

        """,
    }
  })
}

test "a lowered plan's files are those of the fullness that it names" with scenarios {
  with_tool(() => {
    size = "--width 40cm --height 8cm --paper a4"
    _ = run_pattern(bodice, "{size} --fullness 2.8")
    by_hand = saved_files()
    _ = run_pattern(bodice, "{size} --fullness 3")
    expect saved_files() != by_hand

    // At fullness 300 the chart would take too many pages.
    lowered = run_pattern(bodice, "{size} --fullness {each("3", "300")} --cloth 112cm")
    expect lowered.stdout.contains(" at fullness 2.8, ") and saved_files() == by_hand
  })
}

const flowers = "repeat 4 x 4\nspacing 10mm\ntie 1,1 2,1 2,2 1,2"

test "cloth that only holds the pattern's own fullness gets that plan" with scenarios {
  with_tool(() => {
    size = "--width 60cm --height 9cm"
    expect run_pattern(flowers, "{size} --fullness 1.5 --cloth 83.9cm") == CommandResult {
      stdout: """
        Repeat     4 x 4 cm gathers to 3 x 3 cm
        Shrinkage  25% in width, 25% in height
        Mark       20 x 3 repeats: 81 x 13 dots, 1 x 1 cm apart
        Cloth      80 x 12 cm from the first dot to the last, before seam allowances
        Fits       a width of 83.9 cm at the pattern's own fullness, with 3.9 cm to spare
        Sew        60 knots of 240 dots, which gathers 1,053 dots into 873 points
        Finished   about 60 x 9 cm, for a panel of 60 x 9 cm
        Stretch    none
        Saved      smocking/dots.svg and smocking/gathered.svg

        """,
    }

    expect run_pattern(flowers, "{size} --fullness 1.5 --cloth 79.9cm") == refusal(
      "the cloth is too narrow, since the dots only fit at fullness 1.26 or less, which would stretch it"
    )
  })
}

test "at the pattern's own fullness, the files are those of a run without one" with scenarios {
  with_tool(() => {
    size = "--width 60cm --height 9cm --paper a4"
    _ = run_pattern(flowers, size)
    usual = saved_files()
    _ = run_pattern(flowers, "{size} --fullness 1.5")
    expect run_pattern(flowers, "{size} --fullness 1.5 --cloth 80cm").exit_code == 0
    expect saved_files() == usual
  })
}

test "cloth that's too narrow is refused, and the earlier files stay" with scenarios {
  (cloth, reason) = each(
    ("1cm", " for the dots, even at fullness 1"),
    ("25cm", " for the dots, even at fullness 1"),
    ("30cm", ", since the dots only fit at fullness 1 or less, which would stretch it"),
    ("599.999mm", ", since the dots only fit at fullness 1.93 or less, which would stretch it"),
  )
  fullness = each("--fullness 3", "")
  with_tool(() => {
    _ = run_command("honeycomb --width 3cm --height 2cm --paper a3")
    before = saved_files()
    expect run_pattern(bodice, "--width 30cm --height 8cm {fullness} --cloth {cloth}")
      == refusal("the cloth is too narrow{reason}")
    expect saved_files() == before and not before.has(none)
  })
}
