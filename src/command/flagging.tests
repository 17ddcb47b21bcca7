// A plan that would stretch the cloth, and the advice that comes with it.
import server/scenarios { CommandResult, read_file, run_command }
import ../main { advice_to_try, run_pattern, with_tool }
import ../plan { Panel, Plan }
import ../relax
import ../samples { Part, Percent, Sketch, bodice, honeycomb, in_mm, pattern_file }

const no_advice = "smock: this preview would stretch the cloth, and the cloth is too narrow for a plan that wouldn't\n"

test "a preview that would stretch the cloth is flagged" with scenarios {
  with_tool(() => {
    expect run_command("honeycomb --width 30cm --height 2cm --fullness 2").exit_code == 0

    pulled = run_command("honeycomb --width 30cm --height 2cm --fullness 1.6")
    expect pulled.exit_code == 4
    expect pulled.stdout.contains("Mark       24 x 2 repeats")
    expect pulled.stdout.contains(
      "Stretch    WOULD STRETCH the 1 cm of cloth between dots 2,0 and 1,0 by 25%\n"
    )
    expect pulled.stderr
      == "smock: this preview would stretch the cloth, so try --fullness 2, or leave it out\n"
  })
}

test "a stretch of under 1% is flagged" with scenarios {
  with_tool(() => {
    // These 220 repeats can open to 220 cm, and no further.
    pulled = run_command("honeycomb --width 221cm --height 1cm --fullness 1.991")
    expect pulled.stdout.contains("Mark       220 x 1 repeats")
    expect pulled.exit_code == 4
    expect pulled.stdout.contains("WOULD STRETCH the 1 cm of cloth")
  })
}

test "a flagged plan names a fullness that works" with scenarios {
  with_tool(() => {
    text = honeycomb.replace("10mm", "16mm x 10mm")
    expect run_pattern(text, "--width 30cm --height 10cm --fullness 1.6") == CommandResult {
      exit_code: 4,
      stderr: advice_to_try("2.27"),
      stdout: """
        Repeat     3.2 x 2 cm gathers to 2 x 1.414 cm
        Shrinkage  37.5% in width, 29.3% in height
        Mark       15 x 8 repeats: 31 x 17 dots, 1.6 x 1 cm apart
        Cloth      48 x 16 cm from the first dot to the last, before seam allowances
        Sew        255 knots of 510 dots, which gathers 527 dots into 272 points
        Finished   about 30 x 11.314 cm, for a panel of 30 x 10 cm
        Stretch    WOULD STRETCH the 1.6 cm of cloth between dots 2,0 and 1,0 by 25%
        Saved      smocking/dots.svg and smocking/gathered.svg

        """,
    }

    expect run_pattern(text, "--width 30cm --height 10cm --fullness 2.27") == CommandResult {
      stdout: """
        Repeat     3.2 x 2 cm gathers to 1.41 x 1.419 cm
        Shrinkage  55.9% in width, 29.1% in height
        Mark       22 x 8 repeats: 45 x 17 dots, 1.6 x 1 cm apart
        Cloth      70.4 x 16 cm from the first dot to the last, before seam allowances
        Sew        374 knots of 748 dots, which gathers 765 dots into 391 points
        Finished   about 31.013 x 11.35 cm, for a panel of 30 x 10 cm
        Stretch    none
        Saved      smocking/dots.svg and smocking/gathered.svg

        """,
    }
  })
}

test "the fullness to try isn't rounded up if it's exact" with scenarios {
  with_tool(() => {
    text = honeycomb.replace("10mm", "10mm x 15mm")
    expect run_pattern(text, "--width 12in --height 4in --fullness 1.6") == CommandResult {
      exit_code: 4,
      stderr: advice_to_try("2"),
      stdout: """
        Repeat     0.787 x 1.181 in gathers to 0.492 x 1.114 in
        Shrinkage  37.5% in width, 5.7% in height
        Mark       25 x 4 repeats: 51 x 9 dots, 0.394 x 0.591 in apart
        Cloth      19.685 x 4.724 in from the first dot to the last, before seam allowances
        Sew        225 knots of 450 dots, which gathers 459 dots into 234 points
        Finished   about 12.303 x 4.454 in, for a panel of 12 x 4 in
        Stretch    WOULD STRETCH the 0.394 in of cloth between dots 2,0 and 1,0 by 25%
        Saved      smocking/dots.svg and smocking/gathered.svg

        """,
    }
  })
}

test "the fullness to try has up to two places, and no trailing zeros" with scenarios {
  (text, fullness) = each(
    ("repeat 4 x 2\nspacing 1/2in\ntie 0,0 1,1 2,0\ntie 2,1 3,2 4,1", "2.83"),
    ("repeat 11 x 1\nspacing 10mm\ntie 0,0 1,0", "1.1"),
    ("repeat 21 x 21\nspacing 3/8in\ntie 1,1 2,1 2,2 1,2", "1.05"),
    ("repeat 4 x 1\nspacing 10mm\ntie 0,0 1,0", "1.34"),
    ("repeat 10 x 1\nspacing 10mm\ntie 0,0 9,0", "10"),
  )
  with_tool(() => {
    size = "--width 30cm --height 2cm"
    expect run_pattern(text, "{size} --fullness 1").stderr == advice_to_try(fullness)
    expect run_pattern(text, "{size} --fullness {fullness}").exit_code == 0
  })
}

test "no fullness is named if the ties leave no width to go by" with scenarios {
  with_tool(() => {
    pulled = run_pattern(
      "repeat 2x1\nspacing 1mm\ntie 0,0 2999,0",
      "--width 1mm --height 1mm --fullness 2",
    )
    expect pulled.exit_code == 4
    expect pulled.stderr
      == "smock: this preview would stretch the cloth, since the ties gather a repeat to nothing\n"
  })
}

test "running again with the fullness that's named is never flagged" (sketch: Sketch, seed: u64?)
    with scenarios {
  set_time_limit(120s)
  given = if seed is some(drawn) {
    samples.sparse(drawn, reach: 2, spacing_digits: 2)
  } else {
    sketch.sewable()
  }

  usual = relax.relax(given)
  size = "--width {in_mm(2 * given.flat_width())} --height {in_mm(2 * usual.height)}"
  with_tool(() => {
    pulled = run_pattern(pattern_file(given), "{size} --fullness 1")
    if pulled.exit_code == 0 { return }

    hundredths = (100 * given.flat_width()).ceil_div(usual.width)
    fullness = "{F64(hundredths) / 100.0}"
    expect pulled.stderr == advice_to_try(fullness)
    expect run_pattern(pattern_file(given), "{size} --fullness {fullness}").exit_code == 0
  })
}

test "the fullness to try isn't flagged on the same cloth" with scenarios {
  // The plan at 1.6 spans 48 cm, and the one at 2.27 spans 70.4 cm.
  (cloth, code, line) = each(
    ("70.4cm", 0, "Fits       a width of 70.4 cm, with 0 cm to spare"),
    ("64cm", 0, "Fits       a width of 64 cm at fullness 2.13, with 0 cm to spare"),
    ("48cm", 1, "too narrow"),
  )
  with_tool(() => {
    text = honeycomb.replace("10mm", "16mm x 10mm")
    options = "--width 30cm --height 10cm --cloth {cloth}"
    expect run_pattern(text, "{options} --fullness 1.6").stderr
      == if code == 0 { advice_to_try("2.27") } else { no_advice }

    again = run_pattern(text, "{options} --fullness 2.27")
    expect again.exit_code == code and (again.stdout + again.stderr).contains(line)
  })
}

test "advice is only given if the cloth is wide enough to follow it" with scenarios {
  (cloth, spare, message) = each((50, 2, no_advice), (60, 12, advice_to_try("2")))
  with_tool(() => {
    options = "--width 30cm --height 8cm --fullness 1.6 --cloth {cloth}cm"
    expect run_pattern(bodice, options) == CommandResult {
      exit_code: 4,
      stderr: message,
      stdout: """
        Repeat     2 x 3 cm gathers to 1.25 x 2.828 cm
        Shrinkage  37.5% in width, 5.7% in height
        Mark       24 x 3 repeats: 49 x 7 dots, 1 x 1.5 cm apart
        Cloth      48 x 9 cm from the first dot to the last, before seam allowances
        Fits       a width of {cloth} cm, with {spare} cm to spare
        Sew        168 knots of 336 dots, which gathers 343 dots into 175 points
        Finished   about 30 x 8.485 cm, for a panel of 30 x 8 cm
        Stretch    WOULD STRETCH the 1 cm of cloth between dots 2,0 and 1,0 by 25%
        Saved      smocking/dots.svg and smocking/gathered.svg

        """,
    }

    expect read_file("smocking/dots.svg")?.contains("24 x 3 repeats") == true
  })
}

// The cloth is anywhere from what the flagged plan needs to half as much again as the usual one.
test "on any cloth, advice can be followed, and is only withheld if it can't" (
  sketch: Sketch,
  repeats: Part,
  share: Percent,
) with scenarios {
  set_time_limit(120s)
  usual = relax.relax(sketch.sewable())
  panel = Panel { width: repeats * usual.width, height: 1 }
  flagged = Plan(relax.relax(usual.pattern, 1.0), panel)
  if flagged.stretch is none { return }

  (least, most) = (flagged.flat_size().0, Plan(usual, panel).flat_size().0)
  cloth = least + (most - least) * share / 200
  options = "--width {in_mm(panel.width)} --height 0.001mm --cloth {in_mm(cloth)}"
  fullness = "{F64((100 * usual.pattern.flat_width()).ceil_div(usual.width)) / 100.0}"
  with_tool(() => {
    text = pattern_file(usual.pattern)
    pulled = run_pattern(text, "{options} --fullness 1")
    expect pulled.exit_code == 4
    for again in ["--fullness {fullness}", ""].map(
      advice => run_pattern(text, "{options} {advice}")
    ) {
      if again.stderr.contains("too narrow") {
        expect pulled.stderr == no_advice
      } else {
        expect pulled.stderr == advice_to_try(fullness) and again.exit_code == 0
      }
    }
  })
}
