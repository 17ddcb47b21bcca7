// Which files a run replaces, removes and leaves alone.
import server/scenarios { read_file, run_command, write_file }
import ../main { run_pattern, saved_files, with_tool }
import ../samples { honeycomb }

test "a picture never replaces the pattern" with scenarios {
  with_tool(() => {
    name = each("dots.svg", "gathered.svg")
    write_file(name, honeycomb)
    expect run_command("{name} --width 1cm --height 1cm --out .").exit_code == 2
    expect read_file(name) == honeycomb
  })
}

test "a pattern that's named like the preview is refused before the chart is saved" with scenarios {
  with_tool(() => {
    write_file("gathered.svg", honeycomb)
    refused = run_command("gathered.svg --width 3cm --height 2cm --out .")
    expect refused.exit_code == 2 and refused.stdout == ""
    expect refused.stderr.contains("is the pattern") and read_file("dots.svg") is none
  })
}

test "a run that's refused for the pattern's sake leaves the earlier chart" with scenarios {
  with_tool(() => {
    write_file("gathered.svg", honeycomb)
    write_file("dots.svg", "an earlier chart")
    expect run_command("gathered.svg --width 1cm --height 1cm --out .").exit_code == 2
    expect read_file("dots.svg") == "an earlier chart"
  })
}

test "the pages never replace the pattern" with scenarios {
  with_tool(() => {
    write_file("dots-pages.html", honeycomb)
    expect run_command("dots-pages.html --width 1cm --height 1cm --paper a4 --out .").exit_code == 2
    expect read_file("dots-pages.html") == honeycomb and read_file("dots.svg") is none
  })
}

test "a pattern that's named like the pages isn't removed" with scenarios {
  with_tool(() => {
    write_file("dots-pages.html", honeycomb)
    expect run_command("dots-pages.html --width 1cm --height 1cm --out .").exit_code == 0
    expect read_file("dots-pages.html") == honeycomb
  })
}

test "a run replaces both pictures of an earlier one, and so its warning" with scenarios {
  with_tool(() => {
    for (fullness, is_flagged) in [("2", false), ("1.6", true), ("3", false)] {
      _ = run_command("honeycomb --width 3cm --height 2cm --fullness {fullness}")
      for name in ["smocking/dots.svg", "smocking/gathered.svg"] {
        expect read_file(name)?.contains("WOULD STRETCH") == is_flagged
      }
    }
  })
}

test "a run without --paper removes an earlier run's pages, and reports as before" with scenarios {
  with_tool(() => {
    command = "honeycomb --width 3cm --height 2cm --fullness {each("2", "1.6")}"
    usual = run_command(command)
    _ = run_command("honeycomb --width 9cm --height 2cm --paper a4")
    expect read_file("smocking/dots-pages.html") is not none
    expect run_command(command) == usual
    expect read_file("smocking/dots-pages.html") is none
  })
}

test "a refused run removes no pages" with scenarios {
  with_tool(() => {
    write_file("dots-pages.html", "earlier pages")
    write_file("gathered.svg", honeycomb)
    (command, code) = each(("gathered.svg --width 1cm", 2), ("honeycomb --width 100000cm", 1))
    expect run_command("{command} --height 100cm --out .").exit_code == code
    expect read_file("dots-pages.html") == "earlier pages"
  })
}

test "a picture that can't be saved exits with 3, and prints no plan" with scenarios {
  with_tool(() => {
    failed = run_command("honeycomb --width 1cm --height 1cm --out honeycomb")
    expect failed.exit_code == 3 and failed.stdout == ""
  })
}

test "whatever fails, a chart is never left beside another plan's pages" with scenarios {
  option = each("", "--paper a4")
  with_tool(() => {
    _ = run_command("honeycomb --width 1cm --height 1cm --paper a4")
    ran = simulate(() => run_command("honeycomb --width 2cm --height 1cm {option}"))
    is_new = saved_files().map(file => file?.contains("2 x 1 repeats"))
    if is_new[2] is some(has_new_pages) { expect is_new[0] == has_new_pages }
    if ran.stdout != "" {
      expect is_new == [true, true, if option == "" { none } else { true }]
    }
  })
}

test "two runs at once leave the files of just one" with scenarios {
  with_tool(
    () => scenarios.check_concurrent(
      "honeycomb --width 1cm --height 1cm {each("", "--paper a4")}",
      "honeycomb --width 2cm --height 1cm {each("", "--paper a3")}",
    )
  )
}

test "a pattern or a panel that's refused saves nothing" with scenarios {
  (text, options, reason) = each(
    (
      "repeat 3 x 2\nspacing 10mm\ntie 0,0 1,1\ntie 1,1 3,0\n",
      "--width 30cm --height 8cm",
      "chain",
    ),
    (
      "repeat 2 x 2\n# The dots\nspacing 10mm\ntie 1,1 1,1\n",
      "--width 30cm --height 8cm",
      "line 4",
    ),
    ("repeat 1 x 1\nspacing 1mm\n", "--width 1999mm --height 2000mm", "2000 x 2001 dots"),
    ("repeat 2 x 1\nspacing 1mm\ntie 0,0 9999,0\n", "--width 1cm --height 1cm", "to nothing"),
  )
  with_tool(() => {
    refused = run_pattern(text, options)
    expect refused.exit_code == 1 and refused.stdout == "" and refused.stderr.contains(reason)
    expect saved_files() == [none, none, none]
  })
}
