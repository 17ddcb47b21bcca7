// Runs the real main on a simulated machine. The tests here are of what it refuses to plan, and
// those in command/ are of the rest, by topic.
import server/scenarios { CommandResult, read_file, run_command, write_file }
import ./samples { bodice, honeycomb }

pub fn with_tool(scene: fn()) {
  scenarios.run(main, autostart: false, files: [("honeycomb", honeycomb)], scene)
}

pub fn run_pattern(text: Str, options: Str = "--width 1cm --height 1cm") -> CommandResult {
  write_file("pattern", text)
  run_command("pattern {options}")
}

pub fn refusal(message: Str) -> CommandResult {
  CommandResult { exit_code: 1, stderr: "smock: {message}\n" }
}

pub fn advice_to_try(fullness: Str) -> Text {
  "smock: this preview would stretch the cloth, so try --fullness {fullness}, or leave it out\n"
}

pub fn saved_files() -> List<Text?> {
  ["dots.svg", "gathered.svg", "dots-pages.html"].map(name => read_file("smocking/{name}"))
}

test "a wrong command line exits with 2" with scenarios {
  with_tool(() => {
    expect run_command("missing --width 1cm --height 1cm")
      == CommandResult { exit_code: 2, stderr: "smock: \"missing\": no such file or folder\n" }
    expect run_command("honeycomb --width 1cm").exit_code == 2

    no_unit = run_command("honeycomb --width 30 --height 1cm")
    expect no_unit.exit_code == 2 and no_unit.stderr.contains("with its unit")
    expect run_command("--help").stdout.contains("--width LENGTH")
  })
}

test "a fullness is a number from 1 up" with scenarios {
  with_tool(() => {
    fullness = each("0.9", "0", "-2", "nan", "inf", "wide")
    expect run_command("honeycomb --width 1cm --height 1cm --fullness={fullness}").exit_code == 2
  })
}

test "a paper other than a4, a3 or letter is a wrong command line" with scenarios {
  with_tool(() => {
    wrong = run_command("honeycomb --width 1cm --height 1cm --paper={each("a5", "", "4")}")
    expect wrong.exit_code == 2 and wrong.stderr.contains("a4, a3 or letter")
  })
}

test "a bad width of cloth is a wrong command line" with scenarios {
  with_tool(() => {
    cloth = each("112", "0cm", "-1cm", "", "100001cm")
    wrong = run_pattern(bodice, "--width 30cm --height 8cm --cloth={cloth}")
    expect wrong.exit_code == 2 and wrong.stdout == "" and wrong.stderr.contains("--cloth")
  })
}

test "a pattern that can't be planned is refused with the reason" with scenarios {
  with_tool(() => {
    expect run_pattern("") == refusal("the pattern needs a line such as `repeat 2 x 2`")
    expect run_pattern(honeycomb + "tie 0,0")
      == refusal("line 5: a tie needs at least two different dots")
    expect run_pattern(honeycomb + "tie 1,0 2,0") == refusal(
      "the tie from 1,0 to 2,0 makes a chain that runs through every repeat in its line and draws them all into one point, so no number of repeats can cover a panel"
    )
    expect run_pattern("repeat 2x1\nspacing 1mm\ntie 0,0 9999,0")
      == refusal("the ties gather a repeat to nothing, so no number of repeats can cover a panel")
    expect run_pattern(honeycomb, "--width 3000cm --height 3000cm")
      == refusal("the panel needs 6001 x 3467 dots, and a plan can have at most 4,000,000")
  })
}

test "a huge fullness isn't blamed on the ties" with scenarios {
  with_tool(() => {
    expect run_pattern("repeat 1 x 1\nspacing 10mm", "--width 30cm --height 30cm --fullness 1e12")
      == refusal("the panel needs 300001 x 31 dots, and a plan can have at most 4,000,000")
  })
}
