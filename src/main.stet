// smock PATTERN --width LENGTH --height LENGTH [--fullness RATIO] [--cloth LENGTH]
//   [--paper PAPER] [--out FOLDER]
//
// Only this module reads and writes. It turns each way of failing into a message and an exit code.
import cli
import io
import system
import ./advice
import ./chart
import ./draft { Draft }
import ./fit { Fit }
import ./gather
import ./length { Length }
import ./pages
import ./paper { Division, Paper }
import ./pattern
import ./plan { Panel, Plan }
import ./preview
import ./relax
import ./report

const pages_name = "dots-pages.html"

// Plans the dots to mark for a smocked panel.
data Options {
  pattern: cli.File,  // one repeat of the ties
  width: Length,  // the finished panel's width, such as 30cm, 300mm or 11-3/4in
  height: Length,  // the finished panel's height
  fullness: relax.Fullness?,  // the flat width over the finished width, in place of the estimate
  cloth: Length?,  // the width that there is for the dots, after seam allowances
  paper: Paper?,  // also save the chart as pages to print, on a4, a3 or letter
  out: cli.File?,  // the folder for the pictures, which is ./smocking if this is left out
}

Options is cli.Cli {
  pattern as "PATTERN",
  width as "--width LENGTH",
  height as "--height LENGTH",
  fullness as "--fullness RATIO",
  cloth as "--cloth LENGTH",
  paper as "--paper PAPER",
  out as "--out FOLDER"
}

table Exit    | code: u8 {
  planned     | 0
  refused     | 1
  bad_call    | 2
  lost_output | 3
  stretched   | 4
}

type Failure { exit: Exit, message: Text }

fn make_plan(text: Str, options: Options) -> (Plan, Fit?) {
  claim if succeeds {
    result.0.layout.pattern == pattern.parse(text)
      and result.0.panel.width == options.width.micrometers
      and result.0.panel.height == options.height.micrometers
  }

  claim if succeeds and options.cloth is some(cloth) { result.0.span() <= cloth.micrometers }

  panel = Panel { width: options.width.micrometers, height: options.height.micrometers }
  {
    given = pattern.parse(text)
    cloth = options.cloth else return (Plan(relax.relax(given, options.fullness), panel), none)
    (planned, fitted) = fit.plan_within(cloth.micrometers, given, options.fullness, panel)
    (planned, some(fitted))
  } catch problem {
    message = match problem {
      pattern.BadPattern(bad) if bad.line is some(line) => "line {line}: {bad.mistake.message}"
      pattern.BadPattern(bad) => "{bad.mistake.message}"
      gather.EndlessChain(chain) => "the tie from {chain.tie.from} to {chain.tie.to} makes a chain that runs through every repeat in its line and draws them all into one point, so no number of repeats can cover a panel"
      relax.GatheredToNothing(_) =>
        "the ties gather a repeat to nothing, so no number of repeats can cover a panel"
      plan.TooManyDots(grid) => "the panel needs {grid.columns} x {grid.rows} dots, and a plan can have at most {plan.max_dots.with_commas()}"
      fit.TooNarrow(:at_any_fullness) => "the cloth is too narrow for the dots, even at fullness 1"
      fit.TooNarrow(:would_stretch(hundredths)) => "the cloth is too narrow, since the dots only fit at fullness {report.fullness(hundredths)} or less, which would stretch it"
    }

    fail Failure { exit: :refused, message }
  }
}

fn divide(planned: Plan, chosen: Paper) -> Division {
  paper.divide(planned.layout.pattern, planned.grid, chosen) catch problem {
    message = match problem {
      :too_far_apart => "the dots are too far apart for {chosen} paper, since a page has to hold two columns and two rows"
      :too_many_pages(count) =>
        "the chart needs {count} pages of {chosen}, and can have at most {paper.max_pages}"
    }

    fail Failure { exit: :refused, message }
  }
}

fn folder_for(options: Options) -> Path {
  if options.out is some(named) { named.path() } else { "smocking" }
}

// Makes the folder, and returns where in it a picture is to go.
fn place_for(options: Options, name: Str) -> Path {
  folder = folder_for(options)
  path: Path = "{folder}/{name}"
  io.make_folders(folder)
  if io.is_same_file(path, options.pattern.path()) {
    fail Failure { exit: :bad_call, message: "{path} is the pattern, so choose another --out" }
  }

  path
}

fn remove_old_pages(options: Options) {
  path: Path = "{folder_for(options)}/{pages_name}"
  if io.is_same_file(path, options.pattern.path()) or io.stat(path)?.kind == :folder { return }
  io.remove(path)
}

fn deliver(planned: Plan, fitted: Fit?, division: Division?, options: Options) {
  // The pattern is never replaced or removed, and nothing at all is if the call is refused.
  claim before io.save(path, _) { io.is_same_file(path, options.pattern.path()) returned false }
  claim before io.remove(path, _) { io.is_same_file(path, options.pattern.path()) returned false }
  claim if fails Failure(_) { io.save never called and io.remove never called }
  claim never uses files except [files.read, io.make_folders, io.lock, io.save, io.remove]

  // An earlier plan's pages go first, so that they're never left beside this one's pictures.
  claim before io.save(_, _) { remove_old_pages returned _ }
  claim before io.write_stdout(_) { remove_old_pages returned _ }

  unit = options.width.unit
  (dots, gathered) = (place_for(options, "dots.svg"), place_for(options, "gathered.svg"))
  printing = if division is some(divided) {
    (divided, place_for(options, pages_name))
  } else {
    none
  }

  // Runs take turns in a folder, or one's pages could be left there after the other's report.
  _lock = io.lock("{folder_for(options)}/")
  remove_old_pages(options)
  drafted = Draft(planned)
  io.save(dots, chart.chart(drafted, unit))
  io.save(gathered, preview.preview(planned, unit))
  ending = if printing is some((divided, path)) {
    io.save(path, pages.pages(drafted, divided, unit))
    report.print_line(divided) + "Saved      {dots}, {gathered} and {path}\n"
  } else {
    "Saved      {dots} and {gathered}\n"
  }

  io.write_stdout(report.report(planned, unit, fitted) + ending)
}

fn run(options: Options) -> Exit {
  // A plan that's delivered is called good only if it stretches nothing.
  claim if succeeds {
    any deliver(delivered, _, _, _) returned _ {
      result == if delivered.stretch is none { Exit.planned } else { Exit.stretched }
    }
  }

  // I'm never told to mark dots that span more than my cloth.
  claim before deliver(delivered, _, _, _) {
    if options.cloth is some(cloth) { delivered.span() <= cloth.micrometers }
  }

  // A pattern, a panel, a cloth or a paper that's refused leaves every file as it was.
  claim if fails Failure { exit: :refused, .. } { io.save never called and io.remove never called }

  text = io.read_text(options.pattern.path()) catch e {
    fail Failure { exit: :bad_call, message: "{e}" }
  }

  (planned, fitted) = make_plan(text, options)
  division = if options.paper is some(chosen) { divide(planned, chosen) } else { none }
  deliver(planned, fitted, division, options) catch io.Error(e) {
    fail Failure { exit: :lost_output, message: "{e}" }
  }

  if planned.stretch is none { return :planned }
  advised = advice.advise(planned, fitted?.cloth)
  io.print_error("smock: {report.advice_line(advised)}")
  :stretched
}

fn main() -> u8 {
  options = cli.read<Options>("smock") catch e { return cli.report(e) }
  exit = run(options) catch failure {
    return io.report(failure.exit.code, "smock: {system.unquoted_line(failure.message)}")
  }

  exit.code
}
