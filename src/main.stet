// grows FILE... --fps N --visitors N --opens DATE --closes DATE [--restart DAYS]
//
// Finds the collections that an always-running Python program keeps adding to.
import cli
import io
import system
import time
import ./forecast
import ./heap { Line }
import ./hidden_loops
import ./report
import ./season { Days, Fps, Season, Visitors }
import ./syntax { Parser }
import ./walk { Source }

// Finds the lists and dictionaries that a Python program's main loop keeps adding to, and projects
// their sizes at closing. Exits with 1 if any grows, 0 if none does, and 2 if it can't tell.
data Options {
  files: Files,        // the file that's run, and then any of the artist's files that it imports
  fps: Fps,            // passes of the main loop each second
  visitors: Visitors,  // visitors each day
  opens: time.Date,    // the day that the program is started, as in 2027-05-08
  closes: time.Date,   // the last day that it runs
  restart: Interval?,  // stop the program and start it again after every DAYS days
  loop_line: Int?,     // the line that the main loop starts on, if the wrong one is found
} where opens <= closes, "--closes is before --opens"

Options is cli.Cli {
  files as "FILE",
  fps as "--fps N",
  opens as "--opens DATE",
  closes as "--closes DATE",
  restart as "--restart DAYS",
  loop_line as "--loop LINE"
}

type Files = List<cli.File> where it.size > 0

data Interval { days: Days }

Interval is Shown {
  fn text(self) -> Text { "{@days}" }
}

Interval is FromText {
  misfit = "has to be a whole number, 1 or more"

  // A number that's too large for an Int outlasts every season, just as the largest Int does.
  fn read(text: Str) -> Interval? {
    if text.is_empty() or not text.bytes.all(byte => byte.is_digit()) { return none }
    Interval { days: try Days.of(text.to_int() else Int.max_value()) }
  }
}

fn Options.season(self) -> Season {
  claim result.opens == @opens and result.closes == @closes
  claim result.fps == @fps and result.visitors_per_day == @visitors

  // A restart that would come at closing or later is the same as none.
  claim if @restart is some(interval) and interval.days < result.days() {
    result.restart == interval.days
  } else {
    result.restart is none
  }

  var season = Season { opens: @opens, closes: @closes, fps: @fps, visitors_per_day: @visitors }
  if @restart is some(interval) and interval.days < season.days() { season.restart = interval.days }
  season
}

type Failure { message: Text }

fn read_source(file: cli.File) -> Source {
  bytes = io.read(file.path()) catch e { fail Failure { message: "{e}" } }
  tree = Parser.parse(bytes) catch e {
    line = if e.line is some(number) { ":{number}" } else { "" }
    fail Failure { message: "{file.text()}{line}: can't be read as Python: {e.message}" }
  }

  Source { path: file.text(), tree }
}

// Prints the report, and returns whether anything grows.
fn run(options: Options) -> Bool {
  sources = options.files.map(file => read_source(file))
  program = walk.follow(sources, options.loop_line)
  if options.loop_line is some(number)
      and not program.loops.any(each => each.line == Line { file: 0, number }) {
    fail Failure { message: "{sources[0].path}:{number}: the program reaches no loop on this line" }
  }

  if program.main_loops().is_empty() {
    fail Failure { message: "{sources[0].path}: no main loop was found. Name its line with --loop" }
  }

  season = options.season()
  findings = forecast.examine(sources, program, season)
  is_growing = findings.any(finding => finding.outlook.is_growth())
  if not is_growing
      and program.choices.named_loop is none
      and hidden_loops.find(sources, program, season) is some(hidden) {
    fail Failure {
      message: "{sources[hidden.line.file].path}:{hidden.line.number}: this loop keeps adding to {hidden.collection}, "
        + "and may be the real main loop. Name the right one with --loop",
    }
  }

  io.write_stdout(report.write(sources, program, season, findings)) catch e {
    fail Failure { message: "the report is incomplete: {e}" }
  }

  is_growing
}

fn main() -> u8 {
  // The artist's files are only read.
  claim never uses files except [files.read]
  claim never uses programs

  // A command line that's refused, or that asks for help, has no verdict. Any other gets one only
  // if every file was read as Python, and the whole report was printed.
  claim result == 2 or io.read never failed
  claim result == 2 or Parser.parse never failed
  claim result == 2
    or cli.read<Options> failed _
    or any report.write(_, _, _, _) returned text { io.printed() == text.bytes }

  // The verdict is for a main loop that was found, at the rates given, and matches the report.
  claim result == 2
    or cli.read<Options> failed _
    or any cli.read<Options>(_, _, _, _, _) returned options {
      any report.write(sources, program, season, findings) returned _ {
        sources.size == options.files.size
          and identical(program, walk.follow(sources, options.loop_line))
          and not program.main_loops().is_empty()
          and season == options.season()
          and identical(findings, forecast.examine(sources, program, season))
          and result == if findings.any(finding => finding.outlook.is_growth()) { 1 } else { 0 }
      }
    }

  // The harm that this prevents: it never exits with 0 when a collection has a plain leak.
  claim every report.write(sources, program, season, _) returned _ {
    if forecast.cases(sources, program, season).any(case => forecast.is_plain_leak(case, season)) {
      result != 0
    }
  }

  // Nor does it if an inner loop was found that may be the real one, unless the loop was named.
  claim every report.write(sources, program, season, _) returned _ {
    if program.choices.named_loop is none
        and hidden_loops.find(sources, program, season) is not none {
      result != 0
    }
  }

  options = cli.read<Options>("grows") catch e { return cli.report(e) }
  is_growing = run(options) catch failure {
    return io.report(2, "grows: {system.unquoted_line(failure.message)}")
  }

  if is_growing { 1 } else { 0 }
}
