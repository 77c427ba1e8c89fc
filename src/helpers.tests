// Runs Python source through the whole analysis, for tests.
import time
import ./forecast { Finding }
import ./season { Days, Season }
import ./syntax { Parser }
import ./walk { Program, Source }

// 864 frames and 10 visitors.
pub const one_day = Season {
  opens: time.Date { year: 2027, month: 5, day: 8 },
  closes: time.Date { year: 2027, month: 5, day: 8 },
  fps: 0.01,
  visitors_per_day: 10,
}

// A program's files, and what the walk makes of them.
pub data Walked { sources: List<Source>, program: Program }

pub fn walked(python: Str) -> Walked { walked_files([("piece.py", python)]) }

// Each file comes with its path.
fn walked_files(files: [(Str, Str)]) -> Walked {
  sources = files.map(((path, python)) => Source { path, tree: Parser.parse(python) })
  program = walk.follow(sources)
  Walked { sources, program }
}

pub fn Walked.findings(self, season: Season) -> List<Finding> {
  forecast.examine(@sources, @program, season)
}

// A program whose main loop has this body, after `setup`.
pub fn with_loop(setup: Str, body: Str) -> Text { "{setup}\nwhile True:\n{indented(body)}" }

pub fn indented(code: Str) -> Text { "  " + code.replace("\n", "\n  ") }

// The same as `with_loop`, below a first line that imports random, time and sensor.
pub fn with_imports(setup: Str, body: Str) -> Text {
  with_loop("import random, time, sensor\n{setup}", body)
}

// The ranking and then what levels off, in short, as in "trail 864, log <=864, seen >=10, a to 60,
// b past 90". It's empty if all is bounded.
pub fn growing(python: Str) -> Text { growing_in([("piece.py", python)]) }

// The same for several files, each with its path.
pub fn growing_in(files: [(Str, Str)]) -> Text {
  piece = walked_files(files)
  if piece.program.main_loops().is_empty() { return "no main loop" }
  summaries(piece.findings(one_day))
}

// What's `growing` in a main loop with this body, after `setup`.
pub fn looping(setup: Str, body: Str) -> Text { growing(with_loop(setup, body)) }

// The same summary for a program `with_imports`, at 10 frames a second.
pub fn levelling(setup: Str, body: Str) -> Text {
  summaries(walked(with_imports(setup, body)).findings(Season { ..one_day, fps: 10 }))
}

// The same summary for a program `with_imports`, over ten days with a restart after so many.
pub fn restarting(setup: Str, body: Str, restart: Days? = 1) -> Text {
  closes = time.Date { year: 2027, month: 5, day: 17 }
  summaries(walked(with_imports(setup, body)).findings(Season { ..one_day, closes, restart }))
}

fn summaries(findings: [Finding]) -> Text {
  (forecast.rank(findings) + forecast.level(findings)).map(finding => summary(finding)).join(", ")
}

fn summary(finding: Finding) -> Text {
  if finding.outlook is :levels_off(level) {
    return "{finding.subject.name} {if level.is_open_ended { "past" } else { "to" }} {level.ceiling}"
  }

  :grows(projection) = finding.outlook else return "{finding.subject.name} beyond counting"
  sign = match projection.confidence {
    :about => ""
    :at_most => "<="
    :at_least => ">="
  }

  "{finding.subject.name} {sign}{projection.at_closing}"
}

// A close walk of a main loop with this body, after `setup`.
pub fn closely(setup: Str, body: Str) -> Program { walked_closely(with_loop(setup, body)) }

pub fn walked_closely(python: Str) -> Program {
  piece = walked(python)
  walk.follow_closely(piece.sources, piece.program)
}
