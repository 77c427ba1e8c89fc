// Runs Python source through the whole analysis, for tests.
import time
import ./forecast
import ./season { Season }
import ./syntax { Parser }
import ./walk { Source }

// 864 frames and 10 visitors.
const one_day = Season {
  opens: time.Date { year: 2027, month: 5, day: 8 },
  closes: time.Date { year: 2027, month: 5, day: 8 },
  fps: 0.01,
  visitors_per_day: 10,
}

// The ranking in short, as in "trail 864, log <=864, seen >=10". It's empty if nothing grows.
pub fn growing(python: Str) -> Text { growing_in([("piece.py", python)]) }

// The same for several files, each with its path.
pub fn growing_in(files: [(Str, Str)]) -> Text {
  program = walk.follow(files.map(((path, python)) => Source { path, tree: Parser.parse(python) }))
  if program.main_loops().is_empty() { return "no main loop" }
  forecast.rank(forecast.examine(program, one_day)).map(finding => summary(finding)).join(", ")
}

fn summary(finding: forecast.Finding) -> Text {
  :grows(projection) = finding.outlook else return "{finding.subject.name} beyond counting"
  sign = match projection.confidence {
    :about => ""
    :at_most => "<="
    :at_least => ">="
  }

  "{finding.subject.name} {sign}{projection.at_closing}"
}

// The same for a main loop with this body, after `setup`.
pub fn looping(setup: Str, body: Str) -> Text { growing(with_loop(setup, body)) }

fn with_loop(setup: Str, body: Str) -> Text {
  "{setup}\nwhile True:\n  {body.replace("\n", "\n  ")}"
}

// A close walk of such a program.
pub fn closely(setup: Str, body: Str) -> walk.Program { walked_closely(with_loop(setup, body)) }

pub fn walked_closely(python: Str) -> walk.Program {
  sources = [Source { path: "piece.py", tree: Parser.parse(python) }]
  walk.follow_closely(sources, walk.follow(sources))
}
