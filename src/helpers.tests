// Runs Python source through the whole analysis, for tests.
import time
import ./forecast
import ./season { Days, Season }
import ./syntax { Parser }
import ./walk { Source }

// 864 frames and 10 visitors.
pub const one_day = Season {
  opens: time.Date { year: 2027, month: 5, day: 8 },
  closes: time.Date { year: 2027, month: 5, day: 8 },
  fps: 0.01,
  visitors_per_day: 10,
}

// The ranking and then what levels off, in short, as in "trail 864, log <=864, seen >=10, a to 60,
// b past 90". It's empty if all is bounded.
pub fn growing(python: Str) -> Text { growing_in([("piece.py", python)]) }

// The same for several files, each with its path.
pub fn growing_in(files: [(Str, Str)]) -> Text {
  sources = files.map(((path, python)) => Source { path, tree: Parser.parse(python) })
  program = walk.follow(sources)
  if program.main_loops().is_empty() { return "no main loop" }
  summaries(forecast.examine(sources, program, one_day))
}

// The same as `looping`, at 10 frames a second.
pub fn levelling(setup: Str, body: Str) -> Text {
  during(Season { ..one_day, fps: 10 }, setup, body)
}

// The same as `looping`, for ten days with a restart after so many.
pub fn restarting(setup: Str, body: Str, restart: Days? = 1) -> Text {
  closes = time.Date { year: 2027, month: 5, day: 17 }
  during(Season { ..one_day, closes, restart }, setup, body)
}

fn during(season: Season, setup: Str, body: Str) -> Text {
  python = with_loop("import random, time, sensor\n{setup}", body)
  sources = [Source { path: "piece.py", tree: Parser.parse(python) }]
  summaries(forecast.examine(sources, walk.follow(sources), season))
}

fn summaries(findings: [forecast.Finding]) -> Text {
  (forecast.rank(findings) + forecast.level(findings)).map(finding => summary(finding)).join(", ")
}

fn summary(finding: forecast.Finding) -> Text {
  if finding.outlook is :levels_off(level) {
    return "{finding.subject.name} {if level.is_open_ended { "past" } else { "to" }} {level.ceiling}"
  }

  :grows(projection) = finding.outlook else return "{finding.subject.name} beyond counting"
  sign = match projection.confidence {
    :about => ""
    :at_most => "<="
    :at_least => ">="
  }

  "{finding.subject.name} {sign}{projection.at_closing}"
}

// The same for a main loop with this body, after `setup`.
pub fn looping(setup: Str, body: Str) -> Text { growing(with_loop(setup, body)) }

fn with_loop(setup: Str, body: Str) -> Text {
  "{setup}\nwhile True:\n  {body.replace("\n", "\n  ")}"
}

// A close walk of such a program.
pub fn closely(setup: Str, body: Str) -> walk.Program { walked_closely(with_loop(setup, body)) }

pub fn walked_closely(python: Str) -> walk.Program {
  sources = [Source { path: "piece.py", tree: Parser.parse(python) }]
  walk.follow_closely(sources, walk.follow(sources))
}
