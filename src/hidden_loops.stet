// A loop that only starts the real one again may be taken for the main loop. What it makes or
// resets then seems to last for just one pass.
import ./events { Loop }
import ./forecast
import ./heap { Line }
import ./season { Season }
import ./sizes
import ./subjects { Subject }
import ./walk { InnerLoop, Program, Source }

pub data HiddenLoop { line: Line, collection: Text }

// Returns an inner loop that would keep growing a collection if it went on until closing.
pub fn find(sources: [Source], program: Program, season: Season) -> HiddenLoop? {
  if program.inner_loops.is_empty() { return none }
  measured = sizes.measure(program)
  inner_loops =
    program.inner_loops.filter(each => each.is_endless or measured.count(each.rounds) is :unknown)

  if inner_loops.is_empty() { return none }
  unbroken = Season { ..season, restart: none }
  trial = as_main_loops(sources, program, inner_loops)
  growing = forecast.rank(forecast.examine(sources, trial, unbroken))
  if growing.is_empty() { return none }

  // What only levels off by the restart isn't hidden.
  seen = if season.restart is none {
    []
  } else {
    forecast.rank(forecast.examine(sources, program, unbroken))
  }

  for subject in growing.map(finding => finding.subject) {
    if seen.any(
      each => each.subject.name == subject.name and each.subject.made_at == subject.made_at
    ) {
      continue
    }

    adder = trial.loops.first_where(each => {
      inner_loops.any(inner => inner.line == each.line) and adds_to(each, subject)
    }) else continue

    return HiddenLoop { line: adder.line, collection: subject.name }
  }

  none
}

// The program as it is if these go on until closing, and the loops around them never go round.
fn as_main_loops(sources: [Source], program: Program, inner_loops: [InnerLoop]) -> Program {
  var choices = walk.Choices { ..program.choices, has_all_loops: true }
  choices.main_loops.retain(at => not inner_loops.any(each => each.outers.has(at)))
  choices.main_loops.extend(inner_loops.map(each => each.at))
  var trial = walk.follow_with(sources, choices)
  trial.loops.retain(each => not inner_loops.any(inner => inner.handed_over_at == each.line))
  trial
}

fn adds_to(each: Loop, subject: Subject) -> Bool {
  events.has(each.pass, event => {
    event is :change(:add, targets, _, _) and subject.involvement(targets) != :not_at_all
  })
}
