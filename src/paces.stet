// How fast each of a program's timers and threads goes.

import ./events { Beat, Event, Loop }
import ./season { Season }
import ./subjects { Subject }
import ./terms
import ./values { Condition }

// Whether it stands in for the main loop: there's no other, and no timer or thread is faster.
pub fn is_lead(beat: Beat, loops: [Loop], season: Season) -> Bool {
  loops.all(each => match each.pace {
    :main | :frames => false
    :background(other) => wait_of(other, season) >= wait_of(beat, season)
    :callback(_) => true
  })
}

fn wait_of(beat: Beat, season: Season) -> F64 { own_wait(beat, season) else season.frame_seconds() }

// The seconds between its rounds, for what it adds. It's none if it goes at `--fps`.
pub fn adding_wait(beat: Beat, is_lead: Bool, season: Season) -> F64? {
  if is_lead { beat.long_wait() } else { own_wait(beat, season) }
}

// A wait that it may skip can only show that it's faster than a frame.
fn own_wait(beat: Beat, season: Season) -> F64? {
  wait = try beat.shortest
  if beat.always_waits or wait < season.frame_seconds() { wait } else { none }
}

// The same for what it removes, which goes by the longest that a round can wait. With `large`,
// that's once that collection is large.
pub fn removing_wait(
  beat: Beat,
  pass: [Event],
  is_lead: Bool,
  large: read Subject? = none,
) -> F64? {
  if is_lead { return beat.long_wait() }
  wait = beat.longest_delay + longest_sleep(pass, large)
  if wait > 0.0 { wait } else { none }
}

fn longest_sleep(block: [Event], large: read Subject?) -> F64 {
  var total = 0.0
  for event in block {
    total += match event {
      :sleep(seconds) => max(seconds, 0.0)
      :branch(condition, yes, no) => match holds(condition, large) {
        some(true) => longest_sleep(yes, large)
        some(false) => longest_sleep(no, large)
        none => max(longest_sleep(yes, large), longest_sleep(no, large))
      }
      :repeat(:while_holds(condition), _, _) if holds(condition, large) == false => 0.0
      :repeat(rounds, body, _) => {
        each = longest_sleep(body, large)
        if rounds is :counted(:exactly(n) | :at_most(n)) {
          F64(n) * each
        } else if each > 0.0 {
          F64.infinity()
        } else {
          0.0
        }
      }
      else => 0.0
    }
  }

  total
}

fn holds(condition: Condition, large: read Subject?) -> Bool? {
  subject = try large
  terms.decide(condition, part => match part {
    :is_large(refs) if subject.is_among(refs) => true
    :in_stock(stocks) if stocks.all(stock => subject.is_among(stock.refs)) => true
    else => none
  })
}

// The beat of a thread, or an async task, that has this pass.
pub fn of_thread(pass: [Event]) -> Beat {
  sure = pass.filter_map(event => if event is :sleep(seconds) { some(seconds) } else { none })
  waits = sure.filter(seconds => seconds > 0.0)
  Beat {
    is_timer: false,
    stated: sure.max(),
    shortest: if waits.is_empty() { sleeps_in(pass).min() } else { waits.sum() },
    always_waits: not waits.is_empty(),
  }
}

fn sleeps_in(block: [Event]) -> List<F64> {
  block.flat_map(event => match event {
    :sleep(seconds) if seconds > 0.0 => [seconds]
    :branch(_, yes, no) => sleeps_in(yes) + sleeps_in(no)
    :repeat(_, body, _) => sleeps_in(body)
    else => []
  })
}
