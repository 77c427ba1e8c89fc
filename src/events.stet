// What a program does to its collections, with its calls written out in place.
import ./balance { Count }
import ./heap { Line, Place }
import ./notes { Note }
import ./paths { Path }
import ./values { Condition, Id, Key, Ref, Stock }

pub type Event =
  | make(Id)
  | cut_to(Id, Count)                                  // It's a slice, so it's no longer than this.
  | change(Change, targets: List<Ref>, Line, Key)      // It's made to one of the targets.
  | rebind(List<Place>, Path, value: List<Ref>, Line)  // One of the places lets go of what it held.
  | refill(targets: List<Ref>, source: List<Ref>, Line)
  | branch(Condition, List<Event>, List<Event>)
  | repeat(Rounds, List<Event>, round: Path)
  | leave_loop
  | renew(Path)  // A moment that the time is measured from is set again.
  | sleep(seconds: F64)
  | may_fail(Failure)  // only while a `try` is being walked
  | note(Note)         // only in a close walk

// `depth` says how far out it may be caught, where 0 is the pass's outermost `try`.
pub data Failure { depth: Int, unless: Stock? }

pub type Change =
  | add
  | overwrite  // a write to one of a fixed set of keys
  | remove
  | reset

pub type Rounds =
  | counted(Count)
  | each_of(List<Ref>, through: List<Ref>)  // It may go through an unchanged copy of them.
  | while_holds(Condition)

// Whether the body of a loop may cut that loop short.
pub fn can_leave(body: [Event]) -> Bool {
  body.any(event => match event {
    :leave_loop => true
    :branch(_, yes, no) => can_leave(yes) or can_leave(no)
    else => false
  })
}

// Something that runs again and again until closing.
pub data Loop {
  line: Line,
  pace: Pace,
  pass: List<Event>,
  generator: Id? = none,  // the one that it yields for

  // If another main loop starts it again: the same pass, where a way out skips the rest.
  pass_with_exits: List<Event>? = none,
}

// The same loop, with just the chosen events and the branches and loops that they're in.
pub fn Loop.narrowed(self, is_chosen: fn(Event) -> Bool) -> Loop {
  Loop {
    line: @line,
    pace: @pace,
    pass: narrowed(@pass, is_chosen).0,
    pass_with_exits: @pass_with_exits.map(other => narrowed(other, is_chosen).0),
  }
}

// Whether any is chosen, in any branch or loop.
pub fn has(block: [Event], is_chosen: fn(Event) -> Bool) -> Bool {
  block.any(event => event.is_or_has(is_chosen))
}

pub fn Event.is_or_has(self, is_chosen: fn(Event) -> Bool) -> Bool {
  match self {
    :branch(_, yes, no) => has(yes, is_chosen) or has(no, is_chosen)
    :repeat(_, body, _) => has(body, is_chosen)
    else => is_chosen(self)
  }
}

// Also returns whether any was chosen.
pub fn narrowed(block: [Event], is_chosen: fn(Event) -> Bool) -> (List<Event>, Bool) {
  var kept = List<Event>(), has_any = false
  for event in block {
    match event {
      :branch(condition, yes, no) => {
        (first, in_first) = narrowed(yes, is_chosen)
        (second, in_second) = narrowed(no, is_chosen)
        has_any = has_any or in_first or in_second
        if not first.is_empty() or not second.is_empty() {
          kept.push(:branch(condition, first, second))
        }
      }
      :repeat(rounds, body, round) => if narrowed(body, is_chosen) is (inner, true) {
        has_any = true
        kept.push(:repeat(rounds, inner, round))
      }
      :leave_loop | :renew(_) | :note(Note { act: :leave(_) | :come_back(_), .. }) =>
        kept.push(event)
      else => if is_chosen(event) {
        has_any = true
        kept.push(event)
      }
    }
  }

  (kept, has_any)
}

pub type Pace =
  | main
  | frames               // A framework calls it in each frame.
  | background(Beat)     // It's a timer, or it runs beside the main loop.
  | callback(Condition)  // It may never be called.

// What the source shows of how often a timer or a thread goes round, in seconds.
pub data Beat {
  is_timer: Bool,
  // a timer's delay if it's given by position, or the longest sleep that nothing skips
  stated: F64?,
  shortest: F64?,
  always_waits: Bool = true,
  longest_delay: F64 = 0.0,       // that a timer is set for
  may_stop: Bool = false,         // It's a thread that has a way out, or that may not be started.
  started_by: List<Rounds> = [],  // the loops around the line that starts it
}

// One that stands in for the main loop goes at `--fps`, unless it states a second or more.
pub fn Beat.long_wait(self) -> F64? {
  if @stated is some(seconds) and seconds >= 1.0 { seconds } else { none }
}
