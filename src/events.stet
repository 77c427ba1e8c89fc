// What a program does to its collections, with its calls written out in place.
import ./heap { Line, Place }
import ./values { Condition, Id, Ref }

pub type Event =
  | make(Id)
  | change(Change, targets: List<Ref>, Line)  // It's made to one of the targets.
  | rebind(Place, value: List<Ref>, Line)     // The place lets go of what it held.
  | branch(Condition, List<Event>, List<Event>)

pub type Change = add | remove | reset

// Something that runs again and again until closing.
pub data Loop { line: Line, pass: List<Event> }
