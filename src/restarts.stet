// What `--restart` changes in the search for ceilings. Each function here gives the answer both
// with a restart and without one. forecast.stet searches both ways, and keeps the lower limit.
import ./events { Rounds }
import ./fates { Scene }
import ./paths { Path, Paths }
import ./season { Season }
import ./sizes { Sizes }
import ./starts
import ./stays { Stay }
import ./subjects { Subject }
import ./values { Comparison, Id, Ref }
import ./walk { Program }

// Whether each may get its items back after a restart, which is then no stay for it. `program` is
// from a close walk.
pub fn may_be_loaded(program: Program, ranked: [Subject], season: Season) -> List<Bool> {
  if season.restart is none { ranked.map(_ => false) } else { starts.are_unknown(program, ranked) }
}

// Returns the shorter of the program's own stay and the restart, if one comes.
pub fn shorter_stay(own: Stay?, scene: Scene, season: Season) -> Stay? {
  frames = season.frames_between_restarts() else return own
  restart = Stay { frames, line: none }
  if own is some(stay) { return stays.shortest([stay, restart]) }
  if fates.may_multiply(scene, at_a_restart) { none } else { restart }
}

// What may be let pass when an item is followed. To see that the program drops it, none may be.
pub data Leeway {
  // Ways that go on from the same point are taken for one, so a busy pass doesn't have too many.
  joins_ways: Bool = false,
  // Items may be added by a name that still has the collection's old value.
  allows_stale_names: Bool = false,
  // The collection may be replaced by a value from outside, or by another long-lived one.
  allows_unknown_sources: Bool = false,
  // An item may be written over another, as in `a[i - 1] = a[i]`.
  allows_overwriting: Bool = false,
  // A member's copy may take its own place, as in `rows[k] = rows[k] + [x]`.
  allows_putting_back: Bool = false,
  // A generator's loop is first walked before the main loop, but makes a new version in each pass.
  allows_remaking: Bool = false,
}

// A restart drops an item wherever it has got to, so all that matters is whether it can multiply.
const at_a_restart = Leeway {
  joins_ways: true,
  allows_stale_names: true,
  allows_unknown_sources: true,
  allows_overwriting: true,
  allows_putting_back: true,
  allows_remaking: true,
}

// The arrays and sprite groups that may get longer all season. A restart empties them.
pub fn unweighed_that_swell(program: Program, season: Season) -> Set<Id> {
  if season.restart is none { program.unweighed_ids } else { Set() }
}

// A counter starts again at a restart, and so does the time since the program began.
pub fn rises_all_season(number: Path, known: Paths, season: Season) -> Bool {
  season.restart is none and (known.rising.has(number) or known.way(number) is :clock(_, false, _))
}

// With a restart, a loop that tops a collection up goes only by the size that it stops at. Returns
// the numbers that give that size, or none if the loop is judged as any other is.
pub fn top_up_limits(rounds: Rounds, season: Season) -> List<Path>? {
  if season.restart is none { return none }
  :while_holds(condition) = rounds else return none
  if condition.plain() is :negated(:is_large(_)) { return [] }
  :compared(Comparison { operator: "<" | "<=", right, .. }, _) = condition else return none
  [right]
}

// Whether an object that replaces a collection may get longer and longer. All of the collection's
// own objects are among those that are `swelling`. With a restart, one of them gets longer only if
// it's filled from another collection that does.
pub fn may_swell(id: Id, scene: Scene, swelling: Set<Id>, season: Season) -> Bool {
  if season.restart is none or not scene.subject.ids.has(id) { return swelling.has(id) }
  scene.writes.program.heap.ancestors([id]).has_any(swelling)
}

// With a restart, the empty list in `rows[k] = rows.get(k, []) + [x]` is known to bring no items.
pub fn is_empty_default(ref: Ref, sizes: Sizes, season: Season) -> Bool {
  season.restart is not none and sizes.count_of([ref]) == :exactly(0)
}
