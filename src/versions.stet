// How often the passes have assigned each name, so far in a walk.
import ./values { Rise }

pub type Versions {
  assignments: Map<Text, Int> = Map(),
  pub readonly deletions: Int = 0,  // Each may undo any lookup.
  rises: List<Rise> = [],           // each `+=` of a positive number
}

pub fn Versions.new() -> Versions { Versions {} }

pub fn Versions.of(self, name: Str) -> Int { @assignments.get(name) else 0 }

pub fn Versions.note_assignment(edit self, name: Str) { @assignments.increment(name) }

pub fn Versions.note_deletion(edit self) { @deletions += 1 }

pub fn Versions.note_rise(edit self, take rise: Rise) { @rises.push(rise) }

// The rises of the counters that are assigned in no other way.
pub fn Versions.steady_rises(self) -> Set<Rise> {
  var counts = Map<Text, Int>()
  for rise in @rises { counts.increment(rise.name) }
  Set.of(@rises.filter(rise => counts.get(rise.name) == @of(rise.name)))
}
