// The search for main loops: what one walk has seen, and which loops that makes it choose.
import ./syntax { FileSite }

pub type Evidence =
  | possible  // It's of unknown length, but may just be loading or tidying up.
  | likely    // It also waits in each round, and isn't counting toward an end.
  | certain

pub data Candidate { at: FileSite, evidence: Evidence, has_yield: Bool }

// A generator's loop goes round only when something else asks it to, so it rules out no other.
fn Candidate.rules_out_others(self, least: Evidence) -> Bool {
  Int(@evidence) >= Int(least) and not @has_yield
}

// How many of each the walk has come to, whether or not they can be skipped.
type Sightings {
  waits: Int = 0,
  frames_drawn: Int = 0,
  async_waits: Int = 0,
  ways_out: Int = 0,  // of the main loops, short of ending the program
}

pub type LoopSearch {
  pub readonly chosen: Set<FileSite> = Set(),
  candidates: List<Candidate> = [],
  seen: Sightings = Sightings {},
}

// How far the search had got when a loop began.
pub type Mark { seen: Sightings, candidates: Int }

// What some code may do.
pub data Signs { waits: Bool, draws: Bool, waits_for_tasks: Bool, has_way_out: Bool }

pub fn LoopSearch.new() -> LoopSearch { LoopSearch {} }

pub fn LoopSearch.note_wait(edit self) { @seen.waits += 1 }

pub fn LoopSearch.note_frame(edit self) { @seen.frames_drawn += 1 }

pub fn LoopSearch.note_async_wait(edit self) { @seen.async_waits += 1 }

pub fn LoopSearch.note_way_out(edit self) { @seen.ways_out += 1 }

pub fn LoopSearch.mark(self) -> Mark { Mark { seen: @seen, candidates: @candidates.size } }

pub fn LoopSearch.signs_since(self, before: Mark) -> Signs {
  Signs {
    waits: @seen.waits > before.seen.waits,
    draws: @seen.frames_drawn > before.seen.frames_drawn,
    waits_for_tasks: @seen.async_waits > before.seen.async_waits,
    has_way_out: @seen.ways_out > before.seen.ways_out,
  }
}

pub fn LoopSearch.has_certain_since(self, before: Mark) -> Bool {
  @candidates[before.candidates..].any(candidate => candidate.evidence == :certain)
}

pub fn LoopSearch.has_likely(self) -> Bool {
  @candidates.any(candidate => candidate.evidence != :possible)
}

pub fn LoopSearch.add(edit self, candidate: Candidate) { @candidates.push(candidate) }

// A loop that's taken as a main loop makes those inside it ordinary, until they're seen again.
// Returns false, and changes nothing, if one of those is a better candidate.
pub fn LoopSearch.make_way_for(edit self, evidence: Evidence, before: Mark) -> Bool {
  has_better_inside = @candidates[before.candidates..].any(inner => inner.rules_out_others(:likely))
  if evidence == :possible and has_better_inside { return false }
  @candidates.truncate(before.candidates)
  true
}

// If none is certain, and nothing else `has_frames`, the last loop is taken too, since a program
// ends up in its main loop.
pub fn LoopSearch.choose(edit self, has_frames: Bool) {
  candidates = replace(edit @candidates, [])
  has_certain = has_frames or candidates.any(candidate => candidate.rules_out_others(:certain))
  for at, candidate in candidates {
    if candidate.evidence != :possible or not has_certain and at == candidates.size - 1 {
      @chosen.add(candidate.at)
    }
  }
}

pub fn LoopSearch.drop_candidates(edit self) { @candidates.clear() }
