// What a walk has learned from the blocks around the code that it's in. Each lesson is forgotten at
// the end of its arm. `loops_around` says how deep in loops it was learned, since a deeper loop's
// later rounds may have undone it.
import ./heap { Place }
import ./values { Ref, Stock }

pub type Lessons {
  latest: Map<Place, Latest> = Map(),
  // the keys of `latest`, in the order that they were given their values
  written: List<Place> = [],
  facts: List<Fact> = [],
}

// What a variable was last given.
pub data Latest { refs: List<Ref>, may_be_none: Bool, loops_around: Int }

// Something that's been shown to hold, which spares later code from a risk.
type Fact =
  | in_stock(Stock, loops_around: Int)
  | found(label: Text)  // The lookup has worked, or the value isn't None.
  | outdated

// How much had been learned when an arm began.
pub type Mark { written: Int, facts: Int }

pub fn Lessons.new() -> Lessons { Lessons {} }

pub fn Lessons.mark(self) -> Mark { Mark { written: @written.size, facts: @facts.size } }

pub fn Lessons.forget_since(edit self, mark: Mark) {
  @facts.truncate(mark.facts)
  for place in @written.split_off(mark.written) { _ = @latest.swap_remove(place) }
}

pub fn Lessons.note_latest(edit self, place: Place, take latest: Latest) {
  @latest[place] = latest
  @written.push(place)
}

pub fn Lessons.latest_in(self, place: Place, loops_around: Int) -> read Latest? {
  latest = try @latest.get(place)
  if latest.loops_around == loops_around { latest } else { none }
}

// Returns false if that was known already.
pub fn Lessons.note_found(edit self, take label: Text) -> Bool {
  fact = Fact.found(label)
  if @facts.has(fact) { return false }
  @facts.push(fact)
  true
}

pub fn Lessons.has_found(self, take label: Text) -> Bool { @facts.has(:found(label)) }

pub fn Lessons.note_stock(edit self, take stock: Stock, loops_around: Int) {
  @facts.push(:in_stock(stock, loops_around))
}

pub fn Lessons.forget_stock(edit self, targets: [Ref]) {
  for edit fact in @facts {
    if fact is :in_stock(stock, _) and stock.refs.any(ref => ref.is_among(targets)) {
      fact = :outdated
    }
  }
}

pub fn Lessons.has_in_stock(self, needed: Stock, loops_around: Int) -> Bool {
  not needed.is_exact and @facts.any(fact => {
    fact is :in_stock(stock, depth)
      and depth == loops_around
      and values.without_paths(stock.refs) == values.without_paths(needed.refs)
      and stock.count >= needed.count
  })
}
