// How many items each collection is filled with when it's made, which says how long a loop over it
// is, and what it starts from.
import ./balance { Amount, Count }
import ./events { Event, Loop, Rounds }
import ./heap { Heap }
import ./values { Id, Ref, Stock }
import ./walk { Program }

pub type Sizes {
  heap: read Heap,
  filled: Map<Id, Count> = Map(),
  averages: Map<Id, Amount> = Map(),
  ceilings: Map<Id, Count> = Map(),  // of the collections that level off
}

const zero = Count.exactly(0)

pub fn measure(program: Program) -> Sizes {
  var sizes = Sizes { heap: program.heap }
  _ = sizes.tally(program.setup)
  sizes.measure_again(program.loops)
  sizes
}

pub fn Sizes.when_made(self, id: Id) -> Count { @filled.get(@heap.original_of(id)) else :unknown }

pub fn Sizes.count(self, rounds: Rounds) -> Count {
  match rounds {
    :counted(count) => count
    :while_holds(condition) => if condition.plain() == :visitor { :per_visitor } else { :unknown }
    :each_of(refs, _) => @count_of(refs)
  }
}

pub fn Sizes.count_of(self, refs: [Ref]) -> Count {
  [first, ..] = refs else return :unknown
  var count = @size_of(first)
  for ref in refs { count = either(count, @size_of(ref)) }
  count
}

// Whether a collection has the items that some code needs. Returns none if its size isn't known.
pub fn Sizes.has(self, stock: Stock) -> Bool? {
  :exactly(size) = @count_of(stock.refs) else return none
  if stock.is_exact { size == stock.count } else { size >= stock.count }
}

// Records a growing collection's average size over the season.
pub fn Sizes.set_average(edit self, id: Id, size: Amount) { @averages[id] = size }

// Records how high a collection levels off. A ceiling that's left open is only an estimate.
pub fn Sizes.set_ceiling(edit self, ids: Set<Id>, ceiling: Amount, is_open_ended: Bool) {
  for id in ids {
    @ceilings[id] = if is_open_ended { :unknown } else { :at_most(ceiling) }
    if is_open_ended { @averages[id] = ceiling }
  }
}

pub fn Sizes.has_ceiling(self, id: Id) -> Bool { @ceilings.has(id) }

// Goes through the passes again, since what they make may be filled from those.
pub fn Sizes.measure_again(edit self, loops: [Loop]) {
  for each in loops { _ = @tally(each.pass) }
}

// The average length of a loop over a growing collection.
pub fn Sizes.average(self, rounds: Rounds) -> Amount? {
  :each_of(refs, _) = rounds else return none
  refs.filter_map(ref => @averages.get(ref.id)).max()
}

fn Sizes.size_of(self, ref: Ref) -> Count {
  if @ceilings.get(ref.id) is some(ceiling) { return ceiling }
  if ref.is_old and not @heap.is_steady(ref.id) { :unknown } else { @when_made(ref.id) }
}

// Records the sizes of the collections that the block makes, and returns what it adds to others.
fn Sizes.tally(edit self, block: [Event]) -> Map<Id, Count> {
  var made = Set<Id>(), others = Map<Id, Count>()
  for event in block {
    if event is :make(id) {
      made.add(id)
      @filled[id] = zero
    }

    if event is :cut_to(id, count) { @filled[id] = either(count, zero) }
    for id, count in @added_by(event) {
      edit totals = if made.has(id) { @filled } else { others }
      totals[id] = sum(totals.get(id) else zero, count)
    }
  }

  others
}

fn Sizes.added_by(edit self, event: Event) -> Map<Id, Count> {
  match event {
    :change(change, targets, _, _) => {
      count: Count = match change {
        :add | :overwrite => if targets.size == 1 { :exactly(1) } else { :at_most(1) }
        :remove | :reset => :at_most(0)
      }

      Map.of(targets.filter(target => not target.is_old), target => (target.id, count))
    }
    :branch(_, yes, no) => {
      first = @tally(yes)
      second = @tally(no)
      Map.of(first.keys() + second.keys(), id => {
        (id, either(first.get(id) else zero, second.get(id) else zero))
      })
    }
    :repeat(rounds, body, _) => {
      times = if events.can_leave(body) { either(@count(rounds), zero) } else { @count(rounds) }
      Map.of_pairs(@tally(body).map((id, count) => (id, product(times, count))))
    }
    :refill(targets, _, _) => Map.of(targets, target => (target.id, Count.unknown))
    :make(_)
      | :cut_to(_, _)
      | :rebind(_, _, _, _)
      | :leave_loop
      | :renew(_)
      | :sleep(_)
      | :may_fail(_)
      | :note(_) => Map()
  }
}

fn most(count: Count) -> Int? {
  match count {
    :exactly(n) | :at_most(n) => n
    :per_visitor | :in_season(_) | :unknown => none
  }
}

// A size that's too large for an Int is as good as unknown.
fn combined(a: Count, b: Count, combine: fn(Int, Int) -> Int?) -> Count {
  (some(first), some(second)) = (most(a), most(b)) else return :unknown
  total = combine(first, second) else return :unknown
  if a is :exactly(_) and b is :exactly(_) { :exactly(total) } else { :at_most(total) }
}

fn sum(a: Count, b: Count) -> Count {
  if a == zero { b } else { combined(a, b, (x, y) => x.checked_add(y)) }
}

fn product(times: Count, each: Count) -> Count {
  if times == :per_visitor and most(each) == 1 { return times }
  combined(times, each, (x, y) => x.checked_mul(y))
}

fn either(a: Count, b: Count) -> Count {
  if a == b { return a }
  (some(first), some(second)) = (most(a), most(b)) else return :unknown
  :at_most(max(first, second))
}
