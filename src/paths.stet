// How the program comes by each value. One object in the heap may stand for many, as the lists in
// `rows` do, but two values with the same path are one and the same.
import ./bounds { Bounds }
import ./notes { Order }
import ./values { Condition, Id, Ref }

// A position among the ways. It means nothing to the next walk, so the heap holds none.
pub type Path = Int

// Two values with this path may differ.
pub const unknown: Path = 0

// `since` is the moment from which a field or an item has held what it does.
pub type Way =
  | opaque(Int)  // It's only known to be itself.
  | object(Id)   // There's just one of these.
  | number(bits: u64)
  | text(Text)
  | field(owner: Path, name: Text, since: Int)
  | item(owner: Path, key: Path, since: Int)
  | worked_out(operator: Text, List<Path>)
  | either(List<Path>)  // The first is a fresh one, for the choice that was made.
  | tuple(List<Path>)
  | round(Int, over: List<Path>)  // the position or the key that a `for` has come to

  // Only a close walk gives these.
  | clock(name: Text, is_in_pass: Bool, reading: Path)
  | pass_number
  | missing  // an argument that a dataclass isn't given

  // Sequences that are made from others.
  | keys(Path)  // or its positions
  | copied(Path)
  | zipped(List<Path>)

// What's known of a value that's indexed or looped over.
pub data Sequence { refs: List<Ref>, length: Int? }

pub type Paths {
  ways: Set<Way> = Set.of([:opaque(0)]),
  pub sequences: Map<Path, Sequence> = Map(),
  pub made_in: Map<Id, Path> = Map(),  // the round that gave a comprehension each of its items

  // What a pass ends with in some place, and the path that it has there in the next pass.
  pub carried: Map<Path, Path> = Map(),

  // Only a close walk fills these.
  pub tests: Map<Path, Condition> = Map(),     // when each is true
  pub orders: Map<Path, Order> = Map(),        // of the rounds
  pub lengths: Map<Path, List<Path>> = Map(),  // the numbers that say how many rounds a loop has
  pub sized: Map<Path, List<Ref>> = Map(),     // the collections that each is the size of
  pub rising: Set<Path> = Set(),               // the counters that have no limit
  pub bounds: Map<Path, Bounds> = Map(),
}

pub fn Paths.new() -> Paths { Paths {} }

pub fn Paths.way(self, path: Path) -> read Way { @ways.key_at(path) }

pub fn Paths.of(edit self, take way: Way) -> Path {
  if @ways.position(way) is some(path) { return path }
  @ways.put(way)
  @ways.size - 1
}

pub fn Paths.fresh(edit self) -> Path { @of(:opaque(@ways.size)) }

pub fn Paths.or_fresh(edit self, path: Path) -> Path {
  if path == unknown { @fresh() } else { path }
}

pub fn Paths.number_at(self, path: Path) -> F64? {
  if @way(path) is :number(bits) { F64.from_bits(bits) } else { none }
}

// The counter that a number goes by, and how far ahead of it that is, as far as a remainder by
// `divisor` can tell.
pub fn Paths.counter_in(self, path: Path, divisor: F64) -> (Path, F64) {
  :worked_out(operator, [left, right]) = @way(path) else return (path, 0.0)
  (inner, lead) = match (@number_at(left), operator, @number_at(right)) {
    (_, "+", some(n)) => (left, n)
    (some(n), "+", _) => (right, n)
    (_, "-", some(n)) => (left, -n)
    (_, "%", some(n)) if n.floor_mod(divisor) == 0.0 => (left, 0.0)
    else => return (path, 0.0)
  }

  (counter, more) = @counter_in(inner, divisor)
  (counter, lead + more)
}

// The object that it's a field or an item of.
pub fn Paths.owner(self, path: Path) -> Path? {
  if @way(path) is :field(owner, _, _) | :item(owner, _, _) { owner } else { none }
}

// The same field or item, as it's been since another moment.
pub fn Paths.since(edit self, path: Path, moment: Int) -> Path {
  match copy @way(path) {
    :field(owner, name, _) => @of(:field(owner, name, moment))
    :item(owner, key, _) => @item(owner, key, moment)
    else => path
  }
}

// The fields and items that it depends on, whatever they've held, and the objects that they're in.
pub fn Paths.inputs(edit self, path: Path) -> List<Path> {
  match copy @way(path) {
    :field(owner, _, _) | :item(owner, _, _) => [@since(path, 0)] + @inputs(owner)
    :worked_out(_, parts) | :either(parts) => parts.flat_map(each => @inputs(each))
    else => [path]
  }
}

// A loop comes to each item in turn, wherever it's been moved to.
pub fn Paths.item(edit self, owner: Path, key: Path, since: Int) -> Path {
  @of(:item(owner, key, if @way(key) is :round(_, _) { 0 } else { since }))
}

// Returns none unless it's a constant position in a tuple that was written out.
pub fn Paths.part(self, tuple: Path, position: Path) -> Path? {
  :tuple(parts) = @way(tuple) else return none
  copy parts.get(try (try @number_at(position)).to_int())
}

// What a loop over a range goes through. `range(len(a))` has the positions in `a`.
pub fn Paths.range(edit self, path: Path) -> Path {
  zero = @of(:number(0))
  end = match @way(path) {
    :worked_out("range", [only]) => only
    :worked_out("range", [start, stop]) if start == zero => stop
    else => unknown
  }

  source = if @way(end) is :worked_out("len", [sized]) { sized } else { path }
  @of(:keys(source))
}

// Starts a loop over a sequence.
pub fn Paths.new_round(edit self, sequence: Path) -> Path {
  @of(:round(@ways.size, @origins(sequence)))
}

// The sequences that this one goes through side by side.
fn Paths.origins(self, sequence: Path) -> List<Path> {
  match @way(sequence) {
    :keys(source) | :copied(source) => @origins(source)
    :zipped(sources) => Set.of(sources.flat_map(source => @origins(source))).into_list()
    else => [sequence]
  }
}

// What a loop over a sequence gets in a round.
pub fn Paths.item_in(edit self, sequence: Path, round: Path) -> Path {
  match copy @way(sequence) {
    :keys(_) => round
    :copied(source) => @item_in(source, round)
    :zipped(sources) => @of(:tuple(sources.map(source => @item_in(source, round))))
    else => @item(sequence, round, 0)
  }
}
