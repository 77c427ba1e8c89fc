// What a close walk records beside the usual events: which value goes where.
import ./events { Event }
import ./heap { Line }
import ./paths { Path, Paths }
import ./values { Condition, Ref }

// `at` is its moment, which a path's `since` can be compared with.
pub data Note { act: Act, targets: List<Ref>, line: Line, at: Int }

pub type Act = put(Spot, Item)

// A part of an object or a collection.
pub type Spot = field(Text) | key(Path) | anywhere

pub data Item { path: Path, refs: List<Ref> = [], is_whole: Bool = true }

// Only two constants are sure to be different keys.
pub fn Spot.may_be(self, other: Spot, known: Paths) -> Bool {
  match (self, other) {
    (:key(a), :key(b)) => a == b or not is_plain_key(a, known) or not is_plain_key(b, known)
    (:anywhere, _) | (_, :anywhere) => true
    else => self == other
  }
}

// A position that's counted from the end may be any other.
pub fn is_plain_key(key: Path, known: Paths) -> Bool {
  known.way(key) is :text(_) or known.number_at(key) is some(position) and position >= 0.0
}

// The object that a path reads a part of, which part, and since when that has held its value.
pub fn reading(path: Path, known: Paths) -> (Path, Spot, Int)? {
  match known.way(path) {
    :field(owner, name, since) => (owner, :field(name), since)
    :item(owner, key, since) => (owner, :key(key), since)
    else => none
  }
}

// A note, with what has to hold for the program to get there.
pub data Placed { note: Note, conditions: List<Condition> = [], is_in_loop: Bool = false }

// The chosen notes, in order.
pub fn find(block: [Event], is_chosen: fn(Note) -> Bool) -> List<Placed> {
  block.flat_map(event => match event {
    :note(note) => if is_chosen(note) { [Placed { note }] } else { [] }
    :branch(condition, yes, no) =>
      under(condition, find(yes, is_chosen)) + under(:negated(condition), find(no, is_chosen))
    :repeat(_, body, _) => find(body, is_chosen).map(each => Placed { ..each, is_in_loop: true })
    else => []
  })
}

fn under(condition: Condition, take found: List<Placed>) -> List<Placed> {
  for edit each in found { each.conditions.push(condition) }
  found
}
