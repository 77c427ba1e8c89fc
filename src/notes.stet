// What a close walk records beside the usual events: which value goes where.
import ./events { Event }
import ./heap { Line }
import ./paths { Path, Paths }
import ./values { Condition, Ref }

// `at` is its moment, which a path's `since` can be compared with.
pub data Note { act: Act, targets: List<Ref>, line: Line, at: Int }

pub type Act =
  | put(Spot, Item)
  | take(Spot)
  | cut(kept: Int)     // All but this many are taken out.
  | shuffle            // The items may change places.
  | refill(Item)       // as in `a[:] = b`
  | leave(depth: Int)  // The rest of a round or a call is skipped, this many calls deep.
  | come_back(depth: Int)
  | answer(Path, truth: Condition)  // A call returns, and its result may go by this path.

// The label of the branch that holds what such a `leave` skips.
pub fn rest_label(depth: Int) -> Text { "#rest {depth}" }

// A part of an object or a collection.
pub type Spot = field(Text) | any_field | key(Path) | equal_to(Path) | first | last | anywhere

pub data Item {
  path: Path,
  refs: List<Ref> = [],
  is_whole: Bool = true,
  truth: Condition = :unknown,  // if it's True or False
  copied: Copied? = none,
  has_old_key: Bool = false,  // It's put under a key that came from the same dictionary.
}

// An item that's copied across by the loop around it.
pub data Copied { from: List<Ref>, part: Part }

// What a value is to an item. A position in a list is its key.
pub type Part = item | key | other

// How a `for` goes through a collection.
pub type Order =
  | live       // as it changes
  | positions  // as in `range(len(a))`
  | copied
  | backward
  | other

// Only two constants are sure to be different keys.
pub fn Spot.may_be(self, other: Spot, known: Paths) -> Bool {
  match (self, other) {
    (:key(a), :key(b)) => a == b or not is_plain_key(a, known) or not is_plain_key(b, known)
    (:anywhere, :key(_)) | (:any_field, :field(_)) => true
    else => self == other
  }
}

// A position that's counted from the end may be any other.
pub fn is_plain_key(key: Path, known: Paths) -> Bool {
  known.way(key) is :text(_) or known.number_at(key) is some(position) and position >= 0.0
}

// The object that a path reads a part of, which part, and since when that has held its value.
pub fn reading(path: Path, known: Paths) -> (Path, Spot, Int)? {
  match known.way(path) {
    :field(owner, name, since) => (owner, :field(name), since)
    :item(owner, key, since) => (owner, :key(key), since)
    else => none
  }
}

// A note, with what has to hold for the program to get there.
pub data Placed { note: Note, conditions: List<Condition> = [], is_in_loop: Bool = false }

// The chosen notes, in order.
pub fn find(block: [Event], is_chosen: fn(Note) -> Bool) -> List<Placed> {
  block.flat_map(event => match event {
    :note(note) => if is_chosen(note) { [Placed { note }] } else { [] }
    :branch(condition, yes, no) =>
      under(condition, find(yes, is_chosen)) + under(:negated(condition), find(no, is_chosen))
    :repeat(_, body, _) => find(body, is_chosen).map(each => Placed { ..each, is_in_loop: true })
    else => []
  })
}

fn under(condition: Condition, take found: List<Placed>) -> List<Placed> {
  for edit each in found { each.conditions.push(condition) }
  found
}
