// When each variable, field and item last came to hold another value, so far in a walk.
import ./heap { Place }
import ./paths { Path }
import ./values { Value }

// A field or an item. It has a place in each object that its owner may be.
pub data Slot { places: List<Place>, path: Path }

// When a place last came to hold another value, and what that was.
data Content { since: Int, given: Given? = none }

// It's known only until the stretch that assigned it ends.
pub data Given { slot: Path, value: Value, stretch: Int }

pub type Slots {
  pub readonly moment: Int = 0,
  contents: Map<Place, Content> = Map(),
  moved: List<Place> = [],  // in the loops around this code

  // These are of the latest pass to begin. Its first reads found what the pass before it left.
  pass_began: Int = 0,
  pub readonly first_reads: Map<Path, List<Place>> = Map(),
}

pub fn Slots.new() -> Slots { Slots {} }

pub fn Slots.next_moment(edit self) -> Int {
  @moment += 1
  @moment
}

pub fn Slots.begin_pass(edit self) {
  @pass_began = @moment
  @first_reads.clear()
}

pub fn Slots.note_read_in_pass(edit self, slot: Slot) {
  if @last_move(slot.places) == @pass_began { @first_reads[slot.path] = slot.places }
}

pub fn Slots.last_move(self, places: [Place]) -> Int {
  places.filter_map(place => @contents.get(place)?.since).max() else 0
}

// From now on, these places may hold other values. `moved_since` gives only those that
// `are_listed`.
pub fn Slots.move(edit self, places: [Place], are_listed: Bool) {
  since = @next_moment()
  for place in places { @contents[place] = Content { since } }
  if are_listed { @moved.extend(places) }
}

pub fn Slots.moves_listed(self) -> Int { @moved.size }

// Takes the places off the list, after so many.
pub fn Slots.moved_since(edit self, listed: Int) -> Set<Place> { Set.of(@moved.split_off(listed)) }

pub fn Slots.given_to(self, slot: Slot) -> read Given? {
  given = try (try @contents.get(try slot.places.first())).given
  if given.slot == slot.path { given } else { none }
}

// The place has to have been moved.
pub fn Slots.give(edit self, place: Place, take given: Given) { @contents[place].given = given }

pub fn Slots.forget_given(edit self, place: Place) {
  if edit @contents.get(place) is some(content) { content.given = none }
}
