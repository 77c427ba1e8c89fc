// The objects that a program may create, and all that their variables and fields may hold.
// Nothing is ever taken out, so walking the program again and again reaches a steady state.
import ./bounds { Bounds }
import ./names { Stray, Strays }
import ./syntax { Kind, Site }
import ./values { Id, Ref, Value }

// `file` is a position among the files that were given.
pub data Line { file: Int, number: Int }

// A variable is a field of its frame.
pub data Place { owner: Id, field: Text }

// The field that stands for all of a collection's items.
pub const items = "[…]"

// A hidden field of a class.
pub const bases_field = "#bases"

// Stands for wherever outside code keeps a callback and its arguments.
pub const handed_over = Place { owner: 0, field: "#handed over" }

// A position among a file's functions.
pub data Code { file: Int, index: Int }

pub type Form =
  | frame(scope: Site, around: Id?)  // the variables of a module or a call
  | class(scope: Site, around: Id)
  | instance(class: Id)
  | member(class: Id)               // of an enumeration
  | above(class: Id, receiver: Id)  // what `super()` gives
  | namespace
  | collection(Kind)
  | tuple
  | function(Code, around: Id)
  | bound(function: Id, receiver: Id)
  | method(receiver: Id, name: Text)  // a collection's, as in `add = trail.append`
  | outside(name: Text, depth: Int)   // from code that isn't read, as `json.load()` is

pub data Object {
  form: Form,
  made_at: Line,
  is_from_setup: Bool,
  class: Id? = none,               // if it's a collection of one of the program's own classes
  original: Id? = none,            // if it's a twin
  is_one_of_many: Bool = false,    // It's made in a loop, so it stands for several objects.
  is_capped: Bool = false,         // It's a deque with a maxlen.
  is_written_out: Bool = false,    // It's made with a fixed number of items, as [a, b] is.
  is_resized: Bool = false,        // after it was first filled
  is_resized_later: Bool = false,  // in a pass other than the one that made it
  loses_fields: Bool = false,      // A key or an attribute may be deleted.
  is_excerpt: Bool = false,        // It's a slice that keeps only a few items, or a fraction.
  reading: Reading = :perhaps,     // if it's a generator
  sources: Set<Id> = Set(),        // the collections that it was filled from, in the main loop
  kept_whole: Set<Id> = Set(),     // those from earlier passes that reached it without being cut
  carriers: Set<Id> = Set(),       // the copies that brought it the whole of one of those
  fields: Map<Text, Value> = Map(),
  holders: Set<Place> = Set(),  // where it's been stored, earliest first
}

// How far a generator is sure to be read.
pub type Reading = perhaps | started | finished

// One object stands for all that are created at the same site, by way of the same calls.
pub data Origin { context: Id?, site: Site, detail: Text = "" }

// Where paths through the code meet that the walk doesn't take in order: at the top of a loop, or
// in a handler. `purpose` tells apart those on one line.
pub data Junction { frame: Id, line: Line, purpose: Text }

data Arrival { bounds: Bounds = bounds.no_number, changes: Int = 0 }

pub type Heap {
  pub readonly objects: List<Object> = [],
  ids: Map<Origin, Id> = Map(),
  lasting: Set<Place> = Set(),       // the places that carry a value from one pass into the next
  certain: Set<Place> = Set(),       // the places that are filled whenever their owner is made
  changes: Map<Place, Int> = Map(),  // how often the bounds in each place have changed
  arrivals: Map<Junction, Map<Place, Arrival>> = Map(),
  moved: Map<Junction, Set<Place>> = Map(),  // the places that each loop assigns
  pub readonly strays: Strays = Map(),
  twins: Set<Id> = Set(),
  pub readonly revision: Int = 0,
}

pub fn Heap.new() -> Heap { Heap {} }

// The same objects, with nothing known of them, for a walk that keeps these strays apart.
pub fn Heap.with_strays(self, take strays: Strays) -> Heap {
  Heap { objects: List.filled_by(@objects.size, id => @bare(id)), ids: @ids, strays }
}

// What a later pass finds in a place. A stray's list is a twin, which has the same start and the
// same kinds of item, but a size of its own.
pub fn Heap.as_held_in(edit self, place: Place, id: Id) -> Id {
  if @strays.is_empty() { return id }
  var form = copy @objects[id].form
  if edit form is :method(receiver, _) | :bound(_, receiver) {
    twin = @twin_for(place, receiver) else return id
    receiver = twin
    return @intern(
      Origin { context: twin, site: id, detail: "method" },
      Object { ..@bare(id), form },
    )
  }

  twin = @twin_for(place, id) else return id
  if place != handed_over and @objects[twin].holders.add(place) { @revision += 1 }
  twin
}

fn Heap.twin_for(edit self, place: Place, id: Id) -> Id? {
  original = @original_of(id)
  origin = twin_origin(original, try @strays.get((place, original)))
  twin = @intern(origin, Object { ..@bare(original), original })
  if @twins.add(twin) { @share(original, twin) }
  twin
}

// Brings each twin and its original up to date with what a walk has found of the other.
pub fn Heap.share_with_twins(edit self) {
  pairs = @twins.keys().map(twin => (@original_of(twin), twin))
  for (original, twin) in pairs { @share(twin, original) }
  for (original, twin) in pairs { @share(original, twin) }
}

fn Heap.share(edit self, from: Id, to: Id) {
  source = copy @objects[from]
  for field, value in source.fields { @store(Place { owner: to, field }, value) }
  if source.is_resized {
    @mark_resized(Ref { id: to, is_old: source.is_resized_later })
  }

  if source.is_capped { @mark_capped(to) }
  if source.class is some(class) { @set_class(to, class) }
}

pub fn Heap.twin_of(self, id: Id, stray: Stray) -> Id? { copy @ids.get(twin_origin(id, stray)) }

fn twin_origin(id: Id, stray: Stray) -> Origin {
  Origin { context: id, site: 0, detail: "twin {stray.twin}" }
}

fn Heap.bare(self, id: Id) -> Object {
  object = @objects[id]
  Object {
    form: object.form,
    made_at: object.made_at,
    is_from_setup: object.is_from_setup,
    is_one_of_many: object.is_one_of_many,
    original: object.original,
  }
}

pub fn Heap.original_of(self, id: Id) -> Id { @objects[id].original else id }

pub fn Heap.intern(edit self, origin: Origin, take object: Object) -> Id {
  if @ids.get(origin) is some(id) { return id }
  id = @objects.size
  @ids[origin] = id
  @objects.push(object)
  @revision += 1
  id
}

pub fn Heap.get(self, place: Place) -> Value {
  @objects[place.owner].fields.get(place.field) else values.unset
}

pub fn Heap.bounds_in(self, place: Place) -> Bounds {
  @objects[place.owner].fields.get(place.field)?.bounds else bounds.no_number
}

// A field that's only ever read, as a property is, isn't brought into being.
pub fn Heap.store_bounds(edit self, place: Place, number: Bounds) {
  if @objects[place.owner].fields.has(place.field) and number != @bounds_in(place) {
    @store(place, Value { ..values.unset, bounds: number })
  }
}

pub fn Heap.item_fields(self, id: Id) -> List<Text> {
  @objects[id].fields.keys().filter(field => field.starts_with("["))
}

pub fn Heap.store(edit self, place: Place, value: Value) {
  before = @get(place)
  var after = before.join(value)
  if after.bounds != before.bounds {
    after.bounds = before.bounds.widened(value.bounds, @changes.get(place) else 0)
    @changes.increment(place)
  }

  if after == before { return }
  @objects[place.owner].fields[place.field] = after
  for ref in value.refs { @objects[ref.id].holders.add(place) }
  @revision += 1
}

// Records what a place may hold when the program comes to a junction.
pub fn Heap.arrive(edit self, junction: Junction, place: Place, held: Bounds) {
  edit arrival = @arrivals.get_or_insert(junction, Map()).get_or_insert(place, Arrival {})
  after = arrival.bounds.widened(held, arrival.changes)
  if after == arrival.bounds { return }
  arrival = Arrival { bounds: after, changes: arrival.changes + 1 }
  @revision += 1
}

pub fn Heap.arrivals_at(self, junction: Junction) -> Map<Place, Bounds> {
  found = @arrivals.get(junction) else return Map()
  Map.of_pairs(found.map((place, arrival) => (place, arrival.bounds)))
}

pub fn Heap.note_moved(edit self, junction: Junction, places: Set<Place>) {
  if places.is_empty() { return }
  edit known = @moved.get_or_insert(junction, Set())
  if known.has_all(places) { return }
  known.add_all(places)
  @revision += 1
}

pub fn Heap.moved_at(self, junction: Junction) -> List<Place> {
  @moved.get(junction)?.keys() else []
}

pub fn Heap.mark_lasting(edit self, place: Place) { @lasting.add(place) }

pub fn Heap.carries_over(self, place: Place) -> Bool { @lasting.has(place) }

pub fn Heap.mark_certain(edit self, place: Place) { @certain.add(place) }

pub fn Heap.mark_losing_fields(edit self, id: Id) {
  if not replace(edit @objects[id].loses_fields, true) { @revision += 1 }
}

// Whether a key or an attribute is there whenever its owner is.
pub fn Heap.always_has(self, place: Place) -> Bool {
  place.field != items and @certain.has(place) and not @objects[place.owner].loses_fields
}

pub fn Heap.mark_resized(edit self, ref: Ref) {
  edit object = @objects[ref.id]
  if object.is_resized_later or object.is_resized and not ref.is_old { return }
  object.is_resized = true
  object.is_resized_later = ref.is_old
  @revision += 1
}

pub fn Heap.mark_written_out(edit self, id: Id) { @objects[id].is_written_out = true }

pub fn Heap.set_class(edit self, id: Id, class: Id) { @objects[id].class = class }

pub fn Heap.mark_capped(edit self, id: Id) { @objects[id].is_capped = true }

pub fn Heap.note_reading(edit self, id: Id, reading: Reading) {
  if Int(reading) <= Int(@objects[id].reading) { return }
  @objects[id].reading = reading
  @revision += 1
}

pub fn Heap.mark_excerpt(edit self, id: Id) { @objects[id].is_excerpt = true }

// `sources` are all that the loops around an addition may be going through.
pub fn Heap.add_sources(edit self, id: Id, sources: [Ref]) {
  @objects[id].sources.extend(sources.map(source => source.id))
  if sources.any(source => @objects[source.id].is_excerpt and not @is_lasting(source.id)) { return }
  for source in sources {
    whole = if source.is_old { [source.id] } else { @kept_whole_in(source.id).keys() }
    @objects[id].kept_whole.extend(whole)
  }
}

pub fn Heap.add_carriers(edit self, id: Id, sources: [Ref]) {
  for source in sources {
    if source.is_old or source.id == id or @kept_whole_in(source.id).is_empty() { continue }
    carriers = @objects[source.id].carriers.keys() + [source.id]
    @objects[id].carriers.extend(carriers)
  }
}

// The collections from earlier passes whose items all went into this one.
pub fn Heap.kept_whole_in(self, id: Id) -> Set<Id> {
  if @objects[id].is_excerpt { Set() } else { @objects[id].kept_whole }
}

// The collections that these were filled from, directly or not, going no further back than `ends`.
pub fn Heap.ancestors(self, ids: [Id], ends: Set<Id> = Set()) -> Set<Id> {
  var found = Set<Id>(), pending = copy ids
  while pending.pop() is some(id) {
    for source in @objects[id].sources {
      if found.add(source) and not ends.has(source) { pending.push(source) }
    }
  }

  found
}

// These collections, and those that were filled from them, directly or not.
pub fn Heap.descendants(self, ids: Set<Id>) -> Set<Id> {
  var found = copy ids, size = 0
  while size != found.size {
    size = found.size
    for id, object in @objects {
      if object.sources.has_any(found) { found.add(id) }
    }
  }

  found
}

// The class and then its ancestors, in the order that Python searches them in all but a diamond.
pub fn Heap.lineage(self, class: Id) -> List<Id> {
  var found = Set<Id>(), pending: List<Id> = [class]
  while pending.pop() is some(id) {
    if not found.add(id) { continue }
    pending += @get(Place { owner: id, field: bases_field }).refs.reversed().map(base => base.id)
  }

  found.into_list()
}

// Whether it stands for just one object.
pub fn Heap.is_alone(self, id: Id) -> Bool {
  @objects[id].is_from_setup and not @objects[id].is_one_of_many
}

// Whether a collection keeps the size that it had when the main loop began.
pub fn Heap.is_steady(self, id: Id) -> Bool {
  @objects[id].is_from_setup and not @objects[id].is_resized_later
}

// Whether it has the same size in every pass.
pub fn Heap.has_fixed_size(self, id: Id) -> Bool {
  @is_steady(id) or @objects[id].is_written_out and not @objects[id].is_resized
}

// Whether these objects, and all that's inside them, were made in this pass.
pub fn Heap.holds_nothing_old(self, refs: [Ref]) -> Bool {
  var seen = Set<Id>(), pending = copy refs
  while pending.pop() is some(ref) {
    object = @objects[ref.id]
    if object.form is not :collection(_) | :instance(_) | :namespace | :tuple { continue }
    if ref.is_old { return false }
    if seen.add(ref.id) {
      pending += object.fields.values().flat_map(value => value.refs)
    }
  }

  true
}

// How an object is reached from a variable, as in `scene.layers[…].points`.
pub data Route { places: List<Place>, name: Text }

// Prefers the first place that kept the object from one pass to the next, and any name to `self`.
pub fn Heap.route_to(self, id: Id) -> Route? {
  // A twin that only a method or a callback keeps goes by its original's name.
  if @objects[id].original is some(original) and not @objects[id].holders.has_any(@lasting) {
    return Route { places: [handed_over], name: (try @route_to(original)).name }
  }

  var visited = Set<Id>()
  @find_route(id, edit visited)
}

fn Heap.find_route(self, id: Id, edit visited: Set<Id>) -> Route? {
  if not visited.add(id) { return none }
  for place in @objects[id].holders.keys()
      .sorted_by(holder => (holder.field == "self", not @lasting.has(holder))) {
    if @strays.has((place, id)) { continue }
    if @objects[place.owner].form is :frame(_, _) | :function(_, _) {
      return Route { places: [place], name: place.field.cut('#').0 }
    }

    outer = @find_route(place.owner, edit visited) else continue
    separator = if place.field.starts_with("[") { "" } else { "." }
    return Route { places: outer.places + [place], name: outer.name + separator + place.field }
  }

  none
}

pub fn Heap.is_lasting(self, id: Id) -> Bool {
  @objects[id].is_resized_later or @objects[id].holders.has_any(@lasting)
}
