// The long-lived collections, as a reader of the program would count them.
import ./events { Event }
import ./heap { Heap, Line, Place, items }
import ./syntax { Kind }
import ./values { Id, Ref }

// All of the collections that are reached by one name. `trail = []` in the main loop makes a second
// object, but it's still `trail`.
pub data Subject {
  name: Text,
  kind: Kind?,  // none if it came from outside code
  made_at: Line,
  ids: Set<Id> = Set(),
  is_capped: Bool = true,
  from_setup: List<Id> = [],
  next_versions: Set<Id> = Set(),    // built from it to take its place, as in `a = a + [b]`
  shared_versions: Set<Id> = Set(),  // those of them that may be another subject's instead
  stashes: Set<Id> = Set(),          // the copies whose items are put back in it
  stash_slices: Set<Id> = Set(),     // what's cut from those, and may be put back instead
  owners: Map<Id, Int> = Map(),      // the objects that it's inside, each with the `[…]` above it
  outer_places: Set<Place> = Set(),  // where those are kept
  homes: Set<Place> = Set(),         // where that name keeps them
}

pub fn find(heap: Heap) -> List<Subject> {
  var by_name = Map<(Place, Text), Subject>()
  for id, object in heap.objects {
    kind: Kind? = match object.form {
      :collection(known) => known
      :outside(_, _) if object.is_resized_later => none
      else => continue
    }

    if not heap.is_lasting(id) { continue }
    route = heap.route_to(id) else continue
    edit subject = by_name.get_or_insert((route.places[0], route.name), Subject {
      name: route.name,
      kind,
      made_at: object.made_at,
    })

    subject.ids.add(id)
    subject.stashes.add_all(object.carriers.filter(each => heap.kept_whole_in(each).has(id)))
    subject.is_capped = subject.is_capped and object.is_capped
    if object.is_from_setup { subject.from_setup.push(id) }
    for at, place in route.places {
      subject.owners[place.owner] = route.places[..at].count(outer => outer.field == items)
    }

    subject.outer_places.extend(route.places[..route.places.size - 1])
    subject.homes.add(route.places[route.places.size - 1])
  }

  var found = by_name.values(), claims = Map<Id, Int>()
  for edit subject in found { subject.find_next_versions(heap) }

  from_setup = found.filter(subject => not subject.from_setup.is_empty())
  found.retain(subject => not from_setup.any(other => subject.is_second_name_of(other, heap)))
  for edit subject in found {
    subject.find_stash_slices(heap)
    for id in subject.next_versions { claims.increment(id) }
  }

  for edit subject in found {
    subject.shared_versions = subject.next_versions.filter(id => claims[id] > 1)
  }

  found
}

fn Subject.find_next_versions(edit self, heap: Heap) {
  held = @homes.keys().flat_map(home => heap.get(home).refs.map(ref => ref.id))
  successors = held.filter(id => heap.ancestors([id]).has_any(@ids))
  extras = @extra_slices(heap, successors)
  @next_versions = heap.ancestors(successors)
    .filter(id => not extras.has(id) and heap.ancestors([id]).has_any(@ids))
  @next_versions.extend(successors)
  @ids.extend(successors.filter(id => not heap.objects[id].is_from_setup))
}

// After `b = a`, the list that `b = a = a[-9:]` makes is still `a`, though `b` is given it first.
fn Subject.is_second_name_of(self, other: Subject, heap: Heap) -> Bool {
  @from_setup.is_empty()
    and other.ids.has_all(@ids)
    and @homes.all(home => heap.get(home).refs.any(ref => other.from_setup.has(ref.id)))
}

fn Subject.find_stash_slices(edit self, heap: Heap) {
  if @stashes.is_empty() { return }
  whole = @stashes.union(@ids)
  for id, object in heap.objects {
    if object.is_excerpt and object.sources.has_any(whole) { @stash_slices.add(id) }
  }
}

// In `a = a + a[-3:]`, all of `a` is kept, so the slice adds to it and doesn't cut it down.
fn Subject.extra_slices(self, heap: Heap, successors: [Id]) -> Set<Id> {
  versions = @ids.union(Set.of(successors))
  copies = successors.filter(id => heap.kept_whole_in(id).has_any(versions))
  heap.ancestors(copies, ends: versions).filter(id => not heap.kept_whole_in(id).has_any(versions))
}

// The number of `[…]` in its name.
pub fn Subject.depth(self) -> Int { @name.count(items) }

// Whether it's one of the other's items, or is inside one.
pub fn Subject.belongs_to(self, other: Subject) -> Bool {
  @depth() > other.depth() and other.ids.any(id => @owners.has(id))
}

// Whether a change through these references is made to the subject.
pub type Involvement = not_at_all | perhaps | certainly

pub fn Subject.involvement(self, targets: [Ref]) -> Involvement {
  own = targets.filter(
    target => target.is_old and @ids.has(target.id) or @next_versions.has(target.id)
  )
  has_others = targets.any(target => not @ids.has(target.id) and not @next_versions.has(target.id))
  if own.any(target => not @shared_versions.has(target.id)) {
    return if has_others { :perhaps } else { :certainly }
  }

  if own.is_empty() or has_others { :not_at_all } else { :perhaps }
}

// Whether these may lead to the collection that was kept from an earlier pass.
pub fn Subject.is_among(self, refs: [Ref]) -> Bool {
  refs.any(ref => ref.is_old and @ids.has(ref.id))
}

pub fn Subject.is_stashed_in(self, refs: [Ref]) -> Bool {
  not @stashes.is_empty() and refs.any(ref => not ref.is_old and @stashes.has(ref.id))
}

pub fn Subject.is_inside(self, refs: [Ref]) -> Bool {
  not refs.is_empty() and refs.all(ref => ref.is_old and @owners.has(ref.id))
}

// Whether an assignment to one of these places replaces the subject.
pub fn Subject.replacement_in(self, places: [Place]) -> Involvement {
  if not places.any(place => @homes.has(place)) { return :not_at_all }
  if places.all(place => @homes.has(place)) { :certainly } else { :perhaps }
}

pub fn Subject.is_touched_by(self, event: Event) -> Bool {
  match event {
    :make(id) => @next_versions.has(id)
    :change(_, targets, _, _) | :refill(targets, _, _) => targets.any(target => {
      @ids.has(target.id)
        or @next_versions.has(target.id)
        or @stashes.has(target.id)
        or @stash_slices.has(target.id)
        or @owners.has(target.id)
    })
    :rebind(places, _, _, _) => places.any(place => @homes.has(place) or @outer_places.has(place))
    else => false
  }
}
