// The long-lived collections, as a reader of the program would count them.
import ./heap { Heap, Line, Place }
import ./syntax { Kind }
import ./values { Id, Ref }

// All of the collections that are reached by one name. `trail = []` in the main loop makes a second
// object, but it's still `trail`.
pub data Subject {
  name: Text,
  kind: Kind?,  // none if it came from outside code
  made_at: Line,
  ids: Set<Id> = Set(),
  is_capped: Bool = true,
  from_setup: List<Id> = [],
  next_versions: Set<Id> = Set(),  // built from it to take its place, as in `a = a + [b]`
  owners: Set<Id> = Set(),         // the objects that it's inside
  homes: Set<Place> = Set(),       // where that name keeps them
}

pub fn find(heap: Heap) -> List<Subject> {
  var by_name = Map<(Place, Text), Subject>()
  for id, object in heap.objects {
    kind: Kind? = match object.form {
      :collection(known) => known
      :outside(_, _) if object.is_resized_later => none
      else => continue
    }

    if not heap.is_lasting(id) { continue }
    route = heap.route_to(id) else continue
    edit subject = by_name.get_or_insert((route.places[0], route.name), Subject {
      name: route.name,
      kind,
      made_at: object.made_at,
    })

    subject.ids.add(id)
    subject.is_capped = subject.is_capped and object.is_capped
    if object.is_from_setup { subject.from_setup.push(id) }
    subject.owners.extend(route.places.map(place => place.owner))
    subject.homes.add(route.places[route.places.size - 1])
  }

  by_name.values()
    .map(subject => Subject { ..subject, next_versions: next_versions(heap, subject.ids) })
}

fn next_versions(heap: Heap, ids: Set<Id>) -> Set<Id> {
  ids.union(heap.ancestors(ids.keys())).filter(id => heap.ancestors([id]).has_any(ids))
}

// Whether a change through these references is made to the subject.
pub type Involvement = not_at_all | perhaps | certainly

pub fn Subject.involvement(self, targets: [Ref]) -> Involvement {
  if not @is_among(targets) and not targets.any(target => @next_versions.has(target.id)) {
    return :not_at_all
  }

  is_only_target = targets.all(target => @ids.has(target.id) or @next_versions.has(target.id))
  if is_only_target { :certainly } else { :perhaps }
}

// Whether these may lead to the collection that was kept from an earlier pass.
pub fn Subject.is_among(self, refs: [Ref]) -> Bool {
  refs.any(ref => ref.is_old and @ids.has(ref.id))
}

pub fn Subject.is_inside(self, refs: [Ref]) -> Bool {
  not refs.is_empty() and refs.all(ref => ref.is_old and @owners.has(ref.id))
}
