// Whether anything but its own name can keep a collection, or an object that it's inside, from one
// pass to the next.
import ./fates { Scene }
import ./heap { Heap, Object, Place }
import ./values { Id }
import ./writes { Writes }

// With `outer`, it looks only as far out as that collection's items.
pub fn has_any(scene: Scene, outer: read Scene? = none) -> Bool {
  (writes, subject) = (scene.writes, scene.subject)
  heap = writes.program.heap
  depth = if outer is some(found) { found.subject.depth() + 1 } else { min(subject.depth(), 1) }
  owners = subject.owners.filter(
    (id, above) => above >= depth and heap.objects[id].form is not :frame(_, _)
  )
  inside = subject.ids.union(Set.of(owners.keys()))
  route = subject.homes.union(subject.outer_places)
  containers = copy outer?.own else Set()
  var search = Search { writes, inside, seen: Set() }
  for id in inside.union(containers) {
    if search.is_kept_by_code(id) { return true }

    // Another name for the outer collection does no harm, unless it can be left with an old
    // version.
    if outer is some(found) and found.subject.ids.has(id) and not found.is_rebound { continue }
    for place in heap.objects[id].holders {
      is_own = route.has(place) or containers.has(place.owner) and place.field.starts_with("[")
      if not is_own and search.lasts(place) { return true }
    }
  }

  route.any(place => inside.has(place.owner) and is_given_old(writes, place, inside))
}

// As in `Ember(trail=parent.trail)`.
fn is_given_old(writes: Writes, place: Place, inside: Set<Id>) -> Bool {
  all = if place.field.starts_with("[") {
    writes.of_items(place.owner)
  } else {
    writes.to(place.owner, :field(place.field))
  }

  all.any(
    write => write.loop_at is not none
      and write.item.refs.any(ref => ref.is_old and inside.has(ref.id))
  )
}

type Search { writes: read Writes, inside: read Set<Id>, seen: Set<Id> }

// Whether what's put in a place may still be reached in a later pass.
fn Search.lasts(edit self, place: Place) -> Bool {
  heap = @writes.program.heap
  owner = heap.objects[place.owner]
  if heap.carries_over(place) or @inside.has(place.owner) { return true }
  if owner.is_from_setup and owner.form is :outside(_, _) { return true }
  if heap.is_alone(place.owner) and not place.field.starts_with("[") { return false }
  @is_kept(place.owner)
}

fn Search.is_kept(edit self, id: Id) -> Bool {
  if not @seen.add(id) { return false }
  object = @writes.program.heap.objects[id]
  parts = if object.form is :outside(_, _) {
    object.fields.values().flat_map(value => value.refs)
  } else {
    []
  }

  @is_kept_by_code(id)
    or object.holders.any(place => @lasts(place))
    or parts.any(ref => @is_kept(ref.id))
}

// By a closure or a method of its own, or by a library.
fn Search.is_kept_by_code(edit self, id: Id) -> Bool {
  program = @writes.program
  if program.loans.get(id) is some(loan)
      and (loan.is_kept or loan.results.any(result => @is_kept(result))) {
    return true
  }

  any at, object in program.heap.objects { holds_on_to(object, id) and @is_kept(at) }
}

fn holds_on_to(object: Object, id: Id) -> Bool {
  object.form is :function(_, held) | :bound(_, held) | :method(held, _) and held == id
}
