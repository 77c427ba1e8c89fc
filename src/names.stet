// Giving one name a new list never trims the list that another still holds. This finds the names
// that can be left holding a list of their own, so that the walk can give each of them a twin.
import ./events { Event, Loop }
import ./heap { Heap, Place, handed_over }
import ./values { Id, Ref }

// How a name that may be left behind holds a list.
pub data Stray {
  twin: Text,  // Names that are sure to hold the same list share one.
  needs: Need,
}

// What has to be done by way of that name, for the difference to matter. A container that's given
// each new list may have the current one, so its removals can stay as they are.
pub type Need = nothing | a_change | an_addition

pub type Strays = Map<(Place, Id), Stray>

// `handed` is what's kept for a callback.
pub fn find_strays(heap: Heap, loops: [Loop], handed: [Ref]) -> Strays {
  var keepers = Map<Id, Set<Place>>()
  for id, object in heap.objects {
    list = list_in(heap, id) else continue
    for place in object.holders.filter(each => heap.carries_over(each)) {
      keepers.get_or_insert(list, Set()).add(place)
    }
  }

  for list in handed.filter_map(ref => list_in(heap, ref.id)) {
    keepers.get_or_insert(list, Set()).add(handed_over)
  }

  var found = Strays()
  for list, places in keepers {
    route = heap.route_to(list) else continue
    home = name_of(heap, route.places[route.places.size - 1])
    search = Search { heap, loops, list }
    for place in places.filter(each => each != home.place) {
      shared = search.lists_in(home.place).intersection(search.lists_in(place))
      stray = search.stray(name_of(heap, place), home, shared) else continue
      for id in shared.keys() + [list] { found[(place, id)] = stray }
    }
  }

  found
}

// Those of the heap's strays that matter, going by a walk that gave them their twins.
pub fn needed_strays(heap: Heap, loops: [Loop]) -> Strays {
  needed = heap.strays.filter(((_, id), stray) => {
    stray.needs is :nothing or loops.any(each => events.has(each.pass, event => {
      (:change(_, targets, _, _) | :refill(targets, _, _)) = event else return false
      (stray.needs is :a_change or event is :change(:add, _, _, _))
        and targets.any(ref => ref.id == heap.twin_of(id, stray))
    }))
  })

  places = Set.of(needed.keys().map(((place, _)) => place))
  heap.strays.filter(((place, _), _) => places.has(place))
}

// A collection, or the one that a method belongs to.
fn list_in(heap: Heap, id: Id) -> Id? {
  match heap.objects[id].form {
    :collection(_) => id
    :outside(_, _) if heap.objects[id].is_resized_later => id
    :method(receiver, _) | :bound(_, receiver) => list_in(heap, receiver)
    else => none
  }
}

// A place, and those that lead to it.
data Name { place: Place, outer: List<Place> }

fn name_of(heap: Heap, place: Place) -> Name {
  is_variable = heap.objects[place.owner].form is :frame(_, _)
  Name { place, outer: if is_variable { [] } else { heap.route_to(place.owner)?.places else [] } }
}

fn Name.is_assigned_by(self, event: Event) -> Bool {
  event is :rebind(places, _, _, _) and places.any(each => each == @place or @outer.has(each))
}

type Search { heap: read Heap, loops: [Loop], list: Id }

fn Search.has(self, is_chosen: fn(Event) -> Bool) -> Bool {
  @loops.any(each => events.has(each.pass, is_chosen))
}

fn Search.lists_in(self, place: Place) -> Set<Id> {
  Set.of(@heap.get(place).refs.filter_map(ref => list_in(@heap, ref.id)))
}

// It's the home's moving on that counts as a removal. The other's matters if it's by a copy.
fn Search.stray(self, other: Name, home: Name, shared: Set<Id>) -> Stray? {
  is_rebuilt = @has(
    event => event is :rebind(places, _, value, _)
      and places.has(other.place)
      and @heap.ancestors(value.filter(ref => not ref.is_old).map(ref => ref.id)).has(@list)
  )
  twin = "{other.place.owner} {other.place.field}"
  if is_rebuilt and @leaves_behind(other, home) { return Stray { twin, needs: :nothing } }
  if not @leaves_behind(home, other) { return none }
  if @has(event => other.is_assigned_by(event)) { return Stray { twin, needs: :a_change } }

  collects = not @heap.is_steady(other.place.owner) and @loops.any(each => {
    events.has(each.pass, event => @moves(home, event))
      and events.has(each.pass, event => event is :make(id) and shared.has(id))
  })

  if collects { Stray { twin, needs: :an_addition } } else { Stray { twin: "", needs: :a_change } }
}

// Whether one name may be given another list, and the other not be given it too.
fn Search.leaves_behind(self, mover: Name, other: Name) -> Bool {
  loops = @loops.map(
    each => each.narrowed(event => mover.is_assigned_by(event) or other.is_assigned_by(event))
  )

  not loops.any(each => each.pace is not :callback(_) and @catches_up(other, each.pass))
    and loops.any(each => @moves_alone(mover, other, each.pass))
}

fn Search.moves_alone(self, mover: Name, other: Name, block: [Event]) -> Bool {
  if always(block, event => @lets_go(other, event)) { return false }
  for at, event in block {
    moves = match event {
      :branch(_, yes, no) => @moves_alone(mover, other, yes) or @moves_alone(mover, other, no)
      :repeat(_, body, _) => @moves_alone(mover, other, body)
      else => @moves(mover, event)
    }

    if moves and not @catches_up(other, block[at..]) { return true }
  }

  false
}

fn Search.moves(self, name: Name, event: Event) -> Bool {
  @lets_go(name, event)
    or event is :rebind(places, _, value, _)
      and places.has(name.place)
      and not (value.all(ref => ref.is_old) and value.any(ref => ref.id == @list))
}

// Whether it's left with nothing from an earlier pass.
fn Search.lets_go(self, name: Name, event: Event) -> Bool {
  :rebind(places, _, value, _) = event else return false
  if places.has(name.place) { return not value.any(ref => ref.is_old) }
  name.is_assigned_by(event) and @heap.holds_nothing_old(value)
}

// Whether it's sure to be given what another name holds, or to let go of its own.
fn Search.catches_up(self, name: Name, block: [Event]) -> Bool {
  always(
    block,
    event => @lets_go(name, event) or match event {
      :rebind(places, path, value, _) if places.has(name.place) =>
        values.path_to(value) != path and value.any(ref => list_in(@heap, ref.id) != @list)
      :rebind(_, _, value, _) => name.is_assigned_by(event)
        and value.all(ref => not ref.is_old and list_in(@heap, ref.id) is none)
      else => false
    },
  )
}

// A `for` is taken to come to each of the objects that a name is in.
fn always(block: [Event], is_chosen: fn(Event) -> Bool) -> Bool {
  block.any(event => match event {
    :branch(_, yes, no) => always(yes, is_chosen) and always(no, is_chosen)
    :repeat(:each_of(_, _) | :counted(:exactly(_)), body, _) =>
      not events.can_leave(body) and always(body, is_chosen)
    else => is_chosen(event)
  })
}
