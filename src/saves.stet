// What a program carries past a restart, by saving it and loading it again.
import ./values { Id }
import ./walk
import ./writes { Writes }

// The objects that may be saved whole. It's empty if the program loads nothing as it starts.
pub fn find(writes: Writes) -> Set<Id> {
  objects = writes.program.heap.objects
  var pending = writes.program.loans.filter((_, loan) => loan.is_saved).keys(), loads = false
  for id, object in objects {
    :outside(name, _) = object.form else continue
    if not object.is_from_setup or not walk.is_loaded_data(name) { continue }
    is_shelf = name == "shelve.open()"
    if is_shelf { pending.push(id) }
    loads = loads or is_shelf or name.ends_with("load()") or name.ends_with("loads()")
  }

  var found = Set<Id>()
  while loads and pending.pop() is some(id) {
    object = objects[id]
    is_data = object.form is :instance(_) | :namespace | :collection(_) | :tuple | :outside(_, _)
    if not is_data or object.is_excerpt or not found.add(id) { continue }
    parts = object.fields.values().flat_map(value => value.refs)
    originals = writes.of_items(id).flat_map(write => write.item.copied?.from else [])
    pending += (parts + originals).map(ref => ref.id) + object.sources.keys()
  }

  found
}
