// Tuples. Most never grow, and their parts are told apart. If one turns out to be rebuilt from
// itself, the whole walk starts again with it as a collection.
part of walk

fn Walker.tuple_display(edit self, site: Site, parts: [Value]) -> Value {
  here = FileSite { file: @line.file, site }
  if not @choices.rebuilt_tuples.has(here) {
    return Value { ..@tuple(site, parts), makers: [here] }
  }

  made = @make_collection(site, :tuple)
  @heap.mark_written_out(made.id)
  @around.building.push(made)
  for each in parts { @add_item([made], each) }
  _ = @around.building.pop()
  Value { refs: [made] }
}

// The makers of `left + right`. If this `+` is one already, its result comes back to it.
fn Walker.makers_of_sum(edit self, site: Site, left: Value, right: Value) -> List<FileSite> {
  var makers = Set.of(left.makers + right.makers)
  if makers.is_empty() { return [] }
  is_new = makers.add(FileSite { file: @line.file, site })
  if @is_in_pass() and not is_new { @chosen_tuples.add_all(makers) }
  makers.into_list()
}

// The same may come about by way of a list, as in `a = (*a, b)`.
fn Walker.note_rebuilt_tuple(edit self, place: Place, value: Value) {
  for ref in value.refs.filter(each => not each.is_old and @form(each) == :collection(:tuple)) {
    if @heap.ancestors([ref.id]).has(ref.id) { @chosen_tuples.extend(@heap.get(place).makers) }
  }
}

// A tuple isn't changed in place, so all that start from the same one, as in `a = b = EMPTY`, each
// have their own. `target` is a position among those of an assignment.
fn Walker.own_tuple(edit self, value: Value, target: Int) -> Value {
  [only] = value.refs else return value
  if @form(only) != :collection(:tuple) or not @heap.objects[only.id].is_from_setup { return value }
  made = @make_collection(0, :tuple, " {target} on line {@line.number}")
  @fill(made, value, walker => walker.add_next([made], value))
  Value { refs: [made] }
}
