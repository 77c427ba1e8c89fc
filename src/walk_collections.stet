// What Python's collections do.
part of walk

// The field that stands for all of a dictionary's keys.
const keys = "#keys"

fn Walker.make_collection(edit self, site: Site, kind: Kind, detail: Str = "") -> Ref {
  made = @make(site, :collection(kind), detail: kind.name + detail)
  @so_far.events.push(:make(made.id))
  made
}

fn Walker.build(edit self, site: Site, kind: Kind, body: [Statement]) -> Value {
  made = @make_collection(site, kind)
  if body.all(statement => statement.action is :collect(_, _)) { @heap.mark_written_out(made.id) }
  if @is_close { @close.displayed[made.id] = 0 }
  built = @build_into(made, body)
  if body is [
    Statement { action: :loop_over(_, _, _, [Statement { action: :collect(_, _), .. }]), .. },
  ] and @so_far.events.last() is some(:repeat(_, _, round)) {
    @paths.made_in[made.id] = round
  }

  built
}

fn Walker.build_into(edit self, made: Ref, body: [Statement]) -> Value {
  line = @line
  @around.building.push(made)
  @block(body)
  _ = @around.building.pop()
  @line = line
  Value { refs: [made] }
}

fn Walker.collect(edit self, key: Value?, item: Value) {
  target =
    @around.building.last() else panic("only a display, a comprehension or a generator collects")
  if key is some(given) {
    @set_item([target], given, item)
  } else {
    @add_item([target], item, @next_spot(target))
  }
}

// A tuple that doesn't grow is only an object if its parts have to be told apart.
fn Walker.tuple(edit self, site: Site, parts: [Value]) -> Value {
  scalar = computed_from(parts.map(each => each.as_key()))
  path = @paths.of(:tuple(parts.map(each => @paths.or_fresh(@path_of(each)))))
  if scalar == :fixed(1) and parts.all(each => each.refs.is_empty() and each.grain == grain.whole) {
    return Value { scalar, length: parts.size, path }
  }

  made = @make(site, :tuple)
  for at, each in parts {
    if @is_close { @note_put([made], :key(@number_path(F64(at))), each) }
    @store(made.id, "[{at}]", each)
  }

  Value { scalar, refs: [made], length: parts.size, path }
}

// The collections that a value may be. What outside code returns may be one too.
fn Walker.containers(self, value: Value) -> List<Ref> {
  value.reached().filter(ref => match @form(ref) {
    :collection(_) => true
    :outside(name, _) => name.contains("()")
    else => false
  })
}

fn Walker.is_kept_collection(self, refs: [Ref]) -> Bool {
  refs.any(ref => ref.is_old and @form(ref) is :collection(_))
}

// Writing to an index of any other outside object, such as a strip of lights, doesn't grow it.
fn Walker.is_mapping(self, ref: Ref) -> Bool {
  match @form(ref) {
    :collection(kind) => kind == :dict
    :outside(name, _) => is_loaded_data(name)
    else => false
  }
}

fn Walker.is_set(self, ref: Ref) -> Bool { @form(ref) == :collection(:set) }

fn Walker.change(edit self, change: Change, targets: [Ref], key: Key = Key {}) {
  if targets.is_empty() { return }
  for target in targets {
    if @around.building.last() != target { @heap.mark_resized(target) }
    if not @is_in_pass() or change is :remove | :reset { continue }
    @heap.add_carriers(target.id, @around.unloading)
    if not target.is_old { @heap.add_sources(target.id, @pass.iterating) }
  }

  @move_items(targets)
  if change is :remove | :reset {
    @lessons.forget_stock(targets)
    if @is_in_pass() { @history.trimmed.extend(targets.map(target => target.id)) }
    @lose_fields(targets.filter(target => @form(target) == :collection(:dict)))
  } else {
    @learn_stock(targets, 1)
  }

  if change is :remove { @note(:take(:anywhere), targets) }
  if change is :remove | :reset and @is_superseded(targets) { return }
  @so_far.events.push(:change(change, copy targets, @line, key))
}

fn Walker.add_item(
  edit self,
  targets: [Ref],
  item: Value,
  spot: Spot = :last,
  copied: Copied? = none,
) {
  @note_put(targets, spot, item, copied)
  for target in targets { @store(target.id, items, item) }
  @note_renewal(values.path_to(targets), item)
  is_unique = targets.all(target => @is_set(target) or @is_known_to_lack(target, item))
  if is_unique { @write_key(targets, item) } else { @change(:add, targets) }
}

fn Walker.is_known_to_lack(self, list: Ref, item: Value) -> Bool {
  @assumed.checked_for_item.any(((checked, sought)) => {
    list.is_among([checked])
      and (sought == item.as_key() or sought is :time(_) and item.scalar is :time(_))
  })
}

// A key that's one of a fixed set, or that came from the collection itself, isn't a new one.
fn Walker.write_key(edit self, targets: [Ref], key: Value, known: Key? = none) {
  is_known = key.as_key().is_fixed() or key.is_key_of(targets)
  @change(if is_known { :overwrite } else { :add }, targets, key.dated_key()
    else known
    else Key { may_be_old: true })
}

// Writing a fixed key isn't counted, so neither is taking it out again.
fn Walker.remove_key(edit self, targets: [Ref], key: Value, is_item: Bool = false) {
  @note_take(targets, key, is_item)
  is_keyed = targets.any(target => @is_mapping(target) or @is_set(target))
  if is_keyed and key.as_key().is_fixed() {
    @lose_fields(targets)
  } else {
    @change(:remove, targets)
  }
}

fn Walker.remove_if_present(edit self, targets: [Ref], key: Value, is_item: Bool = false) {
  @note_take(targets, key, is_item)
  @only_if(
    if key.is_key_of(targets) { :always } else { :unknown },
    walker => walker.remove_key(targets, key, is_item),
  )
}

// Python would refuse the others, and ruling them out keeps unrelated values from mixing.
fn Walker.accepts(self, owner: Ref, key: Value) -> Bool {
  match @form(owner) {
    :collection(:dict) | :outside(_, _) => true
    :collection(_) | :tuple => key.scalar is not :text(_)
    else => false
  }
}

// A dictionary's literal keys are told apart, as an object's attributes are.
fn Walker.field_for(self, owner: Ref, key: Value) -> Text {
  match (@form(owner), key.scalar) {
    (:tuple, :number(position)) if position >= 0.0 => "[{position}]"
    (_, :text(text)) => key_field(text)
    else => items
  }
}

pub fn key_field(text: Str) -> Text { "[\"{text}\"]" }

fn key_in(field: Str) -> Text? { copy field.strip_prefix("[\"")?.strip_suffix("\"]") }

fn Walker.set_item(edit self, targets: [Ref], key: Value, item: Value, known: Key? = none) {
  owners = targets.filter(target => @accepts(target, key))
  if owners is [first, ..] {
    @rebind_one_of(owners, @field_for(first, key), item, @path_of(key))
    if key.is_key_of(owners) { @note_old_key() }
  } else if @is_close and targets.is_empty() {
    @note_put([], :key(@path_of(key)), item)
  }

  @insert_key(targets.filter(target => @is_mapping(target)), key, known)
}

fn Walker.insert_key(edit self, mappings: [Ref], key: Value, known: Key? = none) {
  for mapping in mappings { @store(mapping.id, keys, key) }
  @write_key(mappings, key, known)
}

fn Walker.part(edit self, tuple: Value, position: Int) -> Value {
  @get_item(tuple, Value { scalar: :number(F64(position)) })
}

fn Walker.get_item(edit self, owner: Value, key: Value) -> Value {
  position = @path_of(key)
  var item = @stored_item(owner, key, position)
  if @paths.part(owner.path, position) is some(path) { return Value { ..item, path } }
  owners = owner.reached()
  [first, ..] = owners else return item
  if item == unset {
    item
  } else {
    @read_slot(@slot(owners, @field_for(first, key), position), item)
  }
}

fn Walker.stored_item(edit self, owner: Value, key: Value, position: Path) -> Value {
  if owner.refs.is_empty() {
    return item_of_time(owner, key) else Value { scalar: computed_from([owner.scalar]) }
  }

  var found = List<Value>()
  for ref in owner.reached() {
    if @any_member(ref) is some(member) { found.push(member) }
    if not @accepts(ref, key) { continue }
    field = @field_for(ref, key)
    if @is_longer_array(ref) {
      found.push(Value { refs: [ref] })
      continue
    }

    if @form(ref) is :outside(_, _) {
      is_fixed = @is_mapping(ref) and @heap.is_steady(ref.id)
      found.push(@outside_field(ref, field, if is_fixed { fixed.scalar } else { :unknown }))
      if not @is_mapping(ref) { continue }
    }

    fields: List<Text> = if field == items { @heap.item_fields(ref.id) } else { [field, items] }
    for each in fields { found.push(@load(ref, each, position)) }
  }

  joined(found)
}

// What a `for` gets from a value.
fn Walker.items_of(edit self, sequence: Value) -> Value {
  @resume(sequence)
  if sequence.scalar is :range(length) { return Value { scalar: computed_from([@settle(length)]) } }
  dicts = sequence.refs.filter(ref => @form(ref) == :collection(:dict))
  if dicts.is_empty() { @get_item(sequence, Value {}) } else { @keys_of(dicts) }
}

fn Walker.keys_of(edit self, dicts: [Ref]) -> Value {
  key = joined(dicts.map(dict => @load(dict, keys)))
  is_just_read = key.scalar is :time(_) and not dicts.any(dict => dict.is_old)
  if key.as_key().is_fixed() or is_just_read {
    key
  } else {
    Value { ..key, scalar: :key_of(copy dicts) }
  }
}

// The size of a collection that never changes is as good as a constant.
fn Walker.settle(self, scalar: Scalar) -> Scalar {
  :size_of(refs, _) = scalar else return scalar
  if refs.all(ref => @heap.has_fixed_size(ref.id)) { fixed.scalar } else { scalar }
}

fn Walker.call_method(edit self, receiver: Value, name: Str, call: Call) -> Value {
  // An outside object's `add` or `insert` may do anything, but its `append` is taken at its word.
  targets = receiver.reached()
  known = targets.filter(target => @form(target) is :collection(_) or @is_mapping(target))
  if @kind_of(receiver) is not none
      and @call_standard_special(receiver, name, call) is some(result) {
    return result
  }

  if @call_queue_method(receiver, name, call) is some(result) { return result }
  @check_method(receiver, name, call)
  match (name, call.arguments) {
    ("append" | "appendleft", [item]) => {
      @pass.iterating += @around.draining
      @add_item(targets, item, if name == "append" { :last } else { :first })
      @pass.iterating.truncate(@pass.iterating.size - @around.draining.size)
    }
    ("insert", [at, item]) if at.scalar == :number(0.0) and not known.is_empty() =>
      @add_item(known, item, :first)
    ("add", [item]) | ("insert", [_, item]) if not known.is_empty() =>
      @add_item(known, item, :anywhere)
    ("extend" | "extendleft", [source]) => {
      if name == "extendleft" { @note(:shuffle, targets) }
      @extend(targets, source)
    }
    ("update", _) if not known.is_empty() => @update_mapping(known, call)
    ("copy", []) if @kind_of(receiver) is some(kind) => return @copy_as(call.site, kind, receiver)
    ("keys" | "values" | "items", []) => return @view_of_mapping(call.site, receiver, name)
    ("sort" | "reverse" | "rotate", _) => {
      @note(:shuffle, targets)
      @move_items(targets)
      return @call_other_method(receiver, name, call)
    }
    ("send", [_]) if targets.any(target => @stretches.is_generator(target.id)) =>
      return @items_of(receiver)
    ("clear", []) => {
      @note(:cut(0), targets)
      @change(:reset, targets)
    }
    ("remove", [item]) => @remove_key(targets, item, is_item: true)
    ("discard", [item]) => @remove_if_present(known, item, is_item: true)
    ("pop", [key, fallback]) => {
      item = @get_item(receiver, key)
      @remove_if_present(targets, key)
      return item.join(fallback)
    }
    ("pop", [key]) => {
      item = @get_item(receiver, key)
      @remove_key(targets, key)
      return item
    }
    ("pop" | "popleft" | "popitem", _) => {
      @change(:remove, targets)
      return @get_item(receiver, Value {})
    }
    ("get", [key, ..]) if not known.is_empty() => {
      is_there =
        targets.all(ref => @heap.always_has(Place { owner: ref.id, field: @field_for(ref, key) }))
      fallback = call.arguments.get(1) else Value { ..unset, may_be_none: not is_there }
      item = @get_item(receiver, key)
      return Value {
        ..item.join(fallback),
        path: if fallback.refs.any(ref => ref.is_old) { paths.unknown } else { item.path },
      }
    }
    ("setdefault", [key, ..]) if not known.is_empty() => {
      @insert_if_missing(known, key, call.arguments.get(1) else unset)
      return @get_item(receiver, key)
    }
    else => return @call_other_method(receiver, name, call)
  }

  Value {}
}

fn Walker.update_mapping(edit self, targets: [Ref], call: Call) {
  for source in call.arguments { @extend(targets, source) }
  for keyword, value in call.keywords {
    if keyword == "**" {
      @extend(targets, value)
    } else {
      @set_item(targets, Value { scalar: :text(keyword) }, value)
    }
  }
}

fn Walker.insert_if_missing(edit self, targets: [Ref], key: Value, item: Value) {
  // A key from the clock is known to be missing whenever it's new.
  @only_if(if key.dated_key() is none { :unknown } else { :always }, walker => {
    if not targets.is_empty() { walker.note_put(targets, :key(key.path), item) }
    for target in targets { walker.store(target.id, walker.field_for(target, key), item) }
    walker.insert_key(targets, key)
  })
}
