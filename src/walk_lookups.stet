// Whether a key, a position or an attribute may be missing.
part of walk

// Returns a text that's the same for two expressions only if they're written alike, and nothing in
// them has been assigned in between.
fn Walker.label(self, expression: Expression) -> Text? {
  match expression {
    :variable(scope, name) => "{@frame_of(scope).id}/{@around.loops}:{name}@{@versions.of(name)}"
    :attribute(_, owner, name) => "{try @label(owner)}.{name}@{@versions.of(name)}"
    :index(_, owner, key) => "{try @label(owner)}[{try @label(key)}]@{@versions.deletions}"
    :operation(_, operator, a, b) | :comparison(operator, a, b) => {
      "({try @label(a)} {operator} {try @label(b)})"
    }
    :both(a, b) => "({try @label(a)} and {try @label(b)})"
    :either(a, b) => "({try @label(a)} or {try @label(b)})"
    :negation(inner) => "(not {try @label(inner)})"
    :nothing => "None"
    :number(number) => "{number}"
    :text(text) => "{text.size}'{text}"
    else => none
  }
}

fn Walker.lose_fields(edit self, owners: [Ref]) {
  for owner in owners { @heap.mark_losing_fields(owner.id) }
  if not owners.is_empty() { @versions.note_deletion() }
}

fn Walker.note_found(edit self, lookup: Expression) { _ = @was_found_before(lookup) }

// A lookup that has worked once will work again.
fn Walker.was_found_before(edit self, lookup: Expression) -> Bool {
  @is_in_pass() and @label(lookup) is some(label) and not @lessons.note_found(label)
}

// Whether it's an outside module, or something reached from one without a call.
fn Walker.is_package(self, value: Value) -> Bool {
  not value.refs.is_empty()
    and value.refs.all(ref => @form(ref) is :outside(name, _) and not name.contains("()"))
}

fn Walker.check_attribute(edit self, expression: Expression, owner: Value, name: Str) {
  if not @can_catch() or @was_found_before(:attribute(0, expression, name)) { return }
  names: List<Text> = ["AttributeError"]
  if owner.may_be_none and not @was_found_before(expression) { return @may_raise(names) }
  if owner.refs.is_empty() and owner.scalar is :unknown | :unset | :key_of(_) {
    return @may_raise(names)
  }

  if owner.refs.all(ref => @always_has_attribute(ref, name)) { return }
  is_constant = @is_package(owner) and name == name.upper_ascii()
  if is_constant { @might_raise(names) } else { @may_raise(names) }
}

// A number, a text or a collection has methods, but few attributes to read.
fn Walker.check_plain_attribute(edit self, owner: Value, name: Str) {
  if not @can_catch() or name == "maxlen" or @part_of_time(owner, name) is not none { return }
  is_plain = @kind_of(owner) is not none
    and not owner.refs.all(ref => @is_queue(ref) or @overrides(ref, name))
  if owner.refs.is_empty() or is_plain { @may_raise(["AttributeError"]) }
}

fn Walker.always_has_attribute(self, owner: Ref, name: Str) -> Bool {
  if @heap.always_has(Place { owner: owner.id, field: name }) { return true }
  match @form(owner) {
    :outside(package, _) => is_dependable(package) or package.ends_with(".parse_args()")
    :collection(_) => true
    :member(class) => @has_field(owner, name) or @has_in_lineage(class, name)
    :instance(class) | :above(class, _) => @has_in_lineage(class, name)
    :class(_, _) => @has_in_lineage(owner.id, name)
    :frame(_, _) => @has_field(owner, name)
    else => false
  }
}

fn Walker.has_in_lineage(self, class: Id, name: Str) -> Bool {
  @lineage(class).any(id => @heap.objects[id].fields.has(name))
}

fn Walker.check_index(
  edit self,
  owner: Expression,
  key: Expression,
  container: Value,
  value: Value,
) {
  if not @can_catch() or @was_found_before(:index(0, owner, key)) { return }
  is_wrapped = key is :operation(_, "%", _, :call(_, :unbound("len"), [measured]))
    and @label(owner) is some(label)
    and @label(measured.value) == label
  if not is_wrapped { @check_item(container, value) }
}

fn Walker.check_item(edit self, owner: Value, key: Value) {
  any_of: List<Text> = ["KeyError", "IndexError", "TypeError"]
  if owner.length is some(length)
      and items_needed(key.scalar) is some(needed)
      and needed <= length {
    return
  }

  if owner.refs.is_empty() { return @may_raise(any_of) }

  // An outside object that's appended to is taken to be a list.
  if owner.refs.all(ref => match @form(ref) {
    :collection(kind) => kind != :dict
    :outside(_, _) => @heap.objects[ref.id].is_resized and key.scalar is :number(_)
    else => false
  }) {
    return @check_position(@original_of(owner), key.scalar)
  }

  for ref in owner.refs {
    place = Place { owner: ref.id, field: @field_for(ref, key) }
    match @form(ref) {
      :collection(:dict) => {
        has_default = @has_field(ref, default_factory) or @has_field(ref, counts_items)
        if has_default or key.is_key_of([ref]) or @heap.always_has(place) { continue }
        @check_unless_looping_over([ref], "KeyError")
      }
      :instance(class) if @has_in_lineage(class, "__getitem__") => {}
      else => if not key.is_key_of([ref]) { @may_raise(any_of) }
    }
  }
}

// How long a sequence has to be, to have this position.
fn items_needed(position: Scalar) -> Int? {
  match position.as_number() {
    :number(n) => (if n < 0.0 { -n } else { n + 1.0 }).to_int()
    :below(limit) => limit.ceil().to_int()
    else => none
  }
}

fn Walker.check_position(edit self, lists: [Ref], position: Scalar) {
  is_from_length =
    position is :size_of(sized, _) and values.without_paths(sized) == values.without_paths(lists)
  needed = (if is_from_length { some(1) } else { items_needed(position) })
    else return @check_unless_looping_over(lists, "IndexError")

  @needs_items(lists, needed, "IndexError")
}

// What a loop over a collection looks for in it has most likely come from it.
fn Walker.check_unless_looping_over(edit self, refs: [Ref], exception: Str) {
  is_from_loop = not refs.is_empty() and refs.all(ref => ref.is_among(@pass.iterating))
  if is_from_loop { @might_raise([exception]) } else { @may_raise([exception]) }
}

// The methods that aren't taken for outside calls, which may always fail.
fn Walker.check_method(edit self, receiver: Value, name: Str, call: Call) {
  if not @can_catch() { return }
  targets = receiver.reached()
  match (name, call.arguments) {
    ("pop" | "popleft" | "popitem", []) => {
      is_keyed = name == "popitem" or targets.any(target => @is_set(target))
      @needs_items(targets, 1, if is_keyed { "KeyError" } else { "IndexError" })
    }
    ("pop", [key]) => @check_item(receiver, key)
    ("remove" | "index", [item, ..]) if not item.is_key_of(targets) => {
      exception = if targets.any(target => @is_set(target)) { "KeyError" } else { "ValueError" }
      if not item.refs.is_empty() and item.refs == @items_of(receiver).refs {
        @might_raise([exception])
      } else {
        @check_unless_looping_over(targets, exception)
      }
    }
    else => if not targets.is_empty() and not @acts_as_collection(receiver) {
      @may_raise(["AttributeError"])
    }
  }
}

// Tells whether the key in `owner[position] = …` is sure to be a new one.
fn Walker.describe_key(self, owner: Expression, position: Expression, key: Value) -> Key {
  is_missing =
    @label(:negation(:index(0, owner, position))) is some(label) and @lessons.has_found(label)
  is_instant = key.scalar is :clock or key.scalar == of_time(stamps.now)
  var described = Key { spelling: @label(position), may_be_old: not is_missing and not is_instant }
  if last_name(position) is some(name) {
    described.new_after.push(Rise { name, stretch: @stretches.current })
    if @around.loops == 1 {
      described.new_after.push(Rise { name, stretch: @pass.stretch })
    }
  }

  described
}

fn last_name(expression: Expression) -> Text? {
  if expression is :variable(_, name) | :attribute(_, _, name) { name } else { none }
}
