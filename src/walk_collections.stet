// What Python's collections do.
part of walk

fn Walker.make_collection(edit self, site: Site, kind: Kind) -> Ref {
  made = @make(site, :collection(kind))
  @events.push(:make(made.id))
  made
}

fn Walker.build(edit self, site: Site, kind: Kind, body: [Statement]) -> Value {
  made = @make_collection(site, kind)
  line = @line
  @building.push(made.id)
  @block(body)
  _ = @building.pop()
  @line = line
  Value { refs: [made] }
}

fn Walker.collect(edit self, item: Value) {
  id = @building.last() else panic("only a display or a comprehension collects")
  @add_item([Ref { id, is_old: false }], item)
}

fn Walker.change(edit self, change: Change, targets: [Ref]) {
  for target in targets { @heap.mark_resized(target) }
  if not targets.is_empty() { @events.push(:change(change, copy targets, @line)) }
}

fn Walker.add_item(edit self, targets: [Ref], item: Value) {
  for target in targets { @store(target.id, items, item) }
  @change(:add, targets)
}

// The collections that a value may be. What outside code returns may be one too.
fn Walker.containers(self, value: Value) -> List<Ref> {
  value.refs.filter(ref => match @form(ref) {
    :collection(_) => true
    :outside(name, _) => name.contains("()")
    else => false
  })
}

fn Walker.is_kept_collection(self, refs: [Ref]) -> Bool {
  refs.any(ref => ref.is_old and @form(ref) is :collection(_))
}

// What a `for` gets from a value.
fn Walker.items_of(edit self, sequence: Value) -> Value {
  if sequence.scalar is :range(length) { return Value { scalar: computed_from([length]) } }
  if sequence.refs.is_empty() { return Value { scalar: computed_from([sequence.scalar]) } }
  var item = unset
  for ref in sequence.refs {
    item = item.join(match @form(ref) {
      :outside(_, _) => @outside_field(ref, items, :unknown)
      else => @load(ref, items)
    })
  }

  item
}

fn Walker.call_method(edit self, receiver: Value, name: Str, call: Call) -> Value {
  targets = receiver.refs
  match (name, call.arguments) {
    ("append", [item]) | ("insert", [_, item]) => @add_item(targets, item)
    ("pop" | "remove", _) => @change(:remove, targets)
    ("clear", _) => @change(:reset, targets)
    else => return @call_other_method(receiver, name, call)
  }

  Value {}
}
