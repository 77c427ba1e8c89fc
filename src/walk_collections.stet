// What Python's collections do.
part of walk

fn Walker.make_collection(edit self, site: Site, kind: Kind) -> Ref {
  made = @make(site, :collection(kind))
  @events.push(:make(made.id))
  made
}

fn Walker.build(edit self, site: Site, kind: Kind, body: [Statement]) -> Value {
  made = @make_collection(site, kind)
  line = @line
  @building.push(made.id)
  @block(body)
  _ = @building.pop()
  @line = line
  Value { refs: [made] }
}

fn Walker.collect(edit self, item: Value) {
  id = @building.last() else panic("only a display or a comprehension collects")
  @add_item([Ref { id, is_old: false }], item)
}

fn Walker.change(edit self, change: Change, targets: [Ref]) {
  if not targets.is_empty() { @events.push(:change(change, copy targets, @line)) }
}

fn Walker.add_item(edit self, targets: [Ref], item: Value) {
  for target in targets { @store(target.id, items, item) }
  @change(:add, targets)
}

fn Walker.call_list_method(edit self, targets: [Ref], name: Str, arguments: [Value]) -> Value {
  match (name, arguments) {
    ("append", [item]) | ("insert", [_, item]) => @add_item(targets, item)
    ("pop" | "remove", _) => @change(:remove, targets)
    ("clear", _) => @change(:reset, targets)
    else => {}
  }

  Value {}
}
