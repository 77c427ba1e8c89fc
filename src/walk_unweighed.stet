// Arrays and sprite groups that a pass adds to. They aren't weighed, but the report names them.
part of walk

pub data Unweighed { name: Text, first_addition: Line }

fn makes_longer_array(name: Str) -> Bool {
  name is "numpy.append" | "numpy.concatenate" | "numpy.vstack" | "numpy.hstack"
}

fn is_group_class(name: Str) -> Bool {
  name.strip_prefix("pygame.sprite.") is some(class)
    and class is "Group" | "GroupSingle" | "LayeredDirty" | "LayeredUpdates" | "OrderedUpdates"
      | "RenderClear" | "RenderPlain" | "RenderUpdates"
}

// Whether it's what one of those functions returns. A part of it is taken for the same array.
fn Walker.is_longer_array(self, ref: Ref) -> Bool {
  @form(ref) is :outside(name, 0)
    and name.strip_suffix("()") is some(maker)
    and makes_longer_array(maker)
}

fn Walker.arrays_in(self, value: Value) -> List<Ref> {
  value.refs.filter(ref => @is_longer_array(ref))
}

fn Walker.is_group(self, ref: Ref) -> Bool {
  match @form(ref) {
    :outside(name, _) => name.strip_suffix("()") is some(class) and is_group_class(class)
    :instance(class) => @extends_outside(class, name => is_group_class(name))
    else => false
  }
}

fn Walker.extends_outside(self, class: Id, is_meant: fn(Str) -> Bool) -> Bool {
  @lineage(class).any(id => @heap.objects[id].form is :outside(name, _) and is_meant(name))
}

// A call's arguments, and what's in those that are lists or tuples.
fn Walker.spread_out(edit self, call: Call) -> List<Ref> {
  given = (call.arguments + call.keywords.values()).flat_map(each => each.refs)
  packs = given.filter(ref => @form(ref) is :tuple | :collection(:list | :tuple))
  given + @stored_item(Value { refs: packs }, Value {}, paths.unknown).refs
}

fn Walker.note_array_sources(edit self, made: Ref, call: Call) {
  @heap.add_sources(made.id, @spread_out(call).filter(ref => @form(ref) is :outside(_, _)))
}

fn Walker.add_to_groups(edit self, refs: [Ref]) {
  for ref in refs.filter(each => @is_in_pass() and each.is_old and @is_group(each)) {
    @history.group_additions.add((ref.id, @line))
  }
}

// A sprite joins the groups that it's made with, or that its own `add` is given.
fn Walker.note_sprite_call(edit self, name: Str, call: Call) {
  if name == "?.add" or name.ends_with(".__init__") or is_sprite_class(name) {
    @add_to_groups(@spread_out(call))
  }
}

fn is_sprite_class(name: Str) -> Bool {
  name is "pygame.sprite.Sprite" | "pygame.sprite.DirtySprite"
}

fn Walker.unweighed_additions(self) -> List<(Id, Line)> {
  var additions = @history.group_additions.keys()
  for id, array in @heap.objects {
    if not @is_longer_array(Ref { id, is_old: false }) { continue }

    // What it's made from, in an earlier pass, was made from it in turn.
    for kept in array.kept_whole.filter(each => each == id or @heap.ancestors([each]).has(id)) {
      additions.push((kept, array.made_at))
    }
  }

  additions
}

// In source order.
fn Walker.unweighed(self, additions: [(Id, Line)]) -> List<Unweighed> {
  var found = Map<(Place, Text), Unweighed>()
  for (id, line) in additions.sorted_by(((_, line)) => (line.file, line.number)) {
    route = @heap.route_to(id) else continue
    _ = found.get_or_insert((route.places[0], route.name), Unweighed {
      name: route.name,
      first_addition: line,
    })
  }

  Set.of(found.values()).into_list()
}
