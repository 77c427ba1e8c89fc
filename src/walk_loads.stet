// What a close walk notes of the data that a program loads.
part of walk

// Objects are given an attribute in a way that isn't followed, as by `vars(a).update(b)`. It has no
// name if it may be any of them.
pub data Fill { owners: Set<Id>, name: Text?, refs: List<Ref> }

// An instance's attribute takes the place of its class's.
fn Walker.note_fill(edit self, owners: [Ref], value: Value, name: Text? = none) {
  if not @is_close or owners.is_empty() { return }
  classes = owners.filter_map(owner => @class_of(owner)).flat_map(class => @lineage(class))
  @close.fills.push(Fill {
    owners: Set.of(owners.map(owner => owner.id) + classes),
    name,
    refs: value.refs,
  })
}

// The same for each of a mapping's entries.
fn Walker.note_fills(edit self, owners: [Ref], mapping: Value) {
  if not @is_close { return }
  for ref in mapping.refs {
    if @form(ref) is :outside(_, _) { @note_fill(owners, Value { refs: [ref] }) }
    for field in @heap.item_fields(ref.id) {
      @note_fill(owners, @heap.get(Place { owner: ref.id, field }), key_in(field))
    }
  }
}

fn Walker.note_update(edit self, mapping: Expression, call: Call) {
  owners = @objects_behind(mapping)
  for source in call.arguments { @note_fills(owners, source) }
  for name, value in call.keywords {
    if name == "**" { @note_fills(owners, value) } else { @note_fill(owners, value, name) }
  }
}

// The objects whose attributes an expression gives as a dictionary.
fn Walker.objects_behind(edit self, mapping: Expression) -> List<Ref> {
  match mapping {
    _ if not @is_close => []
    :attribute(_, owner, "__dict__") => @peek(owner).refs
    :call(_, :unbound("vars"), [owner]) => @peek(owner.value).refs
    :call(_, :unbound("globals"), []) => [@frame_of(module_scope)]
    else => []
  }
}

// What a pass reads from a file or a folder, and all that's made from that.
fn Walker.note_from_file(edit self, callee: Callee, call: Call, result: Value) {
  if not @is_close or not @is_in_pass() { return }
  (name, receivers) = match callee {
    :library(name) => (name.cut_last('.').1 else name, List<Ref>())
    :method(receiver, name) => (name[..], receiver.refs)
    else => return
  }

  given = receivers + call.arguments.flat_map(each => each.refs)
  reads = name is "open" | "load" | "loadtxt" | "read_text" | "read_csv"
    or name is "listdir" | "scandir" | "iterdir" | "glob" | "rglob"
  if reads or given.any(ref => @close.from_files.has(ref.id)) {
    @close.from_files.extend(result.refs.filter(ref => not ref.is_old).map(ref => ref.id))
  }
}
