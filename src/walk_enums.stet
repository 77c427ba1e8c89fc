// Enumerations, whose members, names and values are all fixed.
part of walk

// A hidden field of an enumeration's class, which holds all of its members.
const members_field = "#members"

fn is_enum_base(name: Str) -> Bool {
  name is "enum.Enum" | "enum.IntEnum" | "enum.StrEnum" | "enum.Flag" | "enum.IntFlag"
}

fn Walker.is_enum(self, class: Id) -> Bool { @extends_outside(class, name => is_enum_base(name)) }

fn Walker.is_member(self, ref: Ref) -> Bool { @form(ref) is :member(_) }

// Turns each of the constants in a class into a member.
fn Walker.define_members(edit self, class: Ref, site: Site) {
  for name, value in copy @heap.objects[class.id].fields {
    is_code = value.refs.any(ref => @form(ref) is :function(_, _) | :class(_, _))
    if not is_code and not name.starts_with("_") and not name.contains("#") {
      @store(class.id, "{name}#member", @add_member(class, site, name, value))
    }
  }
}

// As in `Enum("Mood", "CALM STORM")`, where one member stands for them all.
fn Walker.make_enum(edit self, site: Site) -> Value {
  class = @make(site, :class(site, @frame))
  _ = @add_member(class, site, "", fixed)
  Value { ..fixed, refs: [class] }
}

fn Walker.add_member(edit self, class: Ref, site: Site, name: Str, value: Value) -> Value {
  made = @make(site, :member(class.id), detail: "member {name}")
  member = Value { ..value, scalar: value.scalar.frozen(), refs: [made], may_be_none: false }
  @store(made.id, "name", fixed)
  @store(made.id, "value", Value { ..value, scalar: member.scalar })
  @store(class.id, members_field, member)

  by_name = @make(site, :collection(:dict), detail: "members")
  @store(by_name.id, keys, fixed)
  @store(by_name.id, items, member)
  @store(class.id, "__members__", Value { refs: [by_name] })
  member
}

// Returns none unless it's an enumeration. `Mood(1)`, `Mood["CALM"]` and a loop all give this.
fn Walker.any_member(edit self, class: Ref) -> Value? {
  if @form(class) is not :class(_, _) or not @has_field(class, members_field) { return none }
  @load(class, members_field)
}

fn Walker.member_named(edit self, class: Ref, name: Str) -> Value? {
  if @has_field(class, "{name}#member") { return @load(class, "{name}#member") }
  if @has_in_lineage(class.id, name) { none } else { @any_member(class) }
}
