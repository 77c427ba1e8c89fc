// The program's own classes, and their instances.
part of walk

// A class is the frame that its body ran in.
fn Walker.define_class(edit self, scope: Site, bases: [Expression], body: [Statement]) -> Value {
  class = @make(scope, :class(scope, @frame))
  @store(class.id, bases_field, joined(bases.map(base => @evaluate(base))))
  around = replace(edit @frame, class.id)
  @block(body)
  @frame = around
  if @is_enum(class.id) { @define_members(class, scope) }
  Value { refs: [class] }
}

// A standard collection is left out, since its methods are known.
fn Walker.lineage(self, class: Id) -> List<Id> {
  @heap.lineage(class)
    .filter(id => id == class or @standard_name(Ref { id, is_old: false }) is none)
}

fn Walker.instantiate(edit self, class: Ref, call: Call) -> Value {
  if @any_member(class) is some(member) { return member }
  base = @standard_base(class.id)
  instance = @make_instance(class.id, base, call.site)
  made = Value { refs: [instance], path: @paths.or_fresh(@path_of(Value { refs: [instance] })) }
  if @call_special(made, "__init__", call) is none {
    if base is some(name) { @initialize(instance, name, call) }
    if @extends_outside(class.id, name => is_sprite_class(name)) {
      @add_to_groups(@spread_out(call))
    }
  }

  @fill_cached_properties(instance, class.id, call.site)
  if not @is_in_pass() { @add_method_callbacks(instance, class.id, call.site) }
  made
}

fn Walker.make_instance(edit self, class: Id, base: Text?, site: Site) -> Ref {
  name = base else return @make(site, :instance(class), detail: "instance {class}")
  made = @make_collection(site, kind_of_class(name) else panic("it's a standard class"), " {class}")
  @heap.set_class(made.id, class)
  @stretches.note_object(made.id)
  made
}

// Each runs at most once for an instance, so it's taken to run when that's made.
fn Walker.fill_cached_properties(edit self, instance: Ref, class: Id, site: Site) {
  for field in @lineage(class).flat_map(id => @heap.objects[id].fields.keys()) {
    name = field.strip_suffix("#cached_property") else continue
    @sometimes(walker => {
      value = walker.call_special(Value { refs: [instance] }, field, Call { site }) else return
      walker.store(instance.id, name, value)
    })
  }
}

// What a loop over a value really goes through.
fn Walker.iterate(edit self, site: Site, take value: Value) -> Value {
  @call_special(value, "__iter__", Call { site }) else value
}

// Runs a method such as `__len__`. Returns none if the value has no such method.
fn Walker.call_special(edit self, owner: Value, name: Str, call: Call) -> Value? {
  instances = owner.reached().filter(ref => @class_of(ref) is not none)
  methods = joined(instances.map(instance => @member(instance, name, call.site)))
  callees = @callees_in(Value { ..methods, path: owner.path })
  if callees.is_empty() { none } else { @call_one_of(callees, call) }
}

// An attribute of an instance, a class or `super()`.
fn Walker.member(edit self, owner: Ref, name: Str, site: Site) -> Value {
  match @form_as_instance(owner) {
    :instance(_) | :member(_) if @has_field(owner, name) => @load(owner, name)
    :instance(class) | :member(class) => @inherited(@lineage(class), name, owner, site)
    :above(class, receiver) =>
      @inherited(@lineage(class)[1..], name, Ref { ..owner, id: receiver }, site)
    else => @member_named(owner, name) else @inherited(@lineage(owner.id), name, owner, site)
  }
}

fn Walker.inherited(edit self, classes: [Id], name: Str, receiver: Ref, site: Site) -> Value {
  id = classes.first_where(each => @heap.objects[each].fields.has(name)) else return unset
  found = @load(Ref { id, is_old: @is_old_frame(id) }, name)
  if not found.refs.any(ref => @form(ref) is :function(_, _)) { return found }
  joined(found.refs.map(ref => @bind(ref, receiver, site)))
}

// What a function in a class becomes when it's looked up.
fn Walker.bind(edit self, function: Ref, receiver: Ref, site: Site) -> Value {
  plain = Value { refs: [function] }
  if @form(function) is not :function(_, _) { return plain }
  first = match (@definition(@code_of(@unwrapped(function))).role, @form_as_instance(receiver)) {
    (:class_method, :instance(class) | :member(class)) => Ref {
      id: class,
      is_old: @is_old_frame(class),
    }
    (:class_method, _) | (:plain, :instance(_) | :member(_)) => receiver
    (:property, :instance(_) | :member(_)) =>
      return @call_function(function, [receiver], Call { site })
    else => return plain
  }

  origin = Origin { context: first.id, site: function.id, detail: "bound" }
  Value { refs: [Ref { ..@intern(origin, :bound(function.id, first.id)), is_old: first.is_old }] }
}

fn Walker.call_super(edit self, site: Site) -> Value {
  activation = copy @calls.last() else return Value {}
  :function(_, class) = @form(activation.function) else panic("only a function is called")
  refs = activation.receivers.map(receiver => {
    Ref {
      ..@make(site, :above(class, receiver.id), detail: "{receiver.id}"),
      is_old: receiver.is_old,
    }
  })

  Value { refs, path: values.path_to(activation.receivers) }
}

fn Walker.make_namespace(edit self, call: Call) -> Value {
  namespace = @make(call.site, :namespace)
  if call.keywords.get("**") is some(packed) { @note_fills([namespace], packed) }
  for name, value in call.keywords {
    @note_put([namespace], :field(name), value)
    @store(namespace.id, name, value)
  }

  Value { refs: [namespace] }
}
