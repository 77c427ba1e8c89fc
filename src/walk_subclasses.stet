// The program's classes that extend a standard collection. An instance is that collection, with
// attributes and methods of its own.
part of walk

// Returns none unless it's the name of a standard collection's class.
table kind_of_class(name: Str) -> Kind? {
  "list" or "typing.List"               => :list
  "set" or "typing.Set"                 => :set
  "collections.deque" or "typing.Deque" => :deque
  "dict" or "typing.Dict" or "collections.OrderedDict" or "typing.OrderedDict" => :dict
  "collections.defaultdict" or "collections.Counter" => :dict
  "queue.Queue" or "queue.LifoQueue" or "queue.PriorityQueue" or "queue.SimpleQueue" => :queue
  "asyncio.Queue" or "asyncio.LifoQueue" or "asyncio.PriorityQueue" => :queue
  "multiprocessing.Queue" or "multiprocessing.JoinableQueue" => :queue
  "multiprocessing.SimpleQueue"         => :queue
  else                                  => none
}

// The name of a standard collection's class, where `list[int]` is a `list`.
fn Walker.standard_name(self, class: Ref) -> Text? {
  :outside(written, _) = @form(class) else return none
  name = written.trim_suffix(".{items}")
  if kind_of_class(name) is none { none } else { copy name }
}

fn Walker.standard_base(self, class: Id) -> Text? {
  bases = @lineage(class).flat_map(id => @heap.get(Place { owner: id, field: bases_field }).refs)
  copy bases.filter_map(base => @standard_name(base)).first()
}

// Returns none unless it's an instance of one of the program's classes.
fn Walker.class_of(self, ref: Ref) -> Id? {
  if @form(ref) is :instance(class) { class } else { @heap.objects[ref.id].class }
}

fn Walker.form_as_instance(self, ref: Ref) -> Form {
  if @class_of(ref) is some(class) { :instance(class) } else { @form(ref) }
}

// Whether its class has its own method or attribute by this name.
fn Walker.overrides(self, ref: Ref, name: Str) -> Bool {
  @class_of(ref) is some(class) and (@has_field(ref, name) or @has_in_lineage(class, name))
}

// The collections that a value may be, and that leave this method as it is.
fn Walker.containers_with(self, value: Value, method: Str) -> List<Ref> {
  inherited = value.reached().filter_map(ref => @standard_receiver(ref, method))
  groups =
    value.reached().filter(ref => method == "add" and @form(ref) is :instance(_) and @is_group(ref))
  (@containers(value) + groups).filter(ref => not @overrides(ref, method)) + inherited
}

// The collection that `super().append` acts on, unless that's a method of the program's.
fn Walker.standard_receiver(self, ref: Ref, method: Str) -> Ref? {
  :above(class, id) = @form(ref) else return none
  receiver = Ref { ..ref, id }
  is_own = @lineage(class)[1..].any(base => @heap.objects[base].fields.has(method))
  is_standard = @form(receiver) is :collection(_) or method == "add" and @is_group(receiver)
  if is_standard and not is_own { receiver } else { none }
}

// Returns none unless it's a call such as `list.append(self, item)`.
fn Walker.call_through_class(edit self, name: Str, call: Call) -> Value? {
  (class, some(method)) = name.cut_last('.') else return none
  [receiver, ..] = call.arguments else return none
  if kind_of_class(class) is none or @kind_of(receiver) is none or method == "fromkeys" {
    return none
  }

  @call_method(receiver, method, Call { ..call, arguments: copy call.arguments[1..] })
}

// The methods that Python calls by itself, which a subclass may pass on to its base.
fn Walker.call_standard_special(edit self, receiver: Value, name: Str, call: Call) -> Value? {
  targets = receiver.reached()
  match (name, call.arguments) {
    ("__init__", _) => for target in targets {
      if @class_of(target) is some(class) and @standard_base(class) is some(base) {
        @initialize(target, base, call)
      }
    }
    ("__setitem__", [key, item]) => @set_item(targets, key, item)
    ("__delitem__", [key]) => @remove_key(targets, key)
    ("__getitem__", [key]) => return @look_up(call.site, receiver, key)
    ("__iadd__", [source]) => @extend(targets, source)
    ("__len__", []) => return Value { scalar: :size_of(targets, whole_size) }
    ("__iter__", []) => {}
    else => return none
  }

  receiver
}

// An attribute by any other name may just not have been assigned yet.
fn is_standard_method(name: Str) -> Bool {
  name is "add" | "append" | "appendleft" | "clear" | "discard" | "extend" | "get" | "insert"
    | "pop" | "popitem" | "popleft" | "put" | "put_nowait" | "remove" | "setdefault" | "update"
}
