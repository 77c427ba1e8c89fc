// Code that isn't among the files given: Python's own functions, and other people's packages.
part of walk

// How many attributes are followed from something outside, as `node = node.next` would never end.
const max_outside_depth = 4

// Drawing from more numbers than this is a way to make new ids, and not to pick among fixed keys.
const max_random_choices = 1_000_000.0

fn Walker.library(edit self, name: Str) -> Value {
  ref = @intern(Origin { context: none, site: 0, detail: name }, :outside(name, 0))
  Value { scalar: outside_attribute(name), refs: [ref] }
}

// The fields of an outside object come into being when they're first read.
fn Walker.outside_field(edit self, owner: Ref, field: Str, scalar: Scalar) -> Value {
  :outside(name, depth) = @form(owner) else panic("only an outside object has such fields")

  // A call's result has no useful name, and a large program has very many of them.
  limit = if name.contains("()") and not is_loaded_data(name) { 1 } else { max_outside_depth }
  if depth == limit { return Value { ..@library("?"), scalar } }
  inner = Object {
    form: :outside("{name}.{field}", depth + 1),
    made_at: @heap.objects[owner.id].made_at,
    is_from_setup: @heap.objects[owner.id].is_from_setup,
  }

  id = @heap.intern(Origin { context: owner.id, site: 0, detail: field }, inner)
  @heap.store(Place { owner: owner.id, field }, Value { scalar, refs: [Ref { id, is_old: false }] })
  if @close.from_files.has(owner.id) { @close.from_files.add(id) }
  @load(owner, field)
}

// Constants, and the keys and notes of an input event, have few values. Anything's `hour` or `day`
// is taken to come from the clock.
fn outside_attribute(name: Str) -> Scalar {
  if stamps.part_named(name) is some(part) { return of_time(stamps.now.pick([part], part.name)) }
  match name {
    "__name__" => fixed.scalar
    "key" | "keysym" | "button" | "note" => fixed.scalar
    else => if name == name.upper_ascii() { fixed.scalar } else { :unknown }
  }
}

fn is_loaded_data(name: Str) -> Bool {
  name.cut('.').0 is "json" | "pickle" | "shelve" | "toml" | "tomllib" | "yaml"
}

fn Walker.call_outside(edit self, name: Str, call: Call) -> Value {
  @note_outside_call(name)
  if name is "random.shuffle" | "heapq.heapify" and call.arguments is [list] {
    @note(:shuffle, list.refs)
  }

  @note_pacing(name, call)
  @hand_over(name, call)
  @note_sprite_call(name, call)

  // Few of these results are collections, and keeping them apart for each caller is slow.
  is_collection = is_loaded_data(name) or makes_longer_array(name) or is_group_class(name)
  context = if is_collection { @frame } else { @frame_of(module_scope).id }
  origin = Origin { context, site: call.site, detail: "outside {@is_in_pass()}" }
  made = @intern(origin, :outside("{name}()", 0))
  if @is_close { @lend(name, call, made) }
  if @is_in_pass() and makes_longer_array(name) { @note_array_sources(made, call) }
  if @is_in_pass() and not keeps_few(name, call) { @note_made_from(made, call) }
  Value { refs: [made] }
}

// What outside code makes from a collection may have all of its items, as a filter's result may.
fn Walker.note_made_from(edit self, made: Ref, call: Call) {
  given = (call.arguments + call.keywords.values()).flat_map(each => @containers(each))
  whole = given.filter(ref => {
    ref.is_old and @acts_as_collection(Value { refs: [ref] })
      or not @heap.kept_whole_in(ref.id).is_empty()
  })

  if whole.is_empty() { return }
  @heap.add_sources(made.id, whole)
  @heap.add_carriers(made.id, whole)
  @emit_branch(:unknown, [:change(:remove, [made], @line, Key {})], [])
}

// Whether it's a standard function that returns no more than a limited number of items.
fn keeps_few(name: Str, call: Call) -> Bool {
  match (name, call.arguments + call.keywords.values()) {
    ("heapq.nlargest" | "heapq.nsmallest", [count, ..])
      | ("random.sample" | "itertools.islice", [_, count])
      | ("itertools.islice", [_, _, count, ..]) => count.scalar.is_limit() and not count.may_be_none
    else => false
  }
}

fn Walker.call_library(edit self, name: Str, call: Call) -> Value {
  @check_arguments(name, call)
  if @construct(name, call) is some(collection) { return collection }
  if @call_through_class(name, call) is some(result) { return result }
  if @call_clock(name, call) is some(time) { return time }
  if @call_die(name, call) is some(drawn) { return drawn }
  scalars = call.arguments.map(argument => @contents_of(argument.rounded()))
  scalar: Scalar = match (name, call.arguments) {
    ("super", _) => return @call_super(call.site)
    (_, [_, _, ..]) if is_enum_base(name) => return @make_enum(call.site)
    ("types.SimpleNamespace", _) => return @make_namespace(call)
    ("getattr", [owner, Value { scalar: :text(field), .. }, ..]) => {
      if call.arguments.size == 2 { @may_raise(["AttributeError"]) }
      return @attribute(call.site, owner, field).join(call.arguments.get(2) else unset)
    }
    ("setattr", [owner, Value { scalar: :text(field), .. }, value]) => {
      @rebind_one_of(owner.reached(), field, value)
      :nothing
    }
    ("setattr", [owner, _, value]) if @is_close => {
      @note_put(owner.reached(), :any_field, value)
      @note_fill(owner.refs, value)
      return @call_outside(name, call)
    }
    ("next", [source, ..])
      if @call_special(source, "__next__", Call { site: call.site }) is some(item) => return item
    ("len", [sized]) if @call_special(sized, "__len__", Call { site: call.site }) is some(size) =>
      size.scalar
    ("len", [sized]) if not @containers(sized).is_empty() =>
      :size_of(@containers(sized), whole_size)
    ("range", [high]) if high.scalar is :unknown | :drifting => :range(high.as_key())
    ("range", [high]) => :range(high.scalar)
    ("range", [low, high]) => :range(values.operate("-", high.scalar, low.scalar))
    ("range", [low, high, step]) => {
      if @is_close and @countdown(low, high, step) is some(positions) { return positions }
      :range(values.operate("/", values.operate("-", high.scalar, low.scalar), step.scalar))
    }
    ("next", [choices, ..]) => return @items_of(choices)
    // A ceiling needs the exact step, where a projection can do with the nearest.
    ("int", [Value { scalar: :number(number), .. }]) if @is_close => :number(number.trunc())
    ("int" | "round", [Value { scalar: :number(number), .. }]) => :number(number.round())
    ("min" | "max", [source]) if @is_kept_collection(@original_of(source)) => {
      :key_of(@original_of(source))
    }
    ("bool" | "isinstance" | "any" | "all", _) => :test(:unknown)
    ("int" | "float" | "round" | "abs" | "min" | "max" | "str" | "repr" | "chr" | "ord", _)
      | ("len" | "sum" | "format" | "math.floor" | "math.ceil", _) => computed_from(scalars)
    ("os.path.join" | "os.path.basename" | "os.path.dirname", _)
      if scalars.all(each => each.is_fixed()) and call.keywords.is_empty() => computed_from(scalars)
    _ if is_curve(name) and scalars.all(each => each.is_fixed()) => computed_from(scalars)
    ("divmod", [a, b]) => {
      return @tuple(call.site, ["//", "%"].map(operator => @operate(call.site, operator, a, b)))
    }
    ("heapq.heappush" | "bisect.insort", [queue, item, ..]) => {
      @note(:shuffle, queue.refs)
      return @call_method(queue, "append", Call { site: call.site, arguments: [item] })
    }
    ("heapq.heappop", [queue]) => return @call_method(queue, "pop", Call { site: call.site })
    ("print", _) => :nothing
    ("sys.exit" | "os._exit" | "exit" | "quit", _) => {
      @leave(:quit)
      :nothing
    }
    else => return @call_outside(name, call)
  }

  Value { scalar }
}

// The same object may print or add up differently each time.
fn Walker.contents_of(self, value: Value) -> Scalar {
  can_change = value.refs.any(ref => match @form(ref) {
    :collection(_) | :instance(_) | :namespace => true
    else => @heap.objects[ref.id].is_resized_later
  })

  if can_change { :unknown } else { value.as_key() }
}

// Returns none for any function that doesn't draw at random, or whose result may be anything.
fn Walker.call_die(edit self, name: Str, call: Call) -> Value? {
  scalar: Scalar = match ((try dice.named(name)).draws, call.arguments) {
    (:unit_fraction, []) => :random
    (:choice, [choices, ..]) => return @items_of(choices)
    (:whole_below, [high]) => random_below(:number(0.0), @settle(high.scalar))
    (:whole_below, [low, high, ..]) => random_below(low.scalar, @settle(high.scalar))
    (:whole_through, [low, high]) =>
      random_below(low.scalar, values.operate("+", @settle(high.scalar), :number(1.0)))
    else => return none
  }

  Value { scalar }
}

fn random_below(low: Scalar, high: Scalar) -> Scalar {
  match (low, high) {
    (:number(a), :number(b)) if b - a > max_random_choices => :unknown
    (:number(a), :number(b)) if 0.0 <= a <= 1.0 <= b => :below(b)
    else => computed_from([low, high])
  }
}

// A method of a number, a text or an outside object.
fn Walker.call_other_method(edit self, receiver: Value, name: Str, call: Call) -> Value {
  if name == "join" and call.arguments is [pieces] { @note_reading(pieces, :finished) }
  if @call_time_method(receiver, name, call) is some(time) { return time }
  match name {
    "replace" if call.arguments.size < 2 => @call_outside("?.replace", call)  // It isn't a text's.
    "lower" | "upper" | "title" | "strip" | "lstrip" | "rstrip" | "zfill" | "format" | "replace"
        | "capitalize" | "casefold" | "ljust" | "rjust" | "removeprefix" | "removesuffix" => {
      inputs = [receiver] + as_shown(receiver.scalar, call.arguments + call.keywords.values())
      scalar = computed_from(inputs.map(input => @contents_of(input)))
      Value { scalar, path: @worked_out(name, inputs) }
    }
    "split" | "splitlines"
        if receiver.refs.is_empty() and receiver.scalar is :text(_) | :fixed(_) => {
      @copy_as(call.site, :list, Value { scalar: receiver.scalar })
    }
    "split" | "splitlines" | "readlines" => @list_of_unknown_size(call.site)
    "add" if receiver.refs.any(ref => @is_group(ref)) => {
      @add_to_groups(receiver.refs)
      @call_outside("group.add", call)
    }
    "astype" | "copy" | "flatten" | "ravel" | "reshape" if not @arrays_in(receiver).is_empty() => {
      @note_outside_call("?.{name}")
      Value { refs: @arrays_in(receiver) }
    }
    "sort" | "reverse" | "index" | "count" | "join" => Value {}
    "total_seconds" => Value {
      scalar: receiver.scalar,
      grain: :fine,
      path: if @is_close { receiver.path } else { paths.unknown },
    }
    else => Value { ..@call_outside("?.{name}", call), scalar: outside_attribute(name) }
  }
}
