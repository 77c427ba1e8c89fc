// A close walk goes through a program again once its heap has settled. It notes which value goes
// where, and keeps what each condition compares. An ordinary walk does none of this.
part of walk

// What it keeps along the way. In an ordinary walk, these stay empty.
data CloseWalk {
  loans: Map<Id, Loan> = Map(),
  fills: List<Fill> = [],
  from_files: Set<Id> = Set(),
  displayed: Map<Id, Int> = Map(),  // how many items each display has so far
  orders: Map<Id, Order> = Map(),   // of the copies and views
}

pub fn follow_closely(sources: [Source], program: Program) -> Program {
  var heap = copy program.heap
  loop {
    revision = heap.revision
    walker = walk_once(sources, heap, program.choices, is_close: true)
    if walker.heap.revision == revision { return walker.into_program() }
    heap = walker.into_heap()
  }
}

fn Walker.note(edit self, take act: Act, targets: [Ref]) {
  if not @is_close { return }
  at = @slots.next_moment()
  @so_far.events.push(:note(Note { act, targets: copy targets, line: @line, at }))
}

fn Walker.note_put(edit self, targets: [Ref], spot: Spot, value: Value, copied: Copied? = none) {
  if @is_close {
    @note(:put(spot, Item { ..@as_item(value), copied }), targets)
  }
}

// Says more of the last put.
fn Walker.note_old_key(edit self) {
  if not @is_close { return }
  edit last = @so_far.events.last_where(event => event is :note(_)) else panic("a put was noted")
  if edit last is :note(Note { act: :put(_, item), .. }) { item.has_old_key = true }
}

// Where a display's next item goes.
fn Walker.next_spot(edit self, target: Ref) -> Spot {
  if not @is_close or not @heap.objects[target.id].is_written_out { return :last }
  position = @close.displayed[target.id]
  @close.displayed[target.id] += 1
  :key(@number_path(F64(position)))
}

fn Walker.note_take(edit self, targets: [Ref], which: Value, is_item: Bool) {
  if not @is_close { return }
  path = @sure_path(which)
  @note(:take(if is_item { :equal_to(path) } else { :key(path) }), targets)
}

// For a `del` of a slice that has just one end.
fn Walker.note_cut(edit self, targets: [Ref], span: Span) {
  if span is :whole { @note(:cut(0), targets) }
  if span is :most(:number(missed)) and missed.to_int(0, Int.max_value()) is some(kept) {
    @note(:cut(kept), targets)
  }
}

fn Walker.copied_from(self, source: Value) -> Copied? {
  if not @is_close { return none }
  is_dict = source.refs.any(ref => @is_mapping(ref))
  part: Part = if source.scalar is :range(_) { :other } else if is_dict { :key } else { :item }
  Copied { from: source.refs, part }
}

// When the code after a way out is reached.
fn Walker.unless_left(self) -> Condition {
  if not @is_close or @so_far.flow.exits.has(:raise) { return @so_far.flow.proceeds }
  :labeled(notes.rest_label(@calls.size), @so_far.flow.proceeds)
}

// Notes the numbers that say how long a loop is, and returns its round.
fn Walker.measure(edit self, round: Path, take numbers: List<Path>) -> Path {
  if not @is_close or numbers.is_empty() { return round }
  path = @paths.or_fresh(round)
  @paths.lengths[path] = numbers
  path
}

fn length_of(sequence: Value) -> List<Path> {
  if sequence.scalar is :range(_) { [sequence.path] } else { [] }
}

fn Walker.note_order(edit self, made: Ref, order: Order) {
  if @is_close { @close.orders[made.id] = order }
}

fn Walker.order_of(self, sequence: Value) -> Order {
  if sequence.scalar is :range(_) {
    return if @paths.way(sequence.path) is :copied(_) { :backward } else { :positions }
  }

  if sequence.refs.any(ref => @stretches.is_generator(ref.id) or @heap.is_lasting(ref.id)) {
    return :live
  }

  [only] = sequence.refs else return :other
  @close.orders.get(only.id) else :copied
}

fn Walker.order_of_copy(self, source: Value) -> Order {
  if not @is_close { return :other }
  order = @order_of(source)
  if order is :live | :positions { :copied } else { order }
}

fn Walker.order_of_view(self, source: Value) -> Order {
  if @is_close and @order_of(source) is :live | :copied { @order_of(source) } else { :other }
}

fn Walker.order_after(self, function: Str, source: Value) -> Order {
  match function {
    "list" => @order_of_copy(source)
    "reversed" if @order_of_copy(source) is :copied => :backward
    "iter" => @order_of_view(source)
    else => :other
  }
}

// Returns none unless it's `range(len(a) - 1, -1, -1)`.
fn Walker.countdown(edit self, low: Value, high: Value, step: Value) -> Value? {
  :size_of(refs, :less(less)) = low.scalar else return none
  if less != 1.0 or high.scalar != :number(-1.0) or step.scalar != :number(-1.0) { return none }
  positions = @paths.of(:keys(@paths.or_fresh(values.path_to(refs))))
  Value { scalar: :range(:size_of(refs, whole_size)), path: @paths.of(:copied(positions)) }
}

fn Walker.as_item(edit self, value: Value) -> Item {
  truth = @truth_of(value)
  Item { path: @sure_path(value), refs: value.refs, is_whole: value.grain == grain.whole, truth }
}

// When a value that's kept as a flag is true.
fn Walker.truth_of(edit self, value: Value) -> Condition {
  match value.scalar {
    :nothing => never_holds
    :number(number) if number == 0.0 => never_holds
    :number(number) if number == 1.0 => :always
    _ if @paths.tests.get(value.path) is some(test) => test
    _ if value.path != paths.unknown and value.refs.is_empty() =>
      @compared(:unknown, "!=", value, number_value(0.0))
    else => :unknown
  }
}

// What's `first` if the condition holds, and otherwise `second`.
fn Walker.either_value(edit self, condition: Condition, first: Value, second: Value) -> Value {
  var value = first.join(second)
  if @is_close and value.refs.is_empty() { value.path = @path_of_choice(condition, first, second) }
  value
}

fn Walker.path_of_choice(edit self, condition: Condition, first: Value, second: Value) -> Path {
  if first.path == second.path and first.path != paths.unknown { return first.path }
  path = @paths.of(:either([@paths.fresh(), @sure_path(first), @sure_path(second)]))
  (a, b) = (@truth_of(first), @truth_of(second))
  @paths.tests[path] = if a == b {
    a
  } else {
    condition.and_also(a).or_else(condition.opposite().and_also(b))
  }

  path
}

// Holds if a value is one of these objects.
fn Walker.is_one_of(edit self, refs: [Ref]) -> Condition {
  kinds = @paths.of(:worked_out("kinds", refs.map(ref => @paths.of(:object(ref.id)))))
  :compared(Comparison { operator: "in", left: values.path_to(refs), right: kinds }, :unknown)
}

// When a call goes to one of the first callees, and not to one of the others.
fn Walker.goes_to(edit self, first: [Callee], others: [Callee]) -> Condition {
  if not @is_close { return :unknown }
  (own, rest) = (receivers_of(first), receivers_of(others))
  is_by_class = (first + others).all(callee => callee is :function(_, [_, ..]))
  if is_by_class and not own.any(ref => rest.any(other => other.id == ref.id)) {
    @is_one_of(own)
  } else {
    :unknown
  }
}

fn receivers_of(callees: [Callee]) -> List<Ref> {
  callees.flat_map(callee => if callee is :function(_, receivers) { receivers } else { [] })
}

// Joins what an attribute is in each of the objects that its owner may be. Each property is walked
// for itself.
fn Walker.for_each_owner(edit self, owners: [Ref], found: [Value]) -> Value {
  var value = joined(found)
  if not @is_close or not found.all(each => @paths.tests.has(each.path)) { return value }
  var rest = copy found[0]
  for at in 1..found.size {
    rest.path = @path_of_choice(@is_one_of(owners[at..at + 1]), found[at], rest)
  }

  Value { ..value, path: rest.path }
}

// A dataclass's field is its argument if there is one, and otherwise its default.
fn Walker.argument_or_default(edit self, argument: Expression, default: Expression) -> Value {
  value = @evaluate(argument)
  if @paths.way(value.path) is :missing { @evaluate(default) } else { value }
}

// `filter` keeps the items for which its function is true.
fn Walker.filter_closely(edit self, made: Ref, site: Site, function: Value, candidates: Value) {
  @note_order(made, :live)
  @around.building.push(made)
  (round, position) = @round_with_item(candidates, (walker, item) => {
    answer = walker.call_one_of(walker.callees_in(function), Call { site, arguments: [item] })
    walker.only_if(walker.truth_of(answer), inner => inner.add_item([made], item))
  })

  @finish_loop(@rounds_over(candidates), round, position)
  _ = @around.building.pop()
}

fn Walker.sure_path(edit self, value: Value) -> Path { @paths.or_fresh(@path_of(value)) }

fn Walker.number_path(edit self, number: F64) -> Path { @paths.of(:number(number.bits())) }

// Keeps what's known of a number that its path may not show.
fn Walker.annotate(edit self, take value: Value) -> Value {
  if not value.refs.is_empty() or value.scalar is :number(_) | :test(_) { return value }
  if value.scalar is :size_of(refs, _) {
    value.path = @paths.or_fresh(value.path)
    @paths.sized[value.path] = refs
  }

  is_kept = notes.reading(value.path, @paths) is not none
  if value.scalar is :drifting and is_kept and not value.bounds.is_finite() {
    @paths.rising.add(value.path)
  }

  if value.bounds.is_finite() and not value.bounds.is_empty() {
    value.path = @paths.or_fresh(value.path)
    @paths.bounds[value.path] = value.bounds.join(@paths.bounds.get(value.path) else value.bounds)
  }

  value
}

// The paths of the standard functions that read the clock or draw a number.
fn Walker.close_path_of_call(edit self, name: Str, call: Call) -> Path? {
  if clocks.named(name)?.ticks_per_second is not none {
    return @paths.of(:clock(name, @is_in_pass(), @paths.fresh()))
  }

  if name == "datetime.timedelta" { return @path_of_span(call) }
  given = call.arguments.map(each => @sure_path(each))
  zero = @number_path(0.0)
  if name == "float" and given is [only] { return only }
  if name == "itertools.count" and call.keywords.is_empty() {
    return @paths.of(:worked_out(name, given))
  }

  die = try dice.named(name)
  ends: List<Path> = match (die.draws, given) {
    (:unit_fraction, []) => [zero, @number_path(1.0)]
    (:whole_through | :fraction_between, [low, high]) => [low, high]
    (:whole_below, [end]) => [zero, @one_less(end)]
    (:whole_below, [low, end]) => [low, @one_less(end)]
    (:choice, [choices]) if die.is_known_in_full and @paths.way(choices) is :tuple(parts) =>
      copy parts
    else => return none
  }

  @paths.of(:either([@paths.fresh()] + ends))
}

fn Walker.one_less(edit self, path: Path) -> Path {
  @paths.of(:worked_out("-", [path, @number_path(1.0)]))
}

// A `timedelta` stands for its seconds.
fn Walker.path_of_span(edit self, call: Call) -> Path? {
  if not call.arguments.is_empty() { return none }
  var seconds = 0.0
  for unit, amount in call.keywords {
    :number(count) = amount.scalar else return none
    seconds += count * match unit {
      "milliseconds" => 0.001
      "seconds" => 1.0
      "minutes" => 60.0
      "hours" => 3600.0
      "days" => 86400.0
      else => return none
    }
  }

  @number_path(seconds)
}

// A value that's true when the condition holds.
fn Walker.test_value(edit self, take condition: Condition) -> Value {
  if not @is_close { return Value { scalar: :test(condition) } }
  Value { scalar: :test(condition.plain()), path: @path_of_test(condition) }
}

fn Walker.path_of_test(edit self, take condition: Condition) -> Path {
  path = @paths.fresh()
  @paths.tests[path] = condition
  path
}

fn Walker.compared(
  edit self,
  take plain: Condition,
  operator: Str,
  a: Value,
  b: Value,
) -> Condition {
  if not @is_close or plain == :always or plain == never_holds { return plain }
  :compared(Comparison { operator, left: @sure_path(a), right: @sure_path(b) }, plain)
}

fn Walker.truth(edit self, expression: Expression, value: Value) -> Condition {
  plain = @plain_truth(expression, value)
  if not @is_close or plain == :always or plain == never_holds { return plain }
  copy @paths.tests.get(value.path) else @compared(plain, "!=", value, number_value(0.0))
}

// What's set by a function that nothing was seen to call. With a class, it's only an attribute of
// that class's instances.
pub data Unseen { name: Text, class: Id? }

fn Walker.unseen(self) -> List<Unseen> {
  var found = Set<Unseen>()
  for object in @heap.objects {
    :function(code, around) = object.form else continue
    function = @definition(code)
    if @reached.has(code) or function.name == "__init__" { continue }
    is_method = @heap.objects[around].form is :class(_, _) and function.role is :plain | :property
    if is_method and not @may_be_called(function, around) { continue }
    for each in function.sets {
      found.add(Unseen {
        name: each.name,
        class: if is_method and each.is_own { around } else { none },
      })
    }
  }

  found.into_list()
}

// A main loop over `range`, `itertools.count` or `enumerate` counts its own passes.
fn Walker.numbered(edit self, source: Expression, sequence: Value, take item: Value) -> Value {
  if not @is_close or @pass.survives_exits { return item }
  number = @paths.of(:pass_number)
  match @paths.way(sequence.path) {
    :worked_out("range", [_] | [_, _]) | :worked_out("itertools.count", [] | [_]) =>
      item.path = number
    else => if source is :call(_, :unbound("enumerate"), _) {
      item.path = @paths.of(:tuple([number, @paths.fresh()]))
    }
  }

  item
}

// A method that the program never names can only be called by Python or by a framework.
fn Walker.may_be_called(self, method: Function, class: Id) -> Bool {
  method.name.starts_with("__")
    or @extends_outside(class, name => name != "object")
    or @sources.any(
      source => source.tree.mentioned.any(name => name == method.name or name == "getattr")
    )
}

// An object that's given to code that isn't read. `results` may be it, or have it inside.
pub data Loan { results: Set<Id> = Set(), is_kept: Bool = false }

fn Walker.lend(edit self, name: Str, call: Call, result: Ref) {
  passes_on = name.cut('.').0 is "copy" | "functools" | "heapq" | "itertools" | "random"
  keeps = (name.cut_last('.').1 else name) is "add" | "insert" | "put" | "put_nowait" | "register"
  for ref in (call.arguments + call.keywords.values()).flat_map(each => each.refs) {
    is_callback = @form(ref) is :bound(_, _) | :method(_, _) | :function(_, _)
    edit loan = @close.loans.get_or_insert(ref.id, Loan {})
    if passes_on { loan.results.add(result.id) }
    loan.is_kept = loan.is_kept or keeps or is_callback
  }
}

// The program's own objects among those that `min` or `max` chooses from.
fn Walker.objects_among(edit self, call: Call) -> List<Ref> {
  choices = if call.arguments is [only] {
    @stored_item(only, Value {}, paths.unknown)
  } else {
    joined(call.arguments)
  }

  choices.refs.filter(ref => @form(ref) is :instance(_) | :namespace | :collection(_) | :tuple)
}
