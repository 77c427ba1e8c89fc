// The ways to fill one collection from another.
part of walk

// Makes a collection with one item for each of the source's, as `list(a)` does.
fn Walker.copy_as(edit self, site: Site, kind: Kind, source: Value) -> Value {
  made = @make_collection(site, kind)
  @note_order(made, @order_of_copy(source))
  @fill(made, source, walker => walker.add_next([made], source))
  path = if kind == :dict {
    paths.unknown
  } else {
    @path_of_copy(made, :copied(@sequence_path(source)))
  }

  Value { scalar: @copy_of(source), refs: [made], path }
}

// The same for `enumerate(a)` and its like, whose items are worked out from the source's.
fn Walker.view(edit self, site: Site, source: Value, item: Value, take way: Way) -> Value {
  made = @make_collection(site, :list)
  part: Part = if way is :keys(_) { :key } else if way is :copied(_) { :item } else { :other }
  @note_order(made, @order_of_view(source))
  @fill(made, source, walker => walker.add_item([made], item, copied: Copied {
    from: source.refs,
    part,
  }))

  Value { scalar: @copy_of(source), refs: [made], path: @path_of_copy(made, way) }
}

// `name` is "keys", "values" or "items".
fn Walker.view_of_mapping(edit self, site: Site, mapping: Value, name: Str) -> Value {
  sequence = @sequence_path(mapping)
  whole = if @paths.way(sequence) is :keys(owner) { owner } else { sequence }
  match name {
    "keys" => @view(site, mapping, @items_of(mapping), :keys(whole))
    "values" => @view(site, mapping, @get_item(mapping, Value {}), :copied(whole))
    else => {
      pair = @tuple(site, [@items_of(mapping), @get_item(mapping, Value {})])
      @view(site, mapping, pair, :zipped([@paths.of(:keys(whole)), whole]))
    }
  }
}

fn Walker.fill(edit self, made: Ref, source: Value, add: fn(edit Walker)) {
  @around.building.push(made)
  @for_each_in(source, add)
  _ = @around.building.pop()
}

fn Walker.copy_of(self, source: Value) -> Scalar {
  refs = @original_of(source)
  if refs.is_empty() { :unknown } else { :copy_of(refs) }
}

// A loop over an unchanged copy is as long as one over the original.
fn Walker.original_of(self, value: Value) -> List<Ref> {
  match value.scalar {
    :copy_of(refs) if not value.refs.any(ref => @heap.objects[ref.id].is_resized) => refs
    :range(:size_of(refs, _)) => refs
    else => @containers(value)
  }
}

fn Walker.for_each_in(edit self, source: Value, walk: fn(edit Walker)) {
  @finish_loop(
    @rounds_over(source),
    @round_of(source, walk),
    @measure(paths.unknown, length_of(source)),
  )
}

fn Walker.add_next(edit self, targets: [Ref], source: Value) {
  item = @items_of(source)
  if not targets.any(target => @is_mapping(target)) {
    return @add_item(targets, item, :last, @copied_from(source))
  }

  // The source is a mapping, or it has pairs of a key and a value.
  is_mapping = source.refs.any(ref => @is_mapping(ref))
  @note_put(
    targets,
    :anywhere,
    Value {},
    Copied { from: source.refs, part: if is_mapping { :item } else { :other } },
  )
  if is_mapping {
    for field in Set.of(source.refs.flat_map(ref => @heap.item_fields(ref.id))) {
      value = joined(source.refs.map(ref => @load(ref, field)))
      for target in targets { @store(target.id, field, value) }
    }

    @insert_key(targets, item)
  } else {
    for target in targets { @store(target.id, items, @part(item, 1)) }
    is_counter = targets.all(target => @has_field(target, counts_items))
    @insert_key(targets, if is_counter { item } else { @part(item, 0) })
  }
}

fn Walker.extend(edit self, targets: [Ref], source: Value) {
  @note_reading(source, :finished)
  @for_each_in(source, walker => walker.add_next(targets, source))
}

fn Walker.kind_of(self, value: Value) -> Kind? {
  value.refs
    .filter_map(ref => if @form(ref) is :collection(kind) { some(kind) } else { none })
    .first()
}

// An outside object may be an array, whose `+` and slices don't work as a list's do.
fn Walker.acts_as_collection(self, value: Value) -> Bool {
  @containers(value).any(ref => {
    @form(ref) is :collection(_) or @is_mapping(ref) or @heap.objects[ref.id].is_resized
  })
}

// Returns none unless one of the operands is a collection.
fn Walker.combine(edit self, site: Site, operator: Str, left: Value, right: Value) -> Value? {
  // An array and a list make another array.
  if not left.refs.is_empty() and left.makers.is_empty() and not @acts_as_collection(left) {
    return if @kind_of(right) is none { none } else { Value { refs: @library("?").refs } }
  }

  kind = try (@kind_of(left) else @kind_of(right))
  made = @make_collection(site, kind, operator)
  match operator {
    "+" | "|" | "^" => for source in [left, right] { @extend([made], source) }
    "*" => {
      source = if @kind_of(left) is none { right } else { left }
      times = if @kind_of(left) is none { left } else { right }
      @for_each_in(
        Value { scalar: :range(times.scalar), path: times.path },
        walker => walker.extend([made], source),
      )
    }
    else => @sometimes(walker => walker.extend([made], left))
  }

  Value { refs: [made] }
}

// The part of a list that `a[low:high]` covers.
type Span =
  | whole
  | few(length: Scalar)   // no more than a limit, as in a[:9] and a[-9:]
  | most(missed: Scalar)  // all but a few, as in a[9:] and a[:-9]
  | fraction              // as in a[::2] and a[len(a) // 2:]
  | unknown
  // It drops a number of items that depends on this other collection's size.
  | measured_by(List<Ref>)

// The same as `span`, for a slice that keeps what's after `low`, or a `del` of what's before
// `high`.
fn Walker.span_in(
  edit self,
  list: Value,
  low: Expression,
  high: Expression,
  has_step: Bool,
  is_deleted: Bool,
) -> Span {
  span = @span(list, low, high, has_step)
  if not @is_in_pass() or has_step or (if is_deleted { low } else { high }) is not :nothing {
    return span
  }

  if is_deleted { @span_by_size(list, high) else span } else { @span_by_size(list, low) else span }
}

fn Walker.span_by_size(edit self, list: Value, dropped: Expression) -> Span? {
  if dropped is :nothing | :number(_) { return none }
  :size_of(sized, _) = @settle(@glance(dropped).scalar) else return none
  is_another_of_many = sized.any(ref => ref.is_among(list.refs) and ref.path != list.path)
  if @is_size_of(list, sized) and not is_another_of_many { return none }

  // Once the other has been trimmed, its size says nothing of how many are too many.
  if dropped is not :variable(_, _) and sized.any(ref => @history.trimmed.has(ref.id)) {
    return :unknown
  }

  if @is_kept_collection(sized) { :measured_by(sized) } else { none }
}

fn Walker.is_size_of(self, list: Value, sized: [Ref]) -> Bool {
  sized.any(ref => ref.is_among(list.refs) or ref.is_among(@original_of(list)))
}

fn Walker.cut_in_step(edit self, targets: [Ref], leader: [Ref]) {
  @only_if(:in_stock([Stock { refs: copy leader }]), walker => walker.change(:reset, targets))
}

fn Walker.span(edit self, list: Value, low: Expression, high: Expression, has_step: Bool) -> Span {
  (start, starts_from_end) = @slice_bound(list, low)
  (stop, stops_from_end) = @slice_bound(list, high)
  is_from_start = start is :nothing or start == :number(0.0) and not starts_from_end

  // Once the list is long, such a slice may stop before it starts.
  starts_late = starts_from_end or start is :size_of(_, _)
  if starts_late and stop is not :nothing and not stops_from_end { return :few(:unknown) }
  if has_step or start is :size_of(_, _) or stop is :size_of(_, _) { return :fraction }
  if not start.is_limit() or not stop.is_limit() { return :unknown }
  if stop is :nothing {
    return if is_from_start { :whole } else if starts_from_end { :few(start) } else { :most(start) }
  }

  if starts_from_end { return :few(values.operate("-", start, stop)) }
  if stops_from_end { return :most(stop) }
  :few(if is_from_start { stop } else { values.operate("-", stop, start) })
}

// Returns a bound's distance from the start of the list, or if it's negative, from the end.
fn Walker.slice_bound(edit self, list: Value, bound: Expression) -> (Scalar, Bool) {
  match bound {
    :operation(_, "-", :number(zero), negated) if zero == 0.0 => {
      distance = @evaluate(negated).scalar
      (distance, distance != :number(0.0))
    }

    // `len(a) - 1` is near the end. What's taken from the length is all that matters.
    :operation(_, "-", :call(_, :unbound("len"), _), distance) => (@evaluate(distance).scalar, true)
    else => match @evaluate(bound).scalar {
      :number(n) if n < 0.0 => (:number(-n), true)
      :size_of(sized, :less(n)) if @is_size_of(list, sized) => (:number(max(n, 0.0)), true)
      :size_of(sized, :nearly_all) if @is_size_of(list, sized) => (:unknown, true)
      scalar => (scalar, false)
    }
  }
}

fn Walker.slice(edit self, site: Site, source: Value, span: Span) -> Value {
  if not @acts_as_collection(source) {
    return Value {
      scalar: computed_from([source.scalar]),
      refs: @arrays_in(source),
      makers: source.makers,
    }
  }

  sliced = @copy_as(site, if @kind_of(source) == :tuple { :tuple } else { :list }, source)
  match span {
    :whole => {}
    :few(_) | :fraction => {
      for ref in sliced.refs { @heap.mark_excerpt(ref.id) }
      @change(:reset, sliced.refs)
    }
    :measured_by(leader) => @cut_in_step(sliced.refs, leader)
    :most(missed) => @remove_several(sliced.refs, missed)
    :unknown => @sometimes(walker => walker.change(:remove, sliced.refs))
  }

  if span is :few(length) and rounds_up_to(length) is :counted(count) {
    for ref in sliced.refs { @so_far.events.push(:cut_to(ref.id, count)) }
  }

  sliced
}

fn Walker.delete_span(edit self, targets: [Ref], span: Span) {
  match span {
    :whole | :most(_) | :fraction => @change(:reset, targets)
    :measured_by(leader) => @cut_in_step(targets, leader)
    :few(length) => @remove_several(targets, length)
    :unknown => @sometimes(walker => walker.change(:remove, targets))
  }
}

fn Walker.remove_several(edit self, targets: [Ref], count: Scalar) {
  @for_each_in(Value { scalar: :range(count) }, walker => walker.change(:remove, targets))
}

// `a[:] = b` gives `a` the contents of `b`, just as `a = b` would.
fn Walker.replace_span(edit self, targets: [Ref], span: Span, value: Value) {
  if span is not :whole {
    @note(:shuffle, targets)
    @delete_span(targets, span)
    return @extend(targets, value)
  }

  item = @items_of(value)
  if @is_close {
    @note_reading(value, :finished)
    @note(:refill(@as_item(value)), targets)
  }

  for target in targets {
    @store(target.id, items, item)
    @heap.mark_resized(target)
  }

  if @is_superseded(targets) { return }
  for target in targets { @heap.add_sources(target.id, value.refs) }
  @so_far.events.push(:refill(copy targets, value.refs, @line))
}
