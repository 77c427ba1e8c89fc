// The standard functions that return a collection.
part of walk

const nothing_yet = Value { scalar: :range(:number(0.0)) }
const endless_count = Value { scalar: :range(:number(F64.infinity())) }

// Returns none for any other function.
fn Walker.construct(edit self, name: Str, call: Call) -> Value? {
  site = call.site
  var source = call.arguments.first() else nothing_yet
  if name is "list" | "tuple" | "sorted" | "set" | "iter" | "enumerate" {
    source = @iterate(site, source)
  }

  if name is "list" | "tuple" | "sorted" | "set" | "frozenset" | "sum" | "min" | "max"
      | "collections.deque" {
    @note_reading(source, :finished)
  }

  match (name.trim_prefix("collections."), call.arguments) {
    ("list" | "sorted" | "reversed" | "iter" | "itertools.cycle", _) => {
      made = @copy_as(site, :list, source)
      @note_order(made.refs[0], @order_after(name, source))
      made
    }
    ("tuple", _) => @copy_as(site, :tuple, source)
    ("set" | "frozenset", _) => @copy_as(site, :set, source)
    ("copy.copy" | "copy.deepcopy", _) => {
      made = @copy_as(site, try @kind_of(source), source)

      // A loop over a deep copy doesn't come to the items themselves.
      if @is_close and name == "copy.deepcopy" {
        @so_far.events.push(:change(:remove, made.refs, @line, Key {}))
      }

      made
    }
    ("deque", _) => {
      made = @copy_as(site, :deque, source)
      @limit_deque(made.refs, call)
      made
    }
    _ if kind_of_class(name) is some(kind) => {
      made = @make_collection(site, kind)
      @initialize(made, name, call)
      Value { refs: [made] }
    }
    ("dict.fromkeys" | "OrderedDict.fromkeys", [_, ..]) => {
      made = @make_collection(site, :dict)
      item = call.arguments.get(1) else values.nothing
      @fill(made, source, walker => walker.set_item([made], walker.items_of(source), item))
      Value { refs: [made] }
    }
    ("enumerate", [_, ..]) => {
      start = call.arguments.get(1) else call.keywords.get("start") else fixed
      position = Value {
        scalar: computed_from([
          @settle(:size_of(@original_of(source), whole_size)),
          start.as_key(),
        ]),
        bounds: bounds.whole(0.0),
      }

      sequence = @sequence_path(source)
      positions = @paths.of(:keys(sequence))
      way = Way.zipped([
        if start == fixed { positions } else { @paths.of(:copied(@paths.fresh())) },
        sequence,
      ])
      made = @view(site, source, @tuple(site, [position, @items_of(source)]), way)
      @note_columns(made, [endless_count, source])
      made
    }
    ("zip", sources) => {
      way = Way.zipped(sources.map(each => @sequence_path(each)))
      made = @view(site, source, @tuple(site, sources.map(each => @items_of(each))), way)
      @note_columns(made, sources)
      made
    }
    ("itertools.chain", [_, ..]) => {
      made = @make_collection(site, :list)
      for each in call.arguments { @fill(made, each, walker => walker.add_next([made], each)) }
      Value { refs: [made] }
    }
    ("filter", [function, candidates]) if @is_close => {
      made = @make_collection(site, :list)
      @filter_closely(made, site, function, candidates)
      Value { refs: [made] }
    }
    ("filter", [_, candidates]) => {
      made = @make_collection(site, :list)
      @fill(
        made,
        candidates,
        walker => walker.sometimes(inner => inner.add_next([made], candidates)),
      )
      Value { refs: [made] }
    }
    ("map", [function, inputs]) => @make_lazily(site, (outer, made) => {
      outer.note_reading(inputs, outer.heap.objects[made.id].reading)
      outer.around.building.push(made)
      (round, position) = outer.round_with_item(inputs, (walker, item) => {
        each = Call { site, arguments: [item] }
        walker.add_item([made], walker.call_one_of(walker.callees_in(function), each))
      })

      outer.finish_loop(outer.rounds_over(inputs), round, position)
      _ = outer.around.building.pop()
    })
    ("os.listdir" | "glob.glob", _) => @list_of_unknown_size(site)
    else => none
  }
}

fn Walker.list_of_unknown_size(edit self, site: Site) -> Value { @copy_as(site, :list, Value {}) }

// Does what a standard class's `__init__` does.
fn Walker.initialize(edit self, made: Ref, class: Str, call: Call) {
  source = call.arguments.first() else nothing_yet
  match (class.trim_prefix("collections."), @form(made)) {
    ("defaultdict", _) => {
      @update_mapping([made], Call {
        ..call,
        arguments: copy call.arguments[min(1, call.arguments.size)..],
      })

      @store(made.id, default_factory, source)
    }
    ("Counter", _) => {
      @store(made.id, counts_items, fixed)
      @update_mapping([made], call)
    }
    (_, :collection(:queue)) => @limit_queue(made, call)
    (_, :collection(:dict)) => @update_mapping([made], call)
    else => {
      @extend([made], source)
      @limit_deque([made], call)
    }
  }
}

fn Walker.limit_deque(edit self, made: [Ref], call: Call) {
  limit = call.arguments.get(1) else call.keywords.get("maxlen") else return
  if limit.may_be_none { return }
  for ref in made { @heap.mark_capped(ref.id) }
  @change(:reset, made)
}

// Hidden fields, which say that a dictionary is a defaultdict or a Counter.
const default_factory = "#default_factory"
const counts_items = "#counts_items"

fn Walker.has_field(self, ref: Ref, field: Str) -> Bool { @heap.objects[ref.id].fields.has(field) }

fn Walker.index(edit self, site: Site, owner: Value, key: Value) -> Value {
  @call_special(owner, "__getitem__", Call { site, arguments: [key] })
    else @look_up(site, owner, key)
}

// Just looking a key up adds it to a defaultdict.
fn Walker.look_up(edit self, site: Site, owner: Value, key: Value) -> Value {
  if owner.refs.any(ref => @overrides(ref, "__missing__")) {
    @sometimes(walker => _ =
      walker.call_special(owner, "__missing__", Call { site, arguments: [key] }))
  }

  filling = owner.reached().filter(ref => @has_field(ref, default_factory))
  if not filling.is_empty() {
    var default = unset
    @sometimes(walker => {
      factory = joined(filling.map(ref => walker.load(ref, default_factory)))
      default = walker.call_one_of(walker.callees_in(factory), Call { site })
    })

    @insert_if_missing(filling, key, default)
  }

  // The name of a month says as much as its number does.
  var item = @get_item(owner, key)
  if key.scalar is :time(stamp) and stamp.is_fixed() and item.scalar is :fixed(_) {
    item.scalar = computed_from([key.scalar])
  }

  item
}
