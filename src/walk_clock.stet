// What the standard library tells of the date and time.
part of walk

fn time_value(stamp: Stamp?) -> Value {
  Value { scalar: stamp.map(known => of_time(known)) else :unknown }
}

fn time_tuple_of(time: Stamp) -> Value {
  Value { scalar: of_time(time.pick(stamps.time_tuple, "tuple")), length: stamps.time_tuple.size }
}

// A format that can't be read from the source may give a new text each time.
fn formatted(time: Stamp, format: Value) -> Value {
  time_value(if format.scalar is :text(text) { time.formatted(text) } else { none })
}

// A date that's written in the source, or was read before the main loop, stays as it is.
fn Walker.is_constant_time(self, value: Value) -> Bool {
  value.scalar is :fixed(_) | :number(_)
    and value.refs.all(ref => @form(ref) is :outside(name, _) and is_dependable(name))
}

// Returns none for any function that doesn't read the clock, or pass on what was read.
fn Walker.call_clock(self, name: Str, call: Call) -> Value? {
  match clocks.named(name)?.shows {
    some(:seconds) => return Value { scalar: :clock }
    some(:date_and_time) => return time_value(stamps.now)
    some(:anything) | none => {}
  }

  given = call.arguments.first()?.scalar.stamp()
  inputs = (call.arguments + call.keywords.values()).map(input => input.as_key())
  match (name.trim_prefix("datetime."), call.arguments) {
    ("date.today", _) => time_value(stamps.now.formatted(stamps.date_format))
    ("time.localtime" | "time.gmtime" | "time.ctime" | "time.asctime", [at])
          | ("time.strftime", [_, at]) if @is_constant_time(at) => {
      Value { scalar: computed_from(inputs) }
    }
    ("time.localtime" | "time.gmtime", _) => time_tuple_of(stamps.now)
    ("time.ctime" | "time.asctime", _) => time_value(stamps.now.formatted("%c"))
    ("time.strftime", [format, ..]) => formatted(stamps.now, format)
    ("datetime.fromtimestamp" | "datetime.utcfromtimestamp", _) => {
      time_value((try given).pick(stamps.now.layout, "now"))
    }
    ("date.fromtimestamp", _) => time_value((try given).formatted(stamps.date_format))
    ("date" | "datetime" | "time" | "timedelta", _) if name.starts_with("datetime.") => {
      Value { scalar: computed_from(inputs) }
    }
    ("int" | "round" | "math.floor" | "math.ceil", [_]) if given?.unit is not none => {
      time_value((try given).rounded())
    }
    ("str", [Value { scalar: :time(_), refs: [], .. }]) => time_value(given)
    ("format", [Value { scalar: :time(time), .. }, format]) if time.layout.size > 1 => {
      is_width = format.scalar is :text(text) and not text.contains("%")
      if is_width { none } else { formatted(time, format) }
    }
    else => none
  }
}

// Returns none unless it's an attribute such as `hour`, of something that's known to be a time.
fn Walker.part_of_time(self, owner: Value, name: Str) -> Scalar? {
  if name == "days" and owner.scalar is :time(time) {
    return of_time(time.pick([:day_of_year], "days since {try time.spelling}"))
  }

  part = try stamps.part_named(name)
  if owner.scalar is :time(time) and owner.refs.is_empty() {
    return of_time(time.pick([part], part.name))
  }

  if @is_constant_time(owner) { fixed.scalar } else { none }
}

// Returns none unless it's a method of a time, or one that makes a text from parts of one.
fn Walker.call_time_method(edit self, receiver: Value, name: Str, call: Call) -> Value? {
  if call.arguments.is_empty() and @part_of_time(receiver, name) is some(scalar) {
    return Value { scalar }
  }

  match (receiver.scalar, name, call.arguments) {
    (:time(time), _, _) => method_of_time(time, name, call)
    (_, "strftime", [format]) if @is_constant_time(receiver) => {
      Value { scalar: computed_from([format.scalar]) }
    }
    (_, "strftime", [format]) => {
      @note_outside_call("?.strftime")
      formatted(stamps.now, format)
    }
    (:text(template), "format", [Value { scalar: :time(time), .. }]) if template.contains(":%") => {
      is_all_times = template.count("\{") == template.count(":%")
      if is_all_times { formatted(time, receiver) } else { none }
    }
    (:text(separator), "join", [pieces]) => @joined_time(pieces, "{separator} at {call.site}")
    else => none
  }
}

fn method_of_time(time: Stamp, name: Str, call: Call) -> Value? {
  match (name, call.arguments) {
    ("strftime", [format]) => formatted(time, format)
    ("date", []) => time_value(time.formatted(stamps.date_format))
    ("time", []) => time_value(time.formatted(stamps.time_format))
    ("ctime", []) => time_value(time.formatted("%c"))
    ("toordinal", []) => time_value(time.pick([:day_of_year], name))
    ("isocalendar", []) => time_value(time.pick([:year, :filler, :weekday], name))
    ("timetuple" | "utctimetuple", []) => time_tuple_of(time)
    ("timestamp", []) if time.period == 0.0 => Value { scalar: :clock, grain: :fine }
    ("timestamp", []) => Value { scalar: computed_from([of_time(time)]) }
    ("astimezone", _) => time_value(time)
    ("isoformat", _) => {
      finest = call.arguments.get(1) else call.keywords.get("timespec") else return time_value(time)
      :text(word) = finest.scalar else return time_value(time)
      seconds = stamps.part_named(word.trim_suffix("s"))?.seconds else 0.0
      time_value(time.pick(stamps.now.layout.filter(part => part.seconds >= seconds), name))
    }
    ("replace", [])
        if call.keywords.all((field, value) => field == "tzinfo" or value.scalar is :number(_)) => {
      replaced = call.keywords.keys().filter_map(field => stamps.part_named(field))
      parts = stamps.now.layout.map(part => if replaced.has(part) { :filler } else { part })
      time_value(time.pick(parts, name))
    }
    ("replace", _) => {
      inputs = (call.arguments + call.keywords.values()).map(input => input.as_key())
      Value { scalar: computed_from([of_time(time)] + inputs) }
    }
    else => none
  }
}

// What `join` makes of some parts of the time, unless there may be any number of them.
fn Walker.joined_time(edit self, pieces: Value, spelling: Str) -> Value? {
  ids = pieces.refs.map(ref => ref.id)
  is_short = not pieces.refs.any(ref => ref.is_old) and @heap.ancestors(ids).all(id => {
    @heap.objects[id].form is :collection(_) and not @heap.is_lasting(id)
  })

  :time(stamp) = computed_from([@items_of(pieces).scalar]) else return none
  if is_short { time_value(Stamp { ..stamp, spelling: copy spelling }) } else { none }
}

fn item_of_time(owner: Value, key: Value) -> Value? {
  (:time(stamp), :number(number)) = (owner.scalar, key.scalar) else return none
  at = try number.to_int(-stamp.layout.size, stamp.layout.size)
  time_value(try stamp.sliced(at, if at == -1 { stamp.layout.size } else { at + 1 }))
}

fn slice_of_time(source: Value, low: Expression, high: Expression) -> Value? {
  :time(stamp) = source.scalar else return none
  time_value(try stamp.sliced(try slice_end(low, 0), try slice_end(high, stamp.layout.size)))
}

fn slice_end(bound: Expression, default: Int) -> Int? {
  match bound {
    :nothing => default
    :number(n) => n.to_int()
    :operation(_, "-", :number(a), :number(b)) => (a - b).to_int()
    else => none
  }
}

fn Walker.elapsed_since(edit self, moment: Value) -> Scalar {
  since = @paths.inputs(moment.path).filter(path => path != paths.unknown)
  @history.timed.extend(since)
  :elapsed(since)
}

// Notes that a value is put in a slot, in case the time is measured from it. A constant is no new
// moment, and nor is `now if is_busy else last`. A new object may hold one.
fn Walker.note_renewal(edit self, slot: Path, value: Value) {
  if not @is_in_pass() or @history.timed.is_empty() { return }
  moment = @paths.since(slot, 0)
  is_old = value.scalar is :unset
    or value.scalar.is_fixed()
    or value.refs.any(ref => ref.is_old and @form(ref) is not :outside(_, _))
    or @paths.way(value.path) is :either(choices) and choices.has(slot)
  if @history.timed.has(moment) and not is_old { @so_far.events.push(:renew(moment)) }
}
