// What a check has found may be kept for later: in a variable, in a part of the item such as
// `alive`, or in what a function returns.
part of fates

type Flag = variable(owner: Id, Spot) | in_item(Spot) | answer(Path)

// `at` is the moment at which it was set.
data Raised { holds: Bool, at: Int }

// The flag that a comparison reads, if any, and whether that has to be true for it to hold.
fn flag_in(comparison: Comparison, known: Paths) -> (Flag, Bool)? {
  constant = try known.number_at(comparison.right)
  if comparison.operator is not "==" | "!=" or constant != 0.0 and constant != 1.0 { return none }
  wanted = (comparison.operator == "==") == (constant == 1.0)
  (owner, spot, _) =
    notes.reading(comparison.left, known) else return (:answer(comparison.left), wanted)
  (if known.way(owner) is :object(id) { :variable(id, spot) } else { :in_item(spot) }, wanted)
}

// Whether it sets one of the flags that bear on the collection.
fn Scene.sets_flag(self, note: Note) -> Bool {
  match note.act {
    :answer(path, _) => @flags.has(:answer(path))
    :put(spot, _) => note.targets.any(target => {
      @flags.has(:variable(target.id, spot)) or @held.has(target.id) and @flags.has(:in_item(spot))
    })
    else => false
  }
}

// What's compared on the way to anything that bears on the collection. Also returns whether
// anything in the block does.
fn Scene.comparisons_in(self, block: [Event]) -> (List<Comparison>, Bool) {
  var found = List<Comparison>(), bears = false
  for event in block {
    match event {
      :branch(condition, yes, no) => {
        (first, second) = (@comparisons_in(yes), @comparisons_in(no))
        if first.1 or second.1 {
          found += condition.comparisons() + first.0 + second.0
          bears = true
        }
      }
      :repeat(rounds, body, _) => {
        if rounds is :while_holds(condition) { found += condition.comparisons() }
        found += @comparisons_in(body).0
        bears = true
      }
      :note(note) => {
        if @sets_flag(note) { found += truth_in(note).comparisons() }
        bears = bears or note.act is not :leave(_) | :come_back(_)
      }
      :change(_, _, _, _) => bears = true
      else => {}
    }
  }

  (found, bears)
}

fn truth_in(note: Note) -> Condition {
  match note.act {
    :answer(_, truth) => truth
    :put(_, item) => item.truth
    else => :unknown
  }
}

fn Follower.set_flag(edit self, note: Note, edit state: State) {
  if not @scene.sets_flag(note) { return }
  flags: List<Flag> = match note.act {
    :answer(path, _) => [:answer(path)]
    :put(spot, _) if @part_at(values.path_to(note.targets)) == :item => [:in_item(spot)]
    :put(spot, _) => note.targets.map(target => Flag.variable(target.id, spot))
    else => []
  }

  holds = @decide(truth_in(note), state)
  for flag in flags { _ = state.flags.swap_remove(flag) }
  if flags is [flag] and holds is some(known) and @scene.flags.has(flag) {
    state.flags[flag] = Raised { holds: known, at: note.at }
  }
}

// Returns none unless the flag that it reads can be followed.
fn Follower.flag_read(self, comparison: Comparison) -> (Flag, Bool)? {
  known = @scene.known()
  (flag, wanted) = try flag_in(comparison, known)
  :in_item(spot) = flag else return (flag, wanted)
  if @part_at(try known.owner(comparison.left)) != :item { return none }

  // Whatever else sets it, as for a neighbor, mustn't be able to set it back.
  kind = try @kind
  later = @scene.writes.to(kind, spot).filter(write => write.is_later())
  is_one_way = later.size == 1 or [Condition.always, values.never_holds].any(truth => {
    later.all(write => write.item.truth == truth)
  })

  if is_one_way and not @scene.writes.may_be_set_unseen(kind, spot) { (flag, wanted) } else { none }
}

fn Follower.answer_by_flag(self, comparison: Comparison, state: State) -> Bool? {
  if state.flags.is_empty() { return none }
  (flag, wanted) = try @flag_read(comparison)
  raised = try state.flags.get(flag)
  is_stale =
    notes.reading(comparison.left, @scene.known()) is some((_, _, since)) and since < raised.at
  if is_stale { none } else { raised.holds == wanted }
}

// If nothing is known yet of an item's flag that a condition reads, it's taken each way in turn.
fn Follower.with_flags_of(self, condition: Condition, take states: List<State>) -> List<State> {
  for comparison in condition.comparisons() {
    (:in_item(spot), _) = @flag_read(comparison) else continue
    states = states.flat_map(state => {
      if state.flags.has(:in_item(spot)) { return [copy state] }
      [true, false].map(holds => {
        var each = copy state
        each.flags[:in_item(spot)] = Raised { holds, at: 0 }
        each
      })
    })
  }

  states
}

// The flags that the item takes into the next pass.
fn State.lasting_flags(self) -> Map<Flag, Raised> {
  Map.of_pairs(@flags.filter_map((flag, raised) => {
    if flag is :in_item(_) and raised.at > 0 {
      some((copy flag, Raised { ..raised, at: 1 }))
    } else {
      none
    }
  }))
}

// Whether the method that's called is the one for the item's own class.
fn Follower.answer_by_kind(self, comparison: Comparison) -> Bool? {
  known = @scene.known()
  :worked_out("kinds", kinds) = known.way(comparison.right) else return none
  kind = try @kind
  if @part_at(comparison.left) == :item {
    kinds.any(path => known.way(path) == :object(kind))
  } else {
    none
  }
}
