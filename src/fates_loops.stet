// How a loop comes to the item, and which values then stand for it.
part of fates

// The loop comes to all that were added before the moment `at`.
// `origin` is the sequence whose items the round's paths are in terms of, if there's just one.
data Visit { holding: Holding, round: Path, origin: Origin?, order: Order, at: Int }

data Origin { path: Path, part: Part, has_keys: Bool }

fn Visit.part_copied(self, part: Part) -> Part {
  if part is :item { @holding.part } else if @holding.part is :item { part } else { :other }
}

fn Follower.repeat(
  edit self,
  rounds: Rounds,
  body: [Event],
  round: Path,
  state: State,
) -> List<State> fails Doubt {
  start = State { ..copy state, has_left_loop: false }
  var ends = List<State>()
  match rounds {
    _ if @call_on_each(round, body, start) is some(found) => ends = found
    :while_holds(condition) => ends = @repeat_while(condition, body, start)
    :counted(:exactly(0)) => ends = [start]
    :counted(:exactly(1)) => ends = @once(body, [start])
    :counted(:exactly(count)) if count > 0 => ends = @any_number(body, @once(body, [start]))
    :counted(_) => ends = @any_number(body, [start])
    :each_of(_, through) => for holder in @holders_of(through, state) {
      ends += if holder is some(found) and state.holders.get(found) is some(holding) {
        @sweep(@visit(found, holding, values.path_to(through), round, body, state), body, start)
      } else {
        @any_number(body, [start])
      }
    }
  }

  ends.map(end => State { ..copy end, has_left_loop: state.has_left_loop })
}

// Takes those that are still in the loop through one more round.
fn Follower.once(edit self, body: [Event], states: [State]) -> List<State> fails Doubt {
  var ends = List<State>()
  for state in states {
    if state.has_left_loop {
      ends.push(state)
    } else {
      ends += @block(body, [state]).map(end => State { ..copy end, left: state.left })
    }
  }

  distinct(ends)
}

fn Follower.any_number(edit self, body: [Event], take states: List<State>) -> List<State>
    fails Doubt {
  var done = 0
  while done < states.size {
    more = @once(body, states[done..])
    done = states.size
    states = distinct(states + more)
  }

  states
}

// A loop that goes on for as long as the item is there has to take it out.
fn Follower.repeat_while(
  edit self,
  condition: Condition,
  body: [Event],
  take start: State,
) -> List<State> fails Doubt {
  var seen: List<State> = [start], ends = List<State>(), done = 0
  while done < seen.size {
    state = copy seen[done]
    done += 1
    holds = @decide(condition, state)
    if state.has_left_loop or holds != true { ends.push(state) }
    if not state.has_left_loop and holds != false { seen = distinct(seen + @once(body, [state])) }
  }

  for state in seen.filter(each => each.has_item()) {
    line = @removal_in(body, state) else continue
    var emptied = copy state
    emptied.lose(Drop { pass: @pass, at: notes.find(body, _ => true).last()?.note.at else 0, line })
    ends.push(emptied)
  }

  // Without that, the program would hang.
  if ends.is_empty() { seen } else { ends }
}

// The first line that takes something out of the subject.
fn Follower.removal_in(self, block: [Event], state: State) -> Line? {
  copy block
    .filter_map(event => match event {
      :change(:remove, targets, line, _) if @holders_of(targets, state).has(Holder.subject) =>
        some(line)
      :branch(_, yes, no) => @removal_in(yes, state) else @removal_in(no, state)
      :repeat(_, body, _) => @removal_in(body, state)
      else => none
    })
    .first()
}

fn Follower.visit(
  self,
  holder: Holder,
  holding: Holding,
  member: Path,
  round: Path,
  body: [Event],
  state: State,
) -> Visit {
  known = @scene.known()
  order = known.orders.get(round) else Order.copied
  began = notes.find(body, _ => true).first()?.note.at else 0
  at = if holder is :subject { began } else { min(began, holding.since) }
  var visit = Visit { holding, round, origin: none, order, at }
  if @leeway.allows_putting_back and holder is :subject { visit.holding.member = member }
  :round(_, [path]) = known.way(round) else return visit
  refs = (known.sequences.get(path)?.refs else []).map(ref => Ref { ..ref, path })
  holders = @holders_of(refs, state)
  if holders.has(Holder.subject) {
    visit.origin = Origin { path, part: :item, has_keys: true }
  } else if holders is [some(only)] and state.holders.get(only) is some(held) {
    has_keys =
      refs.all(ref => @scene.writes.program.heap.objects[ref.id].form == :collection(:dict))
    visit.origin = Origin { path, part: held.part, has_keys }
  }

  visit
}

// The loop comes to the item once, with any number of others before and after it.
fn Follower.sweep(edit self, take visit: Visit, body: [Event], start: State) -> List<State>
    fails Doubt {
  order = visit.order
  before = @any_number(body, [copy start])
  @visits.push(visit)
  (uses, step) = (@uses, @step)
  var visited = @once(body, before)
  _ = @visits.pop()
  is_relied_on = @uses > uses
    or @step != step
    or visited.any(state => state.stepped_at != start.stepped_at)
    or not visited.any(state => state.has_item())

  // Taking from what a loop is going through skips the next item, or else fails.
  if order is :live | :positions
      and @removal_in(body, start) is not none
      and is_relied_on
      and @premise is not :nothing {
    if order is not :live or @scene.subject.kind != :list { fail Doubt {} }
    @skips = true
  }

  if notes.find(body, note => @fills_copy(note)).first() is some(filling) {
    for edit state in visited {
      is_copied = filling.note.targets.any(ref => state.holders.has(:copy(ref.id)))
      if not is_copied { state.left_out_at = filling.note.line }
    }
  }

  @any_number(body, visited)
}

fn Follower.fills_copy(self, note: Note) -> Bool {
  note.act is :put(_, _) and note.targets.any(ref => not ref.is_old and @scene.own.has(ref.id))
}

// What a value is to the item, if anything.
fn Follower.part_at(self, path: Path) -> Part? { @visit_at(path)?.1 }

fn Follower.visit_at(self, path: Path) -> (Visit, Part)? {
  known = @scene.known()
  for visit in @visits {
    origin = visit.origin else continue
    if path == visit.round and origin.has_keys and origin.part is :item { return (visit, :key) }
    if known.way(path) == :item(origin.path, visit.round, 0) { return (visit, origin.part) }
  }

  :item(owner, key, _) = known.way(path) else return none
  (visit, :key) = try @visit_at(key) else return none
  refs = (try known.sequences.get(owner)).refs
  if refs.all(ref => @scene.subject.ids.has(ref.id)) and @is_own_member(owner) == true {
    (visit, :item)
  } else {
    none
  }
}

// Whether a removal is sure to be of the item. Taking by position shifts all that come after.
fn Follower.picks_item(self, spot: Spot, holder: Holder) -> Bool {
  match spot {
    :equal_to(path) => @part_at(path) == :item
    :key(path) if holder is :subject and @visit_at(path) is some((visit, :key)) => {
      @scene.subject.kind == :dict
        or visit.order is :backward
        or visit.order is :live and path == visit.round
    }
    else => false
  }
}
