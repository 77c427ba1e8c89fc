// Follows one of a collection's items through a pass, by every way that the pass may go, to see
// whether it's sure to be dropped.
part fates_ages
part fates_flags
part fates_loops
part fates_members
part fates_multiplying

import ./balance { Amount }
import ./events { Event, Rounds }
import ./heap { Line, Place, items }
import ./notes { Item, Note, Order, Part, Spot }
import ./paths { Path, Paths }
import ./restarts { Leeway }
import ./schedules { Due }
import ./subjects { Subject }
import ./terms { Threshold }
import ./values { Comparison, Condition, Id, Ref }
import ./walk
import ./writes { Write, Writes }

// The pass may do something with the item that can't be followed, such as add it twice.
pub data Doubt {}

// All that bears on one collection.
pub type Scene {
  pub readonly writes: read Writes,
  pub readonly subject: read Subject,
  pub readonly own: Set<Id>,  // the collection, and the copies that carry its items back to it
  pub readonly held: Set<Id>,  // the objects that it may hold
  pub readonly passes: List<List<Event>> = [],  // of each loop
  pub readonly is_rebound: Bool = false,
  flags: Set<Flag> = Set(),
}

pub fn Scene.new(writes: Writes, subject: Subject) -> Scene {
  own = subject.ids.union(subject.next_versions).union(subject.stashes)
  heap = writes.program.heap
  held = subject.ids.keys().flat_map(
    id => heap.item_fields(id).flat_map(field => heap.get(Place { owner: id, field }).refs)
  )
  var scene = Scene { writes, subject, own, held: Set.of(held.map(ref => ref.id)) }
  var tracked = heap.descendants(own)
  originals = Set.of(subject.ids.keys().map(id => heap.original_of(id)))
  for id, object in heap.objects {
    if originals.has(object.original else id) { tracked.add(id) }
  }

  // What sets a flag bears on it too, and may depend on other flags.
  loop {
    scene.passes = writes.loops.map(
      each => events.narrowed(each.pass, event => scene.bears_on(event, tracked)).0
    )
    comparisons = scene.passes.flat_map(pass => scene.comparisons_in(pass).0)
    flags = Set.of(comparisons.filter_map(each => flag_in(each, scene.known())?.0))
    if scene.flags.has_all(flags) { break }
    scene.flags.add_all(flags)
  }

  scene.is_rebound = scene.passes.any(
    pass => events.has(pass, event => event is :note(note) and scene.rebinds(note))
  )
  scene
}

fn Scene.bears_on(self, event: Event, tracked: Set<Id>) -> Bool {
  match event {
    :note(note) => {
      note.targets.any(target => tracked.has(target.id) or @held.has(target.id))
        or @rebinds(note)
        or @sets_flag(note)
    }
    :change(_, targets, _, _) => targets.any(target => tracked.has(target.id))
    :make(id) | :cut_to(id, _) => tracked.has(id)
    else => false
  }
}

pub fn Scene.comparisons(self, loop_at: Int) -> List<Comparison> {
  Set.of(@comparisons_in(@passes[loop_at]).0).into_list()
}

pub fn Scene.known(self) -> read Paths { @writes.program.paths }

// Whether it may give the collection's name another value.
pub fn Scene.rebinds(self, note: Note) -> Bool {
  note.act is :put(spot, _) and note.targets.any(target => @is_home(target.id, spot))
}

fn Scene.is_home(self, owner: Id, spot: Spot) -> Bool {
  @subject.homes.has(Place { owner, field: @field_at(spot) })
}

fn Scene.field_at(self, spot: Spot) -> Text {
  match spot {
    :field(name) => name
    :key(key) if @known().way(key) is :text(text) => walk.key_field(text)
    else => items
  }
}

// What's taken to be so in the pass.
pub type Premise = nothing | due(Due) | aged(Limit, Age)

// Where and when the item is dropped. `pass` counts from 0.
pub data Drop { pass: Int, at: Int, line: Line }

// `former` is what the collection's name held before it was given another value.
type Holder = subject | former | copy(Id)

// A copy may hold a new item that has had its step, in place of the old one. It lacks any that were
// added after the moment `since`.
data Holding {
  part: Part = :item,
  is_stepped: Bool = false,
  since: Int = Int.max_value(),
  member: Path = paths.unknown,  // the one that it was copied from, if it may be put back
}

// One way that the pass may have gone so far.
data State {
  holders: Map<Holder, Holding> = Map.of_pairs([(Holder.subject, Holding {})]),
  installed: Set<Id> = Set(),  // the new collections that have been given the name
  is_replaced: Bool = false,
  left: Set<Int> = Set(),  // how deep the calls are whose rounds or bodies have been cut short
  has_left_loop: Bool = false,
  left_out_at: Line? = none,  // the line that would have copied it across
  stepped_at: Int? = none,    // in the item itself
  flags: Map<Flag, Raised> = Map(),
  drop: Drop? = none,
}

fn State.has_item(self) -> Bool { @holders.has(:subject) }

fn State.lose(edit self, drop: Drop) {
  if @holders.swap_remove(:subject) is not none { @drop = drop }
}

// No real pass that drops its items can go this many ways with one of them.
const max_states = 200

pub type Follower {
  scene: read Scene,
  premise: Premise,
  leeway: Leeway = Leeway {},
  kind: Id?,  // the object that stands for the item, if that's known
  states: List<State> = [State {}],
  pass: Int = 0,
  visits: List<Visit> = [],  // the rounds around this code in which a loop has come to the item
  pub readonly carries: Set<Int> = Set(),  // the moments of the puts that carry it across
  pub readonly step: LifetimeStep? = none,
  pub readonly steps: Set<Int> = Set(),  // the moments of the writes that make it
  // The check is made after the step, on the value before it.
  pub readonly looks_back: Bool = false,
  calls: List<Call> = [],
  uses: Int = 0,                     // how often the premise has told
  pub readonly skips: Bool = false,  // The loop that drops it may skip it.
  pub readonly kept: Amount = 0,     // the most that a cut leaves
}

pub fn Follower.new(scene: Scene, take premise: Premise, kind: Id? = none) -> Follower {
  Follower { scene, premise, kind }
}

// Takes the item through another pass of one of the loops.
pub fn Follower.follow(edit self, loop_at: Int) {
  ends = @block(@scene.passes[loop_at], copy @states)

  if @premise is :aged(limit, age) and age is :young | :last_step {
    if ends.any(state => state.has_item() and not state.is_stepped()) { fail Doubt {} }
    if age is :last_step { @premise = :aged(copy limit, :old) }
  }

  @states = distinct(ends.map(state => {
    if state.has_item() {
      State { flags: state.lasting_flags() }
    } else {
      State { holders: Map(), drop: state.drop }
    }
  }))

  @pass += 1
}

// The latest that it's dropped. Returns none if it may still be there.
pub fn Follower.last_drop(self) -> Drop? {
  if @states.any(state => state.has_item()) { return none }
  copy @states.filter_map(state => state.drop).max_by(drop => (drop.pass, drop.at))
}

fn distinct(take states: List<State>) -> List<State> {
  var found = List<State>()
  for state in take states { found.push_unique(state) }
  if found.size > max_states { fail Doubt {} }
  found
}

fn Follower.block(edit self, block: [Event], take states: List<State>) -> List<State> fails Doubt {
  for event in block {
    if states.is_empty() { break }
    var next = List<State>()
    match event {
      :branch(condition, yes, no) => {
        var if_yes = List<State>(), if_no = List<State>()
        for state in @with_flags_of(condition, states) {
          holds = @decide(condition, state)
          if holds != false { if_yes.push(state) }
          if holds != true { if_no.push(state) }
        }

        next = @block(yes, if_yes) + @block(no, if_no)
      }
      :repeat(rounds, body, round) => for state in states {
        next += @repeat(rounds, body, round, state)
      }
      else => for state in take states { next += @apply(event, state) }
    }

    // What has taken its place may be of any age.
    if @premise is :aged(_, _)
        and next.any(state => state.holders.get(:subject)?.part is some(:key | :other)) {
      fail Doubt {}
    }

    states = if @leeway.joins_ways { merged(next) } else { distinct(next) }
  }

  states
}

fn Follower.decide(edit self, condition: Condition, state: State) -> Bool? {
  terms.decide(condition, part => match part {
    :labeled(label, _) if label.starts_with("#") => {
      not state.left.any(depth => notes.rest_label(depth) == label)
    }
    :in_stock(stocks)
      if stocks.all(
        each => each.count == 1 and not each.is_exact and @has_item_in(each.refs, state)
      ) => true
    :compared(comparison, plain) =>
      @is_empty_check(comparison, plain, state) else @answer(comparison, state)
    else => none
  })
}

fn Follower.answer(edit self, comparison: Comparison, state: State) -> Bool? {
  if (@answer_by_kind(comparison) else @answer_by_flag(comparison, state)) is some(holds) {
    return holds
  }

  holds = match copy @premise {
    :nothing => none
    :due(due) => due.decide(comparison, @scene.known())
    :aged(limit, age) => @answer_by_age(comparison, limit, age, state)
  }

  if holds is not none { @uses += 1 }
  holds
}

// A collection isn't empty while the item is in it.
fn Follower.is_empty_check(self, comparison: Comparison, plain: Condition, state: State) -> Bool? {
  :is_large(refs) | :negated(:is_large(refs)) = plain else return none
  if not @has_item_in(refs, state) { return none }
  known = @scene.known()
  if known.way(comparison.left) is :worked_out(operator, _) and operator != "len" { return none }
  limit = try known.number_at(comparison.right)
  is_about_none = if comparison.operator is ">=" | "<" { limit == 1.0 } else { limit == 0.0 }
  if is_about_none { plain is :is_large(_) } else { none }
}

fn Follower.has_item_in(self, refs: [Ref], state: State) -> Bool {
  @holders_of(refs, state).all(holder => holder is some(found) and state.holders.has(found))
}

// What these may lead to. It's none for any other collection.
fn Follower.holders_of(self, refs: [Ref], state: State) -> List<Holder?> {
  subject = @scene.subject
  is_current = refs.any(ref => {
    subject.ids.has(ref.id)
      and (ref.is_old or @is_from_setup(ref.id) or state.installed.has(ref.id))
  })

  if refs.is_empty() { return [none] }
  var found = List<Holder?>()
  for ref in refs {
    if is_current and subject.ids.has(ref.id) {
      is_own = @is_own_member(ref.path)
      if is_own != true { found.push_unique(none) }
      if is_own == false { continue }
      found.push_unique(Holder.subject)
      if ref.is_old and state.is_replaced { found.push_unique(Holder.former) }
      if @scene.may_be_stale(ref) { found.push_unique(none) }
    } else {
      found.push_unique(if ref.is_old { none } else { Holder.copy(ref.id) })
    }
  }

  found
}

// Once the name is given another collection, any other name still has the old one.
fn Scene.may_be_stale(self, ref: Ref) -> Bool {
  if not @is_rebound or not ref.is_old or not @subject.ids.has(ref.id) { return false }
  (holder, spot, _) = notes.reading(ref.path, @known()) else return true
  if @known().way(holder) is :object(owner) { return not @is_home(owner, spot) }
  not @subject.homes.any(home => home.field == @field_at(spot))
}

fn Follower.apply(edit self, event: Event, take state: State) -> List<State> fails Doubt {
  match event {
    :make(id) => {
      _ = state.holders.swap_remove(:copy(id))
      _ = state.installed.swap_remove(id)
    }
    :leave_loop => state.has_left_loop = true
    :cut_to(id, :exactly(kept) | :at_most(kept)) if @premise is :due(_) => {
      // Those that are kept are counted apart.
      if @scene.own.has(id) { @kept = max(@kept, kept) }
      if @scene.own.has(id) { _ = state.holders.swap_remove(:copy(id)) }
    }
    :change(:remove | :reset, targets, _, _) => {
      // It may be the one that's taken out of a copy.
      var without = copy state
      for holder in @holders_of(targets, state) {
        if holder is some(:copy(id)) { _ = without.holders.swap_remove(:copy(id)) }
      }

      return [state, without]
    }
    :note(note) => return @note(note, state)
    else => {}
  }

  [state]
}

fn Follower.note(edit self, note: Note, take state: State) -> List<State> fails Doubt {
  @set_flag(note, edit state)
  match note.act {
    :leave(depth) => state.left.add(depth)
    :come_back(depth) => _ = state.left.swap_remove(depth)
    :put(spot, item) if @scene.rebinds(note) => {
      is_own = @is_own_home(note.targets, spot)
      return @replace_with(item, note, state, is_sure: is_own == true)
    }
    else => {
      if note.act is :put(spot, item) { @write_in_item(note, spot, item.path, edit state) }
      is_stale =
        note.act is :put(_, _) | :refill(_) and note.targets.any(ref => @scene.may_be_stale(ref))
      if is_stale and not @leeway.allows_stale_names { fail Doubt {} }
      var next = List<State>()
      for holder in @holders_of(note.targets, state) {
        next += if holder is some(found) { @change(found, note, state) } else { [copy state] }
      }

      return next
    }
  }

  [state]
}

fn Follower.change(edit self, holder: Holder, note: Note, take state: State) -> List<State>
    fails Doubt {
  is_gone = match note.act {
    :put(:field(_) | :any_field, _) => false
    :put(spot, item) if @only_overwrites(note.targets, spot, item) => false
    :put(spot, item) => return [@put(holder, spot, item, note.at, state)]
    :refill(item) => return @refill(holder, item, note, state)
    :take(spot) => @picks_item(spot, holder)
    :cut(kept) if kept == 0 or holder is :subject and @premise is :due(_) => {
      if holder is :subject { @kept = max(@kept, kept) }
      true
    }
    else => false
  }

  if is_gone and holder is :subject {
    state.lose(Drop { pass: @pass, at: note.at, line: note.line })
  }

  if is_gone { _ = state.holders.swap_remove(holder) }
  [state]
}

// What's added in the item's round is the item, or takes its place.
fn Follower.put(
  edit self,
  holder: Holder,
  spot: Spot,
  item: Item,
  at: Int,
  take state: State,
) -> State fails Doubt {
  visit = copy @visits.last() else return state
  is_own = holder is not :copy(_) or holder is :copy(id) and @scene.own.has(id)
  part = if item.copied is some(copied) {
    visit.part_copied(copied.part)
  } else {
    @part_at(item.path) else Part.other
  }

  if is_own { @carries.add(at) }
  is_in_place = spot is :key(key) and @part_at(key) == :key and state.holders.has(holder)
  if is_own and not is_in_place {
    if state.holders.has(holder) or holder is not :copy(_) and part != :item { fail Doubt {} }
  }

  is_stepped: Bool? = match copy @premise {
    :aged(limit, _) if is_own => @carry_gauge(spot, item, part, limit, state)
    else => if part is :item or is_in_place { visit.holding.is_stepped } else { none }
  }

  state.holders[holder] = Holding {
    part: if is_stepped is not none { :item } else if part is :key { :key } else { :other },
    is_stepped: is_stepped == true,
    since: visit.at,
    member: visit.holding.member,
  }

  if holder is :subject { state.drop = none }
  state
}

fn Follower.refill(edit self, holder: Holder, item: Item, note: Note, state: State) -> List<State>
    fails Doubt {
  var next = List<State>()
  for source in @holders_of(item.refs, state) {
    var after = copy state
    if holder is :subject {
      @check_source(item)
      after.lose(@drop_by(note, source, state))
    }

    _ = after.holders.swap_remove(holder)
    if source is some(found) and state.holders.get(found) is some(holding) {
      after.holders[holder] = holding
    }

    next.push(after)
  }

  next
}

fn Follower.replace_with(
  edit self,
  item: Item,
  note: Note,
  state: State,
  is_sure: Bool,
) -> List<State> fails Doubt {
  @check_source(item)
  var next = List<State>()
  for source in @holders_of(item.refs, state) {
    holding = source.map(found => copy state.holders.get(found)) else none
    var after = copy state
    if not is_sure and holding is some(held) and not @only_puts_back(note, source, held) {
      fail Doubt {}
    }

    if is_sure and source != :subject {
      if state.holders.get(:subject) is some(former) { after.holders[:former] = former }
      after.lose(@drop_by(note, source, state))
      after.is_replaced = true
      if source is some(:copy(id)) { after.installed.add(id) }
      if holding is some(found) { after.holders[:subject] = found }
    }

    next.push(after)
  }

  next
}

// There's no telling what's in a value from outside, or in another long-lived collection.
fn Follower.check_source(self, item: Item) {
  if @leeway.allows_unknown_sources { return }
  objects = @scene.writes.program.heap.objects
  is_known = item.refs.all(ref => {
    objects[ref.id].form is :collection(_)
      and (@scene.subject.ids.has(ref.id) or not ref.is_old and not objects[ref.id].is_from_setup)
  })

  if item.refs.is_empty() or not is_known { fail Doubt {} }
}

// A filter drops an item on the line that doesn't copy it, as the ranking would say.
fn Follower.drop_by(self, note: Note, source: Holder?, state: State) -> Drop {
  is_filtered = source is some(:copy(id)) and @scene.own.has(id)
  line = if is_filtered { state.left_out_at else note.line } else { note.line }
  Drop { pass: @pass, at: note.at, line }
}
