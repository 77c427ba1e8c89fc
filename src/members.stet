// Tells apart the collections that are weighed under one name, as those in `rows[…]` are, and finds
// which additions each removal, reset and size check is sure to reach. The same goes for a change
// that may be meant for either of two collections.
import ./events { Event, Loop }
import ./heap { Place, items }
import ./paths { Path }
import ./sizes { Sizes }
import ./subjects { Subject }
import ./values { Condition, Id, Ref }
import ./walk { Program }

// What a removal, a reset or a size check names: a member, or an object that members are inside.
pub data Mention {
  path: Path,
  depth: Int,               // the number of `[…]` in its name
  is_certain: Bool,         // It can't be another subject's.
  is_beside: Bool = false,  // It's a collection that's in step with the subject.
}

// The mentions that reach a member, and the rounds of the loops that bring them to it.
pub data Reach {
  mentions: Set<Mention> = Set(),
  sweeps: Set<Path> = Set(),    // The loop comes to it once, among others.
  parallel: Set<Path> = Set(),  // The loop goes through the same ones as the loop that adds.
}

pub type Members {
  program: read Program,
  sizes: read Sizes,
  subject: read Subject,
  leaders: [Subject],
  pub readonly loops: List<Loop> = [],  // with only what bears on the subject
  pub readonly added: Set<Path> = Set(),
  mentions: Set<Mention> = Set(),
  rounds: List<Path> = [],       // of the loops around the event that's being looked at
  cut_short: Set<Path> = Set(),  // the loops that may be left early
  // those that may add to the same member in several rounds
  pub readonly uneven: Set<Path> = Set(),
  pending: Set<Id> = Set(),             // the next versions that have been begun
  destinations: Map<Id, Path> = Map(),  // where each of them is put
  keepers: Set<Path> = Set(),           // the members whose next versions have their own items
}

pub fn find(program: Program, sizes: Sizes, subject: Subject, leaders: [Subject]) -> Members {
  var members = Members { program, sizes, subject, leaders }
  loops = program.loops.map(each => each.narrowed(event => subject.is_touched_by(event)))
  for each in loops { members.find_destinations(each.pass) }
  for each in loops {
    members.survey(each.pass)
    if each.pass_with_exits is some(other) { members.survey(other) }
  }

  members.loops = loops
  members
}

fn Members.find_destinations(edit self, block: [Event]) {
  for event in block {
    match event {
      :make(id) => if @subject.next_versions.has(id) { @pending.add(id) }
      :rebind(places, path, value, _) if @subject.replacement_in(places) != :not_at_all => {
        @note_destination(value, path)
      }
      :refill(targets, value, _) if @subject.involvement(targets) != :not_at_all => {
        @note_destination(value, values.path_to(targets))
      }
      :branch(_, yes, no) => for arm in [yes[..], no[..]] { @find_destinations(arm) }
      :repeat(_, body, _) => @find_destinations(body)
      else => {}
    }
  }
}

fn Members.note_destination(edit self, value: [Ref], path: Path) {
  ids = value.filter(ref => not ref.is_old).map(ref => ref.id)
  for id in ids {
    if @pending.swap_remove(id) { @destinations[id] = path }
  }

  for id in @program.heap.ancestors(ids) {
    if @pending.has(id) and not @destinations.has(id) { @destinations[id] = path }
  }
}

// A copy that takes a member's place is that member.
pub fn Members.path_to(self, refs: [Ref]) -> Path {
  is_copy = refs.all(ref => not ref.is_old and @destinations.has(ref.id))
  if is_copy and refs is [first, ..] { @destinations[first.id] } else { values.path_to(refs) }
}

fn Members.survey(edit self, block: [Event]) {
  for event in block {
    match event {
      :change(:add | :overwrite, targets, _, _) => if @subject.involvement(targets) != :not_at_all {
        path = @path_to(targets)
        @added.add(path)
        own = @rounds_in(path)
        @uneven.extend(@rounds.filter(round => not own.has(round)))
      }
      :change(_, targets, _, _) | :refill(targets, _, _) => @note(targets)
      :rebind(places, path, _, _) => if @slot_mention(places, path) is some(mention) {
        @mentions.add(mention)
      }
      :branch(condition, yes, no) => {
        @note_checks(condition)
        for arm in [yes[..], no[..]] { @survey(arm) }
      }
      :repeat(rounds, body, round) => {
        if rounds is :while_holds(condition) { @note_checks(condition) }
        if rounds is :each_of(refs, _) and not @subject.is_inside(refs) {
          @note(refs)
          if @destination_of(refs, body) is some(path) and path == @path_to(refs) {
            @keepers.add(path)
          }
        }

        if events.can_leave(body) { @cut_short.add(round) }
        @rounds.push(round)
        @survey(body)
        _ = @rounds.pop()
      }
      else => {}
    }
  }
}

fn Members.note(edit self, refs: [Ref]) {
  if @mention(refs) is some(mention) { @mentions.add(mention) }
}

fn Members.note_checks(edit self, condition: Condition) {
  for refs in condition.checks() { @note(refs) }
}

// Where the items go, if a loop copies a member into a next version.
fn Members.destination_of(self, sources: [Ref], body: [Event]) -> Path? {
  [:change(:add | :overwrite, [made], _, _)] = body else return none
  if made.is_old or not @subject.is_among(sources) { none } else { copy @destinations.get(made.id) }
}

// Whether a loop adds one member's items to all that another has, as `a[0] = a[0] + a[1]` does.
pub fn Members.pours(self, sources: [Ref], body: [Event]) -> Bool {
  @destination_of(sources, body) is some(path) and path != @path_to(sources) and @keepers.has(path)
}

// Returns none if these have nothing to do with the subject.
pub fn Members.mention(self, refs: [Ref]) -> Mention? {
  depth = @subject.depth()
  own = @subject.involvement(refs)
  if own != :not_at_all {
    return Mention { path: @path_to(refs), depth, is_certain: own == :certainly }
  }

  path = values.path_to(refs)
  if @subject.is_inside(refs) {
    return Mention { path, depth: @subject.owners[refs[0].id], is_certain: true }
  }

  leader = try @leaders.first_where(each => each.involvement(refs) != :not_at_all)
  Mention { path, depth, is_certain: leader.involvement(refs) == :certainly, is_beside: true }
}

// The same for an assignment.
pub fn Members.slot_mention(self, places: [Place], path: Path) -> Mention? {
  own = places.filter(place => @subject.homes.has(place) or @subject.outer_places.has(place))
  [first, ..] = own else return none
  depth = @subject.owners[first.owner] + (if first.field == items { 1 } else { 0 })
  Mention { path, depth, is_certain: own.size == places.size }
}

// Whether there's no need to tell them apart, since every mention reaches all that's added.
pub fn Members.are_as_one(self) -> Bool {
  plain = Reach { mentions: @mentions }
  @added.all(path => @reach(path) == plain and not @is_added_to_in_turn(path))
}

fn Members.is_added_to_in_turn(self, path: Path) -> Bool {
  @added.size > 1 and not @rounds_in(path).is_empty()
}

pub fn Members.reach(self, added: Path) -> Reach {
  var reach = Reach {}
  for mention in @mentions {
    keys = @keys_to_reach(mention, added) else continue
    reach.mentions.add(mention)
    for round, key in keys {
      if @have_same_origins(round, @round_in(key) else key) {
        reach.parallel.add(round)
      } else {
        reach.sweeps.add(round)
      }
    }
  }

  reach
}

// The key that each of a mention's loops has when it comes to the member.
type Keys = Map<Path, Path>

// Returns none if the source doesn't show that it reaches the member.
fn Members.keys_to_reach(self, mention: Mention, added: Path) -> Keys? {
  named = if mention.is_beside {
    @program.paths.owner(mention.path) else paths.unknown
  } else {
    mention.path
  }

  var inner: Path? = added
  while inner is some(path) {
    var keys = Keys()
    if @matches(named, path, not @added.has(named), edit keys) { return keys }

    inner = @program.paths.owner(path)
  }

  @keys_to_every_one(mention)
}

// With `may_carry`, it's enough to be what the next pass adds to, as after `a, b = b, a`.
fn Members.matches(self, named: Path, added: Path, may_carry: Bool, edit keys: Keys) -> Bool {
  if named == added { return named != paths.unknown }
  if may_carry and @program.paths.carried.get(named) == added { return true }
  match (@program.paths.way(named), @program.paths.way(added)) {
    (:round(_, _), :round(_, _)) => {
      @have_same_origins(named, added)
        and not @cut_short.has(named)
        and keys.get_or_insert(named, added) == added
    }
    (:field(owner, name, since), :field(other, other_name, other_since)) => {
      (name, since) == (other_name, other_since) and @matches(owner, other, may_carry, edit keys)
    }
    (:item(owner, key, since), :item(other, other_key, other_since)) => {
      if not @matches(owner, other, may_carry, edit keys) { return false }
      if key != other_key and @sweep(owner, key) is some(round) {
        return keys.get_or_insert(round, other_key) == other_key
      }

      since == other_since and @matches(key, other_key, may_carry, edit keys)
    }
    else => false
  }
}

// Returns none unless the mention's loops go through all of the subject's containers.
fn Members.keys_to_every_one(self, mention: Mention) -> Keys? {
  is_alone =
    @subject.kind is not none and @subject.ids.keys() is [id] and @program.heap.is_alone(id)
  if is_alone and mention.is_certain { return Keys() }
  var keys = Keys(), path = mention.path
  while @program.paths.owner(path) is some(owner) {
    if @program.paths.way(path) is :item(_, key, _) {
      containers = @program.paths.sequences.get(owner)?.refs else []
      if @sweep(owner, key) is some(round) and @hold_all(containers, mention) {
        keys[round] = paths.unknown
      } else if not @is_literal(containers, key) {
        return none
      }
    }

    path = owner
  }

  if keys.size >= max(mention.depth, if mention.is_certain { 0 } else { 1 }) { keys } else { none }
}

fn Members.hold_all(self, containers: [Ref], mention: Mention) -> Bool {
  if @subject.is_inside(containers) { return true }
  [only] = containers else return false
  mention.depth == 0
    and (@program.heap.objects[only.id].form is :tuple or @program.heap.has_fixed_size(only.id))
}

// Whether it's a key that gives its item a name of its own, as an attribute does.
fn Members.is_literal(self, containers: [Ref], key: Path) -> Bool {
  @program.paths.way(key) is :text(_) | :number(_) and not containers.any(ref => {
    object = @program.heap.objects[ref.id]
    object.form is :collection(_) and object.fields.has(items)
  })
}

// If a loop is sure to give `owner[key]` each of its keys in turn, returns that loop's round.
fn Members.sweep(self, owner: Path, key: Path) -> Path? {
  round = try @round_in(key)
  if @cut_short.has(round) { return none }
  refs = (try @program.paths.sequences.get(owner)).refs
  is_whole = @origins(round).all(origin => {
    is_made_from = not refs.is_empty() and refs.all(ref => {
      @program.paths.made_in.get(ref.id) is some(made) and @origins(made).has(origin)
    })

    is_made_from
      or key == round and origin == owner
      or @is_as_long(origin, owner) and (key == round or @is_constant(origin))
  })

  if is_whole { round } else { none }
}

fn Members.is_constant(self, sequence: Path) -> Bool {
  @program.paths.sequences.get(sequence)?.refs.all(ref => @program.heap.is_steady(ref.id)) == true
}

fn Members.is_as_long(self, sequence: Path, other: Path) -> Bool {
  @length(sequence) is some(length) and @length(other) is some(least) and length >= least
}

fn Members.length(self, path: Path) -> Int? {
  sequence = try @program.paths.sequences.get(path)
  if @sizes.count_of(sequence.refs) is :exactly(n) { n } else { sequence.length }
}

// The round that a key is, or that picked it from a sequence of keys.
fn Members.round_in(self, key: Path) -> Path? {
  position = if @program.paths.way(key) is :item(_, inner, _) { inner } else { key }
  if @program.paths.way(position) is :round(_, _) { position } else { none }
}

fn Members.origins(self, round: Path) -> List<Path> {
  if @program.paths.way(round) is :round(_, over) { over } else { [] }
}

fn Members.have_same_origins(self, round: Path, other: Path) -> Bool {
  @origins(round) == @origins(other)
}

// The loops that bring a path to a different member in each round.
pub fn Members.rounds_in(self, path: Path) -> List<Path> {
  outer = @rounds_in(@program.paths.owner(path) else return [])
  :item(owner, key, _) = @program.paths.way(path) else return outer
  round = if @program.paths.way(key) is :round(_, _) {
    key
  } else {
    @sweep(owner, key) else return outer
  }

  outer + [round]
}

// Only different constants are sure to pick out different members.
pub fn Members.may_be_same(self, path: Path, other: Path) -> Bool {
  known = @program.paths
  if path == other { return true }
  match (known.way(path), known.way(other)) {
    (:field(a, _, _), :field(b, _, _)) => @may_be_same(a, b)
    (:item(a, a_key, a_since), :item(b, b_key, b_since)) => {
      differ = match (known.way(a_key), known.way(b_key)) {
        (:text(x), :text(y)) => x != y
        (:number(x), :number(y)) => x != y and (F64.from_bits(x) < 0.0) == (F64.from_bits(y) < 0.0)
        else => false
      }

      @may_be_same(a, b) and not (differ and a == b and a_since == b_since)
    }
    else => true
  }
}
