// How high a collection gets, if each of its items has a longest stay.
part ceilings_rates

import ./balance { Amount, Count, TooMany, plus, times }
import ./events { Event, Loop, Rounds }
import ./fates { Scene }
import ./heap { Line }
import ./ledger { Renewal }
import ./notes
import ./paces
import ./paths { Path, Paths }
import ./restarts
import ./schedules { Cycle }
import ./season { Season, whole_frames }
import ./sizes { Sizes }
import ./stays { Fuller, Outer, Stay }
import ./subjects { Subject }
import ./values { Comparison, Condition, Id, Key, Ref }
import ./walk { Program }
import ./writes

pub data Level {
  ceiling: Amount,
  is_open_ended: Bool,  // A loop of unknown length adds to it, or the loop that drops skips items.
  removed_at: Line?,    // none if it levels off by the restart
  peak: Amount = 0,     // the most that it holds partway through a pass
}

// When a collection may be at its peak, and the most that it holds at any other time.
data Peak { fuller: Fuller, otherwise: Amount }

// Returns the level of each of the ranked collections that has one. `program` is from a close walk.
// A restart is no stay for those that `may_be_loaded`.
pub fn find(
  program: Program,
  season: Season,
  ranked: [Subject],
  bounded: [Subject],
  may_be_loaded: [Bool],
) -> List<Level?> {
  // What's made before a loop is first started outlasts each way out of it.
  outlasting = writes.find(program, counts_exits: true)
  local = writes.find(program, counts_exits: false)
  holding = bounded.filter(outer => ranked.any(inner => inner.belongs_to(outer)))
  scenes = (ranked + holding).map(each => {
    is_local = not each.owners.any((id, _) => program.heap.objects[id].is_from_setup)
    Scene(if is_local { local } else { outlasting }, each)
  })

  // Those that are inside others come after them.
  var found: List<Stay?> = scenes.map(_ => none)
  for at in List.filled_by(ranked.size, at => at).sorted_by(at => ranked[at].depth()) {
    outers = List.filled_by(scenes.size, other => other).filter(other => {
      ranked[at].belongs_to(scenes[other].subject)
        and (other >= ranked.size or found[other] is not none)
    })

    found[at] = stays.find(scenes[at], season, outers.map(other => Outer {
      scene: scenes[other],
      stay: found[other],
    }))
  }

  for at, is_loaded in may_be_loaded {
    if not is_loaded {
      found[at] = restarts.shorter_stay(found[at], scenes[at], season)
    }
  }

  var measured = sizes.measure(program)
  var levels: List<Level?> = ranked.map(_ => none)
  var peaks = Map<Id, Peak>()

  // A loop over one of them may add to another, which has to wait for that one's ceiling.
  loop {
    waiting = List.filled_by(ranked.size, at => at).filter(at => levels[at] is none)
    growing = Set.of(waiting.flat_map(at => ranked[at].ids.keys()))
    swelling = swelling(program, season, measured, growing)
    for at in waiting {
      stay = found[at] else continue
      var tally = Tally {
        scene: scenes[at],
        season,
        sizes: measured,
        swelling,
        peaks,
        frames: stay.frames,
      }

      levels[at] = some(tally.level(stay)) catch _ { none }
    }

    if waiting.all(at => levels[at] is none) { return levels }
    for at in waiting {
      level = levels[at] else continue
      measured.set_ceiling(ranked[at].ids, level.peak, level.is_open_ended)
      if found[at]?.fuller is some(fuller) {
        for id in ranked[at].ids { peaks[id] = Peak { fuller, otherwise: level.ceiling } }
      }
    }

    measured.measure_again(program.loops)
  }
}

// It's added to by a loop that may get longer and longer.
data Endless {}

// The collections that may get longer and longer: those that grow, and what's filled from them.
fn swelling(program: Program, season: Season, sizes: Sizes, take growing: Set<Id>) -> Set<Id> {
  var found = growing, size = -1
  found.add_all(restarts.unweighed_that_swell(program, season))
  while size != found.size {
    size = found.size
    for each in program.loops {
      note_swelling(each.pass, false, program, season, sizes, edit found)
    }

    for id, object in program.heap.objects {
      if object.form is :outside(_, _) and object.sources.has_any(found) { found.add(id) }
    }
  }

  found
}

fn note_swelling(
  block: [Event],
  is_endless: Bool,
  program: Program,
  season: Season,
  sizes: Sizes,
  edit found: Set<Id>,
) {
  for event in block {
    match event {
      :change(:add, targets, _, _) if is_endless => for target in targets {
        object = program.heap.objects[target.id]
        is_cut = object.is_excerpt and sizes.when_made(target.id) is not :unknown
        if not object.is_capped and not is_cut and not sizes.has_ceiling(target.id) {
          found.add(target.id)
        }
      }
      :refill(targets, source, _) if source.any(ref => found.has(ref.id)) => {
        found.extend(targets.map(target => target.id).filter(id => not sizes.has_ceiling(id)))
      }
      :branch(_, yes, no) => for arm in [yes[..], no[..]] {
        note_swelling(arm, is_endless, program, season, sizes, edit found)
      }
      :repeat(rounds, body, round) => {
        lengthens = sizes.count(rounds) is :unknown
          and may_lengthen(rounds, round, program.paths, season, found)
        note_swelling(body, is_endless or lengthens, program, season, sizes, edit found)
      }
      else => {}
    }
  }
}

fn may_lengthen(
  rounds: Rounds,
  round: Path,
  known: Paths,
  season: Season,
  swelling: Set<Id>,
) -> Bool {
  if restarts.top_up_limits(rounds, season) is some(limits) {
    return may_rise(limits, known, season, swelling)
  }

  refs = match rounds {
    :each_of(sources, through) => sources + through
    :while_holds(condition) => condition.plain().checks().flat_map(each => each)
    :counted(_) => []
  }

  may_rise(copy known.lengths.get(round) else [], known, season, swelling)
    or refs.any(ref => swelling.has(ref.id))
}

fn may_rise(take pending: List<Path>, known: Paths, season: Season, swelling: Set<Id>) -> Bool {
  var seen = Set<Path>()
  while pending.pop() is some(path) {
    if not seen.add(path) { continue }
    if restarts.rises_all_season(path, known, season) { return true }
    if known.sized.get(path)?.any(ref => swelling.has(ref.id)) == true { return true }
    if known.way(path) is :worked_out(_, parts) | :either(parts) { pending.extend(parts) }
  }

  false
}

// Counts the most that can be added to a collection in some number of frames.
type Tally {
  scene: read Scene,
  season: Season,
  sizes: read Sizes,
  swelling: read Set<Id>,
  peaks: read Map<Id, Peak>,
  frames: Amount,
  is_open_ended: Bool = false,
  fixed_keys: Set<Path> = Set(),  // the constant ones, each of which counts once
}

// `most` is in all of those frames, and `at_once` is in any one.
data Added { most: Amount = 0, at_once: Amount = 0 }

fn Tally.level(edit self, stay: Stay) -> Level {
  start = max(@starting_size(), stay.kept)
  ceiling = plus(start, @added())
  @frames += 1
  peak = if stay.fuller is none { ceiling } else { plus(start, @added()) }
  Level { ceiling, is_open_ended: @is_open_ended or stay.skips, removed_at: stay.line, peak }
}

// The most that it starts with, at first or when it's replaced.
fn Tally.starting_size(edit self) -> Amount {
  subject = @scene.subject
  program = @scene.writes.program
  if subject.depth() > 0 { return @in_setup(program.setup) }

  var total: Amount = 0
  for id in subject.from_setup { total = plus(total, @known_size(@sizes.when_made(id))) }
  for ref in @replacements() {
    is_another = ref.is_old and not subject.ids.has(ref.id)
    count = if is_another { @sizes.count_of([ref]) } else { @sizes.when_made(ref.id) }
    if count is :unknown and restarts.may_swell(ref.id, @scene, @swelling, @season) {
      fail Endless {}
    }

    total = max(total, @known_size(count))
  }

  total
}

// One object may stand for many that share a name, so each addition is counted where it's made.
fn Tally.in_setup(edit self, block: [Event]) -> Amount fails TooMany {
  var total: Amount = 0
  for event in block {
    total = plus(total, match event {
      :change(:add | :overwrite, targets, _, _) if @are_added_to(targets) => 1
      :branch(_, yes, no) => max(@in_setup(yes), @in_setup(no))
      :repeat(rounds, body, _) if @sizes.count(rounds) != :exactly(0) => {
        each = @in_setup(body)
        if @sizes.count(rounds) is :exactly(count) | :at_most(count) {
          times(count, each)
        } else {
          @is_open_ended = @is_open_ended or each > 0
          each
        }
      }
      else => 0
    })
  }

  total
}

// The collections that take its place or refill it, and carry none of its items.
fn Tally.replacements(self) -> List<Ref> {
  var refs = @scene.subject.ids.keys().map(id => Ref { id, is_old: false })
  for pass in @scene.passes {
    for each in notes.find(pass, note => note.targets.any(ref => @scene.subject.ids.has(ref.id))) {
      if each.note.act is :refill(item) { refs += item.refs }
    }
  }

  refs.filter(ref => not @is_counted(Ref { id: ref.id, is_old: false }))
}

fn Tally.known_size(edit self, count: Count) -> Amount {
  if count is :exactly(size) | :at_most(size) { return size }
  @is_open_ended = true
  0
}

// Whether what's added here counts as added to the collection.
fn Tally.is_counted(self, ref: Ref) -> Bool {
  subject = @scene.subject
  subject.next_versions.has(ref.id)
    or subject.stashes.has(ref.id)
    or subject.ids.has(ref.id)
      and (ref.is_old or subject.from_setup.has(ref.id) or subject.depth() > 0)
}

// Until its name moves on, a collection and its twin are one list.
fn Tally.are_added_to(self, targets: [Ref]) -> Bool {
  heap = @scene.writes.program.heap
  targets.any(
    ref => @is_counted(ref) or @scene.subject.ids.any(id => {
      id != ref.id
        and heap.original_of(id) == heap.original_of(ref.id)
        and @is_counted(Ref { ..ref, id })
    })
  )
}

fn Tally.added(edit self) -> Amount {
  var total: Amount = 0
  for loop_at, pass in copy @scene.passes {
    total = plus(total, @in_block(pass, @start_of(loop_at)).most)
  }

  plus(total, @fixed_keys.size)
}

fn Tally.in_block(edit self, block: [Event], take place: Within) -> Added fails Endless | TooMany {
  place.renewals += ledger.renewals_in(block)
  var total = Added {}, key: Path? = none
  for event in block {
    if event is :note(note) and note.act is :put(spot, _) {
      key = if spot is :key(path) { path } else { none }
    }

    added = match event {
      :change(:add, targets, _, dated) if @are_added_to(targets) => @addition(place, dated)
      :change(:overwrite, targets, _, _) if @are_added_to(targets) => @overwrite(place, key)
      :branch(condition, yes, no) => @in_branch(condition, yes, no, place)
      :repeat(rounds, body, round) => @in_loop(rounds, body, round, place)
      else => continue
    }

    total = Added {
      most: plus(total.most, added.most),
      at_once: plus(total.at_once, added.at_once),
    }
  }

  total
}

fn Tally.addition(self, place: Within, key: Key) -> Added {
  var most = times(@passes_in(place), place.rounds)
  if key.period is some(period) {
    // The stay may begin just before the clock moves on.
    ticks = plus(whole_frames(F64(@frames - 1) / @season.frames_in(period)), 1)
    most = min(most, times(ticks, if key.spelling is none { place.rounds } else { 1 }))
  }

  Added { most, at_once: place.rounds }
}

// A fixed key is new again after it's been dropped.
fn Tally.overwrite(edit self, place: Within, key: Path?) -> Added {
  if key is some(path) and @scene.known().way(path) is :text(_) | :number(_) {
    @fixed_keys.add(path)
    return Added {}
  }

  @addition(place, Key {})
}

// The arm that adds more at once is taken as often as it can be, and the other for the rest.
fn Tally.in_branch(
  edit self,
  condition: Condition,
  yes: [Event],
  no: [Event],
  place: Within,
) -> Added fails Endless | TooMany {
  var if_yes = place.where_it(condition, true), if_no = place.where_it(condition, false)
  first = @in_block(yes, if_yes)
  second = @in_block(no, if_no)
  both = plus(first.most, second.most)
  (more, less) = (max(first.at_once, second.at_once), min(first.at_once, second.at_once))
  if less == 0 { return Added { most: both, at_once: more } }

  if_yes.renewals += ledger.renewals_in(yes)
  if_no.renewals += ledger.renewals_in(no)
  busy = @passes_in(if first.at_once == more { if_yes } else { if_no })
  most = plus(times(@passes_in(place), less), times(busy, more - less))
  Added { most: min(both, most), at_once: more }
}

fn Tally.in_loop(edit self, rounds: Rounds, body: [Event], round: Path, place: Within) -> Added
    fails Endless | TooMany {
  adds = events.has(body, event => {
    event is :change(:add | :overwrite, targets, _, _) and @are_added_to(targets)
  })

  // A loop over its own items was seen only to carry each one across.
  is_carrying = rounds is :each_of(sources, _)
    and not sources.is_empty()
    and sources.all(ref => @has_only_own_items(ref))
  if not adds or is_carrying { return Added {} }

  var inner = copy place
  match @sizes.count(rounds) {
    :exactly(count) | :at_most(count) =>
      inner.rounds = times(place.rounds, @off_peak(rounds, body) else count)
    :per_visitor => inner = place.where_it(:visitor, true)
    :in_season(_) | :unknown => {
      if may_lengthen(rounds, round, @scene.known(), @season, @swelling) { fail Endless {} }
      @is_open_ended = true
      inner.rounds = times(place.rounds, @off_peak(rounds, body) else @sizes.average(rounds) else 1)
    }
  }

  @in_block(body, inner)
}

fn Tally.has_only_own_items(self, ref: Ref) -> Bool {
  @is_counted(ref)
    or @scene.subject.ids.has(ref.id)
    or restarts.is_empty_default(ref, @sizes, @season)
}

// The length of a loop over a collection that levels off, if that isn't at its peak there.
fn Tally.off_peak(self, rounds: Rounds, body: [Event]) -> Amount? {
  :each_of(refs, _) = rounds else return none
  peak = try @peaks.get((try refs.first()).id)
  at = (try notes.find(body, _ => true).first()).note.at
  is_same = refs.all(ref => @peaks.get(ref.id) == peak)
  if is_same and not (peak.fuller.from < at < peak.fuller.to) { peak.otherwise } else { none }
}
