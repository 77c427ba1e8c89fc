// The longest that an item can stay in a collection.
part stays_ages

import ./balance { Amount }
import ./events { Event }
import ./fates { Doubt, Drop, Follower, Gauge, Limit, Scene }
import ./heap { Line }
import ./keepers
import ./notes { Item, Spot }
import ./paces
import ./paths { Path, Paths }
import ./schedules { Period }
import ./season { Season, whole_frames }
import ./terms { Threshold }
import ./values { Comparison, Id, Ref }
import ./writes { Write }

pub data Stay {
  frames: Amount,
  line: Line?,          // the one that removes, or none if it's the restart that does
  skips: Bool = false,  // The loop that drops may skip an item.
  kept: Amount = 0,     // This many may be left behind by a reset.
  fuller: Fuller? = none,
}

// Between these moments of a pass, it may hold another pass's items.
pub data Fuller { from: Int, to: Int }

// Returns the shortest, or none if an item may stay all season. `outers` are the collections that
// it's inside.
pub fn find(scene: Scene, season: Season, outers: [Outer] = []) -> Stay? {
  var found = outers.filter_map(outer => by_belonging(scene, outer, season))
  if found.is_empty() and not has_clue(scene, season) { return none }
  carries = try carries_in(scene)

  // What's done to each by way of its name has to reach them all.
  subject = scene.subject
  is_one = subject.depth() == 0 and subject.homes.size == 1
  if is_one or not keepers.has_any(scene) {
    found += of_own(scene, season, carries, by_age: true).filter(stay => is_one or stay.kept == 0)
  }

  shortest(found.filter(stay => stay.frames < season.frames()))
}

// Whether any comparison may be a schedule's or a limit on age. It's slow to follow an item through
// a long pass, so this is asked first.
fn has_clue(scene: Scene, season: Season) -> Bool {
  kinds: List<Id?> = [none] + scene.held.keys().map(id => some(id))
  for loop_at in 0..scene.passes.size {
    search = Search { scene, season, loop_at, pace: 1.0, carries: Set() }
    for each in search.comparisons() {
      if not schedules.find(scene.writes, loop_at, each).is_empty() { return true }
      if kinds.any(kind => not search.candidates_in(each, kind).is_empty()) { return true }
    }
  }

  false
}

// The moments of the puts that carry an item across. Returns none if one may be added twice.
fn carries_in(scene: Scene) -> Set<Int>? {
  var carries = Set<Int>()
  for loop_at in 0..scene.passes.size {
    var follower = Follower(scene, :nothing)
    follower.follow(loop_at) catch Doubt(_) { return none }
    carries.add_all(follower.carries)
  }

  carries
}

fn of_own(scene: Scene, season: Season, carries: Set<Int>, by_age: Bool) -> List<Stay> {
  var found = List<Stay>()
  for loop_at in 0..scene.passes.size {
    pace = frames_in_pass(scene, season, loop_at) else continue
    search = Search { scene, season, loop_at, pace, carries }
    found += search.on_schedule()
    if by_age and search.by_age() is some(stay) { found.push(stay) }
  }

  found
}

// A collection that another is inside. `stay` is none if it's bounded.
pub data Outer { scene: read Scene, stay: Stay? }

// What belongs to an item leaves with it, unless something else can keep it or put that item back.
fn by_belonging(scene: Scene, outer: Outer, season: Season) -> Stay? {
  if outer.stay is none and not has_clue(outer.scene, season) { return none }
  carries = try carries_in(outer.scene)
  stay = copy outer.stay else try shortest(of_own(outer.scene, season, carries, by_age: false))
  takes_old = outer.scene.own.any(id => outer.scene.writes.of_items(id).any(write => {
    write.loop_at is not none
      and not carries.has(write.note.at)
      and write.item.refs.any(ref => ref.is_old)
  }))

  if takes_old or stay.kept > 0 { return none }
  if keepers.has_any(scene, outer.scene) { none } else { stay }
}

// On a tie the first line counts, and any line comes before the restart.
pub fn shortest(all: [Stay]) -> Stay? {
  copy all.min_by(stay => match stay.line {
    some(line) => (stay.frames, line.file, line.number)
    none => (stay.frames, Int.max_value(), 0)
  })
}

// Returns none unless the loop is sure to keep going round for as long as items are added.
fn frames_in_pass(scene: Scene, season: Season, loop_at: Int) -> F64? {
  loops = scene.writes.loops
  others = scene.passes[..loop_at] + scene.passes[loop_at + 1..]
  do_others_add = others.any(pass => events.has(pass, event => {
    event is :change(:add, targets, _, _) and scene.subject.is_among(targets)
  }))

  match loops[loop_at].pace {
    :main if do_others_add and loops.count(each => each.pace == :main) > 1 => none
    :main | :frames => 1.0
    :background(beat) => {
      if do_others_add and beat.may_stop and beat.stated is none { return none }
      is_lead = paces.is_lead(beat, loops, season)
      wait = if do_others_add {
        paces.removing_wait(beat, loops[loop_at].pass, is_lead)
      } else {
        paces.adding_wait(beat, is_lead, season)
      }

      frames = season.frames_in(wait else return 1.0)
      if not frames.is_finite() { none } else if is_lead { max(frames, 1.0) } else { frames }
    }
    :callback(_) => none
  }
}

// A search for what one of the loops is sure to drop. `pace` is the frames in one of its passes.
type Search { scene: read Scene, season: Season, loop_at: Int, pace: F64, carries: read Set<Int> }

fn Search.frames(self, span: Period) -> Amount {
  match span {
    :passes(count) => whole_frames(F64(count) * @pace)
    :seconds(seconds) => {
      whole_frames(F64(whole_frames(@season.frames_in(seconds))) + @pace)
    }
  }
}

fn Search.comparisons(self) -> List<Comparison> { @scene.comparisons(@loop_at) }

fn Search.on_schedule(self) -> List<Stay> {
  @comparisons()
    .flat_map(each => schedules.find(@scene.writes, @loop_at, each))
    .filter_map(schedule => {
      var follower = Follower(@scene, :due(schedule.due))
      follower.follow(@loop_at) catch Doubt(_) { return none }
      line = (try follower.last_drop()).line
      Stay { frames: @frames(schedule.period), line, skips: follower.skips, kept: follower.kept }
    })
}
