// The longest that an item can stay in a collection.
part stays_ages

import ./balance { Amount }
import ./events { Event }
import ./fates { Doubt, Drop, Follower, Gauge, Limit, Scene }
import ./heap { Line }
import ./notes { Item, Spot }
import ./paths { Path, Paths }
import ./schedules { Span }
import ./season { Season, whole_frames }
import ./terms { Threshold }
import ./values { Comparison, Id, Ref }
import ./writes { Write }

pub data Stay {
  frames: Amount,
  line: Line,           // the one that removes
  skips: Bool = false,  // The loop that drops may skip an item.
  kept: Amount = 0,     // This many may be left behind by a reset.
  fuller: Fuller? = none,
}

// Between these moments of a pass, it may hold another pass's items.
pub data Fuller { from: Int, to: Int }

// Returns the shortest, or none if an item may stay all season.
pub fn find(scene: Scene, season: Season) -> Stay? {
  if scene.subject.homes.size > 1 or scene.subject.name.contains(heap.items) { return none }
  var found = List<Stay>(), carries = Set<Int>()
  for loop_at in 0..scene.passes.size {
    var follower = Follower(scene, :nothing)
    follower.follow(loop_at) catch Doubt(_) { return none }
    carries.add_all(follower.carries)
  }

  for loop_at in 0..scene.passes.size {
    pace = frames_in_pass(scene, season, loop_at) else continue
    search = Search { scene, season, loop_at, pace, carries }
    found += search.on_schedule()
    if search.by_age() is some(stay) { found.push(stay) }
  }

  shortest(found.filter(stay => stay.frames < season.frames()))
}

pub fn shortest(all: [Stay]) -> Stay? {
  copy all.min_by(stay => (stay.frames, stay.line.file, stay.line.number))
}

// Returns none unless the loop is sure to keep going round for as long as items are added.
fn frames_in_pass(scene: Scene, season: Season, loop_at: Int) -> F64? {
  loops = scene.writes.loops
  others = scene.passes[..loop_at] + scene.passes[loop_at + 1..]
  do_others_add = others.any(pass => events.has(pass, event => {
    event is :change(:add, targets, _, _) and scene.subject.is_among(targets)
  }))

  match loops[loop_at].pace {
    :main if do_others_add and loops.count(each => each.pace == :main) > 1 => none
    :main | :frames => 1.0
    :background(some(sleep)) if sleep >= 1.0 or do_others_add => max(season.frames_in(sleep), 1.0)
    :background(_) if not do_others_add => 1.0
    :background(_) | :callback(_) => none
  }
}

// A search for what one of the loops is sure to drop. `pace` is the frames in one of its passes.
type Search { scene: read Scene, season: Season, loop_at: Int, pace: F64, carries: read Set<Int> }

fn Search.frames(self, span: Span) -> Amount {
  match span {
    :passes(count) => whole_frames(F64(count) * @pace)
    :seconds(seconds) => {
      whole_frames(F64(whole_frames(@season.frames_in(seconds))) + @pace)
    }
  }
}

fn Search.comparisons(self) -> List<Comparison> { @scene.comparisons(@loop_at) }

fn Search.on_schedule(self) -> List<Stay> {
  @comparisons()
    .flat_map(each => schedules.find(@scene.writes, @loop_at, each))
    .filter_map(schedule => {
      var follower = Follower(@scene, :due(schedule.due))
      follower.follow(@loop_at) catch Doubt(_) { return none }
      line = (try follower.last_drop()).line
      Stay { frames: @frames(schedule.period), line, skips: follower.skips, kept: follower.kept }
    })
}
