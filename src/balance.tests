const season = Runs { total: 1000, visits: 10 }

fn gain(steps: [Step]) -> Int { growth(steps, season).items }

fn sometimes(steps: [Step]) -> Step { :branch(:unknown, steps, []) }

fn for_visitor(steps: [Step]) -> Step { :branch(:visitor, steps, []) }

test "additions are weighed against removals and resets" {
  expect gain([:add]) == 1000
  expect gain([:add, :add, :remove]) == 1000
  expect gain([:add, :remove]) == 0
  expect gain([:add, :add, :reset]) == 0
}

test "a removal that happens only sometimes cancels only what's added along with it" {
  expect gain([:add, sometimes([:remove, :remove])]) == 1000
  expect gain([:add, for_visitor([:reset])]) == 1000
  expect gain([:add, :repeat(:at_most(5), [:remove])]) == 1000
  expect gain([sometimes([:add, :remove])]) == 0
  expect gain([for_visitor([:reset, :add])]) == 0
}

test "what both arms take out happens every time" {
  expect gain([:add, :branch(:unknown, [:remove], [:remove, :remove])]) == 0
  expect gain([:add, :branch(:visitor, [:reset], [:remove])]) == 0
  expect gain([:add, :add, :branch(:visitor, [:remove, :remove], [:remove])]) == 1000
}

test "rates scale the additions" {
  expect gain([for_visitor([:add])]) == 10
  expect gain([for_visitor([for_visitor([:add])])]) == 10
  expect gain([:branch(:visitor, [], [:add])]) == 990
  expect gain([:repeat(:exactly(5), [for_visitor([:add])])]) == 50
  expect gain([:repeat(:per_visitor, [:add])]) == 10
  expect gain([:branch(:share(Share { part: 1, whole: 4 }), [:add], [])]) == 250
}

test "a timer or the clock is a limit, and not a share" {
  expect gain([for_visitor([:branch(:limited(50), [:add], [])])]) == 10
  expect gain([for_visitor([:branch(:limited(4), [:add], [])])]) == 4
  expect gain([:repeat(:exactly(3), [:branch(:limited(4), [:add], [])])]) == 4
  expect gain([:repeat(:exactly(3), [:branch(:limited_for_each(4), [:add], [])])]) == 12
  expect gain([:add, :branch(:limited(1000), [:remove], [])]) == 1000
}

test "under another rate, a visitor condition takes no runs away from its `else`" {
  nobody = Step.branch(:visitor, [], [:add])
  expect gain([:branch(:limited(4), [nobody], [])]) == 4
  expect gain([:branch(:limited(50), [nobody], [])]) == 50
  expect gain([for_visitor([nobody])]) == 10
  expect gain([:branch(:visitor, [], [nobody])]) == 990
}

test "a run that might go to either arm counts once, for the worse of them" {
  ticks = each(4, 50)
  expect gain([:branch(:limited(ticks), [:branch(:visitor, [:add], [:add])], [])]) == ticks
  expect gain([:branch(:limited(ticks), [:branch(:visitor, [:add], [:add, :add])], [])])
    == 2 * ticks
  expect gain([:branch(:limited(ticks), [:branch(:visitor, [:add, :add], [:add])], [])])
    == ticks + min(ticks, 10)
}

expect gain([:branch(:visitor, [:add], [:branch(:visitor, [:add], [for_visitor([:add])])])]) == 30

test "a removal on every frame keeps up with a burst for each visitor, up to a point" {
  expect gain([for_visitor([:repeat(:exactly(100), [:add])]), :remove]) == 0
  expect gain([for_visitor([:repeat(:exactly(101), [:add])]), :remove]) == 10
}

expect growth([:repeat(:unknown, [:add]), :remove], season)
  == Growth { items: 1000, is_open_ended: true }

expect gain([:repeat(:exactly(Int.max_value()), [:add])]) fails TooMany {}

// Runs one pass on a real count, taking the same choices on every pass.
fn run_pass(steps: [Step], choices: u64, edit turn: Int, edit size: Int) {
  for step in steps {
    turn += 1
    is_chosen = ((choices >> (turn % 64)) & 1) == 1
    match step {
      :add => size += 1
      :remove => size = max(size - 1, 0)
      :reset => size = 0
      :branch(_, yes, no) =>
        run_pass(if is_chosen { yes } else { no }, choices, edit turn, edit size)
      :repeat(count, body) => {
        rounds = if count is :exactly(n) { n } else if is_chosen { 2 } else { 0 }
        for _ in 0..rounds { run_pass(body, choices, edit turn, edit size) }
      }
    }
  }
}

type Sketch = add | remove | reset | either(List<Sketch>, List<Sketch>) | twice(Bool, List<Sketch>)

fn steps_of(sketches: [Sketch]) -> List<Step> {
  sketches.map(sketch => match sketch {
    :add => Step.add
    :remove => Step.remove
    :reset => Step.reset
    :either(yes, no) => Step.branch(:unknown, steps_of(yes), steps_of(no))
    :twice(is_sure, body) =>
      Step.repeat(if is_sure { :exactly(2) } else { :at_most(2) }, steps_of(body))
  })
}

test "no real run grows by more than was projected" (sketches: List<Sketch>, choices: u64) {
  steps = steps_of(sketches)
  var size = 0, sizes = List<Int>()
  for _ in 0..3 {
    var turn = 0
    run_pass(steps, choices, edit turn, edit size)
    sizes.push(size)
  }

  expect sizes[2] - sizes[1] <= growth(steps, Runs { total: 1, visits: 0 }).items
}

type Rate = visitor | third | up_to_a_third | limit(Few) | limit_for_each(Few) | guess
type Few = Int where 0 <= it <= 12
type Frames = Int where 1 <= it <= 16

type RatedSketch =
  | add
  | remove
  | reset
  | under(Rate, List<RatedSketch>, List<RatedSketch>)
  | twice(Bool, List<RatedSketch>)
  | for_each_visitor(List<RatedSketch>)
  | by_its_own_clock(Few, List<RatedSketch>)

// What's around some steps. How many visitors a rate lets through is only an estimate, so a real
// season is held to the projection only if no further rate depends on that.
type Nesting = no_rate | a_rate | an_estimate

fn rated_steps(sketches: [RatedSketch], around: Nesting = :no_rate) -> List<Step> {
  for_visitors: Nesting = if around == :no_rate { :a_rate } else { :an_estimate }
  sketches.map(sketch => match sketch {
    :add => Step.add
    :remove => Step.remove
    :reset => Step.reset
    :under(rate, yes, no) => {
      (chance, inside): (Chance, Nesting) = match rate {
        _ if around == :an_estimate => (:unknown, around)
        :guess => (:unknown, around)
        :visitor => (:visitor, for_visitors)
        :third => (:share(Share { part: 1, whole: 3 }), :a_rate)
        :up_to_a_third => (:at_most(:share(Share { part: 1, whole: 3 })), :an_estimate)
        :limit(times) => (:limited(times), :a_rate)
        :limit_for_each(times) => (:limited_for_each(times), :a_rate)
      }

      Step.branch(chance, rated_steps(yes, inside), rated_steps(no, inside))
    }
    :twice(is_sure, body) =>
      Step.repeat(if is_sure { :exactly(2) } else { :at_most(2) }, rated_steps(body, around))
    :for_each_visitor(body) => Step.repeat(:per_visitor, rated_steps(body, for_visitors))
    :by_its_own_clock(rounds, body) =>
      Step.repeat(:in_season(rounds), rated_steps(body, :an_estimate))
  })
}

const large_already = 1_000_000

// A season that's played out frame by frame. A condition with no rate goes the same way throughout.
data Show {
  choices: u64,
  size: Int = large_already,
  has_visitor: Bool = false,
  reached: Map<List<Int>, Int> = Map(),  // how often each step has been come to, by its position
}

fn Show.holds(self, chance: Chance, earlier: Int, rounds: Int, is_chosen: Bool) -> Bool {
  match chance {
    :unknown => is_chosen
    :visitor => @has_visitor
    :share(share) => earlier % share.whole < share.part
    :limited(times) => earlier < times
    :limited_for_each(times) => earlier < times * rounds
    :at_most(rate) => is_chosen and @holds(rate, earlier, rounds, is_chosen)
  }
}

fn Show.play(edit self, steps: [Step], block: List<Int> = [], rounds: Int = 1) {
  for at, step in steps {
    position = block + [at]
    earlier = @reached.get(position) else 0
    @reached[position] = earlier + 1
    is_chosen = ((@choices >> ((position.sum() + 7 * position.size) % 64)) & 1) == 1
    match step {
      :add => @size += 1
      :remove => @size = max(@size - 1, 0)
      :reset => @size = 0
      :branch(chance, yes, no) => {
        holds = @holds(chance, earlier, rounds, is_chosen)
        @play(if holds { yes } else { no }, position + [if holds { 0 } else { 1 }], rounds)
      }
      :repeat(count, body) => {
        times = match count {
          :exactly(n) => n
          :at_most(n) => if is_chosen { n } else { 0 }
          :per_visitor => if @has_visitor { 1 } else { 0 }
          :in_season(n) => if earlier == 0 { n } else { 0 }
          :unknown => panic("a loop of unknown length has no upper limit")
        }

        // A visitor arrives in just one round of a loop that has its own clock.
        has_visitor = @has_visitor
        for _ in 0..times {
          @play(body, position, rounds * times)
          if count is :in_season(_) { @has_visitor = false }
        }

        @has_visitor = has_visitor
      }
    }
  }
}

test "no real season, with its visitors, shares and limits, grows by more than was projected" (
  sketches: List<RatedSketch>,
  frames: Frames,
  arrivals: [Bool; 16],
  choices: u64,
) {
  steps = rated_steps(sketches)
  var show = Show { choices }
  for has_visitor in arrivals[..frames] {
    show.has_visitor = has_visitor
    show.play(steps)
  }

  passes = Runs { total: frames, visits: arrivals[..frames].count(has_visitor => has_visitor) }
  expect show.size - large_already <= growth(steps, passes).items
}
