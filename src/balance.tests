const season = Runs { total: 1000, visits: 10 }

fn gain(steps: [Step]) -> Int { growth(steps, season).items }

fn sometimes(steps: [Step]) -> Step { :branch(:unknown, steps, []) }

fn for_visitor(steps: [Step]) -> Step { :branch(:visitor, steps, []) }

test "additions are weighed against removals and resets" {
  expect gain([:add]) == 1000
  expect gain([:add, :add, :remove]) == 1000
  expect gain([:add, :remove]) == 0
  expect gain([:add, :add, :reset]) == 0
}

test "a removal that happens only sometimes cancels only what's added along with it" {
  expect gain([:add, sometimes([:remove, :remove])]) == 1000
  expect gain([:add, for_visitor([:reset])]) == 1000
  expect gain([:add, :repeat(:at_most(5), [:remove])]) == 1000
  expect gain([sometimes([:add, :remove])]) == 0
  expect gain([for_visitor([:reset, :add])]) == 0
}

test "what both arms take out happens every time" {
  expect gain([:add, :branch(:unknown, [:remove], [:remove, :remove])]) == 0
  expect gain([:add, :branch(:visitor, [:reset], [:remove])]) == 0
  expect gain([:add, :add, :branch(:visitor, [:remove, :remove], [:remove])]) == 1000
}

test "rates scale the additions" {
  expect gain([for_visitor([:add])]) == 10
  expect gain([for_visitor([for_visitor([:add])])]) == 10
  expect gain([:branch(:visitor, [], [:add])]) == 990
  expect gain([:repeat(:exactly(5), [for_visitor([:add])])]) == 50
  expect gain([:repeat(:per_visitor, [:add])]) == 10
  expect gain([:branch(:share(Share { part: 1, whole: 4 }), [:add], [])]) == 250
}

test "a timer or the clock is a limit, and not a share" {
  expect gain([for_visitor([:branch(:limited(50), [:add], [])])]) == 10
  expect gain([for_visitor([:branch(:limited(4), [:add], [])])]) == 4
  expect gain([:repeat(:exactly(3), [:branch(:limited(4), [:add], [])])]) == 4
  expect gain([:repeat(:exactly(3), [:branch(:limited_for_each(4), [:add], [])])]) == 12
  expect gain([:add, :branch(:limited(1000), [:remove], [])]) == 1000
}

test "a removal on every frame keeps up with a burst for each visitor, up to a point" {
  expect gain([for_visitor([:repeat(:exactly(100), [:add])]), :remove]) == 0
  expect gain([for_visitor([:repeat(:exactly(101), [:add])]), :remove]) == 10
}

expect growth([:repeat(:unknown, [:add]), :remove], season)
  == Growth { items: 1000, is_open_ended: true }

expect gain([:repeat(:exactly(Int.max_value()), [:add])]) fails TooMany {}

// Runs one pass on a real count, taking the same choices on every pass.
fn run_pass(steps: [Step], choices: u64, edit turn: Int, edit size: Int) {
  for step in steps {
    turn += 1
    is_chosen = ((choices >> (turn % 64)) & 1) == 1
    match step {
      :add => size += 1
      :remove => size = max(size - 1, 0)
      :reset => size = 0
      :branch(_, yes, no) =>
        run_pass(if is_chosen { yes } else { no }, choices, edit turn, edit size)
      :repeat(count, body) => {
        rounds = if count is :exactly(n) { n } else if is_chosen { 2 } else { 0 }
        for _ in 0..rounds { run_pass(body, choices, edit turn, edit size) }
      }
    }
  }
}

type Sketch = add | remove | reset | either(List<Sketch>, List<Sketch>) | twice(Bool, List<Sketch>)

fn steps_of(sketches: [Sketch]) -> List<Step> {
  sketches.map(sketch => match sketch {
    :add => Step.add
    :remove => Step.remove
    :reset => Step.reset
    :either(yes, no) => Step.branch(:unknown, steps_of(yes), steps_of(no))
    :twice(is_sure, body) =>
      Step.repeat(if is_sure { :exactly(2) } else { :at_most(2) }, steps_of(body))
  })
}

test "no real run grows by more than was projected" (sketches: List<Sketch>, choices: u64) {
  steps = steps_of(sketches)
  var size = 0, sizes = List<Int>()
  for _ in 0..3 {
    var turn = 0
    run_pass(steps, choices, edit turn, edit size)
    sizes.push(size)
  }

  expect sizes[2] - sizes[1] <= growth(steps, Runs { total: 1, visits: 0 }).items
}
