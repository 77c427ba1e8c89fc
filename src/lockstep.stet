// Which collections are in step: they gain the same number of items under the same conditions, and
// lose them likewise. Then one is large whenever the other is, so a check on either counts for
// both.
import ./events { Change, Event, Rounds }
import ./heap { items }
import ./members { Members }
import ./paths { Path }
import ./sizes { Sizes }
import ./subjects { Involvement, Subject }
import ./values { Condition, Ref, Stock }
import ./walk { Program }

// Returns the collections whose size checks count for this one.
pub fn leaders(program: Program, sizes: Sizes, all: [Subject], subject: Subject) -> List<Subject> {
  // A failure for want of items is ruled out only by a collection that's itself in step. So start
  // with all that might be, and drop those that aren't until none is dropped.
  var group = checked_around(program, sizes, all, subject)
  while group.size > 1 {
    own = history(program, sizes, subject, group)
    kept = group.filter(other => {
      other.ids == subject.ids
        or can_lead(program, other, history(program, sizes, other, group), subject, own)
    })

    if kept.size == group.size { break }
    group = kept
  }

  group.split_off(1)
}

// The subject, and then the collections whose sizes its changes or theirs depend on.
fn checked_around(
  program: Program,
  sizes: Sizes,
  all: [Subject],
  subject: Subject,
) -> List<Subject> {
  var found: List<Subject> = [subject], next = 0
  while next < found.size {
    for refs in history(program, sizes, found[next], []).checks {
      for other in all.filter(each => each.involvement(refs) != :not_at_all) {
        found.push_unique(other)
      }
    }

    next += 1
  }

  found
}

fn can_lead(
  program: Program,
  leader: Subject,
  leads: History,
  follower: Subject,
  follows: History,
) -> Bool {
  // A deque with a maxlen may never reach the size that's checked for.
  if leader.ids.any(id => program.heap.objects[id].is_capped) { return false }

  // Where a name stands for several collections, the two have to be in the same object.
  is_vague = leader.name.contains(items)
    or follower.name.contains(items)
    or leads.changes.any((mark, _) => mark.involvement == :perhaps)
  if is_vague and (leader.owners != follower.owners or leader.owners.size == 1) { return false }

  if leads.has_loose_copy or follows.has_loose_copy { return false }
  leads.changes == follows.changes and leads.doubtful_keys.all((write, count) => {
    write.spelling is not none and follows.doubtful_keys.get(write) == count
  })
}

// A block of code, numbered in the order that it's come to. All that's in one runs equally often.
type Block = Int

// `owner` says which object's collection it is, if a name stands for several.
data Mark { block: Block, change: Change, involvement: Involvement, owner: Path }

// A write of a key that may be there already, and so may add nothing.
data Write { block: Block, spelling: Text? }

// All that a pass does to one collection, with the number of times that it does each.
data History {
  changes: Map<Mark, i128> = Map(),
  doubtful_keys: Map<Write, i128> = Map(),
  has_loose_copy: Bool = false,    // A copy is changed that may or may not take its place.
  checks: Set<List<Ref>> = Set(),  // the sizes that its changes depend on
}

type Tracer {
  program: read Program,
  sizes: read Sizes,
  subject: read Subject,
  group: [Subject],
  members: Members,
  block: Block = 0,
  blocks: Int = 0,
  labeled_arms: Map<(Block, Text), (Block, Block)> = Map(),
  is_replaced: Bool = false,     // Whenever this code runs, the subject is given a new value.
  checks: List<List<Ref>> = [],  // around this code
  history: History = History {},
}

fn history(program: Program, sizes: Sizes, subject: Subject, group: [Subject]) -> History {
  var tracer = Tracer {
    program,
    sizes,
    subject,
    group,
    members: members.find(program, sizes, subject, []),
  }

  for each in program.loops { tracer.trace(each.pass, tracer.new_block()) }
  take tracer.history
}

fn Tracer.new_block(edit self) -> Block {
  @blocks += 1
  @blocks
}

fn Tracer.trace(edit self, body: [Event], block: Block) {
  outer = replace(edit @block, block)
  was_replaced = @is_replaced
  @is_replaced = was_replaced or body.any(event => @replacement(event) != :not_at_all)
  for event in body {
    checks = @checks.size
    match event {
      :change(_, _, _, _) => @note_change(event, 1)
      :rebind(places, _, _, _) if places.any(place => @subject.outer_places.has(place)) => {
        @note(:reset, :certainly, paths.unknown, 1)
      }
      :rebind(_, _, value, _) | :refill(_, value, _) => {
        involvement = @replacement(event)
        if involvement != :not_at_all and @subject.involvement(value) == :not_at_all {
          @note(:reset, involvement, @owner_in(event), 1)
        }
      }
      :branch(condition, yes, no) => @trace_branch(condition, yes, no)
      :repeat(rounds, round, _) => @trace_loop(rounds, round)
      :make(_) | :cut_to(_, _) | :leave_loop | :renew(_) | :sleep(_) | :may_fail(_) | :note(_) => {}
    }

    @checks.truncate(checks)
  }

  @block = outer
  @is_replaced = was_replaced
}

fn Tracer.trace_branch(edit self, condition: Condition, yes: [Event], no: [Event]) {
  @checks += condition.checks()
  if condition is :in_stock(stocks) and stocks.all(stock => @is_in_stock(stock)) {
    return @trace(yes, @block)
  }

  var arms = (@new_block(), @new_block())
  if condition is :labeled(label, _) { arms = @labeled_arms.get_or_insert((@block, label), arms) }
  @trace(yes, arms.0)
  @trace(no, arms.1)
  if not yes.is_empty() and not no.is_empty() { @lift_shared_changes(arms.0, arms.1) }
}

// What both arms of a branch do is done whichever way it goes.
fn Tracer.lift_shared_changes(edit self, yes: Block, no: Block) {
  for (mark, times) in @history.changes.filter_map((mark, times) => if mark.block == yes {
    some((mark, times))
  } else {
    none
  }) {
    other = Mark { ..mark, block: no }
    if @history.changes.get(other) != times { continue }
    for each in [mark, other] { _ = @history.changes.swap_remove(each) }
    @note(mark.change, mark.involvement, mark.owner, times)
  }
}

fn Tracer.trace_loop(edit self, rounds: Rounds, body: [Event]) {
  block = @new_block()
  if rounds is :while_holds(condition) { @checks += condition.checks() }
  if rounds is :each_of(sources, _) {
    @checks.push(sources)

    // Copying each item only carries it over into the subject's next version.
    is_copy = body is [:change(:add | :overwrite, copies, _, _)] and not @subject.is_among(copies)
    if is_copy and @subject.involvement(sources) != :not_at_all { return }
  }

  if body.all(event => event is :change(_, _, _, _)) and @sizes.count(rounds) is :exactly(times) {
    if times > 0 {
      for event in body { @note_change(event, times) }
    }
  } else {
    @trace(body, block)
  }
}

// Whether the event gives the subject a new value.
fn Tracer.replacement(self, event: Event) -> Involvement {
  match event {
    :rebind(places, _, _, _) => @subject.replacement_in(places)
    :refill(targets, _, _) => @subject.involvement(targets)
    else => :not_at_all
  }
}

fn Tracer.is_in_stock(self, stock: Stock) -> Bool {
  @sizes.has(stock)
    else (not stock.is_exact and @group.any(each => each.involvement(stock.refs) != :not_at_all))
}

fn Tracer.note_change(edit self, event: Event, times: Int) {
  :change(change, targets, _, key) = event else panic("only a change is passed")
  if change is :remove | :reset and @subject.is_inside(targets) {
    return @note(change, :certainly, paths.unknown, times)
  }

  involvement = @subject.involvement(targets)
  if involvement == :not_at_all or change == :overwrite { return }
  if not @is_replaced and not @subject.is_among(targets) { @history.has_loose_copy = true }
  @note(change, involvement, @owner_in(event), times)
  if change == :add and key.may_be_old and not key.new_after.any(rise => @program.rises.has(rise)) {
    write = Write { block: @block, spelling: key.spelling }
    @history.doubtful_keys.get_or_insert(write, 0) += times
  }
}

fn Tracer.owner_in(self, event: Event) -> Path {
  path = match event {
    _ if not @subject.name.contains(items) => paths.unknown
    :change(_, targets, _, _) | :refill(targets, _, _) => @members.path_to(targets)
    :rebind(_, slot, _, _) => slot
    else => panic("no other event changes a collection")
  }

  @program.paths.owner(path) else paths.unknown
}

fn Tracer.note(edit self, change: Change, involvement: Involvement, owner: Path, times: i128) {
  edit count = @history.changes.get_or_insert(Mark { block: @block, change, involvement, owner }, 0)

  // One reset does as much as several.
  count = if change == :reset { 1 } else { count + times }
  for refs in @checks { @history.checks.add(refs) }
}
