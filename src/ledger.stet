// Picks out what a program's events do to one collection, as steps that can be weighed. Conditions
// are settled as they would be once that collection is large.
part ledger_copies
part ledger_members
part ledger_paces
part ledger_shares
part ledger_timers

import ./balance { Amount, Chance, Count, Pull, Share, Step }
import ./events { Beat, Change, Event, Loop, Rounds }
import ./heap { Line, Place }
import ./members { Members, Mention, Reach }
import ./paces
import ./paths { Path }
import ./season { Season }
import ./shares
import ./sizes { Sizes }
import ./subjects { Involvement, Subject }
import ./values { Condition, Id, Key, Ref, Stock }
import ./walk { Program }

// A line that bears on the collection's size.
pub data Entry { line: Line, change: Change, frequency: Frequency }

// Under two conditions, the one that's later in this list describes a line.
pub type Frequency =
  | every_frame
  | once_large
  | most_frames
  | at_intervals
  | for_each_visitor
  | sometimes
  | only_while_small

fn Frequency.under(self, other: Frequency) -> Frequency {
  if Int(other) > Int(self) { other } else { self }
}

// The clock sets a line's pace if it ticks less often than the line would run.
fn Frequency.limited_to(self, ticks: Amount, season: Season) -> Frequency {
  match self {
    :every_frame | :once_large | :most_frames if ticks < season.frames() => :at_intervals
    :for_each_visitor if ticks < season.passes().visits => :at_intervals
    else => self
  }
}

pub data Account { pass: List<Step>, entries: List<Entry> }

// How far the code has got with `kept = a[:]; a.clear(); a.extend(kept)`, which is no reset.
type Stash = unused | filled | only_copy

type Ledger {
  program: read Program,
  sizes: read Sizes,
  season: Season,
  subject: read Subject,
  leaders: [Subject],
  members: read Members,
  loops: [Loop],
  focus: Focus? = none,
  counts_exits: Bool = false,  // of the main loops that are started again
  pacing: Pacing = :usual,
  wanted: Involvement = :certainly,
  meets_every_size: Bool = false,
  has_exact_check: Bool = false,
  is_replaced: Bool = false,  // Whenever this code runs, the subject is given a new value.
  stash: Stash = :unused,
  copies: Set<Id> = Set(),        // those that have been filled, and not yet put back
  put_backs: List<PutBack> = [],  // anywhere in the pass
  can_leave_loop: Bool = false,
  fewest_ticks: Amount = Int.max_value(),  // of the timers around this code
  shares: Within? = none,
  renewals: List<Renewal> = [],  // in the blocks around this code
  entries: Set<Entry> = Set(),

  // Keys from the clock, by their spellings.
  dates_written: List<Text> = [],          // whenever this code runs
  date_writes: List<(Text, Amount)> = [],  // anywhere, each with how many keys the season has
  leaves_out_dates: Bool = false,
}

pub fn account(
  program: Program,
  sizes: Sizes,
  season: Season,
  subject: Subject,
  leaders: [Subject],
) -> Account {
  found = members.find(program, sizes, subject, leaders)
  ledger = Ledger { program, sizes, season, subject, leaders, members: found, loops: found.loops }
  usual = ledger.account()

  // What's made before a loop is first started outlasts each way out of it.
  if subject.from_setup.is_empty() or program.loops.all(each => each.pass_with_exits is none) {
    return usual
  }

  with_exits = Ledger { ..ledger, counts_exits: true }.account()
  if ledger.gain(with_exits.pass) > ledger.gain(usual.pass) { with_exits } else { usual }
}

fn Ledger.plain_account(self) -> (Account, List<Contribution>) {
  var ledger = copy self
  var parts = ledger.parts()

  // `len(trail) == 100` is a size check only if the collection can't step over that size.
  if parts.any(part => part.has_exact_check) and @cannot_step_over(parts) {
    ledger = Ledger { ..self, meets_every_size: true }
    parts = ledger.parts()
  }

  pass = ledger.with_dates_once(@together(parts))
  (Account { pass, entries: in_source_order(ledger.entries) }, parts)
}

fn in_source_order(entries: Set<Entry>) -> List<Entry> {
  entries.keys().sorted_by(entry => (entry.line.file, entry.line.number))
}

// However many lines write the same key from the clock, it's new no more often than the clock
// ticks.
fn Ledger.with_dates_once(self, pass: [Step]) -> List<Step> {
  dates = Set.of(@date_writes)
  if dates.size == @date_writes.size { return copy pass }
  var undated = Ledger { ..self, leaves_out_dates: true }
  var once = @together(undated.parts())
  for (_, ticks) in dates { once += branch(:limited(ticks), [:add], []) }
  if @gain(once) < @gain(pass) { once } else { copy pass }
}

fn Ledger.gain(self, pass: [Step]) -> Amount {
  balance.growth(pass, @season.passes()).items catch balance.TooMany(_) { Int.max_value() }
}

fn Ledger.pass_when(edit self, condition: Condition, pass: [Event]) -> List<Step> {
  kind = @odds(condition).kind
  :by(chance) = kind else panic("a loop's pace doesn't depend on a size")
  outer = @enter_timer(kind)
  steps = @pass(pass, frequencies(kind).0)
  @fewest_ticks = outer
  branch(chance, steps, [])
}

// Changes that may be meant for another collection are weighed on their own, as if under an `if`.
fn Ledger.pass(edit self, pass: [Event], frequency: Frequency) -> List<Step> {
  certain = @pass_of(:certainly, pass, frequency)
  certain + branch(:unknown, @pass_of(:perhaps, pass, :sometimes), [])
}

fn Ledger.pass_of(
  edit self,
  wanted: Involvement,
  pass: [Event],
  frequency: Frequency,
) -> List<Step> {
  @wanted = wanted
  @stash = :unused
  @copies.clear()
  @put_backs = if @subject.stashes.is_empty() { [] } else { @put_backs_in([], pass) }
  @steps(pass, frequency)
}

fn Ledger.steps(edit self, block: [Event], frequency: Frequency) -> List<Step> {
  was_replaced = @is_replaced
  @is_replaced =
    was_replaced or block.any(event => @replacement(event) is not none and not @refills_copy(event))
  dates_written = @dates_written.size
  stash = @stash
  renewals = @renewals.size
  @renewals += renewals_in(block)
  var steps = List<Step>()
  for at, event in block {
    match event {
      :change(:reset, targets, _, _)
        if @is_filled_again(targets, block[..at], block[at + 1..]) => {}
      :change(change, targets, line, key) => {
        steps += @change(Entry { line, change, frequency }, targets, key)
      }
      :rebind([place], path, value, line)
          if @is_discarded_by(place, value) and @is_reached_by_slot([place], path) => {
        steps += @enter(Entry { line, change: :reset, frequency })
      }
      :rebind(_, _, _, line) | :refill(_, _, line) => {
        value = @replacement(event) else continue
        if @subject.involvement(value) != :not_at_all { continue }
        entry = Entry { line, change: :reset, frequency }
        steps += if event is :refill(targets, _, _) {
          @change(entry, targets, Key {})
        } else {
          @reset(entry)
        }
      }
      :branch(:in_stock(stocks), rest, _) if stocks.all(stock => @is_in_stock(stock)) => {
        steps += @steps(rest, frequency)
      }
      :branch(condition, yes, no) if condition.has_timer() =>
        steps += @timed_branch(condition, yes, no, frequency)
      :branch(condition, yes, no) => steps += @branch(@odds(condition), yes, no, frequency)
      :repeat(:each_of(refs, through), body, _) if @puts_back(refs, body) is some(line) => {
        was_emptied = replace(edit @stash, :unused) == :only_copy
        for id in @with_carriers(through) { _ = @copies.swap_remove(id) }
        steps += if was_emptied {
          @put_back(body, line, frequency)
        } else {
          @repeat(:each_of(refs, through), body, frequency)
        }
      }
      :repeat(:each_of(refs, _), body, _)
          if @is_involved(refs)
            and not @members.pours(refs, body)
            and @filling_line(body) is some(line) => {
        steps += @carry_over(body, line, frequency) else []
      }
      :repeat(:each_of(refs, _), body, _) if @subject.is_inside(refs) and @resets_each(body) => {
        steps += @steps(body, frequency) + [Step.reset]
      }
      :repeat(rounds, body, round) if @comes_once(round) =>
        steps += @sweep(rounds, body, round, frequency)
      :repeat(rounds, body, _) => steps += @repeat(rounds, body, frequency)
      :leave_loop => if frequency != :only_while_small { @can_leave_loop = true }
      :make(_) | :cut_to(_, _) | :renew(_) | :sleep(_) | :may_fail(_) | :note(_) => {}
    }
  }

  @is_replaced = was_replaced
  @renewals.truncate(renewals)
  @dates_written.truncate(dates_written)
  if @stash == :only_copy and stash != :only_copy { @stash = :filled }
  steps
}

// What an event puts in the subject's place, if anything.
fn Ledger.replacement(self, event: Event) -> List<Ref>? {
  match event {
    :rebind(places, path, value, _)
      if @subject.replacement_in(places) == @wanted and @is_reached_by_slot(places, path) => value
    :refill(targets, source, _)
      if @subject.involvement(targets) == @wanted and @is_reached_by(targets) => source
    else => none
  }
}

fn Ledger.refills_copy(self, event: Event) -> Bool {
  event is :refill(targets, _, _) and not @subject.is_among(targets)
}

fn Ledger.change(edit self, entry: Entry, targets: [Ref], key: Key) -> List<Step> {
  if @subject.is_stashed_in(targets) {
    if @stash == :unused { @stash = :filled }
    @copies.extend(targets.map(target => target.id))
  }

  if entry.change == :reset and @wanted == :certainly and @is_discarded_with(targets) {
    return @enter(entry)
  }

  if @subject.involvement(targets) != @wanted { return [] }
  if not (if entry.change is :add | :overwrite {
    @is_in_focus(targets)
  } else {
    @is_reached_by(targets)
  }) {
    return []
  }

  // Trimming a copy does no good unless that copy is sure to take the original's place.
  if entry.change is :remove | :reset and not @subject.is_among(targets) and not @is_replaced {
    return branch(:unknown, @enter(Entry { ..entry, frequency: :sometimes }), [])
  }

  if entry.change == :add and key.period is some(period) { return @add_dated(entry, key, period) }
  if entry.change == :reset and @subject.is_among(targets) { @reset(entry) } else { @enter(entry) }
}

fn Ledger.reset(edit self, entry: Entry) -> List<Step> {
  if @stash == :unused { return @enter(entry) }
  @stash = :only_copy
  @empty_with_copies(entry)
}

// A key from the clock adds an item when it's written, but only if the clock has moved on.
fn Ledger.add_dated(edit self, entry: Entry, key: Key, period: F64) -> List<Step> {
  ticks = @season.ticks(period)
  added = @enter(Entry { ..entry, frequency: entry.frequency.limited_to(ticks, @season) })
  if key.spelling is some(spelling) {
    if @dates_written.has(spelling) { return [] }
    @dates_written.push(spelling)
    @date_writes.push((spelling, ticks))
    if @leaves_out_dates { return [] }
  }

  branch(@chance_of_new(key, period), added, [])
}

// If more than the clock goes into a key, each round of a loop may have its own.
fn Ledger.chance_of_new(self, key: Key, period: F64) -> Chance {
  ticks = @season.ticks(period)
  if key.spelling is none { :limited_for_each(ticks) } else { :limited(ticks) }
}

// Clearing a container lets go of the collections that the main loop made to put in it.
fn Ledger.is_discarded_with(self, containers: [Ref]) -> Bool {
  @subject.from_setup.is_empty() and @subject.is_inside(containers) and @is_reached_by(containers)
}

// Whether an assignment puts a new container in place of the subject's, without the subject in it.
fn Ledger.is_discarded_by(self, place: Place, value: [Ref]) -> Bool {
  @wanted == :certainly
    and @subject.outer_places.has(place)
    and @program.heap.holds_nothing_old(value)
}

// Whether a loop over the subject's container resets every collection that it comes to.
fn Ledger.resets_each(self, body: [Event]) -> Bool {
  not events.can_leave(body) and [Involvement.certainly, :perhaps].any(wanted => {
    var trial = Ledger { ..self, wanted }
    balance.always_resets(trial.steps(body, :every_frame))
  })
}

// If a loop puts a stash's items back in the subject, returns the line that does.
fn Ledger.puts_back(self, sources: [Ref], body: [Event]) -> Line? {
  is_stash = @subject.is_stashed_in(sources) or @subject.is_among(sources)
  if @stash == :unused or not is_stash { return none }
  @filling_line(body, is_next: false)
}

// The line that first adds to the subject's next version, or else to the subject itself.
fn Ledger.filling_line(self, block: [Event], is_next: Bool = true) -> Line? {
  block
    .filter_map(event => match event {
      :change(:add | :overwrite, targets, line, _) => {
        is_meant =
          @subject.is_among(targets) != is_next and @subject.involvement(targets) == @wanted
        if is_meant { some(line) } else { none }
      }
      :branch(_, yes, no) => @filling_line(yes, is_next) else @filling_line(no, is_next)
      :repeat(_, body, _) => @filling_line(body, is_next)
      else => none
    })
    .first()
}

// A loop that moves the items into the next version leaves each one behind in the old one. So it
// only grows the collection if it can add more than one for each, and a filter is a removal that
// happens only sometimes. Returns none if it moves no items once the collection is large.
fn Ledger.carry_over(edit self, body: [Event], line: Line, frequency: Frequency) -> List<Step>? {
  entries = @entries
  could_leave = @can_leave_loop
  moves = @steps(body, frequency)
  @can_leave_loop = could_leave
  if not balance.gains_at_most_one(moves) { return [:repeat(:unknown, moves + [Step.remove])] }

  @entries = entries
  if moves.is_empty() { return none }
  if moves.any(step => step is :branch(_, _, _)) {
    @entries.add(Entry { line, change: :remove, frequency: :sometimes })
  }

  []
}

fn Ledger.repeat(edit self, rounds: Rounds, body: [Event], outer: Frequency) -> List<Step> {
  odds = match rounds {
    :while_holds(:always) => when_large
    :while_holds(condition) => @odds(condition)
    :each_of(refs, _) if @is_checked(refs) => when_large
    :each_of(_, _) | :counted(_) => unknown_odds
  }

  count = @sizes.count(rounds)
  frequency = outer.under(match count {
    _ if odds.is_certainly(false) => :only_while_small
    _ if odds.is_certainly(true) => :once_large
    :exactly(_) => :every_frame
    :per_visitor => :for_each_visitor
    :at_most(_) | :in_season(_) | :unknown => :sometimes
  })

  could_leave = replace(edit @can_leave_loop, false)
  steps = @steps(body, frequency)
  can_leave = replace(edit @can_leave_loop, could_leave)
  if steps.is_empty() or odds.is_certainly(false) { return [] }

  // A loop that goes on for as long as the collection is large, and shrinks it, cuts it down.
  if odds.is_certainly(true) and not can_leave and balance.always_shrinks(steps) { return [:reset] }

  // One that may be cut short can still be sure of its first round.
  is_entered = odds.is_certainly(true) or count is :exactly(n) and n > 0
  if can_leave and is_entered and balance.always_shrinks(steps) { return steps }

  // The subject's own growth says nothing of the length of any one of its members.
  is_over_own = odds.is_certainly(true) or rounds is :each_of(refs, _) and @is_involved(refs)
  if not is_over_own and @sizes.average(rounds) is some(length) {
    return [:repeat(:unknown, [:repeat(:at_most(length), steps)])]
  }

  [:repeat(if can_leave and count is :exactly(n) { :at_most(n) } else { count }, steps)]
}

fn Ledger.enter(edit self, entry: Entry) -> List<Step> {
  @entries.add(Entry { ..entry, frequency: entry.frequency.limited_to(@fewest_ticks, @season) })
  match entry.change {
    :add => [:add]
    :overwrite => []
    :remove => [:remove]
    :reset => [:reset]
  }
}

// How likely a condition is to hold, or if it's reversed, not to.
data Odds {
  kind: Likelihood,
  is_reversed: Bool = false,
  shares: Condition? = none,  // if its rate comes from these
  within: Within? = none,     // the same, with those around them
  is_usual: Bool = false,     // Each of them is the opposite of a share.
}

type Likelihood = by_size | by(Chance)

const when_large = Odds { kind: :by_size }
const unknown_odds = Odds { kind: :by(:unknown) }

fn Odds.is_certainly(self, answer: Bool) -> Bool { @kind is not :by(_) and @is_reversed != answer }

fn Ledger.odds(edit self, condition: Condition) -> Odds {
  match condition {
    :visitor => Odds { kind: :by(:visitor) }
    :share(_) | :remainder(_) => @odds_of_shares([condition])
    :timer(seconds, _) => Odds { kind: :by(:limited_for_each(@season.ticks(seconds))) }
    :is_large(refs) if @is_checked(refs) => when_large
    :is_full(refs, size) if @is_checked(refs) and not @is_past(refs, size) => {
      @has_exact_check = true
      if @meets_every_size { when_large } else { unknown_odds }
    }
    :lacks(refs, key) => {
      period = key.period else return unknown_odds
      if @is_involved(refs) and @is_reached_by(refs) {
        Odds { kind: :by(@chance_of_new(key, period)) }
      } else {
        unknown_odds
      }
    }
    :labeled(_, inner) | :compared(_, inner) => @odds(inner)
    :negated(inner) => {
      odds = @odds(inner)
      if odds == unknown_odds { odds } else { Odds { ..odds, is_reversed: not odds.is_reversed } }
    }
    :both(_, _) => {
      odds = @odds_of_all(condition)
      if odds.kind is :by_size { odds } else { @odds_with_cooldown(condition) else odds }
    }
    :unknown | :always | :is_large(_) | :is_full(_, _) | :in_stock(_) => unknown_odds
  }
}

// Whether a collection is already larger than this when the first pass gets here.
fn Ledger.is_past(self, refs: [Ref], size: F64?) -> Bool {
  limit = size else return false
  gained = if not @entries.is_empty() and @entries.all(entry => entry.change == :add) {
    1.0
  } else {
    0.0
  }

  refs.any(ref => {
    @program.heap.objects[ref.id].is_from_setup
      and @sizes.when_made(ref.id) is :exactly(start)
      and F64(start) + gained > limit
  })
}

// Of a visitor condition and a timer that are joined, the rarer one counts.
fn Ledger.odds_with_cooldown(edit self, condition: Condition) -> Odds? {
  period = try condition.cooldown()
  is_for_visitor = @season.passes().visits <= @season.ticks(period)
  @odds(if is_for_visitor { :visitor } else { :timer(period, []) })
}

fn Ledger.is_involved(self, refs: [Ref]) -> Bool {
  involvement = @subject.involvement(refs)
  involvement == :certainly or involvement == @wanted
}

// Whether a check on their size counts, since they're the subject or are in step with it.
fn Ledger.is_checked(self, refs: [Ref]) -> Bool {
  is_measured = @is_involved(refs) or @leaders.any(leader => {
    involvement = leader.involvement(refs)
    involvement == :certainly or involvement == @wanted
  })

  is_measured and @is_reached_by(refs)
}

fn Ledger.is_in_stock(self, stock: Stock) -> Bool {
  @sizes.has(stock) else (not stock.is_exact and @is_checked(stock.refs))
}

// Two conditions hold together no more often than one that's rare.
fn odds_of_both(a: Odds, b: Odds) -> Odds {
  if a.is_certainly(false) or b.is_certainly(true) or a == b and a.kind is :by(:visitor) {
    return a
  }

  if b.is_certainly(false) or a.is_certainly(true) { return b }
  rare = [a, b].first_where(
    odds => odds != unknown_odds and not odds.is_reversed and not odds.is_usual
  ) else return unknown_odds
  :by(rate) = rare.kind.at_full_rate() else panic("a size check is certain")
  Odds { ..rare, kind: :by(:at_most(rate)) }
}

fn Likelihood.at_full_rate(self) -> Likelihood {
  if self is :by(:at_most(rate)) { :by(rate) } else { self }
}

fn Ledger.branch(edit self, odds: Odds, yes: [Event], no: [Event], outer: Frequency) -> List<Step> {
  (taken, other) = if odds.is_reversed { (no, yes) } else { (yes, no) }
  (if_taken, otherwise) = frequencies(odds.kind)
  outer_ticks = @enter_timer(odds.kind)
  otherwise_within = if other.is_empty() { none } else { @within_other_arm(odds) }
  outer_shares = copy @shares
  if odds.within is not none { @shares = odds.within }
  first = @steps(taken, outer.under(if odds.is_usual { :most_frames } else { if_taken }))
  @fewest_ticks = outer_ticks
  @shares = otherwise_within
  second = @steps(other, outer.under(otherwise))
  @shares = outer_shares
  :by(chance) = odds.kind else return first
  if chance is :share(share) { return @share_branch(share, first, second, otherwise_within) }

  // A cooldown may let every visitor through, but it isn't sure to. So if it's those that it turns
  // away who are added, it's taken to let as few through as it can.
  if chance is :limited_for_each(ticks) and not second.is_empty() and @gain(first) == 0 {
    return branch(:share(Share { part: ticks, whole: @season.frames() }), first, second)
  }

  branch(chance, first, second)
}

// Returns the `fewest_ticks` to go back to afterward.
fn Ledger.enter_timer(edit self, kind: Likelihood) -> Amount {
  :by(:limited(ticks) | :limited_for_each(ticks)) = kind.at_full_rate() else return @fewest_ticks
  replace(edit @fewest_ticks, min(@fewest_ticks, ticks))
}

table frequencies(kind: Likelihood) -> (Frequency, Frequency) {
  :by_size                                => (:once_large, :only_while_small)
  :by(:visitor)                           => (:for_each_visitor, :most_frames)
  :by(:share(_))                          => (:at_intervals, :most_frames)
  :by(:limited(_) | :limited_for_each(_)) => (:at_intervals, :most_frames)
  :by(:at_most(rate))                     => (frequencies(:by(copy rate)).0, :sometimes)
  :by(:unknown)                           => (:sometimes, :sometimes)
}

fn branch(chance: Chance, take yes: List<Step>, take no: List<Step>) -> List<Step> {
  if yes.is_empty() and no.is_empty() { [] } else { [:branch(chance, yes, no)] }
}
