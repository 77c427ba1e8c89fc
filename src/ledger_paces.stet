// Weighs each of the program's loops at its own pace, and sets them against each other.
part of ledger

type Pacing =
  | usual
  | as_written  // The lead goes by its own wait too, and threads that share a line are all counted.
  | apart       // No loop's removals count against another's additions.

// What one loop does to the subject.
data Contribution {
  steps: List<Step>,  // as a share of the frames
  round: List<Step>,
  rounds: Amount,             // the fewest that it makes in the season
  may_keep_up: Bool = false,  // Its removals aren't in `steps`, and count only if they keep up.
  shows_pace: Bool = true,
  has_exact_check: Bool = false,
}

// A removal mustn't keep up only because the lead was taken to go at `--fps`, or because several
// threads were taken for one.
fn Ledger.paced_account(self) -> Account {
  (usual, parts) = @plain_account()
  if parts.size < 2 or parts.any(part => not part.shows_pace) or @gain(usual.pass) > 0 {
    return usual
  }

  if @loops.all(each => each.pace is not :background(_))
      or @gain(Ledger { ..self, pacing: :as_written }.plain_account().0.pass) == 0 {
    return usual
  }

  var apart = Ledger { ..self, pacing: :apart }.plain_account().0
  for edit entry in apart.entries {
    if entry.change == :remove and entry.frequency is :every_frame | :once_large {
      entry.frequency = :sometimes
    }
  }

  apart
}

// Leaves out the loops that do nothing to the subject.
fn Ledger.parts(edit self) -> List<Contribution> {
  loops = @loops
  has_rivals = loops.count(each => each.pace == :main) > 1
    and loops.count(each => each.pace == :main and not @pass(each.pass, :every_frame).is_empty())
      > 1
  @entries.clear()
  @date_writes.clear()
  var parts = List<Contribution>()
  for at in 0..loops.size {
    @has_exact_check = false
    part = @part_of(at, has_rivals)
    if not part.steps.is_empty() {
      parts.push(Contribution { ..part, has_exact_check: @has_exact_check })
    }
  }

  parts
}

// What they come to in a frame.
fn Ledger.together(self, parts: [Contribution]) -> List<Step> {
  steps = parts.flat_map(part => part.steps)
  others = parts
    .filter(part => part.may_keep_up)
    .map(part => Pull { round: part.round, rounds: part.rounds })
  keeps_up = not others.is_empty()
    and @pacing != :apart
    and balance.keeps_up(others, steps, @season.passes())
  if keeps_up { [:reset] } else { steps }
}

// Whether each check for an exact size is made before another item can come.
fn Ledger.cannot_step_over(self, parts: [Contribution]) -> Bool {
  balance.gains_at_most_one(parts.flat_map(part => part.round)) and parts.all(part => {
    not part.has_exact_check
      or parts.all(other => other == part or @gain(other.steps) <= part.rounds)
  })
}

// If several main loops change the collection, there's no telling which the program is in.
fn Ledger.part_of(edit self, at: Int, has_rivals: Bool) -> Contribution {
  loops = @loops
  each = loops[at]
  pass = if @counts_exits and each.pass_with_exits is some(other) {
    other[..]
  } else {
    each.pass[..]
  }

  steps = match each.pace {
    :main if has_rivals => @pass_when(:unknown, pass)
    :main | :frames => @in_every_frame(@pass(pass, :every_frame))
    :callback(condition) => @pass_when(condition, pass)
    :background(beat) => return @beside(beat, pass, @program.loops[at].pass)
  }

  Contribution {
    steps,
    round: steps,
    rounds: @season.frames(),
    shows_pace: each.pace != :callback(:unknown),
  }
}

fn Ledger.in_every_frame(self, take round: List<Step>) -> List<Step> {
  if @pacing == :apart { branch(:unknown, round, []) } else { round }
}

// A timer or a thread. `whole_pass` has its waits.
fn Ledger.beside(edit self, beat: Beat, pass: [Event], whole_pass: [Event]) -> Contribution {
  is_lead = @pacing != :as_written and paces.is_lead(beat, @loops, @season)
  frames = @season.frames()
  wait = paces.adding_wait(beat, is_lead, @season)
  copies = if @pacing == :as_written and @subject.depth() == 0 { @copies_of(beat) } else { 1 }
  most = wait.map(seconds => @season.rounds(seconds)) else frames
  frequency: Frequency = match wait {
    none => if beat.is_timer or beat.stated is not none { :every_frame } else { :sometimes }
    some(_) => if most == frames and not is_lead { :every_frame } else { :at_intervals }
  }

  outer = replace(edit @fewest_ticks, min(@fewest_ticks, most))
  round = @pass(pass, frequency)
  @fewest_ticks = outer
  fewest = paces.removing_wait(beat, whole_pass, is_lead, @subject)
      .map(seconds => @season.rounds_begun(seconds))
    else frames
  rounds = (if is_lead { min(fewest, frames) } else { fewest }).saturating_mul(copies)
  if is_lead and beat.is_timer and wait is none {
    return Contribution {
      steps: @in_every_frame(round),
      round,
      rounds,
      shows_pace: beat.shortest is not none,
    }
  }

  // However slowly it goes round, a reset in every round keeps up with anything.
  if balance.always_resets(round) { return Contribution { steps: [:reset], round, rounds } }
  total = (if is_lead { min(most, frames) } else { most }).saturating_mul(copies)
  steps: List<Step> = if total > frames and not round.is_empty() {
    [:repeat(:in_season(total), round)]
  } else {
    branch(if frequency == :at_intervals { :limited_for_each(total) } else { :unknown }, round, [])
  }

  Contribution {
    steps,
    round,
    rounds,
    may_keep_up: not beat.may_stop,
    shows_pace: beat.shortest is not none,
  }
}

// How many threads a line starts, as far as the loops around it show.
fn Ledger.copies_of(self, beat: Beat) -> Amount {
  var copies: Amount = 1
  for rounds in beat.started_by {
    if @sizes.count(rounds) is :exactly(n) and n > 0 { copies = copies.saturating_mul(n) }
  }

  copies
}
