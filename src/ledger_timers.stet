// A check on the time since some moment is a timer only for code that also sets that moment again.
// For other code it may hold in every frame, as a check for an empty room does.
part of ledger

// A moment that some code is sure to set, or that it sets whenever a timer of this period is due.
pub data Renewal { moment: Path, period: F64? = none }

pub fn renewals_in(block: [Event]) -> List<Renewal> {
  block.flat_map(event => match event {
    :renew(moment) => [Renewal { moment }]
    :branch(condition, yes, no) => {
      first = renewals_in(yes)
      second = renewals_in(no)
      when_due = match condition {
        :timer(period, since) => on_time(first, period, since)
        :negated(:timer(period, since)) => on_time(second, period, since)
        else => []
      }

      first.filter(each => second.has(each)) + when_due
    }
    else => []
  })
}

fn on_time(renewals: [Renewal], period: F64, since: [Path]) -> List<Renewal> {
  renewals
    .filter(each => each.period is none and since.has(each.moment))
    .map(each => Renewal { ..each, period })
}

pub fn is_renewed(renewals: [Renewal], period: F64, since: [Path]) -> Bool {
  renewals.any(each => since.has(each.moment) and (each.period else period) == period)
}

// Whether some code can change the subject without setting the moment.
fn can_skip_renewal(block: [Event], period: F64, since: [Path]) -> Bool {
  not is_renewed(renewals_in(block), period, since) and block.any(event => match event {
    :branch(_, yes, no) =>
      can_skip_renewal(yes, period, since) or can_skip_renewal(no, period, since)
    :repeat(_, body, _) => can_skip_renewal(body, period, since)
    :change(_, _, _, _) | :rebind(_, _, _, _) | :refill(_, _, _) => true
    else => false
  })
}

// The code that a condition leads to. If it's `is_sole`, nothing else leads there.
data Arm { events: List<Event>, is_sole: Bool = true }

fn Ledger.timed_branch(
  edit self,
  condition: Condition,
  yes: [Event],
  no: [Event],
  outer: Frequency,
) -> List<Step> {
  var first = Arm { events: copy yes }, second = Arm { events: copy no }
  checked = @check_timers(condition, edit first, edit second)
  @branch(@odds(checked), first.events, second.events, outer)
}

// Returns the condition with only the timers that hold the subject's changes back.
fn Ledger.check_timers(self, condition: Condition, edit yes: Arm, edit no: Arm) -> Condition {
  match condition {
    :timer(period, since) => {
      if is_renewed(@renewals, period, since)
          or is_renewed(renewals_in(yes.events), period, since) {
        return condition
      }

      if not can_skip_renewal(yes.events, period, since) { return :both(condition, :unknown) }
      if yes.is_sole { move_timer_in(edit yes.events, period, since) }
      :unknown
    }
    :negated(inner) => @check_timers(inner, edit no, edit yes).opposite()
    :labeled(_, inner) => @check_timers(inner, edit yes, edit no)
    :both(first, second) => {
      no.is_sole = false
      @check_timers(first, edit yes, edit no).and_also(@check_timers(second, edit yes, edit no))
    }
    else => condition
  }
}

// It's still a timer for the parts that do set the moment.
fn move_timer_in(edit block: List<Event>, period: F64, since: [Path]) {
  if is_renewed(renewals_in(block), period, since) {
    block = [:branch(:timer(period, copy since), block, [])]
    return
  }

  for edit event in block {
    match edit event {
      :branch(_, yes, no) => {
        move_timer_in(edit yes, period, since)
        move_timer_in(edit no, period, since)
      }
      :repeat(_, body, _) => move_timer_in(edit body, period, since)
      else => {}
    }
  }
}
