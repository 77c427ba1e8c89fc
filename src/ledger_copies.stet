// A collection that's emptied and refilled from a copy has undergone whatever that copy did.
part of ledger

// A loop that puts a copy's items back in the subject.
data PutBack {
  copies: Set<Id>,   // that one, and those that it was made from
  changes: Account,  // what has been done to those items since they were the subject's
}

const no_changes = Account { pass: [], entries: [] }

// `before` is sure to have run whenever the block does.
fn Ledger.put_backs_in(self, before: [Event], block: [Event]) -> List<PutBack> {
  var found = List<PutBack>()
  for at, event in block {
    match event {
      :repeat(:each_of(_, refs), body, _)
          if @subject.is_stashed_in(refs) and @filling_line(body, is_next: false) is not none => {
        changes = @changes_to_copy(refs, before + block[..at])
        found.push(PutBack { copies: @with_carriers(refs), changes })
      }
      :repeat(_, body, _) => found += @put_backs_in(before + block[..at], body)
      :branch(_, yes, no) => {
        for arm in [yes, no] { found += @put_backs_in(before + block[..at], arm) }
      }
      else => {}
    }
  }

  found
}

fn Ledger.with_carriers(self, refs: [Ref]) -> Set<Id> {
  Set.of(refs.flat_map(ref => @program.heap.objects[ref.id].carriers.keys() + [ref.id]))
}

// What it comes to when the subject is emptied while there are copies of it.
fn Ledger.empty_with_copies(edit self, entry: Entry) -> List<Step> {
  coming = @put_backs.filter(each => each.copies.has_any(@copies)).map(each => each.changes)
  is_reset = if coming.is_empty() {
    @focus is not none  // They go to other members, and are counted there.
  } else {
    coming.all(changes => balance.always_resets(changes.pass))
  }

  if is_reset { return @enter(entry) }

  @entries.add(Entry { ..entry, change: :remove, frequency: :sometimes })
  [changes] = coming else return []
  if @gain(changes.pass) == 0 and not balance.always_shrinks(changes.pass) {
    // It still has every item that it had, as far as anyone can be sure.
    return []
  }

  for each in changes.entries {
    _ = @enter(Entry { ..each, frequency: entry.frequency.under(each.frequency) })
  }

  changes.pass
}

// What goes back into a member that was just emptied is that member's, whatever the code calls it.
fn Ledger.put_back(edit self, body: [Event], line: Line, frequency: Frequency) -> List<Step> {
  focus = copy @focus
  @focus = focus.map(narrow => Focus {
    ..narrow,
    added: narrow.added + narrow.mentions.keys().map(each => each.path),
  })

  steps = @carry_over(body, line, frequency) else [Step.reset]
  @focus = focus
  steps
}

// Only what's taken from a copy after it's last filled can count.
fn Ledger.changes_to_copy(self, given: [Ref], trail: [Event]) -> Account {
  refs = @without_slices(given)
  fills =
    List.filled_by(trail.size, at => at).filter(at => @fills(refs, trail[at], looks_in_loops: true))

  // One that's filled in a loop may stand for many, and so may one that outside code filled.
  [.., last] = fills else {
    return if @focus is none {
      @weigh_copy(refs, trail, [], counts_removals: true)
    } else {
      no_changes
    }
  }

  if not @fills(refs, trail[last], looks_in_loops: false) { return no_changes }
  source = @source_of(refs, trail[last]) else []
  earlier = trail[..last].filter(event => not @fills(refs, event, looks_in_loops: true))
  inherited = if fills.size == 1 and @subject.is_stashed_in(source) {
    @changes_to_copy(source, trail[..last])
  } else {
    no_changes
  }

  // The original's size tells of the copy's until the original is cut.
  later = trail[last + 1..]
  is_in_step = @focus is none and not trail[..last + 1].any(event => @cuts_subject(event))
  cut = if is_in_step {
    later.find_where(event => @cuts_subject(event)) else later.size
  } else {
    0
  }

  parts = [
    inherited,
    @weigh_copy(refs, earlier, [], counts_removals: false),
    @weigh_copy(given, later[..cut], [copy @subject], counts_removals: true),
    @weigh_copy(given, later[cut..], [], counts_removals: true),
  ]

  Account { pass: parts.flat_map(each => each.pass), entries: parts.flat_map(each => each.entries) }
}

// If the event puts what may be all of the subject's items in the copy, returns where they're from.
fn Ledger.source_of(self, refs: [Ref], event: Event) -> List<Ref>? {
  source = match event {
    :repeat(:each_of(_, each), body, _) if events.has(body, inner => adds_to(refs, inner)) => each
    :refill(targets, each, _) if targets.any(target => target.is_among(refs)) => each
    else => return none
  }

  has_all = @subject.is_among(source)
    or source.any(ref => @program.heap.kept_whole_in(ref.id).has_any(@subject.ids))
  if has_all { source } else { none }
}

fn Ledger.without_slices(self, refs: [Ref]) -> List<Ref> {
  refs.filter(ref => not @program.heap.objects[ref.id].is_excerpt)
}

fn adds_to(refs: [Ref], event: Event) -> Bool {
  event is :change(:add | :overwrite, targets, _, _) and targets.any(each => each.is_among(refs))
}

fn Ledger.fills(self, refs: [Ref], event: Event, looks_in_loops: Bool) -> Bool {
  @source_of(refs, event) is not none or match event {
    :branch(_, yes, no) => (yes + no).any(inner => @fills(refs, inner, looks_in_loops))
    :repeat(_, body, _) => looks_in_loops and body.any(inner => @fills(refs, inner, looks_in_loops))
    else => false
  }
}

// Whether a copy that's cut gets all of its items back, from the subject or from an earlier copy.
fn Ledger.is_filled_again(self, refs: [Ref], before: [Event], after: [Event]) -> Bool {
  if @subject.is_among(refs) or @subject.involvement(refs) == :not_at_all { return false }
  after.filter_map(event => @source_of(refs, event)).any(source => {
    not source.any(ref => ref.is_among(refs))
      and (@subject.is_among(source)
        or before.any(event => @fills(source, event, looks_in_loops: true)))
  })
}

fn Ledger.cuts_subject(self, event: Event) -> Bool {
  event.is_or_has(inner => match inner {
    :change(:remove | :reset, targets, _, _) | :refill(targets, _, _) => @subject.is_among(targets)
    :rebind(_, _, _, _) => true
    else => false
  })
}

// Weighs a copy as if it were about to take the subject's place.
fn Ledger.weigh_copy(
  self,
  refs: [Ref],
  block: [Event],
  leaders: [Subject],
  counts_removals: Bool,
) -> Account {
  subject = Subject {
    name: @subject.name,
    kind: @subject.kind,
    made_at: @subject.made_at,
    next_versions: Set.of(refs.map(ref => ref.id)),
  }

  // A slice may take the copy's place under a condition, as in `if len(b) > 9: b = b[-9:]`.
  whole = @without_slices(refs)
  slices = refs.filter(ref => not ref.is_among(whole))
  rest =
    block.filter(event => not (event is :change(_, [target], _, _) and target.is_among(slices)))
  own = events.narrowed(rest, event => match event {
    :change(:remove | :reset, targets, _, _) | :refill(targets, _, _) => {
      counts_removals and (are_same(targets, refs) or targets.all(each => each.is_among(slices)))
    }
    else => adds_to(whole, event)
  })

  var trial = Ledger {
    ..self,
    subject,
    leaders,
    focus: none,
    wanted: :certainly,
    is_replaced: true,
    entries: Set(),
  }

  pass = trial.steps(own.0, :every_frame)
  Account { pass, entries: in_source_order(trial.entries) }
}

// Of two values that may each be either of two copies, one may not be the other.
fn are_same(a: [Ref], b: [Ref]) -> Bool {
  if a.size == 1 { values.without_paths(a) == values.without_paths(b) } else { a == b }
}
