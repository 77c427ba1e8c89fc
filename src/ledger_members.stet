// Weighs the additions to each member of a subject against just what reaches that member.
part of ledger

// The part of a subject that's being weighed.
data Focus {
  added: List<Path>,
  mentions: Set<Mention>,
  sweeps: Set<Path> = Set(),  // the loops whose removals count once
  single: Set<Path> = Set(),  // those whose additions do too
}

// Some additions that may be to one member, and that the same mentions reach.
data Group { added: List<Path>, reach: Reach }

fn Ledger.account(self) -> Account {
  together = @paced_account()
  if @members.are_as_one() { return together }

  var entries = Set<Entry>(), open = List<Path>(), growing = List<Path>()
  for path in @members.added {
    own = own_mentions(@members.reach(path), [path])
    if not own.is_empty() and @settle(Focus { added: [path], mentions: own }) is some(found) {
      entries.extend(found)
    } else {
      open.push(path)
    }
  }

  // At worst, one member gets all the additions that might be to it.
  var verdicts = Map<(List<Path>, List<Mention>), Bool>()
  for path in open {
    reach = @members.reach(path)
    rivals = open.filter(other => @members.may_be_same(path, other))
    if not reach.mentions.is_empty()
        and @settle(@on_one_member([path], reach)) is some(found)
        and verdicts.get_or_insert_by(
          (copy rivals, reach.mentions.keys()),
          () => @settle(@on_one_member(rivals, reach)) is not none,
        ) {
      entries.extend(found)
    } else {
      growing.push(path)
    }
  }

  pass = @weigh_groups(@groups(growing), edit entries)
  missed = together.entries.filter(entry => {
    entry.change is :remove | :reset
      and not entries.any(each => each.line == entry.line and each.change == entry.change)
  })

  entries.extend(missed.map(entry => Entry { ..entry, frequency: :sometimes }))
  Account { pass, entries: in_source_order(entries) }
}

fn own_mentions(reach: Reach, added: [Path]) -> Set<Mention> {
  reach.mentions.filter(mention => added.has(mention.path))
}

fn Ledger.account_for(self, take focus: Focus) -> Account {
  // A subject may have very many members, so only what names these is looked at.
  named = Set.of(focus.added + focus.mentions.keys().map(mention => mention.path))
  loops = @loops.map(each => each.narrowed(event => match event {
    :change(_, targets, _, _) | :refill(targets, _, _) => {
      named.has(@members.path_to(targets)) or @subject.is_stashed_in(targets)
    }
    :rebind(_, path, _, _) => named.has(path)
    else => false
  }))

  Ledger { ..self, focus, loops }.paced_account()
}

// Returns the lines that bear on it, unless it grows.
fn Ledger.settle(self, take focus: Focus) -> List<Entry>? {
  account = @account_for(focus)
  if @gain(account.pass) == 0 { account.entries } else { none }
}

fn Ledger.on_one_member(self, added: [Path], reach: Reach) -> Focus {
  sweeps = reach.sweeps.union(reach.parallel)
  loops = sweeps.union(Set.of(added.flat_map(path => @members.rounds_in(path))))
  single = loops.filter(round => not @members.uneven.has(round))
  Focus { added: copy added, mentions: reach.mentions, sweeps, single }
}

// Those that are added to in a loop come first, since a removal from every member does most for
// them.
fn Ledger.groups(self, added: [Path]) -> List<Group> {
  var groups = List<Group>()
  for path in added.sorted_by(each => -@members.rounds_in(each).size) {
    reach = @members.reach(path)
    at = groups.find_where(group => {
      group.reach == reach
        and (reach.mentions.is_empty()
          or group.added.all(other => @members.may_be_same(path, other)))
    })

    if at is some(found) {
      groups[found].added.push(path)
    } else {
      groups.push(Group { added: [path], reach })
    }
  }

  groups
}

// A group that anything is taken from is weighed on its own, as if under an `if`. One removal can
// serve only one of the groups that might be the same member.
fn Ledger.weigh_groups(self, groups: [Group], edit entries: Set<Entry>) -> List<Step> {
  var pass = List<Step>(), served = List<Path>(), untouched = List<Path>()
  for group in groups {
    own = Focus { added: group.added, mentions: own_mentions(group.reach, group.added) }
    is_served = served.any(path => group.added.any(other => @members.may_be_same(path, other)))
    account = @account_for(
      if is_served {
        own
      } else {
        Focus { added: group.added, mentions: group.reach.mentions, sweeps: group.reach.sweeps }
      }
    )

    entries.extend(account.entries)
    gain = @gain(account.pass)
    if gain == @gain(@account_for(Focus { added: group.added, mentions: Set() }).pass) {
      untouched += group.added
    } else {
      if not is_served and gain != @gain(@account_for(own).pass) { served += group.added }
      pass += branch(:unknown, account.pass, [])
    }
  }

  @account_for(Focus { added: untouched, mentions: Set() }).pass + pass
}

fn Ledger.is_in_focus(self, targets: [Ref]) -> Bool {
  focus = @focus else return true
  focus.added.has(@members.path_to(targets))
}

// Whether what's done through these counts for the part that's being weighed.
fn Ledger.is_reached_by(self, refs: [Ref]) -> Bool {
  focus = @focus else return true
  @members.mention(refs) is some(mention) and focus.mentions.has(mention)
}

fn Ledger.is_reached_by_slot(self, places: [Place], path: Path) -> Bool {
  focus = @focus else return true
  @members.slot_mention(places, path) is some(mention) and focus.mentions.has(mention)
}

fn Ledger.comes_once(self, round: Path) -> Bool {
  @focus is some(focus) and (focus.sweeps.has(round) or focus.single.has(round))
}

// A loop over the members comes to each just once, though it may add to one in every round.
fn Ledger.sweep(
  edit self,
  rounds: Rounds,
  body: [Event],
  round: Path,
  frequency: Frequency,
) -> List<Step> {
  could_leave = @can_leave_loop
  steps = @steps(body, frequency)
  @can_leave_loop = could_leave
  if @focus?.single.has(round) == true { return steps }
  additions = only(steps, step => step is :add)
  removals = only(steps, step => step is not :add)
  if additions.is_empty() {
    removals
  } else {
    [Step.repeat(@sizes.count(rounds), additions)] + removals
  }
}

fn only(steps: [Step], is_kept: fn(Step) -> Bool) -> List<Step> {
  steps.flat_map(step => match step {
    :branch(chance, yes, no) => branch(chance, only(yes, is_kept), only(no, is_kept))
    :repeat(count, body) => {
      kept = only(body, is_kept)
      if kept.is_empty() { [] } else { [:repeat(count, kept)] }
    }
    else => if is_kept(step) { [step] } else { [] }
  })
}
