// Projects each long-lived collection's size at closing, and ranks those that grow.
import ./balance { Amount, Count }
import ./ceilings { Level }
import ./ledger { Account, Entry }
import ./lockstep
import ./restarts
import ./season { Season }
import ./sizes { Sizes }
import ./subjects { Subject }
import ./walk { Program, Source }

pub data Finding { subject: Subject, outlook: Outlook, entries: List<Entry> }

pub type Outlook = bounded | levels_off(Level) | grows(Projection) | beyond_counting

pub fn Outlook.is_growth(self) -> Bool {
  claim result == (self is not :bounded and self is not :levels_off(_))

  self is :grows(_) | :beyond_counting
}

pub data Projection { at_closing: Amount, gain: Amount, confidence: Confidence }

pub type Confidence =
  | about
  | at_most   // A condition with no known rate was taken to hold every time.
  | at_least  // A loop of unknown length was taken to go round once, or its length was estimated.

// A long-lived collection, reduced to what a pass does to it and the sizes that it starts with.
pub data Case {
  subject: Subject,
  account: Account,
  made_with: List<Count>,
  level: Level? = none,
  may_be_loaded: Bool = false,  // after a restart, since it starts with an unknown number of items
}

// Returns a finding for each long-lived collection that the main loop adds to.
pub fn examine(sources: [Source], program: Program, season: Season) -> List<Finding> {
  // None that grows is left out, and none is made up.
  claim every case in cases(sources, program, season) {
    if case.outlook(season) is not :bounded {
      any finding in result { is_finding_for(finding, case, season) }
    }
  }

  claim every finding in result {
    any case in cases(sources, program, season) { is_finding_for(finding, case, season) }
  }

  cases(sources, program, season).filter_map(case => case.finding(season))
}

pub spec fn is_finding_for(finding: Finding, case: Case, season: Season) -> Bool {
  identical(finding.subject, case.subject) and finding.outlook == case.outlook(season)
}

pub fn cases(sources: [Source], program: Program, season: Season) -> List<Case> {
  claim identical(result.map(case => case.subject), subjects.find(program.heap))

  // A restart never raises a ceiling, and what's bounded stays bounded.
  spec unbroken = cases_in(sources, program, Season { ..season, restart: none })
  claim if season.restart is none { identical(result, unbroken) }
  claim result.size == unbroken.size
    and every at in 0..result.size { is_no_worse(result[at], unbroken[at], season) }

  // What may be loaded again is reported as it is with no restart.
  claim if season.restart is not none {
    every at, case in cases_in(sources, program, season) {
      if case.may_be_loaded { identical(result[at], unbroken[at]) }
    }
  }

  usual = cases_in(sources, program, Season { ..season, restart: none })
  if season.restart is none or usual.all(case => case.outlook(season) is :bounded) { return usual }
  restarted = cases_in(sources, program, season)
  List.filled_by(usual.size, at => lower(usual[at], restarted[at], season))
}

// What holds without a restart still holds with one, and may be the better limit.
fn lower(usual: Case, restarted: Case, season: Season) -> Case {
  claim is_no_worse(result, usual, season)
  claim identical(result, restarted)
    or identical(result, usual)
      and (restarted.may_be_loaded or not usual.outlook(season).is_growth())
  claim if restarted.may_be_loaded { identical(result, usual) }

  is_usual_lower = match (usual.outlook(season), restarted.level) {
    (:levels_off(own), some(other)) => own.ceiling < other.ceiling
    (outlook, _) => not outlook.is_growth()
  }

  if is_usual_lower or restarted.may_be_loaded { usual } else { restarted }
}

spec fn is_no_worse(case: Case, usual: Case, season: Season) -> Bool {
  match usual.outlook(season) {
    :bounded => case.outlook(season) is :bounded
    :levels_off(own) => case.outlook(season) is :levels_off(level) and level.ceiling <= own.ceiling
    :grows(_) | :beyond_counting => true
  }
}

// A restart bears on an outlook only by way of the ceiling that's found.
pub proof fn outlook_ignores_restart(case: Case, season: Season) {
  claim case.outlook(season) == case.outlook(Season { ..season, restart: none })
}

fn cases_in(sources: [Source], program: Program, season: Season) -> List<Case> {
  claim identical(result.map(case => case.subject), subjects.find(program.heap))

  found = subjects.find(program.heap)
  measured = sizes.measure(program)
  leaders = found.map(subject => lockstep.leaders(program, measured, found, subject))
  weighed = weigh(program, measured, season, found, leaders)
  (levels, loaded) = levels_of(weighed, sources, program, season)
  if levels.is_empty() and loaded.is_empty() { return weighed }

  // A loop over a collection that levels off goes round as often as its ceiling, so those that are
  // still ranked are weighed again.
  var levelled = copy measured
  for at, level in levels {
    levelled.set_ceiling(found[at].ids, level.ceiling, level.is_open_ended)
  }

  levelled.measure_again(program.loops)
  ranked = growing(weighed, season).filter(at => not levels.has(at))
  again = weigh(
    program,
    levelled,
    season,
    ranked.map(at => copy found[at]),
    ranked.map(at => copy leaders[at]),
  )
  List.filled_by(found.size, at => {
    account = if ranked.find(at) is some(place) {
      again[place].account
    } else {
      weighed[at].account
    }

    Case { ..copy weighed[at], account, level: copy levels.get(at), may_be_loaded: loaded.has(at) }
  })
}

fn weigh(
  program: Program,
  take measured: Sizes,
  season: Season,
  found: [Subject],
  leaders: [List<Subject>],
) -> List<Case> {
  first_look =
    List.filled_by(found.size, at => reduce(program, measured, season, found[at], leaders[at]))

  // A loop over a growing collection gets longer, so what it adds to grows faster still.
  for case in first_look {
    :grows(projection) = case.outlook(season) else continue
    for id in case.subject.ids {
      measured.set_average(id, projection.at_closing - projection.gain / 2)
    }
  }

  List.filled_by(found.size, at => {
    if not first_look[at].is_added_to() { return first_look[at] }
    reduce(program, measured, season, found[at], leaders[at])
  })
}

// The positions of those that grow.
fn growing(all: [Case], season: Season) -> List<Int> {
  List.filled_by(all.size, at => at).filter(at => all[at].outlook(season).is_growth())
}

// The levels of those that would be ranked, by their positions, and the positions of those that may
// be loaded again after a restart.
fn levels_of(
  all: [Case],
  sources: [Source],
  program: Program,
  season: Season,
) -> (Map<Int, Level>, Set<Int>) {
  ranked = growing(all, season)
  if not ranked.any(at => season.restart is not none or all[at].is_taken_from()) {
    return (Map(), Set())
  }

  close = walk.follow_closely(sources, program)
  bounded = all.filter(case => not case.outlook(season).is_growth()).map(case => case.subject)
  chosen = ranked.map(at => all[at].subject)
  may_be_loaded = restarts.may_be_loaded(close, chosen, season)
  var levels = Map<Int, Level>(), loaded = Set<Int>()
  for at, level in ceilings.find(close, season, chosen, bounded, may_be_loaded) {
    if level is some(found) { levels[ranked[at]] = found }
    if may_be_loaded[at] { loaded.add(ranked[at]) }
  }

  (levels, loaded)
}

fn reduce(
  program: Program,
  measured: Sizes,
  season: Season,
  subject: Subject,
  leaders: [Subject],
) -> Case {
  Case {
    subject,
    account: ledger.account(program, measured, season, subject, leaders),
    made_with: subject.from_setup.map(id => measured.when_made(id)),
  }
}

fn Case.is_added_to(self) -> Bool {
  @account.entries.any(entry => entry.change is :add | :overwrite)
}

fn Case.is_taken_from(self) -> Bool {
  @account.entries.any(entry => entry.change is :remove | :reset)
}

fn Case.finding(self, season: Season) -> Finding? {
  outlook = @outlook(season)
  if outlook is :bounded and not @is_added_to() { return none }
  Finding { subject: @subject, outlook, entries: @account.entries }
}

pub fn Case.outlook(self, season: Season) -> Outlook {
  // It levels off exactly when it was found to have a ceiling.
  claim if @level is some(level) {
    result == :levels_off(level)
  } else {
    result is not :levels_off(_)
  }

  // Any other is bounded exactly when it has a maxlen, or gains nothing.
  claim (result is :bounded)
    == (@level is none
      and (@subject.is_capped
        or balance.growth(@account.pass, season.passes()) returns growth and growth.items == 0))

  // The count is what it starts with and all that it gains, and says which way it may be off.
  claim if result is :grows(projection) {
    balance.growth(@account.pass, season.passes()) returns growth
      and projection.gain == growth.items
      and projection.at_closing == known_items(@made_with) + growth.items
      and (projection.confidence is :at_least) == growth.is_open_ended
      and (projection.confidence is :about) == not (growth.is_open_ended or has_guess(@account))
  }

  claim if result is :beyond_counting
      and balance.growth(@account.pass, season.passes()) returns growth {
    known_items(@made_with) + growth.items > Int.max_value()
  }

  // The harm that this prevents: a plain leak is always growth, whatever else may happen.
  claim if is_plain_leak(self, season) { result.is_growth() }

  if @level is some(level) { return :levels_off(level) }
  @project(season) catch balance.TooMany(_) { Outlook.beyond_counting }
}

fn Case.project(self, season: Season) -> Outlook {
  if @subject.is_capped { return :bounded }
  growth = balance.growth(@account.pass, season.passes())
  if growth.items == 0 { return :bounded }

  is_guess = @account.entries.any(entry => entry.change == :add and entry.frequency == :sometimes)
  confidence: Confidence = if growth.is_open_ended {
    :at_least
  } else if is_guess {
    :at_most
  } else {
    :about
  }

  :grows(Projection {
    at_closing: balance.plus(@starting_size(), growth.items),
    gain: growth.items,
    confidence,
  })
}

// What's loaded from outside can't be counted.
fn Case.starting_size(self) -> Amount {
  claim if succeeds { result == known_items(@made_with) }
  claim if fails { known_items(@made_with) > Int.max_value() }

  var total: Amount = 0
  for count in @made_with {
    if count is :exactly(n) | :at_most(n) { total = balance.plus(total, n) }
  }

  total
}

spec fn known_items(counts: [Count]) -> Int {
  counts.sum(count => if count is :exactly(n) | :at_most(n) { n } else { 0 })
}

spec fn has_guess(account: Account) -> Bool {
  any entry in account.entries { entry.change is :add and entry.frequency is :sometimes }
}

// It gains an item in every frame, for each visitor or on a timer, and every removal can be
// skipped. None of them was found to be sure to come.
pub spec fn is_plain_leak(case: Case, season: Season) -> Bool {
  not case.subject.is_capped
    and case.level is none
    and case.account.pass.all(step => step is :add or balance.can_be_skipped(step))
    and case.account.pass.any(step => match step {
      :add | :branch(:at_most(_), [], [:add]) => true
      :branch(:visitor | :at_most(:visitor), [:add], []) | :repeat(:per_visitor, [:add]) =>
        season.visitors_per_day > 0
      :branch(:limited(ticks) | :limited_for_each(ticks), [:add], []) => ticks > 0
      else => false
    })
}

// Returns the findings that grow, largest first. Ties keep their order.
pub fn rank(findings: [Finding]) -> List<Finding> {
  claim is_permutation(result, findings.filter(finding => finding.outlook.is_growth()))
  claim result.is_empty() == not findings.any(finding => finding.outlook.is_growth())
  claim every at in 1..result.size {
    match (result[at - 1].outlook, result[at].outlook) {
      (:grows(earlier), :grows(later)) => earlier.at_closing >= later.at_closing
      (earlier, _) => earlier is :beyond_counting
    }
  }

  var growing = findings.filter(finding => finding.outlook.is_growth())
  growing.sort_by(finding => finding.outlook.sort_key())
  growing
}

// Returns the findings that level off, highest first, and then in the order that they're made.
pub fn level(findings: [Finding]) -> List<Finding> {
  claim is_permutation(result, findings.filter(finding => finding.outlook is :levels_off(_)))
  claim every at in 1..result.size {
    (result[at - 1].outlook, result[at].outlook) is (:levels_off(earlier), :levels_off(later))
      and earlier.ceiling >= later.ceiling
  }

  var found = findings.filter(finding => finding.outlook is :levels_off(_))
  found.sort_by(
    each => (each.outlook.sort_key(), each.subject.made_at.file, each.subject.made_at.number)
  )
  found
}

// Each finding is ranked, levels off or is bounded, and is just one of those.
pub proof fn has_one_place(findings: [Finding]) {
  claim every finding in findings {
    [
      rank(findings).any(each => identical(each, finding)),
      level(findings).any(each => identical(each, finding)),
      finding.outlook is :bounded,
    ].count(is_there => is_there) == 1
  }
}

fn Outlook.sort_key(self) -> Int {
  match self {
    :beyond_counting => Int.min_value()
    :grows(projection) => -projection.at_closing
    :levels_off(level) => -level.ceiling
    :bounded => 1
  }
}
