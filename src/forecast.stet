// Projects each long-lived collection's size at closing, and ranks those that grow.
import ./balance { Amount }
import ./ledger { Entry }
import ./lockstep
import ./season { Season }
import ./sizes { Sizes }
import ./subjects { Subject }
import ./walk { Program }

pub data Finding { subject: Subject, outlook: Outlook, entries: List<Entry> }

pub type Outlook = bounded | grows(Projection) | beyond_counting

pub data Projection { at_closing: Amount, gain: Amount, confidence: Confidence }

pub type Confidence =
  | about
  | at_most   // A condition with no known rate was taken to hold every time.
  | at_least  // A loop of unknown length was taken to go round once, or its length was estimated.

// Returns a finding for each long-lived collection that the main loop adds to.
pub fn examine(program: Program, season: Season) -> List<Finding> {
  found = subjects.find(program.heap)
  var measured = sizes.measure(program)
  leaders = found.map(subject => lockstep.leaders(program, measured, found, subject))
  first_look =
    List.filled_by(found.size, at => examine_one(program, measured, season, found[at], leaders[at]))

  // A loop over a growing collection gets longer, so what it adds to grows faster still.
  for finding in first_look.filter_map(each => each) {
    :grows(projection) = finding.outlook else continue
    for id in finding.subject.ids {
      measured.set_average(id, projection.at_closing - projection.gain / 2)
    }
  }

  var findings = List<Finding>()
  for at, subject in found {
    if first_look[at] is none { continue }
    if examine_one(program, measured, season, subject, leaders[at]) is some(finding) {
      findings.push(finding)
    }
  }

  findings
}

fn examine_one(
  program: Program,
  measured: Sizes,
  season: Season,
  subject: Subject,
  leaders: [Subject],
) -> Finding? {
  account = ledger.account(program, measured, season, subject, leaders)
  if not account.entries.any(entry => entry.change is :add | :overwrite) { return none }
  outlook = project(subject, measured, account, season) catch balance.TooMany(_) {
    Outlook.beyond_counting
  }

  Finding { subject, outlook, entries: account.entries }
}

// What's loaded from outside can't be counted.
fn starting_size(measured: Sizes, subject: Subject) -> Amount {
  var total: Amount = 0
  for id in subject.from_setup {
    if measured.when_made(id) is :exactly(n) | :at_most(n) { total = balance.plus(total, n) }
  }

  total
}

fn project(subject: Subject, measured: Sizes, account: ledger.Account, season: Season) -> Outlook {
  if subject.is_capped { return :bounded }
  growth = balance.growth(account.pass, season.passes())
  if growth.items == 0 { return :bounded }

  is_guess = account.entries.any(entry => entry.change == :add and entry.frequency == :sometimes)
  confidence: Confidence = if growth.is_open_ended {
    :at_least
  } else if is_guess {
    :at_most
  } else {
    :about
  }

  :grows(Projection {
    at_closing: balance.plus(starting_size(measured, subject), growth.items),
    gain: growth.items,
    confidence,
  })
}

// Returns the findings that aren't bounded, largest first. Ties keep their order.
pub fn rank(findings: [Finding]) -> List<Finding> {
  claim is_permutation(result, findings.filter(finding => finding.outlook is not :bounded))
  claim every at in 1..result.size {
    match (result[at - 1].outlook, result[at].outlook) {
      (:grows(earlier), :grows(later)) => earlier.at_closing >= later.at_closing
      (earlier, _) => earlier is :beyond_counting
    }
  }

  var growing = findings.filter(finding => finding.outlook is not :bounded)
  growing.sort_by(finding => finding.outlook.sort_key())
  growing
}

fn Outlook.sort_key(self) -> Int {
  match self {
    :beyond_counting => Int.min_value()
    :grows(projection) => -projection.at_closing
    :bounded => 1
  }
}
