// Picks out what a program's events do to one collection, as steps that can be weighed.
import ./balance { Step }
import ./events { Change, Event }
import ./heap { Line }
import ./subjects { Involvement, Subject }
import ./values { Ref }
import ./walk { Program }

// A line that bears on the collection's size.
pub data Entry { line: Line, change: Change, frequency: Frequency }

pub type Frequency = every_frame | sometimes

pub data Account { pass: List<Step>, entries: List<Entry> }

type Ledger { subject: read Subject, wanted: Involvement = :certainly, entries: Set<Entry> = Set() }

pub fn account(program: Program, subject: Subject) -> Account {
  var ledger = Ledger { subject }, pass = List<Step>()
  for each in program.loops { pass += ledger.pass(each.pass) }
  Account { pass, entries: ledger.entries.keys() }
}

// Changes that may be meant for another collection are weighed on their own, as if under an `if`.
fn Ledger.pass(edit self, pass: [Event]) -> List<Step> {
  @wanted = :certainly
  certain = @steps(pass, :every_frame)
  @wanted = :perhaps
  certain + branch(:unknown, @steps(pass, :sometimes), [])
}

fn Ledger.steps(edit self, block: [Event], frequency: Frequency) -> List<Step> {
  var steps = List<Step>()
  for event in block {
    match event {
      :change(change, targets, line) if @subject.involvement(targets) == @wanted => {
        steps.push(@enter(Entry { line, change, frequency }))
      }
      :rebind(place, value, line) if @subject.homes.has(place) and @is_replaced_by(value) => {
        steps.push(@enter(Entry { line, change: :reset, frequency }))
      }
      :branch(_, yes, no) => {
        steps += branch(:unknown, @steps(yes, :sometimes), @steps(no, :sometimes))
      }
      :make(_) | :change(_, _, _) | :rebind(_, _, _) => {}
    }
  }

  steps
}

fn Ledger.is_replaced_by(self, value: [Ref]) -> Bool {
  @wanted == :certainly and @subject.involvement(value) == :not_at_all
}

fn Ledger.enter(edit self, entry: Entry) -> Step {
  @entries.add(entry)
  match entry.change {
    :add => :add
    :remove => :remove
    :reset => :reset
  }
}

fn branch(chance: balance.Chance, take yes: List<Step>, take no: List<Step>) -> List<Step> {
  if yes.is_empty() and no.is_empty() { [] } else { [:branch(chance, yes, no)] }
}
