// How often several shares hold together. For remainders of one counter, that's the frames on which
// they all do. Other shares multiply.
import ./paths { Path }
import ./values { Condition }

// It holds for `length` in every `period`, from `start`. All three are in thousandths.
pub data Remainder { counter: Path, period: Thousandths, start: Int, length: Thousandths }

type Thousandths = Int where 1 <= it <= max_span

const unit = 1000
const max_span = 1_000_000_000_000_000

// If some remainders take more work than this to come round again, their first stretch stands for
// the rest.
const max_work = 6_000_000

// Returns none if a number is too large or too fine.
pub fn remainder(counter: Path, period: F64, start: F64, length: F64) -> Remainder? {
  Remainder {
    counter,
    period: try Thousandths.of(try thousandths(period)),
    start: try thousandths(start),
    length: try Thousandths.of(try thousandths(length)),
  }
}

fn thousandths(number: F64) -> Int? { (number * F64(unit)).round().to_int(-max_span, max_span) }

pub fn Remainder.share(self) -> F64 { F64(@length) / F64(@period) }

// The conditions that are joined by `and`.
pub fn clauses(condition: Condition) -> List<Condition> {
  match condition {
    :both(first, second) => clauses(first) + clauses(second)
    :labeled(_, inner) => clauses(inner)
    else => [condition]
  }
}

// Whether a clause is a share, and not the opposite of one.
pub fn is_rare(clause: Condition) -> Bool { clause is :share(_) | :remainder(_) }

// The opposite of some shares that are joined is one too, unless it's a plain `a or b`.
pub fn is_share(clause: Condition) -> Bool {
  :negated(inner) = clause else return is_rare(clause)
  parts = clauses(inner)
  parts.all(each => is_share(each)) and parts.any(each => is_rare(each))
}

// The share of the frames in which all of these clauses hold, whatever their order.
pub fn of_all(all: [Condition]) -> F64 {
  var groups = List<List<Condition>>()
  for clause in all {
    related = groups.filter(group => group.any(other => are_related(clause, other)))
    groups.retain(group => not related.has(group))
    groups.push(related.flat_map(group => group) + [clause])
  }

  var share = 1.0
  for each in groups.map(group => of_related(group)).sorted_by(each => each) { share *= each }
  share
}

// Remainders whose periods have no factor in common say nothing of each other.
fn are_related(clause: Condition, other: Condition) -> Bool {
  others = remainders_in(other)
  remainders_in(clause)
    .any(a => others.any(b => a.counter == b.counter and a.period.gcd(b.period) != unit))
}

fn remainders_in(condition: Condition) -> List<Remainder> {
  match condition {
    :remainder(found) => [found]
    :negated(inner) => remainders_in(inner)
    :both(first, second) => remainders_in(first) + remainders_in(second)
    else => []
  }
}

fn of_related(group: [Condition]) -> F64 {
  var all = Condition.always
  for clause in group { all = all.and_also(clause) }
  remainders = remainders_in(all)
  counter = remainders.first()?.counter else return run_from(0, all, paths.unknown).share
  var cycle = 1
  for each in remainders.filter(each => each.counter == counter) {
    cycle = min((cycle / cycle.gcd(each.period)).checked_mul(each.period) else max_span, max_span)
  }

  var at = 0, held = 0.0
  for _ in 0..max_work / remainders.size {
    run = run_from(at, all, counter)
    end = min(run.end, cycle)
    held += run.share * F64(end - at)
    at = end
    if at == cycle { return held / F64(cycle) }
  }

  max(held, F64(unit)) / F64(at)
}

// How likely a condition is to hold, from some value of a counter up to `end`.
data Run { share: F64, end: Int = max_span }

fn run_from(at: Int, condition: Condition, counter: Path) -> Run {
  match condition {
    :remainder(test) if test.counter == counter => {
      phase = (at - test.start).floor_mod(test.period)
      if phase < test.length {
        Run { share: 1.0, end: at + test.length - phase }
      } else {
        Run { share: 0.0, end: at + test.period - phase }
      }
    }
    :remainder(test) => Run { share: test.share() }
    :share(share) => Run { share }
    :negated(inner) => {
      run = run_from(at, inner, counter)
      Run { ..run, share: 1.0 - run.share }
    }
    :both(first, second) => {
      (a, b) = (run_from(at, first, counter), run_from(at, second, counter))
      if a.share == 0.0 and (b.share > 0.0 or a.end > b.end) { return a }
      if b.share == 0.0 { b } else { Run { share: a.share * b.share, end: min(a.end, b.end) } }
    }
    else => panic("only shares are passed")
  }
}
