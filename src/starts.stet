// Which collections start with an unknown number of items. The source can't always show what's
// saved, so any of those may get its items back after a restart.
import ./ceilings { Clause }
import ./events { Event, Rounds }
import ./heap { Place, items }
import ./notes
import ./schedules
import ./sizes { Sizes }
import ./subjects { Subject }
import ./terms
import ./values { Comparison, Id, Ref }
import ./walk { Program }
import ./writes { Writes }

// `program` is from a close walk.
pub fn are_unknown(program: Program, all: [Subject]) -> List<Bool> {
  found = writes.find(program, counts_exits: false)
  measured = sizes.measure(program)
  all.map(subject => Search { writes: found, sizes: measured, subject }.is_unknown())
}

type Search { writes: read Writes, sizes: read Sizes, subject: read Subject }

fn Search.is_unknown(self) -> Bool {
  program = @writes.program
  @first_values().any(id => @has_unknown_size(id))
    or @is_loaded_in(@narrowed(program.setup), is_first: true)
    or program.loops.any(each => @is_loaded_in(@narrowed(each.pass), is_first: false))
}

// Leaves out the statements that have nothing to do with it.
fn Search.narrowed(self, block: [Event]) -> List<Event> {
  block.filter(outer => outer.is_or_has(event => @subject.is_touched_by(event)))
}

// What its name may be given, apart from the versions that carry its own items. What's loaded in
// place of an object that it's inside brings another with it.
fn Search.first_values(self) -> List<Id> {
  heap = @writes.program.heap
  around = @subject.outer_places.keys().flat_map(place => @given_to(place))
  var ids = around.filter(id => heap.objects[id].form is :outside(_, _)) + @subject.ids.keys()
  for home in @subject.homes {
    ids += @given_to(home) + around.flat_map(owner => @given_to(Place { ..home, owner }))
  }

  // What's put in its own first list is found from the events.
  ids.filter(id => {
    is_own_first = @subject.from_setup.has(id) and heap.objects[id].form is :collection(_)
    not is_own_first and not @is_copy(id)
  })
}

// This allows for a key or an attribute whose name is worked out.
fn Search.given_to(self, place: Place) -> List<Id> {
  program = @writes.program
  var refs = program.heap.get(place).refs
  if place.field.starts_with("[") {
    refs += program.heap.get(Place { ..place, field: items }).refs
  }

  for fill in program.fills {
    if fill.owners.has(place.owner) and (fill.name is none or fill.name == place.field) {
      refs += fill.refs
    }
  }

  refs.map(ref => ref.id)
}

fn Search.is_copy(self, id: Id) -> Bool {
  @subject.next_versions.has(id) or @subject.stashes.has(id)
}

// What's only filled from the program's own collections is as well known as their starts are.
fn Search.has_unknown_size(self, id: Id) -> Bool {
  heap = @writes.program.heap
  if heap.objects[id].form is not :collection(_) | :outside(_, _) or @is_measured(id) {
    return false
  }

  sources = heap.ancestors([id])
  not sources.any(source => heap.is_lasting(source)) or sources.any(source => {
    object = heap.objects[source]
    (object.is_from_setup or object.sources.is_empty()) and not @is_measured(source)
  })
}

fn Search.is_measured(self, id: Id) -> Bool { @sizes.when_made(id) is :exactly(_) | :at_most(_) }

// Whether it's given an unknown number of items from a file, or by code that's only run at first.
fn Search.is_loaded_in(self, block: [Event], is_first: Bool) -> Bool {
  block.any(event => match event {
    :refill(targets, source, _) => targets.any(ref => @subject.ids.has(ref.id))
      and source.any(ref => not @is_copy(ref.id) and @has_unknown_size(ref.id))
    :branch(condition, yes, no) => [(yes[..], true), (no[..], false)].any(((arm, holds)) => {
      @is_loaded_in(
        arm,
        is_first
          or ceilings.clauses_of(condition, holds).any(clause => @holds_only_at_first(clause, arm)),
      )
    })
    :repeat(_, body, _) if is_first and @is_resumed(body) => false
    :repeat(rounds, body, _) => @is_loaded_in(body, is_first)
      or (is_first or @reads_file(rounds))
        and @is_unmeasured(rounds)
        and events.has(body, inner => @is_addition(inner))
    else => false
  })
}

// A generator's loop is first walked before the main loop, but only goes round in a pass.
fn Search.is_resumed(self, round: [Event]) -> Bool {
  events.has(round, event => {
    event is :change(_, [target], _, _) and @writes.program.resumed.has(target.id)
  })
}

fn Search.is_addition(self, event: Event) -> Bool {
  event is :change(:add | :overwrite, targets, _, _) and targets.any(ref => {
    is_cut = @writes.program.heap.objects[ref.id].is_excerpt and @is_measured(ref.id)
    @is_own(ref) and not is_cut
  })
}

fn Search.is_own(self, ref: Ref) -> Bool { @subject.ids.has(ref.id) or @is_copy(ref.id) }

fn Search.is_unmeasured(self, rounds: Rounds) -> Bool {
  is_over_itself =
    rounds is :each_of(refs, _) and not refs.is_empty() and refs.all(ref => @is_own(ref))
  not is_over_itself and @sizes.count(rounds) is :unknown | :per_visitor
}

fn Search.reads_file(self, rounds: Rounds) -> Bool {
  :each_of(sources, through) = rounds else return false
  program = @writes.program
  ids = (sources + through).filter(ref => not ref.is_old).map(ref => ref.id)
  program.from_files.has_any(Set.of(ids).union(program.heap.ancestors(ids)))
}

// As `not a`, `frame == 0` and `not is_loaded` do. `arm` is the code that it leads to.
fn Search.holds_only_at_first(self, clause: Clause, arm: [Event]) -> Bool {
  program = @writes.program
  if clause.plain is :negated(:is_large(refs)) and refs.any(ref => ref.is_old) { return true }
  (comparison, holds) = clause.asked else return false
  limit = program.paths.number_at(comparison.right)
  if terms.sum_of(comparison.left, program.paths, _ => none).shifted() is some((counter, _))
      and (program.paths.rising.has(counter) or program.paths.way(counter) is :pass_number) {
    return (comparison.operator is "==" | "<" | "<=") == holds
  }

  // A flag is changed by that code, or is only ever given a value that doesn't lead there.
  if comparison.operator is not "==" | "!=" { return false }
  cell = schedules.cell_of(comparison.left, program.paths) else return false
  changes = @writes.to(cell.owner, cell.spot).filter(write => write.is_later())
  not changes.is_empty() and changes.all(write => {
    if program.paths.number_at(write.item.path) is some(number) and limit is not none {
      ((number == limit) == (comparison.operator == "==")) != holds
    } else {
      notes.reading(comparison.right, program.paths) is none
        and not notes.find(arm, note => note.line == write.note.line).is_empty()
    }
  })
}
