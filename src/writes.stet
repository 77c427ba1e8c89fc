// All that may be put in each part of each object, before the main loop and after.
import ./events { Event, Loop }
import ./heap { Place }
import ./notes { Copied, Item, Note, Spot }
import ./values { Id }
import ./walk { Program }

// `loop_at` is a position among the loops, and is none before them.
pub data Write { note: Note, spot: Spot, item: Item, loop_at: Int? }

// Whether it's made to an object from an earlier pass.
pub fn Write.is_later(self) -> Bool {
  @loop_at is not none and @note.targets.any(target => target.is_old)
}

pub type Writes {
  pub readonly program: read Program,
  pub readonly loops: List<Loop>,
  pub readonly counts_exits: Bool,  // of the main loops that are started again
  pub readonly shuffled: Set<Id> = Set(),
  lent: Set<Id>,                // the objects that code which isn't read may hand back
  untraced: Set<Spot> = Set(),  // what a pass sets in objects that may be those
  all: List<Write> = [],
  by_owner: Map<Id, List<Int>> = Map(),  // positions in `all`, since one write may have many owners
}

// `program` is from a close walk.
pub fn find(program: Program, counts_exits: Bool) -> Writes {
  loops = program.loops.map(each => Loop {
    line: each.line,
    pace: each.pace,
    pass: if counts_exits and each.pass_with_exits is some(other) { other } else { each.pass },
  })

  var writes = Writes { program, loops, counts_exits, lent: lent(program) }
  writes.index(program.setup, none)
  for at, each in loops { writes.index(each.pass, at) }
  writes
}

fn lent(program: Program) -> Set<Id> {
  var found = Set<Id>(), pending = program.loans.keys()
  while pending.pop() is some(id) {
    object = program.heap.objects[id]
    if object.form is :instance(_) | :namespace | :collection(_) | :tuple and found.add(id) {
      pending += object.fields.values().flat_map(value => value.refs.map(ref => ref.id))
    }
  }

  found
}

fn Writes.index(edit self, block: [Event], loop_at: Int?) {
  for event in block {
    match event {
      :note(note) => match note.act {
        :put(spot, item) => @add(Write { note, spot, item, loop_at })
        :refill(source) => {
          item = Item { path: source.path, copied: Copied { from: source.refs, part: :item } }
          @add(Write { note, spot: :anywhere, item, loop_at })
        }
        :shuffle => @shuffled.extend(note.targets.map(target => target.id))
        else => {}
      }
      :repeat(:counted(:exactly(0)), _, _) => {}
      :branch(_, yes, no) => for arm in [yes[..], no[..]] { @index(arm, loop_at) }
      :repeat(_, body, _) => @index(body, loop_at)
      else => {}
    }
  }
}

fn Writes.add(edit self, take write: Write) {
  objects = @program.heap.objects
  is_untraced = write.note.targets.is_empty() or write.note.targets.any(target => {
    objects[target.id].form is :outside(name, _)
      and (name == "?" or not objects[target.id].is_from_setup)
  })

  if is_untraced and write.loop_at is not none { @untraced.add(write.spot) }
  for id in Set.of(write.note.targets.map(target => target.id)) {
    @by_owner.get_or_insert(id, []).push(@all.size)
  }

  @all.push(write)
}

// All that a collection is given to hold.
pub fn Writes.of_items(self, id: Id) -> List<Write> {
  found = @by_owner.get(id) else return []
  found.filter(at => @all[at].spot is not :field(_) | :any_field).map(at => copy @all[at])
}

pub fn Writes.to(self, id: Id, spot: Spot) -> List<Write> {
  @positions(id, spot).map(at => copy @all[at])
}

fn Writes.positions(self, id: Id, spot: Spot) -> List<Int> {
  found = @by_owner.get(id) else return []
  found.filter(at => @all[at].spot.may_be(spot, @program.paths))
}

// The same in whichever object.
pub fn Writes.to_any(self, spot: Spot) -> List<Write> {
  @all.filter(write => write.spot == spot and not write.note.targets.is_empty())
}

// The number that a part of an object always holds, if there is one.
pub fn Writes.constant(self, id: Id, spot: Spot) -> F64? {
  found = ([id] + @fallbacks(id, spot)).flat_map(owner => @positions(owner, spot))
  path = @all[try found.first()].item.path
  if found.any(at => @all[at].item.path != path) or @may_be_set_unseen(id, spot) { return none }
  @program.paths.number_at(path)
}

// What an instance's attribute is until it has its own.
pub fn Writes.defaults(self, id: Id, spot: Spot) -> List<Write> {
  @fallbacks(id, spot).flat_map(class => @to(class, spot))
}

fn Writes.fallbacks(self, id: Id, spot: Spot) -> List<Id> {
  :field(field) = spot else return []
  if @program.heap.always_has(Place { owner: id, field }) { [] } else { @classes_of(id) }
}

fn Writes.classes_of(self, id: Id) -> List<Id> {
  if @program.heap.objects[id].form is :instance(class) { @program.heap.lineage(class) } else { [] }
}

// Whether it may change with no write to show for it, as by a function that nothing was seen to
// call.
pub fn Writes.may_be_set_unseen(self, id: Id, spot: Spot) -> Bool {
  if @lent.has(id) and @untraced.any(each => each.may_be(spot, @program.paths)) { return true }

  // A list's positions mean nothing once its items have moved.
  object = @program.heap.objects[id]
  if object.form is :collection(kind) and kind != :dict and spot is :key(_) {
    return object.is_resized or @shuffled.has(id)
  }

  name = match spot {
    :field(field) => field
    :key(key) if @program.paths.way(key) is :text(text) => text
    else => return false
  }

  @program.unseen.any(each => {
    each.name == name
      and (each.class is none or each.class is some(class) and @classes_of(id).has(class))
  })
}
