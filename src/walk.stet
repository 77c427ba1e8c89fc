// Follows a program from its first line, and records what it does before its main loop and in one
// pass of it. What a variable holds may depend on later code, so the walk is repeated until it
// learns nothing new, and the last walk's events are kept.
part walk_arguments
part walk_callbacks
part walk_calls
part walk_classes
part walk_clock
part walk_collections
part walk_constructors
part walk_copies
part walk_counters
part walk_enums
part walk_exceptions
part walk_expressions
part walk_failures
part walk_flow
part walk_fractions
part walk_functions
part walk_generators
part walk_inner_loops
part walk_library
part walk_loads
part walk_lookups
part walk_loops
part walk_main_loop
part walk_modules
part walk_notes
part walk_numbers
part walk_paths
part walk_queues
part walk_statements
part walk_subclasses
part walk_tuples
part walk_unweighed

import math
import ./bounds { Bounds }
import ./clocks
import ./clues
import ./dice
import ./events { Beat, Change, Event, Failure, Loop, Pace, Rounds }
import ./grain { Grain }
import ./heap {
  Code, Form, Heap, Junction, Line, Object, Origin, Place, Reading, bases_field, handed_over, items,
}
import ./lessons { Latest, Lessons }
import ./loop_search { Candidate, Evidence, LoopSearch, Mark, Signs }
import ./names
import ./notes { Act, Copied, Item, Note, Order, Part, Spot }
import ./paces
import ./paths { Path, Paths, Sequence, Way }
import ./schedulers { Delay, Scheduler }
import ./shares
import ./slots { Given, Slot, Slots }
import ./stamps { Stamp }
import ./stretches { Stretches }
import ./syntax {
  Action, Argument, Exit, Expression, FileSite, Function, Handler, Kind, Module, Parameter, Site,
  Statement, module_scope,
}
import ./values {
  Comparison, Condition, Id, Key, Ref, Rise, Scalar, Stock, Value, computed_from, fixed, joined,
  never_holds, of_time, unset, whole_size,
}
import ./versions { Versions }

pub data Source { path: Text, tree: Module }

pub data Program {
  heap: Heap,
  setup: List<Event>,
  loops: List<Loop>,
  inner_loops: List<InnerLoop>,
  reached: Set<Code>,
  rises: Set<Rise>,
  paths: Paths,
  unweighed: List<Unweighed>,
  unweighed_ids: Set<Id>,
  resumed: Set<Id>,  // the generators that are made before the main loop, and read by a pass
  choices: Choices,
  unseen: List<Unseen>,  // after a close walk
  loans: Map<Id, Loan>,  // likewise
  fills: List<Fill>,     // likewise
  from_files: Set<Id>,   // likewise
}

// What earlier walks have settled.
pub data Choices {
  named_loop: Line?,
  main_loops: Set<FileSite> = Set(),
  has_all_loops: Bool = false,  // No more are looked for.
  rebuilt_tuples: Set<FileSite> = Set(),
}

// A place that's been assigned. If it stands for several, the paths say which.
data Assignment { place: Place, owner: Path = paths.unknown, key: Path = paths.unknown }

// What a pass starts afresh, and `walk_pass` puts back as a whole. Before the main loop, it's that
// of the code that leads up to it.
data Pass {
  is_under_way: Bool = false,    // It's false in a module's own code, wherever that's imported.
  survives_exits: Bool = false,  // Leaving this main loop doesn't end the program.
  calls_before: Int = 0,         // how many were under way when it began
  stretch: Int = 0,              // the one that it began with

  // What's around this code, inside the pass.
  guards: List<Guard> = [],   // the `try` statements, outermost first
  loop_depth: Int = 0,        // the loops in this call, not counting the main loop
  iterating: List<Ref> = [],  // the collections that the loops go through
  is_for_visitor: Bool = false,
  held_at_exits: Map<Exit, Numbers> = Map(),  // for the innermost loop and call
}

// What's around this code, even outside the call or the pass that it's in.
data Around {
  loops: Int = 0,             // A main loop counts too.
  unloading: List<Ref> = [],  // what they go through, where a copy doesn't stand for its original
  draining: List<Ref> = [],   // the collection in `while a:`
  building: List<Ref> = [],   // the displays and comprehensions under way
}

// What holds in the body of an `if` or a `for`.
data Assumed {
  aliases: Map<Place, Text> = Map(),           // see `add_alias`
  checked_for_item: List<(Ref, Scalar)> = [],  // from each `if a not in b:`
}

// What any pass has done, so far in the walk.
data History {
  recopied: Map<Place, Set<Id>> = Map(),     // the lists that each was last given a copy of
  trimmed: Set<Id> = Set(),                  // the collections that items were taken out of
  timed: Set<Path> = Set(),                  // the moments that the time was measured from
  group_additions: Set<(Id, Line)> = Set(),  // the lines that add to each sprite group
}

// One walk through a program. Only its heap is handed on to the next.
type Walker {
  // What it's given.
  sources: [Source],
  choices: Choices,
  is_close: Bool,

  // What it has found. These last for the whole walk.
  heap: Heap,
  paths: Paths = Paths.new(),
  loops: List<Loop> = [],
  imported: Set<Int> = Set.of([0]),
  reached: Set<Code> = Set(),
  paused: List<Paused> = [],
  stretches: Stretches = Stretches.new(),
  slots: Slots = Slots.new(),
  versions: Versions = Versions.new(),
  history: History = History {},

  // This lasts for a pass. See `walk_pass`.
  pass: Pass = Pass {},

  // These last for a call. See `run_as`.
  frame: Id,
  line: Line,
  calls: List<Activation> = [],

  // These last for an arm, a block or a round. See `arm`, `block_if` and `round`.
  so_far: Arm = Arm {},
  lessons: Lessons = Lessons.new(),
  assumed: Assumed = Assumed {},
  around: Around = Around {},

  // The jobs that are done along the way.
  chosen_tuples: Set<FileSite> = Set(),        // walk_tuples.stet
  loop_search: LoopSearch = LoopSearch.new(),  // walk_main_loop.stet
  inner_search: InnerSearch = InnerSearch {},  // walk_inner_loops.stet
  handovers: Handovers = Handovers {},         // walk_callbacks.stet
  close: CloseWalk = CloseWalk {},             // walk_notes.stet
}

// Callbacks alone aren't enough, since nothing was seen to keep the program running.
pub fn Program.main_loops(self) -> List<Line> {
  Set.of(@loops.filter(each => each.pace is not :callback(_)).map(each => each.line)).into_list()
}

// The first source is the file that's run. `loop_line` names its main loop, in place of a search.
pub fn follow(sources: [Source], loop_line: Int? = none) -> Program {
  follow_with(sources, Choices { named_loop: loop_line.map(number => Line { file: 0, number }) })
}

// What's been learned of the heap goes by the choices, so each new choice starts it all again.
pub fn follow_with(sources: [Source], take choices: Choices) -> Program {
  loop {
    if follow_as_chosen(sources, edit choices) is some(program) { return program }
  }
}

// Strays are looked for once, and then those that make no difference are dropped. Returns none if a
// walk adds to the choices.
fn follow_as_chosen(sources: [Source], edit choices: Choices) -> Program? {
  var walker = try walk_until_settled(sources, Heap.new(), edit choices)
  var strays = names.find_strays(walker.heap, walker.loops, walker.handed())
  while strays.size != walker.heap.strays.size {
    heap = walker.into_heap().with_strays(strays)
    walker = try walk_until_settled(sources, heap, edit choices)
    strays = names.needed_strays(walker.heap, walker.loops)
  }

  walker.into_program()
}

// Returns the first walk that leaves the heap as it was, or none if one adds to the choices. Any
// walk can show that a tuple is rebuilt, but only a settled one can tell a main loop.
fn walk_until_settled(sources: [Source], take heap: Heap, edit choices: Choices) -> Walker? {
  from sources

  loop {
    revision = heap.revision
    walker = walk_once(sources, heap, choices, is_close: false)
    if add_new(edit choices.rebuilt_tuples, walker.chosen_tuples) { return none }
    if walker.heap.revision == revision {
      has_new_loops =
        not choices.has_all_loops and add_new(edit choices.main_loops, walker.loop_search.chosen)
      return if has_new_loops { none } else { walker }
    }

    heap = walker.into_heap()
  }
}

// Returns whether any of them was new.
fn add_new(edit chosen: Set<FileSite>, found: Set<FileSite>) -> Bool {
  size = chosen.size
  chosen.add_all(found)
  chosen.size > size
}

fn Walker.into_heap(take self) -> Heap { @heap }

fn Walker.into_program(take self) -> Program {
  rises = @versions.steady_rises()
  additions = @unweighed_additions()
  unweighed = @unweighed(additions)
  resumed = @paused.map(each => each.generator).filter(id => @heap.objects[id].is_resized_later)
  unseen = if @is_close { @unseen() } else { [] }
  Program {
    heap: @heap,
    setup: @so_far.events,
    loops: @loops,
    inner_loops: @inner_search.found.filter(
      each => each.generator is none and each.is_in_main_loop()
    ),
    reached: @reached,
    rises,
    paths: @paths,
    unweighed,
    unweighed_ids: Set.of(additions.map(((id, _)) => id)),
    resumed: Set.of(resumed),
    choices: @choices,
    unseen,
    loans: @close.loans,
    fills: @close.fills,
    from_files: @close.from_files,
  }
}

fn walk_once(sources: [Source], take heap: Heap, choices: Choices, is_close: Bool) -> Walker {
  from sources

  line = Line { file: 0, number: 1 }
  frame = make_globals(edit heap, 0)
  var walker = Walker { sources, heap, frame, line, choices, is_close }
  walker.block(sources[0].tree.body)
  if choices.named_loop is none {
    walker.add_sketch_callbacks()
    walker.choose_main_loops()
  }

  walker.loop_search.drop_candidates()
  walker.run_handovers()
  walker.heap.share_with_twins()
  walker
}

fn Walker.is_in_pass(self) -> Bool { @pass.is_under_way }

fn Walker.make(edit self, site: Site, form: Form, detail: Str = "") -> Ref {
  made = @intern(Origin { context: @frame, site, detail }, form)
  if form is :instance(_) | :namespace | :collection(:dict) { @stretches.note_object(made.id) }
  made
}

fn Walker.intern(edit self, origin: Origin, form: Form) -> Ref {
  id = @heap.intern(origin, Object {
    form,
    made_at: @line,
    is_from_setup: not @is_in_pass(),
    is_one_of_many: @around.loops > 0,
  })

  Ref { id, is_old: false }
}

fn Walker.form(self, ref: Ref) -> read Form { @heap.objects[ref.id].form }

// The frame that holds the variables of a scope around the current one.
fn Walker.frame_of(self, scope: Site) -> Ref {
  var id = @frame
  loop {
    (own_scope, around) = match @heap.objects[id].form {
      :frame(own, outer) => (own, outer)
      :class(own, outer) => (own, some(outer))
      else => panic("code runs only in a frame or a class")
    }

    if own_scope == scope { return Ref { id, is_old: @is_old_frame(id) } }
    id = around else panic("symtable found the scope around this one")
  }
}

fn Walker.variables_of(edit self, scope: Site) -> Ref {
  frame = @frame_of(scope)
  Ref { ..frame, path: @path_of_frame(frame.id) }
}

fn Walker.read_variable(edit self, scope: Site, name: Str) -> Value {
  frame = @variables_of(scope)
  field = copy (@assumed.aliases.get(Place { owner: frame.id, field: name }) else name)
  var value = @load(frame, field)
  if @lessons.latest_in(Place { owner: frame.id, field }, @around.loops) is some(latest) {
    value.refs = latest.refs
    value.may_be_none = latest.may_be_none
  }

  if field != name and @is_in_pass() {
    value.bounds = @bounds_in(Place { owner: frame.id, field: name })
  }

  @read_slot(@slot([frame], field), value)
}

fn Walker.write_variable(edit self, scope: Site, name: Str, value: Value) {
  frame = @variables_of(scope)
  var place = Place { owner: frame.id, field: name }
  @write_through(
    Handle { places: [place] },
    value,
    (walker, rest) => walker.rebind(frame, name, rest),
  )
  if @assumed.aliases.get(place) is some(alias) {
    place.field = alias
    @rebind(frame, place.field, value)
  }

  @note_latest(place, value)
}

fn Walker.note_latest(edit self, place: Place, value: Value) {
  latest = Latest { refs: value.refs, may_be_none: value.may_be_none, loops_around: @around.loops }
  @lessons.note_latest(place, latest)
}

// Gives a variable a field of its own for a stretch of code, apart from all else that it may hold.
fn Walker.add_alias(edit self, scope: Site, name: Str, stretch: Str) -> Text {
  alias = "{name}#{stretch}"
  @assumed.aliases[Place { owner: @frame_of(scope).id, field: name }] = alias
  alias
}

// Reading a place that this pass may not have assigned gives what an earlier one left there.
fn Walker.load(edit self, owner: Ref, field: Str, key: Path? = none) -> Value {
  place = Place { owner: owner.id, field }
  var value = @heap.get(place)
  if @so_far.held.get(place) is some(held) {
    value.bounds = if held.via is none { held.bounds } else { value.bounds.join(held.bounds) }
  }

  // What a pass makes isn't there before the first main loop.
  if not @is_in_pass() and not @handovers.is_in_thread and @loops.is_empty() {
    value.refs.retain(
      ref => @heap.objects[ref.id].is_from_setup or @form(ref) is not :collection(_)
    )
  }

  if @is_in_pass()
      and owner.is_old
      and not value.refs.is_empty()
      and not @is_assigned(owner, field, key) {
    @heap.mark_lasting(place)
    value.refs = @kept_in(place, value.refs)
  }

  value
}

// What these are to a pass that finds them in a place.
fn Walker.kept_in(edit self, place: Place, refs: [Ref]) -> List<Ref> {
  Set.of(refs.map(ref => Ref { ..ref, id: @heap.as_held_in(place, ref.id), is_old: true }))
    .into_list()
}

fn Walker.is_assigned(self, owner: Ref, field: Str, key: Path?) -> Bool {
  @assignment(owner, field, key) is some(assignment) and @so_far.assigned.has(assignment)
}

// Returns none if there's no telling which of several it is.
fn Walker.assignment(self, owner: Ref, field: Str, key: Path?) -> Assignment? {
  var assignment = Assignment { place: Place { owner: owner.id, field } }
  if @heap.objects[owner.id].is_one_of_many and @form(owner) is not :frame(_, _) {
    if owner.path == paths.unknown { return none }
    assignment.owner = owner.path
  }

  if field == items {
    assignment.key = try key
    if assignment.key == paths.unknown { return none }
  }

  assignment
}

fn Walker.store(edit self, owner: Id, field: Str, value: Value) {
  place = Place { owner, field }
  @release_place(place)
  @heap.store(
    place,
    if @is_in_pass() { value.without_paths() } else { value.without_paths().frozen() },
  )
  if @stretches.has_just_made(owner) { @heap.mark_certain(place) }
  if not @is_in_pass() { return }
  @versions.note_assignment(field)
  @note_rebuilt_tuple(place, value)
}

// Stores a value in place of the one that was there.
fn Walker.rebind(edit self, owner: Ref, field: Str, value: Value) {
  @rebind_one_of([owner], field, value)
}

fn Walker.rebind_one_of(edit self, owners: [Ref], field: Str, value: Value, key: Path? = none) {
  @note_put(owners, if key is some(path) { :key(path) } else { :field(field) }, value)
  for owner in owners { @store(owner.id, field, value) }
  slot = @slot(owners, field, key)
  @write_slot(slot, value)
  if not @is_in_pass() or not owners.any(owner => owner.is_old) { return }
  if slot.places.all(place => @heap.get(place).refs.is_empty()) { return }
  @so_far.events.push(:rebind(slot.places, slot.path, value.reached(), @line))
  if owners is [only] and @assignment(only, field, key) is some(assignment) {
    @so_far.assigned.add(assignment)
    is_new = not value.refs.any(ref => ref.is_old)
    @history.recopied[assignment.place] = if is_new {
      @heap.ancestors(value.refs.map(ref => ref.id))
    } else {
      Set()
    }
  }
}

// Whether these are a list whose own name has been given a copy of it, earlier in this pass.
// Trimming it does nothing for that copy.
fn Walker.is_superseded(self, refs: [Ref]) -> Bool {
  refs.all(ref => ref.is_old or @heap.objects[ref.id].is_from_setup) and refs.any(ref => {
    @history.recopied.any(
      (place, sources) => sources.has(ref.id)
        and @so_far.assigned.has(Assignment { place })
        and @heap.route_to(ref.id)?.places.last() == place
    )
  })
}
