// Whether an item can multiply, which can be asked with more leeway than whether it's dropped.
part of fates

// Whether a loop over the collection, or over what's made from it, may add to it.
pub fn may_multiply(scene: Scene, leeway: Leeway) -> Bool {
  // What outside code makes from the collection may have the item too.
  var start = State {}
  for id in scene.own {
    if scene.writes.program.heap.objects[id].form is :outside(_, _) {
      start.holders[:copy(id)] = Holding {}
    }
  }

  // The second search tells apart the ways that the first one joins.
  has_doubt(scene, leeway, start) and has_doubt(scene, Leeway {}, start)
}

fn has_doubt(scene: Scene, leeway: Leeway, start: State) -> Bool {
  for loop_at in 0..scene.passes.size {
    var follower = Follower { scene, premise: :nothing, leeway, kind: none, states: [start] }
    follower.follow(loop_at) catch Doubt(_) { return true }
  }

  false
}

// Joins the ways that go on from the same point. The item is then wherever any of them left it.
fn merged(take states: List<State>) -> List<State> {
  var found = List<State>()
  for state in take states {
    edit same = found.first_where(other => {
      other.left == state.left
        and other.has_left_loop == state.has_left_loop
        and other.has_item() == state.has_item()
    }) else {
      found.push(State { ..state, flags: Map() })
      continue
    }

    for holder, holding in state.holders { same.holders[holder] = holding }
    same.installed.add_all(state.installed)
    same.is_replaced = same.is_replaced or state.is_replaced
  }

  found
}

fn Follower.only_overwrites(self, targets: [Ref], spot: Spot, item: Item) -> Bool {
  objects = @scene.writes.program.heap.objects
  is_by_position = spot is :key(_) and targets.all(ref => {
    @scene.subject.ids.has(ref.id) and objects[ref.id].form is :collection(:list | :deque)
  })

  @leeway.allows_overwriting and (item.has_old_key or is_by_position)
}

// Whether a member is given a name without being copied, or its copy takes its own place.
fn Follower.only_puts_back(self, note: Note, source: Holder?, holding: Holding) -> Bool {
  if not @leeway.allows_putting_back { return false }
  if source is not some(:copy(_)) { return true }
  (owner, spot, _) = notes.reading(holding.member, @scene.known()) else return false
  owner == values.path_to(note.targets) and note.act is :put(written, _) and written == spot
}

fn Follower.is_from_setup(self, id: Id) -> Bool {
  is_made_again = @leeway.allows_remaking and @scene.subject.next_versions.has(id)
  @scene.writes.program.heap.objects[id].is_from_setup and not is_made_again
}
