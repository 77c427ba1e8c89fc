// Which of the collections that share a name the item is in.
part of fates

// A round of a loop over the objects that those are inside. One of its rounds comes to the item's.
data Call { round: Path, origin: Path, is_own: Bool }

// Whether a path leads to the collection that the item is in. Returns none if it may.
fn Follower.is_own_member(self, path: Path) -> Bool? {
  known = @scene.known()
  var found = 0, inner = path
  while known.owner(inner) is some(owner) {
    if known.way(inner) is :item(_, key, _) and @call_for(owner, key) is some(call) {
      if not call.is_own { return false }
      found += 1
    }

    inner = owner
  }

  if found == @scene.subject.depth() { true } else { none }
}

fn Follower.call_for(self, owner: Path, key: Path) -> Call? {
  copy @calls.first_where(call => call.round == key and call.origin == owner)
}

// The same for the collection that an assignment replaces.
fn Follower.is_own_home(self, targets: [Ref], spot: Spot) -> Bool? {
  if not targets.all(target => target.is_old and @scene.is_home(target.id, spot)) { return none }
  if @scene.subject.depth() == 0 { return true }
  owner = values.path_to(targets)
  if spot is not :key(_) or @scene.field_at(spot) != items { return @is_own_member(owner) }
  :key(key) = spot else return none
  if @scene.subject.depth() == 1 { @call_for(owner, key)?.is_own } else { none }
}

// Returns none unless a loop goes through the objects that the collections are inside.
fn Follower.call_on_each(edit self, round: Path, body: [Event], start: State) -> List<State>?
    fails Doubt {
  subject = @scene.subject
  heap = @scene.writes.program.heap
  :round(_, [origin]) = @scene.known().way(round) else return none
  refs = (try @scene.known().sequences.get(origin)).refs
  holds_members = refs.any(ref => heap.get(Place { owner: ref.id, field: items }).refs
    .any(each => { subject.owners.has(each.id) or subject.ids.has(each.id) }))

  if subject.depth() == 0 or not holds_members { return none }
  @calls.push(Call { round, origin, is_own: false })
  before = @any_number(body, [copy start])
  @calls[@calls.size - 1].is_own = true
  visited = @once(body, before)
  @calls[@calls.size - 1].is_own = false
  after = @any_number(body, visited)
  _ = @calls.pop()

  // It may be going through just some of them.
  named = subject.outer_places.keys().flat_map(place => heap.get(place).refs.map(ref => ref.id))
  if refs.all(ref => named.has(ref.id)) { after } else { after + before }
}
