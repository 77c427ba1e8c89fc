// A stretch is some code that runs all together or not at all, with the calls that it makes.
import ./values { Id }

pub type Stretches {
  pub readonly current: Int = 0,
  latest: Int = 0,
  open: List<Int> = [0],             // those around this code
  made_in: Map<Id, Int> = Map(),     // the stretch in which each object was made
  generators: Map<Id, Int> = Map(),  // the same for each generator
}

pub fn Stretches.new() -> Stretches { Stretches {} }

// Returns the one around it, which `end` has to be given.
pub fn Stretches.begin(edit self) -> Int {
  @latest += 1
  @open.push(@latest)
  replace(edit @current, @latest)
}

pub fn Stretches.end(edit self, outer: Int) {
  _ = @open.pop()
  @current = outer
}

// A call's body is walked apart, but it's in its caller's stretch.
pub fn Stretches.rejoin(edit self, caller: Int) { @current = caller }

pub fn Stretches.is_open(self, stretch: Int) -> Bool { @open.has(stretch) }

pub fn Stretches.note_object(edit self, id: Id) { @made_in[id] = @current }

pub fn Stretches.has_just_made(self, id: Id) -> Bool { @made_in.get(id) == @current }

pub fn Stretches.note_generator(edit self, id: Id) { @generators[id] = @current }

pub fn Stretches.is_generator(self, id: Id) -> Bool { @generators.has(id) }

pub fn Stretches.has_just_made_generator(self, id: Id) -> Bool { @generators.get(id) == @current }
