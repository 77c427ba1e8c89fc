// Collections of other kinds than the plain list, dictionary, set and deque.
import ./helpers { looping }

const subclasses = """
  import collections, typing
  class Trail(list[int]):
      def __init__(self, *points):
          super().__init__(points)
          self.seen = []
      def on_visitor(self): self.append(1)
  class Short(Trail):
      def append(self, point):
          list.append(self, point)
          if len(self) > 9: del self[0]
  class Ring(collections.deque):
      def __init__(self, size): super().__init__(maxlen=size)
  class Recent(collections.OrderedDict):
      def __setitem__(self, key, value):
          super().__setitem__(key, value)
          if len(self) > 9: self.popitem(last=False)
  class Cache(dict):
      def __missing__(self, key): self[key] = key
  class Tally(collections.Counter): pass
  """

fn made_as(made: Str, body: Str) -> Text { looping("{subclasses}\na = {made}", body) }

test "a subclass is weighed as its base, with what it starts with" {
  expect made_as("Trail(1, 2)", each("a.append(1)", "a += [1]", "a.on_visitor()")) == "a 866"
  expect made_as("Trail()", "a.append(1); a = Trail(*a[-9:])") == ""
  expect made_as("Trail()", "a.seen.append(1)") == "a.seen 864"
  expect made_as("None", "a = Trail(); a.append(1)") == ""
  expect made_as("Tally()", "a[read()] += 1") == "a <=864"
}

test "its own methods run in place of the base's" {
  expect made_as("Short()", "a.append(1)") == ""
  expect made_as("Short()", "try: a.append(1)\nexcept Exception: pass") == ""
  expect made_as("Short()", "a.extend([1])") == "a 864"
  expect made_as("Ring(9)", "a.append(1)") == ""
  expect made_as("Ring(None)", "a.append(1)") == "a 864"
  expect made_as("Recent()", "a[read()] = 1") == ""
  expect made_as("Cache()", "draw(a[read()])") == "a <=864"
  expect made_as("Cache()", "draw(a[read() % 9])") == ""
}
