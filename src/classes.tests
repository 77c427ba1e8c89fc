// Collections that live in the program's own objects.
import ./helpers { looping }

const classes = """
  class Trail:
      shared = []
      def __init__(self, limit=9):
          self.points = []
          self.limit = limit
      def add(self): self.points.append(1)
      def __len__(self): return len(self.points)
      @property
      def is_full(self): return len(self) > self.limit
      def trim(self):
          if self.is_full: self.points = self.points[1:]
      @classmethod
      def share(cls): cls.shared.append(1)
  class ShortTrail(Trail):
      def add(self):
          super().add()
          self.trim()
  left = Trail(); right = Trail(); short = ShortTrail()
  """

test "each instance has its own lists" {
  expect looping(classes, "left.add(); right.add(); right.trim()") == "left.points 864"
  expect looping(classes, "short.add()") == ""
  expect looping(classes, "left.add(); left.points = []") == ""
  expect looping(classes, "left.share(); Trail.share()") == "Trail.shared 1728"
  expect looping(classes + "\nadd = left.add", "add()") == "left.points 864"
}

test "an instance that's created and discarded within one pass isn't reported" {
  expect looping(classes, "trail = Trail(); trail.add(); Trail().add()") == ""
  expect looping(classes, "left.spare = Trail(); left.spare.add()") == ""
  expect looping(classes, "left.add(); left = Trail()") == ""
  expect looping(classes, "left.add()\nif ready(): left = Trail()") == "left.points 864"
}

test "the lists in many instances are counted together" {
  many = classes + "\nall = [Trail() for _ in range(5)]"
  expect looping(many, "for each in all: each.add()") == "all[…].points 4320"
  expect looping(many, "for each in all: each.add(); each.trim()") == ""
}

test "a method that may be another object's runs only sometimes" {
  expect looping(classes, "left.add()\n(left if x() else right).trim()") == "left.points 864"
  expect looping(classes, "for each in left, right: each.add(); each.trim()") == ""
  expect looping(classes, "left.add()\n(left if x() else right).points = []") == "left.points 864"
}

test "dataclasses and namespaces hold lists too" {
  state = "@dataclass\nclass State:\n  name: str\n  log: list = field(default_factory=list)\na = State('a')"
  expect looping(state, "a.log.append(1); State('b').log.append(1)") == "a.log 864"
  expect looping("import types\na = types.SimpleNamespace(log=[])", "a.log.append(1)")
    == "a.log 864"
}

test "very many lists from one line are each kept apart" {
  names = List.filled_by(100, number => "trail{number}")
  setup = classes + "\n" + names.map(name => "{name} = Trail()").join("\n")
  expect looping(setup, "trail0.add(); trail1.trim()") == "trail0.points 864"
  expect looping(setup, "trail99.add()") == "trail99.points 864"
}

const special = """
  class Log:
      def __init__(self): self.lines = []
      def __iter__(self): yield self.lines
      def __iadd__(self, line): self.lines.append(line); return self
      def __delitem__(self, at): del self.lines[at]
      def note(self): __lines = self.lines; __lines.append(1)
      @property
      def last(self): return self.lines[-1]
      @last.setter
      def last(self, line): self.lines.append(line)
      @cached_property
      def spare(self): return []
  log = Log()
  """

test "a list is followed through the methods that Python calls by itself" {
  add = each(
    "log.last = 1",
    "log += 1",
    "for lines in log: lines.append(1)",
    "log.note()",
    "getattr(log, 'lines').append(1)",
  )
  expect looping(special, add) == "log.lines 864"
  expect looping(special, "{add}\ndel log[0]") == ""
  expect looping(special, "log.spare.append(1)") == "log.spare 864"
}

expect looping("class Log(NamedTuple):\n  lines: list\nlog = Log([])", "log.lines.append(1)")
  == "log.lines 864"

expect looping("a = dict.fromkeys(['x', 'y'], 0)", "a[read()] = 1") == "a 866"
