// Collections that live in the program's own objects.
import ./helpers { looping }

const classes = """
  class Trail:
      shared = []
      def __init__(self, limit=9):
          self.points = []
          self.limit = limit
      def add(self): self.points.append(1)
      def __len__(self): return len(self.points)
      @property
      def is_full(self): return len(self) > self.limit
      def trim(self):
          if self.is_full: self.points = self.points[1:]
      @classmethod
      def share(cls): cls.shared.append(1)
  class ShortTrail(Trail):
      def add(self):
          super().add()
          self.trim()
  left = Trail(); right = Trail(); short = ShortTrail()
  """

test "each instance has its own lists" {
  expect looping(classes, "left.add(); right.add(); right.trim()") == "left.points 864"
  expect looping(classes, "short.add()") == ""
  expect looping(classes, "left.add(); left.points = []") == ""
  expect looping(classes, "left.share(); Trail.share()") == "Trail.shared 1728"
  expect looping(classes + "\nadd = left.add", "add()") == "left.points 864"
}

test "an instance that's created and discarded within one pass isn't reported" {
  expect looping(classes, "trail = Trail(); trail.add(); Trail().add()") == ""
  expect looping(classes, "left.spare = Trail(); left.spare.add()") == ""
  expect looping(classes, "left.add(); left = Trail()") == ""
  expect looping(classes, "left.add()\nif ready(): left = Trail()") == "left.points 864"
}

test "the lists in many instances are counted together" {
  many = classes + "\nall = [Trail() for _ in range(5)]"
  expect looping(many, "for each in all: each.add()") == "all[…].points 4320"
  expect looping(many, "for each in all: each.add(); each.trim()") == ""
}

test "a method that may be another object's runs only sometimes" {
  expect looping(classes, "left.add()\n(left if x() else right).trim()") == "left.points 864"
  expect looping(classes, "for each in left, right: each.add(); each.trim()") == ""
  expect looping(classes, "left.add()\n(left if x() else right).points = []") == "left.points 864"
}

test "dataclasses and namespaces hold lists too" {
  state = "@dataclass\nclass State:\n  name: str\n  log: list = field(default_factory=list)\na = State('a')"
  expect looping(state, "a.log.append(1); State('b').log.append(1)") == "a.log 864"
  expect looping("import types\na = types.SimpleNamespace(log=[])", "a.log.append(1)")
    == "a.log 864"
}

test "very many lists from one line are each kept apart" {
  names = List.filled_by(100, number => "trail{number}")
  setup = classes + "\n" + names.map(name => "{name} = Trail()").join("\n")
  expect looping(setup, "trail0.add(); trail1.trim()") == "trail0.points 864"
  expect looping(setup, "trail99.add()") == "trail99.points 864"
}
