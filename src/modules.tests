// Programs in several files.
import ./helpers { growing_in }

const memory = """
  seen = []
  def remember(): seen.append(1)
  def forget():
      global seen
      seen = []
  if __name__ == "__main__":
      while True: remember(); remember()
  """

fn with_memory(imports: Str, body: Str) -> Text {
  piece = "{imports}\nif __name__ == '__main__':\n  while True: {body}"
  growing_in([("art/piece.py", piece), ("art/parts/memory.py", memory)])
}

test "each form of import is followed" {
  expect with_memory("import memory", "memory.remember()") == "seen 864"
  expect with_memory("import parts.memory", "parts.memory.remember()") == "seen 864"
  expect with_memory("from parts import memory as m", "m.seen.append(1)") == "seen 864"
  expect with_memory("from .memory import remember", "remember()") == "seen 864"
  expect with_memory("from memory import *", "remember()") == "seen 864"
  expect with_memory("", "import memory; memory.remember()") == "seen 864"
}

test "each file has its own globals" {
  expect with_memory("import memory", "memory.remember(); memory.forget()") == ""
  expect with_memory("import memory", "memory.remember(); memory.seen = []") == ""
  expect with_memory("import memory", "memory.remember(); seen = []") == "seen 864"
}

test "files may import each other" {
  piece = "import other\nlog = []\nwhile True: other.note()"
  expect growing_in([
    ("piece.py", piece),
    ("other.py", "import piece\ndef note(): piece.log.append(1)"),
  ]) == "log 864"
}
