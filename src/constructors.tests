// Collections that come from the standard library.
import ./helpers { looping }

fn made_by(maker: Str, body: Str) -> Text {
  looping("import collections, heapq\na = {maker}", body)
}

test "a deque is bounded only if it has a maxlen" {
  expect made_by("collections.deque(maxlen=9)", "a.append(1)") == ""
  expect made_by("collections.deque([], 9)", "a.appendleft(1)") == ""
  expect made_by("collections.deque(maxlen=None)", "a.append(1)") == "a 864"
  expect made_by("collections.deque()", "a.append(1); a.popleft()") == ""
  expect made_by("[]", "a.append(1); a = list(collections.deque(a, 9))") == ""
}

test "a defaultdict or a Counter grows when it's only looked at or updated" {
  expect made_by("collections.defaultdict(int)", "print(a[read()])") == "a <=864"
  expect made_by("collections.Counter()", "a[read()] += 1") == "a <=864"
  expect made_by("collections.Counter()", "a.update([read() % 9])") == ""
  expect made_by("collections.defaultdict(int)", "a[read() % 9] += 1") == ""
  expect made_by("dict(x=0)", "a[read()] += 1") == ""
}

test "the lists in a defaultdict grow until they or it are cleared" {
  fill = "a[read() % 9].append(1)\n"
  expect made_by("collections.defaultdict(list)", fill) == "a[…] 864"
  expect made_by("collections.defaultdict(list)", fill + "a.clear()") == ""
  expect made_by("collections.defaultdict(list)", fill + "for b in a.values(): b.clear()") == ""
  expect made_by("collections.defaultdict(list)", fill + "if ready(): a.clear()") == "a[…] 864"
  expect made_by(`{"x": [], "y": []}`, `a["x"].append(1)` + "\nfor b in a.values(): b.clear()")
    == ""
}

test "the standard functions pass a collection's items along" {
  expect made_by("[]", "a.append(1); a = sorted(a)") == "a 864"
  expect made_by("[]", "a.append(1); a = list(filter(None, map(abs, a)))") == "a 864"
  expect made_by("[]", "a.append(1); a = sorted(a)[:9]") == ""
  expect made_by("[[], []]", "for i, b in enumerate(a): b.append(i)") == "a[…] 1728"
  expect made_by("[]", "heapq.heappush(a, 1)\nif len(a) > 9: heapq.heappop(a)") == ""
  expect made_by("[]", "heapq.heappush(a, 1)") == "a 864"
  expect looping(
    "a = \{}; words = file.read().split()",
    "for i, w in enumerate(words): a[i, w] = 1",
  ) == ""
}

test "a maxlen that may be None is no limit" {
  expect made_by("collections.deque(maxlen=None if archiving() else 9)", "a.append(1)") == "a 864"
  expect made_by("collections.deque(maxlen=None if False else 9)", "a.append(1)") == ""
}
