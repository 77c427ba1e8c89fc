# Notes

## Open questions
None.

## Rules that must always hold
1. A collection that's created and discarded within one pass is never reported.
2. Writing again and again to a fixed set of keys counts as bounded.
3. A removal that happens only sometimes never cancels an addition that happens every time, and one
   that can't keep up never bounds a collection. That includes one that a caught failure can skip,
   apart from the three rare failures that README.md lists under `except Exception`. A removal by a
   schedule, a window or a lifetime is sure to come, so it isn't one of these.
4. What's done to one collection never hides another that really grows. That goes for checking its
   size, for taking from it, even when the two share a name, and for giving one name a new list while
   another still holds the old one.
5. Every long-lived collection that's weighed is ranked, levels off or is bounded: exactly one of the
   three. None that grows is left out of the ranking, and the largest at closing comes first.
6. I'm never told that all is well when my program couldn't be read, or its main loop wasn't found.
7. The artist's program is only read. It's never run or changed.
8. A subclass, a queue or a tuple gets the count that a plain list or dictionary would get if used in
   the same way.
9. The same shares give the same count and wording, whether they're nested or joined, in any order.
10. A collection that can keep growing is never said to level off. So a restart never levels off what
    the program may load again.
11. At the rates that I give, a collection never holds more between passes than its "up to" ceiling.
12. A restart never raises a ceiling, and what's bounded stays bounded.

## Other rules that a user would notice
These are the ones that neither SPEC.md nor README.md gives.

**The season**
- The program runs day and night, from the start of the opening day to the end of the closing day.
- At most one visitor arrives in a frame.
- A projection includes what the collection starts with, unless that's loaded from outside.

**The main loop**
- It's a loop with no way out, or one of unknown length that sleeps or draws a frame in each round.
  If none is clearly it, the last `while` that the program reaches is taken.
- A framework's `draw`, `update` or repeating timer counts as one, and so does a thread's loop.
- A loop in a generator that's made before the main loop goes round when a pass asks it for an item,
  by `next`, `send` or a `for`. If it's endless and no pass is seen to ask, it's a main loop.
- If another loop starts it again, a way out of it is like a `continue` to a collection that was made
  before both of them.
- `--restart` doesn't lift the refusal for an inner loop, and giving any `--loop` does.
- An inner loop keeps growing a collection if that would be ranked with it as the main loop. A `break`
  in a handler is a way out by a failure.
- It's for each visitor if its head says so, or it breaks once the visitor has gone. So is one under a
  visitor condition, if it has a way out.
- It only empties a queue if it takes from one in each round, puts nothing back, and ends when that's
  empty. A `get()` that waits for the next item doesn't end it.

**Timers and threads**
- A framework's `draw` or `update`, and a `schedule` with no delay, count as the main thread's own
  loop. Timers or threads that tie for the fastest all stand in for a missing one.
- A thread that shows no wait "adds only sometimes", so its count is "up to".
- A round's sleeps are added up. What it adds goes by those that nothing skips, and what it removes
  goes by the longest that a round can wait once the collection is large. A timeout, as in
  `stop.wait(5)`, may end early, so it slows only the removals.
- Several loops may keep up between them. One that can't keep up takes nothing off the count, but the
  main loop's own removals are always taken off.
- A thread isn't sure to keep up if it has a `break` or a `return`, or is started under an `if`.
- A removal has to keep up with the waits as they're written too, and with all the threads that a
  loop of known length starts. If it doesn't, it happens only sometimes, even in the main loop.
- `len(a) == 100` isn't a size check in a loop that's slower than the one that adds.

**Rates**
- A condition, a loop or a callback is for each visitor if its names have a word such as visitor,
  face, motion, touch or button (src/clues.stet has them all). So is a loop over events. Such code
  is counted once for each visitor.
- `frame % 60 == 0`, `random.random() < 0.1` and `time.time() - last > 5` have the rates they say.
- But a check on elapsed time is a timer only for code that's sure to set that time again whenever it
  runs. For other code, such as an idle mode, it has no known rate.
- Under both a visitor condition and a timer, nested or joined, in either order, the count is the
  smaller of the two. The line is worded for that one, and for the visitor on a tie. A timer limits
  code that's nested in any other rate in the same way.
- Under another rate, a visitor condition may never hold, so its `else` is counted in full. Where
  either arm might run, the one that adds more counts.
- Under several remainders of the same counter, the count is the frames on which all of them hold.
  `frame + 1` is the same counter as `frame`. Other shares multiply. If the remainders take millions of
  frames to come round again, the count may be a little off.
- Any other rate that's joined to a condition by `and` keeps its rate, and its `else` is counted in
  full. A visitor or a timer isn't a share. Shares or timers that are joined by `or` have no known
  rate.
- Of two arms that might each run, only one's bursts count, so a count can be too low.
- Any other callback, and a `functools.partial`, is taken to run up to once in each frame.
- What's passed along with a callback is weighed as if the callback used it directly. Where the
  function that's given it isn't a known one, the lists and objects that follow the callback are taken
  for its last arguments.
- Code under a variable that's always false, such as `DEBUG`, adds nothing. A global that any
  function assigns isn't one.

**Removals**
- A reset that happens only sometimes is a removal like any other. So `trail.clear()` on a key
  press doesn't cancel an addition on every frame. Nor does dropping just some of the items, unless
  the collection levels off. Some such collections are really bounded, so the report names the line
  that wasn't counted.
- A removal behind a size check counts, since it happens every time once the collection is large.
- A removal in one arm of an `if` cancels only additions in that arm, unless the other arm has one.
- A `continue`, a `return` or a caught exception makes what it can skip happen only sometimes. A way
  out of the whole program skips nothing, and nor does an exception that no handler catches.
- Any call to another package may raise anything. A division, a lookup of a key, a position or an
  attribute, a conversion to a number, an unpacking and an assertion may raise what Python's do,
  unless the source shows that they can't. So may `math.sqrt`, `max`, `remove` and their like.
- A removal that fails, as `del a[key]` may, takes nothing out. A size check stays good if nothing
  that can fail comes between it and the addition.
- A generator may stop at any `yield`, or never start, unless a loop that can't be cut short, or
  `list` or its like, is sure to read it to its end. So may `map` and a generator expression.
- A `with` catches failures if the program's own `__exit__` may return true, or its generator has a
  handler around the `yield`.
- A removal in a callback happens only sometimes.
- A check on one collection's size counts for another when the two are in step: they gain the same
  number of items under the same conditions, and lose them likewise. Otherwise the removal happens
  only sometimes. `del ys[:len(xs) - 300]` is such a check too.
- Two calls aren't the same condition for that, even if they're written alike. Nor does a check count
  for another if it's on a deque with a `maxlen`, or on a set or a dictionary whose keys may repeat.
- Keeping a slice of limited length is a reset, unless the rest is kept too, as in `a = a + a[-3:]`.
  It isn't one either if the same new list takes in all of the old one on some other path.
- Emptying a collection isn't a reset if a whole or filtered copy of it is then put back. What's done
  to that copy between its last filling and its return counts as done to the collection, so a copy
  that's cut to a limited length bounds it. If several copies may be put back, each must be cut.
- `len(a) == 100` is a size check only if items come one at a time, and it isn't known to start past
  that size. A `maxlen` that may be None is no limit. A limit from outside is taken to stay the same.

**Levelling off**
- Only a collection that would be ranked levels off, and its shortest stay counts. A stay in seconds is
  its frames, rounded up, plus one.
- Without a restart, it's still ranked if the counting, the step or the removal can be skipped, if
  anything else can later set the counter, timer, stamp or lifetime, if it's added to from a loop over
  itself or over something that grows, or if the stay lasts the whole season.
- In a ceiling, remainders and timers add at their usual rates, rounded up. Dice and unknown conditions
  hold every time. A visitor may arrive in every frame, up to a day's visitors for each day or part of one.
- The line that a filter removes by is the one that copies the survivors, as in the ranking.
- Where items of several kinds have different lifetimes, the longest counts. A fixed key counts once.
- A function that may be called from outside, and that sets the counter, timer, stamp or lifetime,
  keeps the collection ranked. A method that the program never names is taken not to be called.
- A loop over it goes round as often as its ceiling, and what that adds to gets the ceiling's wording.
- The collections that belong to its items level off with it, unless anything else can keep them
  or those items. Keeping just the points of a trail doesn't rank the trail.

**Restarts**
- A restart's stay is DAYS days' frames, rounded up, with no frame added. If it ties with a stay of
  the program's own, "by" gives the program's line.
- At a rate such as 23.976, a day's frames reach into a second day. So a daily restart allows for two
  days' visitors, as any other stay of that length does.
- A restart can turn a ceiling's "up to" into "perhaps more than".
- A loop over a slice of a collection, or over what outside code makes from it, is a loop over itself,
  unless it only carries each item across once. So is copying one collection into another of the
  same name.
- A loop whose length goes by a counter, the time since the program began, or an array or a sprite
  group that isn't weighed, starts short again after a restart. So it counts as a loop of unknown
  length, as does one that tops a collection up.
- A collection that starts with an unknown number of items is reported as it is without `--restart`,
  even if its own stay is longer than the restart's.
- Such a collection is one that's made or replaced, at any time, with an unknown number of items
  that don't come from the program's own collections. So is one that gets an unknown number before
  the main loop, from a file or a folder that a pass reads, or under a check that holds only at
  first, such as `if not loaded`, `if frame == 0` or `if not a`.
- So are those of an object that's given loaded data by `__dict__`, `vars`, `globals`, `**` or a
  `setattr` with a computed name. Setting one named attribute from loaded data leaves the others alone.

**Where a ceiling is higher than its formula**
- A lifetime's stay is a frame longer if a pass checks, then steps, then adds.
- A remainder that holds for several frames in a row, as `frame % 100 < 50` does, counts the most that
  can fall in one stay. A remainder of anything but a steady counter holds every time.
- If a reset leaves more items than the collection started with, as `a = a[-10:]` does, those count
  in place of its starting size.
- In a loop that's faster than `--fps`, a stay is still rounded up to whole frames.
- A counter that first starts lower than it starts again has a longer first period, which is the stay.
- A loop that runs between the adding and the dropping may meet one more pass's items. That counts
  toward the ceiling of what the loop adds to.

**Collections that share a name**
- Those inside one list, or under a dictionary's computed keys, are counted together, as `rows[…]`.
  A removal, reset or size check counts only if the source shows that it reaches the one that was
  added to, or every one of them. Otherwise it happens only sometimes. The same goes for two changes
  that may each be to either of two collections.
- It's the same one if it's picked out by the same constant, or by values that haven't changed in
  between, or if it's the one that the next pass adds to. Two calls may give different keys, and so
  may two readings of a device's attribute.
- A `for` reaches every one if it can't be cut short, and goes through their container, its keys or
  positions, a whole copy, or what they were made from. It takes from each just once. A `while`, or
  a line for each of them, isn't seen to reach them all.
- Two that share a name are never in step.

**One collection with two names**
- If one name may be given another list, and the other isn't sure to be given it too, each name has a
  list of its own. What's added or removed by way of a name counts for that name alone. Only a ceiling
  counts what's added by both, since they may still be one list.
- The second name keeps up if it's given the first one's list in every pass, or after each time that
  the first is given a new one. So does a new object that's made to hold it.
- The old list goes by the name that holds it, as `recorder.log`. If only a saved method or a callback
  holds it, it goes by its first name, which may then be in the report twice.
- Once a name has been given a copy of its list, trimming the old list takes nothing from the copy.

**Other kinds of collection**
- A subclass of a list, a dictionary, a set, a deque or a queue is weighed and labeled as its base,
  and its own methods run in place of the base's.
- The standard queues are those of `queue`, `asyncio` and `multiprocessing`. A `maxsize` from outside
  is taken to be positive. One that the source shows may be 0 or less is no limit.
- A loop that takes items until a handler ends it empties the collection, if nothing else can end it.
  Once a `try` has taken from a queue, only a queue is taken to raise its `queue.Empty`.
- A tuple that starts as another name's, as in `path = EMPTY`, is said to be made on that line.
- "Not weighed" gives the first line that adds to it in a pass, even if it's trimmed too. A sprite is
  added to the groups that it's made with, or that its own `add` is given.

**Keys**
- Constants, remainders of whole numbers, the items of a fixed collection, whatever is worked out
  before the main loop, and an event's `key`, `button` or `note` are fixed sets of keys.
- So are an enumeration's members, names and values, and a whole number that's kept between
  constants: by a clamp, by a check that nothing can skip, or by starting afresh in each pass. A
  counter that goes back only sometimes, or that can step over an `==` check, still grows.
- A constant that can't be read from the source, or a number from code that isn't read, is taken to be
  whole.
- A fraction is shown by a constant, `/`, the clock, `random` or `math`. One that's only a starting
  value isn't a step. A format such as `.2f` rounds it, as `round` does.
- A fraction's remainder is a fixed set once it's rounded or made whole, or if its steps and divisor
  are multiples of an eighth.
- A key that holds the date (the month and the day, or the day of the year) adds one item for each
  day, hour, minute or second, whichever is its finest part, and never more often than it's written.
  Where the clock sets the pace, its line says "adds at intervals". Without the date, those parts,
  the weekday and the year are a fixed set. Text and numbers are alike, and `int(time.time())` holds
  the date. Anything's `.hour` or `.day` is taken to come from the clock.
- A random number from more than a million choices is a new key each time.

**What it can't see**

These are in addition to the wrong answers that README.md lists.
- The collections inside a list or a dictionary are reported when the objects that hold them are
  dropped one by one, unless that list or dictionary levels off. So are lists that are trimmed by
  `for each in (a, b)`.
- Code that isn't read is taken not to change an item's stamp or lifetime. It's taken to keep an item
  only if it's called `add`, `insert`, `put` or `register`, or is given one of the item's methods.
- A constant that's changed only by a function that nothing was seen to call is taken to stay the same.
- A fixed key is taken to stay in its dictionary, and so is a key that came from it. Growth is missed
  if `popitem` keeps taking the fixed key, or `pop(key, None)` is given one that has already gone.
- Putting a copy back is missed if the collection was emptied an item at a time, or if the copy goes
  back by `while kept:` or by an assignment that follows `clear()`.
- An object or a dictionary that's replaced in each pass is taken to be gone with its lists, even if
  another name still holds that whole object.
- A removal in another process is taken for a thread's, and a coroutine runs even if it isn't awaited.
- A number that's kept in range by reversing its step, and not by setting it back, seems to grow.
- A timer's rate isn't recognized if the time that has passed is first put in a variable, so its
  count is "up to" every frame. It still counts as a schedule.
- It doesn't see what code that isn't read does to a collection, or a collection that's kept in such
  a module or deep inside one of its objects. Nor does it see a `UserList` or a `UserDict`.
- It doesn't follow strings, `lru_cache`, `exec`, `getattr` with a computed name, a name that `case`
  captures, a decorator that returns an object, `__next__` in a `for`, or the function that's given to
  `filter` or `sorted`. The report lists the imports that it didn't read, and the functions that
  may add to something but that it never saw called.
