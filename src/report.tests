import time
import ./subjects { Subject }
import ./syntax { Parser }

fn finding(name: Str, number: Int, take outlook: Outlook) -> Finding {
  subject = Subject { name, kind: :list, made_at: Line { file: 0, number } }
  Finding { subject, outlook, entries: [] }
}

fn levelled(name: Str, number: Int, ceiling: Int, is_open_ended: Bool = false) -> Finding {
  removed_at = Line { file: 0, number: 9 }
  finding(name, number, :levels_off(Level { ceiling, is_open_ended, removed_at }))
}

test "what levels off is listed highest first, between the all-clear and what's bounded" {
  sources: List<Source> = [Source { path: "a.py", tree: Parser.parse("while True: pass") }]
  day = time.Date { year: 2027, month: 5, day: 8 }
  season = Season { opens: day, closes: day, fps: 1, visitors_per_day: 0 }
  findings: List<Finding> = [
    finding("ring", 1, :bounded),
    levelled("one", 2, 1),
    levelled("later", 4, 640),
    levelled("earlier", 3, 640),
    levelled("most", 5, 1200, is_open_ended: true),
  ]

  expect write(sources, walk.follow(sources), season, findings).ends_with("""
    No collection appears to grow without bound.

    Levels off: most (list, a.py:5) at perhaps more than 1,200 items, by a.py:9
    Levels off: earlier (list, a.py:3) at up to 640 items, by a.py:9
    Levels off: later (list, a.py:4) at up to 640 items, by a.py:9
    Levels off: one (list, a.py:2) at up to 1 item, by a.py:9
    Bounded: ring

    """)
}
