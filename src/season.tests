fn lasting(days: Int, fps: Fps, visitors_per_day: Visitors) -> Season {
  opens = time.Date { year: 2027, month: 5, day: 8 }
  closes = opens.plus_days(days - 1) else panic("that's a date")
  Season { opens, closes, fps, visitors_per_day }
}

expect lasting(1, 30, 500).passes() == Runs { total: 2_592_000, visits: 500 }
expect lasting(198, 29.97, 500).passes() == Runs { total: 512_702_784, visits: 99_000 }
expect lasting(1, 0.001, 500).passes() == Runs { total: 87, visits: 87 }

test "a timer goes off no more often than there are frames" {
  expect lasting(2, 30, 0).ticks(60.0) == 2880
  expect lasting(1, 1, 0).ticks(0.01) == 86_400
}

test "the longest and busiest season can be counted" {
  season = Season {
    opens: time.Date { year: 0, month: 1, day: 1 },
    closes: time.Date { year: 9999, month: 12, day: 31 },
    fps: 1_000_000,
    visitors_per_day: 1_000_000_000,
  }

  expect season.passes() == Runs { total: 315_569_520_000_000_000, visits: 3_652_425_000_000_000 }
}

test "a stay has a day's visitors for each day or part of one, and no more than its frames" {
  season = lasting(9, 30, 500)
  expect [60, 500, 2_592_000, 2_592_001].map(frames => season.visits_in(frames))
    == [60, 500, 500, 1000]
}

expect whole_frames(lasting(1, 30, 0).frames_in(0.1)) == 3
expect whole_frames(lasting(1, 29.97, 0).frames_in(1.0)) == 30
