// The outside functions that read a clock. All that's known of each is in its row of `named`.

pub data Dial {
  shows: Shows = :anything,
  has_fraction: Bool = false,     // Its remainders are new keys each time.
  ticks_per_second: F64? = none,  // With none, no window or ceiling can go by it.
}

// What a reading is taken for in a key, or in a rate such as `time.time() - last > 5`.
pub type Shows =
  | anything  // as any other outside call's result is
  | seconds
  | date_and_time

pub fn named(name: Str) -> Dial? {
  match name {
    "time.time" | "time.monotonic" | "time.perf_counter" => Dial {
      shows: :seconds,
      has_fraction: true,
      ticks_per_second: 1.0,
    }
    "time.time_ns" | "time.monotonic_ns" | "time.perf_counter_ns" => Dial { ticks_per_second: 1e9 }
    "time.process_time" => Dial { has_fraction: true }
    "datetime.datetime.now" | "datetime.datetime.utcnow" => Dial {
      shows: :date_and_time,
      ticks_per_second: 1.0,
    }
    "datetime.datetime.today" => Dial { shows: :date_and_time }
    "pygame.time.get_ticks" => Dial { ticks_per_second: 1e3 }
    else => none
  }
}
