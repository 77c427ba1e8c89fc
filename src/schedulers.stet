// The outside functions that are given one of the program's functions to run later. All that's
// known of each is in its row of `by_last_name`.

pub data Scheduler {
  runs: Timing = :callback,
  passes: Passes = :guess,
  forwards_keywords: Bool = false,  // Otherwise one such as `daemon=True` is meant for itself.
  takes_list: Bool = false,         // A list that's given by position has the function's arguments.
}

pub type Timing =
  | not_at_all
  | callback  // at any time, or not at all
  | thread
  | repeatedly(Delay)
  | once(Delay)

// `at` is its place among the arguments, if it isn't given by name.
pub data Delay {
  at: Int,
  per_second: F64 = 1.0,
  is_optional: Bool = false,  // With none, the function is called in each frame.
}

// What the function is called with. "The rest" are the arguments that follow it.
pub type Passes =
  | guess
  | the_rest
  | time_and_rest(skipped: Int)  // the time that has gone by, and all but the first few of the rest
  | packed(at: Int)              // the items of one of the rest
  | frame_and_packed             // a frame number, and the items of `fargs`
  | mouse_and_data               // an event, x, y and flags, and the first of the rest

// `name` is in full, as in `threading.Timer`, or begins with "?." if the owner isn't known.
pub fn named(name: Str) -> Scheduler {
  last = name.cut_last('.').1 else name
  match name {
    "atexit.register" => Scheduler { runs: :not_at_all }
    "threading.Timer" => Scheduler { ..by_last_name(last), takes_list: true }
    else => by_last_name(last)
  }
}

fn by_last_name(name: Str) -> Scheduler {
  match name {
    "Thread" | "Process" => Scheduler { runs: :thread }
    "submit" | "to_thread" => Scheduler {
      runs: :thread,
      passes: :the_rest,
      forwards_keywords: true,
    }
    "run_in_executor" => Scheduler { runs: :thread, passes: :the_rest }
    "after" => Scheduler { runs: :once(Delay { at: 0, per_second: 1000.0 }), passes: :the_rest }
    "ontimer" => Scheduler { runs: :once(Delay { at: 1, per_second: 1000.0 }) }
    "Timer" => Scheduler { runs: :once(Delay { at: 0 }), passes: :packed(0) }
    "call_later" => Scheduler { runs: :once(Delay { at: 0 }), passes: :the_rest }
    "FuncAnimation" => Scheduler {
      runs: :repeatedly(Delay { at: 1, per_second: 1000.0 }),
      passes: :frame_and_packed,
    }
    "schedule" => Scheduler {
      runs: :repeatedly(Delay { at: 1, is_optional: true }),
      passes: :time_and_rest(0),
      forwards_keywords: true,
    }
    "schedule_interval" => Scheduler {
      runs: :repeatedly(Delay { at: 1 }),
      passes: :time_and_rest(1),
      forwards_keywords: true,
    }
    "schedule_interval_soft" | "schedule_once" => Scheduler {
      passes: :time_and_rest(1),
      forwards_keywords: true,
    }
    "enter" | "enterabs" | "start_new_thread" => Scheduler { passes: :packed(0) }
    "add_job" => Scheduler { passes: :packed(1) }
    "partial" | "do" => Scheduler { passes: :the_rest, forwards_keywords: true }
    "setMouseCallback" => Scheduler { passes: :mouse_and_data }
    else => Scheduler { forwards_keywords: name.starts_with("schedule") }
  }
}

expect named("?.after").runs == :once(Delay { at: 0, per_second: 1000.0 })
expect named("atexit.register").runs == :not_at_all and named("?.register").runs == :callback
expect named("threading.Timer").takes_list and not named("?.Timer").takes_list
