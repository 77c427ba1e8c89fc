// How long the program runs, and how busy it is.
import time
import ./balance { Amount, Runs, Share }

// The upper limits are far beyond any real show, and keep a season's totals within an Int.
pub type Fps = Decimal(3) where 0 < it <= 1_000_000, "has to be above 0, and at most 1,000,000"
pub type Visitors = Int where 0 <= it <= 1_000_000_000, "has to be from 0 to 1,000,000,000"
pub type Days = Int where it >= 1

pub data Season {
  opens: time.Date,
  closes: time.Date,
  fps: Fps,
  visitors_per_day: Visitors,
  restart: Days? = none,  // how long the program runs between restarts, if any comes
} where opens <= closes

const seconds_per_day = 24 * 60 * 60

// The opening day and the closing day both count.
pub fn Season.days(self) -> Amount {
  claim result == time.days_between(@opens, @closes) + 1 and result >= 1

  time.days_between(@opens, @closes) + 1
}

// The program runs day and night.
pub fn Season.frames(self) -> Amount {
  claim result == (@fps.units * 86_400 * @days() + 999) / 1000 and result >= 1

  @frames_in_days(@days())
}

pub fn Season.frames_between_restarts(self) -> Amount? {
  claim if @restart is some(days) {
    result == (@fps.units * 86_400 * days + 999) / 1000
  } else {
    result is none
  }

  @frames_in_days(try @restart)
}

fn Season.frames_in_days(self, days: Amount) -> Amount {
  @fps.units.mul_div(days * seconds_per_day, 1000, :ceiling) else panic("the rate has a limit")
}

pub fn Season.visitors(self) -> Amount { @days() * @visitors_per_day }

// Visitors who arrive during the same frame are seen as one.
pub fn Season.passes(self) -> Runs {
  claim result.total == @frames() and result.visits == min(@days() * @visitors_per_day, @frames())
  claim result.rounds == 1 and not result.may_miss_visitors

  Runs { total: @frames(), visits: min(@visitors(), @frames()) }
}

// The nearest whole number of frames, and at least one.
pub fn Season.share_of_frames(self, fraction: F64) -> Share {
  claim result.part >= 1  // However rare a line is, it isn't rounded away.

  frames = @frames()
  Share { part: (F64(frames) * fraction).round().to_int_clamped(1, frames), whole: frames }
}

// How many times a timer with this period goes off, which is at most once in a frame.
pub fn Season.ticks(self, period_seconds: F64) -> Amount {
  claim 1 <= result <= @frames()

  (F64(@days() * seconds_per_day) / period_seconds).round().to_int_clamped(1, @frames())
}

// The same for a loop with this wait, however short.
pub fn Season.rounds(self, wait: F64) -> Amount {
  (F64(@days() * seconds_per_day) / wait).round().to_int_clamped(1, Int.max_value())
}

// The same, counting one that closing cuts short.
pub fn Season.rounds_begun(self, wait: F64) -> Amount {
  whole_frames(F64(@days() * seconds_per_day) / wait)
}

pub fn Season.frame_seconds(self) -> F64 { 1000.0 / F64(@fps.units) }

pub fn Season.frames_in(self, seconds: F64) -> F64 { seconds * F64(@fps.units) / 1000.0 }

// Rounds up, but not for the error in a float, as in 0.1 * 30.
pub fn whole_frames(frames: F64) -> Amount {
  (frames * (1.0 - 1e-12)).ceil().to_int_clamped(0, Int.max_value())
}

// A visitor may arrive in every frame, up to a day's visitors for each day or part of one.
pub fn Season.visits_in(self, frames: Amount) -> Amount {
  claim result <= frames
  claim result >= min(frames, @visitors_per_day)

  days = frames.mul_div(1000, @fps.units * seconds_per_day, :ceiling) else return frames
  min(frames, days.checked_mul(@visitors_per_day) else frames)
}
