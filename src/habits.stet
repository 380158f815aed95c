// What the follower learns about a log: how fast it grows, and when it rotates.
import bytes { Bytes }

// How long a change of pace takes to sink in.
const memory_seconds = 30.0

// How much the latest rotation counts, next to all those before it.
const rotation_weight = 0.5

// What's assumed of a log until it has been seen to rotate.
const default_period_seconds = 3600.0

// Bytes a second, averaged over the recent past.
pub type Pace { bytes: F64 = 0.0, seconds: F64 = 0.0 }

pub fn Pace.add(edit self, bytes: F64, seconds: F64) {
  fading = (-seconds / memory_seconds).exp()
  (@bytes, @seconds) = (@bytes * fading + bytes, @seconds * fading + seconds)
}

pub fn Pace.per_second(self) -> F64 {
  if @seconds > 0.0 { @bytes / @seconds } else { 0.0 }
}

// A file that its writer has left.
pub data Rotation { size: Size, at: Moment }

pub type Habits {
  pub growth: Pace = Pace {},
  pub reading: Pace = Pace {},  // how fast the follower gets through it
  pub readonly period_seconds: F64? = none,
  pub readonly full_size: F64? = none,
  rotated_at: Moment? = none,
}

pub Pace is Bytes
pub Habits is Bytes

pub fn Habits.new() -> Habits { Habits {} }

fn blend(usual: F64?, latest: F64) -> F64 {
  before = usual else return latest
  before + (latest - before) * rotation_weight
}

pub fn Habits.learn_rotation(edit self, rotation: Rotation) {
  @full_size = blend(@full_size, F64(rotation.size))
  if @rotated_at is some(previous) and rotation.at > previous {
    @period_seconds = blend(@period_seconds, (rotation.at - previous).float_seconds())
  }

  @rotated_at = rotation.at
}

// Until growth has been watched, the old files tell it.
pub fn Habits.bytes_per_second(self) -> F64 {
  if @growth.seconds > 0.0 { return @growth.per_second() }
  if @full_size is some(size) and @period_seconds is some(period) { size / period } else { 0.0 }
}

// Returns how long it takes to write that much at the present pace.
fn Habits.seconds_to_write(self, bytes: F64) -> F64 {
  pace = @bytes_per_second()
  if pace > 0.0 { bytes / pace } else { F64.infinity() }
}

// Forecasts the seconds until the log has rotated `skipped` times and then once more. It may rotate
// by the clock or by size, so this takes the sooner. A rotation that's long overdue by one of those
// isn't expected soon by it, since that can't be the log's habit any more.
pub fn Habits.seconds_to_rotation(self, skipped: Size, live_size: Size, now: Moment) -> F64 {
  period = @period_seconds else default_period_seconds
  age = (now - (@rotated_at else now)).float_seconds()
  by_clock = (period - age).abs() + period * F64(skipped)

  full_size = @full_size else return by_clock
  by_size = @seconds_to_write((full_size - F64(live_size)).abs() + full_size * F64(skipped))
  min(by_clock, by_size)
}
