fn at(seconds: Int) -> Moment { Moment.from_seconds(seconds) }

// A log that filled 6,000 bytes every minute until time 120.
fn steady() -> Habits {
  var habits = Habits.new()
  for time in [0, 60, 120] { habits.learn_rotation(Rotation { size: 6000, at: at(time) }) }
  habits
}

expect steady().bytes_per_second() == 100.0
expect Habits.new().seconds_to_rotation(0, 0, at(0)) == 3600.0

test "a quiet log is expected to rotate by the clock" {
  var habits = steady()
  habits.growth.add(0.0, 1.0)
  expect habits.seconds_to_rotation(0, 100, at(170)) == 10.0
  expect habits.seconds_to_rotation(2, 100, at(170)) == 130.0
}

test "a log that has sped up is expected to rotate by size" {
  var habits = steady()
  habits.growth.add(1000.0, 1.0)
  expect habits.seconds_to_rotation(0, 4000, at(121)) == 2.0
  expect habits.seconds_to_rotation(1, 4000, at(121)) == 8.0
}

test "a log that has stopped rotating isn't expected to at any moment" {
  var habits = steady()
  habits.growth.add(0.0, 1.0)
  expect habits.seconds_to_rotation(0, 100, at(100_000)) > 90_000.0
}

test "a change of pace is learned within a couple of minutes" {
  var pace = Pace {}
  for _ in 0..600 { pace.add(10.0, 1.0) }
  expect pace.per_second().round() == 10.0
  for _ in 0..120 { pace.add(1000.0, 1.0) }
  expect 980.0 < pace.per_second() < 1000.0
}

test "rotations at the same moment, or a clock that's set back, teach no period" {
  var habits = steady()
  habits.learn_rotation(Rotation { size: 6000, at: at(each(120, 5)) })
  expect habits.period_seconds == 60.0
}
