import ./habits { Rotation }
import ./samples { sighting }

// A log that has rotated at this period, most lately at time 0, and grows at this pace.
fn habits_of(period: Int, pace: F64) -> Habits {
  var habits = Habits.new()
  for time in [-period, 0] {
    habits.learn_rotation(Rotation { size: 1 << 40, at: Moment.from_seconds(time) })
  }

  habits.growth.add(pace, 1.0)
  habits
}

fn live(unread: Size = 0) -> LogFile { LogFile { seen: sighting(:live, "x".repeat(unread)) } }

fn rotated(unread: Size = 0) -> LogFile {
  LogFile { seen: sighting(:numbered(1), "x".repeat(unread)), is_complete: true }
}

// Returns the risk of the newest file.
fn risk(files: [LogFile], period: Int = 100, pace: F64 = 100.0, time: Int = 0) -> Risk {
  of_files(files, habits_of(period, pace), 1s, Moment.from_seconds(time))[files.size - 1]
}

test "a file that's finished and read is at no risk, and a silent live one at a little" {
  expect risk([rotated()]) == 0 and risk([LogFile { ..rotated(5), role: :late }]) == 0
  expect 0 < risk([live()], pace: 0.0) < risk([live()]) / 100
}

test "the risk is higher the sooner the file will be deleted" {
  expect risk([live()], period: 10) > risk([live()], period: 1000)
  expect risk([live()], time: 95) > risk([live()], time: 5)
  expect risk([live()]) > risk([rotated(), live()])
}

test "the risk is higher the more there is to read first" {
  expect risk([live(50_000)]) > risk([live(50)]) > risk([live()])
  expect risk([rotated(50_000), live(50)]) > risk([rotated(), live(50)])
}
