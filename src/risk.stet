// How likely each of a log's files is to vanish while it has unread lines.
import ./habits { Habits }
import ./trail { LogFile }

// In billionths. It's for ranking files, and is only roughly a probability.
pub type Risk = Int where 0 <= it <= 1_000_000_000

const typical_line_bytes = 100.0

// The chance that a silent log speaks, so that handles that would be idle go to such logs.
const chance_of_waking = 0.001

// The pace that's assumed for reading a log that hasn't been getting read.
const min_bytes_read_per_second = 1000.0

// Returns the risk of each file, from the oldest. It's a race between the follower, which has to
// get through the older files first, and the rotations, which are taken to delete one file each.
pub fn of_files(files: [LogFile], habits: Habits, interval: Duration, now: Moment) -> List<Risk> {
  live_size = files.last()?.seen.status.size else 0
  reading_pace = max(habits.reading.per_second(), min_bytes_read_per_second)
  var risks = List<Risk>(), backlog = 0.0, older_files: Size = 0
  for file in files {
    if file.role is :generation { backlog += F64(file.unread()) }
    seconds_needed = interval.float_seconds() + backlog / reading_pace
    seconds_left = habits.seconds_to_rotation(older_files, live_size, now)
    chance =
      chance_of_unread(file, habits, interval) * seconds_needed / (seconds_needed + seconds_left)
    risks.push((chance * 1e9).ceil().to_int_clamped(0, 1_000_000_000))
    if file.misses == 0 { older_files += 1 }
  }

  risks
}

fn chance_of_unread(file: LogFile, habits: Habits, interval: Duration) -> F64 {
  if file.role is not :generation { return 0.0 }
  if file.unread() > 0 { return 1.0 }
  if file.is_complete { return 0.0 }
  expected_bytes = habits.bytes_per_second() * interval.float_seconds()
  max(expected_bytes / (expected_bytes + typical_line_bytes), chance_of_waking)
}
