import bytes
import system { FakeLog }
import ./fake_folder { FakeFolder }
import ./folder { Folder }
import ./followed { FollowedLog }
import ./follower { Settings }

with Folder = FakeFolder {}, Log = FakeLog.new()

// What one run leaves for the next.
data Job { logs: List<FollowedLog> = [], lead: Size? = none }

const lines_per_turn = 4

// Returns the rows of a run. Each line is meant to have four bytes.
fn Job.run(edit self, size: RowLimit) -> List<Text> {
  var follower = Follower.new(Settings { turn_size: 4 * lines_per_turn }, @logs)
  var batch = Batch(size, @lead), stream = List<u8>()
  follower.survey()
  loop {
    before = (stream.size, follower.unpacking_steps)
    stream.append(batch.next_lines(edit follower))
    if (stream.size, follower.unpacking_steps) == before { break }
  }

  follower.let_go()
  @logs = bytes.try_decode<List<FollowedLog>>(bytes.encode(follower.logs)) else panic("it reads")
  @lead = batch.next_lead(follower)
  stream.utf8_lossy().lines().map(row => copy row)
}

// Returns the first letter of each row's label.
fn Job.labels(edit self, size: RowLimit) -> Text {
  @run(size).map(row => row.first_bytes(1)).join("")
}

fn numbers(count: Int) -> Text { List.filled_by(count, n => "{n.zero_pad(3)}\n").join("") }

test "a chatty scooter doesn't fill every batch" {
  var job = Job {}
  Folder.write("a.log", numbers(100))
  Folder.write("b.log", numbers(1))
  expect job.labels(4) == "aaaa" and job.labels(4) == "baaa"

  for name in ["b.log", "c.log"] { Folder.write(name, numbers(1)) }
  expect job.labels(4) == "bcaa" and job.labels(4) == "aaaa"
}

test "a scooter doesn't get just the end of every batch" {
  var job = Job {}
  for name in ["a.log", "b.log"] { Folder.write(name, numbers(100)) }
  expect List.filled_by(4, _ => job.labels(5)) == ["aaaab", "aaaab", "bbbba", "aaaab"]
}

test "after a batch that wasn't full, the turns start at the first log" {
  var job = Job {}
  for name in ["a.log.1", "a.log", "b.log"] { Folder.write(name, numbers(1)) }
  expect job.labels(4) == "aba"

  for name in ["a.log", "b.log"] { Folder.write(name, numbers(1)) }
  expect job.labels(4) == "ab"
}
