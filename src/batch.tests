import bytes
import gzip
import system { FakeLog }
import ./fake_folder { FakeFolder }
import ./folder { Folder }
import ./followed { FollowedLog }
import ./follower { Settings }

with Folder = FakeFolder {}, Log = FakeLog.new()

// What one run leaves for the next.
data Job { logs: List<FollowedLog> = [], lead: Size? = none }

const lines_per_turn = 4

// Returns the rows of a run. Each line is meant to have four bytes.
fn Job.run(edit self, size: RowLimit) -> List<Text> {
  var follower = Follower.new(Settings { turn_size: 4 * lines_per_turn }, @logs)
  var batch = Batch(size, @lead), stream = List<u8>()
  follower.survey()
  loop {
    before = (stream.size, follower.unpacking_steps)
    stream.append(batch.next_lines(edit follower))
    if (stream.size, follower.unpacking_steps) == before { break }
  }

  follower.let_go()
  @logs = bytes.try_decode<List<FollowedLog>>(bytes.encode(follower.logs)) else panic("it reads")
  @lead = batch.next_lead(follower)
  stream.utf8_lossy().lines().map(row => copy row)
}

// Returns the first letter of each row's label.
fn Job.labels(edit self, size: RowLimit) -> Text {
  @run(size).map(row => row.first_bytes(1)).join("")
}

fn numbers(count: Int) -> Text { List.filled_by(count, n => "{n.zero_pad(3)}\n").join("") }

test "a chatty scooter doesn't fill every batch" {
  var job = Job {}
  Folder.write("a.log", numbers(100))
  Folder.write("b.log", numbers(1))
  expect job.labels(4) == "aaaa" and job.labels(4) == "baaa"

  for name in ["b.log", "c.log"] { Folder.write(name, numbers(1)) }
  expect job.labels(4) == "bcaa" and job.labels(4) == "aaaa"
}

test "a scooter doesn't get just the end of every batch" {
  var job = Job {}
  for name in ["a.log", "b.log"] { Folder.write(name, numbers(100)) }
  expect List.filled_by(4, _ => job.labels(5)) == ["aaaab", "aaaab", "bbbba", "aaaab"]
}

test "after a batch that wasn't full, the turns start at the first log" {
  var job = Job {}
  for name in ["a.log.1", "a.log", "b.log"] { Folder.write(name, numbers(1)) }
  expect job.labels(4) == "aba"

  for name in ["a.log", "b.log"] { Folder.write(name, numbers(1)) }
  expect job.labels(4) == "ab"
}

test "a gzipped file isn't left out because others fill each batch while it's unpacked" {
  var job = Job {}
  Folder.write_bytes("a.log.1.gz", gzip.compress(numbers(100)))
  Folder.write("b.log", numbers(100))

  // The first batch doesn't wait for it, and in the second, b's lines come while it's measured.
  expect job.labels(6) == "bbbbbb" and job.labels(6) == "bbbaaa"
}

type BatchSize = Int where 1 <= it <= 20
type LineCount = Int where 0 <= it <= 40
data Scooter { gzipped: LineCount, plain: LineCount }
type Fleet = List<Scooter> where it.size <= 5

test "batches give every line once and in order, and no log waits for more than a round" (
  fleet: Fleet,
  first_size: BatchSize,
  other_sizes: List<BatchSize>,
) {
  texts = fleet.map(scooter => numbers(scooter.gzipped + scooter.plain))
  for index, scooter in fleet {
    old_lines = texts[index].first_bytes(4 * scooter.gzipped)
    if scooter.gzipped > 0 {
      Folder.write_bytes("{index}.log.1.gz", gzip.compress(old_lines))
    }

    Folder.write("{index}.log", texts[index].trim_prefix(old_lines))
  }

  sizes = [first_size] + other_sizes
  var job = Job {}, printed = List<Text>.filled(fleet.size, ""), waits = List.filled(fleet.size, 0)
  var left = fleet.sum(scooter => scooter.gzipped + scooter.plain), runs = 0
  while left > 0 {
    size = sizes[runs % sizes.size]
    rows = job.run(size)
    expect rows.size == min(size, left)
    left -= rows.size
    runs += 1

    for index, text in texts {
      own = rows.filter_map(row => row.strip_prefix("{index}\t").map(line => "{line}\n"))
      printed[index].add(own.join(""))
      waits[index] = if own.is_empty() and printed[index] != text { waits[index] + 1 } else { 0 }
      expect waits[index] <= fleet.size
    }

    expect job.logs.sum(log => log.tally.read_bytes) == printed.sum(text => text.size)
    expect job.logs.all(log => log.tally.lost_bytes == 0 and log.tally.gaps == 0)
  }

  expect printed == texts and job.run(first_size) == []
}
