// Gzipped files, as the whole follower meets them.
import bytes
import gzip
import system { FakeLog }
import ./fake_folder { FakeFolder, Step }
import ./folder { Folder }
import ./followed { Tally }
import ./follower { Follower, Settings }

with Folder = FakeFolder {}, Log = FakeLog.new()

fn new_follower(max_held: Size = 0) -> Follower {
  Follower.new(Settings { max_held, turn_size: 64 })
}

// Returns what there is to print, with a space in place of a's label and of each line's end.
fn Follower.catch_up(edit self) -> Text {
  @survey()
  var stream = List<u8>()
  loop {
    before = (stream.size, @unpacking_steps)
    stream.append(@next_lines())
    if (stream.size, @unpacking_steps) == before { break }
  }

  @survey()
  stream.utf8_lossy().lines().map(line => line.trim_prefix("a\t")).join(" ")
}

fn Follower.restart(edit self) {
  @let_go()
  logs = bytes.try_decode<List<FollowedLog>>(bytes.encode(@logs)) else panic("it reads")
  self = new_follower().with_logs(logs)
}

fn Follower.with_logs(self, take logs: List<FollowedLog>) -> Follower {
  Follower.new(@settings, logs)
}

fn Follower.tally(self) -> Tally { @logs[0].tally }

fn write_packed(name: Str, text: Str) { Folder.write_bytes(name, gzip.compress(text)) }

fn numbers(start: Int, end: Int) -> Text {
  List.filled_by(end - start, n => "{start + n}\n").join("")
}

fn spaced(text: Str) -> Text { text.lines().join(" ") }

test "gzipped files are read in their places, through all of their members" {
  write_packed("a.log.3.gz", "one\n")
  for line in ["two\n", "three\n"] { write_packed("a.log.2.gz", line) }
  Folder.write("a.log.1", "four\n")
  Folder.write("a.log", "five\n")
  var follower = new_follower()
  expect follower.catch_up() == "one two three four five"
  expect follower.tally() == Tally { read_bytes: 24 }
}

test "a log may have only gzipped files, and its last half line waits for a newer one" {
  write_packed("a.log-20270108.gz", "one\ntw")
  write_packed("a.log-20270109.gz", "three\nfo")
  var follower = new_follower()
  expect follower.catch_up() == "one tw three" and follower.logs[0].trail.unread(:generation) == 2

  Folder.write("a.log", "five\n")
  expect follower.catch_up() == "fo five"
}

test "while both names are there, only the plain one counts" {
  Folder.write("a.log.1", "plain\n")
  write_packed("a.log.1.gz", "packed\n")
  var follower = new_follower()
  expect follower.catch_up() == "plain" and follower.logs[0].trail.files.size == 1
}

test "a long line in a gzipped file comes in pieces" {
  write_packed("a.log.1.gz", "{"x".repeat(70)}\n")
  var follower = new_follower()
  expect follower.catch_up() == "a+\t{"x".repeat(64)} xxxxxx"
}

test "a gzipped file is read on from its place after renumbering or a restart" {
  Folder.has_birth_times = each(true, false)
  write_packed("a.log.1.gz", numbers(0, 500))
  var follower = new_follower(), stream = List<u8>()
  follower.survey()
  while stream.size < 1000 { stream.append(follower.next_lines()) }

  Folder.apply(:rename("a.log.1.gz", each("a.log.2.gz", "kept.gz")))
  if each(false, true) { follower.restart() }
  expect follower.catch_up() == spaced(numbers(stream.utf8_lossy().lines().size, 500))
  expect follower.tally() == Tally { read_bytes: numbers(0, 500).size }
}

test "a finished file isn't unpacked again" {
  write_packed("a.log.1.gz", "one\n")
  var follower = new_follower()
  expect follower.catch_up() == "one"

  follower.restart()
  Folder.apply(:rename("a.log.1.gz", "a.log.2.gz"))
  Folder.write("a.log", "two\n")
  expect follower.catch_up() == "two" and follower.unpacking_steps == 0
}

test "a member that's added later is read too" {
  write_packed("a.log.1.gz", "one\n")
  var follower = new_follower()
  expect follower.catch_up() == "one"
  write_packed("a.log.1.gz", "two\n")
  expect follower.catch_up() == "two"
}

test "a gzipped file that turns up after a newer one was begun is late" {
  Folder.write("a.log", "two\n")
  var follower = new_follower()
  expect follower.catch_up() == "two"
  write_packed("a.log.1.gz", "one\n")
  expect follower.catch_up() == "" and follower.logs[0].trail.unread(:late) == 4
}

test "a gzipped file that's deleted unread is read if it's held, and is a known loss if not" {
  max_held = each(0, 1)
  write_packed("a.log.1.gz", "one\n")
  Folder.write("a.log", "two\n")
  var follower = new_follower(max_held)
  follower.survey()
  expect follower.logs[0].trail.unread(:generation) > 4

  Folder.apply(:remove("a.log.1.gz"))
  expect follower.catch_up() == if max_held == 0 { "two" } else { "one two" }
  expect (follower.tally().lost_bytes > 0) == (max_held == 0) and follower.tally().gaps == 0
}

test "another scooter waits for one step of a large file, even one that unpacks to nothing" {
  Folder.write_bytes(
    "a.log.1.gz",
    each(gzip.compress(numbers(0, 5000)), gzip.compress("").repeat(200)),
  )
  var follower = new_follower()
  for _ in 0..10 {
    Folder.write("b.log", "still here\n")
    follower.survey()
    before = follower.unpacking_steps
    expect follower.next_lines() + follower.next_lines() == "b\tstill here\n"
    expect follower.unpacking_steps - before <= 2
  }
}
