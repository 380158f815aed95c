// Gzipped files, as the whole follower meets them.
import bytes
import gzip
import system { FakeLog }
import tasks
import ./fake_folder { FakeFolder, Step }
import ./folder { Folder }
import ./followed { Tally }
import ./follower { Follower, Settings }

with Folder = FakeFolder {}, Log = FakeLog.new()

fn new_follower(max_held: Size = 0) -> Follower {
  Follower.new(Settings { max_held, turn_size: 64 })
}

// Returns what there is to print, with a space in place of a's label and of each line's end.
fn Follower.catch_up(edit self) -> Text {
  @survey()
  var stream = List<u8>()
  loop {
    before = (stream.size, @unpacking_steps)
    stream.append(@next_lines())
    if (stream.size, @unpacking_steps) == before { break }
  }

  @survey()
  stream.utf8_lossy().lines().map(line => line.trim_prefix("a\t")).join(" ")
}

fn Follower.restart(edit self) {
  @let_go()
  logs = bytes.try_decode<List<FollowedLog>>(bytes.encode(@logs)) else panic("it reads")
  self = new_follower().with_logs(logs)
}

fn Follower.with_logs(self, take logs: List<FollowedLog>) -> Follower {
  Follower.new(@settings, logs)
}

fn Follower.tally(self) -> Tally { @logs[0].tally }

fn write_packed(name: Str, text: Str) { Folder.write_bytes(name, gzip.compress(text)) }

fn numbers(start: Int, end: Int) -> Text {
  List.filled_by(end - start, n => "{start + n}\n").join("")
}

fn spaced(text: Str) -> Text { text.lines().join(" ") }

test "gzipped files are read in their places, through all of their members" {
  write_packed("a.log.3.gz", "one\n")
  for line in ["two\n", "three\n"] { write_packed("a.log.2.gz", line) }
  Folder.write("a.log.1", "four\n")
  Folder.write("a.log", "five\n")
  var follower = new_follower()
  expect follower.catch_up() == "one two three four five"
  expect follower.tally() == Tally { read_bytes: 24 }
}

test "a log may have only gzipped files, and its last half line waits for a newer one" {
  write_packed("a.log-20270108.gz", "one\ntw")
  write_packed("a.log-20270109.gz", "three\nfo")
  var follower = new_follower()
  expect follower.catch_up() == "one tw three" and follower.logs[0].trail.unread(:generation) == 2

  Folder.write("a.log", "five\n")
  expect follower.catch_up() == "fo five"
}

test "while both names are there, only the plain one counts" {
  Folder.write("a.log.1", "plain\n")
  write_packed("a.log.1.gz", "packed\n")
  var follower = new_follower()
  expect follower.catch_up() == "plain" and follower.logs[0].trail.files.size == 1
}

test "a long line in a gzipped file comes in pieces" {
  write_packed("a.log.1.gz", "{"x".repeat(70)}\n")
  var follower = new_follower()
  expect follower.catch_up() == "a+\t{"x".repeat(64)} xxxxxx"
}

test "a gzipped file is read on from its place after renumbering or a restart" {
  Folder.has_birth_times = each(true, false)
  write_packed("a.log.1.gz", numbers(0, 500))
  var follower = new_follower(), stream = List<u8>()
  follower.survey()
  while stream.size < 1000 { stream.append(follower.next_lines()) }

  Folder.apply(:rename("a.log.1.gz", each("a.log.2.gz", "kept.gz")))
  if each(false, true) { follower.restart() }
  expect follower.catch_up() == spaced(numbers(stream.utf8_lossy().lines().size, 500))
  expect follower.tally() == Tally { read_bytes: numbers(0, 500).size }
}

test "a finished file isn't unpacked again" {
  write_packed("a.log.1.gz", "one\n")
  var follower = new_follower()
  expect follower.catch_up() == "one"

  follower.restart()
  Folder.apply(:rename("a.log.1.gz", "a.log.2.gz"))
  Folder.write("a.log", "two\n")
  expect follower.catch_up() == "two" and follower.unpacking_steps == 0
}

test "a member that's added later is read too" {
  write_packed("a.log.1.gz", "one\n")
  var follower = new_follower()
  expect follower.catch_up() == "one"
  write_packed("a.log.1.gz", "two\n")
  expect follower.catch_up() == "two"
}

test "a gzipped file that turns up after a newer one was begun is late" {
  Folder.write("a.log", "two\n")
  var follower = new_follower()
  expect follower.catch_up() == "two"
  write_packed("a.log.1.gz", "one\n")
  expect follower.catch_up() == "" and follower.logs[0].trail.unread(:late) == 4
}

test "a gzipped file that's deleted unread is read if it's held, and is a known loss if not" {
  max_held = each(0, 1)
  write_packed("a.log.1.gz", "one\n")
  Folder.write("a.log", "two\n")
  var follower = new_follower(max_held)
  follower.survey()
  expect follower.logs[0].trail.unread(:generation) > 4

  Folder.apply(:remove("a.log.1.gz"))
  expect follower.catch_up() == if max_held == 0 { "two" } else { "one two" }
  expect (follower.tally().lost_bytes > 0) == (max_held == 0) and follower.tally().gaps == 0
}

test "another scooter waits for one step of a large file, even one that unpacks to nothing" {
  Folder.write_bytes(
    "a.log.1.gz",
    each(gzip.compress(numbers(0, 5000)), gzip.compress("").repeat(200)),
  )
  var follower = new_follower()
  for _ in 0..10 {
    Folder.write("b.log", "still here\n")
    follower.survey()
    before = follower.unpacking_steps
    expect follower.next_lines() + follower.next_lines() == "b\tstill here\n"
    expect follower.unpacking_steps - before <= 2
  }
}

// It unpacks to "one", "two" and then a line that's cut off.
fn cut_off() -> List<u8> {
  second = gzip.compress("three\n")
  gzip.compress("one\ntwo\nthr") + second[..5]
}

fn with_wrong_checksum(text: Str) -> List<u8> {
  var packed = gzip.compress(text)
  packed[packed.size - 8] ^= 1
  packed
}

test "a file that ends early holds up its log until it has gone five seconds unchanged" {
  Folder.write_bytes("a.log.1.gz", cut_off())
  Folder.write("a.log", "four\n")
  var follower = new_follower()
  expect follower.catch_up() == ""
  _ = tasks.sleep(4s)
  Folder.write_bytes("a.log.1.gz", [0])
  expect follower.catch_up() == ""

  _ = tasks.sleep(4.9s)
  Folder.apply(:rename("a.log.1.gz", "a.log.2.gz"))
  expect follower.catch_up() == "" and Log.lines.is_empty()
  _ = tasks.sleep(0.1s)
  expect follower.catch_up() == "one two four"
  expect follower.tally() == Tally { read_bytes: 13, gaps: 1 }
  expect Log.lines == ["manylogs: a.log.2.gz is damaged, so only its first 8 bytes count"]
}

test "a file that's finished in time isn't damaged, however it arrives" {
  packed = gzip.compress(numbers(0, 100))
  cut = each(0, 5, 50, packed.size - 1)
  Folder.write_bytes("a.log.1.gz", packed[..cut])
  Folder.write("a.log", "100\n")
  var follower = new_follower()
  expect follower.catch_up() == "" and follower.logs[0].trail.unread(:generation) == cut + 4

  _ = tasks.sleep(4s)
  Folder.write_bytes("a.log.1.gz", packed[cut..])
  expect follower.catch_up() == spaced(numbers(0, 101)) and follower.tally().gaps == 0
}

test "each damaged file is reported once, with one gap, also across renumbering and restarts" {
  Folder.write("a.log.3.gz", "this is plain text\n")
  Folder.write_bytes("a.log.2.gz", with_wrong_checksum("one\ntw"))
  Folder.write_bytes("a.log.1.gz", concat([gzip.compress("two\n"), "and then some junk"]))
  Folder.write("a.log", "three\n")
  var follower = new_follower()
  expect follower.catch_up() == "one two three" and follower.tally().gaps == 3

  follower.restart()
  Folder.apply(:rename("a.log.3.gz", "a.log.4.gz"))
  Folder.write("a.log.2.gz", "more junk")
  expect follower.catch_up() == "" and follower.tally() == Tally { read_bytes: 14, gaps: 3 }
  expect Log.lines.size == 3
}

test "a file that's damaged after it was measured doesn't hold up its log" {
  write_packed("a.log.1.gz", numbers(0, 5000))
  Folder.write("a.log", "last\n")
  var follower = new_follower()
  follower.survey()
  while follower.next_lines().is_empty() {}

  // This keeps the file's size and times, and the bytes that it's known by.
  Folder.nodes[Folder.inodes["a.log.1.gz"]].bytes[2000..3000].fill(255)
  expect follower.catch_up().ends_with(" last") and follower.tally().gaps == 1
}

test "whatever a gzipped file holds, its log goes on, and it's whole or else reported" (
  tail: List<u8>,
  cut: u8,
) {
  start = gzip.compress("one\ntwo\n")
  contents = start.first_items(cut) + tail
  Folder.write_bytes("a.log.1.gz", contents)
  Folder.write("a.log", "last\n")
  var follower = new_follower()
  early = follower.catch_up()
  _ = tasks.sleep(5s)
  expect "{early}{follower.catch_up()}".ends_with("last")

  _ = gzip.decompress(contents) catch _ {
    expect follower.tally().gaps == 1 and Log.lines.size == 1
    return
  }

  expect follower.tally().gaps == 0
}

fn gzip_file(name: Str) {
  Folder.apply(:pack(name, "{name}.gz"))
  Folder.apply(:remove(name))
}

// Rotates as logrotate does with its option `compress`.
fn rotate_and_gzip(kept: Size = 9) {
  Folder.apply(:remove("a.log.{kept}.gz"))
  for n in reverse 1..kept { Folder.apply(:rename("a.log.{n}.gz", "a.log.{n + 1}.gz")) }
  Folder.apply(:rename("a.log", "a.log.1"))
  Folder.apply(:create("a.log"))
  gzip_file("a.log.1")
}

test "a file that's gzipped is read on from its place, across rotations and restarts" {
  Folder.has_birth_times = each(true, false)
  Folder.write("a.log", "one\n")
  var follower = new_follower()
  expect follower.catch_up() == "one"

  if each(true, false) { follower.restart() }
  for line in ["two\n", "three\n"] {
    Folder.write("a.log", line)
    rotate_and_gzip()
  }

  Folder.write("a.log", "four\n")
  expect follower.catch_up() == "two three four" and follower.tally() == Tally { read_bytes: 19 }
  follower.restart()
  expect follower.catch_up() == "" and follower.unpacking_steps == 0
}

test "a stop while a file's place is being found loses and repeats nothing" {
  Folder.write("a.log.1", numbers(0, 500))
  Folder.write("a.log", "500\n")
  var follower = new_follower(), stream = List<u8>()
  follower.survey()
  while stream.size < 2000 { stream.append(follower.next_lines()) }

  gzip_file("a.log.1")
  follower.survey()
  for _ in 0..each(0, 10, 35) { stream.append(follower.next_lines()) }
  follower.restart()
  expect follower.catch_up() == spaced(numbers(stream.utf8_lossy().lines().size, 501))
  expect follower.tally() == Tally { read_bytes: numbers(0, 501).size }
}

test "a .gz without a vanished file's checked bytes is another file, even with its inode" {
  Folder.has_birth_times = each(true, false)
  banner = each("", numbers(0, 300))
  Folder.write("a.log.1", "{banner}one\n")
  var follower = new_follower()
  expect follower.catch_up() == spaced("{banner}one")

  Folder.apply(:remove("a.log.1"))
  write_packed("a.log.1.gz", "{banner}uno\ndos\n")
  expect Folder.inodes["a.log.1.gz"] == 1 and follower.catch_up() == spaced("{banner}uno\ndos")
  expect follower.tally().gaps == 1
}

test "files that have the same bytes go on in the gzipped ones in order" {
  for name in ["a.log.2", "a.log.1"] { Folder.write(name, "ping\n") }
  var follower = new_follower()
  expect follower.catch_up() == "ping ping"

  for name in ["a.log.2", "a.log.1"] { gzip_file(name) }
  write_packed("a.log.0.gz", "ping\n")
  expect follower.catch_up() == "ping" and follower.tally() == Tally { read_bytes: 15 }
}

test "a deleted file with only a banner doesn't take the .gz of the next" {
  Folder.write("a.log.1", "boot\n")
  Folder.write("a.log", "boot\none\n")
  var follower = new_follower()
  expect follower.catch_up() == "boot boot one"

  Folder.apply(:remove("a.log.1"))
  for text in ["two\n", "boot\nthree\n"] {
    Folder.write("a.log", text)
    rotate_and_gzip()
  }

  expect follower.catch_up() == "two boot three" and follower.tally().gaps == 0
}

test "an older .gz that turns up just as a file is gzipped is late" {
  Folder.write("a.log", "two\n")
  var follower = new_follower()
  expect follower.catch_up() == "two"

  Folder.write("a.log", "three\n")
  rotate_and_gzip()
  write_packed("a.log.2.gz", "one\n")
  expect follower.catch_up() == "three" and follower.logs[0].trail.unread(:late) == 4
}

test "a log that's copied, truncated and gzipped goes on in the copy, with the usual gap" {
  Folder.write("a.log", "one\n")
  var follower = new_follower(max_held: each(0, 1))
  expect follower.catch_up() == "one"

  Folder.write("a.log", "two\n")
  for step in [:copy_file("a.log", "a.log.1"), Step.truncate("a.log")] { Folder.apply(step) }
  gzip_file("a.log.1")
  Folder.write("a.log", "three\n")
  expect follower.catch_up() == "two three"
    and follower.tally() == Tally { read_bytes: 14, gaps: 1 }
}

test "a file that's deleted before its .gz is finished waits for it, even if that's begun again" {
  Folder.write("a.log.1", "one\n")
  var follower = new_follower()
  expect follower.catch_up() == "one"

  packed = gzip.compress("one\ntwo\n")
  Folder.write_bytes("a.log.1.gz", packed[..12])
  Folder.apply(:remove("a.log.1"))
  expect follower.catch_up() == ""

  if each(true, false) {
    Folder.write_bytes("a.log.1.gz", packed[12..])
    expect follower.catch_up() == "two" and follower.tally() == Tally { read_bytes: 8 }
  } else {
    Folder.write_bytes("temporary", packed)
    Folder.apply(:rename("temporary", "a.log.1.gz"))
    expect follower.catch_up() == "two"
  }
}

test "a log's pace is learned in unpacked bytes, and not from the files that it began with" {
  write_packed("a.log.1.gz", numbers(0, 500))
  var follower = new_follower()
  for second in 1..=20 {
    _ = tasks.sleep(1s)
    Folder.write("a.log", "{second.zero_pad(9)}\n")
    if second % 5 == 0 { rotate_and_gzip() }
    _ = follower.catch_up()
  }

  expect follower.logs[0].habits.bytes_per_second().round() == 10.0
  expect follower.tally().gaps == 0
}

test "lines written to a held file after it was gzipped and deleted still come, once" {
  Folder.now = Clock.now()  // Or else it would seem to have been quiet for years.
  Folder.write("a.log", "one\n")
  var follower = new_follower(max_held: 2)
  expect follower.catch_up() == "one"

  inode = Folder.inodes["a.log"]
  Folder.write("a.log", "two\nthr")
  rotate_and_gzip()
  expect follower.catch_up() == "two"

  Folder.nodes[inode].bytes.extend("ee\nfour\n")
  expect follower.catch_up() == "three four"
  Folder.write("a.log", "five\n")
  expect follower.catch_up() == "five" and follower.catch_up() == ""
  expect follower.tally() == Tally { read_bytes: 24 } and not Folder.held.values().has(inode)
}

test "what a stop leaves unread in a held file is read from its .gz by the next run" {
  Folder.write("a.log", numbers(0, 100))
  var follower = new_follower(max_held: 2), stream = List<u8>()
  follower.survey()
  rotate_and_gzip()
  follower.survey()
  for _ in 0..each(0, 2, 5) { stream.append(follower.next_lines()) }
  follower.restart()
  expect follower.catch_up() == spaced(numbers(stream.utf8_lossy().lines().size, 100))
  expect follower.tally() == Tally { read_bytes: numbers(0, 100).size }
}

test "a live file that's packed directly is read once, and then goes on in its .gz" {
  Folder.has_birth_times = each(true, false)
  Folder.write("a.log", "one\n")
  var follower = new_follower(max_held: each(0, 2))
  if each(true, false) { follower.survey() }

  Folder.write("a.log", "two\n")
  Folder.apply(:pack("a.log", "a.log.1.gz"))
  expect follower.catch_up() == "one two" and follower.logs[0].trail.unread(:late) == 0

  Folder.write("a.log", "three\n")
  expect follower.catch_up() == "three"
  Folder.apply(:remove("a.log"))
  Folder.write("a.log", "four\n")
  expect follower.catch_up() == "four" and follower.tally() == Tally { read_bytes: 19 }
}

test "an old .gz that the live file begins like isn't taken for its copy" {
  Folder.write("a.log", "ping\n")
  Folder.now += 1s
  Folder.apply(:rename("a.log", "a.log.1"))
  Folder.write("a.log", "ping\n")
  gzip_file("a.log.1")
  var follower = new_follower()
  expect follower.catch_up() == "ping ping"
}

test "what a shorter .gz lacks is lost unless it has been read, and nothing is repeated" {
  size = each(1, 20, 500)
  is_read = each(true, false)
  Folder.write("a.log.1", numbers(0, size))
  var follower = new_follower()
  expect follower.catch_up() == spaced(numbers(0, size))

  Folder.write("a.log.1", "extra\n")
  if is_read { expect follower.catch_up() == "extra" } else { follower.survey() }
  Folder.apply(:remove("a.log.1"))
  Folder.now += 1s
  write_packed("a.log.1.gz", numbers(0, size))
  expect follower.catch_up() == "" and follower.tally().gaps == 0
  expect follower.tally().lost_bytes == if is_read { 0 } else { 6 }
}

test "a shorter .gz with other lines is another file, even if it has the same banner" {
  banner = each("", "boot\n", numbers(0, 300))
  Folder.write("a.log", "{banner}a long line\n")
  var follower = new_follower()
  _ = follower.catch_up()

  Folder.apply(:remove("a.log"))
  Folder.now += 1s
  write_packed("a.log.1.gz", "{banner}two\n")
  Folder.write("a.log", "{banner}three\n")
  expect follower.catch_up() == spaced("{banner}two\n{banner}three")
}

test "a damaged .gz of a file that was read repeats nothing, even if it's finished later" {
  Folder.write("a.log.1", numbers(0, 500))
  var follower = new_follower()
  expect follower.catch_up() == spaced(numbers(0, 500))

  packed = gzip.compress(numbers(0, 502))
  cut = each(3, 100, packed.size / 2)
  Folder.write_bytes("a.log.1.gz", packed[..cut])
  Folder.apply(:remove("a.log.1"))
  follower.survey()
  _ = tasks.sleep(5s)
  expect follower.catch_up() == "" and follower.tally().gaps == 1

  Folder.write_bytes("a.log.1.gz", packed[cut..])
  expect follower.catch_up() == "500 501" and follower.tally().gaps == 1
}

fn copy_and_truncate(name: Str) {
  for step in [:copy_file("a.log", name), Step.truncate("a.log")] { Folder.apply(step) }
}

test "a log that's truncated and begins the same again goes on in its gzipped copies" {
  Folder.has_birth_times = each(true, false)
  Folder.write("a.log", "boot\n")
  var follower = new_follower()
  expect follower.catch_up() == "boot"

  for (name, line) in [("a.log-1", "one"), ("a.log-2", "two"), ("a.log-3", "three")] {
    Folder.write("a.log", "{line}\n")
    copy_and_truncate(name)
    Folder.write("a.log", "boot\n")
  }

  for name in ["a.log-1", "a.log-2", "a.log-3"][..each(1..=3)] { gzip_file(name) }
  expect follower.catch_up() == "one boot two boot three boot"
  expect follower.tally().gaps > 0 and follower.tally().lost_bytes == 0
}

test "a log that was last seen empty has a gap when it's copied, truncated and gzipped" {
  Folder.write("a.log", "")
  var follower = new_follower()
  follower.survey()

  Folder.write("a.log", "one\n")
  copy_and_truncate("a.log.1")
  gzip_file("a.log.1")
  expect follower.catch_up() == "one" and follower.tally() == Tally { read_bytes: 4, gaps: 1 }
}

test "a slow writer's lines in an old file that was last seen empty aren't late" {
  Folder.write("a.log.1", "")
  Folder.write("a.log", "two\n")
  var follower = new_follower()
  expect follower.catch_up() == "two"

  Folder.write("a.log.1", "one\n")
  gzip_file("a.log.1")
  expect follower.catch_up() == "one"
}

test "a later .gz that takes the place of an empty file doesn't hide the loss of one between them" {
  Folder.write("a.log", "")
  var follower = new_follower(max_held: 2)
  follower.survey()

  for text in ["lost\n", each("one\n", ""), "two\n"] {
    rotate_and_gzip(kept: 1)
    Folder.write("a.log", text)
  }

  follower.survey()
  follower.restart()
  expect follower.catch_up().ends_with("two") and follower.tally().gaps == 1
}

test "a stop doesn't hide the gap after a held file whose spare copy has been deleted too" {
  Folder.write("a.log", numbers(0, 20))
  var follower = new_follower(max_held: 4)
  follower.survey()
  Folder.write("a.log.1.gz", "")
  Folder.apply(:pack("a.log", "a.log.1.gz"))
  Folder.apply(:remove("a.log"))
  follower.survey()

  Folder.write("a.log", "lost\n")
  for name in ["a.log.1.gz", "a.log"] { Folder.apply(:remove(name)) }
  write_packed("a.log.1.gz", "two\n")
  Folder.write("a.log", "three\n")
  follower.survey()
  while follower.next_lines(max_rows: 1) != "a\t19\n" {}

  follower.restart()
  expect follower.catch_up() == "two three" and follower.tally().gaps == 1
}

test "a held spare copy that's deleted just as its original is truncated is still read" {
  Folder.write("a.log", "one\ntwo\n")
  Folder.apply(:pack("a.log", "a.log.1.gz"))
  var follower = new_follower(max_held: 4)
  follower.survey()
  while follower.next_lines(max_rows: 1) != "a\tone\n" {}

  for step in [:truncate("a.log"), Step.remove("a.log.1.gz")] { Folder.apply(step) }
  expect follower.catch_up() == "two" and follower.tally().lost_bytes == 0
}

// Goes on from a state in which the gzipped files aren't known, as an earlier release left it.
fn Follower.upgrade(edit self) {
  var logs = copy @logs
  for edit log in logs {
    log.trail.files.retain(file => file.seen.packed is none)
    log.note_forgotten_files()
  }

  self = @with_logs(logs)
  _ = tasks.sleep(1s)
  Folder.now = Clock.now()
}

test "lines printed under an old state don't come again from a .gz, but newer ones come" {
  Folder.has_birth_times = each(true, false)
  banner = each("", "boot\n")
  Folder.write("a.log", "{banner}one\n")
  var follower = new_follower()
  _ = follower.catch_up()
  rotate_and_gzip()
  Folder.write("a.log", banner)
  _ = follower.catch_up()
  follower.upgrade()

  Folder.write("a.log", "two\n")
  if each(true, false) { rotate_and_gzip() }
  expect follower.catch_up() == "two" and follower.logs[0].trail.unread(:late) == banner.size + 4
}

test "an upgrade unpacks just the start of a .gz that may have been printed" {
  write_packed("a.log.1.gz", numbers(0, 5000))
  var follower = new_follower()
  _ = follower.catch_up()
  follower.upgrade()

  Folder.write("a.log", "new\n")
  expect follower.catch_up() == "new" and follower.unpacking_steps < 50
  expect follower.logs[0].trail.unread(:late) > 0
}

test "a .gz that no earlier release can have printed is read after an upgrade" {
  Folder.write("a.log.2", "one\n")
  var follower = new_follower()
  expect follower.catch_up() == "one"
  write_packed("a.log.1.gz", "two\n")
  follower.upgrade()
  expect follower.catch_up() == "two"
}

test "without birth times, a .gz that was first seen empty isn't a loss when it's filled" {
  Folder.has_birth_times = false
  Folder.write("a.log.1.gz", "")
  var follower = new_follower()
  follower.survey()
  write_packed("a.log.1.gz", "one\n")
  expect follower.catch_up() == "one" and follower.tally().lost_bytes == 0
}

test "without birth times, an empty file's .gz isn't taken for a later one with its inode" {
  Folder.has_birth_times = false
  write_packed("a.log-1.gz", "")
  Folder.write("a.log-2", "one\n")
  var follower = new_follower()
  expect follower.catch_up() == "one"

  Folder.now += 1s
  Folder.apply(:remove("a.log-1.gz"))
  write_packed("a.log-4.gz", "")
  write_packed("a.log-3.gz", "two\n")
  expect Folder.inodes["a.log-4.gz"] == 1 and follower.catch_up() == "two"
}

test "a held file isn't passed by a later .gz that begins like it, or like one that was deleted" {
  write_packed("a.log-1.gz", "boot\n")
  var follower = new_follower(max_held: 2)
  expect follower.catch_up() == "boot"
  Folder.write("a.log", "boot\n{numbers(0, 100)}")
  follower.survey()

  for name in ["a.log-1.gz", "a.log"] { Folder.apply(:remove(name)) }
  Folder.now += 1s
  write_packed("a.log-3.gz", "boot\n100\n")
  write_packed("a.log-4.gz", "boot\n")
  Folder.write("a.log", "boot\n")
  expect follower.catch_up() == spaced("boot\n{numbers(0, 100)}boot\n100\nboot\nboot")
}

test "a held file's .gz is found though two listings miss it, and its last name doesn't lead to it" {
  Folder.write("a.log", "one\n")
  var log = FollowedLog { label: "a" }
  for _ in 0..2 { log.survey(["a.log"]) }
  log.hold(0)

  // A rotation has just moved it on from 2.
  Folder.write("a.log.1", "two\n")
  Folder.apply(:pack("a.log", "a.log.3.gz"))
  Folder.apply(:remove("a.log"))
  for _ in 0..2 { log.survey([]) }
  expect log.trail.files.any(file => file.seen.name == "a.log.3.gz")
    and log.trail.files[0].awaited is not none
}

test "files with a long banner are told apart by what was read, and not by their sizes" {
  banner = numbers(0, 300)
  Folder.write("a.log", "{banner}one\n")
  var follower = new_follower(max_held: each(0, 4))
  expect follower.catch_up() == spaced("{banner}one")

  Folder.write("a.log", "two\n")
  Folder.apply(:rename("a.log", "a.log.1"))
  Folder.write("a.log", "{banner}uno\ndos\n")
  follower.survey()
  gzip_file("a.log.1")
  rotate_and_gzip()
  expect follower.catch_up() == spaced("two\n{banner}uno\ndos")
}
