import system { FakeLog }
import ./fake_folder { FakeFolder, Step }
import ./folder { Folder }

with Folder = FakeFolder {}, Log = FakeLog.new()

fn FollowedLog.survey_twice(edit self) {
  for _ in 0..2 { @survey(Folder.inodes.keys()) }
  @finish_survey(Folder.now)
}

// Returns what the log has to print, with a space in place of each line's label and end.
fn FollowedLog.catch_up(edit self, turn_size: Size = 100) -> Text {
  @survey_twice()
  var stream = List<u8>()
  while @take_turn(edit stream, turn_size) {}
  stream.utf8_lossy().lines().map(line => line.trim_prefix("a\t")).join(" ")
}

fn log_a() -> FollowedLog { FollowedLog { label: "a" } }

test "each line is printed once, when it's finished" {
  var log = log_a()
  Folder.write("a.log", "one\ntw")
  expect log.catch_up() == "one" and log.catch_up() == ""
  Folder.write("a.log", "o\n")
  expect log.catch_up() == "two"
}

test "files that rotated unseen are read from the oldest" {
  var log = log_a()
  Folder.write("a.log", "one\n")
  expect log.catch_up() == "one"

  for line in ["two\n", "three\n", "four\n"] {
    Folder.write("a.log", line)
    Folder.rotate("a", kept: 3)
  }

  Folder.write("a.log", "five\n")
  expect log.catch_up() == "two three four five"
}

test "a writer that's slow to reopen its log can finish its line in the old file" {
  var log = log_a()
  Folder.write("a.log", "on")
  Folder.rotate("a", kept: 1)
  expect log.catch_up() == ""

  Folder.write("a.log.1", "e\ncut of")
  Folder.write("a.log", "two\n")
  expect log.catch_up() == "one cut of two"
}

test "a new file with the same inode and the same banner is read from its start" {
  Folder.has_birth_times = each(true, false)
  banner = "#".repeat(2000)
  var log = log_a()
  Folder.write("a.log", "{banner}\none\n")
  expect log.catch_up(4096) == "{banner} one"

  Folder.rotate("a", kept: 0)
  Folder.write("a.log", "{banner}\ntwo\nthree\n")
  expect Folder.inodes["a.log"] == 1 and log.catch_up(4096) == "{banner} two three"
}

test "a new file with the same inode and the very same bytes is known by its birth time" {
  var log = log_a()
  for _ in 0..3 {
    Folder.rotate("a", kept: 0)
    Folder.write("a.log", "ping\n")
    expect log.catch_up() == "ping"
  }
}

test "without birth times, an old file that seems to be live again is a new one" {
  Folder.has_birth_times = false
  var log = log_a()
  Folder.write("a.log.1", "ping\n")
  Folder.write("a.log", "one\n")
  expect log.catch_up() == "ping one"

  Folder.rotate("a", kept: 1)
  Folder.write("a.log", "ping\ntwo\n")
  expect Folder.inodes["a.log"] == 1 and log.catch_up() == "ping two"
}

test "a file that's replaced between the survey and the turn isn't read at the old position" {
  var log = log_a(), stream = List<u8>()
  Folder.write("a.log", "one\ntwo\n")
  log.survey_twice()
  expect log.take_turn(edit stream, 4)

  Folder.rotate("a", kept: 0)
  Folder.write("a.log", "uno\ndos\n")
  expect not log.take_turn(edit stream, 4) and stream == "a\tone\n"
  expect log.catch_up() == "uno dos"
}

test "a line that's longer than a turn comes in pieces" {
  var log = log_a()
  Folder.write("a.log", "a\nlong line\n")
  expect log.catch_up(turn_size: 4) == "a a+\tlong a+\t lin e"
}

test "a file that can't be read holds its log up, and is reported once" {
  var log = log_a()
  Folder.write("a.log.1", "one\n")
  Folder.write("a.log", "two\n")
  Folder.denied = ["a.log.1"]
  expect log.catch_up() == "" and log.problem == "a.log.1: access is denied"
  expect Log.lines.size == 1

  Folder.denied = []
  expect log.catch_up() == "one two" and log.problem is none
}

test "a file that's deleted with a backlog is a known loss" {
  var log = log_a()
  Folder.write("a.log.1", "one\n")
  Folder.write("a.log", "two\n")
  log.survey_twice()

  Folder.rotate("a", kept: 1)
  expect log.catch_up() == "two" and log.tally == Tally { read_bytes: 4, lost_bytes: 4 }
  expect Log.lines == ["manylogs: a: lost 4 unread bytes"]
}

test "a live file that's deleted is a suspected loss, even if all that was seen of it was read" {
  var log = log_a()
  Folder.write("a.log", "one\n")
  expect log.catch_up() == "one"

  Folder.write("a.log", "never seen\n")
  Folder.rotate("a", kept: 0)
  expect log.catch_up() == "" and log.tally == Tally { read_bytes: 4, gaps: 1 }
}

test "ordinary rotations aren't losses" {
  var log = log_a()
  for _ in 0..5 {
    Folder.rotate("a", kept: 1)
    Folder.write("a.log", "line\n")
    expect log.catch_up() == "line"
  }

  expect log.tally == Tally { read_bytes: 25 } and Log.lines.is_empty()
}

test "without birth times, ordinary rotations of files that differ aren't losses" {
  Folder.has_birth_times = false
  var log = log_a()
  for n in 0..5 {
    Folder.rotate("a", kept: 1)
    Folder.write("a.log", "{n}\n")
    expect log.catch_up() == "{n}"
  }

  expect log.tally == Tally { read_bytes: 10 }
}

test "a log's habits are learned as it's followed, and give an estimate of what a gap hid" {
  var log = log_a()
  for second in 0..=35 {
    Folder.now += 1s
    if second % 10 == 0 { Folder.rotate("a", kept: 1) }
    Folder.write("a.log", "ten bytes\n")
    _ = log.catch_up()
  }

  expect log.habits.bytes_per_second().round() == 10.0 and log.habits.period_seconds == 10.0
  expect log.habits.full_size == 100.0

  // Of the next thirty seconds' lines, only the last is left to see.
  Folder.now += 30s
  for _ in 0..3 { Folder.rotate("a", kept: 1) }
  Folder.write("a.log", "ten bytes\n")
  _ = log.catch_up()
  expect log.tally.gaps == 1 and log.tally.suspected_bytes == 290
  expect Log.lines == ["manylogs: a: may have missed about 290 bytes"]
}

test "a held file is read to its end after it's deleted, and is then let go" {
  Folder.has_birth_times = each(true, false)
  var log = log_a()
  Folder.write("a.log", "one\n")
  expect log.catch_up() == "one"
  log.hold(0)

  Folder.write("a.log", "two\n")
  Folder.rotate("a", kept: 0)
  Folder.write("a.log", "three\n")
  expect log.catch_up() == "two three"
  expect log.catch_up() == "" and log.trail.files.size == 1
  expect log.tally == Tally { read_bytes: 14, gaps: 1 } and Log.lines.is_empty()
}

test "a held file leaves no gap if the next one was known" {
  var log = log_a()
  Folder.write("a.log.1", "one\n")
  Folder.write("a.log", "")
  log.survey_twice()
  log.hold(0)

  Folder.apply(:remove("a.log.1"))
  expect log.catch_up() == "one" and log.tally.gaps == 0
}

test "a deleted file with no successor is let go after a quiet minute" {
  var log = log_a()
  Folder.write("a.log", "last wor")
  log.survey_twice()
  log.hold(0)
  Folder.apply(:remove("a.log"))

  Folder.now += 59s
  expect log.catch_up() == ""
  Folder.now += 2s
  expect log.catch_up() == "last wor"
  expect log.catch_up() == "" and log.trail.files.is_empty()
}

test "a file that was replaced after the survey isn't held in the old one's place" {
  var log = log_a()
  Folder.write("a.log", "one\n")
  log.survey_twice()
  Folder.rotate("a", kept: 0)
  log.hold(0)
  expect log.trail.files[0].handle is none
}

test "without birth times, an empty old file's place isn't taken by a later one with its inode" {
  Folder.has_birth_times = false
  var log = log_a()
  Folder.write("a.log.1", "")
  log.survey_twice()
  Folder.write("a.log", "one\n")
  log.survey_twice()
  log.hold(1)

  Folder.rotate("a", kept: 1)
  Folder.write("a.log", "two\n")
  Folder.rotate("a", kept: 1)
  expect Folder.inodes["a.log.1"] == 1 and "{log.catch_up()} {log.catch_up()}".trim() == "one two"
}

test "a log that's copied and truncated goes on in the copy, and no line comes twice" {
  Folder.has_birth_times = each(true, false)
  is_copy_seen_early = each(true, false)
  var log = log_a()
  Folder.write("a.log", "one\n")
  expect log.catch_up() == "one"
  log.hold(0)

  Folder.write("a.log", "two\n")
  Folder.apply(:copy_file("a.log", "a.log.1"))
  early = if is_copy_seen_early { log.catch_up() } else { "" }
  Folder.apply(:truncate("a.log"))
  Folder.write("a.log", "three, which is longer\n")
  expect "{early} {log.catch_up()}".trim() == "two three, which is longer"
  expect log.tally.lost_bytes == 0 and log.trail.unread(:late) == 0
  expect log.trail.files.map(file => log.trail.is_worth_holding(file)) == [true, false]
}

test "lines between the copying and the truncating are printed if they're read, and lost if not" {
  is_read = each(true, false)
  var log = log_a()
  Folder.write("a.log", "one\n")
  expect log.catch_up() == "one"

  Folder.apply(:copy_file("a.log", "a.log.1"))
  Folder.write("a.log", "two\n")
  if is_read { expect log.catch_up() == "two" } else { log.survey_twice() }
  Folder.apply(:truncate("a.log"))
  expect log.catch_up() == "" and log.trail.unread(:late) == 0
  expect log.tally.lost_bytes == if is_read { 0 } else { 4 }
}

test "a file that's truncated with no copy starts again, and leaves a gap" {
  var log = log_a()
  Folder.write("a.log", "one\n")
  expect log.catch_up() == "one"

  Folder.apply(:truncate("a.log"))
  Folder.write("a.log", "two\nthree\n")
  expect log.catch_up() == "two three" and log.tally.gaps == 1
}

test "an older file that begins like the live one isn't taken for its copy" {
  var log = log_a()
  for name in ["a.log.1", "a.log"] { Folder.write(name, "ping\n") }
  expect log.catch_up() == "ping ping"
}

test "a log that pauses as it's first rotated isn't suspected of having hidden a file" {
  var log = log_a()
  for _ in 0..3 {
    Folder.now += 1s
    Folder.write("a.log", "line\n")
    _ = log.catch_up()
  }

  Folder.now += 1s
  for step in [:copy_file("a.log", "a.log.1"), Step.truncate("a.log")] { Folder.apply(step) }
  expect log.catch_up() == "" and log.tally == Tally { read_bytes: 15, gaps: 1 }
}

test "a long line whose end is lost isn't joined to the next line" {
  var log = log_a(), stream = List<u8>()
  Folder.write("a.log", "long line\n")
  log.survey_twice()
  expect log.take_turn(edit stream, 4)

  Folder.rotate("a", kept: 0)
  Folder.write("a.log", "new\n")
  log.survey_twice()
  _ = log.take_turn(edit stream, 4)
  expect stream == "a+\tlong\na\t\na\tnew\n"
}

// Returns the rows of each turn, until the log wants no more.
fn FollowedLog.turns_of(edit self, max_rows: RowLimit, turn_size: Size = 100) -> List<Text> {
  @survey_twice()
  var turns = List<Text>()
  while @wants_turn() {
    var stream = List<u8>()
    _ = @take_turn(edit stream, turn_size, max_rows: max_rows)
    turns.push(stream.utf8_lossy())
  }

  turns
}

test "a turn that's cut short leaves the other lines for the next, though the file doesn't grow" {
  var log = log_a()
  Folder.write("a.log.1", "one\n\ntwo")
  Folder.write("a.log", "three\nfour\nfive\nsi")
  expect log.turns_of(max_rows: 2)
    == ["a\tone\na\t\n", "a\ttwo\n", "a\tthree\na\tfour\n", "a\tfive\n"]
  expect log.tally == Tally { read_bytes: 24 }
}

test "the empty piece that ends a lost line counts as a row, and comes once" {
  var log = log_a(), stream = List<u8>()
  Folder.write("a.log", "a long line\n")
  log.survey_twice()
  expect log.take_turn(edit stream, 4)

  Folder.rotate("a", kept: 0)
  Folder.write("a.log", "1\n2\n")
  if each(true, false) {
    expect log.turns_of(max_rows: 1) == ["a\t\n", "a\t1\n", "a\t2\n"]
  } else {
    expect log.turns_of(max_rows: 2) == ["a\t\na\t1\n", "a\t2\n"]
  }
}

test "a file that was truncated doesn't come back ahead of the one that replaced it" {
  var log = log_a()
  Folder.write("a.log", "at ")
  log.survey_twice()

  Folder.apply(:truncate("a.log"))
  Folder.write("a.log", "one\n")
  log.survey(["a.log"])

  for step in [:copy_file("a.log", "a.log.1"), Step.truncate("a.log")] { Folder.apply(step) }
  Folder.write("a.log", "at two\n")
  expect log.catch_up() == "one at two"
}

test "without birth times, a missing file's place isn't taken by a later one with its inode" {
  Folder.has_birth_times = false
  var log = log_a()
  Folder.write("a.log", "at ")
  log.survey_twice()

  Folder.write("a.log-1", "one\n")
  Folder.apply(:remove("a.log"))
  log.survey(["a.log-1"])

  Folder.write("a.log-2", "at two\n")
  expect Folder.inodes["a.log-2"] == 1 and log.catch_up() == "one at two"
}

test "without birth times, a missing file comes back even if an empty one was put after it" {
  Folder.has_birth_times = false
  var log = log_a()
  Folder.write("a.log", "one\n")
  expect log.catch_up() == "one"

  Folder.write("a.log-1", "")
  Folder.apply(:rename("a.log", "a.log-2"))
  log.survey(["a.log-1"])
  expect log.catch_up() == "" and log.tally == Tally { read_bytes: 4 }
}

test "without birth times, a deleted file isn't followed into a later one as if that were its copy" {
  Folder.has_birth_times = false
  var log = log_a()
  Folder.write("a.log", "at ")
  log.survey_twice()

  Folder.write("a.log-1", "one\n")
  Folder.write("a.log-2", "at two\n")
  Folder.apply(:remove("a.log"))
  log.survey(["a.log-1"])

  Folder.write("a.log", "three\n")
  expect Folder.inodes["a.log"] == 1 and log.catch_up() == "one at two three"
}

test "a log that's copied and truncated goes on in the copy, even if it begins the same again" {
  Folder.has_birth_times = each(true, false)
  var log = log_a()
  Folder.write("a.log", "boot\n")
  expect log.catch_up() == "boot"

  Folder.write("a.log", "one\n")
  for step in [:copy_file("a.log", "a.log.1"), Step.truncate("a.log")] { Folder.apply(step) }
  Folder.write("a.log", "boot\ntwo\n")
  expect log.catch_up() == "one boot two" and log.tally == Tally { read_bytes: 18, gaps: 1 }
}

test "a log that was last seen empty has a gap when it's copied and truncated" {
  var log = log_a()
  Folder.write("a.log", "")
  log.survey_twice()

  for line in ["never seen\n", "two\n"] {
    Folder.write("a.log", line)
    for step in [:remove("a.log.1"), :copy_file("a.log", "a.log.1"), Step.truncate("a.log")] {
      Folder.apply(step)
    }
  }

  expect log.catch_up() == "two" and log.tally == Tally { read_bytes: 4, gaps: 1 }
}

test "an old copy with only a banner isn't taken for the copy of a later file" {
  var log = log_a()
  Folder.write("a.log", "boot\none\n")
  Folder.write("a.log-1", "boot\n")
  expect log.catch_up() == "boot one"

  Folder.write("a.log", "two\n")
  for step in [:copy_file("a.log", "a.log-2"), Step.truncate("a.log")] { Folder.apply(step) }
  if each(true, false) { log.survey(["a.log-1", "a.log"]) }  // This listing misses the new copy.
  expect log.catch_up() == "two" and log.tally.lost_bytes == 0
}

test "an old file that's restored isn't taken for a copy of an empty live file" {
  var log = log_a()
  Folder.write("a.log.1", "two\n")
  Folder.write("a.log", "")
  expect log.catch_up() == "two"

  Folder.write("a.log.2", "one\n")
  expect log.catch_up() == "" and log.trail.unread(:late) == 4 and log.tally.gaps == 0
}

test "a copy that lacks the last line that was seen isn't printed again as a new file" {
  Folder.has_birth_times = each(true, false)
  first = each("one", "1".repeat(2000))
  var log = log_a()
  Folder.write("a.log", "{first}\n")
  expect log.catch_up(4096) == first

  // The folder was listed just before the copy was begun.
  Folder.apply(:copy_file("a.log", "a.log-1"))
  Folder.write("a.log", "two\n")
  log.survey(["a.log"])
  var stream = List<u8>()
  _ = log.take_turn(edit stream, 4096)

  Folder.apply(:truncate("a.log"))
  Folder.write("a.log", "three\n")
  log.survey(Folder.inodes.keys())  // It takes a listing more to settle on a short copy.
  expect log.catch_up(4096) == "three" and log.tally.gaps == 1
  expect log.tally.lost_bytes == if stream == "a\ttwo\n" { 0 } else { 4 }
}

test "a copy isn't printed again because the next rotation hid it from a listing" {
  var log = log_a()
  Folder.write("a.log", "one\n")
  expect log.catch_up() == "one"

  Folder.apply(:copy_file("a.log", "a.log.1"))
  Folder.write("a.log", "two\n")
  expect log.catch_up() == "two"

  Folder.apply(:truncate("a.log"))
  log.survey(["a.log", "a.log.1"])
  Folder.apply(:rename("a.log.1", "a.log.2"))
  log.survey(["a.log"])
  expect log.catch_up() == ""
}

test "a second writer's line doesn't come between the pieces of a long one" {
  var log = log_a()
  Folder.write("a.log.1", "old\n")
  Folder.write("a.log", "long li")
  expect log.catch_up(turn_size: 4) == "old a+\tlong"

  Folder.write("a.log.1", "hi\n")
  Folder.write("a.log", "ne\n")
  expect log.catch_up(turn_size: 4) == "a+\t lin e hi"
}

type Generation = Int where 0 <= it <= 2
type Length = Int where 0 <= it <= 12
type Act = write(Generation, Length) | remove_middle_file | survey | turn

test "whichever of its files are written to, a log's pieces join up into lines that were written" (
  acts: List<Act>,
) {
  names = ["a.log", "a.log.1", "a.log.2"]
  var log = log_a(), stream = List<u8>(), written = List<Text>()
  for name in names { Folder.write(name, "") }
  for act in acts {
    match act {
      :write(generation, length) => if Folder.inodes.has(names[generation]) {
        line = "<{written.size}{".".repeat(length)}>"
        Folder.write(names[generation], "{line}\n")
        written.push(line)
      }
      :remove_middle_file => Folder.apply(:remove("a.log.1"))
      :survey => log.survey_twice()
      :turn => _ = log.take_turn(edit stream, 4)
    }
  }

  log.survey_twice()
  while log.take_turn(edit stream, 4) {}
  expect log.trail.unread(:generation) == 0

  var pieces = ""
  for row in stream.utf8_lossy().lines() {
    pieces.add(row.trim_prefix("a+\t").trim_prefix("a\t"))
    if row.starts_with("a+") { continue }

    // A line whose rest was lost ends with an empty piece.
    line = replace(edit pieces, "")
    is_cut = row == "a\t" and log.tally.lost_bytes > 0 and not line.is_empty()
    expect written.has(line) or (is_cut and written.any(whole => whole.starts_with(line)))
  }
}

test "an old stamped file doesn't make the numbered ones that follow it late" {
  var log = log_a()
  for (name, line) in [("a.log-20260101", "one\n"), ("a.log", "two\n")] {
    Folder.now += 1s
    Folder.write(name, line)
  }

  expect log.catch_up() == "one two"
  for line in ["three\n", "four\n"] {
    Folder.now += 1s
    Folder.rotate("a", kept: 5)
    Folder.write("a.log", line)
  }

  var restarted = log_a()
  expect log.catch_up() == "three four" and restarted.catch_up() == "one two three four"
}

data Rotated { is_stamped: Bool, is_surveyed: Bool }

test "lines come in the order that they were written, however stamps and numbers are mixed" (
  rotations: List<Rotated>,
) {
  var log = log_a(), printed = List<Text>(), written = List<Text>()
  for count, rotated in rotations {
    Folder.now += 1s
    Folder.write("a.log", "{count}\n")
    written.push("{count}")
    if rotated.is_surveyed { printed.push(log.catch_up()) }
    if rotated.is_stamped {
      Folder.apply(:rename("a.log", "a.log-{count}"))
    } else {
      Folder.rotate("a", kept: rotations.size)
    }
  }

  printed.push(log.catch_up())
  var restarted = log_a()
  expect printed.join(" ").trim() == written.join(" ") and restarted.catch_up() == written.join(" ")
}
