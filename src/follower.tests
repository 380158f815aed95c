import system { FakeLog }
import tasks
import ./account
import ./fake_folder { FakeFolder, Step }

with Folder = FakeFolder {}, Log = FakeLog.new()

fn Follower.next_text(edit self) -> Text { @next_lines().utf8_lossy() }

test "new logs are picked up, and other files are left alone" {
  var follower = Follower.new(Settings {})
  for name in ["a.log.1", "a.log", "a.log.2.xz", "notes"] { Folder.write(name, "{name}\n") }
  follower.survey()
  expect follower.next_text() == "a\ta.log.1\na\ta.log\n"

  Folder.write("b.log", "hello\n")
  follower.survey()
  expect follower.next_text() == "b\thello\n" and follower.next_text() == ""
}

test "a quiet scooter waits for one turn of a chatty one, even if that never ends a line" {
  var follower = Follower.new(Settings { turn_size: 100 })
  Folder.write("chatty.log", each("123456789\n", "1234567890").repeat(1000))
  for _ in 0..10 {
    Folder.write("quiet.log", "still here\n")
    follower.survey()
    stream = follower.next_text() + follower.next_text()
    before = stream.cut_text("quiet\tstill here\n")
    expect before.1 is not none and before.0.count("123456789") <= 10
  }
}

// Lets a second pass, in which each log gets a line, and those that are due are rotated first.
fn live_one_second(second: Int, logs: [(Text, Int, Size)]) {
  _ = tasks.sleep(1s)
  Folder.now = Clock.now()
  for (label, period, kept) in logs {
    Folder.write("{label}.log", "before\n")
    if second % period == 0 { Folder.rotate(label, kept) }
    Folder.write("{label}.log", "after\n")
  }
}

test "the handles go to the logs that would lose lines without them" {
  // Each is (label, seconds between rotations, old files kept). Only the last two are in danger.
  var logs: List<(Text, Int, Size)> = List.filled_by(20, i => ("safe{i}", 7 + i, 2))
  logs.extend([("brief1", 3, 0), ("brief2", 5, 0)])

  for max_held in [0, 2] {
    for name in Folder.inodes.keys() { Folder.apply(:remove(name)) }
    var follower = Follower.new(Settings { max_held }), lines = 0
    for second in 1..=90 {
      live_one_second(second, logs)
      follower.survey()
      stream = follower.next_text()
      if second > 60 { lines += stream.count("\n") }  // The first minute is for learning.
      expect Folder.held.size <= max_held
    }

    lost = 30 * 2 * logs.size - lines
    expect lost == if max_held == 0 { 30 / 3 + 30 / 5 } else { 0 }
  }
}

test "a log that's never caught up with keeps its deleted files, but only half of the handles" {
  var follower = Follower.new(Settings { max_held: 4 })
  for second in 1..=10 {
    live_one_second(second, [("chatty", 1, 0), ("b", 99, 0), ("c", 99, 0)])
    follower.survey()
  }

  held =
    follower.logs.map(log => (log.label, log.trail.files.count(file => file.handle is not none)))
  expect held == [("b", 1), ("c", 1), ("chatty", 2)] and Folder.held.size == 4
  expect follower.next_text().count("chatty\t") == 5  // These are two held files and the live one.
}

test "a file that's renamed out of the pattern is found again, and stays its scooter's" {
  var follower = Follower.new(Settings {})
  Folder.write("a.log", "one\n")
  follower.survey()
  expect follower.next_text() == "a\tone\n"

  Folder.write("a.log", "two\n")
  Folder.apply(:rename("a.log", each("a.old", "a.log.bak", "a-2027-01-09.log", "a.1.log")))
  Folder.write("a.log", "three\n")
  follower.survey()
  expect follower.next_text() == "a\ttwo\na\tthree\n"
  expect follower.logs.size == 1 and follower.logs[0].tally.gaps == 0
}

test "another file that gets a deleted log's inode isn't taken for it" {
  Folder.has_birth_times = each(true, false)
  name = each("b.log", "notes")
  var follower = Follower.new(Settings {})
  Folder.write("a.log", "one\n")
  follower.survey()
  expect follower.next_text() == "a\tone\n"

  Folder.apply(:remove("a.log"))
  Folder.write(name, "uno\ndos\n")
  for _ in 0..2 { follower.survey() }
  expect Folder.inodes[name] == 1
  expect follower.next_text() == if name == "b.log" { "b\tuno\nb\tdos\n" } else { "" }
}

test "at a stop, deleted files go first, and what's left in them is counted as lost" {
  var follower = Follower.new(Settings { max_held: 2, turn_size: 4 })
  for name in ["a.log", "b.log"] { Folder.write(name, "one\ntwo\n") }
  follower.survey()
  Folder.apply(:remove("b.log"))
  follower.survey()

  follower.favor_deleted_files()
  expect follower.next_text() == "b\tone\n"
  follower.let_go()
  expect follower.logs.map(log => log.tally.lost_bytes) == [0, 4] and Folder.held.is_empty()
}

test "a held file that's deleted while its log can't be surveyed isn't let go" {
  var follower = Follower.new(Settings { max_held: 1 })
  Folder.write("a.log", "one\n")
  follower.survey()
  expect follower.next_text() == "a\tone\n"

  // The handle would be better spent on b.log, if a.log were still there.
  Folder.write("a.log", "two\n")
  Folder.rotate("a", kept: 0)
  Folder.denied = ["a.log"]
  Folder.write("b.log", "hello\n")
  follower.survey()
  expect follower.next_text() == "b\thello\n"

  Folder.denied = []
  follower.survey()
  expect follower.next_text() == "a\ttwo\n"
}

test "a file that becomes unreadable after the survey holds up its own log and no other" {
  var follower = Follower.new(Settings {})
  for name in ["a.log", "b.log"] { Folder.write(name, "one\n") }
  follower.survey()
  Folder.denied = ["a.log"]
  expect follower.next_text() == "b\tone\n" and follower.next_text() == ""
  expect account.as_table(follower.logs).lines()[1..]
    == ["a\t0\t4\t0\t0\t0\t0\t0\t0\t0\ta.log: access is denied", "b\t4\t0\t0\t0\t0\t0\t0\t0\t0\t-"]

  Folder.denied = []
  follower.survey()
  expect follower.next_text() == "a\tone\n" and follower.logs[0].problem is none
}

test "a stop counts what's lost with a deleted file, even if its log can't be surveyed" {
  var follower = Follower.new(Settings { max_held: 1 })
  Folder.write("a.log", "one\n")
  follower.survey()
  Folder.apply(:remove("a.log"))
  follower.survey()

  Folder.write("a.log", "two\n")
  Folder.denied = ["a.log"]
  follower.let_go()
  expect follower.logs[0].tally.lost_bytes == 4
}

test "a new log that gets a deleted file's inode is printed after one survey" {
  Folder.has_birth_times = each(true, false)
  var follower = Follower.new(Settings {})
  for name in ["a.log.1", "a.log"] { Folder.write(name, "{name}\n") }
  follower.survey()
  _ = follower.next_text()

  Folder.apply(:remove("a.log.1"))
  Folder.write("b.log", "hello, world\n")
  if each(false, true) {
    Folder.write("a.log", "more\n")
    Folder.denied = ["a.log"]
  }

  follower.survey()
  expect Folder.inodes["b.log"] == 1 and follower.next_text() == "b\thello, world\n"
}

test "an unreadable file that gets a deleted file's inode doesn't hold up that file's log" {
  var follower = Follower.new(Settings {})
  for name in ["a.log.1", "a.log"] { Folder.write(name, "{name}\n") }
  follower.survey()
  _ = follower.next_text()

  Folder.apply(:remove("a.log.1"))
  Folder.denied = [each("b.log", "secret")]
  Folder.write(Folder.denied[0], "hello\n")
  Folder.write("a.log", "more\n")
  follower.survey()
  expect follower.next_text() == "a\tmore\n"
}

test "a file that's renamed to another log's name stays its scooter's" {
  var follower = Follower.new(Settings { max_held: each(0, 4) })
  Folder.write("a.1.log", "old\n")
  Folder.write("a.log", "one\n")
  follower.survey()
  expect follower.next_text() == "a.1\told\na\tone\n"

  // This is how logrotate rotates with its option `extension .log`.
  Folder.write("a.log", "two\n")
  for (from, to) in [("a.1.log", "a.2.log"), ("a.log", "a.1.log")] {
    Folder.apply(:rename(from, to))
  }

  Folder.write("a.log", "three\n")
  follower.survey()
  expect follower.next_text() == "a\ttwo\na\tthree\n"
  expect follower.logs.all(log => log.tally.gaps == 0)
}

test "a truncated file isn't taken for another log's once its own has moved on to the copy" {
  var follower = Follower.new(Settings {})
  for name in ["a.log.1", "a.log"] { Folder.write(name, "") }
  Folder.write("a.log", "one\n")
  follower.survey()
  expect follower.next_text() == "a\tone\n"

  // The empty file's going keeps the live one from being met until the second listing.
  for step in [:copy_file("a.log", "a.log.0"), :remove("a.log.1"), Step.truncate("a.log")] {
    Folder.apply(step)
  }

  Folder.write("a.log", "two\n")
  follower.survey()
  expect follower.next_text() == "a\ttwo\n"
}
