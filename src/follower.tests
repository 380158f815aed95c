import ./fake_folder { FakeFolder }

with Folder = FakeFolder {}

fn Follower.next_text(edit self) -> Text { @next_lines().utf8_lossy() }

test "new logs are picked up, and other files are left alone" {
  var follower = Follower.new(Settings {})
  for name in ["a.log.1", "a.log", "a.log.2.gz", "notes"] { Folder.write(name, "{name}\n") }
  follower.survey()
  expect follower.next_text() == "a\ta.log.1\na\ta.log\n"

  Folder.write("b.log", "hello\n")
  follower.survey()
  expect follower.next_text() == "b\thello\n" and follower.next_text() == ""
}

test "a quiet scooter waits for one turn of a chatty one, even if that never ends a line" {
  var follower = Follower.new(Settings { turn_size: 100 })
  Folder.write("chatty.log", each("123456789\n", "1234567890").repeat(1000))
  for _ in 0..10 {
    Folder.write("quiet.log", "still here\n")
    follower.survey()
    stream = follower.next_text() + follower.next_text()
    before = stream.cut_text("quiet\tstill here\n")
    expect before.1 is not none and before.0.count("123456789") <= 10
  }
}
