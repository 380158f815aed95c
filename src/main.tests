// These tests run the real main on a simulated machine.
import gzip
import server/scenarios {
  CommandResult, main_host, read_file, run_command, set_disk_fault, start_command, wait, write_file,
}

with scenarios

fn with_logs(scene: fn()) {
  files = [
    ("logs/a.log.1", "one\n"),
    ("logs/a.log", "two\n"),
    ("logs/b.log", "hello\n"),
    ("/proc/self/fd/0", ""),
  ]
  scenarios.run(main, autostart: false, files: files.map(x => (x.0, x.1.bytes)), scene)
}

const first_lines = "a\tone\nb\thello\na\ttwo\n"

test "--once prints what's there" {
  with_logs(() => {
    summary = "logs=2 read_bytes=14 backlog_bytes=0 late_bytes=0 lost_bytes=0 gaps=0"
    expect run_command("logs --once") == CommandResult {
      stdout: first_lines,
      stderr: "manylogs: {summary} suspected_bytes=0 problems=0\n",
    }
  })
}

test "new lines are printed until a signal comes" {
  with_logs(() => {
    process = start_command("logs")
    wait(5s)
    write_file("logs/c.log", "late riser\n")
    wait(2s)
    expect process.stdout() == "{first_lines}c\tlate riser\n"

    process.signal(:term)
    expect process.wait_for_exit(1s) == 143
  })
}

test "a missing folder or a bad option is refused" {
  with_logs(() => {
    expect run_command("nowhere")
      == CommandResult { exit_code: 1, stderr: "manylogs: \"nowhere\": no such file or folder\n" }
    expect run_command("logs --interval 0s").exit_code == 2
  })
}

test "a reader that goes away ends the follower" {
  with_logs(() => {
    process = start_command("logs")
    process.close_output()
    expect process.wait_for_exit(1m) == 1
  })
}

// Returns one field of a log's row in the account.
fn account_field(label: Str, column: Str) -> Text? {
  account = try read_file("account.tsv")
  rows = account.lines()
  index = try rows[0].split('\t').list().find(column)
  copy try (try rows.first_where(row => row.starts_with("{label}\t"))).split('\t').get(index)
}

test "the account shows backlogs and late files while the follower runs" {
  with_logs(() => {
    _ = start_command("logs --account account.tsv")
    wait(2s)
    write_file("logs/a.log.2", "restored\n")
    write_file("logs/c.log", "half a li")
    wait(2s)
    expect account_field("a", "read_bytes") == "8" and account_field("a", "late_bytes") == "9"
    expect account_field("c", "backlog_bytes") == "9" and account_field("c", "problem") == "-"
  })
}

test "an account that can't be saved is reported once, and doesn't stop the stream" {
  with_logs(() => {
    set_disk_fault(:full)
    process = start_command("logs --account account.tsv")
    wait(5s)
    expect process.stdout() == first_lines and process.stderr().lines().size == 1
    expect process.exit_code() is none
  })
}

test "a limit that leaves no room to run is refused, and the lowest one works" {
  with_logs(() => {
    expect run_command("logs --max-open 8").stderr.contains("too low: it takes 9 to run")
    expect run_command("logs --max-open 9 --once").stdout == first_lines
  })
}

test "a run with --state goes on from where the last one stopped" {
  with_logs(() => {
    expect run_command("logs --once --state state").stdout == first_lines
    write_file("logs/c.log", "new\n")
    expect run_command("logs --once --state state").stdout == "c\tnew\n"
    expect run_command("logs --once --state state").stdout == ""
  })
}

test "after a kill, lines may come again, but only those of the last ten seconds" {
  with_logs(() => {
    process = start_command("logs --state state")
    wait(15s)
    write_file("logs/c.log", "new\n")
    wait(2s)
    process.signal(:kill)
    expect process.stdout() == "{first_lines}c\tnew\n"
    expect run_command("logs --once --state state").stdout == "c\tnew\n"
  })
}

test "lines that couldn't be written aren't saved as read" {
  with_logs(() => {
    process = start_command("logs --state state")
    process.close_output()
    expect process.wait_for_exit(1m) == 1
    expect run_command("logs --once --state state").stdout == first_lines
  })
}

test "a state that's in use or damaged is refused" {
  with_logs(() => {
    _ = start_command("logs --state state")
    wait(1s)
    expect run_command("logs --once --state state").stderr.contains("another follower is using")

    write_file("other/positions", "nonsense")
    refusal = run_command("logs --once --state other")
    expect refusal.exit_code == 1 and refusal.stderr.contains("is damaged") and refusal.stdout == ""
  })
}

test "if the stream breaks, the last account has what's lost with the deleted files" {
  with_logs(() => {
    write_file("logs/c.log", "half a li")
    process = start_command("logs --account account.tsv")
    wait(2s)
    main_host().run_function(() => io.remove("logs/c.log"))
    wait(2s)
    expect account_field("c", "held_files") == "1"

    process.close_output()
    write_file("logs/d.log", "nobody reads this\n")
    expect process.wait_for_exit(1m) == 1
    expect account_field("c", "lost_bytes") == "9" and account_field("c", "backlog_bytes") == "0"
  })
}

test "an account that would replace a log, or be followed as one, is refused" {
  with_logs(() => {
    path = each(
      "logs/a.log",
      "logs/a.log.1",
      "logs/a.log.2.gz",
      "logs/account.log",
      "./logs/../logs/account.log.2",
    )
    refusal = run_command("logs --once --account {path}")
    expect refusal.exit_code == 1 and refusal.stderr.contains("one of the logs")
    expect run_command("logs --once --account logs/account.tsv").stdout == first_lines
    expect run_command("logs --once --account a.log").stdout == first_lines
  })
}

fn with_files(files: [(Str, List<u8>)], scene: fn()) {
  all = files.map(x => ("logs/{x.0}", copy x.1)) + [("/proc/self/fd/0", List<u8>())]
  scenarios.run(main, autostart: false, files: all.map(x => (x.0[..], x.1[..])), scene)
}

fn plain(text: Str) -> List<u8> { copy text.bytes }

test "--once prints all that's in gzipped files, which is more than their size shows" {
  many = "again\n".repeat(30_000)
  with_files([("a.log.2.gz", gzip.compress(many)), ("a.log.1.gz", gzip.compress("last\n"))], () => {
    run = run_command("logs --once")
    expect run.stdout == "a\tagain\n".repeat(30_000) + "a\tlast\n"
    expect run.stderr.contains("read_bytes=180005 backlog_bytes=0 late_bytes=0 lost_bytes=0 gaps=0")
  })
}

test "a gzipped file doesn't count beside its plain one" {
  with_files([("a.log.1", plain("one\n")), ("a.log.1.gz", []), ("a.log", plain("two\n"))], () => {
    run = run_command("logs --once")
    expect run.exit_code == 0 and run.stdout == "a\tone\na\ttwo\n" and run.stderr.contains("gaps=0")
  })
}

test "a gzipped live file and other compressions aren't read" {
  files = [
    ("a.log.gz", plain("not an old file\n")),
    ("a.log.1.xz", plain("another compression\n")),
    ("b.log.1.zst", plain("another compression\n")),
    ("a.log", plain("one\n")),
  ]
  with_files(files, () => {
    run = run_command("logs --once")
    expect run.exit_code == 0 and run.stdout == "a\tone\n" and run.stderr.contains("gaps=0")
  })
}

test "a file that isn't gzip is named once, and its gap is remembered" {
  files = [
    ("a.log.3", plain("one\n")),
    ("a.log.2.gz", plain("this is plain text, and is not in the gzip format\n")),
    ("a.log.1", plain("three\n")),
    ("a.log", plain("four\n")),
  ]
  with_files(files, () => {
    first = run_command("logs --once --state state")
    expect first.exit_code == 0 and first.stdout == "a\tone\na\tthree\na\tfour\n"
    expect first.stderr.contains("a.log.2.gz")

    second = run_command("logs --once --state state")
    expect second.exit_code == 0 and second.stdout == "" and second.stderr.contains("gaps=1")
    expect not second.stderr.contains("a.log.2.gz")
  })
}

test "--once waits five seconds for files that end early, whatever the interval" {
  packed = gzip.compress("one\ntwo\nthr")
  cut_off = copy packed[..packed.size - 8]
  with_files([("a.log.2.gz", []), ("a.log.1.gz", cut_off), ("a.log", plain("four\n"))], () => {
    process = start_command("logs --once --interval {each("1s", "1h")}")
    wait(4.9s)
    expect process.stdout() == "" and process.wait_for_exit(1s) == 0
    expect process.stdout() == "a\tone\na\ttwo\na\tfour\n"
    expect process.stderr().contains("a.log.1.gz") and process.stderr().contains("gaps=2")
  })
}

test "a run goes on in a file that has been rotated and gzipped since the last" {
  with_files([("a.log", plain("one\n"))], () => {
    expect run_command("logs --once --state state").stdout == "a\tone\n"
    write_file("logs/a.log.2.gz", gzip.compress("one\ntwo\n"))
    write_file("logs/a.log.1.gz", gzip.compress("three\n"))
    main_host().run_function(() => io.remove("logs/a.log"))
    write_file("logs/a.log", "four\n")

    run = run_command("logs --once --state state")
    expect run.stdout == "a\ttwo\na\tthree\na\tfour\n"
    expect run.stderr.contains("read_bytes=19 backlog_bytes=0 late_bytes=0 lost_bytes=0 gaps=0")
    expect run_command("logs --once --state state").stdout == ""
  })
}

// Returns the lines of a run that has to succeed, and to have `totals` in its summary.
fn run_batch(options: Str, totals: Str = "") -> Text {
  run = run_command("logs --once {options}")
  expect run.exit_code == 0 and run.stderr.contains(totals)
  run.stdout
}

const no_losses = "late_bytes=0 lost_bytes=0 gaps=0"

test "each batch goes on from just after the last" {
  with_files([("a.log.1", plain("one\ntwo\n")), ("a.log", plain("three\nfour\nfive\nsi"))], () => {
    expect run_batch("--state state --max-lines 3", "read_bytes=14 backlog_bytes=12 {no_losses}")
      == "a\tone\na\ttwo\na\tthree\n"
    expect run_batch("--state state --max-lines 1", "read_bytes=19 backlog_bytes=7 {no_losses}")
      == "a\tfour\n"
    last = each("--max-lines 10000", "--max-lines 99999999999999999999999", "")
    expect run_batch("--state state {last}", "read_bytes=24 backlog_bytes=2 {no_losses}")
      == "a\tfive\n"
  })
}

test "an empty line and an unfinished old one count, and without a state each batch starts over" {
  with_files([("a.log.1", plain("one\n\ntwo")), ("a.log", plain("three\n"))], () => {
    expect run_batch("--max-lines 3", "read_bytes=8 backlog_bytes=6") == "a\tone\na\t\na\ttwo\n"
    expect run_batch("--max-lines 1", "read_bytes=4 backlog_bytes=10") == "a\tone\n"
  })
}

test "a batch's lines are counted over all the logs, and its account has the rest" {
  with_logs(() => {
    expect run_batch("--max-lines 2 --account account.tsv") == "a\tone\nb\thello\n"
    expect account_field("a", "read_bytes") == "4" and account_field("a", "backlog_bytes") == "4"
  })
}

test "--max-lines needs --once, and a whole number that's 1 or more" {
  with_files([("a.log", plain("one\n"))], () => {
    run = run_command(
      each(
        "logs --max-lines 5",
        "logs --once --max-lines {each("0", "00", "-1", "1.5", "1e3", "ten", "")}",
        "logs --once --max-lines=",
      )
    )
    expect run.exit_code == 2 and run.stdout == "" and run.stderr.contains("--max-lines")
  })
}

test "batches may end between the pieces of a long line, and within a gzipped file" {
  piece = "x".repeat(65536)
  text = "one\n{piece}{piece}end\ntwo"
  old_file = if each(true, false) {
    ("a.log.1.gz", gzip.compress(text))
  } else {
    ("a.log.1", plain(text))
  }

  with_files([old_file, ("a.log", plain("three\n"))], () => {
    for row in ["a\tone", "a+\t{piece}", "a+\t{piece}", "a\tend", "a\ttwo", "a\tthree"] {
      expect run_batch("--state state --max-lines 1", no_losses) == "{row}\n"
    }

    expect run_batch("--state state --max-lines 1", "backlog_bytes=0 {no_losses}") == ""
  })
}

test "a full batch doesn't wait for a gzipped file that ends early" {
  with_files([("a.log.1.gz", []), ("b.log", plain("one\ntwo\n"))], () => {
    for line in ["one", "two"] {
      process = start_command("logs --once --state state --max-lines 1")
      expect process.wait_for_exit(100ms) == 0 and process.stdout() == "b\t{line}\n"
    }
  })
}

test "batches that share a state take the logs in turn, and other runs start at the first" {
  with_files([("a.log", plain("1\n2\n3\n4\n5\n")), ("b.log", plain("1\n2\n3\n"))], () => {
    for rows in ["a\t1\na\t2\n", "b\t1\nb\t2\n", "a\t3\na\t4\n"] {
      expect run_batch("--state state --max-lines 2") == rows
    }

    expect run_batch("--state state") == "a\t5\nb\t3\n"
  })
}
