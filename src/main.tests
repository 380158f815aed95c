// These tests run the real main on a simulated machine.
import server/scenarios { CommandResult, run_command, start_command, wait, write_file }

with scenarios

fn with_logs(scene: fn()) {
  files = [("logs/a.log.1", "one\n"), ("logs/a.log", "two\n"), ("logs/b.log", "hello\n")]
  scenarios.run(main, autostart: false, files: files.map(x => (x.0, x.1.bytes)), scene)
}

const first_lines = "a\tone\nb\thello\na\ttwo\n"

test "--once prints what's there" {
  with_logs(() => {
    expect run_command("logs --once") == CommandResult { stdout: first_lines }
  })
}

test "new lines are printed until a signal comes" {
  with_logs(() => {
    process = start_command("logs")
    wait(5s)
    write_file("logs/c.log", "late riser\n")
    wait(2s)
    expect process.stdout() == "{first_lines}c\tlate riser\n"

    process.signal(:term)
    expect process.wait_for_exit(1s) == 143
  })
}

test "a missing folder or a bad option is refused" {
  with_logs(() => {
    expect run_command("nowhere")
      == CommandResult { exit_code: 1, stderr: "manylogs: \"nowhere\": no such file or folder\n" }
    expect run_command("logs --interval 0s").exit_code == 2
  })
}

test "a reader that goes away ends the follower" {
  with_logs(() => {
    process = start_command("logs")
    process.close_output()
    expect process.wait_for_exit(1m) == 1
  })
}
