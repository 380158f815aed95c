// manylogs FOLDER
//
// Follows every rotating log in FOLDER, and prints their lines as one labeled stream.
import cli
import error
import io
import sockets
import ./account
import ./batch { Batch }
import ./disk { LogFolder }
import ./folder { Folder }
import ./followed { RowLimit }
import ./follower { Follower, Settings }
import ./holds
import ./limit
import ./names
import ./service { Service }
import ./state { Saved, StateFolder }

// No log is opened until the kernel has been given the limit.
claim before LogFolder.open(_, max_held) { last limit.enforce returned spare and max_held == spare }

// Held files are only closed where it's proved which ones, and are only all let go at a stop.
claim before Folder.keep_only(_) inside holds.rearrange { true }
claim before Follower.let_go(_) inside Service.finish { true }

// Follows every NAME.log in a folder across its rotations, and prints each line after its NAME.
data Options {
  folder: cli.File,
  max_open: MaxOpen = 256,  // the most files to have open at once, counting the standard streams
  interval: Interval = 1s,  // how long to wait between surveys of the folder
  account: cli.File?,       // keep a table of each log's backlog and losses in FILE
  state: cli.File?,         // keep reading positions in FOLDER, and go on from those that are there
  once: Bool,               // print what's there now, and exit
  max_lines: MaxLines?,     // with --once, exit as soon as N lines have been printed
} where once or max_lines is none, "--max-lines needs --once"

Options is cli.Cli {
  folder as "FOLDER"
  max_open as "--max-open N"
  interval as "--interval DURATION"
  account as "--account FILE"
  state as "--state FOLDER"
  max_lines as "--max-lines N"
}

type MaxOpen = Int where 1 <= it <= 1 << 30
type Interval = Duration where it >= 1ms, "has to be at least 1ms"

data MaxLines { count: RowLimit }

MaxLines is Shown {
  fn text(self) -> Text { "{@count}" }
}

MaxLines is FromText {
  misfit = "has to be a whole number, 1 or more"

  // No run could print the largest Int's worth of lines, so that stands for any larger number.
  fn read(text: Str) -> MaxLines? {
    if text.is_empty() or not text.bytes.all(byte => byte.is_digit()) { return none }
    MaxLines { count: try RowLimit.of(text.to_int() else Int.max_value()) }
  }
}

// How long a stop may take before the process is killed. Its reading and its two waits for a slow
// reader come to less.
const stop_grace = 20s

// The follower would spoil a log, and read its own output back.
fn refuse_if_log(what: Str, path: Path, folder: Path) {
  output = io.stat(path) else return
  if output.kind is not :file { return }
  for entry in io.list(folder) {
    if entry.stat.is_same_file(output) and names.parse(entry.name) is not none {
      fail error.other("the {what} goes to {entry.name}, which is one of the logs")
    }
  }
}

fn refuse_to_write_into_logs(options: Options) {
  folder = options.folder.path()
  refuse_if_log("output", "/dev/stdout", folder)
  account_file = options.account else return
  refuse_if_log("account", account_file.path(), folder)

  (before, after) = account_file.text().cut_last('/')
  name = after else before
  if names.parse(name) is not none and io.is_within(account_file.path(), "{folder}/{name}") {
    fail error.other("the account goes to {name}, which would be one of the logs")
  }
}

fn follow(options: Options) {
  // However a run ends, what it held is let go, and then it gives an account.
  claim after Service.new(_, _, _, _) returned _ {
    Follower.let_go called and account.summary called
  }

  claim before account.summary(_) { Follower.let_go called }

  refuse_to_write_into_logs(options)
  max_held = limit.enforce(options.max_open)
  with Folder = LogFolder.open(options.folder.path(), max_held) {
    state_folder = if options.state is some(named) {
      some(StateFolder.open(named.path()))
    } else {
      none
    }

    settings = Settings { max_held, interval: options.interval }
    Saved { logs, lead } = take (state_folder?.load() else Saved {})
    follower = Follower.new(settings, logs)
    batch = options.max_lines.map(max_lines => Batch(max_lines.count, lead))
    var service = Service.new(follower, options.account?.path(), state_folder, batch)
    service.run(options.once)
  }
}

fn main() -> u8 {
  options = cli.read<Options>("manylogs") catch e { return cli.report(e) }
  (exit_code, received) = sockets.until_signal([:int, :term, :hup], stop_grace, () => {
    follow(options) catch e { return io.report(1, "manylogs: {e}") }
    0
  })

  if received is some(signal) { Signals.exit_with_signal(signal) }
  exit_code
}
