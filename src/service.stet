// The follower's main loop: when to survey, and where the lines go.
import io
import tasks
import ./account
import ./follower { Follower }

pub data Service {
  follower: Follower,
  account_file: Path?,
  next_survey: MonotonicTime,
  is_saving_failing: Bool = false,
}

pub fn Service.new(take follower: Follower, take account_file: Path?) -> Service {
  Service { follower, account_file, next_survey: Clock.monotonic() }
}

// Prints what the logs have now.
pub fn Service.run_once(edit self) {
  @survey()
  while tasks.yield_now() and @print_some() {}
}

// Follows the logs until the task is canceled.
pub fn Service.run(edit self) {
  while tasks.yield_now() {
    if Clock.monotonic() >= @next_survey { @survey() }
    if not @print_some() { _ = tasks.sleep(@next_survey - Clock.monotonic()) }
  }
}

// The interval starts when the survey ends, so that a slow one still leaves time for reading.
fn Service.survey(edit self) {
  tasks.uncanceled(forever, () => {
    @follower.survey()
    @save_or_warn()
  })

  @next_survey = Clock.monotonic() + @follower.settings.interval
}

// Returns false if there was nothing to print.
fn Service.print_some(edit self) -> Bool {
  stream = @follower.next_lines()
  if stream.is_empty() { return false }
  tasks.uncanceled(forever, () => io.write_stdout(stream))
  true
}

// A full disk shouldn't stop the stream, which may be all that saves the lines.
fn Service.save_or_warn(edit self) {
  was_failing = replace(edit @is_saving_failing, false)
  @save_account() catch error {
    if not was_failing { Log.line("manylogs: {error}") }
    @is_saving_failing = true
  }
}

fn Service.save_account(self) {
  path = @account_file else return
  io.save(path, account.as_table(@follower.logs), durable: false)
}

// Gives the final account.
pub fn Service.finish(self) {
  io.print_error("manylogs: {account.summary(@follower.logs)}")
  tasks.uncanceled(forever, () => @save_account())
}
