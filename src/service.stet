// The follower's main loop: when to survey, and where the lines go.
import io
import tasks
import ./follower { Follower }

pub data Service { follower: Follower, next_survey: MonotonicTime }

pub fn Service.new(take follower: Follower) -> Service {
  Service { follower, next_survey: Clock.monotonic() }
}

// Prints what the logs have now.
pub fn Service.run_once(edit self) {
  @survey()
  while tasks.yield_now() and @print_some() {}
}

// Follows the logs until the task is canceled.
pub fn Service.run(edit self) {
  while tasks.yield_now() {
    if Clock.monotonic() >= @next_survey { @survey() }
    if not @print_some() { _ = tasks.sleep(@next_survey - Clock.monotonic()) }
  }
}

// The interval starts when the survey ends, so that a slow one still leaves time for reading.
fn Service.survey(edit self) {
  tasks.uncanceled(forever, () => @follower.survey())
  @next_survey = Clock.monotonic() + @follower.settings.interval
}

// Returns false if there was nothing to print.
fn Service.print_some(edit self) -> Bool {
  stream = @follower.next_lines()
  if stream.is_empty() { return false }
  tasks.uncanceled(forever, () => io.write_stdout(stream))
  true
}
