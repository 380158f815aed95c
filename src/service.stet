// The follower's main loop: when to survey, and where the lines go.
import io
import tasks
import ./account
import ./follower { Follower }
import ./state { StateFolder }

// How long a stop may spend on reading deleted files.
const last_reading_time = 3s

// After a crash, this much of the stream may be printed again.
const state_interval = 10s

type Saving = account | state

pub type Service {
  follower: Follower,
  account_file: Path?,
  state_folder: StateFolder?,
  next_survey: MonotonicTime,
  state_due: MonotonicTime? = none,  // none while the saved state has all that has been printed
  failing: Set<Saving> = Set(),
}

pub fn Service.new(
  take follower: Follower,
  take account_file: Path?,
  take state_folder: StateFolder?,
) -> Service {
  Service { follower, account_file, state_folder, next_survey: Clock.monotonic() }
}

// Prints what the logs have now.
pub fn Service.run_once(edit self) {
  @survey()
  while tasks.yield_now() and @print_some() {}
}

// Follows the logs until the task is canceled.
pub fn Service.run(edit self) {
  while tasks.yield_now() {
    if Clock.monotonic() >= @next_survey { @survey() }
    if not @print_some() { _ = tasks.sleep(@time_to_survey()) }

    // No write is under way here, so the positions aren't ahead of the stream.
    if @state_due is some(due) and Clock.monotonic() >= due {
      @state_due = Clock.monotonic() + state_interval
      tasks.uncanceled(forever, () => @save_or_warn(:state))
      if not @failing.has(:state) { @state_due = none }
    }
  }
}

fn Service.time_to_survey(self) -> Duration { @next_survey - Clock.monotonic() }

// The interval starts when the survey ends, so that a slow one still leaves time for reading.
fn Service.survey(edit self) {
  tasks.uncanceled(forever, () => {
    @follower.survey()
    @save_or_warn(:account)
  })

  @next_survey = Clock.monotonic() + @follower.settings.interval
}

// Returns false if there was nothing to print.
fn Service.print_some(edit self) -> Bool {
  stream = @follower.next_lines()
  if stream.is_empty() { return false }

  // A slow reader is just when files are most at risk, so the surveys go on during the write.
  (survey_error, write_error) = tasks.race(() => @keep_surveying(), () => write(stream))
  if (write_error else survey_error) is some(error) { fail error }
  @state_due = @state_due else (Clock.monotonic() + state_interval)
  true
}

fn Service.keep_surveying(edit self) -> io.Error? {
  while tasks.sleep(@time_to_survey()) is :woke {
    @survey() catch error { return error }
  }

  none
}

// The lines have been taken from their logs already, so a stop has to wait for them.
fn write(stream: [u8]) -> io.Error? {
  tasks.uncanceled(forever, () => io.write_stdout(stream)) catch error { return error }
  none
}

// A full disk shouldn't stop the stream, which may be all that saves the lines.
fn Service.save_or_warn(edit self, what: Saving) {
  @save(what) catch error {
    if @failing.add(what) { Log.line("manylogs: {error}") }
    return
  }

  _ = @failing.swap_remove(what)
}

fn Service.save(self, what: Saving) {
  match what {
    :account => if @account_file is some(path) {
      io.save(path, account.as_table(@follower.logs), durable: false)
    }
    :state => if @state_folder is some(folder) { folder.save(@follower.logs) }
  }
}

// A deleted file that's held vanishes with the process. So this reads what it can of those, and
// gives a final account in which the rest is lost.
pub fn Service.finish(edit self) {
  tasks.uncanceled(forever, () => {
    deadline = Clock.monotonic() + last_reading_time
    @follower.survey()
    loop {
      @follower.favor_deleted_files()
      if Clock.monotonic() >= deadline or not @print_some() { break }
    }

    @follower.let_go()
    io.print_error("manylogs: {account.summary(@follower.logs)}")
    @save(:state)
    @save(:account)
  })
}
