// The follower's main loop: when to survey, and where the lines go.
import io
import tasks
import ./account
import ./batch { Batch }
import ./follower { Follower }
import ./goal { Goal }
import ./state { StateFolder }

// How long a stop may spend on reading deleted files.
const last_reading_time = 3s

// How long a stop waits for a write. `as_cleanup` gives the same to one that was under way.
const last_write_time = 5s

// How many surveys in a row `--once` spends on finding a file that has moved since the last.
const max_searches = 3

// How often `--once` looks at a gzipped file that may still be being written.
const poll_interval = 200ms

// After a crash, this much of the stream may be printed again.
const state_interval = 10s

type Chore = survey | save_account | save_state

pub type Service {
  follower: Follower,
  account_file: Path?,
  state_folder: StateFolder?,
  batch: Batch?,
  next_survey: MonotonicTime,
  state_due: MonotonicTime? = none,  // none while the saved state has all that has been printed
  failing: Set<Chore> = Set(),
}

pub fn Service.new(
  take follower: Follower,
  take account_file: Path?,
  take state_folder: StateFolder?,
  take batch: Batch?,
) -> Service {
  Service { follower, account_file, state_folder, batch, next_survey: Clock.monotonic() }
}

// Prints the stream until the task is canceled, or just what's there now, and gives a last account.
pub fn Service.run(edit self, is_once: Bool) { @finish(stream_error: @print_stream(is_once)) }

fn Service.print_stream(edit self, is_once: Bool) -> io.Error? {
  {
    if is_once { @print_present_lines() } else { @follow() }
    @print_deleted_files()
  } catch error {
    return error
  }

  none
}

// Later surveys go on finding more, so this stops when each log has had what the first one found.
fn Service.print_present_lines(edit self) {
  @do_chore(:survey)
  @finish_survey()

  var goals = @follower.logs.map(log => Goal(log)), searches = 0
  while tasks.yield_now()
      and @batch?.is_full() != true
      and @follower.has_log_short_of(edit goals, log => log.wants_turn() or log.is_in_doubt()) {
    if Clock.monotonic() >= @next_survey { @survey() }
    if @print_some() {
      searches = 0
    } else if searches < max_searches {
      searches += 1
      @survey()
    } else if @follower.has_log_short_of(
      edit goals,
      log => log.trail.next_to_measure() is not none,
    ) {
      _ = tasks.sleep(poll_interval)
      @survey()
    } else {
      return
    }
  }
}

fn Service.follow(edit self) {
  while tasks.yield_now() {
    if Clock.monotonic() >= @next_survey { @survey() }
    if not @print_some() { _ = tasks.sleep(@time_to_survey()) }

    // No write is under way here, so the positions aren't ahead of the stream.
    if @state_due is some(due) and Clock.monotonic() >= due {
      @state_due = Clock.monotonic() + state_interval
      @do_or_warn(:save_state)
      if not @failing.has(:save_state) { @state_due = none }
    }
  }
}

// A deleted file that's held vanishes with the process, so this reads what it can of those.
fn Service.print_deleted_files(edit self) {
  deadline = Clock.monotonic() + last_reading_time
  @do_or_warn(:survey)
  loop {
    @follower.favor_deleted_files()
    if Clock.monotonic() >= deadline or not @print_some() { break }
  }
}

fn Service.time_to_survey(self) -> Duration { @next_survey - Clock.monotonic() }

fn Service.survey(edit self) {
  @do_or_warn(:survey)
  @finish_survey()
}

// The interval starts when the survey ends, so that a slow one still leaves time for reading.
fn Service.finish_survey(edit self) {
  @do_or_warn(:save_account)
  @next_survey = Clock.monotonic() + @follower.settings.interval
}

// Returns false if there was nothing to print or to unpack.
fn Service.print_some(edit self) -> Bool {
  // All that's written has been counted by the batch, if there is one.
  claim write.calls.size <= 1
  claim before write(stream) {
    old @batch is none or (last Batch.next_lines returned counted and counted == stream)
  }

  steps_before = @follower.unpacking_steps
  stream = tasks.uncanceled(forever, () => @next_lines())
  if not stream.is_empty() {
    // A slow reader is just when files are most at risk, so the surveys go on during the write.
    (_, write_error) = tasks.race(() => @keep_surveying(), () => write(stream))
    if write_error is some(error) { fail error }
  } else if @follower.unpacking_steps == steps_before {
    return false
  }

  @state_due = @state_due else (Clock.monotonic() + state_interval)
  true
}

fn Service.next_lines(edit self) -> List<u8> {
  if edit @batch is some(batch) { batch.next_lines(edit @follower) } else { @follower.next_lines() }
}

fn Service.keep_surveying(edit self) {
  while tasks.sleep(@time_to_survey()) is :woke { @survey() }
}

// The lines have been taken from their logs already, so a stop waits for them. But it can't wait
// until it's killed, or there'd be no last account.
fn write(stream: [u8]) -> io.Error? {
  {
    if tasks.is_canceled() {
      tasks.uncanceled(last_write_time, () => io.write_stdout(stream))
    } else {
      as_cleanup(() => io.write_stdout(stream))
    }
  } catch error {
    return error
  }

  none
}

// A full disk or a failed listing shouldn't stop the stream, which may be all that saves the lines.
fn Service.do_or_warn(edit self, chore: Chore) {
  @do_chore(chore) catch error {
    if @failing.add(chore) { Log.line("manylogs: {error}") }
    return
  }

  _ = @failing.swap_remove(chore)
}

fn Service.do_chore(edit self, chore: Chore) {
  tasks.uncanceled(forever, () => match chore {
    :survey => @follower.survey()
    :save_account => if @account_file is some(path) {
      io.save(path, account.as_table(@follower.logs), durable: false)
    }
    :save_state => if @state_folder is some(folder) {
      folder.save(@follower.logs, @batch?.next_lead(@follower))
    }
  })
}

// Lets go of the files, and gives an account in which the rest of the deleted ones is lost. It
// takes each step whatever has failed, and then fails with the first error.
fn Service.finish(edit self, take stream_error: io.Error?) {
  // After a failed write, the positions are ahead of the stream.
  can_save_state = stream_error is none
  var failure = stream_error
  tasks.uncanceled(forever, () => @follower.let_go()) catch error { failure = failure else error }
  io.print_error("manylogs: {account.summary(@follower.logs)}")
  if can_save_state {
    @do_chore(:save_state) catch error { failure = failure else error }
  }

  @do_chore(:save_account) catch error { failure = failure else error }
  if failure is some(error) { fail error }
}
