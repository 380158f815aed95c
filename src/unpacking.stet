// A log's work on its gzipped files. Each is unpacked once to measure it, and again as it's read.
// Both go a step in each turn, so that no file keeps the other logs waiting.
import ./finder { Disturbed }
import ./followed { FollowedLog }
import ./measuring { Measuring, Unnoted }
import ./origins
import ./trail { LogFile }
import ./unpacker { Unpacker, Window }

// None of this is saved. After a restart, a file is unpacked again as far as its position.
pub unique type Unpacking { measuring: Measuring? = none, reading: Unpacker? = none }

pub fn Unpacking.new() -> Unpacking { Unpacking {} }

// Takes a step in measuring one file, and one toward the bytes that the log's turn will read.
// Returns whether either got anywhere.
pub fn Unpacking.step(edit self, edit log: FollowedLog, turn_size: Size) -> Bool {
  claim log.label == old log.label

  {
    // A file that has moved or changed waits for the next survey.
    has_measured = @measure(edit log, turn_size) catch Disturbed(_) { false }
    has_read_ahead = @read_ahead(edit log, turn_size) catch Disturbed(_) { false }
    has_measured or has_read_ahead
  } catch error {
    log.note_problem(error)
    false
  }
}

fn Unpacking.measure(edit self, edit log: FollowedLog, turn_size: Size) -> Bool {
  index = log.trail.next_to_measure() else return false
  file = log.trail.files[index]
  packed = file.seen.packed else panic("only a gzipped file is measured")
  if not (@measuring?.can_go_on_with(file.seen) else false) { @measuring = Measuring(file.seen) }
  edit measuring = @measuring else panic("it has been begun")

  positions = origins.positions_to_check(log.trail.files)
  outcome = measuring.step(
    file.seen,
    positions,
    turn_size,
    (start, end) => read_packed(log.label, file, start, end),
  )
  if outcome is none {
    if origins.is_history(log.trail, index, measuring.start()) {
      log.trail.take_as_history(index, measuring.start(), edit log.news)
      @measuring = none
    }

    return true
  }

  if log.trail.has_just_missed() { return false }

  if outcome is some(:cut_short) {
    if packed.may_be_being_written(Clock.now()) { return false }

    // It may have grown since the last survey, which this notices.
    _ = read_packed(log.label, file, 0, 0)
  }

  // If a file vanished during the pass, and may be this one, the next pass looks for its place.
  log.take_measure(index, measuring.contents(is_damaged: outcome != :whole)) catch Unnoted(_) {}
  @measuring = none
  true
}

fn Unpacking.read_ahead(edit self, edit log: FollowedLog, turn_size: Size) -> Bool {
  index = log.trail.next_to_read() else return false
  file = log.trail.files[index]
  packed = file.seen.packed else return false
  start = file.seen.mark.excerpt_start()
  if not (@reading is some(begun)
      and begun.window.key == packed.key
      and begun.window.start <= start) {
    @reading = Unpacker.new(packed.key)
  }

  edit reading = @reading else panic("it has been begun")
  end = min(file.seen.status.size, file.seen.mark.position + turn_size)
  if reading.window.end() >= end { return false }

  count = min(end - reading.window.end(), turn_size)
  outcome = reading.step(count, packed.size, (from, to) => read_packed(log.label, file, from, to))
  reading.forget_before(start)

  // It has been damaged since it was measured.
  if outcome is not none and reading.window.end() < end { log.trail.measure_again(index) }
  true
}

pub fn Unpacking.window(self) -> read Window {
  if @reading is some(reading) { reading.window } else { nothing }
}

const nothing = Window {}

// Frees what a turn has moved past, and forgets a file that has changed.
pub fn Unpacking.tidy(edit self, log: FollowedLog) {
  edit reading = @reading else return
  file = log.trail.files.first_where(file => file.seen.packed?.key == reading.window.key)
  if file is some(found) and found.unread() > 0 and not found.is_pending() {
    reading.forget_before(found.seen.mark.excerpt_start())
  } else {
    @reading = none
  }
}

fn read_packed(label: Str, file: LogFile, start: Size, end: Size) -> List<u8> {
  excerpt = finder.read_range(label, file, start, end) else fail Disturbed {}
  is_as_seen = excerpt.status.size == file.seen.size_on_disk()
    and excerpt.status.modified == file.seen.status.modified
  if not is_as_seen { fail Disturbed {} }
  excerpt.bytes
}
