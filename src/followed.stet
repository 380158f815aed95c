// One scooter's log, as the follower knows it.
import bytes { Bytes }
import io
import ./copies
import ./finder
import ./folder { Excerpt, Handle }
import ./habits { Habits }
import ./lines
import ./mark { Birth }
import ./measuring { Contents }
import ./origins
import ./trail { Gap, LogFile, News, Sighting, Trail }
import ./unpacker { Window }

// A log that's rotated during this many searches in a row is left for the next listing.
const max_searches = 3

// A petabyte keeps an estimate from a wild clock from overflowing the totals.
const max_estimate = 1 << 50

pub type RowLimit = Int where it >= 1

pub data Tally {
  read_bytes: Int = 0,
  lost_bytes: Int = 0,
  gaps: Int = 0,
  suspected_bytes: Int = 0,  // an estimate of what was in the gaps
}

pub data FollowedLog {
  label: Text,
  trail: Trail = Trail {},
  news: News = News {},  // what hasn't been added to the tally yet
  tally: Tally = Tally {},
  habits: Habits = Habits.new(),
  surveyed_at: Moment? = none,  // when a survey last showed how many bytes were new
  read_before_survey: Int = 0,
  unlearned_bytes: Int = 0,   // what's new since then, which isn't known while a .gz is unplaced
  is_mid_line: Bool = false,  // whether the last thing printed was a piece of a long line
  problem: Text? = none,      // why its files couldn't be read, if they couldn't at the last try
}

pub FollowedLog is Bytes { skip problem }

pub spec fn FollowedLog.holds_unread_bytes(self, handle: Handle) -> Bool {
  any file in @trail.files {
    file.handle == handle and file.seen.mark.position < file.seen.status.size
  }
}

// Holding a file can't save its bytes from that.
pub spec fn was_rewritten(handle: Handle) -> Bool {
  finder.was_seen_rewritten(handle) or copies.was_seen_refilled(handle)
}

// Brings the trail up to date. `listed` are this log's names in a new listing of the folder, and
// `taken` are the files that any log knows.
pub fn FollowedLog.survey(edit self, listed: [Text], taken: Set<Birth> = Set()) {
  // Each byte that was waiting still is, or has been counted as lost.
  claim if trail.are_read_within_sizes(old @trail.files) {
    trail.are_read_within_sizes(@trail.files)
      and trail.unread_in(@trail.files) + @news.lost_bytes
        >= trail.unread_in(old @trail.files) + old @news.lost_bytes
  }

  // A held file with unread bytes stays held, unless it has been rewritten.
  claim every handle: Handle {
    if (old self).holds_unread_bytes(handle) {
      @holds_unread_bytes(handle) or was_rewritten(handle)
    }
  }

  for _ in 0..max_searches {
    findings = @search(listed, taken) catch e {
      match e {
        finder.Disturbed(_) => continue
        io.Error(error) => return @note_problem(error)
      }
    }

    @problem = none
    @news.lent_names = findings.lent_names
    @trail.update(findings.known, findings.newcomers, edit @news)
    if @trail.is_awaiting() or @trail.has_spares() { @trail.stop_awaiting(edit @news) }
    return
  }
}

fn FollowedLog.search(self, listed: [Text], taken: Set<Birth>) -> finder.Findings {
  var findings = finder.find_files(@label, listed, @trail.files)
  findings.lent_names =
    findings.newcomers.filter(seen => @is_anothers(seen, taken)).map(seen => copy seen.name)
  findings.newcomers.retain(seen => not @is_anothers(seen, taken))
  copies.sort_out(@trail.files, edit findings)
  findings
}

// A newcomer may be one of this log's own files, which has been truncated.
fn FollowedLog.is_anothers(self, newcomer: Sighting, taken: Set<Birth>) -> Bool {
  newcomer.mark.birth() is some(birth)
    and taken.has(birth)
    and not @trail.files.any(file => file.seen.mark.has_same_inode(newcomer.mark))
}

// Accounts for what the survey's listings have shown, and learns from it.
pub fn FollowedLog.finish_survey(edit self, now: Moment) {
  claim @tally.lost_bytes == old @tally.lost_bytes + old @news.lost_bytes
  claim @tally.gaps == old @tally.gaps + if old @news.gap is none { 0 } else { 1 }
  claim @news == News {} and @tally.read_bytes == old @tally.read_bytes
  claim @trail.files.size == old @trail.files.size and every index, file in @trail.files {
    file == LogFile { ..old @trail.files[index], is_complete: file.is_complete }
  }

  news = replace(edit @news, News {})
  @trail.stop_waiting(now)

  for rotation in news.rotations { @habits.learn_rotation(rotation) }
  @unlearned_bytes += news.new_bytes
  unseen = if @trail.is_awaiting() { 0 } else { @learn_pace(news.gap, now) }
  @tally.lost_bytes += news.lost_bytes
  @tally.suspected_bytes += unseen
  if news.gap is not none { @tally.gaps += 1 }
  if news.lost_bytes > 0 {
    Log.line("manylogs: {@label}: lost {news.lost_bytes} unread bytes")
  }

  if unseen > 0 {
    Log.line("manylogs: {@label}: may have missed about {unseen} bytes")
  }
}

// Learns from the time since it last did, and returns an estimate of what a gap hid in that time.
fn FollowedLog.learn_pace(edit self, gap: Gap?, now: Moment) -> Int {
  seconds = (now - (@surveyed_at else now)).float_seconds()
  @surveyed_at = now
  new_bytes = max(replace(edit @unlearned_bytes, 0), 0)
  unseen = if gap is some(kind) { @estimate_unseen(kind, new_bytes, seconds) } else { 0 }

  // Nothing can be learned from the first survey, or across a clock that was set back.
  read = @tally.read_bytes - replace(edit @read_before_survey, copy @tally.read_bytes)
  if seconds > 0.0 {
    @habits.growth.add(F64(new_bytes) + F64(unseen), seconds)
    @habits.reading.add(F64(read), seconds)
  }

  unseen
}

// What the log would have written at its usual pace, less what it was seen to write.
fn FollowedLog.estimate_unseen(self, gap: Gap, new_bytes: Int, seconds: F64) -> Int {
  shortfall = @habits.bytes_per_second() * seconds - F64(new_bytes)

  // A shortfall that's too small to be a whole file is only the pace's wobble.
  if gap is :after_file and shortfall < (@habits.full_size else return 0) / 2.0 { return 0 }
  shortfall.round().to_int_clamped(0, max_estimate)
}

pub fn FollowedLog.note_problem(edit self, error: io.Error) {
  if @problem is none { Log.line("manylogs: {error}") }
  @problem = error.unquoted()
}

// Keeps the file at this index open, if it's still where it was.
pub fn FollowedLog.hold(edit self, index: Size) {
  claim @tally == old @tally and @news == old @news and @trail.files.size == old @trail.files.size
  claim every at, file in old @trail.files {
    @trail.files[at]
      == if at == index and file.handle is none {
        LogFile { ..file, handle: @trail.files[at].handle }
      } else {
        file
      }
  }

  if @trail.files[index].handle is not none { return }
  @trail.files[index].handle = finder.hold(@trail.files[index]) catch error {
    return @note_problem(error)
  }
}

pub fn FollowedLog.is_in_doubt(self) -> Bool { @trail.files.any(file => file.is_in_doubt()) }

pub fn FollowedLog.wants_turn(self) -> Bool {
  @trail.next_to_read() is not none or @trail.next_to_measure() is not none
}

pub fn FollowedLog.has_files_to_unpack(self) -> Bool {
  @trail.files.any(
    file => file.is_pending()
      or (file.seen.packed is not none and file.role is :generation and file.unread() > 0)
  )
}

// If more has been read than the known files account for, any .gz so far may have the rest.
pub fn FollowedLog.note_forgotten_files(edit self) {
  var rest = @tally.read_bytes
  for file in @trail.files {
    if rest > 0 { rest -= file.seen.mark.position }
  }

  if rest > 0 { @trail.forgotten_until = @surveyed_at }
}

// Takes in what a gzipped file has been found to hold.
pub fn FollowedLog.take_measure(edit self, index: Size, contents: Contents) {
  // A file makes one gap when it's first found to be damaged, and no more after that.
  claim if succeeds {
    is_news = contents.is_damaged and (old @trail.files)[index].seen.packed?.is_damaged != true
    @tally == Tally { ..old @tally, gaps: old @tally.gaps + if is_news { 1 } else { 0 } }
  }

  origin = origins.find(@label, @trail, index, contents)
  seen = @trail.files[index].seen
  if contents.is_damaged and seen.packed?.is_damaged != true {
    Log.line("manylogs: {seen.name} is damaged, so only its first {contents.size()} bytes count")
    @tally.gaps += 1
  }

  @trail.take_measure(index, contents, origin, edit @news)
}

// Reads a file up to `end`. Returns none if it can't be found, or hasn't been unpacked that far.
pub fn read_on(label: Str, file: LogFile, end: Size, unpacked: Window) -> Excerpt? {
  // A plain file's bytes come from the finder, and a gzipped one's from its own window.
  claim before finder.read_on(_, asked, asked_end) { asked == file and asked_end == end }
  claim if succeeds and file.seen.packed is none {
    last finder.read_on returned found and found == result
  }

  claim if succeeds and file.seen.packed is some(packed) and result is some(excerpt) {
    unpacked.key == packed.key
      and unpacked.range(file.seen.mark.excerpt_start(), end) is some(bytes)
      and excerpt.bytes == bytes
  }

  packed = file.seen.packed else return finder.read_on(label, file, end)
  if unpacked.key != packed.key { return none }
  bytes = try unpacked.range(file.seen.mark.excerpt_start(), end)
  Excerpt { status: file.seen.status, born: file.seen.mark.born, opening: unpacked.opening, bytes }
}

// Whether `after` is `before`, but read further by that many bytes.
spec fn is_read_further(before: LogFile, after: LogFile, count: Int) -> Bool {
  after == LogFile {
    ..before,
    seen: Sighting { ..before.seen, mark: after.seen.mark },
    stalled_at: after.stalled_at,
    is_mid_line: after.is_mid_line,
  }
    and after.seen.mark.has_same_inode(before.seen.mark)
    and after.seen.mark.position == before.seen.mark.position + count
    and after.seen.mark.position <= before.seen.status.size
}

// Whether the turn found this file, and it held `contents`.
spec fn has_found(file: LogFile, contents: [u8]) -> Bool {
  last read_on returned found
    and found is some(excerpt)
    and excerpt.shows(contents, file.seen.mark.excerpt_start())
}

// Whether a turn in this file had room just to end a long line whose rest was lost with another.
spec fn has_only_ended_line(
  before: FollowedLog,
  after: FollowedLog,
  file: LogFile,
  max_rows: RowLimit?,
) -> Bool {
  max_rows == 1 and before.is_mid_line and not file.is_mid_line and not after.is_mid_line
}

// The rows for a file's bytes from its position to `end`. If a long line's rest was lost with
// another file, they begin by ending it.
spec fn FollowedLog.rows_for(self, label: [u8], file: LogFile, contents: [u8], end: Int) -> [u8] {
  start = file.seen.mark.position
  if not (start < end <= contents.size) { return [] }
  rows =
    lines.labeled(label, contents[start..end], file.is_complete and end == file.seen.status.size)
  if @is_mid_line and not file.is_mid_line { label + "\t\n" + rows } else { rows }
}

// Adds the log's next lines to the stream, reading at most `turn_size` bytes, and adding at most
// `max_rows` rows. Returns whether it wants another turn before the next survey.
pub fn FollowedLog.take_turn(
  edit self,
  edit stream: List<u8>,
  turn_size: Size,
  unpacked: Window = Window {},
  max_rows: RowLimit? = none,
) -> Bool {
  spec next = (old @trail).next_to_read()
  spec files = old @trail.files

  // Only the next file is read, and by no more than a turn.
  claim read_on.calls.size == if next is none { 0 } else { 1 }
  claim before read_on(_, file, end, _) {
    next is some(index) and file == files[index] and end <= file.seen.mark.position + turn_size
  }

  claim 0 <= @tally.read_bytes - old @tally.read_bytes <= turn_size
  claim @trail.files.size == files.size and every index in 0..files.size {
    if next == index {
      is_read_further(files[index], @trail.files[index], @tally.read_bytes - old @tally.read_bytes)
    } else {
      @trail.files[index] == files[index]
    }
  }

  // It adds no more rows than it may.
  claim (old stream).is_prefix_of(stream)
  claim if max_rows is some(rows) {
    lines.newlines_in(stream) <= lines.newlines_in(old stream) + rows
  }

  // It prints exactly the bytes that the position moves past.
  claim if not (last read_on returned found and found is not none) {
    stream == old stream and @trail == old @trail and not result
  }

  claim every contents: List<u8> {
    if next is some(index) and has_found(files[index], contents) {
      label = lines.escape_label(@label)
      end = @trail.files[index].seen.mark.position
      if has_only_ended_line(old self, self, files[index], max_rows) {
        end == files[index].seen.mark.position and stream == old stream + label.bytes + "\t\n"
      } else {
        stream == old stream + (old self).rows_for(label, files[index], contents, end)
      }
    }
  }

  // It stops at the end of a line or of a complete file, unless one line fills the whole turn.
  claim every contents: List<u8> {
    if next is some(index) and has_found(files[index], contents) {
      start = files[index].seen.mark.position
      end = @trail.files[index].seen.mark.position
      if end == start {
        @is_mid_line == old @is_mid_line
          or has_only_ended_line(old self, self, files[index], max_rows)
      } else if contents[end - 1] == '\n'
          or (files[index].is_complete and end == files[index].seen.status.size) {
        not @is_mid_line
      } else {
        @is_mid_line and end == start + turn_size and not contents[start..end].has('\n')
      }
    }
  }

  // The file that a piece came from is noted, so that it's the one to finish the line.
  claim if next is some(index) {
    @trail.files[index].is_mid_line
      == if @tally.read_bytes > old @tally.read_bytes {
        @is_mid_line
      } else {
        files[index].is_mid_line
      }
  }

  // It makes progress, unless half a line is all that's left. Only then does the file wait to grow.
  claim every contents: List<u8> {
    if next is some(index) and has_found(files[index], contents) and turn_size > 0 {
      file = @trail.files[index]
      if file.stalled_at == file.seen.status.size and not file.is_complete {
        not contents[file.seen.mark.position..file.seen.status.size].has('\n')
      } else {
        (file.seen.mark.position > files[index].seen.mark.position
            or has_only_ended_line(old self, self, files[index], max_rows))
          and file.stalled_at == files[index].stalled_at
      }
    }
  }

  claim if last read_on returned found and found is not none { result == @wants_turn() }

  index = @trail.next_to_read() else return false
  file = @trail.files[index]

  // What was written since the survey waits for the next, which may find older files first.
  size = file.seen.status.size
  end = min(size, file.seen.mark.position + turn_size)
  ending: lines.Ending = if end < size {
    :full_turn
  } else if file.is_complete {
    :final
  } else {
    :for_now
  }

  found = read_on(@label, file, end, unpacked) catch error {
    @note_problem(error)
    return false
  }

  excerpt = found else return false

  chunk = file.seen.mark.unread_in(excerpt)
  printable = chunk[..lines.printable_size(chunk, ending)]
  count = @add_lines(edit stream, printable, ending, is_new_line: not file.is_mid_line, max_rows)

  edit read = @trail.files[index]
  read.seen.mark.advance(excerpt, count)
  if count > 0 { read.is_mid_line = @is_mid_line }
  if ending is :for_now and count == printable.size { read.stalled_at = size }
  @tally.read_bytes += count
  @wants_turn()
}

// Returns how many of the text's bytes there was room for.
fn FollowedLog.add_lines(
  edit self,
  edit stream: List<u8>,
  text: [u8],
  ending: lines.Ending,
  is_new_line: Bool,
  max_rows: RowLimit?,
) -> Size {
  claim if max_rows is some(rows) {
    lines.newlines_in(stream) <= lines.newlines_in(old stream) + rows
  }

  if text.is_empty() { return 0 }
  label = lines.escape_label(@label)

  // The rest of a long line was lost with its file, and the next line mustn't be taken for it.
  ends_lost_line = @is_mid_line and is_new_line
  if ends_lost_line { lines.add_labeled(edit stream, label, "\n", ending) }

  count = if max_rows is some(rows) {
    lines.size_of_first(text, if ends_lost_line { rows - 1 } else { rows })
  } else {
    text.size
  }

  proof lines.one_row_per_line(label, "\n", ending is :final)
  proof lines.one_row_per_line(label, text[..count], ending is :final)
  proof lines.whole_lines_are_alike(label, text[..count])
  lines.add_labeled(edit stream, label, text[..count], ending)
  @is_mid_line = count > 0 and text[count - 1] != '\n' and ending is not :final
  count
}
