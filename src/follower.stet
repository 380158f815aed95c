// All the logs in the folder: surveys them, and shares out the turns.
import io
import ./finder
import ./folder { Folder, Handle, Identity }
import ./followed { FollowedLog, RowLimit }
import ./goal { Goal }
import ./holds
import ./lines { Room }
import ./mark { Birth }
import ./names
import ./rota { Rota }
import ./trail { News }
import ./unpacking { Unpacking }

// One to miss a file, one to write it off and meet the next, and one to settle that.
const max_listings = 3

pub data Settings {
  max_held: Size = 0,       // how many files may be kept open
  interval: Duration = 1s,  // from one survey to the next
  turn_size: Size = 65536,  // the most bytes that a log gets read before the next log's turn
}

// A log keeps its index for good, even when it has no files left.
pub type Follower {
  pub readonly settings: Settings,
  pub readonly logs: List<FollowedLog> = [],
  indexes: Map<Text, Size> = Map(),
  rota: Rota = Rota.new(),
  unpackings: Map<Size, Unpacking> = Map(),  // for the logs that have gzipped files to get through
  pub readonly unpacking_steps: Int = 0,
}

// `logs` are what an earlier run knew.
pub fn Follower.new(settings: Settings, take logs: List<FollowedLog> = []) -> Follower {
  var indexes = Map<Text, Size>()
  for index, log in logs { indexes[log.label] = index }
  Follower { settings, logs, indexes }
}

// Finds out what has been written, renamed and deleted.
pub fn Follower.survey(edit self) {
  // Every log that has something to read is then waiting for a turn.
  claim @rota.is_waiting.size == @logs.size and every index, log in @logs {
    @rota.is_waiting[index]
      == (log.trail.next_to_read() is not none or log.trail.next_to_measure() is not none)
  }

  // No log's news is left out of its totals.
  claim every log in @logs { log.news == News {} }

  // A held file with unread bytes is only let go if it's still under its name, or was rewritten.
  claim @logs.size >= old @logs.size and every index, log in old @logs {
    every handle: Handle {
      if log.holds_unread_bytes(handle) {
        @logs[index].holds_unread_bytes(handle)
          or followed.was_rewritten(handle)
          or holds.was_seen_in_place(handle)
      }
    }
  }

  // If a listing fails, what has been learned so far is still accounted for.
  failure = @take_listings()
  now = Clock.now()
  for edit log in @logs { log.finish_survey(now) }
  holds.rearrange(edit @logs, @settings.max_held, @settings.interval, now)
  @rota.reset(@logs.map(log => log.wants_turn()))
  @update_unpackings()
  if failure is some(error) { fail error }
}

fn Follower.update_unpackings(edit self) {
  for index, log in @logs {
    if log.has_files_to_unpack() {
      @unpackings.get_or_insert(index, Unpacking.new()).tidy(log)
    } else {
      _ = @unpackings.swap_remove(index)
    }
  }
}

fn Follower.take_listings(edit self) -> io.Error? {
  claim @logs.size >= old @logs.size and every index, log in old @logs {
    every handle: Handle {
      if log.holds_unread_bytes(handle) {
        @logs[index].holds_unread_bytes(handle) or followed.was_rewritten(handle)
      }
    }
  }

  // The further listings that a new or a missing file needs come at once, so they delay nothing.
  for count in 0..max_listings {
    if count > 0 and not @logs.any(log => log.is_in_doubt()) { break }
    by_log = @list_by_log() catch error { return error }
    taken = @births()
    for index, listed in by_log {
      if count == 0 or @logs[index].is_in_doubt() { @logs[index].survey(listed, taken) }
    }
  }

  none
}

fn Follower.births(self) -> Set<Birth> {
  Set.of(@logs.flat_map(log => log.trail.files.filter_map(file => file.seen.mark.birth())))
}

// Lists the folder, and returns the names for each log. Logs that are new are added.
fn Follower.list_by_log(edit self) -> List<List<Text>> {
  claim @logs.size >= old @logs.size
    and every index, log in old @logs { @logs[index].trail == log.trail }

  var by_log = List.filled(@logs.size, List<Text>()), unfamiliar = List<Text>()
  for name in take @list_with_care() {
    if names.parse(name) is some(parsed) and @indexes.get(parsed.label) is some(index) {
      by_log[index].push(name)
    } else if not names.has_other_compression(name) {
      unfamiliar.push(name)
    }
  }

  for log in @logs { unfamiliar.extend(log.news.lent_names) }
  if unfamiliar.is_empty() { return by_log }

  // A known file stays with its log, whatever its name says.
  owners = @owners()
  for name in take unfamiliar {
    index = @owner_of(name, owners) else @index_of((names.parse(name) else continue).label)
    by_log.grow_to(@logs.size, [])
    by_log[index].push(name)
  }

  by_log
}

// Returns the indexes of each log and file that's known with an identity. There can be several,
// since a deleted file is known until it's written off.
fn Follower.owners(self) -> Map<Identity, List<(Size, Size)>> {
  var owners = Map<Identity, List<(Size, Size)>>()
  for log_index, log in @logs {
    for file_index, file in log.trail.files {
      owners.get_or_insert(file.seen.mark.identity, []).push((log_index, file_index))
    }
  }

  owners
}

// If the file can't be read, and its name is a log's, that log's own survey reports it.
fn Follower.owner_of(self, name: Str, owners: Map<Identity, List<(Size, Size)>>) -> Size? {
  status = try (Folder.status(name) catch _ { none })
  for (log_index, file_index) in try owners.get(status.identity) {
    file = @logs[log_index].trail.files[file_index]
    if finder.is_found_at(file, name, status) catch _ { false } { return log_index }
  }

  none
}

fn Follower.index_of(edit self, label: Str) -> Size {
  if @indexes.get(label) is some(index) { return index }
  @indexes[label] = @logs.size
  @logs.push(FollowedLog { label })
  @logs.size - 1
}

// Two listings in a row can both miss a file, if it's renamed during one and gzipped during the
// other. So one that has to settle a doubt takes in the names of another.
fn Follower.list_with_care(self) -> List<Text> {
  listed = list_folder()
  is_enough = not @logs.any(log => log.trail.has_just_missed())
    and not (listed.any(name => names.is_gzipped(name)) and @logs.any(log => log.is_in_doubt()))
  if is_enough { listed } else { Set.of(listed + list_folder()).keys() }
}

fn list_folder() -> List<Text> {
  match take Folder.names() {
    :listed(listed) => listed
    :failed(error) => fail error
    :timed_out | :canceled | :malformed => fail io.Error { path: "the listing", reason: :canceled }
  }
}

// Gives turns until there's enough to be worth a write, or one has been spent on unpacking, or
// there are `max_rows` rows.
pub fn Follower.next_lines(edit self, max_rows: Room? = none) -> List<u8> {
  claim if max_rows is some(rows) { lines.newlines_in(result) <= rows }

  // No turn is longer than the settings say, and none is given once there's a turn's worth to
  // write.
  claim before FollowedLog.take_turn(_, stream, turn_size, _, _) {
    turn_size == old @settings.turn_size and stream.size < turn_size
  }

  // Each turn goes to the log that the rota has just chosen.
  claim before FollowedLog.take_turn(log, _, _, _, _) {
    FollowedLog.take_turn.calls.size < Rota.next.calls.size
      and last Rota.next returned chosen
      and chosen is some(index)
      and log.label == (old @logs)[index].label
  }

  // It only stops short of that if no log is waiting, if it has got further with a gzipped file, or
  // if it has all the rows that it may.
  claim result.size >= @settings.turn_size
    or not @rota.is_waiting.has(true)
    or @unpacking_steps > old @unpacking_steps
    or (max_rows is some(rows) and lines.newlines_in(result) == rows)

  // A log only stops waiting if it has nothing more to read, or if a file couldn't be found or
  // read.
  claim @logs.size == old @logs.size and @rota.is_waiting.size == old @rota.is_waiting.size
  claim if followed.read_on never failed and not followed.read_on returned none {
    every index, log in @logs {
      if (old @rota.is_waiting).get(index) == true and log.trail.next_to_read() is not none {
        @rota.is_waiting[index]
      }
    }
  }

  var stream = List<u8>(), room = max_rows
  while stream.size < @settings.turn_size and room != 0 and @rota.next() is some(index) {
    invariant @logs.size == old @logs.size and @rota.is_waiting.size == old @rota.is_waiting.size
    invariant if max_rows is some(rows) {
      room is some(left) and left + lines.newlines_in(stream) == rows
    } else {
      room is none
    }

    invariant if followed.read_on never failed and not followed.read_on returned none {
      every at, each in @logs {
        if (old @rota.is_waiting).get(at) == true and each.trail.next_to_read() is not none {
          @rota.is_waiting[at]
        }
      }
    }

    start = stream.size
    if @give_turn(index, edit stream, room) { break }
    room = room.map(rows => rows - lines.count_rows(stream[start..]))
  }

  stream
}

// Gives a turn to this log ahead of the others, if it's waiting for one.
pub fn Follower.next_lines_of(edit self, index: Size, max_rows: RowLimit) -> List<u8> {
  claim lines.newlines_in(result) <= max_rows

  var stream = List<u8>()
  if @rota.is_waiting[index] { _ = @give_turn(index, edit stream, max_rows) }
  stream
}

// Returns the index just after that of the last log that the rota chose.
pub fn Follower.next_in_turn(self) -> Size { @rota.start }

// Returns whether the log got further with a gzipped file.
fn Follower.give_turn(edit self, index: Size, edit stream: List<u8>, max_rows: RowLimit?) -> Bool {
  edit log = @logs[index]
  edit unpacking = @unpackings.get(index) else {
    if log.take_turn(edit stream, @settings.turn_size, max_rows: max_rows) {
      @rota.ask_again(index)
    }

    return false
  }

  has_unpacked = unpacking.step(edit log, @settings.turn_size)
  wants_more = log.take_turn(edit stream, @settings.turn_size, unpacking.window(), max_rows)
  unpacking.tidy(log)
  if wants_more or has_unpacked { @rota.ask_again(index) }
  if has_unpacked { @unpacking_steps += 1 }
  has_unpacked
}

// Returns whether any log that hasn't reached its goal, and can be read, passes the test.
pub fn Follower.has_log_short_of(self, edit goals: [Goal], test: fn(FollowedLog) -> Bool) -> Bool {
  for index, edit goal in goals {
    log = @logs[index]
    if not goal.is_reached(log) and log.problem is none and test(log) { return true }
  }

  false
}

// Until the next survey, only logs that have unread bytes in a deleted file get turns.
pub fn Follower.favor_deleted_files(edit self) {
  @rota.reset(@logs.map(log => log.trail.files.any(file => file.is_pinned() and file.unread() > 0)))
}

// Closes every file for good, and accounts for what's lost with them.
pub fn Follower.let_go(edit self) {
  @settings.max_held = 0
  for edit log in @logs { log.trail.let_go(edit log.news) }
  @survey()
}
