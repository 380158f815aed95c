// Checks a log's lines and its account against what really happened in the fake folder.
import ./fake_folder { Origin, Truth }
import ./folder { opening_size }
import ./followed { FollowedLog }

// Only its lines' numbers tell a scooter's file from its others.
fn is_anonymous(text: Str) -> Bool {
  not text.bytes.first_items(opening_size).any(c => c.is_digit())
}

// A survey is calm if nothing happens in the folder while it runs, so that it has to see it all.
pub data Witness {
  label: Text,
  // Without birth times, or in a log that's truncated, files are only known by their bytes. One
  // that was last seen anonymous looks just like the next, so no follower could account for it
  // exactly.
  goes_by_bytes: Bool,
  is_exact: Bool,       // if not, only the order of the numbered lines is checked
  has_estimates: Bool,  // as it may with gzipped files, and then only the lines are checked
  mistakable: Set<Origin> = Set(),
  surely_seen: Map<Origin, Int> = Map(),  // each file's size at its last calm survey
  maybe_seen: Map<Origin, Int> = Map(),  // its size after the last survey that it lived to see
  accounted: Int = 0,  // bytes that are read, waiting or counted as lost
  unaccounted: Int = 0,  // all the other bytes, at the last calm survey
  earlier_gaps: Int = 0,  // gaps that can't stand for any later loss
  gaps: Int = 0,  // at the last calm survey
  left: Set<Origin> = Set(),  // files that a calm survey saw after the writer had left them
  cleared: Set<Origin> = Set(),  // files whose going can't be the cause of a new gap
  owed: Set<Text> = Set(),  // lines that were there when the follower caught up
  pinned: Set<Origin> = Set(),  // files that were held when they were deleted
}

pub fn Witness.check_survey(edit self, before: Truth, after: Truth, log: FollowedLog) {
  if not @is_exact { return }
  @note_files(before, after)
  @pinned.add_all(before.held.difference(before.named))
  if @has_estimates { return }

  // Each byte that was seen is counted once. If all the surveys are calm, the two bounds are equal.
  accounted = log.tally.read_bytes + log.tally.lost_bytes + log.trail.unread(:generation)
  expect accounted >= @accounted
  expect accounted >= @surely_seen.values().sum()
  expect accounted <= @maybe_seen.values().sum()
  expect log.trail.unread(:late) == 0
  @accounted = accounted
  if before.step == after.step {
    @check_gaps(after, log.tally.gaps)
    if not @goes_by_bytes { @check_false_gaps(after, log.tally.gaps) }
  }
}

fn Witness.note_files(edit self, before: Truth, after: Truth) {
  for origin, text in after.written {
    if not before.can_reach(origin) and origin.step <= before.step { continue }
    @maybe_seen[origin] = text.size
    if @goes_by_bytes and is_anonymous(before.written.get(origin) else "") {
      @mistakable.add(origin)
    } else if before.step == after.step {
      _ = @mistakable.swap_remove(origin)
      @surely_seen[origin] = text.size
    }
  }
}

// A byte that isn't accounted for vanished unseen. Each time that more do, it takes a new gap.
fn Witness.check_gaps(edit self, truth: Truth, gaps: Int) {
  unaccounted = truth.written.values().sum(text => text.size) - @accounted
  newest = truth.written.keys().last()
  is_excused = @mistakable.any(origin => origin != newest or not truth.can_reach(origin))
  if unaccounted > @unaccounted and not is_excused { expect gaps > @earlier_gaps }
  @unaccounted = unaccounted
  @mistakable.retain(origin => truth.can_reach(origin))

  // While the log has no file, its last gap is still open.
  if not truth.named.is_empty() { @earlier_gaps = gaps }
}

// A renamed file can be deleted without a gap, once two calm surveys have seen the writer in a
// newer one.
fn Witness.check_false_gaps(edit self, truth: Truth, gaps: Int) {
  origins = truth.written.keys()
  if origins.all(origin => truth.named.has(origin) or @cleared.has(origin)) { expect gaps == @gaps }
  @gaps = gaps

  for index, origin in origins {
    is_left = origins[index + 1..].any(newer => not truth.written[newer].is_empty())
    is_seen_again = truth.named.has(origin) and is_left and not @left.add(origin)
    if is_seen_again or not truth.can_reach(origin) { @cleared.add(origin) }
  }
}

fn finished_lines(text: Str) -> List<Str> {
  (finished, some(_)) = text.cut_last('\n') else return []
  finished.split('\n').list()
}

// The follower has had a calm survey, and then as many turns as it wanted.
pub fn Witness.note_caught_up(edit self, truth: Truth) {
  for origin in truth.named {
    for line in finished_lines(truth.written[origin]) { @owed.add(line) }
  }
}

// The follower is about to end, and what it holds goes with it.
pub fn Witness.note_stop(edit self, truth: Truth) { @pinned = @pinned.difference(truth.held) }

// A long line whose rest was lost ends with an empty piece.
pub data Line { text: Text, may_be_cut: Bool }

fn Line.is_from(self, written: Str) -> Bool {
  @text == written or (@may_be_cut and written.starts_with(@text))
}

// `printed` are the log's lines in the stream.
pub fn Witness.check_lines(self, truth: Truth, printed: [Line]) {
  // The stream is what was written, with nothing added, repeated or moved.
  var unmatched = printed.filter(line => @is_exact or not is_anonymous(line.text)).reversed()
  for _, text in truth.written {
    for line in finished_lines(text) {
      if unmatched.last() is some(next) and next.is_from(line) { _ = unmatched.pop() }
    }
  }

  expect unmatched.reversed().first_items(2) == []
  if not @is_exact { return }

  texts = printed.map(line => copy line.text)
  for line in @owed { expect texts.has(line) }

  // Each file is read from its start, and only its end can be lost.
  for origin, text in truth.written {
    lines = finished_lines(text)
    count = lines
        .find_last_where(line => not is_anonymous(line) and texts.has(line))
        .map(at => at + 1)
      else 0
    expect texts.join("\n").contains(lines[..count].join("\n"))
    if @pinned.has(origin) { expect lines.all(line => texts.has(line)) }
  }
}
