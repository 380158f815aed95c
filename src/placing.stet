// Gives gzipped files their places in a trail.
//
// A survey only sees a new file, and perhaps that a known one has gone. Whether the one has the
// other's lines can't be told until it has been unpacked, which may take many turns. So it holds up
// its log as unplaced, and what has gone meanwhile awaits it before being written off.
part of trail

// Whether each byte that was waiting in the `files` still is in `later`, or is among those `lost`.
pub spec fn are_accounted_for(files: [LogFile], later: [LogFile], lost: Int) -> Bool {
  if are_read_within_sizes(files) {
    are_read_within_sizes(later) and lost >= 0 and unread_in(later) + lost >= unread_in(files)
  }
}

pub spec fn has_unread_bytes_in(files: [LogFile], handle: Handle) -> Bool {
  any file in files {
    file.handle == handle and file.seen.mark.position < file.seen.status.size
  }
}

spec fn are_read_alike(files: [LogFile], later: [LogFile]) -> Bool {
  later.size == files.size and every index, file in files {
    later[index].handle == file.handle
      and later[index].seen.mark.position == file.seen.mark.position
      and later[index].seen.status.size == file.seen.status.size
  }
}

pub fn LogFile.is_unplaced(self) -> Bool { @seen.packed?.stage is some(:unplaced) }

// Returns whether it's gzipped, and can't be read until more is known about it.
pub fn LogFile.is_pending(self) -> Bool { @is_unplaced() or @needs_measuring() }

fn LogFile.needs_measuring(self) -> Bool {
  @seen.packed is some(packed)
    and not packed.is_measured
    and packed.stage is not :spare(_)
    and not @is_out_of_reach()
}

// Even an empty file takes some bytes to gzip, so this one's are still to come.
fn LogFile.is_only_begun(self) -> Bool { @needs_measuring() and @seen.size_on_disk() == 0 }

// Returns when it was met, if it may yet turn out to have another file's lines.
fn LogFile.unknown_since(self) -> FileTime? {
  if @is_unplaced() and @needs_measuring() { @seen.packed?.key.met } else { none }
}

// Returns when each of the pending files was met.
pub fn Trail.pending_since(self) -> List<FileTime> {
  @files.filter_map(file => if file.is_pending() { file.seen.packed?.key.met } else { none })
}

// Returns the index of the gzipped file to measure now. They're taken from the oldest.
pub fn Trail.next_to_measure(self) -> Size? {
  next = try @files.find_where(file => file.needs_measuring())
  if @files[next].is_settled() and not @files[next].is_missing() { next } else { none }
}

// Returns whether the last listing missed a file that the next may show again.
pub fn Trail.has_just_missed(self) -> Bool { @files.any(file => file.misses == 1) }

// A listing whose newcomers are left for the next can't be the one to show that a file has gone.
fn Trail.discount_listing(edit self) {
  claim @files.size == old @files.size
    and every index, file in @files { file == LogFile { ..old @files[index], misses: file.misses } }

  for edit file in @files {
    if file.misses == listings_to_be_sure { file.misses -= 1 }
  }
}

// A file's .gz is made before the file is deleted, so it has been met by the time that the file is
// sure to have gone. Not waiting for later ones keeps a busy log from waiting for good.
fn Trail.note_awaited(edit self, newcomers: [Sighting]) {
  claim @files.size == old @files.size and every index, file in @files {
    file == LogFile { ..old @files[index], awaited: file.awaited }
  }

  if not @files.any(file => file.misses == listings_to_be_sure) { return }
  latest = (
    @files.filter_map(file => file.unknown_since())
      + newcomers.filter_map(seen => seen.packed?.key.met)
  ).max()

  // What awaited a .gz that has been written afresh awaits the new one. In a rotation, more goes.
  is_replaced = @files.all(file => {
    file.misses != listings_to_be_sure
      or (file.is_unplaced() and newcomers.any(seen => seen.name == file.seen.name))
  })

  for edit file in @files {
    if file.misses == listings_to_be_sure or (is_replaced and file.awaited is not none) {
      file.awaited = latest
    }
  }
}

// Returns whether this file has left the folder, and may have been gzipped to the other.
pub fn LogFile.may_be_in(self, other: LogFile) -> Bool {
  if @is_unplaced() { return false }
  @is_pinned()
    or (@awaited is some(latest) and other.unknown_since() is some(met) and met <= latest)
}

// Does what was waiting for gzipped files that have since been measured, or have gone.
pub fn Trail.stop_awaiting(edit self, edit news: News) {
  claim are_accounted_for(old @files, @files, news.lost_bytes - old news.lost_bytes)
  claim every handle: Handle {
    if has_unread_bytes_in(old @files, handle) { has_unread_bytes_in(@files, handle) }
  }

  @end_waits()
  @place_new_files(edit news)
  @move_to_spares(edit news)
  @note_broken_trails(edit news)
  @write_off_gone_files(edit news)
  @note_complete_files(edit news)
}

fn Trail.end_waits(edit self) {
  claim are_read_alike(old @files, @files)

  if @has_just_missed() { return }
  earliest = @files.filter_map(file => file.unknown_since()).min()
  for edit file in @files {
    if earliest is none { file.may_be_refilled = false }
    latest = file.awaited else continue
    if earliest is some(met) and met <= latest { continue }
    file.awaited = none

    // The listings that settled those files have looked for older ones than this too.
    if file.seen.status.size > 0 { file.listings = listings_to_be_sure }
  }
}

pub fn Trail.is_awaiting(self) -> Bool {
  @files.any(file => file.is_unplaced() or file.awaited is not none)
}

// A .gz that has no known file's lines is a new file. But it may yet prove older than one that has
// gone, if that turns up in a newer .gz.
fn Trail.place_new_files(edit self, edit news: News) {
  claim are_read_alike(old @files, @files) and news.lost_bytes == old news.lost_bytes

  end = @files.find_where(file => file.awaited is not none) else @files.size
  last_begun = @files.find_last_where(file => file.seen.mark.position > 0) else 0
  for index in 0..end {
    is_late = index < last_begun or @may_have_printed(@files[index])
    edit file = @files[index]
    if not file.is_unplaced() or not file.packed().is_measured { continue }
    file.packed().stage = :placed
    if is_late { file.role = :late }
    if file.role is :late { continue }
    news.new_bytes += file.seen.status.size
    if file.is_complete { news.rotations.push(file.rotation()) }
  }
}

// Returns whether this .gz is old enough for an earlier release to have printed its lines.
pub fn Trail.may_have_printed(self, file: LogFile) -> Bool {
  until = @forgotten_until else return false
  (file.seen.mark.born.map(born => FileTime.from_nanos(born).moment())
      else file.seen.status.modified)
    <= until
}

fn LogFile.packed(self) -> edit Packed { (@seen.packed else panic("it's gzipped")).value }

// Takes in what the gzipped file at this index holds, and where that came from.
pub fn Trail.take_measure(
  edit self,
  index: Size,
  contents: Contents,
  origin: Origin,
  edit news: News,
) {
  @files[index].take_measure(contents, edit news)
  match origin {
    :vanished(original) => {
      // An empty file has no bytes to show that this is its own .gz, and not a later file's.
      if @files[original].seen.status.size == 0 and not @files[original].is_linked {
        news.gap = news.gap else :after_file
      }

      heir = @put_before(index, original)
      @hand_over(heir + 1, heir, contents.end_mark(), edit news)
    }
    :copy(original) => {
      heir = @put_before(index, original)
      @files[heir + 1].spare = @files[heir].packed().key
      @files[heir].set_aside(contents.end_mark())
    }
    :refilled(original, start) => @split(original, index, start, contents.end_mark(), edit news)
    :new => {}
  }

  @stop_awaiting(edit news)
}

// An unplaced file's bytes are only news once it has been placed.
fn LogFile.take_measure(edit self, contents: Contents, edit news: News) {
  // A file that was shorter than what had been read has grown.
  if @packed().read_to.take() is some(read_to) and read_to.begins_like(contents.start()) != false {
    @go_on_from(read_to, contents.end_mark())
  }

  size = max(contents.size(), @seen.mark.position)
  if @role is :generation {
    news.new_bytes += (if @is_unplaced() { 0 } else { size }) - @seen.status.size
  }

  @seen.status.size = size
  @seen.mark.refresh(contents.start())
  if size == 0 { @listings = 0 }
  @packed().is_measured = true
  @packed().is_damaged = contents.is_damaged
}

// Leaves a file that will be late with the estimate of its size.
pub fn Trail.take_as_history(edit self, index: Size, start: Excerpt, edit news: News) {
  edit file = @files[index]
  if file.role is :generation { news.new_bytes -= file.seen.status.size }
  file.role = :late
  file.seen.mark.refresh(start)
  file.packed().is_measured = true
  @stop_awaiting(edit news)
}

pub fn Trail.measure_again(edit self, index: Size) { @files[index].packed().is_measured = false }

// Moves a .gz, and the unplaced ones that are older, to just before the file that it was made from.
// Returns its new index.
fn Trail.put_before(edit self, index: Size, original: Size) -> Size {
  if index < original { return index }
  if @files[index].is_linked { @files[original].is_linked = true }
  @files[original..index + 1].sort_by(file => not file.is_unplaced())
  original + @files[original..index + 1].count(file => file.is_unplaced()) - 1
}

fn LogFile.set_aside(edit self, end: Mark) {
  @packed().stage = :spare(end)
  @seen.status.size = 0
  @listings = 0
  @is_complete = true
  @is_linked = true
}

pub fn Trail.has_spares(self) -> Bool { @files.any(file => file.spare is not none) }

// Returns the index of a file's spare copy, and a mark at its end.
pub fn Trail.find_spare(self, file: LogFile) -> (Size, Mark)? {
  claim if result is some((index, _)) { index < @files.size and @files[index].unread() == 0 }

  key = try file.spare
  index =
    try @files.find_where(other => other.seen.packed?.key == key and not other.is_out_of_reach())
  some(:spare(end)) = @files[index].seen.packed?.stage else return none
  if @files[index].unread() == 0 { (index, end) } else { none }
}

fn Trail.has_listed_spare(self, file: LogFile) -> Bool {
  @find_spare(file) is some((index, _)) and @files[index].misses == 0
}

// A spare counts as empty, but it has the unread lines of an original that has gone.
fn Trail.is_needed_as_spare(self, file: LogFile) -> Bool {
  file.handle is not none
    and file.seen.packed is some(packed)
    and @files.any(other => other.misses > 0 and other.spare == packed.key)
}

fn Trail.move_to_spares(edit self, edit news: News) {
  claim are_accounted_for(old @files, @files, news.lost_bytes - old news.lost_bytes)
  claim every handle: Handle {
    if has_unread_bytes_in(old @files, handle) { has_unread_bytes_in(@files, handle) }
  }

  claim if not (old self).has_spares() { @files == old @files and news == old news }
  claim if every file in old @files { file.handle is none } {
    every file in @files {
      file.handle is none and (file.spare is none or not file.has_left_folder())
    }
  }

  for index in reverse 0..@files.size {
    invariant if every file in old @files { file.handle is none } {
      (every file in @files { file.handle is none })
        and every file in @files[index..] { file.spare is none or not file.has_left_folder() }
    }

    (spare, end) = @find_spare(@files[index]) else {
      @files[index].spare = none
      continue
    }

    if @files[index].is_finished() { @hand_over(index, spare, end, edit news) }
  }
}

// Goes on in a .gz from where its original had been read to, and forgets the original.
fn Trail.hand_over(edit self, original: Size, heir: Size, end: Mark, edit news: News) {
  file = copy @files[original]
  @files[heir].take_over(file, end, edit news)

  // What was written between the copying and the truncating can't be known.
  if @was_truncated(file) {
    @truncated = file.seen.mark
    news.gap = news.gap else :after_file
  }

  _ = @files.remove(original)
}

// Moves a file's position to the .gz that has its earlier lines, and begins the file again.
fn Trail.split(edit self, original: Size, heir: Size, start: Mark, end: Mark, edit news: News) {
  file = copy @files[original]
  if file.seen.rank is :live {
    @truncated = start
    if not @files[heir].packed().is_damaged { news.gap = news.gap else :after_file }
  }

  // If nothing had been read, the .gz is a new file like any other.
  @files[original].may_be_refilled = false
  if file.seen.mark.position == 0 { return }

  @files[heir].go_on_from(file.seen.mark, end)
  @files[heir].packed().stage = :placed
  @files[heir].is_mid_line = file.is_mid_line
  @files[original].begin_again(start)
  news.new_bytes += end.position

  // They only seemed late.
  for edit between in @files[heir..original] { between.role = :generation }
}

fn LogFile.begin_again(edit self, start: Mark) {
  @seen.mark = start
  @stalled_at = 0
  @is_mid_line = false
  @spare = none
}

// Without a birth time, a file with the same inode shows nothing, since gzip frees that for reuse.
fn Trail.was_truncated(self, file: LogFile) -> Bool {
  mark = file.seen.mark
  file.seen.rank is :live
    and (@truncated?.has_same_inode(mark) == true
      or (mark.born is not none
        and @files.any(other => other.misses == 0 and other.seen.mark.has_same_inode(mark))))
}

// `end` is a mark at the end of this file.
fn LogFile.take_over(edit self, original: LogFile, end: Mark, edit news: News) {
  // Nothing that was read comes again, and nothing that wasn't is skipped.
  claim @seen.status.size == end.position and @handle == old @handle
  claim if original.seen.packed is none or original.unread() != 0 {
    @seen.mark.position == min(original.seen.mark.position, end.position)
  }

  claim min(original.seen.mark.position, end.position) <= @seen.mark.position <= end.position

  // The bytes that were seen and not read are either in this file or lost.
  claim if original.unread() >= 0 {
    news.lost_bytes - old news.lost_bytes == max(original.unread() - @unread(), 0)
  }

  size = end.position
  seen = original.seen
  news.lost_bytes += max(seen.status.size - max(size, seen.mark.position), 0)
  if original.role is :generation { news.new_bytes += max(size - seen.status.size, 0) }
  @seen.status.size = size
  @go_on_from(original.furthest_mark(), end)
  @listings = if size > 0 { listings_to_be_sure } else { 0 }
  @packed().stage = :placed
  @role = original.role
  @is_complete = original.is_complete
  @is_linked = original.is_linked
  @is_mid_line = original.is_mid_line
}

// A .gz that was too short passes on where its own original had been read to.
fn LogFile.furthest_mark(self) -> Mark {
  read_to = @seen.packed?.read_to else return @seen.mark
  if @unread() == 0 and read_to.position > @seen.mark.position { read_to } else { @seen.mark }
}

fn LogFile.go_on_from(edit self, read_to: Mark, end: Mark) {
  if read_to.position <= end.position {
    @seen.mark = end.at_position_of(read_to)
  } else {
    @seen.mark = end
    @packed().read_to = read_to
  }
}
