// The files that one log has been written to, and the order to read them in.
part placing

import bytes { Bytes }
import system { FileTime }
import ./folder { Excerpt, Handle, Status, opening_size }
import ./habits { Rotation }
import ./mark { Mark }
import ./measuring { Contents }
import ./names { Rank }
import ./origins { Origin }
import ./packed { Key, Packed }

// A listing can miss a file that's being renamed, but two in a row don't. So it takes two to
// believe that a file has gone, or that there's nothing unknown before it.
const listings_to_be_sure = 2

// How long to wait for more in a deleted file that's held, if no newer file shows that the writer
// has left it. Holding it keeps its disk space in use.
const patience = 1m

pub type Role =
  | generation  // It's read in its turn.
  | late        // It turned up after a newer file had been begun, so it's never read.

// Where a survey found a file, and in what state. A gzipped file's size and mark are about its
// unpacked bytes, and the size is an estimate until it has been measured.
pub data Sighting {
  name: Text,
  rank: Rank,
  status: Status,
  mark: Mark,
  copy_mark: Mark? = none,  // a copy of this live file, which may be about to be truncated
  packed: Box<Packed>? = none,
}

pub fn Sighting.mark_on_disk(self) -> Mark { @packed?.mark else @mark }

pub fn Sighting.size_on_disk(self) -> Size { @packed?.size else @status.size }

pub fn Sighting.status_on_disk(self) -> Status { Status { ..@status, size: @size_on_disk() } }

pub type Finding =
  | listed(Sighting)
  | only_held(Sighting)  // It has no name in the folder, so its name and rank are its last ones.
  | copied(Sighting)     // It was truncated, and this is its copy.
  | not_found

// Whether the finding goes on from this file's position, in the same inode or else in a copy.
pub spec fn Finding.follows_on_from(self, file: LogFile) -> Bool {
  match self {
    :listed(seen) | :only_held(seen) => seen.mark.has_same_inode(file.seen.mark)
      and seen.mark.position == file.seen.mark.position
      and seen.status.size >= file.seen.status.size
    :copied(seen) => seen.mark.position == min(file.seen.mark.position, seen.status.size)
    :not_found => true
  }
}

pub data LogFile {
  seen: Sighting,
  handle: Handle? = none,
  role: Role = :generation,
  listings: Size = 0,         // how many listings have shown it with something in it
  misses: Size = 0,           // how many listings in a row haven't shown it
  is_complete: Bool = false,  // whether its size was seen after the writer had left it
  is_linked: Bool = false,    // whether the file that came next is known for sure, or that's a gap
  stalled_at: Size = 0,       // a size at which only half a line was left to read
  is_mid_line: Bool = false,  // whether the last thing printed from it was a piece of a long line
  // It has gone, but may be in one of the gzipped files that had been met by this time.
  awaited: FileTime? = none,
  spare: Key? = none,  // a gzipped copy to go on in, if it goes and no better one turns up
  // It was live when a .gz turned up, so what was read of it may have moved there unnoticed.
  may_be_refilled: Bool = false,
}

pub LogFile is Bytes { skip handle }

pub fn LogFile.unread(self) -> Int { @seen.status.size - @seen.mark.position }

pub fn LogFile.is_settled(self) -> Bool { @listings >= listings_to_be_sure }

pub fn LogFile.is_missing(self) -> Bool { @misses > 0 and @handle is none }

fn LogFile.is_out_of_reach(self) -> Bool { @misses >= listings_to_be_sure and @handle is none }

// Returns whether only its handle keeps the file within reach.
pub fn LogFile.is_pinned(self) -> Bool { @misses > 0 and @handle is not none }

// Gives up the handle of a file that can be opened again.
pub fn LogFile.release(edit self) {
  claim if old @misses > 0 { @handle == old @handle } else { @handle is none }

  if not @is_pinned() { @handle = none }
}

// Returns whether another listing is needed before reading can go on.
pub fn LogFile.is_in_doubt(self) -> Bool {
  if @awaited is not none { return false }
  @is_missing() or @misses == 1 or (@listings > 0 and not @is_settled())
}

fn LogFile.may_be_mistaken(self) -> Bool { @seen.mark.born is none and @handle is none }

// A file that's shorter than it was has been rewritten.
pub fn LogFile.recognizes(self, excerpt: Excerpt, rank: Rank) -> Bool {
  claim if result {
    @seen.mark_on_disk().recognizes(excerpt) and excerpt.status.size >= @seen.size_on_disk()
  }

  // With a birth time or a handle, that's all that it takes. Without, it's enough if the file has
  // stayed live, or has some bytes and isn't live, and hasn't been written to if it's gzipped.
  claim if @seen.mark_on_disk().recognizes(excerpt)
      and excerpt.status.size >= @seen.size_on_disk() {
    if @seen.mark.born is not none or @handle is not none { result }
      and if rank is :live and @seen.rank is :live and @misses == 0 { result }
      and if rank is not :live
          and @seen.size_on_disk() > 0
          and (@seen.packed is none or excerpt.status.modified == @seen.status.modified) {
            result
          }
  }

  if @may_be_mistaken() and not @could_have_become(excerpt.status, rank) { return false }
  excerpt.status.size >= @seen.size_on_disk() and @seen.mark_on_disk().recognizes(excerpt)
}

// Without a birth time, a new file that begins like the old one could pass for it. But a file that
// has left the live name never comes back, and an empty one elsewhere has nothing to be known by.
fn LogFile.could_have_become(self, status: Status, rank: Rank) -> Bool {
  if rank is :live { return @seen.rank is :live and @misses == 0 }

  // Gzipped files with the same lines, or with none, are alike in all but their times.
  if @seen.packed is not none and status.size == @seen.size_on_disk() {
    return status.modified == @seen.status.modified
  }

  @seen.size_on_disk() > 0 or status == @seen.status_on_disk()
}

fn LogFile.see(edit self, take finding: Finding, edit news: News) {
  proved require finding.follows_on_from(self)
  claim if (old self).unread() >= 0 {
    @unread() >= 0
      and @unread() + news.lost_bytes - news.new_bytes
        == (old self).unread() + old news.lost_bytes - old news.new_bytes
  }

  claim news.new_bytes >= old news.new_bytes and news.lost_bytes >= old news.lost_bytes
  claim if old finding is :listed(seen) | :only_held(seen) {
    @seen == seen and @handle == old @handle
  }

  claim if old finding is :not_found { @seen == old @seen }
  claim if old news.gap is not none { news.gap is not none }
  claim if old finding is :copied(seen) { @seen == seen and news.gap is not none }

  @misses = if finding is :listed(_) | :copied(_) { 0 } else { @misses + 1 }
  match take finding {
    :listed(seen) | :only_held(seen) => @grow_to(seen, edit news)
    :copied(seen) => @move_to_copy(seen, edit news)
    :not_found => @handle = none
  }
}

fn LogFile.grow_to(edit self, take seen: Sighting, edit news: News) {
  // If there's only a short opening to go by, a file that has grown may be a later one with the
  // same inode. So look again for files that belong before it.
  has_other_evidence = not @may_be_mistaken() and @seen.mark.position > 0
  if not has_other_evidence and @seen.status.size < min(opening_size, seen.status.size) {
    @listings = 0
  }

  news.new_bytes += max(seen.status.size - @seen.status.size, 0)
  @seen = seen
}

// What was written between the copying and the truncating isn't in the copy.
fn LogFile.move_to_copy(edit self, take seen: Sighting, edit news: News) {
  news.lost_bytes += max(@seen.status.size - max(seen.status.size, @seen.mark.position), 0)
  news.gap = news.gap else :after_file
  @handle = none
  @grow_to(seen, edit news)
  if @unread() == 0 { @is_mid_line = false }
}

fn LogFile.rotation(self) -> Rotation {
  Rotation { size: @seen.status.size, at: @seen.status.modified }
}

fn LogFile.count_listing(edit self) {
  // It takes a held file's .gz to show which of the newcomers are older.
  if @awaited is not none and not @is_pending() { return }
  has_something = @seen.status.size > 0 or @needs_measuring()
  if not @is_missing() and has_something and not @is_settled() { @listings += 1 }
}

// Where bytes may have come and gone without being seen.
pub type Gap =
  | after_file  // A file can be read to its end, but what came next isn't known for sure.
  | in_file     // A file vanished before its writer was seen to leave it.

// What a survey has found to have happened to a log.
pub data News {
  new_bytes: Int = 0,
  rotations: List<Rotation> = [],
  lost_bytes: Int = 0,  // bytes that were seen, and vanished unread
  gap: Gap? = none,
  lent_names: List<Text> = [],  // names of this log's that lead to another log's files
}

// The files are in order, from the oldest.
pub data Trail {
  files: List<LogFile> = [],
  truncated: Mark? = none,  // the last file that was found to have been truncated
  // Until this time, an earlier release may have printed a file and then lost it to gzip.
  forgotten_until: Moment? = none,
}

// Holding a file doesn't save it from being truncated, and what was truncated once will be again.
pub fn Trail.is_worth_holding(self, file: LogFile) -> Bool {
  file.misses == 0 and not (@truncated is some(mark) and mark.has_same_inode(file.seen.mark))
}

// The bytes that have been seen in these files, and not read.
pub spec fn unread_in(files: [LogFile]) -> Int {
  files.sum(file => file.seen.status.size - file.seen.mark.position)
}

// Surveys and turns keep this true, so only a forged state could lack it.
pub spec fn are_read_within_sizes(files: [LogFile]) -> Bool {
  every file in files { file.seen.mark.position <= file.seen.status.size }
}

// What's waiting or lost, less what's new.
spec fn balance(files: [LogFile], news: News) -> Int {
  unread_in(files) + news.lost_bytes - news.new_bytes
}

// Whether each of the `files` that's held with unread bytes is still there in `later`.
spec fn are_kept(files: [LogFile], later: [LogFile]) -> Bool {
  every file in files {
    if file.handle is not none and file.seen.mark.position < file.seen.status.size {
      any kept in later { kept.handle == file.handle and kept.seen == file.seen }
    }
  }
}

// Takes in one listing. `findings` has an item for each known file, and `newcomers` are the other
// files, from the oldest.
pub fn Trail.update(
  edit self,
  take findings: List<Finding>,
  take newcomers: List<Sighting>,
  edit news: News,
) {
  require findings.size == @files.size
  proved require every index, finding in findings { finding.follows_on_from(@files[index]) }
  proved require every newcomer in newcomers { newcomer.mark.position == 0 }

  // No byte that has been seen is forgotten: it's still waiting, or else it's counted as lost. Nor is one counted twice. (A late file's bytes are waiting, but aren't news.)
  claim if are_read_within_sizes(old @files) {
    are_read_within_sizes(@files)
      and news.lost_bytes >= old news.lost_bytes
      and balance(@files, news) >= balance(old @files, old news)
      and (balance(@files, news) == balance(old @files, old news)
        or @files.any(file => file.role is :late))
  }

  claim news.new_bytes >= old news.new_bytes
  claim if old news.gap is not none or (old findings).any(finding => finding is :copied(_)) {
    news.gap is not none
  }

  // No position is made up: each file is as it was found, or else as it was last seen.
  claim every file in @files {
    (old newcomers).has(file.seen) or any index, finding in old findings {
      file.seen
        == if finding is :listed(seen) | :only_held(seen) | :copied(seen) {
          seen
        } else {
          old @files[index].seen
        }
    }
  }

  // A held file that's found with unread bytes is still held.
  claim every index, file in old @files {
    if file.handle is not none
        and (old findings)[index] is :listed(seen) | :only_held(seen)
        and seen.mark.position < seen.status.size {
      any kept in @files { kept.handle == file.handle and kept.seen == seen }
    }
  }

  has_packed = newcomers.any(seen => seen.packed is not none)
  for index, finding in take findings {
    invariant if old news.gap is not none
        or (old findings)[..index].any(each => each is :copied(_)) {
      news.gap is not none
    }

    edit file = @files[index]
    is_truncated = finding is :copied(_) or (finding is :not_found and file.handle is not none)
    if is_truncated { @truncated = file.seen.mark }
    was_live = file.seen.rank is :live
    file.see(finding, edit news)
    if has_packed and was_live and file.misses == 0 and (is_truncated or file.seen.rank is :live) {
      file.may_be_refilled = true
    }
  }

  spec found = @files
  prove every index, finding in old findings {
    found[index].seen
      == if finding is :listed(seen) | :only_held(seen) | :copied(seen) {
        seen
      } else {
        old @files[index].seen
      }
  }

  prove every index, file in old @files {
    if (old findings)[index] is :listed(_) | :only_held(_) { found[index].handle == file.handle }
  }

  // Where a gzipped file belongs depends on which files have gone, so it waits until that's sure.
  if has_packed and @has_just_missed() {
    @discount_listing()
    prove are_kept(found, @files)
    return
  }

  @note_awaited(newcomers)
  @note_broken_trails(edit news)
  prove unread_in(@files) == unread_in(found)
  prove every file in @files {
    any earlier in found { earlier.seen == file.seen }
  }

  @write_off_gone_files(edit news)

  // A newcomer goes after the missing files. But one of those that wasn't settled may be the newer
  // of the two, so then the newcomers wait for the next listing, and this one doesn't count.
  if @files.any(file => file.misses == 1 and not file.is_settled()) { return }

  prove are_kept(found, @files)
  @note_links()
  for newcomer in take newcomers { @admit(newcomer, edit news) }

  for edit file in @files { file.count_listing() }
  @note_complete_files(edit news)
}

fn Trail.admit(edit self, take sighting: Sighting, edit news: News) {
  // The other files stay as they were. The new one goes after each listed file, up to the first
  // that's newer. It's to be read unless a file after it has been begun.
  claim any place in 0..@files.size {
    @files.without(place) == old @files
      and @files[place] == LogFile { seen: old sighting, role: @files[place].role }
      and (@files[place].role is :generation)
        == every later in @files[place + 1..] { later.seen.mark.position == 0 }
      and every earlier in @files[..place] {
        earlier.misses > 0 or not (old sighting).rank.is_older_than(earlier.seen.rank)
      }
      and (place == @files.size - 1
        or (@files[place + 1].misses == 0
          and (old sighting).rank.is_older_than(@files[place + 1].seen.rank)))
  }

  place = @files.find_where(
    file => file.misses == 0 and sighting.rank.is_older_than(file.seen.rank)
  ) else @files.size
  is_late = @files[place..].any(file => file.seen.mark.position > 0)
  if not is_late { news.new_bytes += sighting.status.size }
  @files.insert(place, LogFile { seen: sighting, role: if is_late { :late } else { :generation } })
}

// Files are deleted from the oldest. So if one is still there in a listing that began after a newer
// one was known, that listing has all the files between them.
fn Trail.note_links(edit self) {
  claim @files.size == old @files.size and every index, file in @files {
    file == LogFile { ..old @files[index], is_linked: file.is_linked }
  }

  for index in 0..@files.size - 1 {
    if @files[index].misses == 0 or @has_listed_spare(@files[index]) {
      @files[index].is_linked = true
    }
  }
}

// A file that has gone before the next was known makes a gap, once.
fn Trail.note_broken_trails(edit self, edit news: News) {
  claim news == News { ..old news, gap: news.gap }
    and (news.gap is not none or old news.gap is none)
  claim @files.size == old @files.size and every index, file in @files {
    file == LogFile { ..old @files[index], is_linked: file.is_linked }
  }

  for edit file in @files {
    if file.has_left_folder()
        and file.spare is none
        and not file.is_linked
        and file.role is :generation {
      news.gap = news.gap else :after_file
      file.is_linked = true
    }
  }
}

fn LogFile.has_left_folder(self) -> Bool { @misses >= listings_to_be_sure and @awaited is none }

fn LogFile.is_gone(self) -> Bool { @is_finished() and @spare is none }

fn LogFile.is_finished(self) -> Bool {
  @has_left_folder() and (@handle is none or (@is_complete and @unread() == 0))
}

fn Trail.write_off_gone_files(edit self, edit news: News) {
  // No byte that has been seen is forgotten: it's still waiting, or else it's counted as lost.
  claim unread_in(@files) + news.lost_bytes == unread_in(old @files) + old news.lost_bytes
  claim news.new_bytes == old news.new_bytes
  claim if are_read_within_sizes(old @files) {
    are_read_within_sizes(@files) and news.lost_bytes >= old news.lost_bytes
  }

  // A file that two listings have missed, and that isn't held or perhaps in a .gz, no longer holds
  // up its log. If its writer wasn't seen to leave it, that's a gap.
  claim every file in @files {
    file.misses < 2 or file.handle is not none or file.awaited is not none or file.spare is not none
  }

  claim every file in old @files {
    if file.misses >= 2
        and file.handle is none
        and file.awaited is none
        and file.spare is none
        and file.role is :generation
        and not file.is_complete {
      news.gap is not none
    }
  }

  claim if old news.gap is not none { news.gap is not none }
  claim every file in @files { (old @files).has(file) }

  // A file that's held isn't let go while it has unread bytes.
  claim every file in old @files {
    if file.handle is not none and file.seen.mark.position < file.seen.status.size {
      @files.has(file)
    }
  }

  var index = 0
  while index < @files.size {
    invariant news.gap is not none or every file in old @files {
      if file.role is :generation and not file.is_complete { @files.has(file) }
    }

    if not @files[index].is_gone() or @is_needed_as_spare(@files[index]) {
      index += 1
      continue
    }

    file = @files.remove(index)
    news.lost_bytes += file.unread()
    if file.role is :generation and not file.is_complete {
      news.gap = :in_file
      news.rotations.push(file.rotation())
    }
  }
}

// Gives up the handles, and with them the files that are known to have been deleted. Those that may
// be in a .gz are left for the next run to look for.
pub fn Trail.let_go(edit self, edit news: News) {
  claim every file in @files {
    file.handle is none and (file.misses < 2 or file.awaited is not none)
  }

  // A spare copy may have more than was seen of its original.
  claim are_accounted_for(old @files, @files, news.lost_bytes - old news.lost_bytes)
  claim if not (old self).has_spares() {
    unread_in(@files) + news.lost_bytes == unread_in(old @files) + old news.lost_bytes
  }

  for edit file in @files { file.handle = none }
  @move_to_spares(edit news)
  @note_broken_trails(edit news)
  @write_off_gone_files(edit news)
}

// A new file that's still empty shows nothing, since the writer may not have switched to it yet.
fn Trail.note_complete_files(edit self, edit news: News) {
  claim news == News { ..old news, rotations: news.rotations }
  claim @files.size == old @files.size and every index, file in @files {
    file == LogFile { ..old @files[index], is_complete: file.is_complete }
  }

  newest = @files.find_last_where(
    file => file.role is :generation and file.is_settled() and not file.is_unplaced()
  ) else return
  for edit file in @files[..newest] {
    if file.is_missing() or file.is_complete or file.is_only_begun() { continue }
    file.is_complete = true
    if file.role is :generation and not file.is_unplaced() { news.rotations.push(file.rotation()) }
  }
}

// Takes a deleted file for complete once it has been quiet for long.
pub fn Trail.stop_waiting(edit self, now: Moment) {
  for edit file in @files {
    is_deleted = file.is_pinned() and file.misses >= listings_to_be_sure
    if is_deleted and now - file.seen.status.changed.moment() >= patience {
      file.is_complete = true
    }
  }
}

pub fn Trail.unread(self, role: Role) -> Int {
  @files.sum(file => if file.role == role { file.unread() } else { 0 })
}

fn LogFile.holds_up_newer_files(self) -> Bool {
  @is_pending()
    or (@role is :generation and (@unread() > 0 or (@is_missing() and not @is_complete)))
}

pub fn LogFile.has_line_to_finish(self) -> Bool {
  @is_mid_line and @role is :generation and @unread() > 0
}

// Whether it's late, or has been read as far as it's known to go.
spec fn LogFile.is_done_with(self) -> Bool {
  not @is_pending()
    and (@role is not :generation
      or (@seen.mark.position >= @seen.status.size
        and (@is_complete or @misses == 0 or @handle is not none)))
}

// Returns the index of the file to read from now, or none if the log has to wait.
pub fn Trail.next_to_read(self) -> Size? {
  // A long line that has been begun is finished first. Otherwise nothing is read while an older
  // file has unread bytes, or may have and can't be found.
  claim if result is some(next) {
    next < @files.size
      and if @files.any(file => file.has_line_to_finish()) {
        @files[next].is_mid_line
      } else {
        every older in @files[..next] { older.is_done_with() }
      }
  }

  // Nor is it read before two listings have looked for older ones, if it came late, or if it's
  // gzipped and its size or place isn't known.
  claim if result is some(next) {
    @files[next].listings >= 2
      and @files[next].role is :generation
      and not @files[next].is_pending()
  }

  // That file is picked, if it can be found, two listings have shown it, and it's complete or has
  // grown since it last stalled.
  claim every index, file in @files {
    is_ready = file.role is :generation
      and file.seen.mark.position < file.seen.status.size
      and (file.misses == 0 or file.handle is not none)
      and file.listings >= 2
      and not file.is_pending()
      and (file.is_complete or file.seen.status.size > file.stalled_at)
    is_first = if @files.any(each => each.has_line_to_finish()) {
      file.is_mid_line and every older in @files[..index] { not older.is_mid_line }
    } else {
      every older in @files[..index] { older.is_done_with() }
    }

    if is_ready and is_first { result == index }
  }

  claim if result is some(next) {
    @files[next].seen.mark.position < @files[next].seen.status.size
  }

  oldest = try @files.find_where(file => file.holds_up_newer_files())
  next = oldest + (@files[oldest..].find_where(file => file.has_line_to_finish()) else 0)
  file = @files[next]
  has_news = file.is_complete or file.seen.status.size > file.stalled_at
  if file.is_settled() and not file.is_missing() and not file.is_pending() and has_news {
    next
  } else {
    none
  }
}
