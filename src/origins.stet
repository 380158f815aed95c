// Works out which of a log's files a .gz was made from, by its unpacked bytes.
import system { FileTime }
import ./finder { Disturbed }
import ./folder { Excerpt }
import ./measuring { Contents }
import ./trail { LogFile, Sighting, Trail }

// The numbers are indexes in the trail.
pub type Origin =
  | new
  | vanished(Size)  // It has that file's checked bytes, and takes its place.
  // It's a copy of a file that can still be read, or else one that's too short to check.
  | copy(Size)

// Returns the positions at which the pass through a .gz has to note its bytes.
pub fn positions_to_check(files: [LogFile]) -> List<Size> {
  files.filter_map(file => if file.is_missing() { file.seen.mark.position } else { none })
}

pub fn find(label: Str, trail: Trail, index: Size, contents: Contents) -> Origin {
  // A .gz only gets a file's position at once if that file has gone, and it has its checked bytes.
  claim if succeeds and result is :vanished(original) {
    original < trail.files.size
      and trail.files[original].is_missing()
      and contents.fits(trail.files[original].seen.mark)
  }

  files = trail.files
  if not files[index].is_unplaced() { return :new }
  nameless = neighbors(files, index)

  // Of those that fit, it's the one with the most checked bytes, and then the oldest. A .gz is
  // seldom made from another, so plain files come first.
  best = nameless
    .filter(at => if files[at].is_missing() {
      files[at].seen.mark.checked_size() > 0 and contents.fits(files[at].seen.mark)
    } else {
      needs_spare(trail, at, contents) and is_copy(label, files[at], contents)
    })
    .max_by(at => (files[at].seen.packed is none, bytes_checked(files[at], contents), -at))
  if best is some(original) {
    return if files[original].is_missing() { :vanished(original) } else { :copy(original) }
  }

  shortened = nameless
    .filter(at => needs_spare(trail, at, contents) and is_shorter_copy(files, at, contents))
    .min_by(at => files[at].seen.packed is not none)
  if shortened is some(original) { return :copy(original) }

  next = index + 1
  if files.get(next) is some(live) and live.seen.rank is :live and live.misses == 0 {
    is_of_live_file = needs_spare(trail, next, contents)
      and may_be_younger(contents.start(), live.seen)
      and is_copy(label, live, contents)
    if is_of_live_file { return :copy(next) }
  }

  :new
}

fn bytes_checked(file: LogFile, contents: Contents) -> Size {
  if file.is_missing() { file.seen.mark.checked_size() } else { contents.size() }
}

// A file has one spare, which only a longer one replaces.
fn needs_spare(trail: Trail, index: Size, contents: Contents) -> Bool {
  (_, end) = trail.find_spare(trail.files[index]) else return true
  contents.size() > end.position
}

// A copy begins and ends with bytes that the file, which can still be read, has too.
fn is_copy(label: Str, file: LogFile, contents: Contents) -> Bool {
  if file.seen.packed is not none or contents.size() == 0 { return false }
  end = contents.end_mark()
  end.has_same_bytes(
    finder.read_range(label, file, end.excerpt_start(), end.position) else fail Disturbed {}
  )
}

// A .gz lacks what was written after it was made, or what came after its damage. Then only its
// opening can be checked, and if that isn't enough, its time has to show that it was made in time.
fn is_shorter_copy(files: [LogFile], index: Size, contents: Contents) -> Bool {
  seen = files[index].seen
  if not files[index].is_missing() or contents.size() >= seen.mark.checked_size() { return false }
  start = contents.start()
  was_made_in_time =
    contents.is_damaged or (contents.size() > 0 and made_at(start) <= seen.status.changed)
  is_alike = seen.mark.begins_like(start) else return was_made_in_time and seen.packed is none
  is_shared = any at, other in files {
    at != index
      and other.seen.mark.checked_size() > 0
      and not other.is_unplaced()
      and other.seen.mark.begins_like(start) == true
  }

  is_alike and (was_made_in_time or not is_shared)
}

// gzip gives its file the time of the original's last write.
fn made_at(excerpt: Excerpt) -> FileTime {
  written = FileTime.of(excerpt.status.modified)
  min(written, excerpt.born.map(born => FileTime.from_nanos(born)) else written)
}

// An old file is gzipped after the next has been begun, so its birth alone doesn't say.
fn may_be_younger(excerpt: Excerpt, live: Sighting) -> Bool {
  live_born = live.mark.born else return true
  not (excerpt.born is some(born) and born <= live_born)
    and excerpt.status.modified >= FileTime.from_nanos(live_born).moment()
}

// Returns the files without a name whose place this one could take, from the oldest. It can't pass
// one that's still listed. The one after it counts if it was live, as that may be packed directly.
fn neighbors(files: [LogFile], index: Size) -> List<Size> {
  start = files[..index].find_last_where(file => is_in_the_way(file)).map(at => at + 1) else 0
  end = if files.get(index + 1)?.seen.rank is some(:live) { index + 2 } else { index }
  List
    .filled_by(end - start, n => Size(start + n))
    .filter(at => files[at].misses > 0 and not files[at].is_unplaced())
}

fn is_in_the_way(file: LogFile) -> Bool {
  file.misses == 0
    and not file.is_unplaced()
    and file.seen.status.size > 0
    and file.seen.rank is not :stray
}
