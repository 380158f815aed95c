// Works out which of a log's files a .gz was made from, by its unpacked bytes.
import system { FileTime }
import ./finder { Disturbed }
import ./folder { Excerpt, opening_size }
import ./mark { Mark }
import ./measuring { Contents, Unnoted }
import ./trail { LogFile, Sighting, Trail }

// The numbers are indexes in the trail.
pub type Origin =
  | new
  | vanished(Size)  // It has that file's checked bytes, and takes its place.
  // It's a copy of a file that can still be read, or else one that's too short to check.
  | copy(Size)
  // It has what was read of that file, which has been truncated since. The mark is at its new
  // start.
  | refilled(Size, Mark)

// Returns the positions at which the pass through a .gz has to note its bytes.
pub fn positions_to_check(files: [LogFile]) -> List<Size> {
  files.filter_map(file => if file.is_missing() or file.may_be_refilled {
    file.seen.mark.position
  } else {
    none
  })
}

pub fn find(label: Str, trail: Trail, index: Size, contents: Contents) -> Origin {
  // A .gz only gets a file's position at once if that file has gone, and was empty or it has its
  // checked bytes.
  claim if succeeds and result is :vanished(original) {
    original < trail.files.size
      and trail.files[original].is_missing()
      and (trail.files[original].seen.status.size == 0
        or contents.has_checked_bytes(trail.files[original].seen.mark))
  }

  if not trail.files[index].is_unplaced() { return :new }
  var nameless = neighbors(trail.files, index, contents)

  // A .gz that was there when a file was last seen can only be its copy if it has nothing more.
  if trail.may_have_printed(trail.files[index]) {
    nameless.retain(
      at => contents.size() <= trail.files[at].seen.status.size
        and trail.files[at].seen.mark.begins_like(contents.start()) == true
    )
    return find_best_fit(label, trail, nameless, contents)
      else find_live_original(label, trail, index + 1, contents)
      else :new
  }

  find_best_fit(label, trail, nameless, contents)
    else find_longer_original(trail, nameless, contents)
    else find_live_original(label, trail, index + 1, contents)
    else find_refilled(label, trail.files, index, contents)
    else find_left_empty(trail.files, index)
    else :new
}

// Returns whether a .gz that opens like this is sure to be late, so that it needn't be unpacked any
// further. An upgrade would otherwise have to get through each log's whole history.
pub fn is_history(trail: Trail, index: Size, start: Excerpt) -> Bool {
  trail.files[index].is_unplaced()
    and trail.may_have_printed(trail.files[index])
    and start.opening.size == opening_size
    and not trail.files.any(
      file => file.seen.mark.checked_size() > 0
        and not file.is_unplaced()
        and file.role is :generation
        and file.seen.mark.has_same_opening(start)
        and file.seen.status.size >= start.status.size
    )
}

// Of those that fit, it's the one with the most checked bytes, and then the oldest.
fn find_best_fit(label: Str, trail: Trail, nameless: [Size], contents: Contents) -> Origin? {
  claim if succeeds and result is some(:vanished(original)) {
    original < trail.files.size
      and trail.files[original].is_missing()
      and contents.has_checked_bytes(trail.files[original].seen.mark)
  }

  files = trail.files
  best = try nameless
    .filter(at => if files[at].is_missing() {
      files[at].seen.mark.checked_size() > 0
        and not has_full_spare(trail, at)
        and contents.fits(files[at].seen.mark)
    } else {
      needs_spare(trail, at, contents)
        and (contents.size() >= files[at].seen.status.size or may_be_shorter(files, at, contents))
        and is_copy(label, files[at], contents)
    })
    .max_by(at => (bytes_checked(files[at], contents), -at))
  if files[best].is_missing() { :vanished(best) } else { :copy(best) }
}

fn find_longer_original(trail: Trail, nameless: [Size], contents: Contents) -> Origin? {
  :copy(
    try nameless.first_where(
      at => needs_spare(trail, at, contents) and is_shorter_copy(trail.files, at, contents)
    )
  )
}

// The newest old file may have been packed straight from the live one, which is about to go.
fn find_live_original(label: Str, trail: Trail, next: Size, contents: Contents) -> Origin? {
  live = try trail.files.get(next)
  is_original = live.seen.rank is :live
    and live.misses == 0
    and needs_spare(trail, next, contents)
    and may_be_younger(contents.start(), live.seen)
    and is_copy(label, live, contents)
  if is_original { :copy(next) } else { none }
}

// There's no position to get wrong in a file that was left empty, but its place keeps a second
// writer's lines from being late.
fn find_left_empty(files: [LogFile], index: Size) -> Origin? {
  file = try files.get(index - 1)
  is_original = file.is_missing()
    and file.is_complete
    and file.seen.status.size == 0
    and file.seen.packed is none
  if is_original { :vanished(index - 1) } else { none }
}

// A live file that was last seen empty, or with only a banner, still looks the same after it has
// been truncated and written to, and so does a later copy. But then a .gz has what was read, and
// goes on differently.
fn find_refilled(label: Str, files: [LogFile], index: Size, contents: Contents) -> Origin? {
  next = index + try files[index..].find_where(file => is_in_the_way(file) or file.may_be_refilled)
  file = files[next]
  mark = file.seen.mark
  if not file.may_be_refilled or file.misses > 0 or contents.size() <= mark.position { return none }
  if file.seen.rank is :live and not may_be_younger(contents.start(), file.seen) { return none }

  // With nothing read, there's only a gap to count. That's not sure without birth times.
  if mark.position == 0 and (file.seen.rank is not :live or mark.born is none) { return none }

  ours = finder.read_range(label, file, 0, 0) else fail Disturbed {}
  theirs = contents.before(mark.position) else fail Unnoted {}
  if not mark.is_reached_alike(ours, theirs) or is_copy(label, file, contents) { return none }
  :refilled(next, Mark.new(ours))
}

// A .gz that's only the start of a held file says no more than an opening does.
fn bytes_checked(file: LogFile, contents: Contents) -> Size {
  if file.is_missing() { return file.seen.mark.checked_size() }
  if contents.size() < file.seen.status.size {
    contents.start().opening.size
  } else {
    contents.size()
  }
}

// A file has one spare, which only a longer one replaces.
fn needs_spare(trail: Trail, index: Size, contents: Contents) -> Bool {
  (_, end) = trail.find_spare(trail.files[index]) else return true
  contents.size() > end.position
}

fn has_full_spare(trail: Trail, index: Size) -> Bool {
  trail.find_spare(trail.files[index]) is some((_, end))
    and end.position >= trail.files[index].seen.status.size
}

// A copy begins and ends with bytes that the file, which can still be read, has too.
fn is_copy(label: Str, file: LogFile, contents: Contents) -> Bool {
  if file.seen.packed is not none or contents.size() == 0 { return false }
  end = contents.end_mark()
  end.has_same_bytes(
    finder.read_range(label, file, end.excerpt_start(), end.position) else fail Disturbed {}
  )
}

// Only the opening of a .gz can be checked if it's shorter than what was read.
fn is_shorter_copy(files: [LogFile], index: Size, contents: Contents) -> Bool {
  file = files[index]
  if not file.is_missing() or contents.size() >= file.seen.mark.checked_size() { return false }
  is_alike = file.seen.mark.begins_like(contents.start())
    else return file.seen.packed is none and has_cause_to_be_shorter(file, contents)
  is_alike and may_be_shorter(files, index, contents)
}

// If another of the log's files begins the same way, an opening isn't enough to go by.
fn may_be_shorter(files: [LogFile], index: Size, contents: Contents) -> Bool {
  has_cause_to_be_shorter(files[index], contents) or not any at, other in files {
    at != index
      and other.seen.mark.checked_size() > 0
      and not other.is_unplaced()
      and other.seen.mark.begins_like(contents.start()) == true
  }
}

// A .gz lacks what was written after it was made, and what came after its damage.
fn has_cause_to_be_shorter(file: LogFile, contents: Contents) -> Bool {
  contents.is_damaged
    or (contents.size() > 0 and made_at(contents.start()) <= file.seen.status.changed)
}

// gzip gives its file the time of the original's last write.
fn made_at(excerpt: Excerpt) -> FileTime {
  written = FileTime.of(excerpt.status.modified)
  min(written, excerpt.born.map(born => FileTime.from_nanos(born)) else written)
}

// An old file is gzipped after the next has been begun, so its birth alone doesn't say.
fn may_be_younger(excerpt: Excerpt, live: Sighting) -> Bool {
  live_born = live.mark.born else return true
  not (excerpt.born is some(born) and born <= live_born)
    and excerpt.status.modified >= FileTime.from_nanos(live_born).moment()
}

// Returns the files without a name whose place this one could take, from the oldest. It can't pass
// one that's still listed. The one after it counts if it was live, as that may be packed directly.
fn neighbors(files: [LogFile], index: Size, contents: Contents) -> List<Size> {
  start = files[..index].find_last_where(file => is_in_the_way(file)).map(at => at + 1) else 0
  is_next_live = files.get(index + 1) is some(next)
    and next.seen.rank is :live
    and may_be_younger(contents.start(), next.seen)
  end = if is_next_live { index + 2 } else { index }
  nameless = List
    .filled_by(end - start, n => Size(start + n))
    .filter(at => files[at].may_be_in(files[index]))

  // A .gz is seldom made from another. One that goes along with a plain file is just the oldest.
  plain = nameless.filter(at => files[at].seen.packed is none)
  if plain.is_empty() { nameless } else { plain }
}

fn is_in_the_way(file: LogFile) -> Bool {
  file.misses == 0
    and not file.is_unplaced()
    and file.seen.status.size > 0
    and file.seen.rank is not :stray
}
