// The files that one log has been written to, and the order to read them in.
import ./folder { Excerpt, Status, opening_size }
import ./habits { Rotation }
import ./mark { Mark }
import ./names { Rank }

// A listing can miss a file that's being renamed, but two in a row don't. So it takes two to
// believe that a file has gone, or that there's nothing unknown before it.
const listings_to_be_sure = 2

pub type Role =
  | generation  // It's read in its turn.
  | late        // It turned up after a newer file had been begun, so it's never read.

// Where a survey found a file, and in what state.
pub data Sighting { name: Text, rank: Rank, status: Status, mark: Mark }

pub data LogFile {
  seen: Sighting,
  role: Role = :generation,
  listings: Size = 0,         // how many listings have shown it with something in it
  misses: Size = 0,           // how many listings in a row haven't shown it
  is_complete: Bool = false,  // whether its size was seen after the writer had left it
  stalled_at: Size = 0,       // a size at which only half a line was left to read
}

pub fn LogFile.unread(self) -> Int { @seen.status.size - @seen.mark.position }

pub fn LogFile.is_settled(self) -> Bool { @listings >= listings_to_be_sure }

fn LogFile.is_missing(self) -> Bool { @misses > 0 }

// Returns whether another listing is needed before reading can go on.
pub fn LogFile.is_in_doubt(self) -> Bool { @is_missing() or (@listings > 0 and not @is_settled()) }

// A file that's shorter than it was has been rewritten. Without a birth time, a new file that
// begins like the old one might still pass for it, but then its name can give it away: a rotation
// never makes a file live again, and an empty file has nothing else to be known by.
pub fn LogFile.recognizes(self, excerpt: Excerpt, name: Str, rank: Rank) -> Bool {
  claim if result { @seen.mark.recognizes(excerpt) }

  is_suspect =
    excerpt.born is none and name != @seen.name and (rank is :live or @seen.status.size == 0)
  not is_suspect and excerpt.status.size >= @seen.status.size and @seen.mark.recognizes(excerpt)
}

fn LogFile.see(edit self, take sighting: Sighting?, edit news: News) {
  seen = take sighting else {
    @misses += 1
    return
  }

  // With no birth time and only a short opening to go by, a file that has grown may be a later one
  // with the same inode. So look again for files that belong before it.
  is_weakly_known = seen.mark.born is none and @seen.status.size < opening_size
  if is_weakly_known and seen.status.size > @seen.status.size { @listings = 0 }
  news.new_bytes += seen.status.size - @seen.status.size
  (@seen, @misses) = (seen, 0)
}

fn LogFile.rotation(self) -> Rotation {
  Rotation { size: @seen.status.size, at: @seen.status.modified }
}

fn LogFile.count_listing(edit self) {
  if @misses == 0 and @seen.status.size > 0 and not @is_settled() { @listings += 1 }
}

// What a survey has found to have happened to a log.
pub data News {
  new_bytes: Int = 0,
  rotations: List<Rotation> = [],
  lost_bytes: Int = 0,    // bytes that were seen, and vanished unread
  has_gap: Bool = false,  // whether bytes may have come and gone without being seen
}

// The files are in order, from the oldest.
pub data Trail { files: List<LogFile> = [] }

// Takes in one listing. `sightings` has an item for each known file, and `newcomers` are the other
// files, from the oldest.
pub fn Trail.update(
  edit self,
  take sightings: List<Sighting?>,
  take newcomers: List<Sighting>,
  edit news: News,
) {
  require sightings.size == @files.size

  for index, sighting in take sightings { @files[index].see(sighting, edit news) }
  @write_off_gone_files(edit news)

  // A newcomer goes after the missing files. But one of those that wasn't settled may be the newer
  // of the two, so then the newcomers wait for the next listing, and this one doesn't count.
  if @files.any(file => file.is_missing() and not file.is_settled()) { return }

  for newcomer in take newcomers { @admit(newcomer, edit news) }
  for edit file in @files { file.count_listing() }
  @note_complete_files(edit news)
}

fn Trail.admit(edit self, take sighting: Sighting, edit news: News) {
  place = @files.find_where(
    file => file.misses == 0 and sighting.rank.is_older_than(file.seen.rank)
  ) else @files.size
  is_late = @files[place..].any(file => file.seen.mark.position > 0)
  if not is_late { news.new_bytes += sighting.status.size }
  @files.insert(place, LogFile { seen: sighting, role: if is_late { :late } else { :generation } })
}

fn LogFile.is_gone(self) -> Bool { @misses >= listings_to_be_sure }

fn Trail.write_off_gone_files(edit self, edit news: News) {
  // No byte that has been seen is forgotten: it's still waiting, or else it's counted as lost.
  claim @files.sum(file => file.seen.status.size - file.seen.mark.position) + news.lost_bytes
    == (old @files).sum(file => file.seen.status.size - file.seen.mark.position)
      + old news.lost_bytes

  var index = 0
  while index < @files.size {
    if not @files[index].is_gone() {
      index += 1
      continue
    }

    file = @files.remove(index)
    news.lost_bytes += file.unread()
    if file.role is :generation and not file.is_complete {
      news.has_gap = true
      news.rotations.push(file.rotation())
    }
  }
}

// A new file that's still empty shows nothing, since the writer may not have switched to it yet.
fn Trail.note_complete_files(edit self, edit news: News) {
  newest =
    @files.find_last_where(file => file.role is :generation and file.is_settled()) else return
  for edit file in @files[..newest] {
    if file.is_missing() or file.is_complete { continue }
    file.is_complete = true
    if file.role is :generation { news.rotations.push(file.rotation()) }
  }
}

pub fn Trail.unread(self, role: Role) -> Int {
  @files.sum(file => if file.role == role { file.unread() } else { 0 })
}

fn LogFile.holds_up_newer_files(self) -> Bool {
  @role is :generation and (@unread() > 0 or @is_missing())
}

// Returns the index of the file to read from now, or none if the log has to wait.
pub fn Trail.next_to_read(self) -> Size? {
  // Nothing is read while an older file has unread bytes, or can't be found.
  claim if result is some(next) {
    next < @files.size and every older in @files[..next] {
      older.role is not :generation
        or (older.misses == 0 and older.seen.mark.position >= older.seen.status.size)
    }
  }

  // Nor is it read before two listings have looked for older ones, or if it came late.
  claim if result is some(next) {
    @files[next].listings >= 2 and @files[next].role is :generation
  }

  next = try @files.find_where(file => file.holds_up_newer_files())
  file = @files[next]
  has_news = file.is_complete or file.seen.status.size > file.stalled_at
  if file.is_settled() and not file.is_missing() and has_news { next } else { none }
}
