// Works out which of a log's files is which, while they may be getting renamed.
import ./folder { Excerpt, Folder, Handle, Status }
import ./mark { Mark }
import ./names { Rank }
import ./packed { Packed }
import ./trail { Finding, LogFile, Sighting }

// The log was rotated during the search, so what was found can't be trusted.
pub data Disturbed {}

// - `known`: what became of each known file.
// - `newcomers`: the other files, from the oldest.
// - `lent_names`: where the files of other logs are, once they've been taken out of the newcomers.
pub data Findings { known: List<Finding>, newcomers: List<Sighting>, lent_names: List<Text> = [] }

data Entry { name: Text, rank: Rank, status: Status }

// Whether each known file goes on from its own position, and each other one from its start.
pub spec fn Findings.follow_on_from(self, known: [LogFile]) -> Bool {
  @known.size == known.size
    and (every index, finding in @known { finding.follows_on_from(known[index]) })
    and every newcomer in @newcomers { newcomer.mark.position == 0 }
}

// Whether a look at the file with this handle showed that it had shrunk, or had other bytes.
pub spec fn was_seen_rewritten(held: Handle) -> Bool {
  (any LogFile.recognizes(looked_at, _, _) returned is_same {
    looked_at.handle == held and not is_same
  })
    or any Folder.held_excerpt(handle, _, _) returned excerpt { handle == held and excerpt is none }
}

// `listed` are the log's names in a listing of the folder, which may be out of date already.
pub fn find_files(label: Str, listed: [Text], known: [LogFile]) -> Findings {
  claim if succeeds { result.follow_on_from(known) }

  // A held file is always found, with or without a name, unless it has been rewritten.
  claim if succeeds {
    every index, file in known {
      if file.handle is some(handle) {
        result.known[index] is :listed(_) | :only_held(_) or was_seen_rewritten(handle)
      }
    }
  }

  entries = look_up(label, listed, known)
  var unclaimed = Map.of(entries, entry => (entry.status.identity, entry))
  var findings = List.filled(known.size, Finding.not_found)

  // If two files could still claim one entry, the newer asks first.
  for index, file in reverse known {
    if has_been_replaced(known, index) { continue }
    entry = unclaimed.get(file.seen.mark.identity) else {
      if look_through_handle(file) is some(seen) { findings[index] = :only_held(seen) }
      continue
    }

    // Newcomers are put after a missing file. Without a birth time, a file that seems to be that
    // one, but is newer than they are, has only got its inode.
    is_doubtful = file.is_missing() and file.seen.mark.born is none
    if is_doubtful and would_jump_ahead(entry.rank, findings[index + 1..]) { continue }

    findings[index] = :listed(recognize(file, entry) else continue)
    _ = unclaimed.swap_remove(file.seen.mark.identity)
  }

  // A stray name is only offered in case it's a known file's.
  unknown =
    entries.filter(entry => entry.rank is not :stray and unclaimed.has(entry.status.identity))
  newcomers = unknown.map(entry => meet(entry))

  // A newcomer's place is decided by the ranks, so they all have to be from the same moment.
  // And only a search that nothing moved under can show that a file has no .gz.
  needs_stillness = not newcomers.is_empty() or known.any(file => file.misses == 1)
  if needs_stillness and not is_same_arrangement(entries, look_up(label, listed, known)) {
    fail Disturbed {}
  }

  Findings { known: findings, newcomers }
}

// A missing file and the one that took its inode can both be known. The missing one can't come
// back, even if that inode is truncated and gets its bytes again. Nor can one that's sure to have
// gone, and is only known in case it's in a .gz.
fn has_been_replaced(known: [LogFile], index: Size) -> Bool {
  file = known[index]
  file.is_missing()
    and (file.misses > 1 or any at, other in known {
      (other.misses == 0 or at > index) and other.seen.mark.identity == file.seen.mark.identity
    })
}

// Returns whether a file of this rank is too new to go before the `later` ones. An empty one shows
// nothing, since it may have been set aside as a copy while newer files were met.
pub fn would_jump_ahead(rank: Rank, later: [Finding]) -> Bool {
  later.any(finding => {
    :listed(seen) = finding else return false
    seen.status.size > 0 and seen.rank is not :stray and seen.rank.is_older_than(rank)
  })
}

// Returns the log's files, from the oldest. They're looked up from the newest, the way that a
// rotation moves them, so that none can slip past. One that's met twice is where it was met last.
fn look_up(label: Str, listed: [Text], known: [LogFile]) -> List<Entry> {
  var wanted = Set.of(listed.map(name => copy plain_name(label, name)))
  wanted.add(names.live_name(label))

  // Two rotations can hide a file from two listings in a row, but its last name leads to it.
  for file in known {
    name = plain_name(label, file.seen.name)
    if not wanted.has(name) { wanted.add(name) }
  }

  var ranked = wanted.map(name => (copy name, names.parse_as(label, name)))
  ranked.sort_with((a, b) => b.1.rank.is_older_than(a.1.rank))

  reach = reach_for(listed, known)
  var entries = List<Entry>()
  for (name, parsed) in ranked {
    if entry_at(name, parsed.rank, may_be_gzipped: true) is some(entry) { entries.push(entry) }
    look_beyond(parsed, wanted, reach, edit entries)
  }

  entries.sort_with((a, b) => a.rank.is_older_than(b.rank))
  var met = Set<folder.Identity>()
  entries.retain(entry => met.add(entry.status.identity))
  place_stamps_among_numbers(edit entries)
  entries
}

// Returns the name that an old file of this log has when it isn't gzipped.
fn plain_name(label: Str, name: Str) -> Str {
  from name

  is_gzipped = names.is_gzipped(name) and names.parse_as(label, name).rank is not :stray
  if is_gzipped { names.without_gz(name) } else { name }
}

// gzip makes its file before it deletes the plain one, so in this order, one of them is found.
fn entry_at(name: Str, rank: Rank, may_be_gzipped: Bool) -> Entry? {
  if Folder.status(name) is some(status) { return Entry { name, rank, status } }
  if not may_be_gzipped or rank is :live | :stray { return none }
  Entry { name: "{name}.gz", rank, status: try Folder.status("{name}.gz") }
}

// Names can't say whether a stamped file is older than a numbered one, so the times of their last
// writes do. The entries are from the oldest, and the stamped ones keep their own order.
fn place_stamps_among_numbers(edit entries: List<Entry>) {
  numbered = entries.filter_map(entry => if entry.rank is :numbered(n) {
    some((n, entry.status.modified))
  } else {
    none
  })

  var number: Int? = none
  for edit entry in reverse entries {
    :stamped(stamp) = entry.rank else continue
    if numbered.first_where(((_, modified)) => modified > entry.status.modified) is some((n, _)) {
      number = max(number else n, n)
    }

    if number is some(n) { entry.rank = :stamped_before(n, copy stamp) }
  }

  if number is not none { entries.sort_with((a, b) => a.rank.is_older_than(b.rank)) }
}

// How hard to look for numbers that the listing didn't have.
type Reach =
  | plain_files  // This spares a quiet log a lookup. Nothing is begun or written off by it.
  | gzipped_too
  // A missing file's copy or .gz has no last name. So before that file is written off, the search
  // goes on past the number that a rotation has just left empty.
  | past_a_hole

fn reach_for(listed: [Text], known: [LogFile]) -> Reach {
  if known.any(file => file.misses == 1) { return :past_a_hole }
  may_be_gzipped = listed.any(name => names.is_gzipped(name))
    or known.any(file => file.is_in_doubt() or file.seen.packed is not none)
  if may_be_gzipped { :gzipped_too } else { :plain_files }
}

// Adds the files that have moved on from this name to numbers that the listing didn't have.
fn look_beyond(start: names.LogName, wanted: Set<Text>, reach: Reach, edit entries: List<Entry>) {
  var last = start, is_after_hole = false
  while last.next_name() is some(name) and not wanted.has(name) {
    last = names.parse(name) else return
    found = entry_at(name, last.rank, may_be_gzipped: reach is not :plain_files)
    if found is none and (is_after_hole or reach is not :past_a_hole) { return }
    is_after_hole = found is none
    if found is some(entry) { entries.push(entry) }
  }
}

fn is_same_arrangement(before: [Entry], after: [Entry]) -> Bool {
  before.size == after.size and every i in 0..before.size { before[i].is_still(after[i]) }
}

// Only the live file may have grown. A rotated one that has changed may be another with its inode.
fn Entry.is_still(self, later: Entry) -> Bool {
  self == later
    or (@rank is :live and later.rank is :live and @status.identity == later.status.identity)
}

// Returns whether a name that isn't one of its log's leads to this file, and not just to its inode.
pub fn is_found_at(file: LogFile, name: Str, status: Status) -> Bool {
  if status.identity != file.seen.mark.identity { return false }
  if file.handle is not none or (name == file.seen.name and status == file.seen.status_on_disk()) {
    return true
  }

  mark = file.seen.mark_on_disk()
  excerpt = Folder.excerpt(name, mark.excerpt_start(), mark.position) else return false
  file.recognizes(excerpt, :stray)
}

// Returns none if the entry only has the file's identity, and is another file.
fn recognize(file: LogFile, entry: Entry) -> Sighting? {
  claim if succeeds and result is some(seen) { Finding.listed(seen).follows_on_from(file) }

  is_untouched = entry.name == file.seen.name
    and entry.rank == file.seen.rank
    and entry.status == file.seen.status_on_disk()
  if is_untouched and not file.is_in_doubt() { return file.seen }

  mark = file.seen.mark_on_disk()
  sighting_of(file, look_inside(entry, mark.excerpt_start(), mark.position), entry.name, entry.rank)
}

fn look_through_handle(file: LogFile) -> Sighting? {
  claim if succeeds and result is some(seen) { Finding.listed(seen).follows_on_from(file) }

  handle = try file.handle
  mark = file.seen.mark_on_disk()
  excerpt = try Folder.held_excerpt(handle, mark.excerpt_start(), mark.position)
  sighting_of(file, excerpt, file.seen.name, file.seen.rank)
}

fn sighting_of(file: LogFile, excerpt: Excerpt, name: Str, rank: Rank) -> Sighting? {
  claim if result is some(seen) { Finding.listed(seen).follows_on_from(file) }

  if not file.recognizes(excerpt, rank) { return none }
  if file.seen.packed is some(packed) {
    return packed_sighting(file.seen, packed.value, excerpt, name, rank)
  }

  var mark = file.seen.mark
  mark.refresh(excerpt)
  Sighting { name, rank, status: excerpt.status, mark }
}

// Each byte that has been added is taken for one unpacked byte, until the file is measured again.
fn packed_sighting(
  before: Sighting,
  take packed: Packed,
  excerpt: Excerpt,
  name: Str,
  rank: Rank,
) -> Sighting {
  growth = max(excerpt.status.size - packed.size, 0)
  if growth > 0 or excerpt.status.modified != before.status.modified {
    packed.note_change(excerpt, Clock.now())
  }

  size = before.status.size + if packed.stage is :spare(_) { 0 } else { growth }
  status = Status { ..excerpt.status, size }
  Sighting { name, rank, status, mark: before.mark, packed: Box.of(packed) }
}

// Its size on disk is the first estimate.
fn meet_packed(entry: Entry) -> Sighting {
  end = entry.status.size
  excerpt = look_inside(entry, Mark.start_of_excerpt_before(end), end)
  if excerpt.status.size < end { fail Disturbed {} }
  Sighting {
    name: entry.name,
    rank: entry.rank,
    status: excerpt.status,
    mark: Mark.new(Excerpt { ..excerpt, opening: [] }),
    packed: Box.of(Packed.new(excerpt, end, Clock.now())),
  }
}

fn meet(entry: Entry) -> Sighting {
  claim if succeeds { result.mark.position == 0 }

  if names.is_gzipped(entry.name) { return meet_packed(entry) }
  excerpt = look_inside(entry, 0, 0)
  Sighting { name: entry.name, rank: entry.rank, status: excerpt.status, mark: Mark.new(excerpt) }
}

fn look_inside(entry: Entry, start: Size, end: Size) -> Excerpt {
  excerpt = Folder.excerpt(entry.name, start, end) else fail Disturbed {}
  if excerpt.status.identity != entry.status.identity { fail Disturbed {} }
  excerpt
}

// Reads a known file up to `end`, even if it has been given another number since the last survey.
// Returns none if it can't be found.
pub fn read_on(label: Str, file: LogFile, end: Size) -> Excerpt? {
  require file.seen.packed is none
  claim if succeeds and result is some(excerpt) { file.seen.mark.recognizes(excerpt) }

  // It's what the folder gave for the range from the mark to `end`.
  claim before Folder.excerpt(_, from_byte, to_byte) {
    from_byte == file.seen.mark.excerpt_start() and to_byte == end
  }

  claim before Folder.held_excerpt(handle, from_byte, to_byte) {
    handle == file.handle and from_byte == file.seen.mark.excerpt_start() and to_byte == end
  }

  claim if succeeds and result is some(excerpt) {
    excerpt.status.size >= file.seen.status.size
      and excerpt.covers(file.seen.mark.excerpt_start(), end)
      and (last Folder.excerpt returned named and named == excerpt
        or last Folder.held_excerpt returned held and held == excerpt)
  }

  // A file that's held, or that's still where it was seen, is found.
  claim if succeeds and result is none and file.handle is not none {
    Folder.held_excerpt called
      and every Folder.held_excerpt returned look {
        not (look is some(excerpt) and file.recognizes(excerpt, file.seen.rank))
      }
  }

  claim if succeeds and result is none and file.handle is none {
    any Folder.excerpt(name, _, _) returned look {
      name == file.seen.name
        and not (look is some(excerpt) and file.recognizes(excerpt, file.seen.rank))
    }
  }

  if file.handle is some(handle) { return read_held(file, handle, end) }
  if read_as(file, file.seen.name, file.seen.rank, end) is some(excerpt) { return excerpt }
  entry = try find_again(label, file)
  read_as(file, entry.name, entry.rank, end)
}

fn find_again(label: Str, file: LogFile) -> Entry? {
  entries = look_up(label, [file.seen.name], [])
  copy try entries.first_where(entry => entry.status.identity == file.seen.mark.identity)
}

// Reads any range of a known file's bytes on disk. Returns none if it can't be found.
pub fn read_range(label: Str, file: LogFile, start: Size, end: Size) -> Excerpt? {
  if file.handle is some(handle) {
    return only_if_from(file, try Folder.held_excerpt(handle, start, end))
  }

  if Folder.excerpt(file.seen.name, start, end) is some(look)
      and only_if_from(file, look) is some(excerpt) {
    return excerpt
  }

  only_if_from(file, try Folder.excerpt((try find_again(label, file)).name, start, end))
}

fn only_if_from(file: LogFile, take excerpt: Excerpt) -> Excerpt? {
  mark = file.seen.mark_on_disk()
  is_same = excerpt.status.identity == mark.identity
    and excerpt.born == mark.born
    and mark.has_same_opening(excerpt)
    and excerpt.status.size >= file.seen.size_on_disk()
  if is_same { excerpt } else { none }
}

fn read_as(file: LogFile, name: Str, rank: Rank, end: Size) -> Excerpt? {
  excerpt = try Folder.excerpt(name, file.seen.mark.excerpt_start(), end)
  if file.recognizes(excerpt, rank) { excerpt } else { none }
}

fn read_held(file: LogFile, handle: Handle, end: Size) -> Excerpt? {
  excerpt = try Folder.held_excerpt(handle, file.seen.mark_on_disk().excerpt_start(), end)
  if file.recognizes(excerpt, file.seen.rank) { excerpt } else { none }
}

// Returns none if the file is no longer where the survey saw it.
pub fn hold(file: LogFile) -> Handle? {
  handle = try Folder.hold(file.seen.name)
  _ = try read_held(file, handle, file.seen.mark_on_disk().position)
  handle
}
