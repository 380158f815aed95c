// A reading position, together with what tells its file from any other.
import bytes { Bytes }
import xxh
import ./folder { Excerpt, Identity, opening_size }

// How many of the bytes just before the position help to recognize the file. They tell apart files
// that begin with the same banner.
const recent_size = 256

type Digest { size: Size, hash: u64 }

fn Digest.of(bytes: [u8]) -> Digest { Digest { size: bytes.size, hash: xxh.xxh64(bytes) } }

fn Digest.begins(self, bytes: [u8]) -> Bool {
  bytes.size >= @size and xxh.xxh64(bytes[..@size]) == @hash
}

// How many of the opening's lines have a hash of their own. These can check a copy that's too short
// for the opening's hash.
const checked_lines = 16

// It's 0 where there's no such line.
type LineHashes = [u16; checked_lines]

fn hash_lines(opening: [u8]) -> LineHashes {
  var hashes = [u16(0); checked_lines], rest = opening
  for edit hash in hashes {
    (line, some(after)) = rest.cut('\n') else break
    hash = max(u16.wrap(xxh.xxh64(line)), 1)
    rest = after
  }

  hashes
}

pub type Mark {
  pub readonly identity: Identity,
  pub readonly born: Int?,
  pub readonly position: Size,
  opening: Digest,
  recent: Digest,
  lines: LineHashes? = none,  // Older states don't have these.
}
  claim @recent.size == min(@position, recent_size)

pub Mark is Bytes
pub Digest is Bytes

// Whether the bytes that this mark checks are in their places in `contents`.
pub spec fn Mark.fits(self, contents: List<u8>) -> Bool {
  @opening.size <= contents.size
    and @opening.size <= opening_size
    and @position <= contents.size
    and xxh.xxh64(contents[..@opening.size]) == @opening.hash
    and xxh.xxh64(contents[@position - @recent.size..@position]) == @recent.hash
}

// Together with the claims below, this says that a file that's only added to is never lost track
// of.
pub proof fn still_fits_after_appending(mark: Mark, contents: List<u8>, longer: List<u8>) {
  require mark.fits(contents), contents.is_prefix_of(longer)
  claim mark.fits(longer)
}

// Returns a mark at the start of the file.
pub fn Mark.new(excerpt: Excerpt) -> Mark {
  claim result.position == 0
  claim result.identity == excerpt.status.identity and result.born == excerpt.born
  claim result.opening.size == excerpt.opening.size
  claim every contents: List<u8> {
    if excerpt.shows(contents, 0) { result.fits(contents) }
  }

  Mark {
    identity: excerpt.status.identity,
    born: excerpt.born,
    position: 0,
    opening: Digest.of(excerpt.opening),
    recent: Digest.of([]),
    lines: hash_lines(excerpt.opening),
  }
}

// Returns a mark at `position`. The excerpt runs from `start_of_excerpt_before(position)` to it.
pub fn Mark.after(excerpt: Excerpt, position: Size) -> Mark {
  require excerpt.bytes.size == min(position, recent_size)
  claim result.position == position and result.opening.size == excerpt.opening.size
  claim result.identity == excerpt.status.identity and result.born == excerpt.born
  claim every contents: List<u8> {
    if excerpt.shows(contents, result.excerpt_start()) { result.fits(contents) }
  }

  Mark { ..Mark.new(excerpt), position, recent: Digest.of(excerpt.bytes) }
}

pub fn Mark.start_of_excerpt_before(position: Size) -> Size { max(position - recent_size, 0) }

// Where an excerpt has to start for the methods below.
pub fn Mark.excerpt_start(self) -> Size { @position - @recent.size }

// Returns whether the excerpt is from this mark's file, so that the position holds there.
pub fn Mark.recognizes(self, excerpt: Excerpt) -> Bool {
  // The inode number alone is never enough.
  claim if result {
    excerpt.status.identity == @identity and excerpt.born == @born
  }

  claim if result {
    excerpt.opening.size >= @opening.size
      and xxh.xxh64(excerpt.opening[..@opening.size]) == @opening.hash
  }

  claim if result {
    excerpt.bytes.size >= @recent.size and xxh.xxh64(excerpt.bytes[..@recent.size]) == @recent.hash
  }

  // The mark's own file is always recognized.
  claim every contents: List<u8> {
    if excerpt.status.identity == @identity
        and excerpt.born == @born
        and @fits(contents)
        and excerpt.shows(contents, @excerpt_start())
        and excerpt.bytes.size >= @recent.size {
      result
    }
  }

  excerpt.status.identity == @identity and excerpt.born == @born and @has_same_bytes(excerpt)
}

pub fn Mark.has_same_inode(self, other: Mark) -> Bool {
  other.identity == @identity and other.born == @born
}

// With its birth time, an identity is never reused.
pub data Birth { identity: Identity, born: Int }

pub fn Mark.birth(self) -> Birth? { Birth { identity: @identity, born: try @born } }

pub fn Mark.has_same_opening(self, excerpt: Excerpt) -> Bool { @opening.begins(excerpt.opening) }

pub fn Mark.has_same_bytes(self, excerpt: Excerpt) -> Bool {
  @has_same_opening(excerpt) and @recent.begins(excerpt.bytes)
}

// Returns whether two excerpts, up to this position, agree on the bytes that come before it.
pub fn Mark.is_reached_alike(self, ours: Excerpt, theirs: Excerpt) -> Bool {
  @recent.begins(theirs.bytes)
    and ours.opening.first_items(@position) == theirs.opening.first_items(@position)
}

// Returns whether another file, which may be shorter, begins as this one does. It's none if that
// can't be told.
pub fn Mark.begins_like(self, excerpt: Excerpt) -> Bool? {
  if excerpt.opening.size >= @opening.size { return @has_same_opening(excerpt) }
  ours = try @lines
  theirs = hash_lines(excerpt.opening)
  if theirs[0] == 0 { return none }
  every line in 0..checked_lines { theirs[line] == 0 or theirs[line] == ours[line] }
}

// How long a file has to be, to have all the bytes that this mark checks.
pub fn Mark.checked_size(self) -> Size { max(@position, @opening.size) }

// Returns this mark's file with the position of another, whose bytes it has up to there.
pub fn Mark.at_position_of(self, other: Mark) -> Mark {
  claim result.position == other.position and result.has_same_inode(self)

  Mark { ..self, position: other.position, recent: other.recent }
}

// Learns more of the opening of a file that has grown.
pub fn Mark.refresh(edit self, excerpt: Excerpt) {
  claim self == Mark { ..old self, opening: @opening, lines: @lines }
    and @opening.size == excerpt.opening.size
  claim every contents: List<u8> {
    if (old self).fits(contents) and excerpt.shows(contents, @excerpt_start()) { @fits(contents) }
  }

  if @lines is none or @opening.size != excerpt.opening.size {
    @lines = hash_lines(excerpt.opening)
  }

  @opening = Digest.of(excerpt.opening)
}

// Returns the part of a recognized excerpt that comes after the position.
pub fn Mark.unread_in(self, excerpt: Excerpt) -> [u8] {
  from excerpt
  claim every contents: List<u8> {
    if excerpt.shows(contents, @excerpt_start()) { appears_at(contents, result, @position) }
  }

  excerpt.bytes[@recent.size..]
}

// Moves past the first `count` of those bytes.
pub fn Mark.advance(edit self, excerpt: Excerpt, count: Size) {
  claim @position == old @position + count
  claim @has_same_inode(old self) and @opening == old @opening
  claim every contents: List<u8> {
    if (old self).fits(contents) and excerpt.shows(contents, (old self).excerpt_start()) {
      @fits(contents)
    }
  }

  passed = excerpt.bytes[..@recent.size + count]
  @position += count
  @recent = Digest.of(passed.last_items(recent_size))
}
