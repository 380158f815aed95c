// The first pass through a gzipped file, which finds how much it holds, and notes the bytes that
// marks would check.
import ./folder { Excerpt, Status }
import ./mark { Mark }
import ./trail { Sighting }
import ./unpacker { Outcome, Unpacker }

// The pass didn't note the bytes before a position, so it has to be made again.
pub data Unnoted {}

// What a pass found. Of a damaged file, only the whole lines count.
pub type Contents {
  pub readonly is_damaged: Bool,
  first: Excerpt,
  noted: Map<Size, List<u8>>,  // the bytes just before each of some positions, and the end
}

pub fn Contents.size(self) -> Size { @first.status.size }

pub fn Contents.start(self) -> read Excerpt { @first }

// Returns a look at the bytes that a mark at this position would check.
pub fn Contents.before(self, position: Size) -> Excerpt? {
  if position == 0 { return @first }
  Excerpt { ..@first, bytes: try @noted.get(position) }
}

pub fn Contents.end_mark(self) -> Mark {
  Mark.after(@before(@size()) else panic("the end is always noted"), @size())
}

pub spec fn Contents.has_checked_bytes(self, mark: Mark) -> Bool {
  mark.position <= @first.status.size
    and @before(mark.position) is some(excerpt)
    and mark.has_same_bytes(excerpt)
}

// Returns whether it has all the bytes that this mark checks.
pub fn Contents.fits(self, mark: Mark) -> Bool {
  claim if succeeds { result == @has_checked_bytes(mark) }

  mark.position <= @size()
    and mark.has_same_opening(@first)
    and mark.has_same_bytes(@before(mark.position) else fail Unnoted {})
}

pub unique type Measuring {
  seen: Sighting,
  unpacker: Unpacker,
  noted: Map<Size, List<u8>> = Map(),
  whole_lines_size: Size = 0,
  before_last_newline: List<u8> = [],
}

pub fn Measuring.new(seen: Sighting) -> Measuring {
  Measuring { seen, unpacker: Unpacker.new(seen.packed?.key) }
}

// Returns whether what has been unpacked so far is how this file begins.
pub fn Measuring.can_go_on_with(self, seen: Sighting) -> Bool {
  seen.packed?.key == @seen.packed?.key
    and (seen.size_on_disk() > @seen.size_on_disk()
      or seen.status.modified == @seen.status.modified)
}

// Notes the bytes before any of the `positions` that it passes. Returns how the file ends, once it
// has got there.
pub fn Measuring.step<E>(
  edit self,
  seen: Sighting,
  positions: [Size],
  count: Size,
  read: fn(Size, Size) -> List<u8> fails E,
) -> Outcome? {
  @seen = seen
  start = @unpacker.window.end()
  outcome = @unpacker.step(count, seen.size_on_disk(), read)
  end = @unpacker.window.end()

  for position in positions {
    if start < position <= end { @noted[position] = @bytes_before(position) }
  }

  if @unpacker.window.range(start, end)?.find_last('\n') is some(at) {
    @whole_lines_size = start + at + 1
    @before_last_newline = @bytes_before(@whole_lines_size)
  }

  @unpacker.forget_before(Mark.start_of_excerpt_before(end))
  outcome
}

fn Measuring.bytes_before(self, position: Size) -> List<u8> {
  copy (@unpacker.window.range(Mark.start_of_excerpt_before(position), position)
    else panic("they're kept"))
}

pub fn Measuring.contents(self, is_damaged: Bool) -> Contents {
  size = if is_damaged { @whole_lines_size } else { @unpacker.window.end() }
  var noted = copy @noted
  noted[size] = if is_damaged { @before_last_newline } else { @bytes_before(size) }
  Contents { is_damaged, first: @look_at_first(size), noted }
}

// Returns a look at the start of what has been unpacked so far.
pub fn Measuring.start(self) -> Excerpt { @look_at_first(@unpacker.window.end()) }

fn Measuring.look_at_first(self, size: Size) -> Excerpt {
  Excerpt {
    status: Status { ..@seen.status, size },
    born: @seen.mark.born,
    opening: copy @unpacker.window.opening.first_items(size),
    bytes: [],
  }
}
