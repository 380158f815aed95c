// The first pass through a gzipped file, which finds how much it holds.
import ./folder { Excerpt, Status }
import ./trail { Sighting }
import ./unpacker { Outcome, Unpacker }

pub unique type Measuring { seen: Sighting, unpacker: Unpacker, whole_lines_size: Size = 0 }

pub fn Measuring.new(seen: Sighting) -> Measuring {
  Measuring { seen, unpacker: Unpacker.new(seen.packed?.key) }
}

// Returns whether what has been unpacked so far is how this file begins.
pub fn Measuring.can_go_on_with(self, seen: Sighting) -> Bool {
  seen.packed?.key == @seen.packed?.key
    and (seen.size_on_disk() > @seen.size_on_disk()
      or seen.status.modified == @seen.status.modified)
}

// Returns how the file ends, once it has got there.
pub fn Measuring.step<E>(
  edit self,
  seen: Sighting,
  count: Size,
  read: fn(Size, Size) -> List<u8> fails E,
) -> Outcome? {
  @seen = seen
  start = @unpacker.window.end()
  outcome = @unpacker.step(count, seen.size_on_disk(), read)
  window = @unpacker.window
  if window.bytes[start - window.start..].find_last('\n') is some(at) {
    @whole_lines_size = start + at + 1
  }

  @unpacker.forget_before(@unpacker.window.end())
  outcome
}

// Returns a look at the start of the unpacked bytes. Of a damaged file, only whole lines count.
pub fn Measuring.contents(self, is_damaged: Bool) -> Excerpt {
  size = if is_damaged { @whole_lines_size } else { @unpacker.window.end() }
  Excerpt {
    status: Status { ..@seen.status, size },
    born: @seen.mark.born,
    opening: copy @unpacker.window.opening.first_items(size),
    bytes: [],
  }
}
