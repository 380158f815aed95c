// The first pass through a gzipped file, which finds how much it holds.
import ./folder { Excerpt, Status }
import ./trail { Sighting }
import ./unpacker { Outcome, Unpacker }

pub unique type Measuring { seen: Sighting, unpacker: Unpacker }

pub fn Measuring.new(seen: Sighting) -> Measuring {
  Measuring { seen, unpacker: Unpacker.new(seen.packed?.key) }
}

// Returns whether what has been unpacked so far is how this file begins.
pub fn Measuring.can_go_on_with(self, seen: Sighting) -> Bool {
  seen.packed?.key == @seen.packed?.key
    and (seen.size_on_disk() > @seen.size_on_disk()
      or seen.status.modified == @seen.status.modified)
}

pub fn Measuring.step<E>(
  edit self,
  seen: Sighting,
  count: Size,
  read: fn(Size, Size) -> List<u8> fails E,
) -> Outcome? {
  @seen = seen
  outcome = @unpacker.step(count, seen.size_on_disk(), read)
  @unpacker.forget_before(@unpacker.window.end())
  outcome
}

// Returns a look at the start of the unpacked bytes.
pub fn Measuring.contents(self) -> Excerpt {
  Excerpt {
    status: Status { ..@seen.status, size: @unpacker.window.end() },
    born: @seen.mark.born,
    opening: @unpacker.window.opening,
    bytes: [],
  }
}
