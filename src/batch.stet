// A run that prints at most so many lines.
import ./followed { RowLimit }
import ./follower { Follower }
import ./lines

pub type Batch {
  room: Int,  // how many more lines it may print
}

pub fn Batch.new(size: RowLimit) -> Batch { Batch { room: size } }

pub fn Batch.is_full(self) -> Bool { @room == 0 }

// Returns the follower's next lines, as far as there's room for them.
pub fn Batch.next_lines(edit self, edit follower: Follower) -> List<u8> {
  stream = follower.next_lines(max_rows: @room)
  @room -= lines.count_rows(stream)
  stream
}
