// A run that prints at most so many lines.
//
// If each run began its turns at the first log, a chatty one could fill every batch. So a batch
// that follows a full one begins with a round of the logs, from where that one left off.
import ./followed { RowLimit }
import ./follower { Follower }
import ./lines { Room }

pub type Batch {
  pub readonly room: Room,  // how many more lines it may print
  half: RowLimit,           // of its size, rounded up
  lead: Size?,              // whose turn it is in the round, if there is one
  passed: Size = 0,         // how many logs the round has got past
}

// `lead` is what the last run's `next_lead` returned.
pub fn Batch.new(size: RowLimit, lead: Size?) -> Batch {
  claim result.room == size

  Batch { room: size, half: size - size / 2, lead }
}

pub fn Batch.is_full(self) -> Bool { @room == 0 }

// Returns the log that the next batch has to begin with. One that isn't full has left nobody out.
pub fn Batch.next_lead(self, follower: Follower) -> Size? {
  if @is_full() { @lead else follower.next_in_turn() } else { none }
}

// Returns the follower's next lines, as far as there's room for them.
pub fn Batch.next_lines(edit self, edit follower: Follower) -> List<u8> {
  // Each line uses up room, and nothing else does.
  claim lines.newlines_in(result) <= old @room
  claim @room == old @room - lines.newlines_in(result)

  stream = @lines_that_fit(edit follower)
  @room -= lines.count_rows(stream)
  stream
}

fn Batch.lines_that_fit(edit self, edit follower: Follower) -> List<u8> {
  while not @is_full() and @lead is some(lead) and @passed < follower.logs.size {
    index = if lead < follower.logs.size { lead } else { 0 }
    steps_before = follower.unpacking_steps
    stream = follower.next_lines_of(index, max_rows: @room)

    // Unpacking starts over in each run, so this one has to last until the log has printed. The
    // others go on meanwhile, but leave it half of the batch.
    if stream.is_empty() and follower.unpacking_steps > steps_before {
      return follower.next_lines(max_rows: max(@room - @half, 0))
    }

    // A log that only got the end of the batch begins the next, or it might never get more.
    if @room < @half and lines.count_rows(stream) == @room { return stream }
    @lead = index + 1
    @passed += 1
    if not stream.is_empty() { return stream }
  }

  follower.next_lines(max_rows: @room)
}
