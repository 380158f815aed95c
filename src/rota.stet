// Whose turn it is. The logs sit in a ring, and the turn goes around it.

pub type Rota {
  pub readonly is_waiting: List<Bool> = [],
  pub readonly start: Size = 0,  // where the search for the next turn begins
}
  claim @start <= @is_waiting.size

pub fn Rota.new() -> Rota { Rota {} }

// Says which logs want a turn. There may be more logs than before, and the turn goes on from where
// it was, so that those at the end aren't passed over when surveys are frequent.
pub fn Rota.reset(edit self, take is_waiting: List<Bool>) {
  require is_waiting.size >= @is_waiting.size
  claim @start == old @start and @is_waiting == old is_waiting

  @is_waiting = is_waiting
}

pub fn Rota.ask_again(edit self, log: Size) {
  claim @start == old @start and @is_waiting == (old @is_waiting).with_item_at(log, true)

  @is_waiting[log] = true
}

// How many logs the turn has to pass before it reaches this one. It's less than the number of logs.
spec fn Rota.distance_to(self, log: Int) -> Int {
  if log >= @start { log - @start } else { log + @is_waiting.size - @start }
}

// Returns the log whose turn it is, which then stops waiting.
pub fn Rota.next(edit self) -> Size? {
  claim (result is none) == every is_waiting in old @is_waiting { not is_waiting }
  claim if result is some(chosen) { chosen < @is_waiting.size and (old @is_waiting)[chosen] }

  // Nobody starves: each turn brings every other waiting log nearer, and sends the log that had it
  // behind all of them, however soon it asks again.
  claim @is_waiting.size == old @is_waiting.size
  claim if result is some(chosen) {
    every log in 0..@is_waiting.size {
      if log != chosen and (old @is_waiting)[log] {
        @is_waiting[log]
          and @distance_to(log) < (old self).distance_to(log)
          and @distance_to(log) < @distance_to(chosen)
      }
    }
  }

  chosen = if @is_waiting[@start..].find(true) is some(offset) {
    @start + offset
  } else {
    try @is_waiting[..@start].find(true)
  }

  @is_waiting[chosen] = false
  @start = chosen + 1
  chosen
}
