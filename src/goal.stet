// How far a log has to be read for `--once` to end.
import system { FileTime }
import ./followed { FollowedLog }

// `read_bytes` is only a guess while a gzipped file that was met by `met` is pending. Files that
// are met later don't put it off, or a busy log might never let the run end.
pub type Goal { read_bytes: Int, met: FileTime? }

// The goal is what has been found so far.
pub fn Goal.new(log: FollowedLog) -> Goal {
  Goal {
    read_bytes: log.tally.read_bytes + log.trail.unread(:generation),
    met: log.trail.pending_since().max(),
  }
}

pub fn Goal.is_reached(edit self, log: FollowedLog) -> Bool {
  if @met is some(met) {
    if log.trail.pending_since().any(other => other <= met) { return false }
    self = Goal { ..Goal.new(log), met: none }
  }

  log.tally.read_bytes >= @read_bytes
}
