// Moves the spare handles to the files that need them most.
import ./choice { Candidate }
import ./folder { Folder }
import ./followed { FollowedLog }
import ./risk
import ./trail { LogFile }

// A deleted file keeps its handle until it has been read, and a log that writes faster than it's
// read would collect them all. So no log gets more than half.
fn share_of(max_held: Size) -> Size { max_held.ceil_div(2) }

pub fn rearrange(edit logs: [FollowedLog], max_held: Size, interval: Duration, now: Moment) {
  var wanted = Set<(Size, Size)>(), kept = List.filled(logs.size, 0)
  for log_index, log in logs {
    for file_index, file in log.trail.files {
      if must_keep(file) {
        wanted.add((log_index, file_index))
        kept[log_index] += 1
      }
    }
  }

  chosen = choice.choose(
    candidates(logs, interval, now).filter(each => not wanted.has((each.log, each.file))),
    room: max_held - kept.sum(),
    allowances: kept.map(count => share_of(max_held) - count),
  )

  // The handles that are given up are closed before any is opened.
  for candidate in chosen { wanted.add((candidate.log, candidate.file)) }
  for log_index, edit log in logs {
    for file_index, edit file in log.trail.files {
      if not wanted.has((log_index, file_index)) { file.release() }
    }
  }

  close_unused(logs)
  for candidate in chosen { logs[candidate.log].hold(candidate.file) }
}

// A survey that was disturbed, or that couldn't read one of a log's files, hasn't noticed what was
// deleted. So a held file's name is looked up again before it may be let go.
fn must_keep(file: LogFile) -> Bool {
  if file.handle is none { return false }
  if file.is_pinned() { return true }
  status = Folder.status(file.seen.name) catch _ { return true }
  status?.identity != file.seen.mark.identity
}

fn candidates(logs: [FollowedLog], interval: Duration, now: Moment) -> List<Candidate> {
  var found = List<Candidate>()
  for log_index, log in logs {
    for file_index, file_risk in risk.of_files(log.trail.files, log.habits, interval, now) {
      if file_risk > 0 and log.trail.is_worth_holding(log.trail.files[file_index]) {
        found.push(Candidate { log: log_index, file: file_index, risk: file_risk })
      }
    }
  }

  found
}

fn close_unused(logs: [FollowedLog]) {
  Folder.keep_only(Set.of(logs.flat_map(log => log.trail.files.filter_map(file => file.handle))))
}
