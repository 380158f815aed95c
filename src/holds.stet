// Moves the spare handles to the files that need them most.
import ./choice { Candidate }
import ./folder { Folder, Handle }
import ./followed { FollowedLog }
import ./risk
import ./trail { LogFile }

// A deleted file keeps its handle until it has been read, and a log that writes faster than it's
// read would collect them all. So no log gets more than half.
fn share_of(max_held: Size) -> Size { max_held.ceil_div(2) }

// Whether the survey listed the file with this handle, and its name has led to it since.
pub spec fn was_seen_in_place(handle: Handle?) -> Bool {
  any must_keep(file) returned is_stuck { file.handle == handle and not is_stuck }
}

pub spec fn is_rearranged(before: FollowedLog, after: FollowedLog) -> Bool {
  after.tally == before.tally
    and after.news == before.news
    and after.trail.files.size == before.trail.files.size
    and every index, file in before.trail.files {
      handle = after.trail.files[index].handle
      after.trail.files[index] == LogFile { ..file, handle }
        and (file.handle is none or handle == file.handle or was_seen_in_place(file.handle))
    }
}

pub fn rearrange(edit logs: [FollowedLog], max_held: Size, interval: Duration, now: Moment) {
  // Only handles change, and a file only loses its handle if it has just been seen under its name.
  claim logs.size == old logs.size
    and every index, log in logs { is_rearranged(old logs[index], log) }

  // Nor is a deleted file's handle closed.
  claim before Folder.keep_only(handles) {
    every log in old logs {
      every file in log.trail.files {
        if file.handle is some(handle) { handles.has(handle) or was_seen_in_place(file.handle) }
      }
    }
  }

  stuck = files_to_keep(logs)
  var kept = List.filled(logs.size, 0)
  for (log_index, _) in stuck { kept[log_index] += 1 }
  chosen = choice.choose(
    candidates(logs, interval, now).filter(each => not stuck.has((each.log, each.file))),
    room: max_held - stuck.size,
    allowances: kept.map(count => share_of(max_held) - count),
  )

  // The handles that are given up are closed before any is opened.
  wanted = Set.of(chosen.map(candidate => (candidate.log, candidate.file))).union(stuck)
  release_all_but(edit logs, wanted)

  prove every log_index, log in old logs {
    every file_index, file in log.trail.files {
      file.handle is none
        or logs[log_index].trail.files[file_index] == file
        or was_seen_in_place(file.handle)
    }
  }

  close_unused(logs)
  for candidate in chosen { logs[candidate.log].hold(candidate.file) }
}

fn release_all_but(edit logs: [FollowedLog], wanted: Set<(Size, Size)>) {
  claim every log_index, log in old logs {
    logs[log_index].tally == log.tally
      and logs[log_index].news == log.news
      and logs[log_index].trail.files.size == log.trail.files.size
      and every file_index, file in log.trail.files {
        after = logs[log_index].trail.files[file_index]
        after == file
          or (after == LogFile { ..file, handle: none } and not wanted.has((log_index, file_index)))
      }
  }

  for log_index, edit log in logs {
    for file_index, edit file in log.trail.files {
      if not wanted.has((log_index, file_index)) { file.release() }
    }
  }
}

// Returns the indexes of each log and file whose handle can't be moved.
fn files_to_keep(logs: [FollowedLog]) -> Set<(Size, Size)> {
  claim every log_index, log in logs {
    every file_index, file in log.trail.files {
      file.handle is none or result.has((log_index, file_index)) or was_seen_in_place(file.handle)
    }
  }

  var found = Set<(Size, Size)>()
  for log_index, log in logs {
    for file_index, file in log.trail.files {
      if must_keep(file) { found.add((log_index, file_index)) }
    }
  }

  found
}

// A survey that was disturbed, or that couldn't read one of a log's files, hasn't noticed what was
// deleted. So a held file's name is looked up again before it may be let go.
fn must_keep(file: LogFile) -> Bool {
  claim result
    or file.handle is none
    or (file.misses == 0
      and any Folder.status(name) returned found {
        name == file.seen.name
          and found is some(status)
          and status.identity == file.seen.mark.identity
      })

  if file.handle is none { return false }
  if file.is_pinned() { return true }
  status = Folder.status(file.seen.name) catch _ { return true }
  status?.identity != file.seen.mark.identity
}

fn candidates(logs: [FollowedLog], interval: Duration, now: Moment) -> List<Candidate> {
  var found = List<Candidate>()
  for log_index, log in logs {
    for file_index, file_risk in risk.of_files(log.trail.files, log.habits, interval, now) {
      if file_risk > 0 and log.trail.is_worth_holding(log.trail.files[file_index]) {
        found.push(Candidate { log: log_index, file: file_index, risk: file_risk })
      }
    }
  }

  found
}

fn close_unused(logs: [FollowedLog]) {
  claim before Folder.keep_only(handles) {
    every log in logs {
      every file in log.trail.files {
        if file.handle is some(handle) { handles.has(handle) }
      }
    }
  }

  Folder.keep_only(Set.of(logs.flat_map(log => log.trail.files.filter_map(file => file.handle))))
}
