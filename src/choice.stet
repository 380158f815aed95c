// Which files get the spare handles.
import ./risk { Risk }

// `log` and `file` are indexes.
pub data Candidate { log: Size, file: Size, risk: Risk }

spec fn count_for(chosen: [Candidate], log: Int) -> Int { chosen.count(each => each.log == log) }

// Returns the files at the highest risk: at most `room` in all, and for each log, its allowance.
pub fn choose(candidates: [Candidate], room: Size, allowances: [Size]) -> List<Candidate> {
  require every candidate in candidates { candidate.log < allowances.size }
  claim result.size <= room
  claim every log in 0..allowances.size { count_for(result, log) <= allowances[log] }

  // A file is only passed over if its log has had its allowance, or if all the room has gone to
  // files that are at least as much at risk.
  claim every candidate in candidates {
    result.has(candidate)
      or count_for(result, candidate.log) == allowances[candidate.log]
      or (result.size == room and every other in result { other.risk >= candidate.risk })
  }

  ranked = candidates.sorted_by(candidate => -candidate.risk)
  var chosen = List<Candidate>(), counts = List.filled(allowances.size, 0)
  for at, candidate in ranked {
    invariant chosen.size <= room and counts.size == allowances.size
    invariant every log in 0..allowances.size {
      counts[log] == count_for(chosen, log) and counts[log] <= allowances[log]
    }

    invariant every other in chosen {
      every later in ranked[at..] { other.risk >= later.risk }
    }

    invariant every earlier in ranked[..at] {
      chosen.has(earlier)
        or counts[earlier.log] == allowances[earlier.log]
        or (chosen.size == room and every other in chosen { other.risk >= earlier.risk })
    }

    if chosen.size < room and counts[candidate.log] < allowances[candidate.log] {
      chosen.push(candidate)
      counts[candidate.log] += 1
    }
  }

  chosen
}
