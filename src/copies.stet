// Rotation by copying a live file and then truncating it, as logrotate's copytruncate does. The
// lines move to another inode, and for a while they're in both. Only plain copies are found here.
import system { FileTime }
import ./finder { Disturbed, Findings }
import ./folder { Excerpt, Folder, Handle, opening_size }
import ./mark { Mark }
import ./trail { Finding, LogFile, Sighting }

// Whether a live file with this handle was found to have been truncated and written to again.
pub spec fn was_seen_refilled(handle: Handle?) -> Bool {
  any was_refilled(live_file, _, _) returned is_refilled {
    live_file.handle == handle and is_refilled
  }
}

// Takes the copies out of the newcomers, so that their lines aren't printed again.
pub fn sort_out(known: [LogFile], edit findings: Findings) {
  proved require findings.follow_on_from(known)
  claim if succeeds { findings.follow_on_from(known) }

  // A file that has been found stays found, unless it's a live one that was truncated.
  claim if succeeds {
    every index, finding in old findings.known {
      if finding is :listed(_) | :only_held(_) {
        findings.known[index] is :listed(_) | :only_held(_)
          or was_seen_refilled(known[index].handle)
      }
    }
  }

  if findings.newcomers.is_empty() { return }

  for index, file in known {
    if file.seen.rank is not :live or (file.is_missing() and file.misses > 1) { continue }
    if findings.known[index] is :listed(live) and was_refilled(file, index, findings) {
      findings.newcomers.push(Sighting { ..live, mark: Mark.new(look_before(live, 0)) })
      findings.known[index] = :not_found
    }

    if findings.known[index] is :not_found { follow_into_copy(file, index, edit findings) }
  }

  set_aside_copy_of_live_file(edit findings)
}

// Returns the live file's sighting, whether it's known or new.
fn live_sighting(findings: Findings) -> Sighting? {
  for finding in findings.known {
    if finding is :listed(seen) and seen.rank is :live { return seen }
  }

  copy try findings.newcomers.first_where(seen => seen.rank is :live)
}

// A live file that was last seen empty, or with only a banner, still looks the same after it has
// been truncated and written to. But then there's a copy of what was seen, which goes on
// differently.
fn was_refilled(file: LogFile, index: Size, findings: Findings) -> Bool {
  :listed(live) = findings.known[index] else return false

  // Without birth times, an older file that a listing missed looks like such a copy too.
  if live.rank is not :live or (live.mark.born is none and live.mark.position == 0) { return false }
  findings.newcomers.any(newcomer => {
    newcomer.packed is none
      and may_be_younger(newcomer, live)
      and not is_restored(newcomer, findings.known[..index])
      and file.seen.mark.has_same_bytes(look_before(newcomer, live.mark.position))
      and not is_copy(newcomer, live)
  })
}

// A new file that belongs before known ones is an old one that has been put back, and not a copy.
fn is_restored(newcomer: Sighting, earlier: [Finding]) -> Bool {
  earlier.any(finding => finding is :listed(seen) and newcomer.rank.is_older_than(seen.rank))
}

// Finds where the lines of a live file that has gone are now. Having the same bytes only counts if
// the file was truncated, since files that were never copied can begin alike.
fn follow_into_copy(file: LogFile, index: Size, edit findings: Findings) {
  claim if succeeds {
    findings.known == old findings.known
      or (findings.known == (old findings.known).with_item_at(index, findings.known[index])
        and findings.known[index].follows_on_from(file))
  }

  claim every newcomer in findings.newcomers { (old findings.newcomers).has(newcomer) }

  mark = file.seen.mark
  was_truncated = live_sighting(findings) is some(live) and live.mark.has_same_inode(mark)

  var best: (Size, Sighting)? = none
  for place, newcomer in findings.newcomers {
    if newcomer.rank is :live or newcomer.packed is not none { continue }
    if finder.would_jump_ahead(newcomer.rank, findings.known[index + 1..]) { break }

    // The follower may have read lines that were written after the copy was made.
    position = min(mark.position, newcomer.status.size)
    excerpt = look_before(newcomer, position)
    seen = Sighting { ..newcomer, mark: Mark.after(excerpt, position) }
    if was_truncated and mark.has_same_bytes(excerpt) {
      best = (place, seen)
      break
    }

    // An earlier copy with only a banner may pass for it by these, so they're second best.
    is_noted = file.seen.copy_mark is some(noted) and noted.recognizes(excerpt)
    if is_noted or (was_truncated and was_outgrown(newcomer, file.seen, excerpt)) {
      best = (place, seen)
    }
  }

  (place, seen) = best else return

  // This listing may have missed a fuller copy, so the newcomers wait for the next. The trail sees
  // to that for the gzipped ones, which it has to know of.
  if seen.status.size < file.seen.status.size and file.misses == 0 {
    return findings.newcomers.retain(other => other.packed is not none)
  }

  findings.known[index] = :copied(seen)
  _ = findings.newcomers.remove(place)
}

// A copy may lack bytes that the live file's mark checks, if they were written after it. Then its
// time tells it from a later file's copy, since it was made before the last write that was seen.
fn was_outgrown(rotated: Sighting, live: Sighting, excerpt: Excerpt) -> Bool {
  made = rotated.mark.born.map(born => FileTime.from_nanos(born)) else rotated.status.changed
  0 < rotated.status.size < live.status.size
    and may_be_younger(rotated, live)
    and made <= live.status.changed
    and (rotated.status.size < opening_size or live.mark.has_same_opening(excerpt))
}

// Until the live file is truncated, its copy is only noted on it.
fn set_aside_copy_of_live_file(edit findings: Findings) {
  claim findings.known.size == old findings.known.size
    and every index, before in old findings.known {
      if before is :listed(seen) {
        findings.known[index] is :listed(after)
          and after.mark == seen.mark
          and after.status == seen.status
      } else {
        findings.known[index] == before
      }
    }

  claim every newcomer in findings.newcomers { (old findings.newcomers).has(newcomer) }

  live = live_sighting(findings) else return
  place = findings.newcomers.find_last_where(seen => seen.rank is not :live) else return
  if findings.newcomers[place].packed is not none or not is_copy(findings.newcomers[place], live) {
    return
  }

  // An empty file may be a copy that has just been begun, or what's left of an earlier rotation.
  duplicate = findings.newcomers.remove(place)
  if duplicate.status.size == 0 { return }

  for edit finding in findings.known {
    if edit finding is :listed(seen) and seen.rank is :live { seen.copy_mark = duplicate.mark }
  }
}

// A copy is younger than the live file, and begins and ends with bytes that the live file has too.
fn is_copy(rotated: Sighting, live: Sighting) -> Bool {
  if not may_be_younger(rotated, live) { return false }
  end = rotated.status.size
  Mark.after(look_before(rotated, end), end).has_same_bytes(look_before(live, end))
}

fn may_be_younger(rotated: Sighting, live: Sighting) -> Bool {
  not (rotated.mark.born is some(born) and live.mark.born is some(live_born) and born <= live_born)
}

// Looks again at the bytes that a mark at this position would check.
fn look_before(seen: Sighting, position: Size) -> Excerpt {
  start = Mark.start_of_excerpt_before(position)
  excerpt = Folder.excerpt(seen.name, start, position) else fail Disturbed {}
  is_intact = seen.mark.has_same_inode(Mark.new(excerpt)) and seen.mark.has_same_opening(excerpt)
  if not is_intact or excerpt.status.size < seen.status.size { fail Disturbed {} }
  excerpt
}
