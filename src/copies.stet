// Rotation by copying a live file and then truncating it, as logrotate's copytruncate does. The
// lines move to another inode, and for a while they're in both.
import ./finder { Disturbed, Findings }
import ./folder { Excerpt, Folder }
import ./mark { Mark }
import ./trail { LogFile, Sighting }

// Takes the copies out of the newcomers, so that their lines aren't printed again.
pub fn sort_out(known: [LogFile], edit findings: Findings) {
  if findings.newcomers.is_empty() { return }

  for index, file in known {
    if file.seen.rank is :live and findings.known[index] is :not_found {
      follow_into_copy(file, index, edit findings)
    }
  }

  set_aside_copy_of_live_file(edit findings)
}

// Returns the live file's sighting, whether it's known or new.
fn live_sighting(findings: Findings) -> Sighting? {
  for finding in findings.known {
    if finding is :listed(seen) and seen.rank is :live { return seen }
  }

  copy try findings.newcomers.first_where(seen => seen.rank is :live)
}

// Finds where the lines of a live file that has gone are now. Having the same bytes only counts if
// the file was truncated, since files that were never copied can begin alike.
fn follow_into_copy(file: LogFile, index: Size, edit findings: Findings) {
  mark = file.seen.mark
  was_truncated = live_sighting(findings) is some(live) and live.mark.has_same_inode(mark)

  for place, newcomer in copy findings.newcomers {
    if newcomer.rank is :live { continue }
    if finder.would_jump_ahead(newcomer.rank, findings.known[index + 1..]) { return }

    // The follower may have read lines that were written after the copy was made.
    position = min(mark.position, newcomer.status.size)
    excerpt = look_again(newcomer, Mark.start_of_excerpt_before(position), position)
    is_known_copy = file.seen.copy_mark is some(copy_mark) and copy_mark.recognizes(excerpt)
    if is_known_copy
        or (was_truncated and file.seen.status.size > 0 and mark.has_same_bytes(excerpt)) {
      findings.known[index] = :copied(Sighting { ..newcomer, mark: Mark.after(excerpt, position) })
      _ = findings.newcomers.remove(place)
      return
    }
  }
}

// Until the live file is truncated, its copy is only noted on it.
fn set_aside_copy_of_live_file(edit findings: Findings) {
  live = live_sighting(findings) else return
  place = findings.newcomers.find_last_where(seen => seen.rank is not :live) else return
  if not is_copy(findings.newcomers[place], live) { return }

  // An empty file may be a copy that has just been begun, or what's left of an earlier rotation.
  duplicate = findings.newcomers.remove(place)
  if duplicate.status.size == 0 { return }

  for edit finding in findings.known {
    if edit finding is :listed(seen) and seen.rank is :live { seen.copy_mark = duplicate.mark }
  }
}

// A copy is younger than the live file, and begins and ends with bytes that the live file has too.
fn is_copy(rotated: Sighting, live: Sighting) -> Bool {
  if rotated.mark.born is some(born) and live.mark.born is some(live_born) and born <= live_born {
    return false
  }

  end = rotated.status.size
  start = Mark.start_of_excerpt_before(end)
  Mark.after(look_again(rotated, start, end), end).has_same_bytes(look_again(live, start, end))
}

fn look_again(seen: Sighting, start: Size, end: Size) -> Excerpt {
  excerpt = Folder.excerpt(seen.name, start, end) else fail Disturbed {}
  is_intact = seen.mark.has_same_inode(Mark.new(excerpt)) and seen.mark.has_same_opening(excerpt)
  if not is_intact or excerpt.status.size < seen.status.size { fail Disturbed {} }
  excerpt
}
