// Works out which of a log's files a .gz was made from, by its unpacked bytes.
import ./measuring { Contents }
import ./trail { LogFile }

// The numbers are indexes in the trail.
pub type Origin =
  | new
  | vanished(Size)  // It has that file's checked bytes, and takes its place.

// Returns the positions at which the pass through a .gz has to note its bytes.
pub fn positions_to_check(files: [LogFile]) -> List<Size> {
  files.filter_map(file => if file.is_missing() { file.seen.mark.position } else { none })
}

pub fn find(files: [LogFile], index: Size, contents: Contents) -> Origin {
  // A .gz only gets the position of a file that has gone, and only if it has its checked bytes.
  claim if succeeds and result is :vanished(original) {
    original < files.size
      and files[original].is_missing()
      and contents.fits(files[original].seen.mark)
  }

  if not files[index].is_unplaced() { return :new }

  // Of those that fit, it's the one with the most checked bytes, and then the oldest. A .gz is
  // seldom made from another, so plain files come first.
  best = neighbors(files, index)
    .filter(
      at => files[at].is_missing()
        and files[at].seen.mark.checked_size() > 0
        and contents.fits(files[at].seen.mark)
    )
    .max_by(at => (files[at].seen.packed is none, files[at].seen.mark.checked_size(), -at))
  if best is some(original) { :vanished(original) } else { :new }
}

// Returns the files without a name whose place this one could take, from the oldest. It can't pass
// one that's still listed. The one after it counts if it was live, as that may be packed directly.
fn neighbors(files: [LogFile], index: Size) -> List<Size> {
  start = files[..index].find_last_where(file => is_in_the_way(file)).map(at => at + 1) else 0
  end = if files.get(index + 1)?.seen.rank is some(:live) { index + 2 } else { index }
  List
    .filled_by(end - start, n => Size(start + n))
    .filter(at => files[at].misses > 0 and not files[at].is_unplaced())
}

fn is_in_the_way(file: LogFile) -> Bool {
  file.misses == 0
    and not file.is_unplaced()
    and file.seen.status.size > 0
    and file.seen.rank is not :stray
}
