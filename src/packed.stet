// What's known of a gzipped file, apart from its unpacked size and the place that it's read to.
import system { FileTime }
import ./folder { Excerpt, Identity }
import ./mark { Mark }

// How long a file that ends early has to stay as it is, to be taken for damaged.
const patience = 5s

// Tells a gzipped file from any other, even one that gets its inode. `met` is the time of its last
// change when it was first seen.
pub data Key { identity: Identity, met: FileTime }

pub type Stage =
  | unplaced  // What it's to its log isn't known until it has been measured.
  | placed
  // It's a copy of a known file, and counts as empty until that has gone. The mark is at its end.
  | spare(Mark)

// `mark` and `size` are about the bytes on disk, so a survey never has to unpack anything.
pub data Packed {
  key: Key,
  mark: Mark,
  size: Size,
  unchanged_since: Moment = Moment.epoch(),
  stage: Stage = :unplaced,
  is_measured: Bool = false,  // whether it has been unpacked since it last changed
  is_damaged: Bool = false,
  read_to: Mark? = none,  // where its original had been read to, if that's past its end
}

// The excerpt runs up to `end`. A mark at the file's end covers its checksum.
pub fn Packed.new(excerpt: Excerpt, end: Size, now: Moment) -> Packed {
  status = excerpt.status
  Packed {
    key: Key { identity: status.identity, met: status.changed },
    mark: Mark.after(excerpt, end),
    size: status.size,
    unchanged_since: now,
  }
}

pub fn Packed.note_change(edit self, excerpt: Excerpt, now: Moment) {
  @mark.refresh(excerpt)
  @size = excerpt.status.size
  @unchanged_since = now
  @is_measured = false
}

// A clock that has been set back mustn't make its log wait for longer.
pub fn Packed.may_be_being_written(self, now: Moment) -> Bool {
  @unchanged_since - patience < now < @unchanged_since + patience
}
