// What's known of a gzipped file, apart from its unpacked size and the place that it's read to.
import system { FileTime }
import ./folder { Excerpt, Identity }
import ./mark { Mark }

// Tells a gzipped file from any other, even one that gets its inode. `met` is the time of its last
// change when it was first seen.
pub data Key { identity: Identity, met: FileTime }

pub type Stage =
  | unplaced  // What it's to its log isn't known until it has been measured.
  | placed

// `mark` and `size` are about the bytes on disk, so a survey never has to unpack anything.
pub data Packed {
  key: Key,
  mark: Mark,
  size: Size,
  stage: Stage = :unplaced,
  is_measured: Bool = false,  // whether it has been unpacked since it last changed
}

// The excerpt runs up to `end`. A mark at the file's end covers its checksum.
pub fn Packed.new(excerpt: Excerpt, end: Size) -> Packed {
  status = excerpt.status
  Packed {
    key: Key { identity: status.identity, met: status.changed },
    mark: Mark.after(excerpt, end),
    size: status.size,
  }
}

pub fn Packed.note_change(edit self, excerpt: Excerpt) {
  @mark.refresh(excerpt)
  @size = excerpt.status.size
  @is_measured = false
}
