// Values for tests that need no folder.
import system { FileTime }
import ./folder { Excerpt, Identity, Status }
import ./mark { Mark }
import ./names { Rank }
import ./trail { Sighting }

// The file is named after its contents, and has been read up to `read`.
pub fn sighting(rank: Rank, contents: Str, read: Size = 0) -> Sighting {
  status = Status {
    identity: Identity { device: 0, inode: 1 },
    size: contents.size,
    modified: Moment.epoch(),
    changed: FileTime.from_seconds(0),
  }

  excerpt = Excerpt { status, born: none, opening: contents.bytes, bytes: contents.bytes }
  var mark = Mark.new(excerpt)
  mark.advance(excerpt, read)
  Sighting { name: contents, rank, status, mark }
}
