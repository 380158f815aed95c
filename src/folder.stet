// What the follower asks of the folder of logs. src/disk.stet answers for a real one.
import io
import system { FileTime }

// How many of a file's first bytes help to recognize it.
pub const opening_size = 1024

// The system reuses an identity once its file is deleted and closed.
pub data Identity { device: Int, inode: Int }

pub data Status {
  identity: Identity,
  size: Size,
  modified: Moment,
  changed: FileTime,  // when it was last written or renamed
}

// What one look inside a file showed.
pub data Excerpt {
  status: Status,
  born: Int?,         // when it was created, in nanoseconds, if the file system says
  opening: List<u8>,  // its first bytes, up to opening_size
  bytes: List<u8>,    // as much of the range that was asked for as it has
}

// Whether this is a true look, from `start`, at a file that holds `contents`.
pub spec fn Excerpt.shows(self, contents: [u8], start: Int) -> Bool {
  @status.size == contents.size
    and @opening == contents[..min(contents.size, opening_size)]
    and appears_at(contents, @bytes, start)
}

// Whether it has all of this range that the file had.
pub spec fn Excerpt.covers(self, start: Int, end: Int) -> Bool {
  @bytes.size == max(min(end, @status.size) - start, 0)
}

// A file that's kept open. It can still be read after it's deleted, and keeps its inode till then.
pub type Handle = distinct Int

// Only regular files count. For anything else, or for nothing, an answer is none.
pub port Folder {
  // A file that's renamed during a listing may be left out of it.
  names() within forever -> listed(List<Text>) | failed(io.Error)
  status(name: Str) -> Status? fails io.Error

  // The file is only open during the call. It's also none if the file shrinks meanwhile.
  excerpt(name: Str, start: Size, end: Size) -> Excerpt? fails io.Error
    claim if succeeds and result is some(excerpt) { excerpt.covers(start, end) }

  // It's also none if no handle is spare.
  hold(name: Str) -> Handle? fails io.Error

  held_excerpt(handle: Handle, start: Size, end: Size) -> Excerpt? fails io.Error
    claim if succeeds and result is some(excerpt) { excerpt.covers(start, end) }

  // Closes all the other handles, so that one that has been forgotten can't leak.
  keep_only(handles: Set<Handle>)
}
