import system { FileTime }
import ./folder { Status, opening_size }

fn excerpt(contents: Str, start: Size = 0, inode: Int = 7, born: Int? = none) -> Excerpt {
  Excerpt {
    status: Status {
      identity: Identity { device: 0, inode },
      size: contents.size,
      modified: Moment.epoch(),
      changed: FileTime.from_seconds(0),
    },
    born,
    opening: copy contents.bytes.first_items(opening_size),
    bytes: copy contents.bytes[min(start, contents.size)..],
  }
}

fn mark_at_end(contents: Str, born: Int? = none) -> Mark {
  whole = excerpt(contents, born: born)
  var mark = Mark.new(whole)
  mark.advance(whole, contents.size)
  mark
}

fn Mark.is_in(self, contents: Str, inode: Int = 7, born: Int? = none) -> Bool {
  @recognizes(excerpt(contents, @excerpt_start(), inode, born))
}

test "a file is recognized as it grows, and only the rest is unread" (size: u16) {
  read = "x".repeat(size % 2000)
  mark = mark_at_end(read)
  expect mark.is_in(read) and mark.is_in("{read}more")
  expect mark.unread_in(excerpt("{read}more", mark.excerpt_start())) == "more"
}

expect not mark_at_end("one\n").is_in("one\n", inode: 8)
expect not mark_at_end("one\n").is_in("two\nthree\n")
expect not mark_at_end("one\ntwo\n").is_in("one\n")

test "the birth time tells apart files with the same inode and the same bytes" {
  mark = mark_at_end("one\n", born: 100)
  expect mark.is_in("one\n", born: 100) and not mark.is_in("one\n", born: 101)
}

test "the last bytes read tell apart files with the same long banner" {
  banner = "#".repeat(2 * opening_size)
  expect not mark_at_end("{banner}one\n").is_in("{banner}two\nthree\n")
}

test "the opening tells apart files that are the same where reading stopped" {
  padding = "#".repeat(2 * recent_size)
  expect not mark_at_end("one\n{padding}").is_in("two\n{padding}")
}
