// Cuts a log's bytes at line ends, and labels the lines for the stream.
import system

// How many more rows the stream may have.
pub type Room = Int where it >= 0

// What comes after a chunk of a file.
pub type Ending =
  | full_turn  // The chunk is as long as a turn allows, and the file has more.
  | for_now    // The writer may add more.
  | final      // The writer has left this file.

// Returns how many of the chunk's bytes to print now. The rest are read again in a later turn.
pub fn printable_size(chunk: [u8], ending: Ending) -> Size {
  claim result <= chunk.size

  // No finished line is held back, and a log never gets stuck on a line that can't be finished.
  claim not chunk[result..].has('\n')
  claim if ending is not :for_now and not chunk.is_empty() { result > 0 }

  // Half a line is never printed while the writer may be about to finish it.
  claim if ending is :for_now and result > 0 { chunk[result - 1] == '\n' }

  // A line is only cut into pieces if it fills a turn.
  claim if ending is :full_turn and chunk.has('\n') { chunk[result - 1] == '\n' }

  if ending is :final { return chunk.size }
  if chunk.find_last('\n') is some(at) { return at + 1 }
  if ending is :full_turn { chunk.size } else { 0 }
}

pub spec fn newlines_in(bytes: [u8]) -> Int { bytes.count(byte => byte == '\n') }

// A last line needs no newline.
pub spec fn lines_in(bytes: [u8]) -> Int {
  newlines_in(bytes) + if bytes.size == 0 or bytes[bytes.size - 1] == '\n' { 0 } else { 1 }
}

// Returns how many bytes the first `count` lines take.
pub fn size_of_first(bytes: [u8], count: Room) -> Size {
  claim result <= bytes.size and lines_in(bytes[..result]) <= count
  claim result == bytes.size
    or (newlines_in(bytes[..result]) == count and (result == 0 or bytes[result - 1] == '\n'))

  var size: Size = 0
  for done in 0..count {
    invariant size <= bytes.size
      and newlines_in(bytes[..size]) == done
      and (size == 0 or bytes[size - 1] == '\n')

    size += (bytes[size..].find('\n') else return bytes.size) + 1
  }

  size
}

// The rows of the stream that stand for `bytes`. They're final if their file has no more to come.
pub spec fn labeled(label: [u8], bytes: [u8], is_final: Bool) -> [u8] {
  decreases bytes.size

  if bytes.size == 0 { return [] }
  if bytes.find('\n') is some(at) {
    return label + "\t" + bytes[..at + 1] + labeled(label, bytes[at + 1..], is_final)
  }

  if is_final { label + "\t" + bytes + "\n" } else { label + "+\t" + bytes + "\n" }
}

// Each line, or piece of one, makes exactly one row.
pub proof fn one_row_per_line(label: [u8], bytes: [u8], is_final: Bool) {
  require not label.has('\n')
  decreases bytes.size
  claim newlines_in(labeled(label, bytes, is_final)) == lines_in(bytes)

  if bytes.find('\n') is some(at) { one_row_per_line(label, bytes[at + 1..], is_final) }
}

// Whole lines make the same rows whether or not their file has more.
pub proof fn whole_lines_are_alike(label: [u8], bytes: [u8]) {
  decreases bytes.size
  claim if bytes.size == 0 or bytes[bytes.size - 1] == '\n' {
    labeled(label, bytes, true) == labeled(label, bytes, false)
  }

  if bytes.find('\n') is some(at) { whole_lines_are_alike(label, bytes[at + 1..]) }
}

// Adds each line of `bytes` to the stream, after its label and a tab. A piece of a line that's
// longer than a turn has a + after its label.
pub fn add_labeled(edit stream: List<u8>, label: Str, bytes: [u8], ending: Ending) {
  claim stream == old stream + labeled(label, bytes, ending is :final)

  var rest = bytes
  while not rest.is_empty() {
    invariant stream + labeled(label, rest, ending is :final)
      == old stream + labeled(label, bytes, ending is :final)

    (line, after) = rest.cut('\n')
    stream.extend(label)
    if after is none and ending is not :final { stream.push('+') }
    stream.push('\t')
    stream.extend(line)
    stream.push('\n')
    rest = after else break
  }
}

pub fn count_rows(stream: [u8]) -> Size {
  claim result == newlines_in(stream)

  stream.count(byte => byte == '\n')
}

const plain_label_bytes = ascii_set_where(c => c is '!'..='~' and c is not '%' | '+')

// Escapes a label, so that no file's name can pass for another's, or end a field or a line.
pub fn escape_label(label: Str) -> Text {
  claim not result.bytes.has('\n')

  system.raw_name_bytes(label).percent_encode(plain_label_bytes)
}
