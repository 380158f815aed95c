// Cuts a log's bytes at line ends, and labels the lines for the stream.
import system

// What comes after a chunk of a file.
pub type Ending =
  | full_turn  // The chunk is as long as a turn allows, and the file has more.
  | for_now    // The writer may add more.
  | final      // The writer has left this file.

// Returns how many of the chunk's bytes to print now. The rest are read again in a later turn.
pub fn printable_size(chunk: [u8], ending: Ending) -> Size {
  claim result <= chunk.size

  // No finished line is held back, and a log never gets stuck on a line that can't be finished.
  claim not chunk[result..].has('\n')
  claim if ending is not :for_now and not chunk.is_empty() { result > 0 }

  // Half a line is never printed while the writer may be about to finish it.
  claim if ending is :for_now and result > 0 { chunk[result - 1] == '\n' }

  // A line is only cut into pieces if it fills a turn.
  claim if ending is :full_turn and chunk.has('\n') { chunk[result - 1] == '\n' }

  if ending is :final { return chunk.size }
  if chunk.find_last('\n') is some(at) { return at + 1 }
  if ending is :full_turn { chunk.size } else { 0 }
}

// Returns how many bytes the first `count` lines take. A last one needs no newline.
pub fn size_of_first(bytes: [u8], count: Int) -> Size {
  var size: Size = 0
  for _ in 0..count {
    size += (bytes[size..].find('\n') else return bytes.size) + 1
  }

  size
}

// The rows of the stream that stand for `bytes`. They're final if their file has no more to come.
pub spec fn labeled(label: [u8], bytes: [u8], is_final: Bool) -> [u8] {
  decreases bytes.size

  if bytes.size == 0 { return [] }
  if bytes.find('\n') is some(at) {
    return label + "\t" + bytes[..at + 1] + labeled(label, bytes[at + 1..], is_final)
  }

  if is_final { label + "\t" + bytes + "\n" } else { label + "+\t" + bytes + "\n" }
}

// Adds each line of `bytes` to the stream, after its label and a tab. A piece of a line that's
// longer than a turn has a + after its label.
pub fn add_labeled(edit stream: List<u8>, label: Str, bytes: [u8], ending: Ending) {
  claim stream == old stream + labeled(label, bytes, ending is :final)

  var rest = bytes
  while not rest.is_empty() {
    invariant stream + labeled(label, rest, ending is :final)
      == old stream + labeled(label, bytes, ending is :final)

    (line, after) = rest.cut('\n')
    stream.extend(label)
    if after is none and ending is not :final { stream.push('+') }
    stream.push('\t')
    stream.extend(line)
    stream.push('\n')
    rest = after else break
  }
}

pub fn count_rows(stream: [u8]) -> Size { stream.count(byte => byte == '\n') }

const plain_label_bytes = ascii_set_where(c => c is '!'..='~' and c is not '%' | '+')

// Escapes a label, so that no file's name can pass for another's, or end a field or a line.
pub fn escape_label(label: Str) -> Text {
  system.raw_name_bytes(label).percent_encode(plain_label_bytes)
}
