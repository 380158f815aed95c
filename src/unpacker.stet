// Unpacks a gzipped file a step at a time, and keeps only the bytes that are still wanted.
import gzip
import ./folder { opening_size }
import ./packed { Key }

// The part of a file's unpacked bytes that's at hand.
pub data Window { key: Key? = none, opening: List<u8> = [], start: Size = 0, bytes: List<u8> = [] }

pub fn Window.end(self) -> Size { @start + @bytes.size }

pub fn Window.range(self, start: Size, end: Size) -> [u8]? {
  claim if result is some(bytes) { bytes.size == end - start }

  @bytes.slice(start - @start, end - @start)
}

// Why there's no more to unpack.
pub type Outcome =
  | whole
  | cut_short  // More may be written yet.
  | broken

pub unique type Unpacker {
  decompressor: gzip.Decompressor,
  packed_position: Size = 0,
  pub readonly window: Window,
}

pub fn Unpacker.new(key: Key?) -> Unpacker {
  Unpacker { decompressor: gzip.Decompressor.new(:gzip, max_unpacked_size), window: Window { key } }
}

// This is the most that a Size can be, so it's no limit.
const max_unpacked_size = 1 << 56

// Adds up to `count` bytes to the window, or says why there are no more. `read` returns a range of
// the file, which has `packed_size` bytes.
pub fn Unpacker.step<E>(
  edit self,
  count: Size,
  packed_size: Size,
  read: fn(Size, Size) -> List<u8> fails E,
) -> Outcome? {
  // A step is short, however much or little its input unpacks to.
  claim @window.start == old @window.start
    and old @window.bytes.size <= @window.bytes.size <= old @window.bytes.size + count
  claim @packed_position <= old @packed_position + count

  goal = @window.bytes.size + count
  var has_read = false
  while @window.bytes.size < goal {
    unpacked = @decompressor.read(goal - @window.bytes.size) catch _ { return :broken }
    if not unpacked.is_empty() {
      @window.opening.extend(unpacked.first_items(opening_size - @window.opening.size))
      @window.bytes.extend(unpacked)
    } else if @packed_position >= packed_size {
      return @outcome()
    } else if has_read {
      break
    } else {
      end = min(@packed_position + count.ceil_div(2), packed_size)
      @decompressor.push(read(@packed_position, end))
      @packed_position = end
      has_read = true
    }
  }

  none
}

fn Unpacker.outcome(self) -> Outcome {
  @decompressor.finish() catch error {
    return if error is :truncated { :cut_short } else { :broken }
  }

  :whole
}

// It makes a new list, so that a file that's waiting for its turn doesn't keep a turn's memory.
pub fn Unpacker.forget_before(edit self, position: Size) {
  count = position.clamp(@window.start, @window.end()) - @window.start
  if count == 0 { return }
  @window.bytes = copy @window.bytes[count..]
  @window.start += count
}
