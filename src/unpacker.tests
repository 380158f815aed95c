type Count = Int where 1 <= it <= 3000

// Returns all that the file unpacks to, and how it ends.
fn unpack(packed: [u8], count: Count = 100) -> (List<u8>, Outcome) {
  var unpacker = Unpacker.new(key: none), all = List<u8>()
  loop {
    outcome = unpacker.step(count, packed.size, (start, end) => copy packed[start..end])
    window = unpacker.window
    all.extend(window.range(all.size, window.end()) else panic("it has what's new"))
    expect window.opening == all.first_items(opening_size) and window.bytes.size <= count
    if outcome is some(ending) { return (all, ending) }
    unpacker.forget_before(all.size)
  }
}

test "a file unpacks to all of its members, in steps of any size" (
  first: List<u8>,
  others: List<List<u8>>,
  count: Count,
) {
  members = [first, copy "line\n".repeat(300).bytes] + others
  expect unpack(members.flat_map(member => gzip.compress(member)), count)
    == (members.flat_map(member => copy member), :whole)
}

test "a file that's cut anywhere gives the bytes before the cut, and may yet be finished" {
  text = "one\ntwo\nthree\n"
  packed = gzip.compress(text)
  (bytes, outcome) = unpack(packed[..each(0..packed.size)])
  expect text.bytes.starts_with(bytes) and outcome is :cut_short
}

test "damage shows after the bytes that come before it" {
  var packed = gzip.compress("one\n")
  expect unpack("this is plain text") == ([], :broken)
  expect unpack(concat([packed, "x"])) == (copy "one\n".bytes, :broken)
  expect unpack(packed + List.filled(20, u8(0))) == (copy "one\n".bytes, :whole)

  packed[packed.size - 8] ^= 1  // This is in the checksum.
  expect unpack(packed) == (copy "one\n".bytes, :broken)
}
