fn printed(chunk: Str, ending: Ending) -> Text {
  var stream = List<u8>()
  add_labeled(edit stream, "a", chunk.bytes[..printable_size(chunk, ending)], ending)
  stream.utf8_lossy()
}

expect printed("one\n\ntwo\r\n", :for_now) == "a\tone\na\t\na\ttwo\r\n"
expect printed("", :final) == ""

test "half a line waits for its end, unless the writer has left" {
  expect printed("one\ntw", each(:for_now, :full_turn)) == "a\tone\n"
  expect printed("tw", :for_now) == ""
  expect printed("one\ntw", :final) == "a\tone\na\ttw\n"
}

test "a line that fills a turn is printed in pieces" {
  expect printed("long", :full_turn) == "a+\tlong\n"
}

expect [0, 1, 2, 3, 4].map(count => size_of_first("one\n\ntw", count)) == [0, 4, 5, 7, 7]

expect escape_label("sc-17.north") == "sc-17.north"
expect escape_label("a+\tb\n %") == "a%2B%09b%0A%20%25"
