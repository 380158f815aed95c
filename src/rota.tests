test "a log that always asks again still waits for the others" {
  var rota = Rota.new(), turns = List<Int>()
  rota.reset([true, false, true, true])
  for _ in 0..5 {
    turns.push(rota.next() else break)
    rota.ask_again(0)
  }

  expect turns == [0, 2, 3, 0, 0]
}

test "a survey doesn't send the turn back to the first log" {
  var rota = Rota.new()
  for expected in [0, 1, 2, 0] {
    rota.reset([true, true, true])
    expect rota.next() == expected
  }
}
