// Takes (log, risk) pairs, and returns the risks of those that are chosen.
fn risks_chosen(files: [(Size, Risk)], room: Size, allowances: [Size]) -> List<Risk> {
  candidates = files.map(((log, risk)) => Candidate { log, file: 0, risk })
  choose(candidates, room, allowances).map(candidate => candidate.risk)
}

expect risks_chosen([(0, 5), (1, 9), (2, 7)], 2, [1, 1, 1]) == [9, 7]
expect risks_chosen([(0, 5)], 0, [1]) == []
expect risks_chosen([], 3, []) == []

test "a chatty log's files can't take all the handles" {
  expect risks_chosen([(0, 90), (0, 80), (0, 70), (1, 1)], 3, [2, 2]) == [90, 80, 1]
}
