// A scooter goes on writing while its log is being copied and truncated, so each copy may lack the
// last lines of its file. src/races.tests has no such writes, since it expects to lose nothing.
import random
import system { FakeLog }
import ./fake_folder { FakeFolder, Step, rotation }
import ./follower { Follower, Settings }

with Folder = FakeFolder {}, Log = FakeLog.new()

type Kept = Int where 1 <= it <= 6
type Pace = Int where 1 <= it <= 9

data Scooter { is_stamped: Bool, kept: Kept, is_wordy: Bool }

fn Scooter.write_some(self, edit lines: Int, edit rng: random.Rng) {
  for _ in 0..rng.below(3) {
    Folder.pending.push_back(:append("a.log", @line(lines)))
    lines += 1
  }
}

// Two wordy lines are more than a file's opening.
fn Scooter.line(self, number: Int) -> Text {
  "{number}{if @is_wordy { ".".repeat(600) } else { "" }}\n"
}

fn Scooter.copying(self, count: Int) -> List<Step> {
  if @is_stamped {
    name = "a.log-{count}"
    return [:remove("a.log-{count - @kept}"), :create(name), :copy_file("a.log", name)]
  }

  var steps = rotation("a", @kept)
  steps.truncate(steps.size - 2)  // These would rename the live file, and make a new one.
  steps + [:create("a.log.1"), :copy_file("a.log", "a.log.1")]
}

fn numbers_in(text: Str) -> List<Int> {
  text.lines().map(line => line.trim_prefix("a\t").trim_chars(".").to_int() else panic("{line}"))
}

test "a log that's written to as it's copied has each line once, in order, or else a gap" (
  scooter: Scooter,
  has_birth_times: Bool,
  pace: Pace,
  seed: u32,
) {
  Folder.has_birth_times = has_birth_times
  Folder.write("a.log", scooter.line(0))
  var follower = Follower.new(Settings { max_held: 1, turn_size: 1000 })
  follower.survey()

  var rng = random.new(seed), lines = 1
  for count in 1..=6 {
    scooter.write_some(edit lines, edit rng)
    for step in scooter.copying(count) { Folder.pending.push_back(step) }
    scooter.write_some(edit lines, edit rng)
    Folder.pending.push_back(:truncate("a.log"))
  }

  Folder.rng = random.stream(seed, 1)
  Folder.step_chance = F64(pace) / 10
  var stream = List<u8>()
  while not Folder.pending.is_empty() {
    follower.survey()
    for _ in 0..rng.below(3) { stream.append(follower.next_lines()) }
  }

  Folder.write("a.log", scooter.line(lines))
  for _ in 0..2 { follower.survey() }
  for _ in 0..=lines { stream.append(follower.next_lines()) }

  printed = numbers_in(stream.utf8_lossy())
  expect printed == Set.of(printed).keys().sorted()
  expect printed.size == lines + 1 or follower.logs[0].tally.gaps > 0
  for name in Folder.inodes.keys() {
    kept = Folder.excerpt(name, 0, 1 << 20) else panic("it's there")
    for number in numbers_in(kept.bytes.utf8_lossy()) { expect printed.has(number) }
  }
}
