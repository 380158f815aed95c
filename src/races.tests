// Scooters write and their logs rotate at random, between any two of the follower's system calls.
import random
import system { FakeLog }
import ./fake_folder { FakeFolder, Step, rotation }
import ./folder { Folder }
import ./follower { Follower, Settings }

with Folder = FakeFolder {}, Log = FakeLog.new()

type Style = numbered | stamped | copied_to_number | copied_to_stamp
type Kept = Int where 0 <= it <= 3
type MaxHeld = Int where 0 <= it <= 6
type Pace = Int where 1 <= it <= 9  // how busy the writers are, next to the follower

const rotations = 8

// A scooter's lines are numbered from 0.
data Scooter { label: Text, style: Style, kept: Size, lines: Int = 0, rotated: Int = 0 }

fn Scooter.write(edit self, name: Str) -> List<Step> {
  @lines += 1
  [:append(name, "{@label}"), :append(name, " {@lines - 1}\n")]
}

fn Scooter.rotate(edit self) -> List<Step> {
  @rotated += 1
  live = "{@label}.log"
  match @style {
    :numbered => rotation(@label, @kept)
    :copied_to_stamp => {
      stamped = "{live}-{@rotated}"
      [
        :create(stamped),
        :copy_file(live, stamped),
        :truncate(live),
        :remove("{live}-{@rotated - @kept}"),
      ]
    }
    :copied_to_number => {
      var steps = rotation(@label, max(@kept, 1))
      steps.truncate(steps.size - 2)  // These would rename the live file, and make a new one.
      steps + [:create("{live}.1"), :copy_file(live, "{live}.1"), :truncate(live)]
    }
    :stamped => [
      :rename(live, "{live}-{@rotated}"),
      :remove("{live}-{@rotated - @kept}"),
      :create(live),
    ]
  }
}

// Queues all that the scooters will do. Each ends with a line in its live file.
fn plan(edit scooters: List<Scooter>, edit rng: random.Rng) {
  while scooters.any(scooter => scooter.rotated < rotations) {
    edit scooter = scooters[rng.below(scooters.size)]
    if scooter.rotated == rotations { continue }
    steps = if rng.chance(0.25) { scooter.rotate() } else { scooter.write("{scooter.label}.log") }
    for step in steps { Folder.pending.push_back(step) }
  }

  for edit scooter in scooters {
    for step in scooter.write("{scooter.label}.log") { Folder.pending.push_back(step) }
  }
}

// Returns the stream. The follower is given few turns between surveys, so backlogs build up.
fn follow(edit follower: Follower, edit rng: random.Rng) -> Text {
  var stream = List<u8>()
  while not Folder.pending.is_empty() {
    follower.survey()
    expect Folder.held.size <= follower.settings.max_held
    for _ in 0..rng.below(4) { stream.append(follower.next_lines()) }
  }

  for _ in 0..2 { follower.survey() }
  loop {
    lines = follower.next_lines()
    if lines.is_empty() { return stream.utf8_lossy() }
    stream.append(lines)
  }
}

// Returns the numbers of a scooter's lines in the stream. The start of a line whose end was lost
// can't be there, and nor can a line under another scooter's label.
fn numbers_of(scooter: Scooter, stream: Str) -> List<Int> {
  stream.lines().filter_map(line => {
    text = try line.strip_prefix("{scooter.label}\t")
    text.trim_prefix("{scooter.label} ").to_int() else panic("a broken line: {line}")
  })
}

fn play(
  seed: u32,
  pace: Pace,
  max_held: MaxHeld,
  style: Style,
  kept: Size,
  check: fn(Scooter, [Int], Follower),
) {
  var rng = random.new(seed), follower = Follower.new(Settings { max_held, turn_size: 16 })
  var scooters = ["a", "b", "c"].map(label => Scooter { label, style, kept })
  for edit scooter in scooters {
    for step in scooter.write("{scooter.label}.log") { Folder.apply(step) }
  }

  follower.survey()
  plan(edit scooters, edit rng)
  Folder.rng = random.stream(seed, 1)
  Folder.step_chance = F64(pace) / 10
  stream = follow(edit follower, edit rng)
  for scooter in scooters { check(scooter, numbers_of(scooter, stream), follower) }
}

test "if no file is deleted, every line comes out once and in order" (
  seed: u32,
  pace: Pace,
  max_held: MaxHeld,
  style: Style,
  has_birth_times: Bool,
) {
  Folder.has_birth_times = has_birth_times
  play(seed, pace, max_held, style, kept: rotations, (scooter, numbers, _) => {
    expect numbers == List.filled_by(scooter.lines, i => i)
  })
}

test "if files are deleted, the lines stay in order and no loss is silent" (
  seed: u32,
  pace: Pace,
  max_held: MaxHeld,
  style: Style,
  kept: Kept,
  has_birth_times: Bool,
) {
  Folder.has_birth_times = has_birth_times
  play(seed, pace, max_held, style, kept, (scooter, numbers, follower) => {
    expect numbers == Set.of(numbers).keys().sorted()
    expect numbers.last() == scooter.lines - 1

    log = follower.logs.first_where(log => log.label == scooter.label) else panic("it's followed")
    is_loss_shown = log.tally.lost_bytes > 0 or log.tally.gaps > 0

    // Without birth times, a new live file with the inode of one that was seen empty, or with the
    // same first bytes, looks just like that file. So no follower could know of its loss.
    if has_birth_times { expect numbers.size == scooter.lines or is_loss_shown }
    if numbers.size == scooter.lines { expect log.tally.lost_bytes == 0 }
  })
}
