// Scooters write and their logs rotate at random, between any two of the follower's system calls.
import bytes
import random
import system { FakeLog }
import ./fake_folder { FakeFolder, Step, Truth, rotation }
import ./folder { Folder }
import ./followed { FollowedLog }
import ./follower { Follower, Settings }
import ./witness { Witness }

with Folder = FakeFolder {}, Log = FakeLog.new()

type Style = numbered | stamped | copied_to_number | copied_to_stamp
type Kept = Int where 0 <= it <= 3
type MaxHeld = Int where 0 <= it <= 6
type Pace = Int where 1 <= it <= 9
type Calm = Int where 0 <= it <= 4

const rotations = 8

// A scooter's lines are numbered from 0.
data Scooter { label: Text, style: Style, kept: Size, lines: Int = 0, rotated: Int = 0 }

fn Scooter.write(edit self, name: Str) -> List<Step> {
  @lines += 1
  [:append(name, "{@label}"), :append(name, " {@lines - 1}\n")]
}

fn Scooter.rotate(edit self) -> List<Step> {
  @rotated += 1
  live = "{@label}.log"
  match @style {
    :numbered => rotation(@label, @kept)
    :copied_to_stamp => {
      stamped = "{live}-{@rotated}"
      [
        :create(stamped),
        :copy_file(live, stamped),
        :truncate(live),
        :remove("{live}-{@rotated - @kept}"),
      ]
    }
    :copied_to_number => {
      var steps = rotation(@label, max(@kept, 1))
      steps.truncate(steps.size - 2)  // These would rename the live file, and make a new one.
      steps + [:create("{live}.1"), :copy_file(live, "{live}.1"), :truncate(live)]
    }
    :stamped => [
      :rename(live, "{live}-{@rotated}"),
      :remove("{live}-{@rotated - @kept}"),
      :create(live),
    ]
  }
}

// Queues all that the scooters will do. Each ends with a line in its live file.
fn plan(edit scooters: List<Scooter>, edit rng: random.Rng) {
  while scooters.any(scooter => scooter.rotated < rotations) {
    edit scooter = scooters[rng.below(scooters.size)]
    if scooter.rotated == rotations { continue }
    steps = if rng.chance(0.25) { scooter.rotate() } else { scooter.write("{scooter.label}.log") }
    for step in steps { Folder.pending.push_back(step) }
  }

  for edit scooter in scooters {
    for step in scooter.write("{scooter.label}.log") { Folder.pending.push_back(step) }
  }
}

// - `pace`: how busy the writers are, next to the follower.
// - `calm`: how many surveys in four they leave alone.
data Race {
  seed: u32,
  pace: Pace,
  calm: Calm,
  max_held: MaxHeld,
  style: Style,
  has_birth_times: Bool,
  is_restarted: Bool,
}

fn Race.step_chance(self) -> F64 { F64(@pace) / 10 }

fn Race.is_renamed(self) -> Bool { @style is :numbered | :stamped }

data Run { race: Race, follower: Follower, witnesses: List<Witness>, stream: List<u8> = [] }

fn truth_of(follower: Follower, label: Str) -> Truth {
  handles = follower.logs.flat_map(log => log.trail.files.filter_map(file => file.handle))
  Folder.truth("{label}.log", handles)
}

fn Run.survey(edit self, is_calm: Bool, is_last: Bool = false) {
  var before = @witnesses.map(witness => truth_of(@follower, witness.label))
  if is_last {
    for edit truth in before { truth.held = Set() }
  }

  if is_calm { Folder.step_chance = 0.0 }
  if is_last { @follower.let_go() } else { @follower.survey() }
  Folder.step_chance = @race.step_chance()

  expect Folder.held.size <= @race.max_held
  for index, edit witness in @witnesses {
    witness.check_survey(
      before[index],
      truth_of(@follower, witness.label),
      log_of(@follower, witness.label),
    )
  }
}

// The writers pause until the follower has nothing more to print.
fn Run.catch_up(edit self) {
  @survey(is_calm: true)
  Folder.step_chance = 0.0
  loop {
    lines = @follower.next_lines()
    if lines.is_empty() { break }
    @stream.append(lines)
  }

  Folder.step_chance = @race.step_chance()
  for edit witness in @witnesses { witness.note_caught_up(truth_of(@follower, witness.label)) }
}

// A kill is taken to come just after a save. A later one only prints some lines again.
fn Run.restart(edit self, is_killed: Bool) {
  for edit witness in @witnesses { witness.note_stop(truth_of(@follower, witness.label)) }
  settings = @follower.settings
  if not is_killed { @survey(is_calm: false, is_last: true) }

  logs = bytes.try_decode<List<FollowedLog>>(bytes.encode(@follower.logs)) else panic("it reads")
  Folder.keep_only(Set())
  @follower = Follower.new(settings, logs)
}

// The follower is mostly given few turns between surveys, so backlogs build up.
fn Run.follow(edit self, edit rng: random.Rng) {
  while not Folder.pending.is_empty() {
    for _ in 0..rng.below(4 * @race.pace) { Folder.apply(Folder.pending.pop_front() else break) }
    is_calm = rng.below(4) < @race.calm
    if is_calm and rng.chance(0.2) { @catch_up() } else { @survey(is_calm) }
    for _ in 0..rng.below(4) { @stream.append(@follower.next_lines()) }
    if @race.is_restarted and rng.chance(0.3) { @restart(is_killed: rng.chance(0.5)) }
  }

  @survey(is_calm: true)
  @catch_up()
}

fn lines_of(label: Str, stream: Str) -> List<Str> {
  from stream

  stream.lines().filter_map(line => line.strip_prefix("{label}\t"))
}

// Returns the numbers of a scooter's lines in the stream. The start of a line whose end was lost
// can't be there, and nor can a line under another scooter's label.
fn numbers_of(scooter: Scooter, stream: Str) -> List<Int> {
  lines_of(scooter.label, stream).map(line => {
    line.trim_prefix("{scooter.label} ").to_int() else panic("a broken line: {line}")
  })
}

fn log_of(follower: Follower, label: Str) -> read FollowedLog {
  follower.logs.first_where(log => log.label == label) else panic("it's followed")
}

fn play(race: Race, kept: Size, check: fn(Scooter, [Int], FollowedLog)) {
  Folder.has_birth_times = race.has_birth_times
  var rng = random.new(race.seed)
  var scooters = ["a", "b", "c"].map(label => Scooter { label, style: race.style, kept })
  for edit scooter in scooters {
    for step in scooter.write("{scooter.label}.log") { Folder.apply(step) }
  }

  goes_by_bytes = not (race.has_birth_times and race.is_renamed())
  var run = Run {
    race,
    follower: Follower.new(Settings { max_held: race.max_held, turn_size: 16 }),
    witnesses: scooters.map(scooter => Witness { label: scooter.label, goes_by_bytes }),
  }

  run.survey(is_calm: true)
  plan(edit scooters, edit rng)
  Folder.rng = random.stream(race.seed, 1)
  run.follow(edit rng)
  stream = run.stream.utf8_lossy()
  for witness in run.witnesses {
    witness.check_lines(truth_of(run.follower, witness.label), lines_of(witness.label, stream))
  }

  for scooter in scooters {
    check(scooter, numbers_of(scooter, stream), log_of(run.follower, scooter.label))
  }
}

test "if no file is deleted, every line comes out once and in order" (race: Race) {
  play(race, kept: rotations, (scooter, numbers, log) => {
    expect numbers == List.filled_by(scooter.lines, i => i)
    expect log.tally.lost_bytes == 0

    // Without birth times, a file that was seen empty and then renamed could be another.
    if race.is_renamed() and race.has_birth_times { expect log.tally.gaps == 0 }
  })
}

test "if files are deleted, the lines stay in order and no loss is silent" (
  race: Race,
  kept: Kept,
) {
  play(race, kept, (scooter, numbers, log) => {
    expect numbers == Set.of(numbers).keys().sorted()
    expect numbers.last() == scooter.lines - 1

    // Without birth times, a new live file with the inode of one that was seen empty, or with the
    // same first bytes, looks just like that file. So no follower could know of its loss.
    is_loss_shown = log.tally.lost_bytes > 0 or log.tally.gaps > 0
    if race.has_birth_times { expect numbers.size == scooter.lines or is_loss_shown }
    if numbers.size == scooter.lines { expect log.tally.lost_bytes == 0 }
  })
}
