// Scooters write and their logs rotate at random, between any two of the follower's system calls.
import bytes
import random
import system { FakeLog }
import ./batch { Batch }
import ./fake_folder { FakeFolder, Step, Truth, rotation }
import ./folder { Folder, opening_size }
import ./followed { FollowedLog, Tally }
import ./follower { Follower, Settings }
import ./witness { Line, Witness }

with Folder = FakeFolder {}, Log = FakeLog.new()

type Style = numbered | stamped | copied_to_number | copied_to_stamp

// When an old file is gzipped: just after its rotation, after the next, or straight from the live
// file in place of a rename or a copy.
type Gzipping = at_once | delayed | directly
type Kept = Int where 0 <= it <= 3
type MaxHeld = Int where 0 <= it <= 6
type Pace = Int where 1 <= it <= 9
type Calm = Int where 0 <= it <= 4
type BatchSize = Int where 1 <= it <= 9

const rotations = 8

// What each file begins with.
table Banner      | size: Size       | turn_size: Size {
  absent          | 0                | 16
  with_first_line | 5                | 16
  alone           | 5                | 16
  long            | opening_size + 9 | 400
}

// A scooter's lines are numbered from 0.
data Scooter {
  label: Text,
  race: Race,
  kept: Size,
  gzipping: Gzipping?,
  lines: Int = 0,
  rotated: Int = 0,
  is_file_new: Bool = true,
}

fn Scooter.live_name(self) -> Text { "{@label}.log" }

fn Scooter.banner(self) -> Text { "{"#".repeat(@race.banner.size)}\n" }

fn Scooter.begin_file(edit self) -> List<Step> {
  @is_file_new = true
  if @race.banner is :alone | :long { [:append(@live_name(), @banner())] } else { [] }
}

// A line is written in parts, and a long one takes up to four turns.
fn Scooter.write(edit self, edit rng: random.Rng) -> List<Step> {
  var parts: List<Text> = [@label, " {@lines}\n"]
  if @race.has_long_lines and rng.chance(0.3) {
    padding = ".".repeat(rng.below(3 * @race.banner.turn_size / 2))
    parts = [@label, " {@lines}{padding}", "{padding}\n"]
  }

  if @is_file_new and @race.banner is :with_first_line { parts = [@banner() + parts.join("")] }
  if @is_file_new and @gzipping is not none and @kept < rotations { parts = [parts.join("")] }
  @is_file_new = false
  @lines += 1
  parts.map(part => Step.append(@live_name(), part))
}

fn Scooter.rotate(edit self) -> List<Step> {
  @rotated += 1
  live = @live_name()
  if @gzipping is some(gzipping) { return @rotate_and_gzip(gzipping) }
  match @race.style {
    :numbered => rotation(@label, @kept)
    :copied_to_stamp => {
      stamped = "{live}-{@rotated}"
      [
        :create(stamped),
        :copy_file(live, stamped),
        :truncate(live),
        :remove("{live}-{@rotated - @kept}"),
      ]
    }
    :copied_to_number => {
      var steps = rotation(@label, max(@kept, 1))
      steps.truncate(steps.size - 2)  // These would rename the live file, and make a new one.
      steps + [:create("{live}.1"), :copy_file(live, "{live}.1"), :truncate(live)]
    }
    :stamped => [
      :rename(live, "{live}-{@rotated}"),
      :remove("{live}-{@rotated - @kept}"),
      :create(live),
    ]
  }
}

// Returns the name of the file that's this many rotations old.
fn Scooter.old_name(self, age: Int) -> Text {
  if @race.style is :numbered | :copied_to_number {
    "{@live_name()}.{age}"
  } else {
    "{@live_name()}-{@rotated + 1 - age}"
  }
}

// Half of a small .gz is little more than its header. Without birth times, that's like a banner: if
// it's deleted, the next file to get its inode passes for it, as NOTES.md says.
fn Scooter.packing(self, from: Str, to: Str) -> List<Step> {
  if not @race.has_birth_times and @kept < rotations { return [:create(to), :pack(from, to)] }
  [:create(to), :pack_half(from, to), :pack(from, to)]
}

fn Scooter.gzip_steps(self, name: Str) -> List<Step> {
  @packing(name, "{name}.gz") + [:remove(name)]
}

fn Scooter.rotate_and_gzip(self, gzipping: Gzipping) -> List<Step> {
  live = @live_name()
  newest = @old_name(1)
  kept = max(@kept, if gzipping is :delayed { 2 } else { 1 })
  var steps = List<Step>()
  if @race.style is :numbered | :copied_to_number {
    steps.push(:remove("{@old_name(kept)}.gz"))
    for age in reverse 1..kept {
      for end in [".gz", ""] {
        steps.push(:rename("{@old_name(age)}{end}", "{@old_name(age + 1)}{end}"))
      }
    }
  } else {
    steps.push(:remove("{@old_name(kept + 1)}.gz"))
  }

  if gzipping is :directly {
    ending: List<Step> = if @race.is_renamed() {
      [:remove(live), :create(live)]
    } else {
      [:truncate(live)]
    }

    return steps + @packing(live, "{newest}.gz") + ending
  }

  steps.extend(
    if @race.is_renamed() {
      [Step.rename(live, newest), :create(live)][..]
    } else {
      [Step.create(newest), :copy_file(live, newest), :truncate(live)][..]
    }
  )

  if gzipping is :at_once { return steps + @gzip_steps(newest) }
  if @rotated > 1 { steps + @gzip_steps(@old_name(2)) } else { steps }
}

// Queues all that the scooters will do. Each ends with a line in its live file.
fn plan(edit scooters: List<Scooter>, edit rng: random.Rng) {
  while scooters.any(scooter => scooter.rotated < rotations) {
    edit scooter = scooters[rng.below(scooters.size)]
    if scooter.rotated == rotations { continue }
    steps = if rng.chance(0.25) {
      scooter.rotate() + scooter.begin_file()
    } else {
      scooter.write(edit rng)
    }

    for step in steps { Folder.pending.push_back(step) }
  }

  for edit scooter in scooters {
    for step in scooter.write(edit rng) { Folder.pending.push_back(step) }
  }
}

// - `pace`: how busy the writers are, next to the follower.
// - `calm`: how many surveys in four they leave alone.
data Race {
  seed: u32,
  pace: Pace,
  calm: Calm,
  max_held: MaxHeld,
  style: Style,
  banner: Banner,
  has_long_lines: Bool,
  has_birth_times: Bool,
  is_restarted: Bool,
}

type FairRace = Race where it.can_be_followed()

fn Race.step_chance(self) -> F64 { F64(@pace) / 10 }

fn Race.is_renamed(self) -> Bool { @style is :numbered | :stamped }

fn Race.goes_by_bytes(self) -> Bool { not (@has_birth_times and @is_renamed()) }

// Where files are only known by their bytes, nothing tells apart two that have all the checked
// bytes in common, as NOTES.md says. So the banners that fill those are left out there. A short one
// is still tried if a copy gives the change away, which takes surveys that can't miss the copy.
fn Race.can_be_followed(self) -> Bool {
  match @banner {
    :absent | :with_first_line => true
    :alone => @has_birth_times and (@is_renamed() or @calm == 4)
    :long => not @goes_by_bytes()
  }
}

// A copy of just a banner looks like a copy that's being made of the next file. So it may be
// skipped or moved, and the file after it may be found too late to be printed.
fn Race.is_exact(self) -> Bool { @banner is not :alone or @is_renamed() }

// A .gz is only known by its bytes, so it can pass for another file that had just the same banner.
fn Race.has_lone_banner(self) -> Bool { @banner is :alone | :long }

data Batching { size: BatchSize, batch: Batch, printed: Int = 0 }

data Run {
  race: Race,
  follower: Follower,
  witnesses: List<Witness>,
  batching: Batching?,
  stream: List<u8> = [],
}

fn truth_of(follower: Follower, label: Str) -> Truth {
  handles = follower.logs.flat_map(log => log.trail.files.filter_map(file => file.handle))
  Folder.truth("{label}.log", handles)
}

fn Run.survey(edit self, is_calm: Bool, is_last: Bool = false) {
  var before = @witnesses.map(witness => truth_of(@follower, witness.label))
  if is_last {
    for edit truth in before { truth.held = Set() }
  }

  if is_calm { Folder.step_chance = 0.0 }
  if is_last { @follower.let_go() } else { @follower.survey() }
  Folder.step_chance = @race.step_chance()

  expect Folder.held.size <= @race.max_held
  for index, edit witness in @witnesses {
    witness.check_survey(
      before[index],
      truth_of(@follower, witness.label),
      log_of(@follower, witness.label),
    )
  }
}

// Returns false if there was nothing to print or to unpack. A full batch is followed by another.
fn Run.print_some(edit self) -> Bool {
  before = (@stream.size, @follower.unpacking_steps)
  edit batching = @batching else {
    @stream.append(@follower.next_lines())
    return (@stream.size, @follower.unpacking_steps) != before
  }

  lines = batching.batch.next_lines(edit @follower)
  @stream.extend(lines)
  batching.printed += lines.count(byte => byte == '\n')
  expect batching.printed <= batching.size
  expect batching.batch.is_full() == (batching.printed == batching.size)
  if not batching.batch.is_full() { return (@stream.size, @follower.unpacking_steps) != before }

  lead = batching.batch.next_lead(@follower)
  batching = Batching { size: batching.size, batch: Batch(batching.size, lead) }
  step_chance = Folder.step_chance
  is_calm = step_chance == 0.0 or @race.calm == 4
  @restart(is_killed: false, is_calm)
  @survey(is_calm)
  Folder.step_chance = step_chance
  true
}

// The writers pause until the follower has nothing more to print.
fn Run.catch_up(edit self) {
  @survey(is_calm: true)
  Folder.step_chance = 0.0
  while @print_some() {}

  Folder.step_chance = @race.step_chance()
  for edit witness in @witnesses {
    // A log waits for a .gz that's being written.
    is_waiting = log_of(@follower, witness.label).trail.next_to_measure() is not none
    if not is_waiting { witness.note_caught_up(truth_of(@follower, witness.label)) }
  }
}

// A kill is taken to come just after a save. A later one only prints some lines again.
fn Run.restart(edit self, is_killed: Bool, is_calm: Bool) {
  for edit witness in @witnesses { witness.note_stop(truth_of(@follower, witness.label)) }
  settings = @follower.settings
  if not is_killed { @survey(is_calm, is_last: true) }

  logs = bytes.try_decode<List<FollowedLog>>(bytes.encode(@follower.logs)) else panic("it reads")
  Folder.keep_only(Set())
  @follower = Follower.new(settings, logs)
}

// The follower is mostly given few turns between surveys, so backlogs build up.
fn Run.follow(edit self, edit rng: random.Rng) {
  while not Folder.pending.is_empty() {
    for _ in 0..rng.below(4 * @race.pace) { Folder.apply(Folder.pending.pop_front() else break) }
    is_calm = rng.below(4) < @race.calm
    if is_calm and rng.chance(0.2) { @catch_up() } else { @survey(is_calm) }
    for _ in 0..rng.below(if @follower.unpacking_steps > 0 { 12 } else { 4 }) { _ = @print_some() }

    if @race.is_restarted and rng.chance(0.3) {
      @restart(is_killed: rng.chance(0.5), is_calm: @race.calm == 4)
    }
  }

  @survey(is_calm: true)
  @catch_up()
}

// Returns a log's lines in the stream, with the pieces of each joined.
fn lines_of(label: Str, stream: Str) -> List<Line> {
  var lines = List<Line>(), pieces = ""
  for row in stream.lines() {
    if row.strip_prefix("{label}+\t") is some(piece) { pieces.add(piece) }
    if row.strip_prefix("{label}\t") is some(last) {
      lines.push(Line { text: replace(edit pieces, "") + last, may_be_cut: last.is_empty() })
    }
  }

  expect pieces == ""
  lines
}

// The start of a short line whose end was lost can't be there, and nor can another scooter's line.
fn numbers_of(scooter: Scooter, lines: [Line]) -> List<Int> {
  lines.filter(line => not line.text.starts_with("#")).map(line => {
    number = line.text.trim_prefix("{scooter.label} ").trim_chars(".")
    number.to_int() else panic("a broken line: {line.text}")
  })
}

fn log_of(follower: Follower, label: Str) -> read FollowedLog {
  follower.logs.first_where(log => log.label == label) else panic("it's followed")
}

data Outcome {
  numbers: List<Int>,
  is_all_printed: Bool,
  maybe_cut: Int,
  late_bytes: Int,
  tally: Tally,
}

fn play(
  race: Race,
  kept: Size,
  gzipping: Gzipping?,
  batch_size: BatchSize?,
  check: fn(Scooter, Outcome),
) {
  Folder.has_birth_times = race.has_birth_times
  if gzipping is not none { Folder.step_time = 1s }
  var rng = random.new(race.seed)
  var scooters = ["a", "b", "c"].map(label => Scooter { label, race, kept, gzipping })
  for edit scooter in scooters {
    for step in scooter.begin_file() + scooter.write(edit rng) { Folder.apply(step) }
  }

  var run = Run {
    race,
    follower: Follower.new(Settings { max_held: race.max_held, turn_size: race.banner.turn_size }),
    witnesses: scooters.map(scooter => Witness {
      label: scooter.label,
      goes_by_bytes: race.goes_by_bytes(),
      is_exact: race.is_exact() and (gzipping is none or not race.has_lone_banner()),
      has_estimates: gzipping is not none,
    }),
    batching: batch_size.map(size => Batching { size, batch: Batch(size, none) }),
  }

  run.survey(is_calm: true)
  plan(edit scooters, edit rng)
  Folder.rng = random.stream(race.seed, 1)
  run.follow(edit rng)
  if gzipping is not none { run.survey(is_calm: true) }  // This adds up what the last turns found.
  stream = run.stream.utf8_lossy()
  for index, scooter in scooters {
    truth = truth_of(run.follower, scooter.label)
    lines = lines_of(scooter.label, stream)
    run.witnesses[index].check_lines(truth, lines)
    check(scooter, Outcome {
      numbers: numbers_of(scooter, lines),
      is_all_printed: lines.map(line => "{line.text}\n").join("")
        == truth.written.values().join(""),
      maybe_cut: lines.count(line => line.may_be_cut),
      late_bytes: log_of(run.follower, scooter.label).trail.unread(:late),
      tally: log_of(run.follower, scooter.label).tally,
    })
  }
}

test "if no file is deleted, every line comes out once and in order" (race: FairRace) {
  play(race, kept: rotations, gzipping: none, batch_size: none, (scooter, outcome) => {
    Outcome { numbers, is_all_printed, tally, .. } = outcome
    if race.is_exact() or outcome.late_bytes == 0 {
      expect numbers == List.filled_by(scooter.lines, i => i)
    }

    if race.is_exact() { expect is_all_printed and tally.lost_bytes == 0 }

    // Without birth times, a file that was seen empty and then renamed could be another.
    if race.is_renamed() and race.has_birth_times { expect tally.gaps == 0 }
  })
}

test "if files are deleted, the lines stay in order and no loss is silent" (
  race: FairRace,
  kept: Kept,
) {
  play(race, kept, gzipping: none, batch_size: none, (scooter, outcome) => {
    Outcome { numbers, is_all_printed, tally, .. } = outcome
    expect numbers == Set.of(numbers).keys().sorted()
    expect numbers.last() == scooter.lines - 1

    // Without birth times, a new live file with the inode of one that was seen empty, or with the
    // same first bytes, looks just like that file. So no follower could know of its loss.
    is_loss_shown = tally.lost_bytes > 0 or tally.gaps > 0
    if race.has_birth_times { expect numbers.size == scooter.lines or is_loss_shown }

    // A long line that has lost only its newline looks whole.
    if is_all_printed { expect tally.lost_bytes <= outcome.maybe_cut }
  })
}

test "if files are gzipped at any moment, every line comes out once and in order" (
  race: FairRace,
  gzipping: Gzipping,
) {
  play(race, kept: rotations, gzipping, batch_size: none, (scooter, outcome) => {
    Outcome { numbers, is_all_printed, tally, .. } = outcome
    if race.is_exact() or outcome.late_bytes == 0 {
      expect numbers == List.filled_by(scooter.lines, i => i)
    }

    if not race.has_lone_banner() {
      expect is_all_printed and tally.lost_bytes == 0 and outcome.late_bytes == 0
    }

    expect not Log.lines.any(line => line.contains("damaged"))
  })
}

// A file whose own .gz has been deleted is taken for any that has its checked bytes, as README.md
// says. So here each file begins with a whole line of its own, in one write.
type DistinctRace = Race where it.can_be_followed() and not it.has_lone_banner()

test "if gzipped files are deleted, the lines stay in order and no loss is silent" (
  race: DistinctRace,
  kept: Kept,
  gzipping: Gzipping,
) {
  play(race, kept, gzipping, batch_size: none, (scooter, outcome) => {
    Outcome { numbers, tally, .. } = outcome
    expect numbers == Set.of(numbers).keys().sorted()
    expect numbers.last() == scooter.lines - 1
    if race.has_birth_times {
      expect numbers.size == scooter.lines or tally.lost_bytes > 0 or tally.gaps > 0
    }
  })
}

test "if no file is deleted, batches give every line once and in order" (
  race: FairRace,
  gzipping: Gzipping?,
  batch_size: BatchSize,
) {
  play(race, kept: rotations, gzipping, batch_size, (scooter, outcome) => {
    Outcome { numbers, is_all_printed, tally, .. } = outcome
    if race.is_exact() or outcome.late_bytes == 0 {
      expect numbers == List.filled_by(scooter.lines, i => i)
    }

    is_exact = if gzipping is none { race.is_exact() } else { not race.has_lone_banner() }
    if is_exact {
      expect is_all_printed and tally.lost_bytes == 0 and outcome.late_bytes == 0
    }

    if gzipping is none and race.is_renamed() and race.has_birth_times { expect tally.gaps == 0 }
  })
}

test "if files are deleted, batches stay in order and no loss is silent" (
  race: DistinctRace,
  kept: Kept,
  gzipping: Gzipping?,
  batch_size: BatchSize,
) {
  play(race, kept, gzipping, batch_size, (scooter, outcome) => {
    Outcome { numbers, tally, .. } = outcome
    expect numbers == Set.of(numbers).keys().sorted()
    expect numbers.last() == scooter.lines - 1
    if race.has_birth_times {
      expect numbers.size == scooter.lines or tally.lost_bytes > 0 or tally.gaps > 0
    }
  })
}
