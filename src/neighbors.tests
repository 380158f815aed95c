// Logs share a folder and its inodes, and mustn't be confused or held up by each other.
import system { FakeLog }
import ./fake_folder { FakeFolder, Origin }
import ./follower { Follower, Settings }
import ./names
import ./folder { Folder }

with Folder = FakeFolder {}, Log = FakeLog.new()

table Name | file: Str {
  a        | "a.log"
  b        | "b.log"
  c        | "c.log"
  other    | "notes"
  locked   | "locked.log"
}

type Event = write(Name) | remove(Name) | rename(Name, Name)
type MaxHeld = Int where 0 <= it <= 2

// Adds a row for each line of each file that can be read. A file belongs to the log that it was
// first seen in.
fn note_rows(edit labels: Map<Origin, Text>, edit rows: Set<Text>) {
  for name in Folder.inodes.keys() {
    if Folder.denied.has(name) { continue }
    origin = Folder.origin_of(name)
    if names.parse(name) is some(parsed) { _ = labels.get_or_insert(origin, parsed.label) }
    label = labels.get(origin) else continue
    for line in Folder.written[origin].lines() { rows.add("{label}\t{line}") }
  }
}

test "one survey finds every line that can be read, and it's printed once, under its own log" (
  rounds: List<List<Event>>,
  has_birth_times: Bool,
  max_held: MaxHeld,
) {
  Folder.has_birth_times = has_birth_times
  Folder.denied = ["locked.log"]
  var follower = Follower.new(Settings { max_held })
  var labels = Map<Origin, Text>(), owed = Set<Text>(), printed = Set<Text>()
  for events in rounds {
    for event in events {
      match event {
        :write(name) => Folder.write(name.file, "line {Folder.step_count}\n")
        :remove(name) => Folder.apply(:remove(name.file))
        // A file can't be traced to a name where it's unreadable, or to another log's without a
        // birth time.
        :rename(from, to) => if has_birth_times and to is not :locked {
          Folder.apply(:rename(from.file, to.file))
        }
      }
    }

    note_rows(edit labels, edit owed)
    follower.survey()
    stream = follower.next_lines().utf8_lossy()
    for row in stream.lines() { expect printed.add(row) }
    expect Set.of(printed.map(row => copy row.cut('\t').1 else "")).size == printed.size
    expect owed.difference(printed).keys() == []
  }
}
