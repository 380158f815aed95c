import random
import ./fake_folder { FakeFolder, rotation }

with Folder = FakeFolder {}

// Surveys the log "a" for the first time.
fn first_files() -> List<LogFile> {
  find_files("a", Folder.inodes.keys(), []).newcomers.map(seen => LogFile { seen })
}

fn names_of(sightings: [Sighting]) -> Text { sightings.map(seen => seen.name).join(" ") }

test "a renamed file is found again, even from a listing that's out of date" {
  Folder.write("a.log", "one\n")
  known = first_files()
  for _ in 0..2 { Folder.rotate("a", kept: 5) }

  findings = find_files("a", ["a.log"], known)
  expect findings.known[0] is :listed(seen) and seen.name == "a.log.2"
  expect names_of(findings.newcomers) == "a.log.1 a.log"
  expect read_on("a", known[0], 4)?.bytes == "one\n"
}

test "a new file with an old one's inode is a newcomer" {
  Folder.has_birth_times = each(true, false)
  Folder.write("a.log", "one\n")
  known = first_files()
  Folder.rotate("a", kept: 0)
  Folder.write("a.log", "two\n")

  findings = find_files("a", ["a.log"], known)
  expect findings.newcomers[0].status.identity == known[0].seen.status.identity
  expect findings.known == [:not_found] and read_on("a", known[0], 4) is none
}

test "a file with two names is one file" {
  Folder.write("a.log", "one\n")
  Folder.inodes["a.log.1"] = 1
  expect first_files().size == 1
}

test "rotations during a search never hide a numbered file" (seed: u32) {
  Folder.rng = random.new(seed)
  for _ in 0..3 {
    Folder.rotate("a", kept: 9)
    Folder.write("a.log", "line {Folder.step_count}\n")
  }

  known = first_files()
  listed = Folder.inodes.keys()
  for step in rotation("a", 9) + rotation("a", 9) { Folder.pending.push_back(step) }
  findings = find_files("a", listed, known) catch Disturbed(_) { return }
  expect findings.known.all(finding => finding is :listed(_))
}

test "two known files are never found in one" {
  Folder.write("a.log", "")
  findings = find_files("a", ["a.log"], first_files() + first_files())
  expect findings.known.map(finding => finding is :listed(_)) == [false, true]
}

test "a numbered file is found again even if the listing has neither its old name nor its new one" {
  Folder.write("a.log.1", "one\n")
  Folder.write("a.log", "two\n")
  known = first_files()
  Folder.apply(:rename("a.log.1", "a.log.2"))
  expect find_files("a", ["a.log"], known).known[0] is :listed(seen) and seen.name == "a.log.2"
}
