import system { FakeDisk }

with Fs, Disk, FileInfo, FileControl = FakeDisk.new()

fn logs() -> LogFolder {
  Fs.files["logs/a.log"] = copy "one\ntwo\n".bytes
  LogFolder.open("logs", max_held: 2)
}

test "an excerpt has the opening, and what there is of the range" {
  with Folder = logs() {
    excerpt = Folder.excerpt("a.log", 4, 99) else panic("it's there")
    expect excerpt.opening == "one\ntwo\n" and excerpt.bytes == "two\n"
    expect Folder.status("a.log") == excerpt.status and excerpt.status.size == 8
    expect Folder.excerpt("a.log", 50, 99)?.bytes == ""
    expect Fs.open_count() == 1  // This is the folder.
  }
}

test "only a regular file is a log" {
  with Folder = logs() {
    io.make_folders("logs/folder.log")
    file_details.make_symlink("a.log", "logs/link.log")
    file_details.make_pipe("logs/pipe.log", 0o600)
    name = each("folder.log", "link.log", "pipe.log", "missing.log")
    expect Folder.status(name) is none and Folder.excerpt(name, 0, 9) is none
  }
}

test "a folder that's moved away is followed until another takes its place" {
  with Folder = logs() {
    io.rename("logs", "old")
    expect Folder.names() is :listed(before) and before == ["a.log"]

    Fs.files["logs/b.log"] = []
    expect Folder.names() is :listed(after) and after == ["b.log"]
  }
}

test "a held file can be read after it's deleted" {
  with Folder = logs() {
    handle = Folder.hold("a.log") else panic("there's room")
    io.remove("logs/a.log")
    expect Folder.held_excerpt(handle, 0, 99)?.bytes == "one\ntwo\n"
  }
}

test "no more files are held than there's room for" {
  with Folder = logs() {
    handles = List.filled_by(3, _ => Folder.hold("a.log")).filter_map(handle => handle)
    expect handles.size == 2 and Fs.open_count() == 3

    Folder.keep_only(Set.of(handles[..1]))
    expect Fs.open_count() == 2 and Folder.hold("a.log") is not none
  }
}
