import system { FakeDisk }

with Fs, Disk, FileInfo, FileControl = FakeDisk.new()

fn logs() -> LogFolder {
  Fs.files["logs/a.log"] = copy "one\ntwo\n".bytes
  LogFolder.open("logs")
}

test "an excerpt has the opening, and what there is of the range" {
  with Folder = logs() {
    excerpt = Folder.excerpt("a.log", 4, 99) else panic("it's there")
    expect excerpt.opening == "one\ntwo\n" and excerpt.bytes == "two\n"
    expect Folder.status("a.log") == excerpt.status and excerpt.status.size == 8
    expect Folder.excerpt("a.log", 50, 99)?.bytes == ""
    expect Fs.open_count() == 1  // This is the folder.
  }
}

test "only a regular file is a log" {
  with Folder = logs() {
    io.make_folders("logs/folder.log")
    file_details.make_symlink("a.log", "logs/link.log")
    file_details.make_pipe("logs/pipe.log", 0o600)
    name = each("folder.log", "link.log", "pipe.log", "missing.log")
    expect Folder.status(name) is none and Folder.excerpt(name, 0, 9) is none
  }
}

test "a folder that's moved away is followed until another takes its place" {
  with Folder = logs() {
    io.rename("logs", "old")
    expect Folder.names() is :listed(before) and before == ["a.log"]

    Fs.files["logs/b.log"] = []
    expect Folder.names() is :listed(after) and after == ["b.log"]
  }
}
