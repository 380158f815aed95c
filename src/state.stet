// What the follower knows, kept in a folder so that the next run can go on from there.
import bytes { Bytes }
import error
import io
import ./followed { FollowedLog }

pub data Saved {
  logs: List<FollowedLog> = [],
  lead: Size? = none,  // the log that the next batch begins with, if the last run was a full one
}

Saved is Bytes {
  is_saved = true
  version = 3

  // Version 2 forgot a file once it was gzipped.
  fn upgrade(take old: SavedV2) -> Saved {
    var logs = take old.logs
    for edit log in logs { log.note_forgotten_files() }
    Saved { logs }
  }
}

data SavedV2 { logs: List<FollowedLog> }

SavedV2 is Bytes {
  version = 2

  // Version 1 didn't say which file a log's unfinished line was in.
  fn upgrade(take old: SavedV1) -> SavedV2 {
    var logs = take old.logs
    for edit log in logs {
      begun = log.trail.files.find_last_where(file => file.seen.mark.position > 0) else continue
      edit file = log.trail.files[begun]
      file.is_mid_line = log.is_mid_line and file.seen.mark.position < file.seen.status.size
    }

    SavedV2 { logs }
  }
}

data SavedV1 { logs: List<FollowedLog> }

SavedV1 is Bytes

pub type StateFolder { file: Path, lock: io.Lock }

// Two followers that shared a state would overwrite each other's positions, so this locks it.
pub fn StateFolder.open(path: Path) -> StateFolder {
  io.make_folders(path)
  lock = io.lock("{path}/", 0s) catch io.Error { reason: :busy, .. } {
    fail error.other("another follower is using {path.display()}")
  }

  StateFolder { file: "{path}/positions", lock }
}

pub fn StateFolder.load(self) -> Saved {
  contents = io.read(@file) catch io.Error { reason: :missing, .. } { return Saved {} }
  bytes.try_decode<Saved>(contents) else fail error.other("{@file.display()} is damaged")
}

pub fn StateFolder.save(self, logs: [FollowedLog], lead: Size?) {
  io.save(@file, bytes.encode(Saved { logs, lead }))
}
