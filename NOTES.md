# Notes

## Open questions about the spec
- **Where are the logs, and what are they called?** The spec doesn't say. They're taken to be in one
  folder, as `NAME.log`, with rotated files beside them that are named as logrotate names them. A
  rotator that counts upward, so that `.1` is the oldest, would be read in the wrong order.
- **What does the limit on open files count?** It's taken to count every descriptor of the process,
  as the kernel's does, and not only the logs.
- **What if an older file turns up after a newer one has been begun?** Printing it would break the
  order, which the spec makes a rule. So it's left unread, and the account shows it.
- **Can a file system without birth times be used?** It's allowed, but there a file is known only by
  its inode, name and bytes. If a new file gets the inode of one that wasn't held, and repeats all
  the bytes that are checked, nothing may tell them apart, and rules 3 to 5 can fail. That includes
  a file that was last seen empty, or with only a banner. On any file system, the same goes for a
  file that's truncated and then refilled with those bytes, unless the next listing shows its copy.
  Without birth times, a new log that begins like another's deleted file can even get its label.
- **Are old files always deleted from the oldest?** That's assumed. If a file is made and deleted
  between two surveys, and the one before it stays, its lines are lost with no gap. So are lines
  that a second writer adds to an old file just before it's deleted, unless that file is held.
- **Should a soft limit on open files be obeyed?** It isn't, because the runtime raises it before
  the program starts. After `ulimit -Sn 32`, it takes `--max-open 32` to stay within that.
- **Which is worse for a file that may be a copy, to skip it or to repeat it?** Nothing tells a copy
  from an old file that the live one happens to begin with. The newest such file is skipped, and
  isn't in the account. Any before it are read, so logrotate's `copy`, which doesn't truncate,
  repeats lines.
- **Should a restart go on from where the last run stopped?** The spec doesn't say, so that's the
  option `--state`.

## What must always hold
1. The follower never has more files open than its limit.
2. However much one scooter writes, every other scooter's lines keep coming.
3. A scooter's lines come out in the order that it wrote them, each once, across rotations.
4. A new file never starts at an old file's position just because it got the same inode number.
5. When lines vanish unread, the account says so.
6. A deleted file that's being held isn't let go while it has unread lines, except at a stop.

## Other rules
- The limit is the lower of `--max-open` and the hard limit that was inherited.
- A limit that's too low to run with is refused. The lowest that's accepted can vary by two.
- No log holds more than half of the spare handles, rounded up.
- A live file that has been seen to get truncated isn't held, since that wouldn't save it.
- A line is printed once it has its newline, or once a newer file shows that the writer has left.
- A line of over 64 KiB comes in pieces, each but the last with `+` after its label. If the rest is
  lost, the last piece is empty.
- Lines are passed on as bytes. In a label, `%`, `+`, spaces and all but printable ASCII are
  percent-encoded.
- Lines that a second writer adds to an old file are printed when they're seen, after newer lines.
  They wait for the end of a long line that has been begun.
- Only regular files are read. A link or a subfolder with a log's name just gets an empty row in the
  account.
- A number of up to five digits after `.log.` is a rotation's number, and any other is a stamp.
- If a log has both kinds, the times of their last writes put the stamped files among the numbered.
- A known file that's given any other name in the folder stays with its log. Without birth times,
  that mustn't be the name of another log that's being followed. A file that was never seen under
  its log's names can't be traced, and if it's called `OTHER.log`, it's a log of its own.
- A file that's copied and then deleted, and not truncated, may be printed twice.
- Apart from the open questions, a gap is counted whenever a loss can't be ruled out. So a log that
  keeps no old file, or is copied and truncated, has one at each rotation, even if nothing was
  missed.
- Without birth times, a file that was last seen empty and has been renamed makes a gap too.
- If the newest rotated file only has bytes that the live file begins with, it may be a copy that's
  being made. Unless it was born first, it's left unread while that's so, and may then count as
  late.
- A held file is looked up by name just before it's let go. One that's deleted in between is lost.
- A held file that's deleted with no successor is let go after a minute without a write.
- A file that can't be read holds up its own log until it can be, and no other.
- If the folder is moved away, it's still followed until another takes its place.
- `--once` ends when each log has had as many bytes as the first survey found, or has no more that
  can be read. A log that grows meanwhile may have some of its newer lines printed too.
- A stop spends up to 3 s reading deleted files that are held, and counts the rest as lost. It gives
  each write 5 to 7 s, and then takes it to have failed. A stop that hangs is killed after 20 s.
- A failed write is a stop that reads no more. The bytes of that write count as read, and not as
  lost.
- The state is saved at a stop, and within 10 s of printing, but never during a write or after one
  has failed. After a kill or a failed write, the lines since the last save are printed again.
- A state that's in use, or can't be decoded, is refused. It has no checksum to show other damage.
- The account's totals carry on across runs that share a state.
- If the folder can't be listed, or the account or the state can't be saved, that's reported once,
  and the stream goes on. At a stop it's a failure, and so is a failed first listing with `--once`.
- It refuses to start if standard output or the account is one of the logs. It can't tell if a pipe
  leads to one, and then prints its own lines again and again.
