# Notes

## Open questions about the spec
None.

## What must always hold
1. The follower never has more files open than its limit.
2. However much one scooter writes, every other scooter's lines keep coming.
3. A scooter's lines come out in the order that it wrote them, each once, across rotations.
4. A new file never starts at an old file's position just because it got the same inode number.
5. When lines vanish unread, the account says so.
6. A deleted file that's being held isn't let go while it has unread lines, except at a stop.
7. Gzipping an old file, at any moment, never makes a line in it go missing, come twice or come out
   of order.
8. However large a `.gz` is, other scooters' lines keep coming while it's unpacked or its place is
   being found, and the limit on open files is kept.
9. A damaged `.gz` is never passed over silently, and never holds up its log for good.
10. A run with `--max-lines N` never prints more than N lines.
11. Batches that share a state never skip or repeat a line, wherever one ends.

## Other rules
- The logs are in one folder, and their old files are named as logrotate names them. A rotator that
  counts upward, so that `.1` is the oldest, is read in the wrong order.
- The limit counts every descriptor of the process. It's the lower of `--max-open` and the hard
  limit that was inherited.
- An older file that turns up after a newer one has been begun is late. It's left unread, and the
  account shows it.
- Without birth times, a file is known only by its inode, name and bytes. If a new file gets the
  inode of one that wasn't held, and repeats all the bytes that are checked, nothing may tell them
  apart, and rules 3 to 5 can fail. That includes a file that was last seen empty, or with only a
  banner, and a new log can even get another's label that way. On any file system, the same goes for
  a file that's truncated and then refilled with those bytes, unless the next listing shows its
  copy.
- Old files are taken to be deleted from the oldest. If a file is made and deleted between two
  surveys, and the one before it stays, its lines are lost with no gap. So are lines that a second
  writer adds to an old file just before it's deleted, unless that file is held.
- Nothing tells a copy from an old file that the live one happens to begin with. The newest such
  file is skipped, and isn't in the account. Any before it are read, so logrotate's `copy`, which
  doesn't truncate, repeats lines.
- A limit that's too low to run with is refused. The lowest that's accepted can vary by two.
- No log holds more than half of the spare handles, rounded up.
- A live file that has been seen to get truncated isn't held, since that wouldn't save it.
- A line is printed once it has its newline, or once a newer file shows that the writer has left.
- A line of over 64 KiB comes in pieces, each but the last with `+` after its label. If the rest is
  lost, the last piece is empty.
- Lines are passed on as bytes. In a label, `%`, `+`, spaces and all but printable ASCII are
  percent-encoded.
- A long line that has been begun is finished before anything else of its log is printed.
- Lines that a second writer adds to an old file are printed when they're seen, after newer lines.
- Only regular files are read. A link or a subfolder with a log's name just gets an empty row in the
  account.
- A number of up to five digits after `.log.` is a rotation's number, and any other is a stamp.
- If a log has both kinds, the times of their last writes put the stamped files among the numbered.
- A known file that's given any other name in the folder stays with its log. Without birth times,
  that mustn't be the name of another log that's being followed. A file that was never seen under
  its log's names can't be traced, and if it's called `OTHER.log`, it's a log of its own.
- A file that's copied and then deleted, and not truncated, may be printed twice.
- Apart from the cases above, a gap is counted whenever a loss can't be ruled out. So a log that
  keeps no old file, or is copied and truncated, has one at each rotation, even if nothing was
  missed.
- Without birth times, a file that was last seen empty and has been renamed makes a gap too.
- If the newest rotated file only has bytes that the live file begins with, it may be a copy that's
  being made. Unless it was born first, it's left unread while that's so, and may then count as
  late.
- A held file is looked up by name just before it's let go. One that's deleted in between is lost.
- A held file that's deleted with no successor is let go after a minute without a write.
- A file that can't be read holds up its own log until it can be, and no other.
- If the folder is moved away, it's still followed until another takes its place.
- `--once` ends when each log has had as many bytes as the first survey found, or has no more that
  can be read, or its batch is full. A log that grows meanwhile may have some of its newer lines
  printed too.
- A stop spends up to 3 s reading deleted files that are held, and counts the rest as lost. It gives
  each write 5 to 7 s, and then takes it to have failed. A stop that hangs is killed after 20 s.
- A failed write is a stop that reads no more. The bytes of that write count as read, and not as
  lost.
- The state is saved at a stop, and within 10 s of printing, but never during a write or after one
  has failed. After a kill or a failed write, the lines since the last save are printed again.
- A state that's in use, or can't be decoded, is refused. It has no checksum to show other damage.
  Releases from before `--max-lines` refuse a state that a later one has saved.
- The account's totals carry on across runs that share a state.
- If the folder can't be listed, or the account or the state can't be saved, that's reported once,
  and the stream goes on. At a stop it's a failure, and so is a failed first listing with `--once`.
- It refuses to start if standard output or the account is one of the logs. It can't tell if a pipe
  leads to one, and then prints its own lines again and again.

### Batches
- Every line of output counts toward `--max-lines`, even the empty piece that ends a long line whose
  rest was lost. A batch may end just after that piece, or between any two others.
- Ending at N is a stop that reads no more. It makes no gap or loss by itself, but if a held file
  was deleted during the run, what's unread in it is lost, as at any stop.
- Rule 2 holds across batches that share a state. After a full batch, the next goes round the logs
  from where the turns had got to, and gives each a turn. A log whose turn in that round fills the
  batch, and had less than half of it, begins the next batch too.
- Each run has to unpack a `.gz` as far as its place, and others could fill every batch before then.
  So in that round, a log keeps its turn while it unpacks. The others go on meanwhile until half of
  the batch is printed, and then wait for it. A `.gz` that ends early isn't waited for in this way.
- Any other run starts its turns at the first log, and ends at N without waiting for a `.gz`.

### Gzipped files
- An old file's name with `.gz` added takes the same place in its log. While both names are there,
  only the plain one counts. `NAME.log.gz` and other compressions aren't read.
- Its contents are its unpacked bytes, through all of its members, and the other rules apply to
  those.
- When a file is gzipped, reading goes on from the same place, with no gap unless the file was last
  seen empty or was truncated. Bytes that were seen, and that the `.gz` lacks, are lost unless
  they've been read or are held.
- A `.gz` that lacks a vanished file's checked bytes is another file. If it's merely shorter than
  what was read, nothing is repeated.
- A log waits for a `.gz` that ends early until it has gone 5 s unchanged, and so does `--once`.
- After that it's damaged, as is one that isn't gzip or fails its checksum. Its whole lines are
  printed, it's named on standard error and it makes one gap, all just once.
- Until a file has been unpacked, the account has an estimate for it, which is never 0.
- A finished file isn't unpacked again.
- Lines that were printed under a state from before gzip was read don't come again from a `.gz`.
- A log waits while one of its `.gz` files is measured, even a late one.
- Bytes after a `.gz`'s last member are damage, unless they're all zeros.
- A `.gz` that changes is measured again, and any lines that it has gained are printed.
- A `.gz` has to have its name by the time that the plain file goes, unless that's held. One that
  gets it later, or an old file that's unpacked again, is a new file, and is late or printed twice.
- The newest `.gz` is a copy if the live file begins with all of it, unless it was born or last
  written before the live file was born. It's then only read if the live file vanishes.
- A `.gz` that's shorter than what was read, and begins like another of the log's files too, has to
  be damaged or have been made before the vanished file's last change. If not, it's another file.
- A `.gz` that's deleted before it's measured counts as lost by its size on disk, even if its lines
  had been printed from the plain file.
- At a stop, a vanished file that may be in an unmeasured `.gz` counts as waiting, and not as lost.
- Without birth times, truncating a file that's then gzipped only makes a gap if the file was held
  or the log had been seen to be truncated before.
- With an old state that had forgotten any file that it had read, the `.gz` files from before its
  last survey are late. As with any late file, they count as lost when they're deleted.
