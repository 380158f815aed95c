# Reviews

## 2027-01-09, of e18c21e

### What I tried
I ran the built program on ext4, and checked its output against what had been written.

- Over 40,000 random histories of up to three logs, read in batches that shared a state. They mixed
  renaming and copytruncate, numbers and stamps, gzip at once, later or half done, deleted and empty
  files, banners, repeated lines, long and unfinished lines, and runs in the middle of a rotation.
- 3,200 more in which the logs rotated while a batch or the follower ran, with as few as 18
  descriptors, and some with slowed system calls.
- By hand: wrong values of `--max-lines`, odd names, links, FIFOs, replaced files and folders,
  damaged `.gz` files, times from 1901 to 2440, full and closed outputs, kills, and the upload job.
- 30,000 logs took 1.5 s, and one log with 8,760 `.gz` files took 8 s.

No batch printed more than N lines. In the random histories, no line was skipped, repeated or out of
order, or lost without warning, except in cases that NOTES.md or README.md names. I didn't try a file
system without birth times, or an unreadable file.

### Bugs
1. **The state isn't saved within 10 s of printing, with `--once` or with a long `--interval`.**
   - Input: `seq 3000000 > logs/a.log`, and then `manylogs logs --once --state state`, into a reader
     that takes 300 kB a second. Kill it with SIGKILL after 30 s, and run it again.
   - Right answer: about the last 10 s of lines come again, at most. NOTES.md says that the state is
     saved "within 10 s of printing". Without `--once`, the second run does begin at line 708,659.
   - What it did: `state` was still empty, and the second run began at line 1. So all 1,011,110
     lines that had been delivered came again.
   - Likewise, `echo 1 > logs/a.log` and `manylogs logs --state state --interval 1m` print the line
     at once. After 30 idle seconds nothing has been saved, and after a kill the line comes again.
2. **README.md's upload job uploads half a line when the disk fills, and reports success.**
   - Input: `seq -f 'battery %g' 100 > a.log`. Run the job with room for only 1,024 bytes of
     `batch.tsv` (I used `ulimit -f 1; trap '' XFSZ`, and a `curl` that prints what it's given).
     Then run it again with room.
   - Right answer: the store gets only lines that a scooter wrote. `manylogs` failed and saved no
     position, so nothing from that run needed uploading.
   - What it did: it uploaded 79 lines and then `a<TAB>batt`, and exited with 0. The next run
     uploaded all 100, so the store had a made-up line, and 79 lines twice.
3. **Bytes are counted as lost though every line is printed.** The last ticket's closing note
   reported this, and it's still there. I saw it in the fake folder, and not on real files.
   - Input: copytruncate with stamps and delayed gzip, rotating during a survey. In src/races.tests,
     call `play` with `kept: rotations`, `:delayed`, `batch_size: none` and `Race { seed: 9, pace: 1,
     calm: 1, max_held: 5, style: :copied_to_stamp, banner: :absent, has_long_lines: true,
     has_birth_times: true, is_restarted: true }`.
   - Right answer: `lost_bytes` is 0, since it's for what "vanished unread", and nothing did.
   - What it did: it printed every line once and in order, but said `b: lost 10 unread bytes`.

### For the owner to decide
NOTES.md or README.md names each of these. I saw each happen, and it could hurt a user.

Lines that go missing with `lost_bytes=0 gaps=0`:
- **Copytruncate of a log that was last seen empty.** If lines are written, and their copy is
  rotated away before the next run, nothing shows it, though there are new, empty old files.
- **Copytruncate of a log that repeats itself.** `a.log` has `ok`, which is printed. It's copied to
  `a.log.1` and truncated, and gets `ok` again. That second line never comes. With a banner of over
  1,024 bytes, a first line that was as long as the last file's, and ended alike, was skipped too.
- **A banner and gzip.** `a.log` has just `boot`, which is printed. It gets more lines, and is
  rotated until its own `.gz` is deleted. A later `.gz` that begins with `boot` is taken for it.
- **A plain file and a different `.gz` with the same name.** The lines of `a.log.1.gz` aren't printed
  or in the account while `a.log.1` is there, nor when both are deleted.
- **A file that's made and deleted between two runs,** while the one before it stays. The same goes
  for a second writer's line in an old file that's then deleted.

Others:
- **A batch can lose what a plain `--once` would save.** With 200,000 lines in `a.log`, which is
  deleted during the run, `--max-lines 100000` loses the other half, and counts it. Without the
  option they all come. The ticket says that ending at N makes "no loss by itself".
- **Batches can report a loss of lines that were uploaded.** A finished `b.log.1` is gzipped, another
  log fills the next batch, and the `.gz` is deleted. That gave `lost 34 unread bytes`.
- **A file that's replaced by its own contents is printed again,** from its first line, and its unread
  part is counted as lost too. I saw it with `gunzip`, `gunzip -k` and `sed -i` on a partly read old
  file, and with a folder that was replaced by its `cp -a`.
- **`ulimit -Sn 20` isn't obeyed.** With 100 logs it had 113 descriptors open, and gave no warning.
- **A log that's a symbolic link is never read,** and its row in the account shows no problem.
- **A rotator that counts upward** is read in the wrong order, with no warning.
- **A pipe into one of the logs,** as in `manylogs logs | cat >> logs/b.log`, feeds itself for good.
