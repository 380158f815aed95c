# Reviews

## 2027-01-09, of e18c21e

### What I tried
I ran the built program on ext4, and checked its output against what had been written.

- Over 40,000 random histories of up to three logs, read in batches that shared a state. They mixed
  renaming and copytruncate, numbers and stamps, gzip at once, later or half done, deleted and empty
  files, banners, repeated lines, long and unfinished lines, and runs in the middle of a rotation.
- 3,200 more in which the logs rotated while a batch or the follower ran, with as few as 18
  descriptors, and some with slowed system calls.
- By hand: wrong values of `--max-lines`, odd names, links, FIFOs, replaced files and folders,
  damaged `.gz` files, times from 1901 to 2440, full and closed outputs, kills, and the upload job.
- 30,000 logs took 1.5 s, and one log with 8,760 `.gz` files took 8 s.

No batch printed more than N lines. In the random histories, no line was skipped, repeated or out of
order, or lost without warning, except in cases that NOTES.md or README.md names. I didn't try a file
system without birth times, or an unreadable file.

### Bugs
1. **The state isn't saved within 10 s of printing, with `--once` or with a long `--interval`.**
   - Input: `seq 3000000 > logs/a.log`, and then `manylogs logs --once --state state`, into a reader
     that takes 300 kB a second. Kill it with SIGKILL after 30 s, and run it again.
   - Right answer: about the last 10 s of lines come again, at most. NOTES.md says that the state is
     saved "within 10 s of printing". Without `--once`, the second run does begin at line 708,659.
   - What it did: `state` was still empty, and the second run began at line 1. So all 1,011,110
     lines that had been delivered came again.
   - Likewise, `echo 1 > logs/a.log` and `manylogs logs --state state --interval 1m` print the line
     at once. After 30 idle seconds nothing has been saved, and after a kill the line comes again.
2. **README.md's upload job uploads half a line when the disk fills, and reports success.**
   - Input: `seq -f 'battery %g' 100 > a.log`. Run the job with room for only 1,024 bytes of
     `batch.tsv` (I used `ulimit -f 1; trap '' XFSZ`, and a `curl` that prints what it's given).
     Then run it again with room.
   - Right answer: the store gets only lines that a scooter wrote. `manylogs` failed and saved no
     position, so nothing from that run needed uploading.
   - What it did: it uploaded 79 lines and then `a<TAB>batt`, and exited with 0. The next run
     uploaded all 100, so the store had a made-up line, and 79 lines twice.
3. **Bytes are counted as lost though every line is printed.** The last ticket's closing note
   reported this, and it's still there. I saw it in the fake folder, and not on real files.
   - Input: copytruncate with stamps and delayed gzip, rotating during a survey. In src/races.tests,
     call `play` with `kept: rotations`, `:delayed`, `batch_size: none` and `Race { seed: 9, pace: 1,
     calm: 1, max_held: 5, style: :copied_to_stamp, banner: :absent, has_long_lines: true,
     has_birth_times: true, is_restarted: true }`.
   - Right answer: `lost_bytes` is 0, since it's for what "vanished unread", and nothing did.
   - What it did: it printed every line once and in order, but said `b: lost 10 unread bytes`.

### For the owner to decide
NOTES.md or README.md names each of these. I saw each happen, and it could hurt a user.

Lines that go missing with `lost_bytes=0 gaps=0`:
- **Copytruncate of a log that was last seen empty.** If lines are written, and their copy is
  rotated away before the next run, nothing shows it, though there are new, empty old files.
- **Copytruncate of a log that repeats itself.** `a.log` has `ok`, which is printed. It's copied to
  `a.log.1` and truncated, and gets `ok` again. That second line never comes. With a banner of over
  1,024 bytes, a first line that was as long as the last file's, and ended alike, was skipped too.
- **A banner and gzip.** `a.log` has just `boot`, which is printed. It gets more lines, and is
  rotated until its own `.gz` is deleted. A later `.gz` that begins with `boot` is taken for it.
- **A plain file and a different `.gz` with the same name.** The lines of `a.log.1.gz` aren't printed
  or in the account while `a.log.1` is there, nor when both are deleted.
- **A file that's made and deleted between two runs,** while the one before it stays. The same goes
  for a second writer's line in an old file that's then deleted.

Others:
- **A batch can lose what a plain `--once` would save.** With 200,000 lines in `a.log`, which is
  deleted during the run, `--max-lines 100000` loses the other half, and counts it. Without the
  option they all come. The ticket says that ending at N makes "no loss by itself".
- **Batches can report a loss of lines that were uploaded.** A finished `b.log.1` is gzipped, another
  log fills the next batch, and the `.gz` is deleted. That gave `lost 34 unread bytes`.
- **A file that's replaced by its own contents is printed again,** from its first line, and its unread
  part is counted as lost too. I saw it with `gunzip`, `gunzip -k` and `sed -i` on a partly read old
  file, and with a folder that was replaced by its `cp -a`.
- **`ulimit -Sn 20` isn't obeyed.** With 100 logs it had 113 descriptors open, and gave no warning.
- **A log that's a symbolic link is never read,** and its row in the account shows no problem.
- **A rotator that counts upward** is read in the wrong order, with no warning.
- **A pipe into one of the logs,** as in `manylogs logs | cat >> logs/b.log`, feeds itself for good.

## 2027-01-09, of dfcee31, a second look

### What I tried
I looked where the review above didn't, with the built program on ext4. The code hasn't changed
since, and I didn't try its bugs again.

- 1,800 random histories that began under one of three older releases, and went on from its state.
- 1,500 without birth times, by making `statx` fail, and 600 in which signals stopped the program
  while logs rotated, with a slow reader and as few as 19 descriptors. The only lines missed
  without warning were deleted before the first run, or are the first case for the owner below.
- By hand: unreadable files and a state that can't be saved (by injected errors), names that aren't
  UTF-8, a closed or full standard error, huge intervals, `savelog`, and the cases below.
- 30,000 small `.gz` files took 2 s. 3,000 files of one log that were gzipped at once took 1 s, and
  a `.gz` of a million members took less.

### Bugs
Below, *run* means `manylogs logs --once --state state`, and the other commands are given in logs/.

1. **When a log goes from hourly to daily stamps, its lines come out of order, or never.** These are
   logrotate's two default stamps, as in `a.log-2027010823` and `a.log-20270109`.
   - Input: `echo one | gzip > a.log-2027010823.gz; echo two > a.log`, and run. Then
     `echo three >> a.log; mv a.log a.log-20270109; gzip a.log-20270109; echo four > a.log`, and run.
   - Right answer: `three` and `four`, by rules 3 and 7. The 9th is after 23:00 on the 8th, and the
     names sort that way too.
   - What it did: it printed only `four`, with `late_bytes=10 gaps=1`. Each later day's rotation left
     out its unread lines too. A first run on plain files, with `one` in the hourly file, `two` in
     the daily one and `three` in `a.log`, printed `two`, `one`, `three` with no warning.
2. **Cutting an unfinished line off a log prints the whole file again.** A writer may do that after
   a failed write or a crash.
   - Input: `printf 'one\ntwo\nthr' > a.log`, and run. Then `truncate -s 8 a.log`, and run.
   - Right answer: no lines, by rule 3. It's the same file, and every byte that was read is in place.
   - What it did: it printed `one` and `two` again, with `lost_bytes=3 gaps=1`. A running follower
     repeated 100,000 lines in this way. It does the same with a partly read old file.
3. **A second hard link to a log makes its lines come twice.**
   - Input: `printf 'one\ntwo\n' > a.log; ln a.log current`, and run. Then
     `cp a.log a.log.1; : > a.log`, and run.
   - Right answer: no lines, by rule 3, as happens without the link.
   - What it did: it printed `one` and `two` again, and repeated the next file at the next rotation.
     A running follower repeats them too. Renaming and gzipping a linked file (`gzip -f`) also
     repeated it, with `gaps=0`.
4. **Shredding an old file prints random bytes as the scooter's lines.** logrotate's `shred` option
   deletes files in this way. A survey has to come between the overwriting and the deleting.
   - Input: `seq 3 > a.log`, and run. Then
     `mv a.log a.log.1; : > a.log; gzip -k a.log.1; shred a.log.1`, and run. Then `rm a.log.1`, and run.
   - Right answer: no lines and no loss, by rules 3 and 7. The scooter wrote nothing more.
   - What it did: it printed about 4 kB of random bytes under `a`, then `1`, `2` and `3` again, and
     reported a loss. If a newer file has been begun, there's just a false `lost 4096 unread bytes`.
     With `shred -u` on 1,500 logs under a running follower, I saw no random lines. But both tries
     had over 150 gaps, and one had `lost_bytes=219486`, though every line had been printed.
5. **A renamed log's lines come again, under the other label, once they're gzipped.**
   - Input: `printf 'one\ntwo\n' > a.log`, and run. `mv a.log b.log`, and run. Then
     `mv b.log b.log.1; gzip b.log.1`, and run.
   - Right answer: no lines. NOTES.md says that a known file "stays with its log" under any name,
     and rule 7 says that gzipping never makes a line come twice.
   - What it did: it printed `one` and `two` again, as `b`, with `gaps=1`. So does a running follower.
6. **A first batch from many gzipped logs takes longer than the upload job's minute.**
   - Input: 3,000 logs, each with a `.log.1.gz` of 1.6 MB that unpacks to 47 MB. Run with
     `--max-lines 10000`.
   - Right answer: the batch in seconds. One such log gives it in under 0.1 s.
   - What it did: it printed the batch after 74 s. The next two took 0.7 s each.

### For the owner to decide
NOTES.md or README.md names each of these, or they may be wanted. I saw each happen.

- **Without birth times, a log that was last seen empty loses lines silently.** It gets a line and is
  deleted, and the next `a.log` gets its inode. The account has `lost_bytes=0 gaps=0`.
- **One unreadable old file stops its log, even if it had been read to its end.** `--once` names it
  and says `problems=1`, but exits with 0, and the new lines aren't in `backlog_bytes`. If the log
  had never been readable, files that were rotated away meanwhile leave no gap or loss afterwards.
- **One run on an empty folder forgets every position,** as it might before a disk is mounted. When
  the same files are back, they're all printed again.
- **Copytruncate under a writer that doesn't append prints the hole.** After 7 MB had been rotated,
  one new line came as 106 rows, with 7 MB of zero bytes.
- **Memory grows with the number of logs that have a `.gz` to read.** One batch from 10,000 such logs
  took 2 GB.
