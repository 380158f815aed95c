# manylogs

Follows thousands of rotating logs with a few dozen file descriptors, and prints their lines as one
labeled stream. It learns how fast each log grows and when it rotates, and keeps open the files that
are likeliest to be deleted with unread lines. It visits the rest in turns, and finds renamed files
again by their inode, birth time and bytes. It runs on Linux.

## Running it

    stet release -o out/manylogs

    mkdir -p /tmp/scooters
    echo 'unlocked' > /tmp/scooters/sc-17.log.1
    echo 'parked' > /tmp/scooters/sc-17.log
    out/manylogs /tmp/scooters --once --max-open 32 --account /tmp/account.tsv

That prints each line after its log's name and a tab, and a summary on standard error:

    sc-17	unlocked
    sc-17	parked

Without `--once` it goes on until it gets SIGINT, SIGTERM or SIGHUP.

| Option | Meaning |
|-|-|
| `--max-open N` | The most descriptors that the whole process may have open, 256 by default. About 17 go to running it, and the rest to holding logs |
| `--interval DURATION` | The pause between surveys of the folder, 1s by default |
| `--account FILE` | Keeps the table below in FILE, and replaces it after each survey |
| `--state FOLDER` | Keeps positions and habits there, and goes on from them. Without it, each run starts at the oldest file |
| `--once` | Prints what's there now, and exits |
| `--max-lines N` | With `--once`, exits as soon as N lines have been printed. N is a whole number, 1 or more |

A soft limit on open files, as `ulimit -Sn 32` sets, isn't obeyed, because the runtime raises it
before the program starts. Use `--max-open 32` instead, or a hard limit.

A log is `NAME.log`, and its older files are `NAME.log.1`, `NAME.log.2` and so on, or have a stamp,
as in `NAME.log-20270109`. It may be rotated by renaming, by deleting, or by copying and truncating.
An old file may be gzipped, as in `NAME.log.2.gz`. Other compressions aren't read. NOTES.md has the
finer rules.

The exit code is 1 for a failure, and 2 for a wrong option. Losses don't change it.

## Uploading in batches

`--once --state FOLDER --max-lines N` prints the next N lines of the stream, or all that there are
if that's fewer. Each line of output counts, even an empty one or a piece of a long one. The rest
stay in `backlog_bytes`, and the next run goes on from there, with any N or none. Don't use `head`
for this, since the lines that it drops count as read.

This job uploads up to 10,000 lines. They count as read once they're printed, so it keeps a batch
until its upload has succeeded, and takes no new one before then.

    #!/bin/sh
    cd /var/lib/scooter-upload || exit
    if [ ! -s batch.tsv ]; then
      manylogs /var/log/scooters --once --state state --max-lines 10000 > batch.tsv
    fi
    if [ -s batch.tsv ]; then
      curl --fail --silent --show-error --data-binary @batch.tsv "$UPLOAD_URL" && rm batch.tsv
    fi

Have cron run it every minute, with a lock so that a slow upload doesn't overlap the next:

    * * * * * flock -n /var/lib/scooter-upload/lock upload-scooter-logs

The logs take turns across batches, so a chatty scooter can't fill them all. No file is held between
runs, so the batches have to keep up with the rotation: what's deleted unread is lost, and counted.
A batch that goes on in a `.gz` has to unpack it as far as its place first, and may wait for that
with half of its lines still to come.

## Gzipped files

When a file is gzipped, reading goes on from the same place. A `.gz` that ends early holds up its
log until it has gone 5 s unchanged. If it's damaged, its whole lines are printed, it's named on
standard error, and it counts as one gap.

A `.gz` is only known by its bytes. It's taken for a file that has just vanished if it has that
file's first 1,024 bytes, and the 256 before the place that it was read to. If several files fit,
it's the one with the most checked bytes, and then the oldest. A `.gz` that's too short for those
checks is judged by its first 1,024 bytes, or if it has fewer, by its first 16 lines.

**The limit** is files that repeat all of the checked bytes, such as one that was last seen with
only a banner. If such a file's own `.gz` is deleted too, a later one is taken for it. Then its
first lines may be skipped, lines may be repeated or out of order, and a loss may go uncounted. With
a banner of over 1,024 bytes, `lost_bytes` may be too high even if nothing is deleted.

Each `.gz` is unpacked twice, once to measure it and once to print it, and its own log waits for the
first pass. After a restart, one that was partly read is unpacked again as far as its place.

## The account

It has a row for each log, with tabs between the fields. Losses also go to standard error as they're
found. A gzipped file counts in unpacked bytes, but until it has been measured, its size on disk
stands in for those.

| Column | Meaning |
|-|-|
| `read_bytes` | What has been read for the stream |
| `backlog_bytes` | What has been seen, and is waiting to be read |
| `late_bytes` | What's in older files that turned up too late to be printed in order |
| `lost_bytes` | What was seen, and vanished unread |
| `gaps` | How many times lines could have come and gone without being seen |
| `suspected_bytes` | An estimate of what the gaps hid, from the log's usual pace |
| `held_files` | How many of its files are being kept open |
| `bytes_per_second`, `rotation_seconds` | Its habits, or 0 until they're known |
| `problem` | Why its files can't be read, or `-` |

## What's proved

A *survey* lists the folder to find what has changed. A *turn* reads some of one log's lines. A file
is *held* while it's kept open, and *late* if it turned up after a newer one had been begun.

The proofs are about single steps, such as one survey or one turn. That a whole run prints every
line once and in order is only tested. So are these, which the rules below rely on:

- reading the right bytes from the disk, and unpacking them rightly
- noticing new files, and telling which file is which after it's renamed, copied or gzipped
- getting each turn's lines to standard output, and escaping their label
- saving the state and going on from it, and writing the account

The rules:

- **The limit.** Before the folder is opened, the kernel is given a limit on open files, which it
  then enforces. That limit allows for inherited descriptors, and no more logs are held than there
  are spare handles. Taking the limit from `--max-open`, and counting the descriptors that are in
  use or spare, are only tested.
- **Turns.** After a survey, each log with something ready to read is waiting for a turn. Each turn
  brings every other waiting log nearer to its own, and the log that had it goes to the back. A turn
  reads a limited amount, and if it finds its file it makes progress, unless only half a line is
  left. While files can be found and read, a log with more to read goes on waiting. That turns keep
  being given, even while another log's file is missing, unreadable or being unpacked, is only
  tested. So are their size of 64 KiB, and fairness from one batch to the next.
- **Batches.** A batch of N lines never gives out more than N, and the step that writes them adds
  none. That a run has one batch, with the N that was asked for, and doesn't end before that's full
  or it has caught up, is only tested.
- **Each once.** A turn prints exactly the bytes that it moves past, with the log's label, even if a
  batch cuts it short. It only ends within a line at the end of a file that its writer has left, or
  if that line fills the turn. A survey leaves a file's position as it is, or at the end of its copy
  if that's shorter. That a known file is never taken for a new one, and read again, is only tested.
- **Order.** A long line that has been begun is finished first. Otherwise a file isn't read while an
  earlier one of its log has unread bytes, unless that one is late. A new file goes just before the
  first that's newer, and is late if, and only if, a later one has been begun. Telling which files
  are newer, keeping the known ones in order, and where a `.gz` goes, are only tested.
- **Reused inodes.** A turn only goes on in a plain file that has the same inode and birth time, and
  the same hashes of its opening bytes and of those just before the position. A file that has only
  been added to passes those checks. One that's seen to be new starts at its first byte, unless it's
  taken for a copy. That surveys make the same checks is only tested. Without birth times, a new
  file with the same inode and checked bytes can pass for the old one, as NOTES.md says.
- **Losses.** A survey never lowers the total of a log's waiting, late and lost bytes, unless its
  saved state was damaged. Giving up on a file whose writer wasn't seen to leave it makes a gap, and
  so does going on in a plain copy. Unless it's killed or crashes, a run ends by letting go of its
  files and adding up its totals. The other gaps and the estimates are only tested. It isn't proved
  that every loss is noticed, or that what's counted as lost really was, and REVIEWS.md has cases
  where each fails.
- **Deleted files.** A held file with unread bytes stays held through surveys and turns, unless it's
  judged to have been truncated or rewritten, or its name still led to it just before it was let go.
  That lasts until the run ends, which a full batch makes it do. Judging that a file was truncated
  and refilled with the same bytes, and that measuring a `.gz` lets none go, are only tested.
- **Gzipped files.** Each step of unpacking is limited in size. A `.gz` that takes a plain file's
  place goes on from that file's position, or from its own end if that's sooner, and the unread
  bytes that it lacks are counted as lost. It only takes that place at once if the file has
  vanished, and was empty or has the same checked bytes. Newly found damage makes one gap. Finding
  the damage, the 5 s wait, a `.gz` that's too short to check or is made from a held or live file,
  and states from older releases, are only tested.
- **Holding.** In choosing files to hold, one is only passed over for files that are at least as
  much at risk, or because its log has had its share of the handles. Forecasting the risks, working
  out the shares and how many handles are free, and opening the chosen files, are only tested.

## What's tested

src/races.tests rotates logs at random between any two of the follower's calls, on a fake file
system that reuses inodes, with and without birth times. Files may begin with the same banner, lines
may take several turns, and the follower may be stopped or killed and go on from its saved state.
Against what was really written, it checks that:

- lines come once and in order, and all of them come if no file is deleted
- no line is missing that was there when the follower caught up, or was in a held file that was
  deleted
- after each survey, the bytes that are read, waiting or lost add up to those that it could see
- each time that bytes vanish unseen, there's a new gap
- with birth times, a renamed log has no gap if each deleted file had been seen to be left

Without birth times, or in a log that's copied and truncated, files that begin alike can't always be
told apart (see NOTES.md). There the test doesn't insist on a gap or an exact count for a file that
may have been seen before it had anything of its own. It only tries short banners there. One that's
written by itself is only tried with birth times and undisturbed surveys, and then just the lines
after it are checked, which may end up late.

The same races are run with gzip: at once, a rotation later, or straight from the live file. There
the account has estimates, so just the lines are checked, and that no loss is silent. If files are
deleted, each begins with a line of its own, because of the limit above.

They're also run in batches of a few lines, with a stop and a restart after each. Another generated
test checks that batches of mixed sizes are full until the lines run out, and that no log, plain or
gzipped, is left out of more batches in a row than there are logs.

Other generated tests write to a log between its copying and its truncating, move files and inodes
between logs, mix stamps with numbers, and add a second writer during long lines.

The scripts in test/ run the built program on real files: 3,000 rotating logs and a flood with 32
descriptors, deleted files, a reader that stalls or leaves, restarts, `--once` on a busy log, 3,000
logs that are gzipped in one pass, a `.gz` of 5 GB with a restart near its end, and batches from a
flood beside 3,000 logs, from overlapping jobs and from a file that's deleted meanwhile. In
test/holding.py, 300 equally busy logs share about 15 handles, and five of them keep no old file.
Once their habits are known, those five mustn't lose a line, though they do without the handles.

Measured by hand on ext4, it reads 10,000 logs of five files each in 2 s with 70 MB of memory, and
one 1 GB log in under a second. Surveying those 50,000 files every second takes a sixth of a core.
Catching up on one log takes time that grows with the square of its number of files: 0.7 s for
10,000, and 5 s for 30,000.

A `.gz` of 5 GB takes about 12 s and 5 MB. Each log that's in the middle of a `.gz` takes about
300 kB, so 3,000 at once take 900 MB.

A batch of 10,000 lines takes 1 to 2 s from those 50,000 files, and about as long from near the end
of a `.gz` of 5 GB that packs very well.
