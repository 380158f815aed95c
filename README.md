# manylogs

Follows thousands of rotating logs with a few dozen file descriptors, and prints their lines as one
labeled stream. It learns how fast each log grows and when it rotates, and keeps open the files that
are likeliest to be deleted with unread lines. It visits the rest in turns, and finds renamed files
again by their inode, birth time and bytes. It runs on Linux.

## Running it

    stet release -o out/manylogs

    mkdir -p /tmp/scooters
    echo 'unlocked' > /tmp/scooters/sc-17.log.1
    echo 'parked' > /tmp/scooters/sc-17.log
    out/manylogs /tmp/scooters --once --max-open 32 --account /tmp/account.tsv

That prints each line after its log's name and a tab, and a summary on standard error:

    sc-17	unlocked
    sc-17	parked

Without `--once` it goes on until it gets SIGINT, SIGTERM or SIGHUP.

| Option | Meaning |
|-|-|
| `--max-open N` | The most descriptors that the whole process may have open, 256 by default. About 17 go to running it, and the rest to holding logs |
| `--interval DURATION` | The pause between surveys of the folder, 1s by default |
| `--account FILE` | Keeps the table below in FILE, and replaces it after each survey |
| `--state FOLDER` | Keeps positions and habits there, and goes on from them. Without it, each run starts at the oldest file |
| `--once` | Prints what's there now, and exits |

A log is `NAME.log`, and its older files are `NAME.log.1`, `NAME.log.2` and so on, or have a stamp,
as in `NAME.log-20270109`. It may be rotated by renaming, by deleting, or by copying and truncating.
Compressed files aren't read. NOTES.md has the finer rules.

The exit code is 1 for a failure, and 2 for a wrong option. Losses don't change it.

## The account

It has a row for each log, with tabs between the fields. Losses also go to standard error as they're
found.

| Column | Meaning |
|-|-|
| `read_bytes` | What has been read for the stream |
| `backlog_bytes` | What has been seen, and is waiting to be read |
| `late_bytes` | What's in older files that turned up too late to be printed in order |
| `lost_bytes` | What was seen, and vanished unread |
| `gaps` | How many times lines could have come and gone without being seen |
| `suspected_bytes` | An estimate of what the gaps hid, from the log's usual pace |
| `held_files` | How many of its files are being kept open |
| `bytes_per_second`, `rotation_seconds` | Its habits, or 0 until they're known |
| `problem` | Why its files can't be read, or `-` |

## What's proved

- **The limit.** No more logs are held open than the number of spare handles. The ceiling that's
  given to the kernel, plus the descriptors already above it, is within the limit, and the kernel
  enforces that ceiling. Working out how many handles are spare is only tested.
- **Turns.** If any log is waiting, one gets a turn. Each turn brings every other waiting log nearer
  to its own, and puts the log that had it behind them all. That a turn reads at most 64 KiB, and
  that a log with lines asks for one, is only tested.
- **Order.** A file isn't picked for reading while a file before it in its log has unread bytes,
  apart from late ones. Putting the files in the right order is only tested.
- **Reused inodes.** A turn only reads on from a position if the file has the same identity and birth
  time, and the same hashes of its opening bytes and of the bytes before that position. Moving a
  position to a truncated file's copy is only tested.
- **Losses.** When files are written off, every unread byte of theirs is counted as lost, and a held
  file with unread bytes isn't among them. Noticing gaps, and the table itself, are only tested.
- **Holding.** Given the risks, a file is only passed over for files that are at least as much at
  risk, or because its log has had its allowance. The risks are a forecast, which is only tested.

## What's tested

src/races.tests rotates logs at random between any two of the follower's calls, on a fake file system
that reuses inodes. It checks that lines come once and in order, that all of them come if no file is
deleted, and that otherwise the account shows a loss or a gap. The last needs birth times.

The scripts in test/ run the built program on real files: 3,000 rotating logs and a flood with 32
descriptors, deleted files, a stalled reader and restarts.

Measured by hand on ext4, it reads 10,000 logs of five files each in 2 s with 70 MB of memory, and
one 1 GB log in under a second. Surveying those 50,000 files every second takes a sixth of a core.
