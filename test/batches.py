#!/usr/bin/env python3
"""Batches with --max-lines, on real files."""
import collections, concurrent.futures, gzip, os, re, subprocess, tempfile, time

SIZE = 10_000


def start(size, *options):
    command = [os.environ["PROGRAM"], "logs", "--once", "--state", "state", "--max-lines", str(size)]
    return subprocess.Popen(
        [*command, *options], stdout=subprocess.PIPE, stderr=subprocess.PIPE, text=True
    )


def finish(follower):
    stream, messages = follower.communicate(timeout=60)
    totals = {name: int(number) for name, number in re.findall(r"(\w+)=(\d+)", messages)}
    assert follower.returncode == 0 or ("is using" in messages and not stream), messages
    return stream.splitlines(), totals


def write(label, count):
    with open(f"logs/{label}.log", "a") as log:
        log.writelines(f"{n}\n" for n in range(written[label], written[label] + count))
    written[label] += count


def rotate_and_gzip(label, stamp):
    with open(f"logs/{label}.log", "rb") as log:
        with gzip.open(f"logs/{label}.log-{stamp}.gz", "wb", 1) as packed:
            packed.write(log.read())
    os.remove(f"logs/{label}.log")
    write(label, 1)


def take_batch():
    rows, totals = finish(start(SIZE, "--max-open", "32"))
    for row in rows:
        label, number = row.split("\t")
        assert int(number) == printed[label], row
        printed[label] += 1
    assert len(rows) == SIZE or (len(rows) < SIZE and printed == written)
    assert totals["lost_bytes"] == totals["gaps"] == totals["late_bytes"] == 0, totals


# The flood comes first, and has more than a batch for every run.
def flood_beside_a_fleet():
    fleet = [f"sc-{n}" for n in range(3000)]
    for label in ["flood", *fleet]:
        write(label, 2)
    write("packed", 100_000)
    rotate_and_gzip("packed", 0)
    for minute in range(1, 7):
        write("flood", 2 * SIZE)
        if minute == 4:
            for label in fleet:
                write(label, 1)
                rotate_and_gzip(label, minute)
        take_batch()

    for _ in range(6):
        write("flood", SIZE)
        take_batch()
    assert all(printed[label] == written[label] for label in fleet)
    assert printed["packed"] >= SIZE and printed["flood"] >= SIZE

    while printed != written:
        take_batch()


def overlapping_jobs():
    write("a", 3000)
    rows = []
    with concurrent.futures.ThreadPoolExecutor(4) as pool:
        while len(rows) < 3000:
            for batch, _ in pool.map(lambda _: finish(start(100)), range(8)):
                assert len(batch) in [0, 100]
                rows += batch
    assert sorted(rows) == sorted(f"a\t{n}" for n in range(3000))


# A stop would read on in a deleted file, but a batch has no room for that.
def held_file_is_deleted():
    write("a", 200_000)
    size = os.path.getsize("logs/a.log")
    follower = start(100_000, "--interval", "20ms", "--account", "account.tsv")
    while not os.path.exists("account.tsv"):
        assert follower.poll() is None
        time.sleep(0.02)
    os.remove("logs/a.log")

    rows, totals = finish(follower)
    assert rows == [f"a\t{n}" for n in range(100_000)]
    assert totals["read_bytes"] == sum(len(row) - 1 for row in rows)
    assert totals["read_bytes"] + totals["lost_bytes"] + totals["backlog_bytes"] == size

    rows, totals = finish(start(1))
    assert not rows and totals["read_bytes"] + totals["lost_bytes"] == size


top = os.getcwd()
for scene in [flood_beside_a_fleet, overlapping_jobs, held_file_is_deleted]:
    os.chdir(tempfile.mkdtemp(dir=top))
    os.mkdir("logs")
    written, printed = collections.Counter(), collections.Counter()
    scene()
