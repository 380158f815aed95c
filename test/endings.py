#!/usr/bin/env python3
"""A deleted file is held with unread lines, and then something goes wrong. Each of its bytes has to
be read, or else the last account has to count it as lost."""
import csv, os, signal, subprocess, tempfile, time

TEXT = "".join(f"{n}\n" for n in range(200_000))


def account():
    with open("account.tsv") as table:
        return next(csv.DictReader(table, delimiter="\t"))


def wait_until(test):
    deadline = time.monotonic() + 60
    while not test():
        assert time.monotonic() < deadline, open("err").read()
        time.sleep(0.02)


def reader_goes_away(follower):
    follower.stdout.close()
    assert follower.wait(60) == 1
    assert int(account()["lost_bytes"]) > 0


def stop_while_nobody_reads(follower):
    follower.terminate()
    assert follower.wait(60) == -signal.SIGTERM
    assert int(account()["lost_bytes"]) > 0


def folder_is_briefly_a_file(follower):
    os.rename("logs", "away")
    open("logs", "w").close()
    time.sleep(0.5)
    rows = [follower.stdout.readline() for _ in range(200_000)]
    assert "".join(row.removeprefix("a\t") for row in rows) == TEXT

    os.remove("logs")
    os.rename("away", "logs")
    with open("logs/a.log", "w") as log:
        log.write("back\n")
    assert follower.stdout.readline() == "a\tback\n"
    follower.terminate()
    assert follower.wait(60) == -signal.SIGTERM
    assert open("err").read().count("isn't a folder") == 1


top = os.getcwd()
for mishap in [reader_goes_away, stop_while_nobody_reads, folder_is_briefly_a_file]:
    os.chdir(tempfile.mkdtemp(dir=top))
    os.mkdir("logs")
    with open("logs/a.log", "w") as log:
        log.write(TEXT)
    options = "logs --interval 20ms --account account.tsv --state state"
    follower = subprocess.Popen(
        [os.environ["PROGRAM"], *options.split()],
        stdout=subprocess.PIPE, stderr=open("err", "w"), text=True,
    )
    try:
        wait_until(lambda: os.path.exists("account.tsv") and account()["held_files"] == "1")
        os.remove("logs/a.log")
        wait_until(lambda: account()["gaps"] == "1")
        mishap(follower)
    finally:
        follower.kill()

    row = account()
    assert row["backlog_bytes"] == "0", (mishap.__name__, row)
    assert int(row["read_bytes"]) + int(row["lost_bytes"]) >= len(TEXT), (mishap.__name__, row)
    if int(row["lost_bytes"]) > 0:
        assert f"lost {row['lost_bytes']} unread bytes" in open("err").read()
        assert not os.path.exists("state/positions")  # It would be ahead of the stream.
