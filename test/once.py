#!/usr/bin/env python3
"""A run with --once prints what was there when it began, and ends, whatever happens meanwhile."""
import os, shutil, subprocess, tempfile, time

LINES = 100_000


def write(count):
    global written
    with open("logs/a.log", "a") as log:
        log.writelines(f"{n}\n" for n in range(written, written + count))
    written += count


# One of these is called each time that the reader has had 10,000 lines.
def outpace_the_reader(_):
    write(20_000)


def copy_and_truncate(count):
    shutil.copyfile("logs/a.log", f"logs/a.log-{count}")
    os.truncate("logs/a.log", 0)
    write(10)


def check(change, interval):
    global written
    os.chdir(tempfile.mkdtemp(dir=top))
    os.mkdir("logs")
    written = 0
    write(LINES)
    command = [os.environ["PROGRAM"], "logs", "--once", "--interval", interval]
    follower = subprocess.Popen(command, stdout=subprocess.PIPE, stderr=open("err", "w"), text=True)
    try:
        count = 0
        for row in follower.stdout:
            assert row == f"a\t{count}\n" and count < 2 * LINES, (change.__name__, interval, row)
            count += 1
            if count % 10_000 == 0:
                change(count)
                time.sleep(0.02)
        assert follower.wait(60) == 0 and count >= LINES, (change.__name__, interval, count)
    finally:
        follower.kill()


top = os.getcwd()
check(outpace_the_reader, "5ms")
check(copy_and_truncate, "1h")
