#!/usr/bin/env python3
"""A run with --once prints what was there when it began, and ends, whatever happens meanwhile."""
import os, shutil, subprocess, tempfile, time

LINES = 100_000


def write(count):
    global written
    with open("logs/a.log", "a") as log:
        log.writelines(f"{n}\n" for n in range(written, written + count))
    written += count


# One of these is called each time that the reader has had 10,000 lines.
def outpace_the_reader(_):
    write(20_000)


def copy_and_truncate(count):
    shutil.copyfile("logs/a.log", f"logs/a.log-{count}")
    os.truncate("logs/a.log", 0)
    write(10)


def rotate_to_stamp(count):
    os.rename("logs/a.log", f"logs/a.log-{count}")
    write(10)


def rotate_to_number(count):
    for n in range(count // 10_000 - 1, 0, -1):
        os.rename(f"logs/a.log.{n}", f"logs/a.log.{n + 1}")
    os.rename("logs/a.log", "logs/a.log.1")
    write(10)


def rename_out_of_pattern(count):
    if count == 10_000:
        os.rename("logs/a.log", "logs/a.old")
    write(10)


def check(change, interval):
    global written
    os.chdir(tempfile.mkdtemp(dir=top))
    os.mkdir("logs")
    written = 0
    write(LINES)
    command = [os.environ["PROGRAM"], "logs", "--once", "--interval", interval]
    follower = subprocess.Popen(command, stdout=subprocess.PIPE, stderr=open("err", "w"), text=True)
    try:
        count = 0
        for row in follower.stdout:
            assert row == f"a\t{count}\n" and count < 2 * LINES, (change.__name__, interval, row)
            count += 1
            if count % 10_000 == 0:
                change(count)
                time.sleep(0.02)
        assert follower.wait(60) == 0 and count >= LINES, (change.__name__, interval, count)
    finally:
        follower.kill()


top = os.getcwd()
for change in [
    outpace_the_reader, copy_and_truncate, rotate_to_stamp, rotate_to_number, rename_out_of_pattern
]:
    for interval in ["5ms", "1h"]:
        check(change, interval)
