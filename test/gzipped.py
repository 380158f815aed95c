#!/usr/bin/env python3
"""Follows real gzip files: joined, cut off, and made from 3,000 logs in one pass."""
import collections, gzip, os, signal, subprocess, threading, time

PROGRAM = os.environ["PROGRAM"]
SCOOTERS, MAX_OPEN, PASSES = 3000, 64, 3


def write(path, contents):
    with open(path, "ab") as file:
        file.write(contents)


def run_once(*options):
    run = subprocess.run([PROGRAM, *options, "--once"], capture_output=True, text=True, timeout=60)
    assert run.returncode == 0, run.stderr
    return run.stdout.replace("a\t", "").split(), run.stderr


def pack(path):
    with open(path, "rb") as plain, gzip.open(f"{path}.gz", "wb") as packed:
        packed.write(plain.read())
    os.remove(path)


def rotate_and_pack(live, old_files):
    for n in range(old_files, 0, -1):
        os.rename(f"{live}.{n}.gz", f"{live}.{n + 1}.gz")
    os.rename(live, f"{live}.1")
    write(live, b"")
    pack(f"{live}.1")


def check_joined_files():
    os.mkdir("joined")
    write("joined/a.log.3.gz", gzip.compress(b"one\n"))
    write("joined/a.log.2.gz", gzip.compress(b"two\n") + gzip.compress(b"three\n"))
    write("joined/a.log.1", b"four\n")
    write("joined/a.log", b"five\n")
    lines, summary = run_once("joined")
    assert lines == ["one", "two", "three", "four", "five"], lines
    assert "read_bytes=24 " in summary and "gaps=0" in summary, summary


def check_downtime():
    os.mkdir("down")
    write("down/a.log", b"one\n")
    assert run_once("down", "--state", "down-state")[0] == ["one"]
    for old_files, line in enumerate([b"two\n", b"three\n"]):
        write("down/a.log", line)
        rotate_and_pack("down/a.log", old_files)
    write("down/a.log", b"four\n")
    lines, summary = run_once("down", "--state", "down-state")
    assert lines == ["two", "three", "four"], lines
    assert "read_bytes=19 backlog_bytes=0 late_bytes=0 lost_bytes=0 gaps=0" in summary, summary
    assert run_once("down", "--state", "down-state")[0] == []


def check_cut_off_file():
    os.mkdir("cut")
    write("cut/a.log.1.gz", gzip.compress(b"one\ntwo\nthree\n", 0)[: -len("ee\n") - 8])
    write("cut/a.log", b"four\n")
    start = time.monotonic()
    lines, summary = run_once("cut")
    assert 5 <= time.monotonic() - start < 10
    assert lines == ["one", "two", "four"] and "a.log.1.gz" in summary and "gaps=1" in summary


def check_fleet():
    os.mkdir("fleet")
    labels = [f"sc-{n}" for n in range(SCOOTERS)]
    written, seen, faults = collections.Counter(), collections.Counter(), []

    def add_line(label):
        write(f"fleet/{label}.log", f"{label} {written[label]}\n".encode())
        written[label] += 1

    def read_stream():
        for row in follower.stdout:
            label, text = row.rstrip("\n").split("\t")
            if text != f"{label} {seen[label]}":
                faults.append(f"expected line {seen[label]} of {label}, but got {text}")
            seen[label] += 1

    def catch_up():
        deadline = time.monotonic() + 120
        while seen != written:
            assert not faults and follower.poll() is None and time.monotonic() < deadline, faults[:5]
            assert len(os.listdir(f"/proc/{follower.pid}/fd")) <= MAX_OPEN
            time.sleep(0.01)

    for label in labels:
        add_line(label)
    command = [PROGRAM, "fleet", "--max-open", str(MAX_OPEN), "--interval", "20ms"]
    follower = subprocess.Popen(command, stdout=subprocess.PIPE, stderr=open("err", "w"), text=True)
    try:
        threading.Thread(target=read_stream, daemon=True).start()
        catch_up()
        for old_files in range(PASSES):
            for label in labels:
                add_line(label)
                rotate_and_pack(f"fleet/{label}.log", old_files)
                add_line(label)
            catch_up()
        follower.terminate()
        assert follower.wait(30) == -signal.SIGTERM
    finally:
        follower.kill()

    summary = open("err").read()
    assert not faults and seen == written, faults[:5]
    assert "late_bytes=0 lost_bytes=0 gaps=0" in summary and "problems=0" in summary, summary


check_joined_files()
check_downtime()
check_cut_off_file()
check_fleet()
