#!/usr/bin/env python3
"""Holding by risk saves lines on real files: 300 equally busy logs, of which 5 keep no old file."""
import os, re, signal, subprocess, threading, time

SCOOTERS, MAX_OPEN, LEARNING_ROUNDS, ROUNDS = 300, 32, 4, 20
LABELS = [f"sc-{n}" for n in range(SCOOTERS)]
BRIEF = LABELS[30::60]


def write(folder, label, text):
    with open(f"{folder}/{label}.log", "a") as log:
        log.write(f"{text}\n")


def make_logs(folder):
    """Each log has as much history to read. The safe ones' old files show an hourly rotation."""
    os.mkdir(folder)
    for label in LABELS:
        for hours in [2, 1]:
            write(folder, label, f"old {'.' * 10_000}")
            if label not in BRIEF:
                path = f"{folder}/{label}.log.{hours}"
                os.rename(f"{folder}/{label}.log", path)
                os.utime(path, (time.time() - 3600 * hours,) * 2)
        write(folder, label, "after 0")


def play_round(folder, number):
    for label in LABELS:
        write(folder, label, f"before {number}")
        if label in BRIEF:
            os.remove(f"{folder}/{label}.log")
        write(folder, label, f"after {number}")


def start(folder, max_open):
    """The lowest limit is refused now and then, when the runtime's threads start in another order."""
    options = f"{folder} --max-open {max_open} --interval 20ms --account {folder}.tsv"
    for _ in range(20):
        follower = subprocess.Popen(
            [os.environ["PROGRAM"], *options.split()],
            stdout=subprocess.PIPE, stderr=open(f"{folder}.err", "w"), text=True,
        )
        while follower.poll() is None and not os.path.exists(f"{folder}.tsv"):
            time.sleep(0.02)
        if "too low" not in open(f"{folder}.err").read():
            break
    return follower


def follow(folder, max_open):
    """Returns the lines that were missed once the habits were known, and the account."""
    make_logs(folder)
    follower = start(folder, max_open)
    printed = set()

    def read_stream():
        for line in follower.stdout:
            printed.add(tuple(line.rstrip("\n").split("\t")))

    def wait_for_round(number):
        deadline = time.monotonic() + 60
        while not all((label, f"after {number}") in printed for label in LABELS):
            assert follower.poll() is None and time.monotonic() < deadline, (folder, number)
            time.sleep(0.02)

    try:
        threading.Thread(target=read_stream, daemon=True).start()
        wait_for_round(0)

        # The follower is stopped for each round, so only a handle can save a line that's deleted.
        for number in range(1, ROUNDS + 1):
            follower.send_signal(signal.SIGSTOP)
            os.waitpid(follower.pid, os.WUNTRACED)
            play_round(folder, number)
            follower.send_signal(signal.SIGCONT)
            wait_for_round(number)

        follower.terminate()
        assert follower.wait(30) == -signal.SIGTERM
    finally:
        follower.kill()

    counted = range(LEARNING_ROUNDS + 1, ROUNDS + 1)
    missed = {(label, f"before {number}") for label in LABELS for number in counted} - printed
    header, *rows = [line.rstrip("\n").split("\t") for line in open(f"{folder}.tsv")]
    return missed, {row[0]: dict(zip(header, row)) for row in rows}


def lowest_limit():
    """It leaves no handle spare."""
    command = [os.environ["PROGRAM"], ".", "--max-open", "1"]
    refusals = [subprocess.run(command, capture_output=True, text=True) for _ in range(30)]
    return min(int(re.search(r"it takes (\d+)", each.stderr)[1]) for each in refusals)


missed, account = follow("held", MAX_OPEN)
assert not missed, sorted(missed)

# With no handles, the same lines do get lost, and the account says whose.
missed, account = follow("unheld", lowest_limit())
assert len(missed) == len(BRIEF) * (ROUNDS - LEARNING_ROUNDS), len(missed)
for label in LABELS:
    losses = sum(loser == label for loser, _ in missed)
    gaps = int(account[label]["gaps"])
    assert gaps >= losses if label in BRIEF else gaps == losses == 0, (label, losses, gaps)
print(f"holding saved {len(missed)} lines")
