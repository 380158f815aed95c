#!/usr/bin/env python3
"""Follows 3,000 real logs with 32 descriptors, while they rotate and one scooter floods."""
import os, random, resource, signal, subprocess, threading, time

SCOOTERS, MAX_OPEN, LINES, LINES_PER_FILE = 3000, 32, 20, 6
FLOOD_LINES = 2_000_000
STYLES = ["numbered", "stamped", "copied"]


class Scooter:
    """Writes numbered lines, and keeps every old file, so none of them may be lost."""

    def __init__(self, label, style):
        self.label, self.style, self.path = label, style, f"logs/{label}.log"
        self.lines = self.rotations = 0

    def write(self):
        with open(self.path, "a") as log:
            log.write(f"{self.label} {self.lines}\n")
        self.lines += 1
        if self.lines % LINES_PER_FILE == 0:
            self.rotate()

    def rotate(self):
        self.rotations += 1
        if self.style == "stamped":
            return os.rename(self.path, f"{self.path}-{20270100 + self.rotations}")
        for n in range(self.rotations - 1, 0, -1):
            os.rename(f"{self.path}.{n}", f"{self.path}.{n + 1}")
        if self.style == "numbered":
            return os.rename(self.path, f"{self.path}.1")
        with open(self.path) as log, open(f"{self.path}.1", "w") as copy:
            copy.write(log.read())
        os.truncate(self.path, 0)


def wait_until(test):
    deadline = time.monotonic() + 120
    while not test():
        assert follower.poll() is None and time.monotonic() < deadline, open("err").read()
        time.sleep(0.05)


def read_stream():
    global flood_before_last_hello
    for line in follower.stdout:
        label, text = line.rstrip("\n").split("\t")
        if text != f"{label} {seen[label]}":
            faults.append(f"expected line {seen[label]} of {label}, but got {text}")
        seen[label] += 1
        if label != "flood" and seen[label] == 1:
            flood_before_last_hello = seen["flood"]


def watch_descriptors():
    global most_open
    while not is_stopping.wait(0.001):
        most_open = max(most_open, len(os.listdir(f"/proc/{follower.pid}/fd")))


os.mkdir("logs")
scooters = [Scooter(f"sc-{n}", STYLES[n % 3]) for n in range(SCOOTERS)]
for scooter in scooters:
    scooter.write()
with open("logs/flood.log", "w") as flood:
    flood.writelines(f"flood {n}\n" for n in range(FLOOD_LINES))

written = {scooter.label: LINES for scooter in scooters} | {"flood": FLOOD_LINES}
seen = dict.fromkeys(written, 0)
faults, most_open, flood_before_last_hello, is_stopping = [], 0, None, threading.Event()

# Inherited descriptors count too, even those whose numbers are above the kernel's limit.
inherited = [os.dup2(0, number) for number in range(100, 105)]
options = f"logs --max-open {MAX_OPEN} --interval 50ms --account account.tsv --state state"
follower = subprocess.Popen(
    [os.environ["PROGRAM"], *options.split()],
    stdout=subprocess.PIPE, stderr=open("err", "w"), text=True, pass_fds=inherited,
)
try:
    threading.Thread(target=read_stream, daemon=True).start()
    watcher = threading.Thread(target=watch_descriptors, daemon=True)
    watcher.start()

    wait_until(lambda: all(seen.values()))
    ceiling = MAX_OPEN - len(inherited)
    assert resource.prlimit(follower.pid, resource.RLIMIT_NOFILE) == (ceiling, ceiling)

    turns = scooters * (LINES - 1)
    random.Random(1).shuffle(turns)
    for scooter in turns:
        scooter.write()
    wait_until(lambda: faults or seen == written)

    is_stopping.set()
    watcher.join()
    follower.terminate()
    assert follower.wait(30) == -signal.SIGTERM
finally:
    follower.kill()

summary = open("err").read()
assert not faults and seen == written, faults[:5]
assert MAX_OPEN - 8 <= most_open <= MAX_OPEN, most_open
assert flood_before_last_hello * len("flood 0\n") <= 65536, flood_before_last_hello
assert "backlog_bytes=0 late_bytes=0 lost_bytes=0" in summary, summary
assert "problems=0" in summary and "too many" not in summary, summary
print(f"at most {most_open} descriptors;", summary.splitlines()[-1])
