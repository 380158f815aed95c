#!/usr/bin/env python3
"""While a .gz of 5 GB is read, stopped near its end and found again, another log's lines come."""
import fcntl, os, signal, subprocess, threading, time, zlib

SIZE = 5_000_000_000
MAX_OPEN, MAX_DELAY, MAX_MEMORY_KB = 32, 3, 50_000

# A line's number is that of its block, and then its own within the block.
BLOCK = b"".join(b"#######%04d of a scooter's long history\n" % n for n in range(10_000))
ROWS = BLOCK.replace(b"#######", b"a\t#######")
BLOCKS = -(-SIZE // len(BLOCK))


def numbered(template, block):
    return template.replace(b"#######", b"%07d" % block)


def write_quiet_log():
    global sent
    while not is_done.wait(0.1):
        with open("logs/b.log", "a") as log:
            log.write(f"{sent} {time.monotonic()}\n")
        sent += 1


def take_quiet_rows(rows, started):
    global received
    while (start := rows.find(b"b\t")) >= 0:
        end = rows.index(b"\n", start) + 1
        number, when = rows[start + 2 : end].split()
        assert int(number) == received and time.monotonic() - max(float(when), started) < MAX_DELAY
        received += 1
        rows = rows[:start] + rows[end:]
    return rows


def follow_until(last_block):
    global blocks_read, unchecked
    command = [os.environ["PROGRAM"], "logs", "--max-open", str(MAX_OPEN), "--state", "state"]
    follower = subprocess.Popen(command, stdout=subprocess.PIPE, stderr=open("err", "w"))
    fcntl.fcntl(follower.stdout, fcntl.F_SETPIPE_SZ, 1 << 20)
    started, half_row, is_stopping = time.monotonic(), b"", False
    try:
        while chunk := follower.stdout.read1(1 << 20):
            rows, newline, half_row = (half_row + chunk).rpartition(b"\n")
            unchecked += take_quiet_rows(rows + newline, started)
            while len(unchecked) >= len(ROWS):
                assert unchecked.startswith(numbered(ROWS, blocks_read)), blocks_read
                unchecked = unchecked[len(ROWS) :]
                blocks_read += 1
            if blocks_read >= last_block and not is_stopping:
                peak = open(f"/proc/{follower.pid}/status").read().split("VmHWM:")[1].split()[0]
                assert int(peak) < MAX_MEMORY_KB, peak
                assert len(os.listdir(f"/proc/{follower.pid}/fd")) <= MAX_OPEN
                follower.terminate()
                is_stopping = True
        assert follower.wait(30) == -signal.SIGTERM and not half_row
    finally:
        follower.kill()
    print(f"{blocks_read} of {BLOCKS} blocks after {time.monotonic() - started:.1f} s, in {peak} kB")


os.mkdir("logs")
with open("logs/a.log.1.gz", "wb") as packed:
    packer = zlib.compressobj(1, wbits=31)
    for block in range(BLOCKS):
        packed.write(packer.compress(numbered(BLOCK, block)))
    packed.write(packer.flush())

sent = received = blocks_read = 0
unchecked, is_done = b"", threading.Event()
threading.Thread(target=write_quiet_log, daemon=True).start()
follow_until(BLOCKS * 9 // 10)
assert blocks_read < BLOCKS
follow_until(BLOCKS)
is_done.set()
assert blocks_read == BLOCKS and not unchecked and sent - received <= 10 * MAX_DELAY
assert "lost_bytes=0 gaps=0" in open("err").read()
