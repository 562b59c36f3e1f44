#!/usr/bin/env python3
"""Touches and edits the inputs of the built program, $PROGRAM, on a real disk, and counts the bytes
that it reads."""
import filecmp
import os
import re
import shutil
import signal
import subprocess

from helpers import finish, kill, read, start, written

PAIRS = 200_000

# Linux counts the reads of every file. Besides the inputs' first 64 KiB, a run reads up to 1.5 MB
# from .boot-id, and a recovery 1 MB or so from the outputs. Reading either input from its start to
# resume would add 13 MB.
FINGERPRINTS = 500_000
SLACK = 4_000_000


def shell(line):
    subprocess.run(line, shell=True, check=True)


def make_inputs():
    shell("rm -rf out r1 r2 moved backup; cp -p original1 r1; cp -p original2 r2")


def start_split(folder="out"):
    return start("samples", "r1", "r2", folder, "--buffer", "100000")


def wait_for_new_ctime():
    """Some disks count whole seconds."""
    os.utime("samples")
    before = os.stat("samples").st_ctime_ns
    while os.stat("samples").st_ctime_ns == before:
        os.utime("samples")


def start_and_pause():
    """Returns a new run on new inputs, which has been stopped at about a third of its work."""
    make_inputs()
    run = start_split()
    while written("out/a_R2.fastq") < SIZE // 6:
        assert run.poll() in (None, 0)
    run.send_signal(signal.SIGSTOP)
    if run.returncode is None:
        os.waitid(os.P_PID, run.pid, os.WSTOPPED | os.WEXITED | os.WNOWAIT)
    if written("out/a_R2.fastq") > SIZE // 2:  # This script was too slow.
        kill(run)
        return start_and_pause()
    wait_for_new_ctime()
    return run


def edit(path, at=50, letters=b"C"):
    """Changes pair 1000, by default in one base, and keeps the size and time."""
    before = os.stat(path)
    with open(path, "r+b") as file:
        file.seek(1000 * SIZE // PAIRS + at)
        file.write(letters)
    os.utime(path, ns=(before.st_atime_ns, before.st_mtime_ns))


def is_same_as(folder):
    names = [name for name in os.listdir(folder) if name.endswith((".fastq", ".tsv"))]
    return all(filecmp.cmp(f"out/{name}", f"{folder}/{name}", shallow=False) for name in names)


shell("printf 'a AAAA\\nb CCCC\\n' > samples")
for mate in (1, 2):
    with open(f"original{mate}", "w") as reads:
        for pair in range(PAIRS):
            reads.write(f"@p{pair:06} {mate}:N:0:{'AC'[pair % 2] * 4}\n{'G' * 100}\n+\n{'I' * 100}\n")
SIZE = os.path.getsize("original1")

# An input that nothing has happened to is read once, and not at all when the split is finished.
make_inputs()
code, _, bytes_read = finish(start_split("fresh"))
assert code == 0 and 2 * SIZE <= bytes_read < 2 * SIZE + SLACK, bytes_read
code, _, bytes_read = finish(start_split("fresh"))
assert code == 0 and bytes_read < FINGERPRINTS, bytes_read

# A run resumes without reading it from the start. A touched one is read as far as it was split.
for touch in ("true", "chmod 444 r1"):
    kill(start_and_pause())
    shell(touch)
    code, messages, bytes_read = finish(start_split())
    done = int(re.fullmatch(r"pairsplit: resuming after pair (\d+)\n", messages)[1]) * SIZE // PAIRS
    read_again = 0 if touch == "true" else done
    assert code == 0 and bytes_read < 2 * (SIZE - done) + read_again + SLACK, (touch, bytes_read)
    assert is_same_as("fresh")

for touch in ("ln r1 backup", "mv r2 moved", "cp -p r1 copy; mv copy r1", "cp -p original2 r2"):
    run = start_and_pause()
    shell(touch)
    run.send_signal(signal.SIGCONT)
    assert finish(run)[:2] == (0, "") and is_same_as("fresh"), touch

# Touches that never stop don't keep a run from ending.
make_inputs()
run = start_split()
while run.poll() is None:
    os.chmod("r1", 0o644)
assert run.communicate()[1] == "" and run.returncode == 0 and is_same_as("fresh")

wait_for_new_ctime()
edit("r2")
code, messages, _ = finish(start_split())
assert code == 1 and "other inputs" in messages and is_same_as("fresh"), messages

# An unfinished split starts again after an edit in place, so a pair with a new barcode changes bins.
make_inputs()
assert finish(start_split())[0] == 0
os.remove("out/summary.tsv")
wait_for_new_ctime()
edit("r1", len("@p001000 1:N:0:"), b"CCCC")
assert finish(start_split())[0] == 0
assert read("out/summary.tsv") == b"sample\tpairs\na\t%d\nb\t%d\nunassigned\t0\n" % (PAIRS // 2 - 1, PAIRS // 2 + 1)

# An edited copy takes the name of an input that the run has open.
run = start_and_pause()
shutil.copy2("r2", "copy")
edit("copy")
os.replace("copy", "r2")
run.send_signal(signal.SIGCONT)
assert finish(run)[:2] == (1, "pairsplit: an input changed while it was being read\n")
assert finish(start_split())[:2] == (0, "pairsplit: starting again, since an input may have changed\n")
assert finish(start_split("edited"))[0] == 0 and is_same_as("edited") and not is_same_as("fresh")
