#!/usr/bin/env python3
"""Checks the gzip that the built program, $PROGRAM, reads and writes against zlib and gzip. It has
384 samples and 16 descriptors, and is killed again and again."""
import gzip
import os
import random
import re
import shutil
import signal
import subprocess
import zlib

from helpers import finish, kill, read, start, write, written

PAIRS = 150_000
rng = random.Random(1)
barcodes = sorted({"".join(rng.choices("ACGT", k=8)) for _ in range(400)})[:384]


def drawn(letters, size):
    return rng.randbytes(size).translate((letters * 256)[:256])


def make_reads():
    """The last sample has no pairs."""
    mates = ([], [])
    for pair in range(PAIRS):
        name, barcode = f"@run:1:{pair}:{rng.randrange(30000)}", rng.choice(barcodes[:-1])
        for mate, reads in enumerate(mates, 1):
            lines = (f"{name} {mate}:N:0:{barcode}".encode(), drawn(b"ACGT", 150))
            reads.append(b"%s\n%s\n+\n%s\n" % (*lines, drawn(b"FFFFFFFFFFFF::,#", 150)))
    return [b"".join(reads) for reads in mates]


def member(text):
    """Compresses with any of zlib's levels and strategies, and ends a block midway."""
    packer = zlib.compressobj(rng.randrange(5), zlib.DEFLATED, 31, rng.randint(1, 9), rng.randrange(5))
    half = len(text) // 2
    first = packer.compress(text[:half]) + packer.flush(zlib.Z_SYNC_FLUSH)
    return first + packer.compress(text[half:]) + packer.flush()


def many_members(text):
    members, at = [], 0
    while at < len(text):
        size = rng.choice([0, 1, 100, 65280, 300_000])
        members.append(member(text[at : at + size]))
        at += size
    return b"".join(members) + bytes(512)


def check_against_plain(folder):
    subprocess.run(["gzip", "-t", *(f"{folder}/{name}.gz" for name in names)], check=True)
    for name in names:
        assert gzip.decompress(read(f"{folder}/{name}.gz")) == read(f"plain/{name}"), name
    assert read(f"{folder}/summary.tsv") == read("plain/summary.tsv")
    others = {"job.txt", "summary.tsv", ".boot-id"}
    assert set(os.listdir(folder)) == {f"{name}.gz" for name in names} | others


write("samples", "".join(f"s{n},{barcode}\n" for n, barcode in enumerate(barcodes)).encode())
first, second = make_reads()
write("r1", first)
write("r2", second)
subprocess.run(["gzip", "-k", "-4", "r1"], check=True)
write("r2.gz", many_members(second))
assert finish(start("samples", "r1", "r2", "plain"))[0] == 0
names = [name for name in os.listdir("plain") if name.endswith(".fastq")]

# With the default buffer, the files are at most a tenth larger than `gzip -1` makes them.
assert finish(start("samples", "r1.gz", "r2.gz", "whole", "--gzip"))[:2] == (0, "")
check_against_plain("whole")
by_gzip = subprocess.check_output(["gzip", "-1", "-n", "-c", *(f"plain/{name}" for name in names)])
assert written("whole/*.gz") <= 1.1 * len(by_gzip), (written("whole/*.gz"), len(by_gzip))

# Each run is killed once the outputs have grown, and has another buffer than the last.
points = []
for step in range(1, 8):
    run = start("samples", "r1.gz", "r2.gz", "out", "--gzip", "--buffer", f"{rng.randint(1, 5)}000000")
    while run.poll() is None and written("out/*.gz") < written("whole/*.gz") * step // 8:
        pass
    messages = kill(run)
    assert run.returncode in (0, -signal.SIGKILL) and "again" not in messages, messages
    points += map(int, re.findall(r"resuming after pair (\d+)", messages))
assert points and points == sorted(points), f"work was thrown away: {points}"
assert finish(start("samples", "r1.gz", "r2.gz", "out", "--gzip"))[0] == 0
check_against_plain("out")

# A recovery reads only the ends of the outputs, and of plain inputs.
write("two", f"a {barcodes[0]}\n".encode())
arguments = ("two", "r1", "r2", "ends", "--gzip", "--buffer", "1000000")
assert finish(start(*arguments))[0] == 0
os.remove("ends/summary.tsv")
os.truncate("ends/unassigned_R1.fastq.gz", os.path.getsize("ends/unassigned_R1.fastq.gz") - 1)
code, messages, bytes_read = finish(start(*arguments))
assert code == 0 and int(re.search(r"after pair (\d+)", messages)[1]) >= PAIRS - 1500, messages
assert bytes_read < written("ends/*.gz") // 5, (bytes_read, written("ends/*.gz"))

# An input with a flipped bit or a cut is refused just when zlib refuses it.
text = first[: first.index(b"@run:1:20:")]
write("mate", second[: second.index(b"@run:1:20:")])
for trial in range(300):
    harmed = bytearray(member(text))
    at = rng.choice([rng.randrange(2, 80), rng.randrange(2, len(harmed)), len(harmed) - rng.randint(1, 9)])
    if trial % 4 == 0:
        del harmed[at:]
    else:
        harmed[at] ^= 1 << rng.randrange(8)
    write("harmed", harmed)
    shutil.rmtree("small", ignore_errors=True)
    code, messages, _ = finish(start("two", "harmed", "mate", "small"))
    try:
        zlib.decompress(harmed, 31)
        assert code == 0, (trial, messages)
    except zlib.error:
        assert code == 1 and '"harmed": it\'s a damaged gzip file' in messages, (trial, messages)
        assert not os.path.exists("small/summary.tsv")
print("resumed after pairs", points)
