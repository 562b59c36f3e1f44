#!/usr/bin/env python3
"""Splits 300,000 pairs among 384 samples with the built program, $PROGRAM, which may open only 16
descriptors. It's killed again and again, and has to write what a plain model does."""
import functools
import os
import random
import re
import signal
import time

from helpers import finish, kill, start, written

ARGUMENTS = ("samples", "r1", "r2", "out", "--buffer", "2000000")
PAIRS = 300_000
rng = random.Random(1)


def random_barcode():
    return "".join(rng.choices("ACGT", k=8))


barcodes = sorted({random_barcode() for _ in range(400)})[:384]


@functools.cache
def bin_of(seen):
    distances = [sum(a != b for a, b in zip(barcode, seen)) for barcode in barcodes]
    least = min(distances)
    return f"s{distances.index(least)}" if least <= 1 and distances.count(least) == 1 else "unassigned"


def make_inputs():
    """Returns the reads that each output file should have."""
    with open("samples", "w") as sheet:
        sheet.writelines(f"s{index},{barcode}\n" for index, barcode in enumerate(barcodes))

    bins = [f"s{index}" for index in range(len(barcodes))] + ["unassigned"]
    expected = {f"{name}_R{mate}.fastq": [] for name in bins for mate in (1, 2)}
    with open("r1", "w") as first, open("r2", "w") as second:
        for pair in range(PAIRS):
            # The last sample has only the first pair, and the one before it has none.
            seen = barcodes[-1] if pair == 0 else rng.choice(barcodes[:-2])
            if pair % 10 == 9:
                at = rng.randrange(8)
                seen = seen[:at] + rng.choice("ACGTN") + seen[at + 1 :]
            for mate, file in ((1, first), (2, second)):
                length = rng.randrange(50, 151)
                old_mark = " split=9,9,9" if pair % 5 == 1 else ""
                read = f"@p{pair} {mate}:N:0:{seen}{old_mark}\n{'G' * length}\n+\n{'@' * length}\n"

                # Neither blank lines nor CR LF reach the outputs, but they move the offsets.
                spaced = "\n" + read if pair % 7 == mate else read
                file.write(spaced.replace("\n", "\r\n") if pair % 3 == mate else spaced)
                expected[f"{bin_of(seen)}_R{mate}.fastq"].append(read)
    return expected


def resume_point(messages):
    found = re.search(r"resuming after pair (\d+)", messages)
    return int(found[1]) if found else 0


expected = make_inputs()
input_bytes = os.path.getsize("r1") + os.path.getsize("r2")
points = []
for step in range(1, 13):
    # One kill comes when the outputs have grown, and the next at a random time in the recovery.
    run = start(*ARGUMENTS)
    while run.poll() is None and written("out/*.fastq") < input_bytes * step // 16:
        pass
    messages = kill(run)
    assert run.returncode in (0, -signal.SIGKILL), messages
    points.append(resume_point(messages))

    run = start(*ARGUMENTS)
    time.sleep(rng.uniform(0, 0.05))
    kill(run)

code, messages, _ = finish(start(*ARGUMENTS))
assert code == 0, messages

# A run that's killed before it has found its point names none.
points = [point for point in points + [resume_point(messages)] if point > 0]
assert points and points == sorted(points), f"work was thrown away: {points}"

for name, reads in expected.items():
    with open(f"out/{name}") as file:
        assert re.sub(r" split=\d+,\d+,\d+\n", "\n", file.read()) == "".join(reads), name
assert set(os.listdir("out")) == set(expected) | {"job.txt", "summary.tsv", ".boot-id"}
print("resumed after pairs", points)
