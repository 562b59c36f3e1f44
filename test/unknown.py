#!/usr/bin/env python3
"""Compares the unknown barcodes that the built program, $PROGRAM, lists with a plain count of them,
and checks that its memory doesn't grow with the number of different ones."""
import collections
import random
import subprocess

from helpers import measure

rng = random.Random(1)


def make_inputs(pairs):
    """Returns the list that they should give. Most barcodes are seen once, and there are others just
    above, at and below one in a thousand, some of which come only at the start or the end."""
    share = pairs // 1000
    common = [f"common{n}" for n in range(100) for _ in range(share - 2 + n % 5)] + [""] * share
    middle = common + [f"{n:016}" for n in range(pairs - len(common) - 2 * share)]
    rng.shuffle(middle)
    barcodes = ["early"] * share + middle + ["late"] * share
    for mate in (1, 2):
        with open(f"r{mate}", "w") as reads:
            reads.writelines(f"@p {mate}:{barcode}\nA\n+\nI\n" for barcode in barcodes + ["AAAA"] * 5000)

    counts = collections.Counter(barcode.upper() or "none" for barcode in barcodes)
    ranked = sorted((-count, barcode) for barcode, count in counts.items() if count >= share)
    assert len(ranked) == 63
    return "\nbarcode\tpairs\n" + "".join(f"{barcode}\t{-count}\n" for count, barcode in ranked)


def run(*arguments):
    """Returns what the program printed, and its peak memory in KiB."""
    code, printed, messages, memory = measure("samples", *arguments)
    assert code == 0, messages
    return printed, memory


with open("samples", "w") as sheet:
    sheet.write("liver AAAA\n")

peaks = []
for pairs in (600_000, 3_000_000):
    wanted = f"sample\tpairs\nliver\t5000\nunassigned\t{pairs}\n" + make_inputs(pairs)
    arguments = ("r1", "r2", f"out{pairs}", "--unknown", "1000")
    assert run(*arguments)[0] == wanted
    printed, memory = run(*arguments)  # The split is finished, so this is just the list's memory.
    assert printed == wanted
    peaks.append(memory)

    if pairs == 600_000:
        subprocess.run(["gzip", "-1", "r1", "r2"], check=True)
        assert run("r1.gz", "r2.gz", "packed", "--gzip", "--unknown", "1000")[0] == wanted

assert peaks[1] < peaks[0] + 16_000, peaks
print("peak memory in KiB", peaks)
