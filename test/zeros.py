#!/usr/bin/env python3
"""Gives the built program, $PROGRAM, inputs that end in zeros, as an interrupted download does. It
has to refuse them in its usual memory."""
import gzip
import random
import shutil
import zlib

from helpers import measure, write

MAX_KIB = 100_000


def run(*inputs):
    """Returns the exit code, the messages, and the peak memory in KiB."""
    shutil.rmtree("out", ignore_errors=True)
    code, _, messages, memory = measure("samples", *inputs, "out")
    return code, messages, memory


def expect_refusal(inputs, message):
    code, messages, memory = run(*inputs)
    assert code == 1 and message in messages and memory < MAX_KIB, (inputs, code, messages, memory)


write("samples", b"liver AAAA\n")
write("whole", b"@a 2:N:0:AAAA\nAC\n+\nII\n")
write("cut", b"@a 1:N:0:AAAA\nAC", zeros=2 << 30)
expect_refusal(("cut", "whole"), '"cut": read 1: ')

# The zeros may begin at any byte of either input, or of a gzip input's text.
reads = b"@a 1\nAC\n+a\nII\n@b 1\r\nAC\r\n+\r\nII\r\n"
packed_zeros = gzip.compress(bytes(16 << 20)) * 8
write("whole", reads)
for size in range(len(reads) + 1):
    number = 1 + reads[:size].count(b"\n") // 4
    inputs = ("cut", "whole") if size % 2 else ("whole", "cut")
    for contents, zeros in ((reads[:size], 1 << 30), (gzip.compress(reads[:size]) + packed_zeros, 0)):
        write("cut", contents, zeros)
        expect_refusal(inputs, f'"cut": read {number}: ')

# Zeros inside a member unpack to its commonest symbol, again and again. Here that's a quality, which
# gives a line that has no end and no zero.
rng = random.Random(1)
reads = b"".join(b"@p%d\n%s\n+\n%s\n" % (n, bytes(rng.choices(b"ACGT", k=99)), b"F" * 99) for n in range(500))
packer = zlib.compressobj(wbits=31, strategy=zlib.Z_HUFFMAN_ONLY)
packed = packer.compress(reads) + packer.flush()
write("whole", reads)
write("cut", packed[: len(packed) // 2], zeros=32 << 20)
for inputs in (("cut", "whole"), ("whole", "cut")):
    expect_refusal(inputs, '"cut": it\'s a damaged gzip file')

# Zeros after the last member are allowed, and so is a read of any length.
write("padded", packed, zeros=1 << 30)
code, messages, memory = run("padded", "whole")
assert code == 0 and memory < MAX_KIB, (messages, memory)

long = b"\n%s\n+\n%s\n" % (b"A" * 20_000_000, b"F" * 20_000_000)
write("whole", b"@a" + long + reads)
write("padded", gzip.compress(b"@a" + long + reads), zeros=512)
assert run("padded", "whole")[:2] == (0, "")
for mate in (1, 2):
    with open(f"out/unassigned_R{mate}.fastq", "rb") as file:
        assert file.read().startswith(b"@a split=1,1,%d" % (2 + len(long)) + long + b"@p0 ")
