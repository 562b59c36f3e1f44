#!/usr/bin/env python3
"""Gives the built program, $PROGRAM, inputs that end in zeros, as an interrupted download does. It
has to refuse them in its usual memory."""
import os
import shutil
import subprocess

MAX_KIB = 100_000
MEASURE = ["python3", "-c", "import os, sys; pid = os.spawnv(os.P_NOWAIT, sys.argv[1], sys.argv[1:]);"
        "_, status, usage = os.wait4(pid, 0); print(os.waitstatus_to_exitcode(status), usage.ru_maxrss)"]


def write(path, contents, zeros=0):
    with open(path, "wb") as file:
        file.write(contents)
        file.truncate(len(contents) + zeros)


def run(*inputs):
    """Returns the exit code, the messages, and the peak memory in KiB. A small process starts the
    program, since that figure begins as the parent's."""
    shutil.rmtree("out", ignore_errors=True)
    done = subprocess.run([*MEASURE, os.environ["PROGRAM"], "samples", *inputs, "out"], capture_output=True, text=True)
    code, memory = map(int, done.stdout.splitlines()[-1].split())
    return code, done.stderr, memory


def expect_refusal(inputs, message):
    code, messages, memory = run(*inputs)
    assert code == 1 and message in messages and memory < MAX_KIB, (inputs, code, messages, memory)


write("samples", b"liver AAAA\n")
write("whole", b"@a 2:N:0:AAAA\nAC\n+\nII\n")
write("cut", b"@a 1:N:0:AAAA\nAC", zeros=2 << 30)
expect_refusal(("cut", "whole"), '"cut": read 1: ')
