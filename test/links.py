#!/usr/bin/env python3
"""Gives the built program, $PROGRAM, its sheet and inputs through links of each kind. They have to
change no answer, and nothing outside the output folder may change."""
import gzip
import itertools
import os
import pathlib
import shutil
import subprocess

from helpers import PROGRAM

NAMES = ("samples", "r1", "r2")
PAIRS = 3000


def make_data():
    for folder in ("data", "work", "beside"):
        shutil.rmtree(folder, ignore_errors=True)
        os.mkdir(folder)
    pathlib.Path("data/samples").write_text("liver AAAA\n")
    for mate, pack in ((1, bytes), (2, gzip.compress)):
        # With a mark in each header, an input begins as an output does.
        reads = (f"@p{n} {mate}:N:0:{'AAAA' if n % 3 else 'GGGG'} split=1,1,1\nAC\n+\nII\n" for n in range(PAIRS))
        pathlib.Path(f"data/r{mate}").write_bytes(pack("".join(reads).encode()))


def contents(folder):
    return {path.name: path.read_bytes() for path in pathlib.Path(folder).iterdir() if path.is_file()}


def run(paths, within="."):
    """Splits into the folder `work`. The paths are relative to the folder that it's run within."""
    before = contents("data")
    arguments = [PROGRAM, *paths, os.path.relpath("work", within), "--unknown", "5"]
    done = subprocess.run(arguments, cwd=within, capture_output=True, text=True)
    assert contents("data") == before, arguments
    outputs = {name: text for name, text in contents("work").items() if name.endswith((".fastq", ".tsv"))}
    return done.returncode, done.stdout, done.stderr, outputs


def link(target, at, make=os.symlink):
    if not os.path.lexists(at):
        make(target, at)
    return at


# Each of these makes a path to one of the data's files.
WAYS = {
    "relative": lambda name: link(f"../data/{name}", f"work/{name}"),
    "absolute": lambda name: link(os.path.abspath(f"data/{name}"), f"work/{name}"),
    "folder": lambda name: f"{link('../data', 'work/raw')}/{name}",
    "chain": lambda name: link("../" + link(f"../data/{name}", f"beside/{name}"), f"work/{name}"),
    "by way of the folder": lambda name: link("../" + link(f"../data/{name}", f"work/{name}"), f"beside/{name}"),
    "hard": lambda name: link(f"data/{name}", f"work/{name}", os.link),
}


def tear():
    os.remove("work/summary.tsv")
    os.truncate("work/liver_R2.fastq", os.path.getsize("work/liver_R2.fastq") // 2)


def edit_keeping_time(old, new):
    """Changes R1's last read, which is beyond its first 64 KiB."""
    before, text = os.stat("data/r1"), pathlib.Path("data/r1").read_bytes()
    while os.stat("data/r1").st_ctime_ns == before.st_ctime_ns:  # Some disks count whole seconds.
        pathlib.Path("data/r1").write_bytes(new.join(text.rsplit(old, 1)))
        os.utime("data/r1", ns=(before.st_atime_ns, before.st_mtime_ns))


def story(path_to):
    """Returns what each run gives: a new one, resumed ones, and those after a touch and edits."""
    make_data()
    paths = [path_to(name) for name in NAMES]
    answers = [run(paths), run(paths)]
    tear()
    os.chmod("data/r1", 0o600)
    answers += [run(paths), run([f"data/{name}" for name in NAMES])]
    edit_keeping_time(b"AAAA", b"GGGG")
    answers.append(run(paths))
    os.remove("work/summary.tsv")
    return answers + [run(paths)]


unlinked = story(lambda name: f"data/{name}")
assert [answer[0] for answer in unlinked] == [0, 0, 0, 0, 1, 0], unlinked
assert "resuming" in unlinked[2][2] and "starting again" in unlinked[5][2]
for way, linked in itertools.product(WAYS, [NAMES, *([name] for name in NAMES)]):
    answers = story(lambda name: WAYS[way](name) if name in linked else f"data/{name}")
    assert answers == unlinked, (way, linked, [answer[:3] for answer in answers])

# The inputs are linked into the working folder, and the outputs go there too.
make_data()
for name in ("r1", "r2"):
    WAYS["relative"](name)
assert run(["../data/samples", "r1", "r2"], within="work") == unlinked[0]

# A link with one of the split's names is refused, in a new split or an unfinished one, whether or
# not the command names it.
for name, own, way, is_begun, is_named in itertools.product(
    NAMES,
    ("liver_R1.fastq", "unassigned_R2.fastq", "job.txt", "summary.tsv", ".boot-id"),
    (os.symlink, os.link),
    (False, True),
    (False, True),
):
    make_data()
    paths = [f"data/{name}" for name in NAMES]
    if is_begun:
        run(paths)
        tear()
    pathlib.Path("work", own).unlink(missing_ok=True)
    way(os.path.abspath(f"data/{name}"), f"work/{own}")
    if is_named:
        paths[NAMES.index(name)] = f"work/{own}"
    code, printed, messages, _ = run(paths)
    assert (code, printed) == (1, "") and os.path.samefile(f"work/{own}", f"data/{name}"), (name, own, messages)

# Nor is a file made through a link that leads nowhere.
for own in ("liver_R1.fastq", "job.txt", "summary.tsv", ".boot-id"):
    make_data()
    os.symlink("../data/missing", f"work/{own}")
    assert run([f"data/{name}" for name in NAMES])[0] == 1, own
