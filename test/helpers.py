"""What the scripts in this folder share. This file has no #! line, so it isn't run as one of them."""
import glob
import os
import re
import resource
import subprocess

PROGRAM = os.environ["PROGRAM"]


def read(path):
    with open(path, "rb") as file:
        return file.read()


def write(path, contents, zeros=0):
    """The zeros follow the contents, and take no room on the disk."""
    with open(path, "wb") as file:
        file.write(contents)
        file.truncate(len(contents) + zeros)


def written(pattern):
    """Returns the total size of the files that match."""
    return sum(os.path.getsize(path) for path in glob.glob(pattern))


def start(*arguments):
    """Starts the program, which may open only 16 descriptors."""
    return subprocess.Popen(
        [PROGRAM, *arguments],
        stdout=subprocess.DEVNULL,
        stderr=subprocess.PIPE,
        text=True,
        preexec_fn=lambda: resource.setrlimit(resource.RLIMIT_NOFILE, (16, 16)),
    )


def finish(run):
    """Returns the run's exit code, its messages, and how many bytes it read."""
    os.waitid(os.P_PID, run.pid, os.WEXITED | os.WNOWAIT)
    bytes_read = int(re.search(rb"rchar: (\d+)", read(f"/proc/{run.pid}/io"))[1])
    messages = run.communicate()[1]
    return run.returncode, messages, bytes_read


def kill(run):
    """Returns the messages that the run had given."""
    run.kill()
    return run.communicate()[1]


# A process's peak memory begins as its parent's, so this small one starts the program.
MEASURE = """
import os, sys
pid = os.spawnv(os.P_NOWAIT, sys.argv[1], sys.argv[1:])
_, status, usage = os.wait4(pid, 0)
print(os.waitstatus_to_exitcode(status), usage.ru_maxrss, file=sys.stderr)
"""


def measure(*arguments):
    """Runs the program. Returns its exit code, what it printed, its messages, and its peak memory in
    KiB."""
    done = subprocess.run(["python3", "-c", MEASURE, PROGRAM, *arguments], capture_output=True, text=True)
    *messages, figures = done.stderr.splitlines(keepends=True)
    code, memory = map(int, figures.split())
    return code, done.stdout, "".join(messages), memory
