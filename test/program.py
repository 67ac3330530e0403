"""Starts the built program for the scripts, and checks how it ends."""
import collections
import contextlib
import fcntl
import os
import shlex
import signal
import subprocess
import time

from trees import read

# For a tree from make_tickets. The limit only keeps a run that has gone wrong from going on.
IN_TO_OUT = "in out --give-up-after 5m"

# The counts of bytes are the kernel's.
Result = collections.namedtuple("Result", "code stdout stderr bytes_read bytes_written")


def start(arguments, cwd=None):
    command = [os.environ["PROGRAM"], *shlex.split(arguments)]
    pipe = subprocess.PIPE
    return subprocess.Popen(command, cwd=cwd, stdout=pipe, stderr=pipe, text=True)


def finish(program):
    os.waitid(os.P_PID, program.pid, os.WEXITED | os.WNOWAIT)
    counts = dict(line.split(": ") for line in read(f"/proc/{program.pid}/io").splitlines())
    stdout, stderr = program.communicate()
    return Result(program.returncode, stdout, stderr, int(counts["rchar"]), int(counts["wchar"]))


def run(arguments):
    return finish(start(arguments))


@contextlib.contextmanager
def held_up(arguments, paths, cwd=None):
    """Starts the program, and holds it up by a lease as it opens the last of these files.

    They may come in any order. Gives the program, and the paths that it has been let past.
    """
    signal.signal(signal.SIGIO, signal.SIG_IGN)
    with contextlib.ExitStack() as stack:
        leases = {path: stack.enter_context(open(path)) for path in paths}
        for lease in leases.values():
            fcntl.fcntl(lease, fcntl.F_SETLEASE, fcntl.F_WRLCK)
        program = start(arguments, cwd)
        passed = []
        while len(leases) > 1:
            passed.append(wait_for_open(program, leases))
            leases.pop(passed[-1]).close()
        wait_for_open(program, leases)
        yield program, passed


def wait_for_open(program, leases):
    """Returns the path whose lease the program is waiting for."""
    while program.poll() is None:
        for path, lease in leases.items():
            if fcntl.fcntl(lease, fcntl.F_GETLEASE) != fcntl.F_WRLCK:
                return path
        time.sleep(0.001)
    raise AssertionError(f"the program ended before it opened the file: {program.communicate()}")


def complete_account(result):
    """The run has to have delivered a complete copy in out. Returns its account."""
    print(result.stdout, end="")
    assert result.code == 0 and result.stdout.startswith("COMPLETE"), result
    return read("out/account.txt")


def expect_copy(arguments, folders, files, copied, since=None):
    result = run(arguments)
    assert (result.code, result.stdout, result.stderr) == (
        0,
        'COMPLETE: the copy is in "copy".\n'
        f"It has {folders:,} folders, {files:,} files and 0 links.\n"
        f"Entries chased: 0. File contents copied: {copied}. Rescans: 0.\n"
        + (f"Since the earlier copy: {since}.\n" if since else ""),
        "",
    ), result


def expect_out_of_time(arguments):
    result = run(arguments)
    assert (result.code, result.stdout) == (
        1,
        'INCOMPLETE: what could be copied is in "incomplete".\n'
        "It has 0 folders, 0 files and 0 links.\n"
        "Entries chased: 0. File contents copied: 0. Rescans: 0.\n"
        "Since the earlier copy: not compared. Files shared: 0.\n",
    ), result


def expect_refusal(arguments, message):
    result = run(arguments)
    assert (result.code, result.stdout) == (2, ""), result
    assert message in result.stderr, result
    assert not os.path.exists(arguments.split()[1])
