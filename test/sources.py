#!/usr/bin/env python3
"""Runs the built program on a real disk, on a source that's named in roundabout ways."""
import fcntl
import os
import shutil
import signal
import subprocess
import sys
import time

sys.dont_write_bytecode = True
from nights import expect, put, run, start_afresh


def expect_failure(arguments, message):
    result = run(arguments)
    assert (result.returncode, result.stdout) == (2, "") and message in result.stderr, result
    assert not os.path.exists(arguments.split()[1])


def a_source_that_stays():
    put({
        "queues/new/t1/thread.txt": "cold food\n",
        "queues/new/t1/photo.jpg": "a cold pizza",
        "queues/closed/t2/thread.txt": "refunded\n",
    })
    expect("queues/. monday", 4, 3, 3)
    since = "0 moved, 0 new, 0 changed, 0 gone. Files shared: 3"
    expect("queues/new/.. tuesday --since monday", 4, 3, 0, since)
    put({"queues/new/t1/thread.txt": "warm food\n"})
    since = "0 moved, 0 new, 1 changed, 0 gone. Files shared: 2"
    expect("./queues/ wednesday --since tuesday", 4, 3, 1, since)
    expect_failure(". thursday", "inside the source")
    expect_failure("queues/lost/.. thursday", "lost")
    since = "0 moved, 0 new, 0 changed, 0 gone. Files shared: 0"
    expect("queues/closed/../new/.. thursday --since wednesday --read-only", 4, 3, 3, since)
    expect_failure("queues/new/. friday --since thursday", "can't build on")


def remove():
    shutil.rmtree("queues")


def replace():
    os.rename("queues", "queues.old")
    put({"queues/new/t1/thread.txt": "restored\n"})


def a_source_that_goes(name, take_away):
    """A lease holds the program up in the middle of the chase."""
    put({f"queues/new/t{number}/thread.txt": "cold food\n" for number in range(3)})
    with open("queues/new/t1/thread.txt") as lease:
        fcntl.fcntl(lease, fcntl.F_SETLEASE, fcntl.F_WRLCK)
        program = subprocess.Popen(
            [os.environ["PROGRAM"], name, os.path.abspath("out")],
            cwd="queues", stdout=subprocess.PIPE, stderr=subprocess.PIPE, text=True,
        )
        while program.poll() is None and fcntl.fcntl(lease, fcntl.F_GETLEASE) == fcntl.F_WRLCK:
            time.sleep(0.001)
        take_away()

    found = (*program.communicate(), program.returncode)
    assert found == ("", "ticket-copy: the source itself was moved or removed\n", 2), (name, found)
    assert not os.path.exists("out")


if __name__ == "__main__":
    signal.signal(signal.SIGIO, signal.SIG_IGN)
    os.mkdir("sources")
    os.chdir("sources")
    a_source_that_stays()
    for name in [os.path.abspath("queues"), ".", "./", "new/.."]:
        for take_away in [remove, replace]:
            start_afresh()
            a_source_that_goes(name, take_away)
