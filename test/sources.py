#!/usr/bin/env python3
"""Runs the built program on a real disk, on a source that's named in roundabout ways."""
import os
import shlex
import shutil
import sys

sys.dont_write_bytecode = True
from program import expect_copy, expect_refusal, finish, held_up
from trees import put, start_afresh


def a_source_that_stays():
    put({
        "queues/new/t1/thread.txt": "cold food\n",
        "queues/new/t1/photo.jpg": "a cold pizza",
        "queues/closed/t2/thread.txt": "refunded\n",
    })
    expect_copy("queues/. monday", 4, 3, 3)
    since = "0 moved, 0 new, 0 changed, 0 gone. Files shared: 3"
    expect_copy("queues/new/.. tuesday --since monday", 4, 3, 0, since)
    put({"queues/new/t1/thread.txt": "warm food\n"})
    since = "0 moved, 0 new, 1 changed, 0 gone. Files shared: 2"
    expect_copy("./queues/ wednesday --since tuesday", 4, 3, 1, since)
    expect_refusal(". thursday", "inside the source")
    expect_refusal("queues/lost/.. thursday", "lost")
    since = "0 moved, 0 new, 0 changed, 0 gone. Files shared: 0"
    expect_copy("queues/closed/../new/.. thursday --since wednesday --read-only", 4, 3, 3, since)
    expect_refusal("queues/new/. friday --since thursday", "can't build on")


def remove():
    shutil.rmtree("queues")


def replace():
    os.rename("queues", "queues.old")
    put({"queues/new/t1/thread.txt": "restored\n"})


def a_source_that_goes(name, take_away):
    """A lease holds the program up in the middle of the chase."""
    put({f"queues/new/t{number}/thread.txt": "cold food\n" for number in range(3)})
    arguments = shlex.join([name, os.path.abspath("out")])
    with held_up(arguments, ["queues/new/t1/thread.txt"], cwd="queues") as (program, _):
        take_away()

    result = finish(program)
    found = (result.stdout, result.stderr, result.code)
    assert found == ("", "ticket-copy: the source itself was moved or removed\n", 2), (name, found)
    assert not os.path.exists("out")


if __name__ == "__main__":
    os.mkdir("sources")
    os.chdir("sources")
    a_source_that_stays()
    for name in [os.path.abspath("queues"), ".", "./", "new/.."]:
        for take_away in [remove, replace]:
            start_afresh()
            a_source_that_goes(name, take_away)
