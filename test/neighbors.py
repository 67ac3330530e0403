#!/usr/bin/env python3
"""Runs the built program on a real disk beside other programs that use the same files."""
import mmap
import multiprocessing
import os
import subprocess
import sys
import time

sys.dont_write_bytecode = True
from program import run
from trees import SETTLED, put, read
from workers import running

NAMES = [f"in/new/t{number}/thread.txt" for number in range(4)]


def keep_opening(refusals):
    while True:
        for path in NAMES:
            try:
                os.close(os.open(path, os.O_WRONLY | os.O_NONBLOCK))
            except BlockingIOError:
                refusals.value += 1


def no_open_is_refused():
    put({path: "cold food\n" for path in NAMES})
    time.sleep(SETTLED)
    refusals = multiprocessing.RawValue("i")
    with running((keep_opening, refusals)):
        deadline = time.monotonic() + 20
        for number in range(300):
            since = f" --since out-{number - 1}" if number % 4 == 3 else ""
            result = run(f"in out-{number}{since}")
            assert result.code == 0, result
            if time.monotonic() > deadline:
                break

    assert refusals.value == 0, refusals.value


def edits_through_a_memory_map():
    """Each file is mapped at another time, and edited between every two runs after that."""
    nights = range(4)
    put({f"mapped/{night}": "refund 000" for night in nights})
    maps = []
    for night in nights:
        with open(f"mapped/{night}", "r+b") as file:
            maps.append(mmap.mmap(file.fileno(), 0))
        for mapped in maps:
            mapped[7:] = b"%03d" % (int(mapped[7:]) + 100)
        time.sleep(SETTLED)
        since = f" --since night-{night - 1}" if night else ""
        assert run(f"mapped night-{night}{since}").code == 0
        for name in nights:
            assert read(f"night-{night}/copy/{name}") == read(f"mapped/{name}"), (night, name)


if __name__ == "__main__":
    edits_through_a_memory_map()
    kind = subprocess.check_output(["stat", "-f", "-c", "%T", "."], text=True).strip()
    if kind in ["tmpfs", "zfs", "overlayfs"]:
        put({os.environ["SKIP_FILE"]: f"a lease is needed on {kind}"})
        sys.exit()
    no_open_is_refused()
