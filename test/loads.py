#!/usr/bin/env python3
"""Runs the built program on a real disk while files are written to without a pause.

The sizes are small, and no time is checked, since other scripts run beside this one. With the
argument `full`, they're the ticket's sizes and times.
"""
import contextlib
import multiprocessing
import os
import re
import subprocess
import sys
import time

sys.dont_write_bytecode = True
from agents import copied_places, make_tickets, note_of, read, write

IS_FULL = sys.argv[1:2] == ["full"]
TIME_LIMIT = 150


def make_file(path, megabytes):
    with open(path, "wb") as file:
        for _ in range(megabytes):
            file.write(b"v" * (1 << 20))


def append(path, size, pause):
    with open(path, "ab", buffering=0) as file:
        while True:
            file.write(b"+" * size)
            time.sleep(pause)


def overwrite(*paths):
    files = [os.open(path, os.O_WRONLY) for path in paths]
    while True:
        for file in files:
            os.pwrite(file, b"x" * 512, 0)


def move_back_and_forth(one, other):
    while True:
        os.rename(one, other)
        os.rename(other, one)


@contextlib.contextmanager
def running(*jobs):
    processes = [multiprocessing.Process(target=job, args=args, daemon=True) for job, *args in jobs]
    for process in processes:
        process.start()
    try:
        time.sleep(0.3)
        yield
        assert all(process.is_alive() for process in processes)
    finally:
        for process in processes:
            process.kill()
            process.join()


def copy_under(jobs, places, busy, seconds):
    """The run has to end by itself with every note, and may lack only the busy files.

    Returns how many contents it copied besides the notes.
    """
    with running(*jobs):
        began = time.monotonic()
        command = [os.environ["PROGRAM"], "in", "out", "--give-up-after", f"{TIME_LIMIT}s"]
        result = subprocess.run(command, capture_output=True, text=True)
        took = time.monotonic() - began

    print(f"{result.stdout}It took {took:.1f} s.", flush=True)
    assert took < (seconds if IS_FULL else TIME_LIMIT)
    section = read("out/account.txt").partition("\nWhy it's incomplete:\n")[2].partition("\n\n")[0]
    gaps = set(section.splitlines())
    assert result.returncode == (1 if gaps else 0), result
    if gaps:
        os.rename("out/incomplete", "out/copy")
    missing = [path for path in busy if not os.path.exists(f"out/copy/{path}")]
    assert gaps == {f'  "{path}": it changed each time that it was read' for path in missing}, gaps
    for path in set(busy) - set(missing):
        os.remove(f"out/copy/{path}")
    copied = copied_places()
    assert copied.keys() == places.keys()
    for ticket, queue in copied.items():
        assert read(f"out/copy/{queue}/{ticket}/note") == note_of(ticket)
    return int(re.search(r"contents copied: (\d+)", result.stdout)[1]) - len(places)


def a_log_with_many_names(megabytes, pause):
    places = make_tickets(300)
    names = [f"{queue}/{ticket}/log" for ticket, queue in places.items()]
    make_file(f"in/{names[0]}", megabytes)
    for name in names[1:]:
        os.link(f"in/{names[0]}", f"in/{name}")
    assert copy_under([(append, f"in/{names[0]}", 5, pause)], places, names, seconds=20) <= 11


def a_large_log_and_a_moving_ticket(count, megabytes):
    places = make_tickets(count)
    make_file("in/queue-0/t0/log", megabytes)
    jobs = [
        (append, "in/queue-0/t0/log", 1000, 0.01),
        (move_back_and_forth, "in/queue-1/t1", "in/queue-2/t1"),
    ]
    assert copy_under(jobs, places, ["queue-0/t0/log"], seconds=30) <= 11


def quick_writers(count, busy, others=()):
    places = make_tickets(count)
    for path in busy:
        write(f"in/{path}", "x" * 512)
    jobs = [(overwrite, f"in/{path}") for path in busy]
    assert copy_under([*jobs, *others], places, busy, seconds=25) <= 11 * len(busy)


if __name__ == "__main__":
    count = 20_000 if IS_FULL else 1000
    quick_writers(count, ["queue-0/t0/db", "queue-1/t1/db"])
    if IS_FULL:
        quick_writers(count, ["db", "db2", "queue-0/db", "queue-0/t0/db", "queue-0/t0/db2"])
        mover = (move_back_and_forth, "in/queue-1/t1", "in/queue-2/t1")
        quick_writers(count, ["queue-0/t0/db", "queue-3/t3/db"], [mover])
    a_large_log_and_a_moving_ticket(*(3000, 2048) if IS_FULL else (300, 200))
    for megabytes, pause in [(50, 0.01), (100, 0.002)] if IS_FULL else [(5, 0.002)]:
        a_log_with_many_names(megabytes, pause)
