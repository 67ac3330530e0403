#!/usr/bin/env python3
"""Runs the built program on a real disk while files are written to without a pause.

The sizes are small, and no time is checked, since other scripts run beside this one. With the
argument `full`, which slow/loads.sh gives, the trees and files are large, and each run has to end
in its time.
"""
import glob
import os
import random
import re
import sys
import time

sys.dont_write_bytecode = True
from program import run
from trees import QUEUES, SETTLED, copied_places, make_tickets, note_of, read, write
from workers import running

IS_FULL = sys.argv[1:2] == ["full"]
TIME_LIMIT = 150


def make_file(path, megabytes):
    with open(path, "wb") as file:
        for _ in range(megabytes):
            file.write(b"v" * (1 << 20))


def append(path, size, pause):
    with open(path, "ab", buffering=0) as file:
        while True:
            file.write(b"+" * size)
            time.sleep(pause)


def overwrite(*paths):
    files = [os.open(path, os.O_WRONLY) for path in paths]
    while True:
        for file in files:
            os.pwrite(file, b"x" * 512, 0)


def move_back_and_forth(one, other):
    while True:
        os.rename(one, other)
        os.rename(other, one)


def move_all(places):
    time.sleep(0.2)  # The writers have to open their files first.
    tickets = list(places)
    while True:
        ticket, queue = random.choice(tickets), random.choice(QUEUES)
        os.rename(f"in/{places[ticket]}/{ticket}", f"in/{queue}/{ticket}")
        places[ticket] = queue


def copy_under(jobs, places, busy, seconds):
    """The run has to end by itself with every note, and may lack only the busy files.

    Returns how many contents it copied besides the notes.
    """
    with running(*jobs):
        time.sleep(0.3)  # The jobs have to be under way.
        began = time.monotonic()
        result = run(f"in out --give-up-after {TIME_LIMIT}s")
        took = time.monotonic() - began

    print(f"{result.stdout}It took {took:.1f} s.", flush=True)
    assert took < (seconds if IS_FULL else TIME_LIMIT)
    section = read("out/account.txt").partition("\nWhy it's incomplete:\n")[2].partition("\n\n")[0]
    gaps = set(section.splitlines())
    assert result.code == (1 if gaps else 0), result
    if gaps:
        os.rename("out/incomplete", "out/copy")

    # A busy file may have moved along with its ticket.
    delivered = glob.glob("out/copy/**/db*", recursive=True) + glob.glob("out/copy/*/*/log")
    assert len(delivered) + len(gaps) == len(busy)
    for gap in gaps:
        assert re.fullmatch(r'  "(.*/)?(db2?|log)": it changed each time that it was read', gap)
    for path in delivered:
        os.remove(path)
    copied = copied_places()
    assert copied.keys() == places.keys()
    for ticket, queue in copied.items():
        assert read(f"out/copy/{queue}/{ticket}/note") == note_of(ticket)
    return int(re.search(r"contents copied: (\d+)", result.stdout)[1]) - len(places)


def a_log_with_many_names(megabytes, pause):
    places = make_tickets(300)
    names = [f"{queue}/{ticket}/log" for ticket, queue in places.items()]
    make_file(f"in/{names[0]}", megabytes)
    for name in names[1:]:
        os.link(f"in/{names[0]}", f"in/{name}")
    assert copy_under([(append, f"in/{names[0]}", 5, pause)], places, names, seconds=20) <= 11


def a_large_log_and_a_moving_ticket(count, megabytes):
    places = make_tickets(count)
    make_file("in/queue-0/t0/log", megabytes)
    jobs = [
        (append, "in/queue-0/t0/log", 1000, 0.01),
        (move_back_and_forth, "in/queue-1/t1", "in/queue-2/t1"),
    ]
    assert copy_under(jobs, places, ["queue-0/t0/log"], seconds=30) <= 11


def quick_writers(count, busy, do_tickets_move=False):
    places = make_tickets(count)
    for path in busy:
        write(f"in/{path}", "x" * 512)
    jobs = [(overwrite, f"in/{path}") for path in busy]
    if do_tickets_move:
        jobs.append((move_all, places))
    assert copy_under(jobs, places, busy, seconds=25) <= 11 * len(busy)


def changes_beside_quick_writers():
    """Changes are made in two flooded folders, while a log that never holds still is waited for."""
    places = make_tickets(100)
    busy = ["queue-0/db", "queue-0/db2", "queue-1/t1/db", "queue-1/t1/db2", "queue-2/t2/log"]
    for path in busy:
        write(f"in/{path}", "x" * 512)
    os.truncate("in/queue-2/t2/log", 4 << 30)  # It's too long to be read while its writer is idle.
    write("in/queue-1/t1/note", note_of("outdated"))
    time.sleep(SETTLED)

    def change():
        while not os.path.exists("out/work/pieces/99"):
            time.sleep(0.01)
        time.sleep(0.5)
        old = os.stat("in/queue-1/t1/note")
        write("in/queue-1/t1/note", note_of("t1"))
        os.utime("in/queue-1/t1/note", ns=(old.st_atime_ns, old.st_mtime_ns))
        os.rename("in/queue-3/t3", "in/queue-0/t3")
        os.rename("in/queue-0/t8", "in/queue-0/t8-urgent")
        os.rename("in/queue-0/t8-urgent", "in/queue-4/t8")

    jobs = [(overwrite, *(f"in/{path}" for path in busy[first:4:2])) for first in range(2)]
    copy_under([*jobs, (overwrite, f"in/{busy[4]}"), (change,)], places, busy, seconds=25)
    assert copied_places() == {**places, "t3": "queue-0", "t8": "queue-4"}


if __name__ == "__main__":
    changes_beside_quick_writers()
    count = 20_000 if IS_FULL else 1000
    quick_writers(count, ["queue-0/t0/db", "queue-1/t1/db"])
    if IS_FULL:
        quick_writers(count, ["db", "db2", "queue-0/db", "queue-0/t0/db", "queue-0/t0/db2"])
        quick_writers(count, ["queue-0/t0/db", "queue-1/t1/db"], do_tickets_move=True)
    a_large_log_and_a_moving_ticket(*(3000, 2048) if IS_FULL else (300, 200))
    for megabytes, pause in [(50, 0.01), (100, 0.002)] if IS_FULL else [(5, 0.002)]:
        a_log_with_many_names(megabytes, pause)
