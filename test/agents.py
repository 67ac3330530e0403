#!/usr/bin/env python3
"""Runs the built program on a real disk while agents move tickets, and checks what it delivers."""
import collections
import ctypes
import os
import random
import re
import sys
import time

sys.dont_write_bytecode = True
from program import IN_TO_OUT, complete_account, finish, held_up, start
from trees import (
    NOTE_SIZE, QUEUES, SETTLED, copied_places, make_tickets, note_of, read,
    replace_with_same_inode, write,
)
from workers import run_among_agents

LIBC = ctypes.CDLL(None, use_errno=True)
AT_FDCWD, RENAME_EXCHANGE = -100, 2


def assert_each_note_written_once(count, result):
    reports = len(read("out/account.txt")) + os.path.getsize("out/record")
    assert 0 <= result.bytes_written - count * NOTE_SIZE - reports < NOTE_SIZE, result


def agents_that_never_stop(count):
    result = run_among_agents(IN_TO_OUT, make_tickets(count))
    assert "Chased:" in complete_account(result)
    for ticket, queue in copied_places().items():
        assert read(f"out/copy/{queue}/{ticket}/note") == note_of(ticket)
    assert_each_note_written_once(count, result)


def swap(one, other):
    if LIBC.renameat2(AT_FDCWD, one.encode(), AT_FDCWD, other.encode(), RENAME_EXCHANGE) != 0:
        raise OSError(ctypes.get_errno(), f"can't swap {one} and {other}")


def an_agent_that_also_swaps(count):
    """A swap changes a ticket's name, so here each is known by its note."""
    paths = {ticket: f"{queue}/{ticket}" for ticket, queue in make_tickets(count).items()}
    tickets = list(paths)
    visited = {ticket: {path} for ticket, path in paths.items()}
    moves = collections.Counter()
    program = start(IN_TO_OUT)
    for step in range(200 * count):
        # On a slow machine, the agent mustn't be done before the copying has begun.
        if step >= 2 * count and os.path.exists("out/work/pieces/0"):
            break
        one, other = random.sample(tickets, 2)
        if random.random() < 0.5:
            swap(f"in/{paths[one]}", f"in/{paths[other]}")
            moved = {one: paths[other], other: paths[one]}
        else:
            moved = {one: f"{random.choice(QUEUES)}/{os.path.basename(paths[one])}"}
            os.rename(f"in/{paths[one]}", f"in/{moved[one]}")
        for ticket, path in moved.items():
            moves[ticket] += path != paths[ticket]
            paths[ticket] = path
            visited[ticket].add(path)

    result = finish(program)
    account = complete_account(result)
    ends = [f"{queue}/{name}" for name, queue in copied_places().items()]
    copied = {end: read(f"out/copy/{end}/note").split()[0] for end in ends}
    assert sorted(copied.values()) == sorted(tickets)
    assert all(end in visited[ticket] for end, ticket in copied.items())
    lines = re.findall(r'^  folder (?:\?|"(.*)") -> "(.*)", (\d*)', account, re.MULTILINE)
    assert lines
    for first, end, counted in lines:
        assert not first or first in visited[copied[end]], (first, end)
        assert int(counted or 1) <= moves[copied[end]], (first, end, counted)
    assert_each_note_written_once(count, result)


def lost_notifications_and_a_reused_inode(count):
    places = make_tickets(count)
    # Young entries are held open, which would keep their inodes from being reused.
    time.sleep(SETTLED)
    notes = {f"in/{places[ticket]}/{ticket}/note": ticket for ticket in ["t0", "t1"]}
    with held_up(IN_TO_OUT, notes) as (program, [copied_note]):
        victim = notes[copied_note]
        write("in/flood", "")
        for _ in range(int(read("/proc/sys/fs/inotify/max_queued_events")) // 4 + 1):
            os.rename("in/flood", "in/flood-2")
            os.rename("in/flood-2", "in/flood")
        os.remove("in/flood")

        # The impostor's note has the old one's path, size and time too.
        folder = f"in/{places[victim]}/{victim}"
        old = os.stat(f"{folder}/note")
        replace_with_same_inode(
            f"{folder}/note", lambda path: write(path, note_of("impostor")), os.remove
        )
        os.utime(f"{folder}/note", ns=(old.st_atime_ns, old.st_mtime_ns))
        os.rename(f"{folder}/note", "in/note")
        replace_with_same_inode(folder, os.mkdir, os.rmdir)
        os.rename("in/note", f"{folder}/note")

        moved = {ticket: queue for ticket, queue in places.items() if ticket != victim}
        for ticket, queue in moved.items():
            places[ticket] = QUEUES[QUEUES.index(queue) - 1]
            os.rename(f"in/{queue}/{ticket}", f"in/{places[ticket]}/{ticket}")

    result = finish(program)
    account = complete_account(result)
    assert "Rescans: 1." in account
    assert copied_places() == places
    assert read(f"out/copy/{places[victim]}/{victim}/note") == note_of("impostor")
    lines = set(account.splitlines())
    assert f'  folder "{places[victim]}/{victim}"' in lines
    for ticket, queue in moved.items():
        end = f"{places[ticket]}/{ticket}"
        assert read(f"out/copy/{end}/note") == note_of(ticket)
        assert f'  folder "{queue}/{ticket}" -> "{end}", found by its identity' in lines
    assert_each_note_written_once(count + 1, result)


if __name__ == "__main__":
    ticket_count = int(sys.argv[1]) if len(sys.argv) > 1 else 3000
    agents_that_never_stop(ticket_count)
    an_agent_that_also_swaps(ticket_count)
    lost_notifications_and_a_reused_inode(ticket_count)
    # A new folder tends to get the old one's inode only while there's much room around that.
    lost_notifications_and_a_reused_inode(len(QUEUES))
