"""Runs other programs beside the built one, such as the agents who move tickets."""
import contextlib
import multiprocessing
import os
import random
import signal

from program import run
from trees import QUEUES, copied_places

LIFETIME = 600  # A worker ends after this many seconds, even if its script has been killed.


@contextlib.contextmanager
def running(*jobs):
    """Runs each job, a function and its arguments, in a process of its own. None may fail."""
    def work(job, *arguments):
        signal.alarm(LIFETIME)
        job(*arguments)

    forking = multiprocessing.get_context("fork")
    workers = [forking.Process(target=work, args=job, daemon=True) for job in jobs]
    for worker in workers:
        worker.start()
    try:
        yield
        assert not any(worker.exitcode for worker in workers), workers
    finally:
        for worker in workers:
            worker.kill()
            worker.join()


def agent(places, visited):
    """Moves its own tickets without a pause, and marks each queue that each is moved to."""
    tickets = list(places)
    while True:
        for ticket in random.choices(tickets, k=50):
            # A ticket keeps to three queues, so that a wrong one can be told.
            number = int(ticket[1:])
            to = (number + random.choice([0, 3, 5])) % len(QUEUES)
            visited[number] |= 1 << to
            os.rename(f"in/{places[ticket]}/{ticket}", f"in/{QUEUES[to]}/{ticket}")
            places[ticket] = QUEUES[to]


def run_among_agents(arguments, places):
    """Runs the program while three agents move the tickets, which begin in these queues.

    The copy has to be complete, with each ticket once, in a queue where it has been.
    """
    visited = multiprocessing.RawArray("B", len(places))  # a bit for each queue, by ticket number
    shares = [dict(list(places.items())[first::3]) for first in range(3)]
    with running(*[(agent, share, visited) for share in shares]):
        result = run(arguments)

    assert result.code == 0, result
    copied = copied_places()
    assert copied.keys() == places.keys(), places.keys() ^ copied.keys()
    for ticket, queue in copied.items():
        was_moved_there = visited[int(ticket[1:])] & (1 << QUEUES.index(queue))
        assert queue == places[ticket] or was_moved_there, (ticket, queue)
    return result
