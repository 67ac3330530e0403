#!/usr/bin/env python3
"""Runs the built program on a real disk while videos are being uploaded into the tickets."""
import itertools
import os
import random
import re
import sys
import time

sys.dont_write_bytecode = True
from program import IN_TO_OUT, complete_account, run
from trees import copied_places, make_tickets
from workers import running

PIECE = b"v" * 16384
VIDEO_SIZE = 1280 * len(PIECE)
BYTES_PER_SECOND = 10 << 20


def upload(folders, customer):
    """Writes one new video after another, out of step with the other customers."""
    time.sleep(0.7 * customer)
    for number in range(30):
        path = f"in/{random.choice(folders)}/video-{customer}-{number}"
        with open(path, "wb", buffering=0) as video:
            began = time.monotonic()
            while video.tell() < VIDEO_SIZE:
                video.write(PIECE)
                time.sleep(max(0, began + video.tell() / BYTES_PER_SECOND - time.monotonic()))


def files_in(top):
    paths = [f"{folder}/{name}" for folder, _, names in os.walk(top) for name in names]
    return {os.path.relpath(path, top) for path in paths}


def listed_as_new(account):
    section = account.partition("\nNew and still being written, so not in the copy:\n")[2]
    return re.findall(r'^  "(.*)"$', section.partition("\n\n")[0], re.MULTILINE)


def uploads_that_always_overlap(count):
    places = make_tickets(count)
    folders = [f"{queue}/{ticket}" for ticket, queue in places.items()]
    with running(*[(upload, folders, customer) for customer in range(3)]):
        time.sleep(1.5)
        before = files_in("in")
        account = complete_account(run(IN_TO_OUT))

    copied, listed = files_in("out/copy"), listed_as_new(account)
    print("left out:", listed)
    assert copied_places() == places and before <= copied
    assert f" {len(copied):,} files " in account and not copied.intersection(listed)

    # Up to the last one that the program saw, each customer's videos are all copied or listed.
    seen = {os.path.basename(path) for path in copied.union(listed)}
    for customer, number in itertools.product(range(3), range(1, 30)):
        if f"video-{customer}-{number}" in seen:
            assert f"video-{customer}-{number - 1}" in seen


if __name__ == "__main__":
    uploads_that_always_overlap(int(sys.argv[1]) if len(sys.argv) > 1 else 500)
