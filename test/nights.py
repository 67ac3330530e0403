#!/usr/bin/env python3
"""Runs the built program on a real disk night after night, each time on an earlier copy."""
import mmap
import os
import shutil
import sys
import time

sys.dont_write_bytecode = True
from program import (
    IN_TO_OUT, complete_account, expect_copy, expect_out_of_time, expect_refusal, run,
)
from trees import (
    NOTE_SIZE, QUEUES, SETTLED, copied_places, make_tickets, note_of, put, read_only,
    replace_with_same_inode, start_afresh, state_of, write,
)
from workers import run_among_agents


def a_week_of_nights():
    put({
        "queues/new/t1/thread.txt": "cold food\n",
        "queues/new/t1/photo.jpg": "a cold pizza",
        "queues/new/t2/thread.txt": "refund 100 EGP\n",
        "queues/closed/t3/thread.txt": "refunded\n",
    })
    expect_copy("queues monday", 5, 4, 4)
    since = "0 moved, 0 new, 0 changed, 0 gone. Files shared: 4"
    expect_copy("queues tuesday --since monday", 5, 4, 0, since)
    put({
        "queues/new/t1/thread.txt": "cold food\nwe are sorry\n",
        "queues/new/t2/receipt.jpg": "a receipt",
        "queues/new/t4/thread.txt": "cold food\n",
        "queues/new/t4/photo.jpg": "a cold pizza",
    })
    since = "0 moved, 2 new, 1 changed, 0 gone. Files shared: 3"
    expect_copy("queues wednesday --since tuesday", 6, 7, 4, since)
    put({"queues/new/t2/thread.txt": "refund 900 EGP\n"})
    since = "0 moved, 2 new, 2 changed, 0 gone. Files shared: 2"
    expect_copy("queues thursday --since monday", 6, 7, 5, since)
    put({"thursday/copy/new/t4/thread.txt": "scribbled over in the backup\n"})
    since = "0 moved, 0 new, 1 changed, 0 gone. Files shared: 6"
    expect_copy("queues friday --since thursday", 6, 7, 1, since)
    assert state_of("friday/copy") == state_of("queues")

    expect_out_of_time("queues saturday --since friday --give-up-after 0s")
    expect_refusal("queues sunday --since saturday", "can't build on")
    expect_refusal("queues/new sunday --since friday", "can't build on")

    # A link can't hide where the earlier copy is, and a new folder isn't the old source.
    os.symlink("friday", "latest")
    expect_refusal("queues friday/sunday --since latest", "can't build on")
    os.remove("latest")
    for queue in os.listdir("queues"):
        os.rename(f"queues/{queue}", queue)
    replace_with_same_inode("queues", os.mkdir, os.rmdir)
    expect_refusal("queues sunday --since friday", "can't build on")


def read_only_nights():
    put({
        "queues/new/t1/thread.txt": "cold food\n",
        "queues/new/t1/photo.jpg": "a cold pizza",
        "queues/closed/t2/thread.txt": "refunded\n",
    })
    os.chmod("queues/new/t1/thread.txt", 0o664)
    os.chmod("queues/new/t1/photo.jpg", 0o600)
    os.chmod("queues/closed/t2/thread.txt", 0o6755 if os.geteuid() == 0 else 0o755)
    monday = read_only(state_of("queues"))
    expect_copy("queues monday --read-only", 4, 3, 3)
    since = "0 moved, 0 new, 0 changed, 0 gone. Files shared: 3"
    expect_copy("queues tuesday --since monday --read-only", 4, 3, 0, since)
    put({
        "queues/new/t1/thread.txt": "cold food\nwe are sorry\n",
        "queues/new/t3/thread.txt": "late rider\n",
    })
    since = "0 moved, 1 new, 1 changed, 0 gone. Files shared: 2"
    expect_copy("--read-only queues wednesday --since tuesday", 5, 4, 2, since)
    since = "0 moved, 0 new, 0 changed, 0 gone. Files shared: 4"
    expect_copy("queues thursday --read-only --since wednesday", 5, 4, 0, since)
    expect_copy("thursday/copy/new/t1 one-ticket", 0, 2, 2)
    assert state_of("one-ticket/copy") == read_only(state_of("queues/new/t1"))
    expect_out_of_time("queues friday --read-only --since thursday --give-up-after 0s")
    result = run("queues monday --read-only")
    assert (result.code, result.stdout) == (2, "") and "exists" in result.stderr, result

    # Dropping the option, or taking it up again, leaves the earlier copies' modes alone.
    since = "0 moved, 0 new, 0 changed, 0 gone. Files shared: 0"
    expect_copy("queues saturday --since thursday", 5, 4, 4, since)
    expect_copy("queues sunday --since saturday --read-only", 5, 4, 4, since)
    assert state_of("monday/copy") == state_of("tuesday/copy") == monday
    assert state_of("saturday/copy") == state_of("queues")
    assert state_of("thursday/copy") == state_of("sunday/copy") == read_only(state_of("queues"))


def changes_that_keep_size_and_time():
    for name in ["edited", "mapped", "reused", "mode", "\udcff"]:
        put({f"in/a/t/{name}": "refund 100"})
    with open("in/a/t/mapped", "r+b") as file, mmap.mmap(file.fileno(), 0) as mapped:
        mapped[7:8] = b"2"
        time.sleep(SETTLED)
        expect_copy("in monday", 2, 5, 5)
        mapped[7:8] = b"9"

    earlier = state_of("monday")
    times = {name: os.stat(f"in/a/t/{name}").st_mtime_ns for name in ["edited", "reused"]}
    write("in/a/t/edited", "refund 900")
    replace_with_same_inode("in/a/t/reused", lambda path: write(path, "refund 900"), os.remove)
    for name, modified in times.items():
        os.utime(f"in/a/t/{name}", ns=(modified, modified))
    os.chmod("in/a/t/mode", 0o600)
    os.rename("in/a/t/\udcff", "in/moved")
    time.sleep(SETTLED)
    since = "1 moved, 0 new, 4 changed, 0 gone. Files shared: 1"
    expect_copy("in tuesday --since monday", 2, 5, 4, since)
    assert os.path.samefile("monday/copy/a/t/\udcff", "tuesday/copy/moved")
    assert state_of("monday") == earlier
    shutil.rmtree("monday")
    assert state_of("tuesday/copy") == state_of("in")


def a_file_with_too_many_names():
    """ext4 allows a file 65,000 names. On other disks the file may still be shared."""
    put({"in/a/0": "logo"})
    os.mkdir("in/b")
    for number in range(1, 33000):
        os.link("in/a/0", f"in/b/{number}")
    expect_copy("in monday", 2, 33000, 1)
    result = run("in tuesday --since monday")
    shared = int(os.path.samefile("monday/copy/a/0", "tuesday/copy/a/0"))
    assert f"copied: {1 - shared}." in result.stdout, result
    assert result.stdout.endswith(f"0 changed, 0 gone. Files shared: {shared}.\n"), result
    assert os.stat("tuesday/copy/a/0").st_nlink == 33000 * (1 + shared)
    assert state_of("tuesday/copy") == state_of("in")


def a_day_of_work(count, options=""):
    """In a usual day, 2% of the tickets are moved, 1% are answered, and 1% more are new."""
    places = make_tickets(count)
    time.sleep(SETTLED)
    expect_copy(f"in monday {options}", count + 8, count, count)
    few = count // 100
    for ticket, queue in list(places.items())[:2 * few]:
        places[ticket] = QUEUES[QUEUES.index(queue) - 1]
        os.rename(f"in/{queue}/{ticket}", f"in/{places[ticket]}/{ticket}")
    for ticket, queue in list(places.items())[-few:]:
        write(f"in/{queue}/{ticket}/note", note_of(f"{ticket} answered"))
    for number in range(count, count + few):
        places[f"t{number}"] = QUEUES[0]
        put({f"in/{QUEUES[0]}/t{number}/note": note_of(f"t{number}")})

    result = run(f"{IN_TO_OUT} --since monday {options}")
    account = complete_account(result)
    assert f"copied: {2 * few}." in account
    since = f"{2 * few} moved, {few} new, {few} changed, 0 gone. Files shared: {count - few}"
    assert f"Since the earlier copy: {since}." in account

    # Besides the files, it reads the record and a few events for each folder.
    besides = os.path.getsize("monday/record") + 200 * count
    assert result.bytes_read < 2 * few * NOTE_SIZE + besides, result
    source = state_of("in")
    assert state_of("out/copy") == (read_only(source) if "--read-only" in options else source)
    os.rename("out", "tuesday")
    return places


def a_night_among_agents(places):
    account = complete_account(run_among_agents(f"{IN_TO_OUT} --since tuesday", places))
    copied = copied_places()
    for ticket, queue in copied.items():
        earlier = f"tuesday/copy/{places[ticket]}/{ticket}/note"
        assert os.path.samefile(f"out/copy/{queue}/{ticket}/note", earlier)
    moved = sum(queue != places[ticket] for ticket, queue in copied.items())
    assert "copied: 0." in account
    assert f": {moved} moved, 0 new, 0 changed, 0 gone. Files shared: {len(places)}." in account


if __name__ == "__main__":
    os.mkdir("nights")
    os.chdir("nights")
    for case in [
        a_week_of_nights, read_only_nights, changes_that_keep_size_and_time,
        a_file_with_too_many_names,
    ]:
        case()
        start_afresh()
    count = int(sys.argv[1]) if len(sys.argv) > 1 else 3000
    a_day_of_work(count, "--read-only")
    start_afresh()
    a_night_among_agents(a_day_of_work(count))
