# Reviews

## 2027-01-09, of 60c3f2e
One bug. Everything was tried on the built program, as root, on ext4 and tmpfs.

### Bug: a file that's being edited is copied again for each of its names
Input: one 50 MB log that's hard-linked into 300 tickets, and gets a line every 10 ms.

    head -c 50M /dev/urandom > log
    for i in $(seq 300); do mkdir -p q/new/t$i; ln log q/new/t$i/log; done
    timeout 200 sh -c 'while :; do echo line >> q/new/t1/log; sleep 0.01; done' &
    time tmp/main q out

The right answer takes about 11 s, as it does when the log has one name. It's one file, which is
copied once when it's still (0.2 s). NOTES.md says that an edited file is copied again "for up to
ten more rounds", with about 10 s of pauses.

The program took 110 to 117 s in three runs. Two ended incomplete, as the run with one name did, and
one happened on a whole reading. With 100 MB, 500 names and a line every 20 ms, it was stopped after
240 s, where one name took 12 s. The summary can show the extra work too: a tree whose only file had
10 MB and 1,000 names, and a line every 10 ms, gave `File contents copied: 22`, where a first
reading and ten rounds make 11.

### For the owner to decide
README.md or NOTES.md names each of these, but for the harm in 6. Each was seen, and could hurt. In
1 to 5 the run says COMPLETE and exits with 0.

1. **An edit between runs is missed on tmpfs.** Between runs, "refund 100" was changed to "refund
   900" through a memory map. The `--since` run shared the old text and said `0 changed`. On ext4
   the edit was caught. Should files on tmpfs always be compared?
2. **Damage is passed on.** The earlier copy's file was altered, keeping its size and time. The next
   copy shared the wrong text and said `0 changed`. `--read-only` doesn't stop root from doing that.
3. **A ticket can lose its thread.** During a run, an old thread.txt was replaced by a new file,
   which was then written to without a pause. The copy has no thread.txt, though that path always
   had one. The account lists it as an upload, but the printed summary doesn't.
4. **Two kinds of edit during a run are missed, with no word in the account.** One was a line added
   through a hard link outside the source. The other kept the file's size and time, and was made
   while the file was moved out and back.
5. **A `--read-only` copy can have a writable file,** despite the ticket's "must hold". A `chmod 644`
   in the earlier copy, while the next was being made, left mode 644 in the new one.
6. **The check for writers can make another program fail.** Its brief lease, which is taken even
   without `--since`, refuses an open for writing with `O_NONBLOCK` ("Resource temporarily
   unavailable"). It's rare: a loop of such opens failed 5 times in 600 runs, and never by itself.
7. **`--give-up-after` can throw away nearly all that was copied.** A queue's time was touched just
   before the limit. 2,502 files had been copied, and the incomplete tree had 1.
8. **Holes and extended attributes aren't kept.** A sparse file of 1 GB took 1 GB in the copy.

One small thing isn't named anywhere: if the source folder's own mode changes after its last visit,
`copy` has the earlier mode.

### Tried, with nothing wrong
- About 1,900 runs, in chains of three nights with and without `--read-only`. Each was paused at
  random for moves, swaps, trips outside, edits, links, replacements and real overflows of the event
  queue. Every copy matched the source at one of the pauses, and no earlier copy changed.
- 60,000 tickets under a mover that never paused, fresh and with `--since` (24 s and 21 s). 150,000
  files in one folder with a limit of 1,024 open files. Folders 2,040 and 2,100 deep.
- Names that aren't UTF-8, or have newlines, Arabic or 255 bytes. Set-ID modes, extreme owners and
  times, long links, and sizes around the 1 MB buffer.
- Paths through links, `..` and trailing slashes, a destination inside the source or the earlier
  copy, an earlier copy on another disk, a record cut short, and signals during a run.

Not tried, since this machine's rules forbid it: another user, an overlay, or a mount in the source.

## 2027-01-09, of 4d45bb4
Three more bugs. The code is as it was in the review above, so that one's bug is still there.
Everything was tried on the built program, as root, on ext4 and tmpfs, with 4 cores.

### Bug 1: a source that's given as `.` can be removed, and the empty copy is called complete
Input: a restored tree takes the source's place during a run, and the old one is deleted.

    program=$PWD/tmp/main
    mkdir -p q/new/t{1..20000} restored/new/t1
    (cd q && $program . ../out; echo "exit $?") &
    sleep 0.2; mv q q.old; mv restored q; rm -r q.old; wait

The right answer is exit 2 and no destination. NOTES.md says "The run fails if the source itself is
moved or removed", and it does when the source is given by its full path.

The program said `COMPLETE`, with `0 folders, 0 files and 0 links`, left a record, and exited with
0. So a nightly job would keep an empty copy as a good one. A plain `rm -rf q` gave the same. With
the move alone, it delivered the tree that had been moved away, and exited with 0.

### Bug 2: two files that are written to quickly keep the run from ending
Input: 20,000 tickets with a small file each. Nothing moves. Two programs each overwrite a file of
512 bytes without a pause, about 380,000 times a second.

    for i in {1..20000}; do mkdir -p q/new/t$i; echo $i > q/new/t$i/thread.txt; done
    for t in t1 t2; do timeout 250 python3 -c 'import os, sys
    f = os.open(sys.argv[1], os.O_WRONLY | os.O_CREAT)
    while True: os.pwrite(f, b"x" * 512, 0)' q/new/$t/db & done
    sleep 0.3; time tmp/main q out

The right answer takes about 13 s, as it does with one such writer (and 3.5 s with none). NOTES.md
gives an edited file ten more rounds, with about 10 s of pauses. Writes aren't among the changes
that README.md says can hold a run up.

The program was stopped after 240 s. With `--give-up-after 60s` it made 67 rescans, and delivered
8,180 of the 20,000 threads. Two plain `dd if=/dev/zero of=q/new/tN/image`, which ran for a minute,
caused 107 rescans, and the run outlasted both. At 100,000 writes a second each, it ended in 16 s.

### Bug 3: so does one large file that's being edited, while a ticket keeps moving
Input: 3,000 tickets, one of which has a file of 2 GB that gets 1,000 more bytes every 10 ms. A
Python loop renames another ticket back and forth between two queues without a pause, which is up to
350,000 moves a second.

The right answer takes about 17 s, and has every file but that one, as it does without the mover.
With the mover alone, the run takes 3 s. README.md says "It doesn't wait for the moves to stop", and
NOTES.md gives the file ten more rounds.

The program went on until `--give-up-after 130s` ran out. It made 220 rescans, and delivered no file
at all. Files of 1 GB and 500 MB did the same, under a limit of 45 s. It takes a very fast mover:
the run ended as it should at about 13,000 moves a second, or with a file of 200 MB.

### For the owner to decide
Each was seen, and could hurt. README.md or NOTES.md names or implies 2 to 5.

1. **A half-written file is delivered as if it were whole.** An upload that got 64 KB every 50 ms
   was in a COMPLETE copy, cut short. An old thread.txt that was emptied at the start of a slow save
   was there with 0 bytes. That's how they stood at the end, but the account mentions neither.
   Should it list the files that were still open for writing?
2. **A `chmod` after each edit takes away the limit of ten rounds.** A 500 MB log on tmpfs got a
   line and a `chmod 644`, its own mode, ten times a second. The run was stopped after 120 s.
   Without the `chmod` it took 12.5 s.
3. **Dropping an ACL can widen access.** A file of mode 600, with an ACL that let one other user
   read and write it, became a plain 660. Once it's restored, its whole group can read and write it.
4. **A line can be missed after a file is moved by `link` and `unlink`,** if its writer keeps it
   open. The file was in the COMPLETE copy without a line that was added during the run, and the
   account didn't say so.
5. **Some changes aren't in the `--since` account.** A symbolic link was pointed elsewhere, another
   was removed, one of a file's two names was removed, and a ticket's folder became 777. The copy
   was right, and the summary said `0 moved, 0 new, 0 changed, 0 gone`.
6. **`--give-up-after` can be overrun by a lease.** A program held a write lease on one file, as a
   file server may, and didn't give it up. `--give-up-after 2s` took 45 s.

### Tried, with nothing wrong
- 3,644 runs with `--since` and `--read-only`, in which strace failed one file call at a time, with
  each of four errors. Every copy that was called complete matched an undisturbed run's, no run that
  exited with 2 left a destination, and neither the source nor the earlier copy changed.
- 789 odd names, each as a folder, a file, a symbolic link and a hard link, on two nights.
  They included every single byte, the program's own names, and the characters that Stet uses to
  escape bytes. Names of 255 bytes in folders whose paths have 3,800 to 4,090.
- Options before the operands, repeated, joined by `=` and ended by `--`. Huge and malformed time
  limits. Paths with `/./`, commas, `*` or bytes that aren't UTF-8.
- 100,000 tickets in one queue, with another ticket moving at three speeds (16 to 20 s). 1,500,000
  files (53 s and 1.9 GB). Building on that copy used up the disk's inodes, and failed with exit 2.
- A file whose lease holder gives it up when asked.

Not tried, as before: another user, an overlay, or a mount in the source.
