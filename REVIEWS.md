# Reviews

## 2027-01-09, of 60c3f2e
One bug. Everything was tried on the built program, as root, on ext4 and tmpfs.

### Bug: a file that's being edited is copied again for each of its names
Input: one 50 MB log that's hard-linked into 300 tickets, and gets a line every 10 ms.

    head -c 50M /dev/urandom > log
    for i in $(seq 300); do mkdir -p q/new/t$i; ln log q/new/t$i/log; done
    timeout 200 sh -c 'while :; do echo line >> q/new/t1/log; sleep 0.01; done' &
    time tmp/main q out

The right answer takes about 11 s, as it does when the log has one name. It's one file, which is
copied once when it's still (0.2 s). NOTES.md says that an edited file is copied again "for up to
ten more rounds", with about 10 s of pauses.

The program took 110 to 117 s in three runs. Two ended incomplete, as the run with one name did, and
one happened on a whole reading. With 100 MB, 500 names and a line every 20 ms, it was stopped after
240 s, where one name took 12 s. The summary can show the extra work too: a tree whose only file had
10 MB and 1,000 names, and a line every 10 ms, gave `File contents copied: 22`, where a first
reading and ten rounds make 11.

### For the owner to decide
README.md or NOTES.md names each of these, but for the harm in 6. Each was seen, and could hurt. In
1 to 5 the run says COMPLETE and exits with 0.

1. **An edit between runs is missed on tmpfs.** Between runs, "refund 100" was changed to "refund
   900" through a memory map. The `--since` run shared the old text and said `0 changed`. On ext4
   the edit was caught. Should files on tmpfs always be compared?
2. **Damage is passed on.** The earlier copy's file was altered, keeping its size and time. The next
   copy shared the wrong text and said `0 changed`. `--read-only` doesn't stop root from doing that.
3. **A ticket can lose its thread.** During a run, an old thread.txt was replaced by a new file,
   which was then written to without a pause. The copy has no thread.txt, though that path always
   had one. The account lists it as an upload, but the printed summary doesn't.
4. **Two kinds of edit during a run are missed, with no word in the account.** One was a line added
   through a hard link outside the source. The other kept the file's size and time, and was made
   while the file was moved out and back.
5. **A `--read-only` copy can have a writable file,** despite the ticket's "must hold". A `chmod 644`
   in the earlier copy, while the next was being made, left mode 644 in the new one.
6. **The check for writers can make another program fail.** Its brief lease, which is taken even
   without `--since`, refuses an open for writing with `O_NONBLOCK` ("Resource temporarily
   unavailable"). It's rare: a loop of such opens failed 5 times in 600 runs, and never by itself.
7. **`--give-up-after` can throw away nearly all that was copied.** A queue's time was touched just
   before the limit. 2,502 files had been copied, and the incomplete tree had 1.
8. **Holes and extended attributes aren't kept.** A sparse file of 1 GB took 1 GB in the copy.

One small thing isn't named anywhere: if the source folder's own mode changes after its last visit,
`copy` has the earlier mode.

### Tried, with nothing wrong
- About 1,900 runs, in chains of three nights with and without `--read-only`. Each was paused at
  random for moves, swaps, trips outside, edits, links, replacements and real overflows of the event
  queue. Every copy matched the source at one of the pauses, and no earlier copy changed.
- 60,000 tickets under a mover that never paused, fresh and with `--since` (24 s and 21 s). 150,000
  files in one folder with a limit of 1,024 open files. Folders 2,040 and 2,100 deep.
- Names that aren't UTF-8, or have newlines, Arabic or 255 bytes. Set-ID modes, extreme owners and
  times, long links, and sizes around the 1 MB buffer.
- Paths through links, `..` and trailing slashes, a destination inside the source or the earlier
  copy, an earlier copy on another disk, a record cut short, and signals during a run.

Not tried, since this machine's rules forbid it: another user, an overlay, or a mount in the source.
