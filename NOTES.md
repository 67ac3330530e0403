# Notes

## Rules that must always hold
1. If the copy is called complete, no ticket that was there the whole time is missing from it.
2. No ticket is in the copy twice, and each is in a queue where it really was.
3. Moving a ticket never makes its contents be copied again.
4. A new ticket that gets a deleted ticket's inode number is never taken for the old one.
5. Every ticket that was chased is in the account, and never with more moves than it made.
6. The source is never changed, and nothing that exists is overwritten.
7. A complete copy never lacks a file that was there from before the run to its end.
8. Every file that's left out for being new and unfinished is named in the account.
9. A copy that's built on an undamaged earlier one holds just what a fresh copy would, even if inode
   numbers were reused.
10. The earlier copy is never changed, but for link counts and access times, even by a run that
    fails. Either copy can be deleted without harming the other.
11. A move between two runs never causes contents to be copied again.
12. With `--read-only`, no regular file in the delivered tree has any write permission.
13. Using `--read-only` every night takes no more copying than going without it. The night that
    it's taken up or dropped may copy the writable files once.
14. No copy is delivered from a source that has been removed or moved away, however it was named.
15. No file is copied more than eleven times in a run, whatever happens to it.
16. Writing to files, however fast, never keeps a run from ending, with one exception, since missing
    no ticket comes first. A queue can keep a run going if files directly in it are written to
    without a pause while tickets keep moving through it.

## Other rules
- Every folder and every file is chased by identity, at any depth.
- A ticket that was outside the source for a while didn't exist throughout. If it's back by the end
  it's in the copy, without being copied again. If it isn't, the account lists it, and the copy can
  still be complete.
- The copy is laid out once, at the end, so there's never a half-arranged tree that could be
  mistaken for it.
- The program waits for one instant with nothing in doubt, however long the changes go on, unless
  `--give-up-after` runs out.
- The source has to be on ext2, ext3, ext4, XFS, Btrfs, ZFS, F2FS, bcachefs, tmpfs or an overlay.
  Anything else is refused, since moves on a network share can go unreported. On an overlay, moving
  a file of a lower layer makes a new file, which is copied afresh, despite rules 3 and 11. A
  folder of a lower layer likewise becomes a new one when something below it first changes. If that
  happens to the source itself, the copies from before can't be built on.
- An entry with no birth time, or one in the future, stays open for the whole run. The run fails if
  there are more of them than the limit on open files allows.
- Something else that's mounted inside the source isn't entered, and makes the copy incomplete. So
  does a folder whose path is too long for Linux, at about 4,000 bytes.
- A destination inside the source is refused. The run fails if there aren't enough watches.
- The source counts as moved if its real path isn't what it was at the start, as when a folder above
  it is renamed, or if the name that it was given by no longer leads to it. That's checked for the
  last time just before the copy is named. A move away and back can go unnoticed.
- A run that fails removes what it put in the destination, and then the folder, if it's empty and
  hasn't been moved. If the destination is moved during the run, the copy goes along with it.
- The destination is private to its owner (mode 700).
- Modes, modification times, symbolic links and a regular file's hard links are kept, and owners too
  when root runs it. For anyone else the set-ID bits are dropped. Extended attributes, ACLs and
  holes aren't kept. A file's time is that of the contents that were copied, and a folder's is as it
  was at its last visit. Reading the source may update its access times.
- `--read-only` takes just the three write bits from a regular file's mode. The run fails if the
  destination's disk leaves a copied file with any of them, as one that keeps no modes may.
- Pipes, sockets and devices are left out and listed, and the copy can still be complete.
- A file that's edited during the run is copied again, for up to ten more rounds. If it's still
  being edited then, the copy has its last whole reading, and the account says so. While some file
  has changed during every reading, the rounds have pauses, of about 10 s in all. All files share
  them, so one that first appears in the last round may get a single reading.
- The first scan allows a file one reading, and each round allows it one more, however many names it
  has and however often it's moved, touched or scanned. A reading that fails counts too, and so does
  one that's given up, as it is within a megabyte of a change to the file's size or time.
- A folder is flooded if 256 writes in it are reported at once, or if it has a fair share of the
  writes that made Linux lose notifications. It's then no longer watched. Its change time (ctime)
  has to show that it hasn't moved and that its names are the same, or else it's watched and listed
  again, which counts as a rescan. Its entries are checked at the end of each round. A file that
  may have been edited is compared with its copy, which `--give-up-after` doesn't cut short.
- A file is new if it was born after the run began. It's old if its time of birth is unknown, within
  10 ms of the start, or in the future when it's first seen. Moving it, or finding it late, doesn't
  make it new. But if the clock was set back, a birth that it has passed again by then looks new. On
  an overlay no file is new, since a lower layer's file is born again when it's first written to.
- A new file that changed during every reading is left out, and the copy can still be complete. The
  account lists each path that it has at the end, in one section only, and doesn't count it. An old
  file like that makes the copy incomplete, and so does a new one that can't be read.
- An edit through a memory map, or through a hard link that isn't in the copy, may be missing from
  it. So may one that keeps the file's size and time, if its notification is lost or the file moves
  just then, or if it's made as a flooded folder is moved or about to be watched again.
- The account counts only the moves that were noticed, and that are sure to be the ticket's own. So
  several quick moves may count as one, as they do before the ticket is first seen, or when a move
  back could be half of a swap.
- A ticket that moves with its queue isn't listed, though the queue is. Nor is one that leaves and
  comes back with neither move noticed, unless it's a folder and a rescan saw it while it was away.
- An entry that a rescan is the first to find, in a folder that had been listed without it, may have
  moved there or be new. So it has a section of its own, and isn't counted as chased. It can't be
  told, and isn't listed, if it took the name of one that hadn't been looked at yet.
- If an entry that was never seen arrives and is at once replaced from an unwatched folder, Linux
  reports a single arrival. The account then gives the newcomer the place where the other began.
- `--give-up-after` limits the chase, and not the arranging and syncing that follow it. What's in
  doubt at that moment is left out with all that's below it, even if it had been copied, and after
  lost notifications so is all that the rescan hasn't reached. So is what's in a flooded folder that
  may have changed. An upload that's only waiting for its next reading then is still listed as new,
  though its folder counts as unfinished.

## Building on an earlier copy
- Between runs, an entry is known by its inode number and time of birth, and not by its device's
  number. Two entries of one copy that can't be told apart by those, as in two Btrfs snapshots
  inside the source, are listed as gone and new each time, and may be copied again.
- A source folder with no time of birth is accepted by its inode number alone, and shares nothing.
- A run that has seen an entry born in its last 20 ms waits that long, so that no later entry can
  have both its inode number and its birth. That assumes that the disk's clock is no further behind.
- A file isn't read if it had been left alone for over a second when the earlier run came to it, and
  its change time (ctime) is still the same. Any other is compared with the earlier copy's, byte for
  byte. That assumes that the clock isn't set back.
- An edit through a memory map may leave a file's times alone, unless the file has been synced since
  the last one. So every run syncs a file before it relies on a new change time, or syncs the whole
  disk at the start if the destination is on it too. A file that can't be synced is compared on the
  next night. A single write that's under way from before a file's reading until after the run can
  go unnoticed.
- On tmpfs, ZFS and overlays a sync can't be relied on for that, so a file that's open for writing
  is always compared. Linux tells that only to the file's owner and to root, by a lease that's held
  for an instant. Such an edit can go unnoticed there for anyone else, and on tmpfs for anyone.
- A file's owner is its user and its group. If a fresh copy would give an unchanged file another
  owner or mode than it has in the earlier copy, as when only one of the runs is root's or has
  `--read-only`, it's copied and doesn't count as changed.
- A file whose write permission changed in the source is copied and counts as changed, with or
  without `--read-only`. So does one whose permission was changed by hand in the earlier copy.
- Nor does an unchanged file count as changed if it's copied because it can't be linked. That
  includes one with so many names that the disk can't give it them all again.
- An earlier file that can't be reached or read counts as missing. One with several names is missing
  only if none of them leads to it, unaltered.
- A shared file whose mode or owner changes during the run is copied, and stays a copy even if
  that's undone. If it has no whole reading after the change, it's delivered as it was before.
- `Files shared` counts the files in the delivered tree, each once however many names it has.
- A copy without its account.txt isn't complete, so it can't be built on.
