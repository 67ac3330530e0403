# Notes

## Rules that must always hold
1. A complete copy lacks no ticket or file that was there from before the run to its end.
2. No ticket is in the copy twice, and each is in a queue where it really was.
3. A move never causes contents to be copied again, whether it's made during a run or between two.
4. A new entry that gets a deleted one's inode number is never taken for the old one.
5. The account lists every ticket that was chased, never with more moves than it made, and every
   file that's left out for being new and unfinished.
6. Nothing that exists is overwritten. The source and the earlier copy are never changed, even by a
   run that fails, but for access times and the earlier copy's link counts. Either copy can be
   deleted without harming the other.
7. A copy that's built on an undamaged earlier one holds just what a fresh copy would.
8. With `--read-only`, no regular file in the delivered tree has any write permission. Using it
   every night takes no more copying than going without it.
9. No copy is delivered from a source that has been removed or moved away, however it was named.
10. No file is copied more than eleven times in a run, whatever happens to it.
11. Writing to files, however fast, never keeps a run from ending, with one exception, since missing
    no ticket comes first. A queue can keep a run going if files directly in it are written to
    without a pause while tickets keep moving through it.

## The source and the destination
- Every folder and every file is chased by identity, at any depth.
- An entry with no birth time, or one in the future, stays open for the whole run. The run fails if
  there are more of them than the limit on open files allows.
- The source counts as moved if its real path isn't what it was at the start, as when a folder above
  it is renamed, or if the name that it was given by no longer leads to it. That's checked for the
  last time just before the copy is named. A move away and back can go unnoticed.
- On an overlay, a file of a lower layer becomes a new entry when it's moved, despite rule 3, and a
  folder does when something below it first changes. If that happens to the source itself, the
  copies from before can't be built on.
- The destination is private to its owner (mode 700). The copy is laid out once, at the end, so
  there's never a half-arranged tree that could be mistaken for it.
- A run that fails removes what it put in the destination, and then the folder, if it's empty and
  hasn't been moved. If the destination is moved during the run, the copy goes along with it.
- The exit code says what was delivered, even if the summary can't be printed.
- Modes, modification times, symbolic links and a regular file's hard links are kept. A file's time
  is that of the contents that were copied, and a folder's is as it was at its last visit.
- `--read-only` takes just the three write bits, and only from regular files in the tree, complete
  or not. The run fails if the destination's disk leaves a copied file with any of them.

## Files that are being written to
- The first scan allows a file one reading, and each of up to ten more rounds allows it another,
  however many names it has and however often it's moved, touched or scanned. A reading that fails
  counts too, and so does one that's given up, as it is within a megabyte of a change to the file's
  size or time. A file that's still being edited then has its last whole reading in the copy.
- While some file has changed during every reading, the rounds have pauses, of about 10 s in all.
  All files share them, so one that first appears in the last round may get a single reading.
- A file is new if it was born after the run began. It's old if its time of birth is unknown, within
  10 ms of the start, or in the future when it's first seen. Moving it, or finding it late, doesn't
  make it new. A new file that can't be read makes the copy incomplete, as an old one does.
- A folder is flooded if 256 writes in it are reported at once, or if it has a fair share of the
  writes that made Linux lose notifications. It's then no longer watched. Its change time (ctime)
  has to show that it hasn't moved and that its names are the same, or else it's watched and listed
  again, which counts as a rescan. Its entries are checked at the end of each round. A file that
  may have been edited is compared with its copy, which `--give-up-after` doesn't cut short.
- When `--give-up-after` runs out, what's in doubt includes all that a rescan hasn't reached, and
  what's in a flooded folder that may have changed. An upload that's only waiting for its next
  reading is still listed as new, though its folder counts as unfinished.

## The account
- It counts only the moves that were noticed, and that are sure to be the ticket's own. So several
  quick moves may count as one, as they do before the ticket is first seen, or when a move back
  could be half of a swap.
- A ticket that moves with its queue isn't listed, though the queue is. Nor is one that leaves and
  comes back with neither move noticed, unless it's a folder and a rescan saw it while it was away.
- A ticket that was outside the source for a while didn't exist throughout. If it isn't back by the
  end, it's listed as seen but not in the copy, which can still be complete.
- An entry that a rescan is the first to find, in a folder that had been listed without it, may have
  moved there or be new. So it has a section of its own, and isn't counted as chased. It can't be
  told, and isn't listed, if it took the name of one that hadn't been looked at yet.
- If an entry that was never seen arrives and is at once replaced from an unwatched folder, Linux
  reports a single arrival. The account then gives the newcomer the place where the other began.
- An unfinished upload is listed under each path that it has at the end, in one section only, and
  isn't counted among the files.
- The `--since` sections compare folders and regular files, by identity, and give a gone entry its
  earlier path. What only travels with its folder isn't listed, nor what's new in a new folder or
  gone with a gone one. A file can be both moved and changed.
- A new file in a gone file's place is listed only as changed, since editors save that way. A file
  with several names is listed by its first path, and has moved only if it kept none.
- An incomplete run shares files too, but says `not compared`, and has none of those sections.
- `Files shared` counts the files in the delivered tree, each once however many names it has.

## Building on an earlier copy
- A run is refused, with `can't build on`, if the earlier copy isn't complete, has no account.txt or
  no whole record, was made from another source folder, is inside the source, or would hold the
  destination. Renaming either folder is fine, and so is a restart that renumbers the disk.
- An entry with no time of birth is never the same as an earlier one. A source folder with none is
  accepted by its inode number alone, and shares nothing. Two entries of one copy that have the same
  inode number and birth, as in two Btrfs snapshots inside the source, are listed as gone and new
  each time, and may be copied again.
- A run that has seen an entry born in its last 20 ms waits that long, so that no later entry can
  have both its inode number and its birth. That assumes that the disk's clock is no further behind.
- A file is unchanged if it's the same entry, with the same contents, mode, user, group and
  modification time. It isn't read if it had been left alone for over a second when the earlier run
  came to it, and its change time is still the same. Any other is compared byte for byte.
- An edit through a memory map may leave a file's times alone, unless the file has been synced since
  the last one. So every run syncs a file before it relies on a new change time, or syncs the whole
  disk at the start if the destination is on it too. A file is compared on the next night if it
  can't be synced, or if a lease, which takes the place of the sync, shows that it has a writer. A
  single write that's under way from before a file's reading until after the run can go unnoticed.
- A file is copied, and counts as changed, if its earlier copy is missing, can't be reached or read,
  or has had its size, time, mode or owner altered. One with several names is missing only if none
  of them leads to it, unaltered. A change of write permission counts even with `--read-only`.
- An unchanged file is copied, and doesn't count as changed, if it can't be linked, as on another
  disk or when it has too many names. The same goes if a fresh copy would give it another owner or
  mode than it has in the earlier one, as when only one of the runs is root's or has `--read-only`.
- A shared file whose mode or owner changes during the run is copied, and stays a copy even if
  that's undone. If it has no whole reading after the change, it's delivered as it was before.
