#!/bin/sh
# Runs the built program on trees that hold still: one with awkward entries, sources and
# destinations that are refused, output that can't be written, a chase with no time, and a path
# that's too long.
set -eu

describe() {
  (cd "$1" && find . ! -type p -printf '%y %m %U:%G %T@ %p -> %l\n' | LC_ALL=C sort)
}

# Awkward names, links and modes are copied exactly.
mkdir -p in/new/t1/empty in/closed/t2 'in/مرتجعات/تذكرة ٣'
echo 'cold food' > in/new/t1/note
: > in/new/t1/blank
head -c 3145728 /dev/urandom > in/closed/t2/photo
echo odd > "in/new/t1/$(printf 'line\nbreak \377')"
ln in/new/t1/note in/closed/t2/same-note
ln -s ../../../nowhere/./x in/new/t1/dangling
ln -s .. in/new/t1/loop
mkfifo in/new/pipe
touch -d '2001-02-03 04:05:06.789' in/new/t1/note in/closed
chmod 640 in/new/t1/note
chmod 2555 in/closed/t2
trap 'chmod -R u+w .' EXIT

"$PROGRAM" in out
describe in > expected
describe out/copy > found
diff expected found
diff -r --no-dereference -x pipe in out/copy
[ out/copy/new/t1/note -ef out/copy/closed/t2/same-note ]
[ "$(stat -c %a out)" = 700 ]

# A destination mustn't exist, or be inside the source.
ln -s in/new shortcut
for destination in out in/out shortcut/out; do
  code=0
  "$PROGRAM" in "$destination" 2> /dev/null || code=$?
  [ "$code" = 2 ]
done

# A source has to be on a kind of disk that reports every move.
code=0
"$PROGRAM" /dev/pts terminals 2> errors || code=$?
[ "$code" = 2 ] && grep -q 'may go unnoticed' errors && [ ! -e terminals ] || exit 1

# The exit code says what was delivered, even if the summary can't be printed.
"$PROGRAM" in/new full-log > /dev/full 2> errors
grep -q 'the summary' errors
"$PROGRAM" in/new full-logs > /dev/full 2>&1
mkfifo unread
(exec 3<> unread 4> unread 3>&-; "$PROGRAM" in/new closed-pipe >&4 2> errors)
[ -d full-log/copy ] && [ -d full-logs/copy ] && [ -d closed-pipe/copy ] || exit 1

# None of those runs has changed the source.
describe in | diff expected -

# A file that was made just before the run is no excuse for a chase that had no time.
mkdir -p queues/new/t1
echo 'just uploaded' > queues/new/t1/video.mp4
code=0
"$PROGRAM" queues no-time --give-up-after 0s > found || code=$?
[ "$code" = 1 ]
diff - found << 'END'
INCOMPLETE: what could be copied is in "incomplete".
It has 0 folders, 0 files and 0 links.
Entries chased: 0. File contents copied: 0. Rescans: 0.
END

# A folder whose path is too long for Linux can't be read, so the copy isn't complete.
name=$(printf '%0200d' 0)
chain=$(for _ in $(seq 12); do printf '%s/' "$name"; done)
mkdir -p "deep/$chain" "lower/$chain"
mv "lower/$name" "deep/$chain"
code=0
"$PROGRAM" deep deep-out > /dev/null || code=$?
[ "$code" = 1 ] && [ -d deep-out/incomplete ] || exit 1
rm -r deep deep-out
