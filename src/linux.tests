import system { Disks, FakeDisk }
import unix { FakeProcess, FakeWatch }

with Fs, Disk, Disks, FileInfo, FileControl = FakeDisk.new(),
  Watch = FakeWatch.new(),
  Process = FakeProcess.new()

fn open_sample() -> LinuxSource {
  io.make_folders("top/new/a")
  io.make_folders("top/done")
  io.make_folders("marker")
  io.save("top/new/a/note", "hello")
  LinuxSource.open("top", "marker")
}

test "an entry has the same identity after a move, and a new one at its name has another" {
  var tree = open_sample()
  _ = tree.enter("new")
  :folder(before, _) = tree.look("a") else panic("a is a folder")
  io.rename("top/new/a", "top/done/a")
  expect tree.look("a") == :nothing
  expect tree.enter("done/a").0 == before

  io.remove_tree("top/done/a")
  io.make_folders("top/done/a")
  expect tree.enter("done/a").0 != before
}

test "an entered folder can be read after it has moved" {
  var tree = open_sample(), buffer = List.filled(9, u8(0))
  _ = tree.enter("new/a")
  io.rename("top/new/a", "top/done/b")
  expect tree.list() == ["note"]
  :file(_, _, version) = tree.look("note") else panic("note is a file")
  expect tree.read(0, edit buffer) == 5 and buffer[..5] == "hello".bytes
  expect tree.version() == version
}

test "a link is read and not followed, and a pipe isn't opened" {
  var tree = open_sample()
  file_details.make_symlink("new", "top/link")
  file_details.make_pipe("top/pipe", 0o600)
  expect tree.enter("").0 == tree.top()
  expect tree.look("link") is :other(:link(target, _)) and target == "new".bytes
  expect tree.look("pipe") == :other(:special)
}

test "catching up returns what has happened, and doesn't wait for more" {
  var tree = open_sample()
  (new, done) = (tree.watch("new"), tree.watch("done"))
  expect tree.catch_up().is_empty()
  io.rename("top/new/a", "top/done/a")
  expect tree.catch_up().map(change => (change.id, change.kind))
    == [(new, :moved_away), (done, :moved_here)]
}

test "no watch is trusted once the source's own path leads elsewhere" {
  var tree = open_sample()
  io.rename("top", "elsewhere")
  io.make_folders("top/new")
  expect tree.watch(each("new", "done")) fails error.Error { .. }
}

test "the program's own folder isn't copied, however it came to be in the source" {
  var tree = open_sample()
  io.rename("marker", "top/marker")
  _ = tree.enter("")
  expect tree.look("marker") fails error.Error { .. }
}

// The fake disk keeps no birth times.
test "entries that can't be told apart by birth stay open, and running out of room is a failure" {
  var tree = open_sample()
  tree.max_pins = 3
  open_before = Fs.open_count()
  _ = tree.enter("new/a")
  _ = tree.look("note")
  _ = tree.enter("")
  _ = tree.look("new")
  expect Fs.open_count() == open_before + 3  // the note, new and the entered folder
  expect tree.look("done") fails error.Error { .. }
}
