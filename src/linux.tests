import file_details
import system { Disks, FakeDisk }
import unix { FakeProcess, FakeWatch }
import ./fake_births { Births, long_ago }

with Fs, Disk, Disks, FileInfo, FileControl = FakeDisk.new(),
  Watch = FakeWatch.new(),
  Process = FakeProcess.new()

fn open_sample() -> LinuxSource {
  io.make_folders("top/new/a")
  io.make_folders("top/done")
  io.make_folders("marker")
  io.save("top/new/a/note", "hello")
  LinuxSource.open(
    "top",
    io.real_path("top"),
    io.Folder.open_to_edit("marker"),
    "marker",
    Process.read_clock(:wall),
  )
}

test "an entry has the same identity after a move, and a new one at its name has another" {
  var tree = open_sample()
  _ = tree.enter("new")
  :folder(before, _) = tree.look("a") else panic("a is a folder")
  io.rename("top/new/a", "top/done/a")
  expect tree.look("a") == :nothing
  expect tree.enter("done/a").0 == before

  io.remove_tree("top/done/a")
  io.make_folders("top/done/a")
  expect tree.enter("done/a").0 != before
}

test "a move changes neither a file's identity nor its version, so it's no cause for a copy" {
  var tree = open_sample()
  _ = tree.enter("new/a")
  before = tree.look("note")
  Fs.time += each(1, 5_000_000_000)
  io.rename("top/new/a/note", "top/done/note")
  _ = tree.enter("done")
  expect before is :file(_, _, _) and tree.look("note") == before
}

test "an entered folder can be read after it has moved" {
  var tree = open_sample(), buffer = List.filled(9, u8(0))
  _ = tree.enter("new/a")
  io.rename("top/new/a", "top/done/b")
  expect tree.list() == ["note"]
  :file(_, _, version) = tree.look("note") else panic("note is a file")
  expect tree.read(0, edit buffer) == 5 and buffer[..5] == "hello".bytes
  expect tree.version() == version
}

fn LinuxSource.stamp_of_note(edit self, known: FileTime? = none) -> FileTime? {
  _ = @enter("new/a")
  _ = @look("note")
  @stamp("note", known)
}

test "a file has a stamp only once it has been left alone for over a second" {
  var tree = open_sample()
  changed = file_details.metadata_of(io.open("top/new/a/note")).changed
  _ = tasks.sleep(changed.moment() + 999ms - Clock.now())
  expect tree.stamp_of_note() is none
  _ = tasks.sleep(2ms)
  expect tree.stamp_of_note() == changed
}

test "an edit changes the stamp, even if it keeps the file's size and time" {
  var tree = open_sample()
  _ = tasks.sleep(2s)
  (stamp, version) = (tree.stamp_of_note(), tree.version())
  io.open_to_write("top/new/a/note").write_at(0, "j")
  file_details.set_times("top/new/a/note", version.modified, version.modified)
  _ = tasks.sleep(2s)
  expect tree.stamp_of_note() is some(later) and later != stamp and tree.version() == version
}

test "a file that's open for writing, as for a memory map, has no stamp" {
  var tree = open_sample()
  writer = io.open_to_write("top/new/a/note")
  _ = tasks.sleep(2s)
  expect tree.stamp_of_note() is none
  writer.close()
  expect tree.stamp_of_note() is not none
}

test "a folder has a stamp once it has been left alone, and any change to its names changes that" {
  var tree = open_sample()
  (id, _) = tree.enter("new/a")
  expect tree.folder_stamp("new/a", id) is none
  _ = tasks.sleep(2s)
  stamp = tree.folder_stamp("new/a", id)
  io.open_to_write("top/new/a/note").add("!")
  expect stamp is not none and tree.folder_stamp("new/a", id) == stamp
  expect tree.folder_stamp(each("new", "new/b", "new/a/note"), id) is none

  match each(0..3) {
    0 => io.make_folders("top/new/a/files")
    1 => io.rename("top/new/a/note", "top/done/note")
    else => io.remove("top/new/a/note")
  }

  _ = tasks.sleep(2s)
  expect tree.folder_stamp("new/a", id) is some(later) and later != stamp
}

test "a watch that's ended reports what came before, and nothing after" {
  var tree = open_sample()
  number = tree.watch("new")
  io.make_folders("top/new/b")
  tree.unwatch(number)
  io.make_folders("top/new/c")
  expect names_in(tree.catch_up().filter(change => not change.name.is_empty())) == ["created b"]
}

test "a link is read and not followed, and a pipe isn't opened" {
  var tree = open_sample()
  file_details.make_symlink("new", "top/link")
  file_details.make_pipe("top/pipe", 0o600)
  expect tree.enter("").0 == tree.top()
  expect tree.look("link") is :other(:link(target, _)) and target == "new".bytes
  expect tree.look("pipe") == :other(:special)
}

test "catching up returns what has happened, and doesn't wait for more" {
  var tree = open_sample()
  (new, done) = (tree.watch("new"), tree.watch("done"))
  expect tree.catch_up().is_empty()
  io.rename("top/new/a", "top/done/a")
  expect tree.catch_up().map(change => (change.id, change.kind))
    == [(new, :moved_away), (done, :moved_here)]
}

test "no watch is trusted once the source's own path leads elsewhere" {
  var tree = open_sample()
  io.rename("top", "elsewhere")
  io.make_folders("top/new")
  expect tree.watch(each("new", "done")) fails error.Error { .. }
}

test "the program's own folder isn't copied, however it came to be in the source" {
  var tree = open_sample()
  io.rename("marker", "top/marker")
  _ = tree.enter("")
  expect tree.look("marker") fails error.Error { .. }
}

// The fake disk keeps no birth times.
test "entries that can't be told apart by birth stay open, and running out of room is a failure" {
  var tree = open_sample()
  tree.max_pins = 3
  open_before = Fs.open_count()
  _ = tree.enter("new/a")
  _ = tree.look("note")
  _ = tree.enter("")
  _ = tree.look("new")
  expect Fs.open_count() == open_before + 3  // the note, new and the entered folder
  expect tree.look("done") fails error.Error { .. }
}

// Gives one event for each read, as Linux gives only as many as fit.
type Trickle { waiting: List<Change> = [] }

Trickle is Watch {
  fn read(edit self, watcher: Watcher) -> Watch.read {
    if @waiting.is_empty() {
      :ok(batch) = Watch.read(watcher) else return :failed(:other)
      @waiting = batch
    }

    :ok([@waiting.remove(0)])
  }

  forward open, add, add_tree, remove, close
}

fn names_in(changes: [Change]) -> List<Text> {
  changes.map(change => "{change.kind} {change.name.utf8_lossy()}")
}

test "catching up reads on until all that has happened is reported" with Watch = Trickle {} {
  var tree = open_sample()
  _ = (tree.watch("new"), tree.watch("done"))
  for (from, to) in [("new/a", "done/b"), ("done/b", "new/c")] {
    io.Folder.open_to_edit("top").rename(from, to)
    expect names_in(tree.catch_up())
      == ["moved_away {from.last_bytes(1)}", "moved_here {to.last_bytes(1)}"]
  }
}

test "catching up ends if the marker's event is lost, and isn't fooled if it comes late"
    with Watch = Trickle {} {
  var tree = open_sample()
  _ = tree.watch("new")
  Watch.waiting = [Change { id: -1, kind: :events_lost }]
  expect names_in(tree.catch_up()) == ["events_lost "]

  io.rename("top/new/a", "top/new/b")
  expect names_in(tree.catch_up()) == ["moved_away a", "moved_here b"]
}

// Stands in for the lock on top/new. Reading a folder's names waits for a rename there to end.
type RenameUnderWay { new: io.Folder }

RenameUnderWay is FileInfo {
  fn read_names(self, folder: OpenFile, start: Bool) -> FileInfo.read_names {
    if FileInfo.real_path_of(folder) is :ok(path) and path.ends_with("top/new") {
      _ = FileControl.rename_new_in(@new.handle, "a", @new.handle, "b")
    }

    FileInfo.read_names(folder, start)
  }

  forward stat,
    stat_of,
    id_of,
    open_parent,
    read_folder,
    read_link_in,
    disk_space,
    get_attribute,
    read_attributes,
    check_access,
    has_writer_in,
    real_path_of,
    take_cause,
    forget_causes,
    are_new_files_private
}

test "catching up waits for a rename that's under way in the entered folder"
    with Watch = Trickle {} {
  var tree = open_sample()
  _ = (tree.watch("new"), tree.enter("new"))
  with FileInfo = RenameUnderWay { new: io.Folder.open_to_edit("top/new") } {
    expect names_in(tree.catch_up()) == ["moved_away a", "moved_here b"]
  }
}

fn open_sample_on(kind: Str) -> LinuxSource {
  Fs.files["/proc/self/mountinfo"] = "1 0 8:1 / / rw - {kind} /dev/sda1 rw\n".into_bytes()
  open_sample()
}

fn open_sample_on_ext4() -> LinuxSource { open_sample_on("ext4") }

test "a source on each kind of local disk that README.md names is accepted"
    with FileInfo = Births {} {
  _ = open_sample_on(
    each("ext2", "ext3", "ext4", "xfs", "btrfs", "zfs", "f2fs", "bcachefs", "tmpfs", "overlay")
  )
}

test "a source on a kind of disk that README.md doesn't name is refused" with FileInfo = Births {} {
  kind = each(
    "cifs",
    "smb3",
    "nfs",
    "nfs4",
    "9p",
    "ceph",
    "virtiofs",
    "fuse",
    "fuseblk",
    "fuse.ext4",
    "vfat",
    "ntfs3",
    "ext",
    "ext4dev",
    "EXT4",
    "",
  )
  expect open_sample_on(kind) fails error.Error { .. }
}

test "no lease is taken on a disk that can do without, whether or not the file has a writer"
    with FileInfo = Births {} {
  var tree = open_sample_on(each("ext2", "ext3", "ext4", "xfs", "btrfs", "f2fs", "bcachefs"))
  _writer = if each(false, true) { some(io.open_to_write("top/new/a/note")) } else { none }
  _ = tasks.sleep(2s)
  stamp = tree.stamp_of_note()
  expect FileInfo.has_writer_in never called
  expect stamp is not none
}

test "on ext4, a file is synced before it gets a stamp, unless it already had that one"
    with FileInfo = Births {} {
  var tree = open_sample_on_ext4()
  _ = tasks.sleep(2s)
  syncs = Disk.sync.calls.size
  stamp = tree.stamp_of_note(known: each(none, some(FileTime.from_seconds(0))))
  expect stamp is not none and Disk.sync.calls.size == syncs + 1
  expect tree.stamp_of_note(known: stamp) == stamp and Disk.sync.calls.size == syncs + 1

  Disk.sync.answer_next(:failed(:other))
  expect tree.stamp_of_note() is none
}

test "one sync of the whole disk does for the files that were last changed before it"
    with FileInfo = Births {} {
  io.make_folders("top/new/a")
  io.save("top/new/a/early", "hello")
  _ = tasks.sleep(2s)
  (is_on_same_disk, does_sync_fail) = (each(true, false), each(false, true))
  io.make_folders("marker")
  if not is_on_same_disk { Fs.mount("marker") }
  if does_sync_fail { FileControl.sync_filesystem.answer_next(:failed(:invalid)) }
  var tree = open_sample_on_ext4()
  _ = tasks.sleep(2s)
  syncs = Disk.sync.calls.size
  _ = (tree.enter("new/a"), tree.look("early"))
  expect tree.stamp("early", none) is not none
  expect Disk.sync.calls.size == syncs + if is_on_same_disk and not does_sync_fail { 0 } else { 1 }
}

test "where a sync won't do, a writer takes away even a stamp that the file had"
    with FileInfo = Births {} {
  var tree = open_sample_on(each("tmpfs", "overlay", "zfs"))
  _ = tasks.sleep(2s)
  stamp = tree.stamp_of_note()
  _writer = io.open_to_write("top/new/a/note")
  expect stamp is not none and tree.stamp_of_note(known: stamp) is none
}

fn inode_of(path: Str) -> Int {
  (file_details.metadata_in(io.Folder.open_to_read("top"), path) else panic("it exists")).inode
}

// Returns the identity of a folder or a file in the entered folder.
fn LinuxSource.identity_at(edit self, name: Str) -> Identity {
  match @look(name) {
    :folder(id, _) | :file(id, _, _) => id
    :other(_) | :nothing => panic("it's a folder or a file")
  }
}

// To the program, an inode with another birth time is just what a reused one looks like.
test "a new folder or file with an old one's inode number has another identity"
    with FileInfo = Births {} {
  var tree = open_sample_on_ext4()
  (folder, name) = each(("new", "a"), ("new/a", "note"))
  inode = inode_of("{folder}/{name}")
  _ = tree.enter(folder)
  before = tree.identity_at(name)
  expect (before.inode, before.born) == (inode, long_ago) and tree.identity_at(name) == before

  FileInfo.by_inode[inode] = long_ago + 1
  expect tree.identity_at(name) == Identity { ..before, born: long_ago + 1 }
}

test "a folder that's entered has the identity that a look gives it" with FileInfo = Births {} {
  var tree = open_sample_on_ext4()
  FileInfo.by_inode[inode_of("new")] = long_ago + 1
  expect tree.enter("").0 == tree.top()
  expect tree.identity_at("new") == tree.enter("new").0
}

test "a folder or file stays open after its look just if it's young" with FileInfo = Births {} {
  var tree = open_sample_on_ext4()
  (age, stays_open) = each((-60, true), (0, true), (999, true), (1001, false))
  born = Process.read_clock(:wall) - age * 1_000_000
  (folder, name) = each(("new", "a"), ("new/a", "note"))
  FileInfo.by_inode[inode_of("{folder}/{name}")] = born
  _ = tree.enter(folder)
  open_before = Fs.open_count()
  _ = tree.identity_at(name)
  expect tree.look("missing") == :nothing
  expect Fs.open_count() == open_before + if stays_open { 1 } else { 0 }
}

test "with no room for more, young entries are closed only after they've aged"
    with FileInfo = Births {} {
  var tree = open_sample_on_ext4()
  tree.max_pins = 2
  born = Process.read_clock(:wall)
  for inode in [inode_of("new"), inode_of("done")] { FileInfo.by_inode[inode] = born }
  _ = tree.enter("")
  open_before = Fs.open_count()
  for name in ["new", "done"] { _ = tree.identity_at(name) }
  expect Fs.open_count() == open_before
  expect Process.read_clock(:wall) > born + 1_000_000_000
}

test "a run doesn't end within a tick of a birth that it has seen, and waits for no other"
    with FileInfo = Births {} {
  var tree = open_sample_on_ext4()
  (age, wait) = each((0, 20ms), (20, 20ms), (21, 0ms), (-60_000, 0ms))
  (folder, name) = each(("new", "a"), ("new/a", "note"))
  _ = tree.enter(folder)
  FileInfo.by_inode[inode_of("{folder}/{name}")] = Process.read_clock(:wall) - age * 1_000_000
  _ = tree.identity_at(name)
  began = Clock.monotonic()
  tree.outlast_births()
  expect Clock.monotonic() - began == wait
}

test "a file is new just if it was born between the run's start and now" with FileInfo = Births {} {
  var tree = open_sample_on_ext4()
  (born_after, is_new) = each((-1s, false), (0s, false), (1s, true), (2s, true), (3s, false))
  FileInfo.by_inode[inode_of("new/a/note")] =
    Process.read_clock(:wall) + born_after.ms() * 1_000_000
  _ = tasks.sleep(2s)

  // It's found late, and after a move.
  io.rename("top/new/a/note", "top/done/note")
  _ = tree.enter("done")
  note = tree.identity_at("note")
  expect tree.is_new(note) == is_new
}

test "on an overlay, an old file isn't made new by the birth that a write gives it"
    with FileInfo = Births {} {
  var tree = open_sample_on("overlay")
  _ = tasks.sleep(2s)
  FileInfo.by_inode[inode_of("new/a/note")] = Process.read_clock(:wall)
  _ = tree.enter("new/a")
  note = tree.identity_at("note")
  expect not tree.is_new(note)
}

test "a folder or file on another mount isn't copied" with FileInfo = Births {} {
  var tree = open_sample_on_ext4()
  (folder, name) = each(("new", "a"), ("new/a", "note"))
  FileInfo.bind_mounted.add(inode_of("{folder}/{name}"))
  _ = tree.enter(folder)
  expect tree.look(name) == :other(:unreadable("something else is mounted here"))
}
