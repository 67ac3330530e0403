import system { FakeDisk, FileTime }
import unix { FakeProcess }
import ./busy_tree { BusyTree }
import ./model_run { run_on }
import ./samples { id }
import ./source { Version }

with Fs, Disk, FileInfo, FileControl = FakeDisk.new(), Process = FakeProcess.new()

fn copy_two_tickets() {
  var tree = BusyTree(["new/", "new/t1/", "new/t1/note", "new/t2/", "new/t2/note"])
  tree.clock = 1
  _ = run_on(edit tree)
}

fn expect_whole_or_unannounced() {
  if io.exists("backup/account.txt") or io.exists("backup/copy") {
    expect io.read_text("backup/copy/new/t1/note") == "4 v0"
    expect io.read_text("backup/copy/new/t2/note") == "6 v0"
    expect Record.decode(io.read("backup/record"))?.members.size == 5
  }

  if io.exists("backup/account.txt") {
    expect io.read_text("backup/account.txt") == """
      COMPLETE: the copy is in "copy".
      It has 3 folders, 2 files and 0 links.
      Entries chased: 0. File contents copied: 2. Rescans: 0.

      """
  }
}

test "after a power cut at any moment, a copy that has its name or its account is whole" {
  changes = each(0..=60)
  Disk.power_loss_after = changes
  copy_two_tickets() catch _ {}
  Disk.restart(each(0..10))
  expect_whole_or_unannounced()
  if changes == 60 { expect io.exists("backup/account.txt") }  // So no moment was left out.
}

test "whichever one change to the disk fails, a copy that has its name or its account is whole" {
  Fs.failing_changes = [each(0..=60)]
  copy_two_tickets() catch _ {}
  Disk.restart(each(0..3))
  expect_whole_or_unannounced()
}

test "a program stays set-user-ID only if it keeps its owner" {
  (user, owner, mode) = each((0, 7, 0o6755), (1000, 1000, 0o755))
  (Process.own_user, Fs.user) = (user, user)
  folder = io.Folder.open_or_create("/tmp/tree")
  folder.save("run", "")
  restore(folder, "run", Details {
    mode: 0o6755,
    user: 7,
    group: 7,
    modified: FileTime.from_seconds(9),
  })

  restored = file_details.metadata_in(folder, "run") else panic("it was saved")
  expect (restored.user, restored.mode, restored.modified.seconds) == (owner, mode, 9)
}

test "a copied file has the time of the contents that were read, and not of a later edit" {
  var inventory = Inventory()
  _ = inventory.keep(id(1), Version { size: 0, modified: FileTime.from_seconds(1) })
  later = Details { mode: 0o600, user: 0, group: 0, modified: FileTime.from_seconds(2) }
  inventory.note_details(id(1), later)
  expect inventory.details_of_copy(id(1)).modified.seconds == 1
}

test "the record has each folder and file, with its details in the source and in the copy" {
  (Process.own_user, Fs.user, Fs.group) = (1000, 1000, 50)
  copy_two_tickets()
  record = Record.decode(io.read("backup/record")) else panic("it's whole")
  expect record.members.flat_map(member => member.paths).sorted()
    == ["new", "new/t1", "new/t1/note", "new/t2", "new/t2/note"]

  note =
    record.members.first_where(member => member.paths == ["new/t1/note"]) else panic("it's there")
  file = note.file else panic("it's a file")
  expect note.key?.born == 4 and file.size == 4 and file.details.user == 0
  expect file.stamp == FileTime.from_seconds(0)
  expect file.stored == Details { ..file.details, user: 1000, group: 50 }
}
