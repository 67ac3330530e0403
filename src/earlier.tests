import system { FakeDisk, FileTime, OpenFile }
import unix { FakeProcess }
import ./busy_tree { Action, BusyTree, Node, Writer }
import ./destination { reserve }
import ./entries { Details }
import ./model_run { Options, Run, run_and_pause, run_on }
import ./snapshots { snapshot }
import ./source { Source }
import ./workshop { Workshop }

with Fs, Disk, FileInfo, FileControl = FakeDisk.new(), Process = FakeProcess.new()

const note = "new/t1/note"

// Everything in it has long lain untouched.
fn two_tickets() -> BusyTree {
  var tree = BusyTree(["done/", "new/", "new/t1/", note, "new/t2/", "new/t2/note"])
  tree.clock = 1
  tree
}

fn first_night(edit tree: BusyTree, is_read_only: Bool = false) {
  _ = run_on(edit tree, Options { destination: "monday", is_read_only })
  tree.end_run()
}

// Returns the account. The earlier copy has to be as it was.
fn second_night(edit tree: BusyTree, is_read_only: Bool = false) -> Text {
  before = snapshot("monday")
  run = run_on(edit tree, Options { destination: "tuesday", since: "monday", is_read_only })
  expect snapshot("monday") == before
  run.account
}

fn metadata_at(folder: Path, path: Str) -> Metadata {
  file_details.metadata_in(io.Folder.open_to_read(folder), path) else panic("it exists")
}

fn is_shared(earlier_path: Str, path: Str) -> Bool {
  metadata_at("monday/copy", earlier_path).is_same_file(metadata_at("tuesday/copy", path))
}

// Returns the note that the first ticket had to begin with.
fn original_in(path: Path, tree: BusyTree) -> Original {
  key = key_of(tree.nodes[5].id, tree.top(), false) else panic("the model keeps births")
  Earlier.open(path).find(key) else panic("it's unaltered")
}

fn expect_same_as_fresh(edit tree: BusyTree, is_read_only: Bool = false) {
  tree.end_run()
  _ = run_on(edit tree, Options { destination: "fresh", is_read_only })
  expect snapshot("tuesday/copy") == snapshot("fresh/copy")
}

fn since_line(changed: Int, shared_files: Int) -> Text {
  "Since the earlier copy: 0 moved, 0 new, {changed} changed, 0 gone. Files shared: {shared_files}.\n"
}

test "the account ends with what has moved, is new, has changed and is gone" {
  var tree =
    BusyTree(["closed/", "closed/t4/", "closed/t4/a", "new/", "new/t1/", "new/t1/a", "new/t1/b"])
  first_night(edit tree)
  actions: List<Action> = [
    :move("in/new/t1", "in/closed/t1"),
    :write("in/closed/t1/a"),
    :remove("in/closed/t4/a"),
    :remove("in/closed/t4"),
    :make_folder("in/new/t9"),
    :make_file("in/new/t9/a"),
    :make_file("in/new/z\n"),
  ]

  for action in actions { tree.act(action) }
  expect second_night(edit tree) == """
    COMPLETE: the copy is in "copy".
    It has 4 folders, 4 files and 0 links.
    Entries chased: 0. File contents copied: 3. Rescans: 0.
    Since the earlier copy: 1 moved, 2 new, 1 changed, 1 gone. Files shared: 1.

    Moved since the earlier copy:
      folder "new/t1" -> "closed/t1"

    New since the earlier copy:
      file "new/z\\x0a"
      folder "new/t9"

    Changed since the earlier copy:
      file "closed/t1/a"

    Gone since the earlier copy:
      folder "closed/t4"

    """
}

test "an incomplete run shares too, but compares nothing and leaves no record" {
  var tree = two_tickets()
  first_night(edit tree)
  tree.unreadable[tree.paths["in/new/t2"]] = :denied
  expect second_night(edit tree) == """
    INCOMPLETE: what could be copied is in "incomplete".
    It has 3 folders, 1 file and 0 links.
    Entries chased: 0. File contents copied: 0. Rescans: 0.
    Since the earlier copy: not compared. Files shared: 1.

    Why it's incomplete:
      "new/t2": access is denied

    Seen, but not in the copy:
      folder "new/t2"

    """

  expect metadata_at("tuesday/incomplete", note).is_same_file(metadata_at("monday/copy", note))
  expect io.list_names("tuesday") == ["account.txt", "incomplete"]
}

test "a file that has lain untouched is linked without being read, even after a restart" {
  var tree = two_tickets()
  first_night(edit tree)
  if each(false, true) { tree.restart() }
  tree.act(:move("in/new/t1", "in/done/t1"))
  expect second_night(edit tree).contains("File contents copied: 0.")
  expect is_shared(note, "done/t1/note") and tree.nodes.all(node => node.reads == 0)
  expect_same_as_fresh(edit tree)
}

test "a file that has itself moved is compared, and linked, and the next night isn't read" {
  var tree = two_tickets()
  first_night(edit tree)
  tree.act(:move("in/{note}", "in/done/old"))
  tree.clock += 1
  expect second_night(edit tree).contains("File contents copied: 0.")
  expect is_shared(note, "done/old") and tree.nodes.sum(node => node.reads) == 1

  tree.end_run()
  io.remove_tree("monday")
  run = run_on(edit tree, Options { destination: "wednesday", since: "tuesday" })
  expect run.account.contains("copied: 0.")
  expect tree.nodes.all(node => node.reads == 0)
  expect io.read_text("wednesday/copy/done/old") == "5 v0"
}

test "an edit that keeps size and time is copied, even in the tick of the earlier reading" {
  var tree = two_tickets()
  (tree.edits_keep_time, tree.clock) = (true, each(0, 1))
  first_night(edit tree)
  tree.act(:write("in/{note}"))
  tree.clock += each(0, 1)
  expect second_night(edit tree).contains("File contents copied: 1.")
  expect_same_as_fresh(edit tree)
}

test "a new file with an old one's inode, path, size and time is copied" {
  var tree = two_tickets()
  first_night(edit tree)
  tree.act(:remove("in/{note}"))
  tree.act(:make_file("in/{note}"))
  tree.nodes[8].changed = tree.nodes[5].changed
  expect tree.nodes[8].id.inode == tree.nodes[5].id.inode
  expect second_night(edit tree).contains("File contents copied: 1.")
  expect_same_as_fresh(edit tree)
}

test "an edit or a new owner at any moment of the run reaches this copy, and not the earlier one" {
  var tree = two_tickets()
  first_night(edit tree)
  tree.edits_keep_time = true
  call = each(0..60)
  tree.script = [(call, each(Action.write("in/{note}"), :touch("in/{note}")))]
  _ = second_night(edit tree)
  if call == 59 { expect tree.calls <= call }  // So no moment was left out.
  expect is_shared(note, note) == (tree.calls <= call)
  expect_same_as_fresh(edit tree)
}

test "a shared file that gets a new owner, and then never holds still, is delivered as it was" {
  var tree = two_tickets()
  first_night(edit tree)
  tree.keep_busy("in/{note}", Writer { at_each: :reading })
  tree.script = [(33, :touch("in/{note}"))]  // It has been linked by then.
  expect second_night(edit tree).contains("Still being edited") and is_shared(note, note)
  expect original_in("tuesday", tree).facts.details == original_in("monday", tree).facts.details
}

test "a file whose earlier copy is missing or altered is copied" {
  var tree = two_tickets()
  first_night(edit tree)
  folder = io.Folder.open_to_edit("monday/copy")
  modified = FileTime.from_seconds(0)
  match each(0..8) {
    0 => folder.remove(note)
    1 => folder.remove_tree("new/t1")
    2 => {
      folder.open_to_write(note).add("!")
      file_details.set_metadata(folder, note, modified: modified)
    }
    3 => file_details.set_metadata(folder, note, modified: FileTime.from_seconds(0, 1))
    4 => file_details.set_metadata(folder, note, mode: 0o700)
    5 => file_details.set_metadata(folder, note, user: 7)
    6 => file_details.set_metadata(folder, note, group: 7)
    else => {
      folder.rename("new/t1", "new/t9")
      file_details.make_symlink_below(folder, "new/t1", "new/t9")
    }
  }

  text = second_night(edit tree)
  expect text.contains("copied: 1. Rescans: 0.\n" + since_line(changed: 1, shared_files: 1))
  expect text.ends_with("Changed since the earlier copy:\n  file \"{note}\"\n")
  expect_same_as_fresh(edit tree)
}

test "a file that can't be linked is copied" {
  var tree = two_tickets()
  first_night(edit tree)
  Fs.mount("monday")
  expect second_night(edit tree)
    .ends_with("copied: 2. Rescans: 0.\n" + since_line(changed: 0, shared_files: 0))
  expect_same_as_fresh(edit tree)
}

test "a file is shared only if it has the owner that this run would give it" {
  var tree = two_tickets()
  (Process.own_user, Fs.user, Fs.group) = (1000, 1000, 50)
  first_night(edit tree)
  (user, group) = each((1000, 50), (1000, 51), (0, 0))
  (Process.own_user, Fs.user, Fs.group) = (user, user, group)
  expect second_night(edit tree)
    .ends_with(since_line(changed: 0, shared_files: if group == 50 { 2 } else { 0 }))
  expect is_shared(note, note) == (group == 50)
  expect_same_as_fresh(edit tree)
}

test "an original that's replaced after it was found isn't taken" {
  var tree = two_tickets()
  first_night(edit tree)
  original = original_in("monday", tree)
  io.rename("monday/copy/new/t2/note", "monday/copy/new/t1/note")
  backup = reserve("tuesday")
  expect not Workshop.open(backup).share_piece(0, Earlier.open("monday"), original)
  expect io.list_names("tuesday/work/pieces").is_empty()
}

test "root doesn't share a program that lost its set-user-ID bit in the earlier copy" {
  var tree = two_tickets()
  first_night(edit tree)
  var original = original_in("monday", tree)
  mode = each(0o755, 0o4755)
  original.facts.details.mode = mode
  backup = reserve("tuesday")
  expect Workshop.open(backup).share_piece(0, Earlier.open("monday"), original) == (mode == 0o755)
}

test "two files that only their devices tell apart don't become one" {
  var tree = two_tickets()
  tree.nodes[5].id.device = 2
  first_night(edit tree)
  tree.nodes[7].id = Identity { ..tree.nodes[5].id, device: 3 }
  _ = second_night(edit tree)
  expect is_shared(note, note) and not is_shared(note, "new/t2/note")
  expect_same_as_fresh(edit tree)
}

fn with_three_names() -> BusyTree {
  var tree = two_tickets()
  for name in ["in/done/a", "in/done/b"] { tree.paths[name] = 5 }
  tree
}

test "a file with several names is shared under them all, even if one is missing from the earlier copy" {
  var tree = with_three_names()
  first_night(edit tree)
  io.remove("monday/copy/done/a")
  expect second_night(edit tree)
    .ends_with("copied: 0. Rescans: 0.\n" + since_line(changed: 0, shared_files: 2))
  expect [note, "done/a", "done/b"].all(path => is_shared(note, path))
}

// One file can be given only a few more names.
type FewLinks { inode: Int, left: Int }

FewLinks is FileControl {
  fn link_in(
    edit self,
    from_folder: OpenFile,
    from: [u8],
    to_folder: OpenFile,
    to: [u8],
  ) -> FileControl.link_in {
    if FileInfo.stat(from_folder.entry(from), false) is :ok(found) and found.inode == @inode {
      if @left == 0 { return :failed(:invalid) }
      @left -= 1
    }

    FileControl.link_in(from_folder, from, to_folder, to)
  }

  forward reopen,
    check_write_access_in,
    open_append,
    append,
    set_crash_log,
    set_crash_file,
    make_pipe_in,
    remove_in,
    remove_folder_in,
    rename_new_in,
    swap_in,
    symlink_in,
    any_link_in,
    chmod_in,
    chown_in,
    set_times_in,
    flock,
    sync_filesystem,
    send_to_drive,
    set_attribute,
    clone_file
}

test "a shared file that the disk can't give all its names is copied, and has them all" {
  var tree = with_three_names()
  first_night(edit tree)
  links_left = each(0..3)
  with FileControl = FewLinks { inode: metadata_at("monday/copy", note).inode, left: links_left } {
    expect second_night(edit tree)
      .ends_with("copied: 1. Rescans: 0.\n" + since_line(changed: 0, shared_files: 1))
  }

  expect metadata_at("monday/copy", note).links == 3
    and metadata_at("tuesday/copy", note).links == 3
  expect_same_as_fresh(edit tree)
}

test "a shared file with too many names is copied, even if the chase left a reading unfinished" {
  var tree = with_three_names()
  first_night(edit tree)
  with FileControl = FewLinks { inode: metadata_at("monday/copy", note).inode, left: 1 } {
    _ = run_and_pause(edit tree, Options { destination: "tuesday", since: "monday" }, () => {
      expect io.list_names("tuesday/work/pieces") == ["0", "1"]
      io.save("tuesday/work/pieces/2", "half of a vi")
    })
  }

  expect io.read_text("tuesday/copy/done/b") == "5 v0" and not is_shared(note, "done/b")
}

test "taking up --read-only, or dropping it, copies the writable files once, and changes none" {
  var tree = two_tickets()
  tree.nodes[7].mode = 0o444
  tree.clock = each(0, 1)  // The files have to be compared, or have lain untouched.
  if each(false, true) { (Process.own_user, Fs.user, Fs.group) = (1000, 1000, 50) }
  is_read_only = each(true, false)
  first_night(edit tree, not is_read_only)
  expect second_night(edit tree, is_read_only)
    .ends_with("copied: 1. Rescans: 0.\n" + since_line(changed: 0, shared_files: 1))
  expect metadata_at("tuesday/copy", note).mode == if is_read_only { 0o555 } else { 0o755 }
  expect_same_as_fresh(edit tree, is_read_only)

  tree.end_run()
  run = run_on(edit tree, Options { destination: "wednesday", since: "tuesday", is_read_only })
  expect run.account.ends_with("copied: 0. Rescans: 0.\n" + since_line(changed: 0, shared_files: 2))
}

test "a read-only run sees a change of write permission, in the source or in the earlier copy" {
  var tree = two_tickets()
  first_night(edit tree, is_read_only: true)
  if each(false, true) {
    tree.nodes[5].mode = 0o775
  } else {
    file_details.set_metadata(io.Folder.open_to_edit("monday/copy"), note, mode: 0o755)
  }

  expect second_night(edit tree, is_read_only: true)
    .contains("copied: 1. Rescans: 0.\n" + since_line(changed: 1, shared_files: 1))
  expect metadata_at("tuesday/copy", note).mode == 0o555
}

test "a file that's copied for having too many names is read-only too" {
  var tree = with_three_names()
  (Process.own_user, Fs.user, Fs.group) = (1000, 1000, 50)
  first_night(edit tree, is_read_only: true)
  with FileControl = FewLinks { inode: metadata_at("monday/copy", note).inode, left: 1 } {
    expect second_night(edit tree, is_read_only: true)
      .ends_with("copied: 1. Rescans: 0.\n" + since_line(changed: 0, shared_files: 1))
  }

  expect [note, "done/a", "done/b"].all(path => metadata_at("tuesday/copy", path).mode == 0o555)
}

// What the model says that a copy should hold.
data Night { serials: Map<Text, Int>, nodes: List<Node>, is_read_only: Bool }

fn Night.new(tree: BusyTree, run: Run, is_read_only: Bool) -> Night {
  serials = Map.of(run.plan.items.values(), item => {
    serial = tree.nodes.find_where(node => node.id == item.entry.identity())
    (item.path, serial else panic("it's in the model"))
  })

  Night { serials, nodes: tree.nodes, is_read_only }
}

fn Night.file_details(self, serial: Int) -> Details {
  var details = @nodes[serial].details()
  for bit in [0o200, 0o20, 0o2] {
    if @is_read_only and details.mode / bit % 2 == 1 { details.mode -= bit }
  }

  details
}

fn Night.path_of(self, serial: Int) -> Text? {
  @serials.keys().first_where(path => @serials[path] == serial).map(path => Text(path))
}

// Returns the serial number of an entry's folder, and its name. The top's number is 0.
fn Night.place_of(self, path: Str) -> (Int, Text) {
  (folder, some(name)) = path.cut_last('/') else return (0, path)
  (@serials[folder], name)
}

fn Night.has(self, serial: Int) -> Bool { serial == 0 or @path_of(serial) is not none }

// Whether this night has a file in that place, which the other night doesn't have anywhere.
fn Night.has_own_file_at(self, place: (Int, Text), other: Night) -> Bool {
  @serials.any((path, serial) => {
    @place_of(path) == place and not @nodes[serial].is_folder and not other.has(serial)
  })
}

fn is_unchanged(serial: Int, before: Night, after: Night) -> Bool {
  if not before.has(serial) { return false }
  (was, now) = (before.nodes[serial], after.nodes[serial])
  (was.writes, was.touches) == (now.writes, now.touches)
}

// The rules for what the account says has happened since the earlier copy, spelled out slowly.
// Returns the moved, the new, the changed and the gone.
fn expected_lines(before: Night, after: Night) -> List<List<Text>> {
  var moved = List<Text>(), new = List<Text>(), changed = List<Text>(), gone = List<Text>()
  for path, serial in after.serials {
    is_file = not after.nodes[serial].is_folder
    kind = if is_file { "file" } else { "folder" }
    place = after.place_of(path)
    if before.path_of(serial) is some(old_path) {
      if before.place_of(old_path) != place { moved.push("  {kind} \"{old_path}\" -> \"{path}\"") }
      if is_file and not is_unchanged(serial, before, after) { changed.push("  file \"{path}\"") }
    } else if is_file and before.has_own_file_at(place, after) {
      changed.push("  file \"{path}\"")
    } else if before.has(place.0) {
      new.push("  {kind} \"{path}\"")
    }
  }

  for path, serial in before.serials {
    is_file = not before.nodes[serial].is_folder
    place = before.place_of(path)
    if after.has(serial) or not after.has(place.0) { continue }
    if is_file and after.has_own_file_at(place, before) { continue }
    gone.push("  {if is_file { "file" } else { "folder" }} \"{path}\"")
  }

  [moved.sorted(), new.sorted(), changed.sorted(), gone.sorted()]
}

fn expect_true_changes(text: Str, before: Night, after: Night, shared_files: Int) {
  lines = expected_lines(before, after)
  counts =
    "{lines[0].size} moved, {lines[1].size} new, {lines[2].size} changed, {lines[3].size} gone"
  expect text.lines()[3] == "Since the earlier copy: {counts}. Files shared: {shared_files}."
  var ending = ""
  for at, title in ["Moved", "New", "Changed", "Gone"] {
    if not lines[at].is_empty() {
      ending.add("\n{title} since the earlier copy:\n{lines[at].join("\n")}\n")
    }
  }

  expect text.ends_with(ending) and not text.trim_suffix(ending).contains("since the earlier")
}

// Just the unchanged files may be shared, if both nights give them the same mode, and every file
// has to be as it is in the source. Returns how many are shared.
fn expect_true_files(
  folder: Path,
  earlier_folder: Path,
  tree: BusyTree,
  before: Night,
  after: Night,
) -> Int {
  delivered = snapshot(folder)
  expect delivered.contents.keys().sorted() == after.serials.keys().sorted()
  var shared_files = 0
  for path, serial in after.serials {
    node = after.nodes[serial]
    if node.is_folder {
      expect delivered.details[path].mode == node.mode
      continue
    }

    expect delivered.details[path] == after.file_details(serial)
    expect delivered.contents[path] == tree.contents(serial)
    if before.path_of(serial) is some(old_path)
        and is_unchanged(serial, before, after)
        and before.file_details(serial).mode == after.file_details(serial).mode {
      expect metadata_at(folder, path).is_same_file(metadata_at(earlier_folder, old_path))
      expect node.reads <= 1
      shared_files += 1
    } else {
      expect metadata_at(folder, path).links == 1
    }
  }

  shared_files
}

// Agents act during three runs and between them, when an edit may keep a file's size and time.
// `read_only` says which of the runs have that option.
fn expect_true_nights(seed: Int, actions: Int, read_only: [Bool; 3] = [false; 3]) {
  var tree = BusyTree(
    ["a/", "a/t1/", "a/t1/a", "a/t1/b", "b/", "b/t2/", "b/t2/a", "b/t2/c/", "b/t2/c/a", "b/c", "c"],
    seed,
  )

  tree.nodes[tree.paths["in/a/t1/b"]].mode = 0o444
  tree.nodes[tree.paths["in/b/c"]].mode = 0o6666
  tree.clock = seed % 2
  tree.random_actions = actions % 20
  first = run_on(edit tree, Options { destination: "0", is_read_only: read_only[0] })
  var before = Night(tree, first, read_only[0])
  for night in 1..=2 {
    tree.end_run()
    tree.edits_keep_time = seed % 3 > 0
    for _ in 0..actions % 40 { tree.act(tree.random_action()) }
    tree.end_run()
    tree.clock += seed / 2 % 2
    if seed % 5 == 0 { tree.restart() }
    (tree.edits_keep_time, tree.random_actions) = (false, actions % 30)

    (earlier_path, path): (Path, Path) = ("./{night - 1}", "./{night}")
    as_it_was = snapshot(earlier_path)
    is_read_only = read_only[night]
    run = run_on(edit tree, Options { destination: path, since: earlier_path, is_read_only })
    expect snapshot(earlier_path) == as_it_was
    after = Night(tree, run, is_read_only)
    shared_files = expect_true_files("{path}/copy", "{earlier_path}/copy", tree, before, after)
    expect_true_changes(run.account, before, after, shared_files)
    io.remove_tree(earlier_path)
    before = after
  }
}

test "whatever the agents do, just the unchanged files are shared, and the account is true" {
  set_time_limit(120s)
  seed = each(0..600)
  expect_true_nights(seed, seed / 3)
}

test "nights that are drawn afresh share just the unchanged files" (seed: u32, actions: u8) {
  expect_true_nights(seed, actions)
}

test "with --read-only on all nights or on some, the copies and the accounts are true" {
  set_time_limit(120s)
  seed = each(0..280)
  nights = 1 + seed % 7
  expect_true_nights(seed, seed, [nights & 1 != 0, nights & 2 != 0, nights & 4 != 0])
}
