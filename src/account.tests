import system { FakeDisk }
import unix { FakeProcess }
import ./busy_tree { Action, BusyTree, Writer }
import ./model_run { Options, run_on }

with Fs, Disk, FileInfo, FileControl = FakeDisk.new(), Process = FakeProcess.new()

// The actions come together, when everything has been seen but the last ticket's file. The later
// ones come at the same point of a rescan.
fn account_after(actions: [Action], later: [Action] = []) -> Text {
  var tree = BusyTree(["done/", "new/", "new/t1/", "new/t1/note", "new/t2/", "new/t2/note"])
  for action in actions { tree.script.push((36, action)) }
  tree.script.push((36, :remove("in/nothing")))  // Any action ends a rename that's under way.
  for action in later { tree.script.push((64, action)) }
  account_of(edit tree)
}

fn account_of(edit tree: BusyTree, time_limit: Duration = forever) -> Text {
  run_on(edit tree, Options { time_limit, buffer_size: 64 }).account
}

fn sections_after(actions: [Action], later: [Action] = []) -> List<Text> {
  account_after(actions, later).lines()[4..].map(line => Text(line))
}

test "a quiet copy has only a summary" {
  expect account_after([]) == """
    COMPLETE: the copy is in "copy".
    It has 4 folders, 2 files and 0 links.
    Entries chased: 0. File contents copied: 2. Rescans: 0.

    """
}

test "a ticket is listed with where it began and ended" {
  expect account_after([:move("in/new/t1", "in/t1"), :move("in/t1", "in/done/t1")]) == """
    COMPLETE: the copy is in "copy".
    It has 4 folders, 2 files and 0 links.
    Entries chased: 1. File contents copied: 2. Rescans: 0.

    Chased:
      folder "new/t1" -> "done/t1", 2 moves seen

    """
}

test "a swap chases both tickets" {
  expect sections_after([:swap("in/new/t1", "in/new/t2")]) == [
    "Chased:",
    `  folder "new/t1" -> "new/t2", 1 move seen`,
    `  folder "new/t2" -> "new/t1", 1 move seen`,
  ]
}

test "a move whose notification was lost is listed too" {
  expect sections_after([:move("in/new/t1", "in/done/t1"), :overflow])
    == ["Chased:", `  folder "new/t1" -> "done/t1", found by its identity`]
}

test "a ticket that's found elsewhere and then back is listed, with both notifications lost" {
  away: List<Action> = [:move("in/new/t1", "in/done/t1"), :overflow]
  expect sections_after(away, later: [:move("in/done/t1", "in/new/t1"), :overflow])
    == ["Chased:", `  folder "new/t1" -> "new/t1", found by its identity`]
}

test "an arrival from outside has no known origin" {
  expect sections_after([:make_folder("out/t3"), :move("out/t3", "in/done/t3")])
    == ["Chased:", `  folder ? -> "done/t3", 1 move seen`]
}

test "a new ticket with a deleted one's inode isn't reported as having moved" {
  expect sections_after([
    :remove("in/new/t1/note"),
    :make_file("in/done/x"),
    :remove("in/new/t1"),
    :make_folder("in/done/t1"),
  ]) == ["Seen, but not in the copy:", `  folder "new/t1"`]
}

test "what was chased out of the tree is listed, but not what only went along" {
  expect sections_after([:move("in/new/t1", "in/new/t2/t1"), :move("in/new", "out/new")])
    == ["Seen, but not in the copy:", `  folder "new"`, `  folder "new/t1"`]
}

test "a file that was moved and then removed before it could be looked at is listed" {
  expect sections_after([:move("in/new/t1/note", "in/done/note"), :remove("in/done/note")])
    == ["Seen, but not in the copy:", `  file "new/t1/note"`]
}

test "a file that's still being edited is listed" {
  var tree = BusyTree(["log"])

  // The writes begin just after the first reading.
  tree.keep_busy("in/log", Writer { first: 8, last: 4999 })
  expect account_of(edit tree).lines()[4..]
    == ["Still being edited, so copied as it was earlier:", `  "log"`]
}

// Makes a file just after the run has begun, which changes during every reading. These have to be
// the script's first actions.
fn start_upload(edit tree: BusyTree, path: Str) {
  tree.writers[tree.nodes.size + tree.script.size] = Writer { at_each: :reading }
  tree.script.push((1, :make_file(path)))
}

test "an upload that's under way is left out and listed, and the copy is complete" {
  var tree = BusyTree(["new/", "new/t1/", "new/t1/note"])
  start_upload(edit tree, "in/new/t1/video")
  expect account_of(edit tree) == """
    COMPLETE: the copy is in "copy".
    It has 2 folders, 1 file and 0 links.
    Entries chased: 0. File contents copied: 1. Rescans: 0.

    New and still being written, so not in the copy:
      "new/t1/video"

    """
}

test "uploads are listed only where they end, sorted, even if an old file makes the copy incomplete" {
  var tree = BusyTree(["done/", "log", "new/", "new/t1/", "old"])
  for path in ["in/new/t1/b", "in/new/a", "in/c"] { start_upload(edit tree, path) }
  tree.keep_busy("in/log", Writer { at_each: :reading, first: 1 })
  tree.keep_busy("in/old", Writer { at_each: :reading })
  tree.script.push((100, :write("in/log")))
  tree.script.push((200, :move("in/c", "in/done/c")))
  tree.script.push((200, :move("in/new/t1", "in/done/t1")))
  expect account_of(edit tree) == """
    INCOMPLETE: what could be copied is in "incomplete".
    It has 3 folders, 1 file and 0 links.
    Entries chased: 1. File contents copied: 1. Rescans: 0.

    Why it's incomplete:
      "old": it changed each time that it was read

    Chased:
      folder "new/t1" -> "done/t1", 1 move seen

    Still being edited, so copied as it was earlier:
      "log"

    New and still being written, so not in the copy:
      "done/c"
      "done/t1/b"
      "new/a"

    """
}

test "an upload is listed even if the time runs out while it's waited for" {
  var tree = BusyTree(["new/", "new/t1/", "new/t1/note"])
  start_upload(edit tree, "in/new/t1/part")
  tree.script.push((60, :move("in/new/t1/part", "in/new/t1/video")))
  expect account_of(edit tree, time_limit: each(1s, 3s, 10s)) == """
    INCOMPLETE: what could be copied is in "incomplete".
    It has 2 folders, 1 file and 0 links.
    Entries chased: 0. File contents copied: 1. Rescans: 0.

    Why it's incomplete:
      "new/t1": the run stopped before it had seen all that's in it

    New and still being written, so not in the copy:
      "new/t1/video"

    """
}

test "when the time runs out, an upload isn't listed at a place that it may have left" {
  var tree = BusyTree(["new/"])
  start_upload(edit tree, "in/new/video")
  action = each(Action.remove("in/new/video"), :move("in/new/video", "out/video"), :overflow)
  tree.script = tree.script + [(4500, action), (4500, :remove("in/nothing"))]  // in the last pause
  expect not account_of(edit tree, time_limit: 5s).contains("video")
}

test "a new file that can't be read makes the copy incomplete" {
  var tree = BusyTree([])
  tree.script = [(1, :make_file("in/video"))]
  tree.unreadable[2] = :denied
  expect account_of(edit tree).lines()[4..]
    == ["Why it's incomplete:", `  "video": access is denied`]
}

test "names keep their letters, and nothing that could forge a line" {
  expect quoted("جديد/a b") == `"جديد/a b"`
  expect quoted(system.decode_file_name([10, '"', '\\', 0xff])) == `"\x0a\"\\\xff"`
}

test "a ticket that jumps behind the scan unseen is listed, even if notifications are lost" {
  var tree = BusyTree(["done/", "new/", "new/urgent/", "new/urgent/t1/"])

  // By then done has been listed, and urgent hasn't.
  tree.script = [(20, :move("in/new/urgent/t1", "in/done/t1")), (20, :remove("in/nothing"))]
  tree.script.push((each(20, 21), :overflow))
  text = account_of(edit tree)
  expect tree.nodes[tree.paths["in/done/t1"]].jumped_behind
  expect text.lines()[4..]
    == ["Moved or created behind the scan, with no notification:", `  folder "done/t1"`]
}
