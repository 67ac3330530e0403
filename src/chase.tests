import file_details
import io
import random
import system { FakeDisk }
import unix { FakeProcess }
import ./busy_tree { Action, BusyTree, Node, Writer, flood }
import ./entries { path_below }
import ./model_run { Options, Run, run_and_pause, run_on }
import ./plan { Plan }
import ./snapshots { snapshot }

with Fs, Disk, FileInfo, FileControl = FakeDisk.new(), Process = FakeProcess.new()

const tickets: List<Str> = [
  "a/", "a/t1/", "a/t1/note", "b/", "b/t2/", "b/t2/note", "b/t3/", "b/t3/files/",
  "b/t3/files/photo", "c/", "c/t4/", "c/t4/note", "c/t4/log", "c/a/",
]

fn charted(chart: Chart) -> Map<Text, Entry> {
  var found = Map<Text, Entry>()
  for place, entry in chart.known {
    if chart.route(place.folder) is some(route) {
      found[path_below(route.path, place.name)] = entry
    }
  }

  found
}

fn really_there(tree: BusyTree, paths: Map<Text, Int>) -> Map<Text, Entry> {
  var found = Map<Text, Entry>()
  for path, serial in paths {
    node = tree.nodes[serial]
    if path.strip_prefix("in/") is some(below) {
      found[below] = if node.is_folder { :folder(node.id) } else { :file(node.id) }
    }
  }

  found
}

fn section_of(account_text: Str, title: Str) -> List<Str> {
  (account_text.cut_text("\n{title}:\n").1 else return []).cut_text("\n\n").0.lines()
}

// Returns the paths that the account lists as chased, with the moves that it gives each.
fn chased_in(account_text: Str) -> Map<Text, Int> {
  var found = Map<Text, Int>()
  for line in section_of(account_text, "Chased") {
    (_, some(end)) = line.cut_text(` -> "`) else panic("a line has an arrow")
    (path, some(how)) = end.cut_text(`", `) else panic("a line says how it was found")
    expect not found.has(path)
    found[path] = if how == "found by its identity" {
      0
    } else {
      how.cut(' ').0.to_int() else panic("a line has a count")
    }
  }

  found
}

// Whatever jumped into a folder that had been passed has to be in the account, and nothing that
// stayed where it was. Nothing may be given a move that it didn't make, or a start where it wasn't.
// Once events are lost, a jump can't be told if it takes a name that was to be found there anyway.
fn expect_true_account(tree: BusyTree, copied: Map<Text, Node>, history: History, text: Str) {
  listed = chased_in(text)
  expect listed.all((path, _) => copied.has(path))
  latecomers = section_of(text, "Moved or created behind the scan, with no notification")
    .map(line => line.cut('"').1?.trim_suffix("\"") else panic("a line has a path"))
  expect latecomers.all(path => copied.has(path) and not listed.has(path))
  if history.rescans == 0 { expect latecomers.is_empty() }
  for path, node in copied {
    if node.jumped_behind and tree.paths_before_rename is none {
      if history.rescans == 0 or node.took_new_place {
        expect listed.has(path) or latecomers.has(path)
      }
    }

    if node.is_original and node.moves == 0 { expect not latecomers.has(path) }
    if listed.get(path) is some(moves) { expect node.moves > 0 and moves <= node.moves }
    if not node.arrived_unannounced { expect node.places.has(history.trails[node.id].first) }
  }
}

fn tree_of(plan: Plan) -> Path {
  if plan.is_complete() { "backup/copy" } else { "backup/incomplete" }
}

fn time_of(path: Path) -> Int {
  (file_details.metadata(path, follow: false) else panic("it was delivered")).modified.seconds
}

// A file in the copy has to have the time of the contents that were copied. A folder has to
// have its time at its last visit, unless the program has seen a later one since.
fn expect_true_times(tree: BusyTree, paths: Map<Text, Int>, plan: Plan) {
  top = tree_of(plan)
  expect time_of(top) == tree.nodes[0].time_at_visit
  for _, item in plan.items {
    node = tree.nodes[paths["in/{item.path}"]]
    time = time_of(top.inside(item.path) else panic("a planned path is valid"))
    if node.is_folder {
      expect node.time_at_visit <= time <= node.time_last_told
    } else {
      expect time == node.last_whole?.time
    }
  }
}

// The model counts the copies for itself, and the program's count has to agree. Until a watch has
// been dropped, there's no cause to read a file but to copy it.
fn expect_few_copies(tree: BusyTree, inventory: Inventory) {
  expect tree.nodes.all(node => node.copies <= 11)
  expect tree.nodes.all(node => node.copies == (inventory.readings.get(node.id) else 0))
  expect tree.comparisons_before_drop == 0
}

// Makes a copy. The chart has to be the tree as it stood at the end, or before a rename that's
// still under way, and that tree's paths are returned.
fn checked_run(edit tree: BusyTree) -> (Map<Text, Int>, Run) {
  run = run_on(edit tree)
  found = charted(run.chart)
  var instants = copy tree.paths_at_catch_up
  if instants.is_empty() {
    if tree.paths_before_rename is some(before) { instants.push(before) }
    instants.push(tree.paths)
  }

  paths =
    copy instants.first_where(instant => found == really_there(tree, instant)) else instants[0]
  expect found == really_there(tree, paths)
  expect_few_copies(tree, run.inventory)

  // Events pile up during a sleep, and while a long torn reading is removed.
  expect tree.most_torn_parts <= 1
  expect tree.longest_silence <= 1ms

  expect_true_times(tree, paths, run.plan)
  (paths, run)
}

// The copy has to be that whole tree, and a file that nobody wrote to has to have been copied just
// once. A write may cost two more readings: one when it's seen, and one when it's reported.
fn expect_exact(edit tree: BusyTree) {
  (paths, Run { plan, inventory, history, .. }) = checked_run(edit tree)
  found = really_there(tree, paths)
  expect tree.nodes.all(node => node.copies <= 1 + 2 * node.writes)
  expect plan.is_complete()
  expect Map.of(plan.items.values(), item => (item.path, item.entry)) == found

  var copied = Map<Text, Node>(), contents = Map<Text, Text?>()
  for path, _ in found {
    serial = paths["in/{path}"]
    copied[path] = tree.nodes[serial]

    // A folder may have been modified since its last visit, by a move that needed no look.
    var details = copy inventory.details[tree.nodes[serial].id]
    if tree.nodes[serial].is_folder { details.modified = tree.nodes[serial].details().modified }
    expect details == tree.nodes[serial].details()
    contents[path] = if tree.nodes[serial].is_folder { none } else { some(tree.contents(serial)) }
  }

  expect snapshot("backup/copy").contents == contents
  expect_true_account(tree, copied, history, io.read_text("backup/account.txt"))
}

// Every change up to the last catch-up has to be in the copy, unless the account says otherwise. A
// file that nobody wrote to has to have been copied just once.
fn expect_no_change_overlooked(
  tree: BusyTree,
  paths: Map<Text, Int>,
  inventory: Inventory,
  text: Str,
) {
  outdated = section_of(text, "Still being edited, so copied as it was earlier")
  for path, _ in really_there(tree, paths) {
    serial = paths["in/{path}"]
    node = tree.nodes[serial]
    if (node.changed_in_call else -1) < tree.calls_at_catch_up {
      expect inventory.details[node.id].group == node.details().group
    }

    contents = node.last_whole?.contents else continue
    if node.writes == 0 { expect node.copies == 1 }
    if node.written_in_call < tree.calls_at_catch_up and not outdated.has(`  "` + path + `"`) {
      expect contents == tree.contents(serial)
    }
  }
}

// Each file has to be in the copy as it was at its last whole reading. One that had none makes the
// copy incomplete if it was there before the run. Otherwise it's listed as new, and nowhere else.
fn expect_only_uploads_left_out(edit tree: BusyTree) {
  (paths, Run { plan, inventory, history, .. }) = checked_run(edit tree)
  var copied = Map<Text, Node>(), contents = Map<Text, Text?>()
  var gaps = List<Text>(), uploads = List<Text>(), upload_starts = List<Text>()
  for path, _ in really_there(tree, paths) {
    serial = paths["in/{path}"]
    node = tree.nodes[serial]
    if node.is_folder or node.last_whole is not none {
      copied[path] = node
      contents[path] = node.last_whole?.contents
    } else if node.is_original {
      gaps.push(`  "` + path + `": it changed each time that it was read`)
    } else {
      uploads.push(`  "` + path + `"`)
      upload_starts.push(history.first_path(node.id))
    }
  }

  text = io.read_text("backup/account.txt")
  expect_no_change_overlooked(tree, paths, inventory, text)
  expect plan.is_complete() == gaps.is_empty()
  expect snapshot(tree_of(plan)).contents == contents
  expect section_of(text, "Why it's incomplete").join("\n") == gaps.sorted().join("\n")
  expect section_of(text, "New and still being written, so not in the copy").join("\n")
    == uploads.sorted().join("\n")

  // Another file may have begun at the same path as an upload, and left.
  for path in upload_starts {
    began_there = history.trails.count((id, _) => history.first_path(id) == path)
    expect section_of(text, "Seen, but not in the copy")
        .count(line => line == `  file "` + path + `"`)
      < began_there
  }

  expect text.contains(" {copied.count((_, node) => not node.is_folder)} file")
  expect_true_account(tree, copied, history, text)
}

// Half of the files never hold still, or do so for only their first reading. That's likelier for an
// old one, so that many copies can be complete.
fn with_restless_files(seed: Int, actions: Int) -> BusyTree {
  var tree = BusyTree(tickets, seed), rng = random.new(u64(seed))
  tree.random_actions = actions
  for serial in 0..tree.nodes.size + actions {
    is_old = serial < tree.nodes.size
    if rng.below(2) == 0 {
      first = min(rng.below(if is_old { 6 } else { 2 }), 1)
      tree.writers[serial] = Writer { at_each: :reading, first }
    }
  }

  tree
}

test "a quiet tree is charted" {
  var tree = BusyTree(tickets)
  expect_exact(edit tree)
  expect tree.calls < 100  // So the tests below try every moment.
}

test "one change at any moment is followed" {
  var tree = BusyTree(tickets, each(0..3))
  action = each(
    Action.move("in/c/t4", "in/a/t4"),
    :move("in/a/t1", "in/c/t1"),
    :move("in/b", "in/a/t1/b"),
    :move("in/c/t4/note", "in/a/t1/note"),
    :swap("in/a/t1", "in/c/t4"),
    :swap("in/a", "in/c"),
  )

  tree.script = [(each(0..100), action)]
  expect_exact(edit tree)
}

test "a watch that lands on the wrong folder isn't trusted" {
  var tree = BusyTree(tickets)
  call = each(0..100)
  swap = Action.swap("in/a", "in/c")
  tree.script = [(call, swap), (call + 1, swap), (call + 20, :move("in/b/t2", "in/a/t2"))]
  expect_exact(edit tree)
}

test "an arrival whose event is dropped as a repeat is still found and accounted for" {
  var tree = BusyTree(tickets)
  call = each(0..100)
  tree.script = [(call, :move("in/b/t3", "in/a/x")), (call, :swap("in/c/t4/note", "in/a/x"))]
  expect_exact(edit tree)
}

test "a move whose notification is lost is found by scanning again" {
  var tree = BusyTree(tickets)
  call = each(0..100)
  tree.script = [(call, :move("in/c/t4", "in/a/t4")), (call, :overflow)]
  expect_exact(edit tree)
}

test "a ticket that takes a deleted one's name and inode gets its own contents" {
  var tree = BusyTree(tickets)
  call = each(0..100)
  tree.script = [
    (call, :remove("in/a/t1/note")),
    (call, :remove("in/a/t1")),
    (call, :make_folder("in/a/t1")),
    (call, :make_file("in/a/t1/note")),
  ]

  if each(false, true) { tree.script.push((call, :overflow)) }
  expect_exact(edit tree)
}

test "an edit at any moment is copied, even if it keeps the file's size and time" {
  var tree = BusyTree(tickets)
  tree.edits_keep_time = each(false, true)
  tree.script = [(each(0..100), :write("in/a/t1/note"))]
  expect_exact(edit tree)
}

test "an edit at any moment is copied, even if its time is then set back, as by touch -r" {
  var tree = BusyTree(tickets)
  tree.edits_keep_time = true
  call = each(0..100)
  tree.script = [(call, :write("in/a/t1/note")), (call, :touch("in/a/t1/note"))]
  expect_exact(edit tree)
}

test "a write that's reported before the first reading doesn't cause a second" {
  var tree = BusyTree(["note"])
  tree.script = [(3, :write("in/note"))]  // The folder is watched by then, and is being listed.
  expect_exact(edit tree)
  expect tree.nodes[2].writes == 1 and tree.nodes[2].reads == 1
}

test "a file that's never left alone doesn't hold the chase up, and no torn reading is kept" {
  var tree = BusyTree(["log"])
  first_write = each(0, 9)
  tree.keep_busy("in/log", Writer { first: first_write })
  inventory = run_on(edit tree).inventory
  log = tree.nodes[2].id

  // The pauses make one each millisecond.
  expect tree.calls < 11_000 and inventory.to_reread.has(log)
  if first_write == 0 {
    expect not inventory.captures.has(log) and io.list_names("backup/incomplete").is_empty()
  } else {
    expect io.read_text("backup/copy/log") == "2 v0"
  }
}

test "a file that goes on changing has the time of its whole reading in the copy" {
  var tree = BusyTree(["thread"])
  tree.nodes[2].time = 100
  tree.keep_busy("in/thread", Writer { first: 9, last: 108 })
  inventory = checked_run(edit tree).1.inventory
  expect 100 < inventory.details[tree.nodes[2].id].modified.seconds <= 200
  expect io.read_text("backup/copy/thread") == "2 v0" and time_of("backup/copy/thread") == 100
}

test "a queue that's visited again for a new ticket has its later time in the copy" {
  var tree = BusyTree(["new/", "new/t1/"])
  tree.nodes[2].time = 100
  tree.script = [(15, :make_folder("in/new/t2"))]  // The queue has been listed and left by then.
  expect_exact(edit tree)
  expect io.exists("backup/copy/new/t2") and time_of("backup/copy/new") == 200
}

test "a file that changes during every reading is given about 10 s to settle" {
  var tree = BusyTree(["upload"])
  tree.keep_busy("in/upload")
  began = Clock.monotonic()
  expect not run_on(edit tree).plan.is_complete()
  expect 10s <= Clock.monotonic() - began <= 11s
}

test "a busy file is read no more often for having many names" {
  var tree = BusyTree(["a/", "a/log", "b/"])
  for number in 0..each(0, 30) { tree.paths["in/b/{number}"] = 3 }
  tree.keep_busy("in/a/log", Writer { at_each: :reading })
  _ = run_on(edit tree)
  expect tree.nodes[3].reads == 11
}

test "a busy file whose edits stop in time is delivered as it ends, however often it's looked at" {
  var tree = BusyTree(["a/", "a/log", "b/"])
  for number in 0..30 { tree.paths["in/b/{number}"] = 3 }
  upset = each(Action.touch("in/a/log"), :overflow)
  for call in 0..600 {
    tree.script.push((call, :write("in/a/log")))
    if call % 50 == 0 { tree.script.push((call, upset)) }
  }

  expect run_on(edit tree).inventory.to_reread.is_empty()
  expect io.read_text("backup/copy/a/log") == "3 v600"
}

test "a file that wasn't new when it was first seen doesn't become new" {
  var tree = BusyTree(["log"])
  tree.keep_busy("in/log", Writer { at_each: :reading })
  tree.future_births_pass = true
  plan = run_on(edit tree).plan
  expect tree.is_new(tree.nodes[2].id) and not plan.is_complete()
}

test "a write isn't held against a file that takes the place while notifications are lost" {
  var tree = BusyTree(tickets)
  call = each(0..100)
  tree.script = [
    (call, :touch("in/a/t1/note")),
    (call, :write("in/a/t1/note")),
    (call + 1, :move("in/b/t2/note", "in/a/t1/note")),
    (call + 1, :overflow),
  ]

  expect_exact(edit tree)
}

test "whatever the agents do, the chart ends as the tree really stood" {
  set_time_limit(120s)
  seed = each(0..3000)
  var tree = BusyTree(tickets, seed)
  tree.random_actions = seed % 150
  expect_exact(edit tree)
}

// With `stet test --for`, this one goes on to new runs.
test "in runs that are drawn afresh, the copy is the tree as it stood" (seed: u32, actions: u8) {
  var tree = BusyTree(tickets, seed)
  tree.random_actions = actions
  expect_exact(edit tree)
}

test "however files are written to, a complete copy lacks only new ones, which are listed" {
  set_time_limit(120s)
  seed = each(0..500)
  var tree = with_restless_files(seed, seed % 250)
  expect_only_uploads_left_out(edit tree)
}

test "complete copies that are drawn afresh lack only new busy files" (seed: u32, actions: u8) {
  var tree = with_restless_files(seed, actions)
  expect_only_uploads_left_out(edit tree)
}

// Each name, move, change of metadata and rescan leads to another look at a file.
test "whatever happens to a busy file, it's read eleven times at most" (seed: u32, actions: u8) {
  var tree = with_restless_files(seed, actions)
  for number in 0..seed % 4 { tree.paths["in/c/a/{number}"] = tree.paths["in/a/t1/note"] }
  if seed % 3 == 0 { tree.unreadable[tree.paths["in/a/t1/note"]] = :other }
  inventory = run_on(edit tree).inventory
  expect_few_copies(tree, inventory)
}

// There are files at the top, in a queue and in tickets. Some are written to so fast that the queue
// of events is full at every call, or else just holds many, and some of those stop in time.
fn with_floods(seed: Int, actions: Int) -> BusyTree {
  var tree = BusyTree(tickets + ["db", "b/db"], seed), rng = random.new(u64(seed))
  tree.random_actions = actions
  tree.clock = seed % 2
  if seed % 3 == 0 { tree.queue_limit = 3000 }
  for serial, node in copy tree.nodes {
    if node.is_folder or rng.below(3) > 0 { continue }
    var writer = Writer { first: rng.below(3) * rng.below(60), saves: flood }
    if rng.below(4) > 0 { writer.last = writer.first + rng.below(300) }
    tree.writers[serial] = writer
  }

  tree
}

test "however fast files are written to, the run ends, and lacks only busy files" {
  set_time_limit(120s)
  seed = each(0..300)
  var tree = with_floods(seed, seed / 6 % 5 * 20)
  expect_only_uploads_left_out(edit tree)
}

test "a folder whose watch was dropped may still have one that was meant for another" {
  var tree = with_floods(3108090734, 172)
  expect_only_uploads_left_out(edit tree)
}

test "flooded runs that are drawn afresh end, and lack only busy files" (seed: u32, actions: u8) {
  var tree = with_floods(seed, actions)
  expect_only_uploads_left_out(edit tree)
}

// The queue of events has room for it, so none is lost, and the ticket's watch is soon dropped.
fn with_a_flooded_ticket() -> BusyTree {
  var tree = BusyTree(tickets)
  (tree.queue_limit, tree.clock) = (3000, each(0, 1))
  tree.keep_busy("in/c/t4/log", Writer { last: 90, saves: flood })
  tree
}

test "a flood that loses no events causes no rescan, and its file is delivered as it ends" {
  var tree = with_a_flooded_ticket()
  (_, Run { plan, history, .. }) = checked_run(edit tree)
  expect tree.has_dropped_watch and history.rescans == 0 and plan.is_complete()
  expect io.read_text("backup/copy/c/t4/log") == tree.contents(tree.paths["in/c/t4/log"])
}

test "one change beside a flood is followed at any moment, even an edit that keeps size and time" {
  var tree = with_a_flooded_ticket()
  tree.edits_keep_time = true
  tree.script = [
    (
      each(0..140),
      each(
        Action.write("in/c/t4/note"),
        :touch("in/c/t4/note"),
        :move("in/a/t1", "in/c/t4/t1"),
        :move("in/c/t4/note", "in/a/note"),
        :move("in/c/t4", "in/a/t4"),
        :swap("in/c/t4/note", "in/a/t1/note"),
      ),
    ),
  ]

  expect_only_uploads_left_out(edit tree)
}

test "a write or an arrival isn't held against what replaces the file after the watch is dropped" {
  // The folders that are visited meanwhile may be below the flooded one, or beside it.
  t = each("a/t", "t")
  var tree =
    BusyTree(["a/", "a/db", "a/note", "b/", "b/x", "{t}/", "{t}/1/", "{t}/2/", "{t}/3/", "{t}/4/"])
  (call, delay) = (each(20..70), each(10, 14, 20))
  tree.queue_limit = 3000
  tree.keep_busy("in/a/db", Writer { first: call + 8, last: 150, saves: flood })
  (first, later): (List<Action>, List<Action>) = each(
    ([:touch("in/a/note"), :write("in/a/note")], [:move("in/b/x", "in/a/note")]),
    ([:move("in/b/x", "in/a/x")], [:remove("in/a/x"), :make_file("in/a/x")]),
  )

  tree.script = first.map(action => (call, action)) + later.map(action => (call + delay, action))
  expect_only_uploads_left_out(edit tree)
}

test "an edit that keeps size and time is found when a new ticket shows that its folder has changed" {
  var tree = BusyTree(["a/", "a/db", "a/note", "a/t/", "a/t/1/", "a/t/2/", "a/t/3/"])
  (tree.queue_limit, tree.edits_keep_time) = (3000, true)
  tree.keep_busy("in/a/db", Writer { last: 25, saves: flood })

  // The note has been read by then, and the last tickets have yet to be watched.
  call = each(30..45)
  tree.script = [(call, :write("in/a/note")), (call, :make_file("in/a/x"))]
  expect_only_uploads_left_out(edit tree)
}

test "a flooded folder that has just changed is left unwatched too, and is listed again later" {
  var tree = BusyTree(["a/", "a/db", "b/", "b/1/", "b/2/", "b/3/"])
  tree.queue_limit = 3000
  tree.keep_busy("in/a/db", Writer { first: 30, last: 32, saves: flood })
  tree.script = [(30, :make_file("in/a/x"))]
  expect_only_uploads_left_out(edit tree)
  expect tree.has_dropped_watch and io.read_text("backup/account.txt").contains("Rescans: 1.")
}

test "a flooded folder that changes before every check is watched in the end" {
  var tree = BusyTree(["db", "1", "2", "3", "4", "5", "6", "7", "8", "9", "a", "b", "c", "d", "e"])
  tree.queue_limit = 30_000
  tree.keep_busy("in/db", Writer { first: 10, saves: 128 })
  for turn in 1..300 {
    tree.script.push((turn * 20, if turn % 2 == 1 { :make_file("in/x") } else { :remove("in/x") }))
  }

  plan = run_on(edit tree).plan
  expect tree.calls < 6000 and plan.is_complete()
}

test "a watch that lands on the wrong folder isn't trusted, even if the swap goes unreported" {
  var tree = BusyTree(tickets + ["db"])
  tree.queue_limit = each(24, 3000)
  tree.keep_busy("in/db", Writer { last: 200, saves: flood })
  call = each(0..100)
  swap = Action.swap("in/a", "in/c")
  tree.script = [(call, swap), (call + 1, swap), (190, :make_folder("in/a/new"))]
  expect_only_uploads_left_out(edit tree)
}

test "a folder that changes after its watch is dropped isn't trusted when the time runs out" {
  var tree = BusyTree(["a/", "a/db", "a/note", "b/", "b/log"])
  tree.keep_busy("in/a/db", Writer { last: 20, saves: flood })
  tree.keep_busy("in/b/log")
  tree.queue_limit = 3000
  tree.script = [(900, :move("in/a/note", "in/note"))]  // in the pause that's cut short
  run = run_on(edit tree, Options { time_limit: 1s, buffer_size: 64 })
  expect tree.paths.has("in/note") and not charted(run.chart).has("a/note")
}

// The last two are left out for a folder, where they mean that it has moved and is to be sought.
const failures: List<FsError> = [
  :denied,
  :busy,
  :too_many,
  :invalid,
  :link,
  :other,
  :missing,
  :not_folder,
]

test "a folder that can't be read is charted as such" {
  var tree = BusyTree(tickets)
  reason = failures[each(0..failures.size - 2)]
  tree.unreadable[tree.paths["in/b/t3"]] = reason
  expect charted(run_on(edit tree).chart)["b/t3"] == :unreadable("{reason.error()}")
}

test "a file that can't be read is charted as such under each name, and is tried once" {
  var tree = BusyTree(["a"])
  tree.paths["in/b"] = 2
  tree.unreadable[2] = :other
  found = charted(run_on(edit tree).chart)
  expect found["a"] is :unreadable(_) and found["b"] == found["a"] and tree.nodes[2].reads == 1
}

test "a file that can't be read is charted as such, and leaves no piece" {
  var tree = BusyTree(["note"])
  reason = failures[each(0..failures.size)]
  tree.unreadable[tree.paths["in/note"]] = reason
  run = run_and_pause(edit tree, Options {}, () => {
    expect io.list_names("backup/work/pieces").is_empty()
  })

  expect charted(run.chart)["note"] == :unreadable("{reason.error()}")
}
