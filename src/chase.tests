import system { FakeDisk }
import ./busy_tree { Action, BusyTree }
import ./entries { path_below }
import ./plan { Plan }

with Fs, Disk, FileInfo, FileControl = FakeDisk.new()

const tickets: List<Str> = [
  "a/", "a/t1/", "a/t1/note", "b/", "b/t2/", "b/t2/note", "b/t3/", "b/t3/files/",
  "b/t3/files/photo", "c/", "c/t4/", "c/t4/note", "c/t4/log", "c/a/",
]

fn chased(edit tree: BusyTree) -> (Chart, Inventory, History) {
  workshop = Workshop.create("backup")
  var chase = Chase(tree.top(), workshop, buffer_size: 3)
  chase.run(edit tree)
  (chase.chart, chase.inventory, chase.history)
}

fn copied_text(inventory: Inventory, id: Identity) -> Text? {
  io.read_text("backup/work/pieces/{(try inventory.captures.get(id)).piece}")
}

fn charted(chart: Chart) -> Map<Text, Entry> {
  var found = Map<Text, Entry>()
  for place, entry in chart.known {
    if chart.route(place.folder) is some(route) {
      found[path_below(route.path, place.name)] = entry
    }
  }

  found
}

fn really_there(tree: BusyTree, paths: Map<Text, Int>) -> Map<Text, Entry> {
  var found = Map<Text, Entry>()
  for path, serial in paths {
    node = tree.nodes[serial]
    if path.strip_prefix("in/") is some(below) {
      found[below] = if node.is_folder { :folder(node.id) } else { :file(node.id) }
    }
  }

  found
}

// The chart has to be the tree as it stood at the end, or before a rename that's still under way,
// and a file that nobody wrote to has to have been copied just once. Whatever jumped into a folder
// that had been passed has to be accounted for, with no more moves than it made, and nothing that
// stayed where it was.
fn expect_exact(edit tree: BusyTree) {
  (chart, inventory, history) = chased(edit tree)
  found = charted(chart)
  plan = Plan(chart, inventory)
  expect plan.is_complete()
  expect Map.of(plan.items.values(), item => (item.path, item.entry)) == found
  accounted_for = history.chased(plan)
  heard_all = history.rescans == 0 and tree.paths_before_rename is none
  for serial, node in tree.nodes {
    if node.writes == 0 { expect node.reads <= 1 }
    if node.moves == 0 { expect not accounted_for.has(node.id) }
    if accounted_for.has(node.id) { expect history.trails[node.id].moves <= node.moves }
    if heard_all and node.jumped_behind and found.any((_, entry) => entry.identity() == node.id) {
      expect accounted_for.has(node.id)
    }

    if found.any((_, entry) => entry == :file(node.id)) {
      expect copied_text(inventory, node.id) == tree.contents(serial)
    }
  }

  if tree.paths_before_rename is some(before) and found == really_there(tree, before) { return }
  expect found == really_there(tree, tree.paths)
}

test "a quiet tree is charted" {
  var tree = BusyTree(tickets)
  expect_exact(edit tree)
  expect tree.calls < 100  // So the tests below try every moment.
}

test "one change at any moment is followed" {
  var tree = BusyTree(tickets, each(0..3))
  action = each(
    Action.move("in/c/t4", "in/a/t4"),
    :move("in/a/t1", "in/c/t1"),
    :move("in/b", "in/a/t1/b"),
    :move("in/c/t4/note", "in/a/t1/note"),
    :swap("in/a/t1", "in/c/t4"),
    :swap("in/a", "in/c"),
  )

  tree.script = [(each(0..100), action)]
  expect_exact(edit tree)
}

test "a watch that lands on the wrong folder isn't trusted" {
  var tree = BusyTree(tickets)
  call = each(0..100)
  swap = Action.swap("in/a", "in/c")
  tree.script = [(call, swap), (call + 1, swap), (call + 20, :move("in/b/t2", "in/a/t2"))]
  expect_exact(edit tree)
}

test "an arrival whose event is dropped as a repeat is still found and accounted for" {
  var tree = BusyTree(tickets)
  call = each(0..100)
  tree.script = [(call, :move("in/b/t3", "in/a/x")), (call, :swap("in/c/t4/note", "in/a/x"))]
  expect_exact(edit tree)
}

test "a move whose notification is lost is found by scanning again" {
  var tree = BusyTree(tickets)
  call = each(0..100)
  tree.script = [(call, :move("in/c/t4", "in/a/t4")), (call, :overflow)]
  expect_exact(edit tree)
}

test "a ticket that takes a deleted one's name and inode gets its own contents" {
  var tree = BusyTree(tickets)
  call = each(0..100)
  tree.script = [
    (call, :remove("in/a/t1/note")),
    (call, :remove("in/a/t1")),
    (call, :make_folder("in/a/t1")),
    (call, :make_file("in/a/t1/note")),
  ]

  if each(false, true) { tree.script.push((call, :overflow)) }
  expect_exact(edit tree)
}

test "an edit at any moment is copied, even if it keeps the file's size and time" {
  var tree = BusyTree(tickets)
  tree.edits_keep_time = each(false, true)
  tree.script = [(each(0..100), :write("in/a/t1/note"))]
  expect_exact(edit tree)
}

test "a file that's never left alone doesn't hold the chase up, and no torn reading is kept" {
  var tree = BusyTree(["log"])
  first_write = each(0, 9)
  for call in first_write..5000 { tree.script.push((call, :write("in/log"))) }
  (_, inventory, _) = chased(edit tree)
  log = tree.nodes[2].id
  expect tree.calls < 5000 and inventory.edited.has(log)
  expect copied_text(inventory, log) == if first_write == 0 { none } else { "2 v0" }
}

test "whatever the agents do, the chart ends as the tree really stood" {
  seed = each(0..3000)
  var tree = BusyTree(tickets, seed)
  tree.random_actions = seed % 150
  expect_exact(edit tree)
}

test "a folder that can't be read is charted as such" {
  var tree = BusyTree(tickets)
  tree.unreadable.add(tree.paths["in/b/t3"])
  expect charted(chased(edit tree).0)["b/t3"] == :unreadable("access is denied")
}

test "a file that can't be read is charted as such, and leaves no piece" {
  var tree = BusyTree(["note"])
  tree.unreadable.add(tree.paths["in/note"])
  expect charted(chased(edit tree).0)["note"] is :unreadable(_)
  expect io.list_names("backup/work/pieces").is_empty()
}
