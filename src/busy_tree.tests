// A source for tests, in which agents act between any two calls. It's as awkward as Linux is: it
// reuses inode numbers at once, shows a rename before it reports it, lets other events into that
// report, drops an event that repeats the one before, and loses events when its queue is full.
import random
import system { FakeDisk, FileTime, FsError }
import unix { Change, ChangeKind }
import ./entries { Details, Identity, Mode, Place }
import ./source { Sighting, Source, Version }

with Fs, Disk, FileInfo, FileControl = FakeDisk.new()

// Paths begin with "in", which is the source, or "out", which is elsewhere on its disk.
pub type Action =
  | move(Text, Text)
  | swap(Text, Text)
  | make_folder(Text)
  | make_file(Text)
  | remove(Text)
  | write(Text)
  | touch(Text)  // changes only metadata
  | overflow

pub data Reading { contents: Text, time: Int }

pub data Node {
  id: Identity,
  is_folder: Bool,
  is_original: Bool = false,  // it was there before the run
  writes: Int = 0,
  touches: Int = 0,
  mode: Mode = 0o755,
  time: Int = 0,            // when it was last modified, in seconds
  time_at_visit: Int = 0,   // a folder's time when it was last entered to be listed or looked in
  time_last_told: Int = 0,  // and when it was last entered or looked at, for whatever reason
  changed: Int = 0,         // the tick in which it was last made, written to, touched or moved
  reads: Int = 0,
  copies: Int = 0,  // those of its readings that went into a new file, and weren't comparisons
  last_whole: Reading? = none,  // its last reading that no write disturbed
  watch: Int? = none,
  written_in_call: Int = -1,
  changed_in_call: Int? = none,  // when it was last moved or touched, or a name in it came or went
  listed: Bool = false,
  moves: Int = 0,
  places: Set<Place>,  // everywhere that it has been
  // It has replaced an entry that had just arrived, and Linux reports the two arrivals as one.
  arrived_unannounced: Bool = false,
  jumped_behind: Bool = false,   // its last move was into a folder that had been listed
  took_new_place: Bool = false,  // and to a name that nothing had had there before
}

pub type BusyTree {
  pub nodes: List<Node> = [],  // every entry that there has been, by its serial number
  pub paths: Map<Text, Int> = Map(),
  pub script: List<(Int, Action)> = [],  // each is done just before the call with that number
  pub random_actions: Int = 0,           // how many more of those to do
  pub calls: Int = 0,
  pub clock: Int = 0,  // the tick that changes are stamped with
  pub edits_keep_time: Bool = false,
  // The old files' births are in the future at first, and look new once they've been read.
  pub future_births_pass: Bool = false,
  pub unreadable: Map<Int, FsError> = Map(),
  pub writers: Map<Int, Writer> = Map(),  // what keeps each file busy, by its serial number
  pub queue_limit: Int = 24,
  pub calls_at_catch_up: Int = 0,
  pub has_dropped_watch: Bool = false,
  pub comparisons_before_drop: Int = 0,
  // The paths as they may have stood at the last catch-up, if an entry has since come, gone or
  // moved.
  pub paths_at_catch_up: List<Map<Text, Int>> = [],
  pub most_torn_parts: Int = 0,  // the most parts of one reading that came after its time changed
  pub longest_silence: Duration = 0s,  // the longest time between two catch-ups
  device: Int = 1,
  rng: random.Rng,
  queue: List<Change> = [],
  // The last rename may not be fully reported yet. Until it is, its folders are locked.
  unreported: List<Change> = [],
  locked: List<Int> = [],
  pub paths_before_rename: Map<Text, Int>? = none,
  watches_made: Int = 0,
  entered: Int = 0,
  time_when_entered: Int = 0,
  opened: Int = 0,
  writes_when_opened: Int = 0,
  torn_parts: Int = 0,
  is_at_end: Bool = false,  // the open file has been read to its end
  caught_up_at: MonotonicTime? = none,
}

// Writes to a file at each of its turns from `first` to `last`, which are counted from 0.
pub data Writer {
  at_each: Turn = :call,
  first: Int = 0,
  last: Int = max_calls,
  saves: Int = 0,  // how many more times it writes and closes the file at each turn
}

// A turn comes before every call on the tree, or in every reading of the writer's own file.
pub type Turn = call | reading

pub const flood = 300    // So many saves flood a folder.
pub const read_size = 3  // the most bytes that one read gives
const calls_to_settle = 8
const max_calls = 30_000  // The pauses take a third of these.

// Each touch gives an entry another group.
pub fn Node.details(self) -> Details {
  Details { mode: @mode, user: 0, group: @touches, modified: FileTime.from_seconds(@time) }
}

// A path that ends in a slash is a folder, and those above it have to come first.
pub fn BusyTree.new(paths: [Str], seed: Int = 0) -> BusyTree {
  var tree = BusyTree { rng: random.new(u64(seed)) }
  tree.add("in", true)
  tree.add("out", true)
  for path in paths { tree.add("in/{path.trim_suffix("/")}", path.ends_with("/")) }
  for edit node in tree.nodes { node.is_original = true }
  tree
}

// Ends a run. The watches are gone, and whatever is there now is old.
pub fn BusyTree.end_run(edit self) {
  @report_rename(@unreported.size)
  (@queue, @script, @calls, @random_actions) = ([], [], 0, 0)
  for edit node in @nodes {
    (node.is_original, node.watch, node.listed, node.reads) = (true, none, false, 0)
    (node.copies, node.changed_in_call) = (0, none)
  }
}

// Gives the disk another number.
pub fn BusyTree.restart(edit self) {
  @device += 1
  for edit node in @nodes { node.id.device = @device }
}

pub fn BusyTree.contents(self, serial: Int) -> Text { "{serial} v{@nodes[serial].writes}" }

pub fn BusyTree.keep_busy(edit self, path: Str, writer: Writer = Writer {}) {
  @writers[@paths[path]] = writer
}

pub BusyTree is Source {
  fn top(self) -> Identity { @nodes[0].id }

  fn watch(edit self, path: Str) -> Int {
    serial = @find_folder(path)
    @watches_made += 1
    number = @nodes[serial].watch else @watches_made
    @nodes[serial].watch = number
    number
  }

  fn unwatch(edit self, number: Int) {
    @let_agents_act()
    @has_dropped_watch = true
    if edit @nodes.first_where(node => node.watch == number) is some(node) { node.watch = none }
  }

  fn folder_stamp(edit self, path: Str, id: Identity) -> FileTime? {
    serial = @find_folder(path) catch _ { return none }
    if @nodes[serial].id != id { return none }
    changed = @nodes[serial].changed_in_call else -calls_to_settle
    if changed > @calls - calls_to_settle { return none }
    if @locked.has(serial) { @report_rename(@unreported.size) }
    FileTime.from_seconds(changed)
  }

  fn enter(edit self, path: Str) -> (Identity, Details) {
    @entered = @find_folder(path)
    @time_when_entered = @nodes[@entered].time
    (@nodes[@entered].id, @tell_details(@entered))
  }

  // The agents act halfway through, and only the names that are there before and after are seen.
  fn list(edit self) -> List<Text> {
    @nodes[@entered].time_at_visit = @time_when_entered
    before = @entered_entries()
    @let_agents_act()
    @wait_for_lock()
    if @path_of(@entered) is none { fail FsError.missing }
    @nodes[@entered].listed = true
    @entered_entries().filter(entry => before.has(entry)).map(entry => entry.0)
  }

  fn look(edit self, name: Str) -> Sighting {
    @nodes[@entered].time_at_visit = @time_when_entered
    @let_agents_act()
    folder = @path_of(@entered) else return :nothing
    serial = @paths.get("{folder}/{name}") else return :nothing
    if @nodes[serial].is_folder { return :folder(@nodes[serial].id, @tell_details(serial)) }
    (@opened, @writes_when_opened, @is_at_end) = (serial, @nodes[serial].writes, false)
    :file(@nodes[serial].id, @nodes[serial].details(), @opened_version())
  }

  // An entry's time of birth is its serial number.
  fn is_new(self, id: Identity) -> Bool {
    node = @nodes[id.born else panic("the model keeps births")]
    not node.is_original or (@future_births_pass and node.reads > 0)
  }

  fn stamp(edit self, _name: Str, _known: FileTime?) -> FileTime? {
    changed = @nodes[@opened].changed
    if changed < @clock { FileTime.from_seconds(changed) } else { none }
  }

  fn read(edit self, at: Int, edit into: [u8]) -> Int {
    @let_agents_act()
    if at == 0 { @begin_reading() }
    if @unreadable.get(@opened) is some(reason) { fail reason }
    contents = @contents(@opened)
    rest = contents.bytes[min(at, contents.size)..].first_items(read_size)
    for index, byte in rest { into[index] = byte }
    @is_at_end = at + rest.size == contents.size
    if @nodes[@opened].writes != @writes_when_opened and not @edits_keep_time { @torn_parts += 1 }
    @most_torn_parts = max(@most_torn_parts, @torn_parts)
    rest.size
  }

  fn version(edit self) -> Version {
    if @is_at_end and @nodes[@opened].writes == @writes_when_opened {
      @nodes[@opened].last_whole = Reading {
        contents: @contents(@opened),
        time: @nodes[@opened].time,
      }
    }

    @opened_version()
  }

  fn catch_up(edit self) -> List<Change> {
    @let_agents_act()
    @wait_for_lock()
    now = Clock.monotonic()
    @longest_silence = max(@longest_silence, now - (@caught_up_at else now))
    (@caught_up_at, @calls_at_catch_up, @paths_at_catch_up) = (now, @calls, [])
    replace(edit @queue, [])
  }
}

fn BusyTree.tell_details(edit self, folder: Int) -> Details {
  @nodes[folder].time_last_told = @nodes[folder].time
  @nodes[folder].details()
}

// A folder is modified whenever a name in it comes or goes.
fn BusyTree.modify_folder_of(edit self, path: Str) {
  edit folder = @nodes[@paths[path.cut_last('/').0]]
  folder.time += 100
  folder.changed_in_call = @calls
}

fn BusyTree.begin_reading(edit self) {
  @give_turn(@opened, :reading, @nodes[@opened].reads)
  @nodes[@opened].reads += 1
  if has_piece_to_fill() {
    @nodes[@opened].copies += 1
  } else if not @has_dropped_watch {
    @comparisons_before_drop += 1
  }

  @torn_parts = 0
}

// No file in this tree is empty, so an empty piece is one that the program is about to fill.
fn has_piece_to_fill() -> Bool {
  Fs.files.any((path, contents) => contents.is_empty() and path.contains("/pieces/"))
}

fn BusyTree.opened_version(self) -> Version {
  Version { size: @contents(@opened).size, modified: @nodes[@opened].details().modified }
}

fn BusyTree.find_folder(edit self, path: Str) -> Int {
  @let_agents_act()
  serial = @paths.get("in/{path}".trim_suffix("/")) else fail FsError.missing
  if not @nodes[serial].is_folder { fail FsError.not_folder }
  if @unreadable.get(serial) is some(reason) { fail reason }
  serial
}

fn BusyTree.path_of(self, serial: Int) -> Text? {
  try @paths.filter_map((path, at) => if at == serial { Text(path) } else { none }).first()
}

fn BusyTree.entered_entries(self) -> List<(Text, Int)> {
  folder = @path_of(@entered) else return []
  @paths.filter_map((path, serial) => {
    (parent, name) = path.cut_last('/')
    if parent == folder { (Text(try name), serial) } else { none }
  })
}

fn BusyTree.let_agents_act(edit self) {
  for (call, action) in copy @script {
    if call == @calls { @act(action) }
  }

  for serial in @writers.keys() { @give_turn(serial, :call, @calls) }
  if @calls == max_calls { panic("the run doesn't end") }
  @calls += 1
  while @random_actions > 0 and @rng.below(3) == 0 {
    @random_actions -= 1
    @act(@random_action())
  }
}

fn BusyTree.give_turn(edit self, serial: Int, turn: Turn, number: Int) {
  Writer { at_each, first, last, saves } = @writers.get(serial) else return
  if at_each != turn or not first <= number <= last { return }
  path = @path_of(serial) else return
  @act(:write(path))
  if @edits_keep_time { @nodes[serial].time += 1 }  // A busy file never hides itself.

  // Writing and closing alternate, so no event is dropped as a repeat.
  written = @event(path, :written) else return
  for _ in 0..min(saves, @queue_limit) {
    @emit(written)
    @emit(Change { ..written, kind: :closed_after_write })
  }
}

pub fn BusyTree.random_action(edit self) -> Action {
  paths = @paths.keys()
  folders = paths.filter(path => @nodes[@paths[path]].is_folder)
  (one, other) = (paths[@rng.below(paths.size)], paths[@rng.below(paths.size)])
  place = "{folders[@rng.below(folders.size)]}/{["a", "b", "c"][@rng.below(3)]}"
  match @rng.below(42) {
    0 => :overflow
    1..=4 => :make_folder(place)
    5..=7 => :make_file(place)
    8..=11 => :remove(one)
    12..=16 => :swap(one, other)
    17..=19 => :move(one, other)
    20..=22 => :write(one)
    23..=24 => :touch(one)
    else => :move(one, place)
  }
}

// An action that the system would refuse does nothing.
pub fn BusyTree.act(edit self, action: Action) {
  if @has_dropped_watch and @paths_at_catch_up.is_empty() and action is not :write(_) {
    @paths_at_catch_up = [@paths]
    if @paths_before_rename is some(before) { @paths_at_catch_up.push(before) }
  }

  if not @can_interrupt_report(action) { @report_rename(@unreported.size) }
  match action {
    :move(from, to) => if @can_move(from, to) and @can_replace(from, to) { @rename([(from, to)]) }
    :swap(a, b) => if @can_move(a, b) and @can_move(b, a) { @rename([(a, b), (b, a)]) }
    :make_folder(path) | :make_file(path) => if not @paths.has(path) {
      @add(path, action is :make_folder(_))
      @modify_folder_of(path)
      @emit(@event(path, :created))
    }
    :remove(path) => if path.has('/') and @paths.has(path) and not @has_entries(path) {
      @paths.swap_remove(path)
      @modify_folder_of(path)
      @emit(@event(path, :removed))
    }
    :write(path) => if @paths.get(path) is some(serial) and not @nodes[serial].is_folder {
      @nodes[serial].writes += 1
      @nodes[serial].written_in_call = @calls
      @nodes[serial].changed = @clock
      if not @edits_keep_time { @nodes[serial].time += 1 }
      @emit(@event(path, :written))
    }
    :touch(path) => if path.has('/') and @paths.get(path) is some(serial) {
      @nodes[serial].touches += 1
      @nodes[serial].changed_in_call = @calls
      @nodes[serial].changed = @clock
      @emit(@event(path, :metadata_changed))
    }
    :overflow => @queue = [Change { id: -1, kind: :events_lost }]
  }
}

fn BusyTree.can_interrupt_report(self, action: Action) -> Bool {
  :write(path) | :touch(path) = action else return false
  @paths.get(path.cut_last('/').0) is some(folder) and not @locked.has(folder)
}

// Gives the new entry the lowest inode number that's free.
fn BusyTree.add(edit self, path: Str, is_folder: Bool) {
  var inode = 1
  while @paths.any((_, serial) => @nodes[serial].id.inode == inode) { inode += 1 }
  id = Identity { device: @device, inode, born: @nodes.size }
  places = if path.has('/') { Set.of([@place_of(path)]) } else { Set<Place>() }
  @paths[path] = @nodes.size
  @nodes.push(Node { id, is_folder, places, changed: @clock })
}

pub fn BusyTree.place_of(self, path: Str) -> Place {
  (parent, some(name)) = path.cut_last('/') else panic("only in and out have no place")
  Place { folder: @nodes[@paths[parent]].id, name }
}

fn BusyTree.has_entries(self, path: Str) -> Bool {
  @paths.any((other, _) => other.starts_with("{path}/"))
}

fn BusyTree.can_move(self, from: Str, to: Str) -> Bool {
  @paths.has(from) and from.has('/') and to.has('/') and not "{to}/".starts_with("{from}/")
}

fn BusyTree.can_replace(self, from: Str, to: Str) -> Bool {
  replaced = @paths.get(to) else return true
  @nodes[replaced].is_folder == @nodes[@paths[from]].is_folder and not @has_entries(to)
}

fn BusyTree.rename(edit self, moves: [(Text, Text)]) {
  for (from, to) in moves {
    (serial, move_id) = (@paths[from], @rng.below(1 << 30))
    for (path, kind) in [(from, ChangeKind.moved_away), (to, ChangeKind.moved_here)] {
      if @event(path, kind) is some(event) { @unreported.push(Change { ..event, move_id }) }
      @modify_folder_of(path)
      @locked.push(@paths[path.cut_last('/').0])
    }

    place = @place_of(to)
    @nodes[serial].moves += 1
    @nodes[serial].changed_in_call = @calls
    @nodes[serial].changed = @clock
    @nodes[serial].took_new_place = not @nodes.any(node => node.places.has(place))
    @nodes[serial].places.add(place)
    if moves.size == 1 and @unreported.first() is some(event) and @is_repeat(event) {
      @nodes[serial].arrived_unannounced = true
    }

    @nodes[serial].jumped_behind = @nodes[@paths[to.cut_last('/').0]].listed
    if @nodes[serial].watch is some(id) { @unreported.push(Change { id, kind: :watch_ended }) }
  }

  before = replace(edit @paths, Map())
  for path, serial in before {
    if moves.first_where(move => "{path}/".starts_with("{move.0}/")) is some((from, to)) {
      @paths["{to}{path[from.size..]}"] = serial
    } else if not moves.any(move => move.1 == path) {
      @paths[path] = serial
    }
  }

  @paths_before_rename = before
  @report_rename(@rng.below(@unreported.size + 2))
}

fn BusyTree.wait_for_lock(edit self) {
  if @locked.has(@entered) { @report_rename(@unreported.size) }
}

fn BusyTree.report_rename(edit self, count: Int) {
  is_over = count >= @unreported.size
  for _ in 0..min(count, @unreported.size) { @emit(@unreported.remove(0)) }
  if is_over { (@locked, @paths_before_rename) = ([], none) }
}

fn BusyTree.event(self, path: Str, kind: ChangeKind) -> Change? {
  (parent, name) = path.cut_last('/')
  Change { id: try @nodes[@paths[parent]].watch, kind, name: copy (try name).bytes }
}

fn BusyTree.is_repeat(self, change: Change) -> Bool {
  @queue.last() is some(last) and Change { ..last, move_id: change.move_id } == change
}

fn BusyTree.emit(edit self, event: Change?) {
  change = event else return
  if @is_repeat(change) { return }
  if @queue.size < @queue_limit {
    @queue.push(change)
  } else if @queue.size == @queue_limit {
    @queue.push(Change { id: -1, kind: :events_lost })
  }
}

test "a move takes along what's below it, and a deleted entry's inode is reused" {
  var tree = BusyTree(["new/", "new/t/", "new/t/note", "done/"])
  inode = tree.nodes[tree.paths["in/new"]].id.inode
  for action in [Action.move("in/new/t", "in/done/t"), :remove("in/new"), :make_file("in/f")] {
    tree.act(action)
  }

  expect tree.paths.keys().sorted()
    == ["in", "in/done", "in/done/t", "in/done/t/note", "in/f", "out"]
  expect tree.nodes[tree.paths["in/f"]].id.inode == inode
}

test "a rename is fully reported once its folder has been entered and caught up with" (seed: u8) {
  var tree = BusyTree(["a", "b"], seed)
  _ = tree.watch("")
  _ = tree.enter("")
  tree.act(:swap("in/a", "in/b"))
  expect tree.catch_up().map(change => "{change.kind} {change.name.utf8_lossy()}")
    == ["moved_away a", "moved_here b", "moved_away b", "moved_here a"]
}
