// Turns inotify's events, which name watches, into notices, which name folders by identity.
import system { FileTime }
import unix { Change }
import ./entries { Identity, Notice, Place }

// A watch stays with its folder wherever that moves, and its number is never given to another.
pub type Watches {
  pub readonly states: Map<Identity, State> = Map(),  // A folder that has none needs a watch.
  folders: Map<Int, Identity> = Map(),  // the folder that each number's events are about
  trial: Trial? = none,
}

// A folder is watched, or else its watch was ended, and this is its stamp from just before.
pub type State = watched | dropped(number: Int, stamp: FileTime?)

// The newest watch, until it's known to be on the folder that it's meant for.
data Trial { number: Int, folder: Identity }

// A folder with this many writes between two catch-ups is flooded. Linux's queue holds 16,384.
const flood_size = 256

pub fn Watches.new() -> Watches { Watches {} }

pub fn Watches.needs_watch(self, folder: Identity) -> Bool { not @states.has(folder) }

pub fn Watches.dropped_folders(self) -> List<Identity> {
  @states.filter_map((folder, state) => if state is :dropped(_, _) { folder } else { none })
}

pub fn Watches.begin_trial(edit self, number: Int, folder: Identity) {
  @trial = Trial { number, folder }
}

// Adds the watch that's on trial, unless it has been dropped meanwhile.
pub fn Watches.pass_trial(edit self) {
  Trial { number, folder } = @trial.take() else return
  @folders[number] = folder
  @states[folder] = :watched
}

// Returns the folder that a watch is meant for, or none if nothing relies on it.
pub fn Watches.folder_of(self, number: Int) -> Identity? {
  if @folders.get(number) is some(folder) {
    return if @states.get(folder) is some(:dropped(_, _)) { none } else { folder }
  }

  if @trial?.number == number { @trial?.folder } else { none }
}

// The events that the watch has already reported are still translated.
pub fn Watches.drop(edit self, folder: Identity, number: Int, stamp: FileTime?) {
  if @trial?.folder == folder { @trial = none }
  @states[folder] = :dropped(number, stamp)
}

// Lets a folder whose watch was dropped be given a new one.
pub fn Watches.forget(edit self, folder: Identity) {
  some(:dropped(number, _)) = @states.get(folder) else return
  @folders.swap_remove(number)
  @states.swap_remove(folder)
}

// Returns the watches that are flooded with writes. If the events that filled the queue were mostly
// writes, that includes each watch with a fair share of them, however thinly they're spread.
pub fn flooded(changes: [Change]) -> List<Int> {
  has_loss = changes.any(change => change.kind is :events_lost)
  if changes.size < flood_size and not has_loss { return [] }
  var writes = Map<Int, Int>()
  for change in changes {
    if is_write(change) { writes.increment(change.id) }
  }

  total = writes.values().sum()
  is_to_blame = has_loss and 2 * total >= changes.size
  writes.filter_map((number, count) => {
    is_flooded = count >= flood_size or (is_to_blame and 2 * count * writes.size >= total)
    if is_flooded { number } else { none }
  })
}

spec fn Watches.is_about(self, change: Change, place: Place) -> Bool {
  @folders.get(change.id) == place.folder and place.name == system.decode_file_name(change.name)
}

spec fn Watches.is_passed_on(self, change: Change, notices: [Notice]) -> Bool {
  if change.kind is :events_lost { return notices.has(:lost) }
  if change.kind is not :created | :removed | :moved_away | :moved_here { return true }
  if change.name.is_empty() or not @folders.has(change.id) { return true }
  any notice in notices {
    match notice {
      :moved(from, to) => @is_about(change, from) or @is_about(change, to)
      :arrived(place) | :created(place) | :changed(place) => @is_about(change, place)
      :written(_) | :lost => false
    }
  }
}

spec fn Watches.is_move(self, first: Change, second: Change, from: Place, to: Place) -> Bool {
  first.kind is :moved_away
    and second.kind is :moved_here
    and first.move_id == second.move_id
    and @is_about(first, from)
    and @is_about(second, to)
}

// The two halves of a move are joined only if nothing but writes comes between them. Other halves
// each put their place in doubt, and the entry is then recognized by its identity.
pub fn Watches.translate(self, changes: [Change]) -> List<Notice> {
  // No loss goes unreported, and no change to a name in a watched folder.
  claim every change in changes { @is_passed_on(change, result) }

  // A move is reported only if both of its halves were.
  claim every notice in result {
    if notice is :moved(from, to) {
      any first in 0..changes.size {
        skip_writes(changes, first + 1) is some(second)
          and @is_move(changes[first], changes[second], from, to)
      }
    }
  }

  var notices = List<Notice>(), joined = -1  // the second half of the last move
  for index, change in changes {
    invariant every at in 0..index { @is_passed_on(changes[at], notices) }
    invariant joined < 0 or (joined < changes.size and @is_passed_on(changes[joined], notices))

    if index == joined { continue }
    if change.kind is :moved_away
        and skip_writes(changes, index + 1) is some(next)
        and @move_of(change, changes[next]) is some(move) {
      notices.push(move)
      joined = next
    } else if @notice_of(change) is some(notice) {
      notices.push(notice)
    }
  }

  notices
}

fn skip_writes(changes: [Change], start: Size) -> Int? {
  claim if result is some(found) {
    start <= found < changes.size
      and every at in start..found { changes[at].kind is :written | :closed_after_write }
  }

  for at in start..changes.size {
    if not is_write(changes[at]) { return at }
  }

  none
}

fn is_write(change: Change) -> Bool { change.kind is :written | :closed_after_write }

fn Watches.move_of(self, first: Change, second: Change) -> Notice? {
  is_pair = first.kind is :moved_away and second.kind is :moved_here
  if not is_pair or first.move_id != second.move_id { return none }
  :moved(try @place_of(first), try @place_of(second))
}

fn Watches.notice_of(self, change: Change) -> Notice? {
  match change.kind {
    :events_lost => :lost
    :moved_here => :arrived(try @place_of(change))
    :created => :created(try @place_of(change))
    :removed | :moved_away | :metadata_changed => :changed(try @place_of(change))
    :written => :written(try @place_of(change))
    // A folder that moves gets `watch_ended`, but Linux goes on watching it.
    :watch_ended | :closed_after_write | :unreadable => none
  }
}

// An event with no name is about the watched folder itself, which its parent's watch reports too.
fn Watches.place_of(self, change: Change) -> Place? {
  if change.name.is_empty() { return none }
  Place { folder: try @folders.get(change.id), name: system.decode_file_name(change.name) }
}
