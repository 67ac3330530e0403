// Turns inotify's events, which name watches, into notices, which name folders by identity.
import system
import unix { Change }
import ./entries { Identity, Notice, Place }

// A watch stays with its folder wherever that moves, and its number is never given to another.
pub type Watches { folders: Map<Int, Identity> = Map(), watched: Set<Identity> = Set() }

pub fn Watches.new() -> Watches { Watches {} }

pub fn Watches.has(self, folder: Identity) -> Bool { @watched.has(folder) }

pub fn Watches.add(edit self, number: Int, folder: Identity) {
  @folders[number] = folder
  @watched.add(folder)
}

spec fn Watches.is_about(self, change: Change, place: Place) -> Bool {
  @folders.get(change.id) == place.folder and place.name == system.decode_file_name(change.name)
}

spec fn Watches.is_passed_on(self, change: Change, notices: [Notice]) -> Bool {
  if change.kind is :events_lost { return notices.has(:lost) }
  if change.kind is not :created | :removed | :moved_away | :moved_here { return true }
  if change.name.is_empty() or not @folders.has(change.id) { return true }
  any notice in notices {
    match notice {
      :moved(from, to) => @is_about(change, from) or @is_about(change, to)
      :arrived(place) | :created(place) | :changed(place) => @is_about(change, place)
      :written(_) | :lost => false
    }
  }
}

spec fn Watches.is_move(self, first: Change, second: Change, from: Place, to: Place) -> Bool {
  first.kind is :moved_away
    and second.kind is :moved_here
    and first.move_id == second.move_id
    and @is_about(first, from)
    and @is_about(second, to)
}

// The two halves of a move are joined only if they're side by side. Halves that are apart each put
// their place in doubt, and the entry is then recognized by its identity.
pub fn Watches.translate(self, changes: [Change]) -> List<Notice> {
  // No loss goes unreported, and no change to a name in a watched folder.
  claim every change in changes { @is_passed_on(change, result) }

  // A move is reported only if both of its halves were.
  claim every notice in result {
    if notice is :moved(from, to) {
      any at in 1..changes.size { @is_move(changes[at - 1], changes[at], from, to) }
    }
  }

  var notices = List<Notice>(), index = 0
  while index < changes.size {
    invariant every at in 0..index { @is_passed_on(changes[at], notices) }

    if changes.get(index + 1) is some(next) and @move_of(changes[index], next) is some(move) {
      notices.push(move)
      index += 2
    } else {
      if @notice_of(changes[index]) is some(notice) { notices.push(notice) }
      index += 1
    }
  }

  notices
}

fn Watches.move_of(self, first: Change, second: Change) -> Notice? {
  is_pair = first.kind is :moved_away and second.kind is :moved_here
  if not is_pair or first.move_id != second.move_id { return none }
  :moved(try @place_of(first), try @place_of(second))
}

fn Watches.notice_of(self, change: Change) -> Notice? {
  match change.kind {
    :events_lost => :lost
    :moved_here => :arrived(try @place_of(change))
    :created => :created(try @place_of(change))
    :removed | :moved_away | :metadata_changed => :changed(try @place_of(change))
    :written => :written(try @place_of(change))
    // A folder that moves gets `watch_ended`, but Linux goes on watching it.
    :watch_ended | :closed_after_write | :unreadable => none
  }
}

// An event with no name is about the watched folder itself, which its parent's watch reports too.
fn Watches.place_of(self, change: Change) -> Place? {
  if change.name.is_empty() { return none }
  Place { folder: try @folders.get(change.id), name: system.decode_file_name(change.name) }
}
