// The words that the other modules share: what an entry is, where it is, and what can happen to it.
import system { FileTime }
import unix { Metadata }

// What a folder or a file is known by, wherever it moves. Inode numbers get reused, so the time of
// birth, in nanoseconds, is part of it.
pub data Identity { device: Int, inode: Int, born: Int? }

// A name in a folder. It stays the same place when that folder moves.
pub data Place { folder: Identity, name: Text }

// The metadata that the copy keeps.
pub data Details { mode: Mode, user: OwnerId, group: OwnerId, modified: FileTime }
pub type Mode = Int where 0 <= it <= 0o7777
pub type OwnerId = Int where 0 <= it < 0xffff_ffff

pub fn details_of(metadata: Metadata) -> Details {
  Details {
    mode: metadata.mode,
    user: metadata.user,
    group: metadata.group,
    modified: metadata.modified,
  }
}

// What can be at a place. A link is no more than its target, so it needs no identity.
pub type Entry =
  | folder(id: Identity)
  | file(id: Identity)
  | link(target: List<u8>, details: Details)
  | special  // a pipe, a socket or a device
  | unreadable(reason: Text)

pub fn Entry.identity(self) -> Identity? {
  if self is :folder(id) | :file(id) { id } else { none }
}

// What the system says has happened in the source.
pub type Notice =
  | moved(from: Place, to: Place)
  | arrived(to: Place)  // moved here from a folder that isn't watched
  | created(at: Place)
  | changed(at: Place)  // removed, moved out of sight, or given other metadata
  | written(at: Place)
  | lost  // notifications were dropped

// The top folder's path is empty.
pub fn path_below(folder_path: Str, name: Str) -> Text {
  if folder_path.is_empty() { copy name } else { "{folder_path}/{name}" }
}
