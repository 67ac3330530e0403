// What has been copied. It's all kept by identity, so a move changes nothing here.
import system { FileTime, FsError }
import ./entries { Details, Identity }
import ./source { Version }

// A file may be edited all day, so there's a limit to the rounds of copying edited files again.
pub const edit_rounds = 10

// A file's contents as they were read whole, in the workshop's piece with this number. The stamp
// is from before that reading.
pub data Capture { piece: Int, version: Version, stamp: FileTime?, origin: Origin }

pub type Origin =
  | copied
  | copied_again  // the earlier copy has the same contents, but they couldn't be shared
  // The piece is the earlier copy's own file, so the details that it has can never be changed.
  | shared(details: Details, stored: Details)

pub type Inventory {
  pub readonly captures: Map<Identity, Capture> = Map(),
  pub readonly details: Map<Identity, Details> = Map(),
  // The files that need another reading. Each may have been written to since its last one began, or
  // that one was torn or failed, or the next has been put off.
  pub readonly to_reread: Set<Identity> = Set(),
  pub readonly new_files: Set<Identity> = Set(),  // those that were born after the run began
  pub readonly copied: Int = 0,  // how many copies were kept, counting those since replaced
  pub readonly round: Int = 0,  // how many rounds have begun since the first scan
  pub readonly readings: Map<Identity, Int> = Map(),  // how many each file has had, whole or not
  failures: Map<Identity, FsError> = Map(),  // the files whose last reading failed
  next_piece: Int = 0,
}
  // No file has more than eleven readings, and none can use up those of the rounds to come.
  claim 0 <= @round <= 10 and every _, count in @readings { count <= @round + 1 }
  claim every method except [begin_reading] { @readings == old @readings }

  // No two files share their copied contents.
  claim every _, capture in @captures { capture.piece < @next_piece }
  claim every one, first in @captures {
    every other, second in @captures { one == other or first.piece != second.piece }
  }

  // Nothing that was copied is forgotten, and only a newer reading takes its place.
  claim every method except [keep, note_unshared] { @captures == old @captures }

  // A file counts as new only if it's been noted as such.
  claim every method except [note_new] { @new_files == old @new_files }

pub fn Inventory.new() -> Inventory { Inventory {} }

pub fn Inventory.needs_copy(self, id: Identity, version: Version) -> Bool {
  // A file that was copied and is neither changed nor marked isn't copied again.
  claim if @captures.get(id) is some(capture)
      and capture.version == version
      and not @to_reread.has(id)
      and capture.origin is not :shared(_, _) {
    not result
  }

  // Nor is one that's shared, unless its details have changed.
  claim if @captures.get(id) is some(capture) and capture.origin is :shared(details, _) {
    result == (@to_reread.has(id) or capture.version != version or @details.get(id) != details)
  }

  // A file that has only the inode number of one that was copied is copied itself.
  claim if every copied, _ in @captures { copied.inode != id.inode or copied.born != id.born } {
    result
  }

  capture = @captures.get(id) else return true
  if capture.origin is :shared(details, _) and @details.get(id) != details { return true }
  @to_reread.has(id) or capture.version != version
}

pub fn Inventory.note_details(edit self, id: Identity, details: Details) { @details[id] = details }

// The time has to be that of the contents that were copied, even if the file was edited later.
pub fn Inventory.details_of_copy(self, id: Identity) -> Details {
  if @captures[id].origin is :shared(details, _) { return details }
  Details { ..@details[id], modified: @captures[id].version.modified }
}

pub fn Inventory.note_new(edit self, id: Identity) {
  claim every other: Identity {
    @new_files.has(other) == (other == id or (old @new_files).has(other))
  }

  @new_files.add(id)
}

// An upload is a new file that has had no whole reading.
pub fn Inventory.is_upload(self, id: Identity) -> Bool {
  @new_files.has(id) and not @captures.has(id)
}

pub fn Inventory.note_edit(edit self, id: Identity) { @to_reread.add(id) }

pub fn Inventory.note_failure(edit self, id: Identity, reason: FsError) {
  @to_reread.add(id)
  @failures[id] = reason
}

// Returns false if there have been enough.
pub fn Inventory.begin_round(edit self) -> Bool {
  claim result == (old @round < 10)
  claim @round == old @round + if result { 1 } else { 0 }

  if @round == edit_rounds { return false }
  @round += 1
  true
}

// The first scan allows each file one reading, and every round allows it one more.
pub fn Inventory.may_read(self, id: Identity) -> Bool { (@readings.get(id) else 0) <= @round }

// Leaves a file for the next round. If its last reading failed, that still stands.
pub fn Inventory.put_off(edit self, id: Identity) {
  @to_reread.add(id)
  if @failures.get(id) is some(reason) { fail reason }
}

// Returns the number of the piece to read into, which stays the same until a reading is kept.
pub fn Inventory.begin_reading(edit self, id: Identity) -> Int {
  proved require @may_read(id)

  // Each reading is counted, and only against this file.
  claim @readings.get(id) == ((old @readings).get(id) else 0) + 1
  claim every other: Identity {
    other == id or @readings.get(other) == (old @readings).get(other)
  }

  // One reading answers all the calls for another so far, and only this file's.
  claim every other: Identity {
    @to_reread.has(other) == (other != id and (old @to_reread).has(other))
  }

  @to_reread.swap_remove(id)
  @failures.swap_remove(id)
  @readings.increment(id)
  @next_piece
}

// Keeps the piece that was just read, and returns the capture that it replaces.
pub fn Inventory.keep(
  edit self,
  id: Identity,
  version: Version,
  stamp: FileTime? = none,
  origin: Origin = :copied,
) -> Capture? {
  claim @captures.get(id)?.version == version
  claim every other, capture in old @captures { other == id or @captures.get(other) == capture }

  piece = @next_piece
  @next_piece += 1
  if origin is not :shared(_, _) { @copied += 1 }
  @captures.put(id, Capture { piece, version, stamp, origin })
}

// Notes that a shared file's piece has been replaced by a copy of it.
pub fn Inventory.note_unshared(edit self, id: Identity) {
  // It's still the same reading, and no other file's is touched.
  claim @captures.get(id) == Capture { ..(old @captures)[id], origin: :copied_again }
  claim every other: Identity {
    other == id or @captures.get(other) == (old @captures).get(other)
  }

  @captures[id].origin = :copied_again
  @copied += 1
}
