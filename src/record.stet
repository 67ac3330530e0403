// What a complete copy holds, saved beside it so that a later run can build on it.
import bytes { Bytes }
import system { FileTime }
import xxh
import ./entries { Details, Identity }
import ./inventory { Inventory }
import ./plan { Plan }

// What an entry is known by from one run to the next. Device numbers don't outlast a restart, so it
// only says whether the entry is on the source's own, which one in a Btrfs subvolume isn't.
pub data Key { inode: Int, born: Int, is_folder: Bool, is_on_top_device: Bool }

// A folder or a regular file in the copy. Only a file can have several paths, which are sorted.
pub data Member { key: Key?, paths: Paths, file: FileFacts? }
pub type Paths = List<Text> where it.size > 0

pub data FileFacts {
  size: Int,
  details: Details,  // as they were in the source
  stored: Details,   // as they are in the copy, which may have another owner or a coarser time
  stamp: FileTime?,  // as long as the source has this stamp, it has these contents
}

pub data Record { top_inode: Int, top_born: Int?, members: List<Member> }

pub Record is Bytes { is_saved = true }

pub fn key_of(id: Identity, top: Identity, is_folder: Bool) -> Key? {
  // Only an entry with a time of birth has a key, which a later one with its inode can't have.
  claim (result is none) == (id.born is none)
  claim if result is some(key) {
    key.inode == id.inode and key.born == id.born and key.is_folder == is_folder
  }

  Key { inode: id.inode, born: try id.born, is_folder, is_on_top_device: id.device == top.device }
}

// A restart gives the devices other numbers, and leaves every key as it was.
pub proof fn keys_outlast_a_restart(
  id: Identity,
  top: Identity,
  device: Int,
  top_device: Int,
  is_folder: Bool,
) {
  require (device == top_device) == (id.device == top.device)
  claim key_of(Identity { ..id, device }, Identity { ..top, device: top_device }, is_folder)
    == key_of(id, top, is_folder)
}

// `stored` has the details that each file was found to have once it was in the copy.
pub fn Record.new(
  plan: Plan,
  inventory: Inventory,
  top: Identity,
  stored: Map<Identity, Details>,
) -> Record {
  var members = List<Member>()
  for id, path in plan.folders {
    if id != top {
      members.push(Member { key: key_of(id, top, true), paths: [path], file: none })
    }
  }

  for id, paths in plan.files() {
    file = FileFacts {
      size: inventory.captures[id].version.size,
      details: inventory.details_of_copy(id),
      stored: stored[id],
      stamp: inventory.captures[id].stamp,
    }

    members.push(Member { key: key_of(id, top, false), paths, file })
  }

  Record { top_inode: top.inode, top_born: top.born, members }
}

// Returns where each key is among the members. A key that two have, as in two snapshots of one
// subvolume, stands for neither.
pub fn Record.index(self) -> Map<Key, Int> {
  claim every key, at in result { 0 <= at < @members.size and @members[at].key == key }

  var index = Map<Key, Int>(), repeated = Set<Key>()
  for at, member in @members {
    key = member.key else continue
    if index.put(key, at) is not none { repeated.add(key) }
  }

  index.retain((key, _) => not repeated.has(key))
  index
}

// The bytes end with a checksum of the rest.
pub fn Record.encode(self) -> List<u8> {
  var saved = bytes.encode(self)
  saved.put_le64(xxh.xxh64(saved))
  saved
}

// Returns none if the bytes are cut short or damaged.
pub fn Record.decode(saved: [u8]) -> Record? {
  checksum = try saved.le64(saved.size - 8)
  body = saved[..saved.size - 8]
  if xxh.xxh64(body) == checksum { bytes.try_decode<Record>(body) } else { none }
}
