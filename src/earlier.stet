// The earlier copy that this run builds on.
import error
import file_details
import io
import system { FileTime }
import unix { Metadata }
import ./changes { Changes }
import ./destination { account_name, complete_name, record_name }
import ./entries { Identity, details_of }
import ./inventory { Inventory }
import ./record { FileFacts, Key, Record, key_of }

// Making a hard link takes the right to edit the file's folder, so that stays private to this
// module.
pub type Earlier {
  name: Text,
  pub readonly real_path: Text,
  tree: io.Folder,
  record: Record,
  index: Map<Key, Int>,
}
  claim every key, at in @index {
    0 <= at < @record.members.size and @record.members[at].key == key
  }

// A file of the earlier copy, which was found at this path just as the record has it.
pub type Original { pub readonly facts: FileFacts, path: Text, metadata: Metadata }

// Fails unless `path` is the destination of a run that delivered a complete copy.
pub fn Earlier.open(path: Path) -> Earlier {
  claim never uses files except [files.read, io.Folder.open_to_edit]

  {
    folder = io.Folder.open_to_edit(path)
    if not (folder.exists(complete_name) and folder.exists(account_name)) {
      fail refusal(folder.name, "it isn't a complete copy")
    }

    if not folder.exists(record_name) { fail refusal(folder.name, "it has no record") }
    record = Record.decode(folder.read(record_name))
      else fail refusal(folder.name, "its record is damaged")
    Earlier {
      name: folder.name,
      real_path: io.real_path(path),
      tree: folder.subfolder(complete_name),
      index: record.index(),
      record,
    }
  } catch io.Error(cause) {
    fail error.other("can't build on {cause}")
  }
}

// `top` is the source folder, which may have been renamed, or be on a disk with a new number.
pub fn Earlier.check_source(self, top: Identity) {
  claim succeeds == (top.inode == @record.top_inode and top.born == @record.top_born)

  if top.inode != @record.top_inode or top.born != @record.top_born {
    fail @refusal("it was made from another source folder")
  }
}

// Returns none if there's no such file, or if it's missing, out of reach or altered.
pub fn Earlier.find(self, key: Key) -> Original? {
  claim never uses files except [files.read]

  // What's found is recorded under this very key, and has the size and details that it was left
  // with.
  claim if result is some(Original { facts, path, metadata }) {
    (any member in @record.members {
      member.key == key and member.file == facts and member.paths.has(path)
    })
      and last file_details.metadata_in(_, path) returned some(found)
      and found == metadata
      and metadata.kind is :file
      and metadata.size == facts.size
      and metadata.modified == facts.stored.modified
      and (metadata.mode, metadata.user, metadata.group)
        == (facts.stored.mode, facts.stored.user, facts.stored.group)
  }

  member = @record.members[try @index.get(key)]
  facts = try member.file
  for path in member.paths {
    metadata = file_details.metadata_in(@tree, path) catch _ { none }
    if metadata is some(found) and is_unaltered(found, facts) {
      return Original { facts, path, metadata: found }
    }
  }

  none
}

pub fn Earlier.recorded_stamp(self, key: Key) -> FileTime? {
  try (try @record.members[try @index.get(key)].file).stamp
}

fn is_unaltered(metadata: Metadata, facts: FileFacts) -> Bool {
  metadata.kind is :file and metadata.size == facts.size and details_of(metadata) == facts.stored
}

// The file is open only for reading.
pub fn Earlier.open_file(self, original: Original) -> io.File? {
  claim never uses files except [files.read]

  @tree.open(original.path) catch _ { none }
}

// Gives the original another name. If this returns false, something may have been left at that
// name.
pub fn Earlier.link(self, original: Original, folder: io.Folder, name: Str) -> Bool {
  claim never uses files except [files.read, FileControl.link_in]

  {
    made = @tree.with_parent(original.path, (parent, own_name) => {
      FileControl.link_in(parent.handle, system.raw_name_bytes(own_name), folder.handle, name)
    })

    // Links are made by name, and the file may have been replaced since it was found.
    made is :done
      and file_details.metadata_in(folder, name) is some(linked)
      and linked.is_same_file(original.metadata)
      and is_unaltered(linked, original.facts)
  } catch _ {
    false
  }
}

// `later` is the record of the copy that was built on this one, with this inventory.
pub fn Earlier.changes_in(self, later: Record, inventory: Inventory, top: Identity) -> Changes {
  same_contents = inventory.captures.filter_map((id, capture) => {
    if capture.origin is :copied { none } else { key_of(id, top, is_folder: false) }
  })

  changes.compare(@record, later, Set.of(same_contents))
}

pub fn Earlier.refusal(self, why: LogLine) -> error.Error { refusal(@name, why) }

fn refusal(name: Str, why: LogLine) -> error.Error {
  error.other("can't build on \"{system.unquoted_line(name)}\": {why}")
}
