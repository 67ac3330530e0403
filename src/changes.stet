// Compares two copies' folders and regular files, by identity.
import ./entries { path_below }
import ./record { Key, Member, Record }

// An entry as the account lists it. A file with several names goes by its first path.
pub data Listed { is_folder: Bool, path: Text }

pub data Changes {
  moved: List<(Listed, Text)> = [],  // where each was, and its path now
  new: List<Listed> = [],
  changed: List<Listed> = [],
  gone: List<Listed> = [],
}

// `same_contents` has the files that were found to have the bytes of an unaltered earlier file.
pub fn compare(before: Record, after: Record, same_contents: Set<Key>) -> Changes {
  pairs = Pairs(before, after)
  var changes = Changes {}, replaced = Set<Int>()
  for at, member in after.members {
    old_paths = member.paths.filter_map(path => pairs.old_path(path))
    occupants = old_paths.filter_map(path => pairs.occupants.get(path))
    if pairs.old_of.get(at) is some(old_at) {
      was = before.members[old_at]
      if not occupants.has(old_at) { changes.moved.push((listed(was), member.paths[0])) }
      if is_changed(was, member, same_contents) { changes.changed.push(listed(member)) }
      continue
    }

    // Editors save a file by putting a new one in its place.
    gone_files = occupants.filter(
      old_at => before.members[old_at].file is not none and not pairs.staying.has(old_at)
    )
    if member.file is not none and not gone_files.is_empty() {
      changes.changed.push(listed(member))
      replaced.extend(gone_files)
    } else if not old_paths.is_empty() {
      changes.new.push(listed(member))
    }
  }

  for at, member in before.members {
    if pairs.staying.has(at) or replaced.has(at) { continue }
    if member.paths.any(path => pairs.is_in_staying_folder(path)) {
      changes.gone.push(listed(member))
    }
  }

  changes
}

fn is_changed(was: Member, now: Member, same_contents: Set<Key>) -> Bool {
  file = now.file else return false
  not (now.key is some(key) and same_contents.has(key) and was.file?.details == file.details)
}

fn listed(member: Member) -> Listed {
  Listed { is_folder: member.file is none, path: member.paths[0] }
}

// Which members of the two records are the same entry. Each is named by its position.
type Pairs {
  old_of: Map<Int, Int> = Map(),      // for each later member that was there before
  staying: Set<Int> = Set(),          // the earlier members that are still there
  occupants: Map<Text, Int> = Map(),  // the earlier member at each path
  // the earlier path of each folder that's in both, by its path now
  old_folders: Map<Text, Text> = Map(),
}

fn Pairs.new(before: Record, after: Record) -> Pairs {
  var pairs = Pairs {}
  pairs.old_folders[""] = ""
  old_index = before.index()
  for key, at in after.index() {
    old_at = old_index.get(key) else continue
    pairs.old_of[at] = old_at
    pairs.staying.add(old_at)
    if key.is_folder {
      pairs.old_folders[after.members[at].paths[0]] = before.members[old_at].paths[0]
    }
  }

  for at, member in before.members {
    for path in member.paths { pairs.occupants[path] = at }
  }

  pairs
}

// Returns the path that this name in this folder had in the earlier copy, or none in a new folder.
fn Pairs.old_path(self, path: Str) -> Text? {
  (folder, name) = split(path)
  path_below(try @old_folders.get(folder), name)
}

fn Pairs.is_in_staying_folder(self, old_path: Str) -> Bool {
  folder = split(old_path).0
  folder.is_empty() or (@occupants.get(folder) is some(at) and @staying.has(at))
}

fn split(path: Str) -> (Str, Str) {
  (folder, some(name)) = path.cut_last('/') else return ("", path)
  (folder, name)
}
