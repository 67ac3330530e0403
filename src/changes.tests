import ./record { FileFacts }
import ./samples { old_details }

// Each entry is written as its inode and its paths, as in "2 new/" or "3 a b". A folder's path ends
// in a slash, and inode 0 stands for an entry with no time of birth.
fn record_of(entries: [Str]) -> Record {
  facts = FileFacts { size: 0, details: old_details, stored: old_details, stamp: none }
  members = entries.map(entry => {
    words = entry.words().list()
    inode = words[0].to_int() else panic("an entry begins with its inode")
    is_folder = entry.ends_with("/")
    Member {
      key: if inode == 0 {
        none
      } else {
        Key { inode, born: 0, is_folder, is_on_top_device: true }
      },
      paths: words[1..].map(path => Text(path.trim_suffix("/"))),
      file: if is_folder { none } else { facts },
    }
  })

  Record { top_inode: 1, top_born: 0, members }
}

fn lines_of(changes: Changes) -> List<Text> {
  changes.moved.map(((was, path)) => "moved {was.path} {path}")
    + changes.new.map(entry => "new {entry.path}")
    + changes.changed.map(entry => "changed {entry.path}")
    + changes.gone.map(entry => "gone {entry.path}")
}

fn keys_but(record: Record, edited: Int) -> Set<Key> {
  Set.of(record.members.filter_map(member => member.key).filter(key => key.inode != edited))
}

fn between(before: [Str], after: [Str], edited: Int = 0) -> List<Text> {
  lines_of(compare(record_of(before), record_of(after), keys_but(record_of(after), edited)))
}

test "an entry has moved if its own folder or name differs, and not if it only went along" {
  before: List<Str> = ["2 a/", "3 b/", "4 a/t/", "5 a/t/f"]
  expect between(before, before).is_empty()
  expect between(before, ["2 a/", "3 b/", "4 b/t/", "5 b/t/f"]) == ["moved a/t b/t"]
  expect between(before, ["2 a/", "3 b/", "4 a/t/", "5 a/t/g"]) == ["moved a/t/f a/t/g"]
  expect between(before, ["2 b/", "3 a/", "4 a/t/", "5 a/t/f"])
    == ["moved a b", "moved b a", "moved a/t a/t"]
}

test "a file can be both moved and changed, and its details count too" {
  expect between(["2 f"], ["2 g"], edited: 2) == ["moved f g", "changed g"]
  var after = record_of(["2 f"])
  if edit after.members[0].file is some(file) { file.details.mode = 0o600 }
  expect lines_of(compare(record_of(["2 f"]), after, keys_but(after, 0))) == ["changed f"]
}

test "what's in a new or a gone folder isn't listed, unless it moved" {
  expect between(
    ["2 a/", "3 a/f", "4 a/g", "5 a/t/", "6 a/t/h"],
    ["7 b/", "3 b/f", "8 b/n", "5 b/t/", "9 b/t/i"],
  ) == ["moved a/f b/f", "moved a/t b/t", "new b", "new b/t/i", "gone a", "gone a/t/h"]
}

test "a new file in a gone file's place is only changed, even if their folder has moved" {
  expect between(["2 a/", "3 a/f"], ["2 b/", "4 b/f"]) == ["moved a b", "changed b/f"]
  expect between(["2 f"], ["2 f~", "3 f"]) == ["moved f f~", "new f"]
  expect between(["2 f", "3 g"], ["3 f"]) == ["moved g f", "gone f"]
}

test "a folder in another entry's place is gone and new" {
  expect between(["2 a/", "3 a/f"], ["4 a/", "5 a/f"]) == ["new a", "gone a"]
  expect between(["2 a/"], ["2 a"]) == ["new a", "gone a"]
  expect between(["2 a"], ["3 a/"]) == ["new a", "gone a"]
}

test "a file with several names is listed once, and has moved only if it kept none" {
  expect between(["2 b c"], ["2 a c"]).is_empty()
  expect between(["2 b c"], ["2 a d"], edited: 2) == ["moved b a", "changed a"]
  expect between(["2 b c"], ["3 a d"]) == ["new a", "gone b"]
  expect between(["2 b c"], ["3 a c"]) == ["changed a"]
  expect between(["2 a/", "3 a/f g"], ["4 b/", "5 b/f h"])
    == ["new b", "new b/f", "gone a", "gone a/f"]
}

test "an entry with no time of birth, or with another's key, is never the same as an earlier one" {
  expect between(["0 a/", "0 a/f", "0 g"], ["0 a/", "0 a/f", "0 g"])
    == ["new a", "changed g", "gone a"]
  expect between(["2 a/"], ["2 a/", "2 b/"]) == ["new a", "new b", "gone a"]
}
