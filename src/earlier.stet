// The earlier copy that this run builds on.
import error
import io
import system
import ./destination { account_name, complete_name, record_name }
import ./entries { Identity }
import ./record { Record }

// Making a hard link takes the right to edit the file's folder, so that stays private to this
// module.
pub type Earlier { name: Text, tree: io.Folder, pub readonly record: Record }

// Fails unless `path` is the destination of a run that delivered a complete copy.
pub fn Earlier.open(path: Path) -> Earlier {
  {
    folder = io.Folder.open_to_edit(path)
    if not (folder.exists(complete_name) and folder.exists(account_name)) {
      fail refusal(folder.name, "it isn't a complete copy")
    }

    if not folder.exists(record_name) { fail refusal(folder.name, "it has no record") }
    record = Record.decode(folder.read(record_name))
      else fail refusal(folder.name, "its record is damaged")
    Earlier { name: folder.name, tree: folder.subfolder(complete_name), record }
  } catch io.Error(cause) {
    fail error.other("can't build on {cause}")
  }
}

// `top` is the source folder, which may have been renamed, or be on a disk with a new number.
pub fn Earlier.check_source(self, top: Identity) {
  if top.inode != @record.top_inode or top.born != @record.top_born {
    fail @refusal("it was made from another source folder")
  }
}

pub fn Earlier.refusal(self, why: LogLine) -> error.Error { refusal(@name, why) }

fn refusal(name: Str, why: LogLine) -> error.Error {
  error.other("can't build on \"{system.unquoted_line(name)}\": {why}")
}
