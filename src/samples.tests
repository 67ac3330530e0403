// Small values that several modules' tests share.
import system { FileTime }
import ./entries { Details, Identity, Place }

pub fn id(inode: Int) -> Identity { Identity { device: 1, inode, born: 0 } }

pub fn at(folder: Int, name: Str) -> Place { Place { folder: id(folder), name } }

pub const old_details = Details {
  mode: 0o640,
  user: 7,
  group: 8,
  modified: FileTime.from_seconds(-9, 5),
}
