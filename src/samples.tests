// Small values that several modules' tests share.
import ./entries { Identity, Place }

pub fn id(inode: Int) -> Identity { Identity { device: 1, inode, born: 0 } }

pub fn at(folder: Int, name: Str) -> Place { Place { folder: id(folder), name } }
