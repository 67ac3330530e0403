// The source's own folder. It's held open, and nothing reports it if it's moved or removed.
import error
import file_details
import io
import system { FsError }
import ./calls { identify }
import ./entries { Identity }

pub type TopFolder {
  path: Path,
  pub readonly real_path: Text,
  pub readonly folder: io.Folder,
  pub readonly id: Identity,
  pub readonly mount: Int?,
}

// `real_path` is where `path` led when the run began.
pub fn TopFolder.open(path: Path, real_path: Str) -> TopFolder {
  folder = io.Folder.open_to_read(path)
  metadata = file_details.metadata_of(folder)
  (id, mount) = identify(folder.handle, metadata) catch e { fail io.error(path, e) }
  TopFolder { path, real_path, folder, id, mount }
}

// The result leads into the source only while that's in place, so check after using it.
pub fn TopFolder.path_to(self, below: Str) -> Path {
  if below.is_empty() { @path } else { @path.inside(below) else fail FsError.invalid }
}

pub fn TopFolder.check_in_place(self) {
  // Linux has said that the folder is where it was at the start.
  claim if succeeds {
    last FileInfo.real_path_of returned :ok(now) and now == @real_path
  }

  if not (@is_at_real_path() and @is_at_own_path()) {
    fail error.other("the source itself was moved or removed")
  }
}

// A path such as "." goes along with the folder, and leads to it even once it has been removed.
fn TopFolder.is_at_real_path(self) -> Bool {
  match FileInfo.real_path_of(@folder.handle) {
    :ok(now) => now == @real_path
    :failed(:missing) => false
    :failed(reason) => fail error.other("can't tell where the source is: {reason}")
  }
}

// Watches are added by path, and nothing reports that the source's own path leads somewhere else.
fn TopFolder.is_at_own_path(self) -> Bool {
  stat = io.stat(@path) catch e { fail error.other("{e}") }
  stat is some(found) and found.device == @id.device and found.inode == @id.inode
}
