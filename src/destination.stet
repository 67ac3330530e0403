// The folder that this run has made. It's held open, since its path may come to lead to another.
import file_details
import io

pub const account_name = "account.txt"
pub const draft_name = "account.draft"
pub const record_name = "record"
pub const work_name = "work"

// The tree has its first name until it's whole, durable and known to be complete.
pub const incomplete_name = "incomplete"
pub const complete_name = "copy"

// The account comes first, so that it never outlasts any of what it describes.
const own_names: List<Str> = [
  account_name,
  draft_name,
  record_name,
  complete_name,
  incomplete_name,
  work_name,
]

pub type Destination { path: Path, pub readonly folder: io.Folder }

// Fails if anything is at `path`. The folder is private, since tickets hold customers' data.
pub fn reserve(path: Path) -> Destination {
  // What's opened was made just now, and is found to be empty.
  claim before io.Folder.open_to_edit(opened) { file_details.make_folder(opened) returned _ }
  claim if succeeds {
    last io.Folder.list_names returned names and names.is_empty()
  }

  file_details.make_folder(path, 0o700, durable: false)
  {
    io.sync_parent(path)
    folder = io.Folder.open_to_edit(path)
    if not folder.list_names().is_empty() { fail io.error(path, :exists) }
    Destination { path, folder }
  } catch e {
    _ = io.remove_folder_if_empty(path)
    fail e
  }
}

// Makes an empty folder for the source's own use. Its path is only good for adding a watch.
pub fn Destination.make_marker_folder(self) -> (io.Folder, Path) {
  @folder.make_folders("{work_name}/marker", durable: false)
  (@folder.subfolder("{work_name}/marker"), "{@path}/{work_name}/marker")
}

// Removes what this run has put in the folder, and then the folder, if that leaves it empty and it
// hasn't been moved.
pub fn Destination.discard(self) {
  claim before io.Folder.remove_tree(_, name, _) { own_names.has(name) }
  claim never uses files except [
    files.read,
    io.Folder.remove_tree,
    file_details.set_metadata,
    io.remove_folder_if_empty,
  ]

  for name in own_names { @remove(name) }
  made = file_details.metadata_of(@folder)
  if file_details.metadata(@path, follow: false) is some(there) and there.is_same_file(made) {
    _ = io.remove_folder_if_empty(@path)
  }
}

// A restored mode may be in the way.
fn Destination.remove(self, name: Str) {
  @folder.remove_tree(name) catch io.Error { reason: :denied, .. } {
    file_details.set_metadata(@folder, name, mode: 0o700)
    tree = @folder.subfolder(name)
    _ = tree.walk("", below => {
      file_details.set_metadata(tree, below, mode: 0o700)
      true
    })

    @folder.remove_tree(name)
  }
}
