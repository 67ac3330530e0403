// The destination. Each file's contents wait there as a numbered piece, until they're arranged.
import file_details
import io
import system
import unix
import ./entries { Details, Identity }
import ./inventory { Inventory }
import ./plan { Plan }

// The tree has its first name until it's whole, durable and known to be complete.
pub const incomplete_name = "incomplete"
pub const complete_name = "copy"

pub type Workshop { folder: io.Folder, pieces: io.Folder }

// Fails if anything is at `path`. The folder is private, since tickets hold customers' data.
// There's no sync here, so that a failure always means that nothing was made.
pub fn reserve(path: Path) { file_details.make_folder(path, 0o700, durable: false) }

// `path` has to have been reserved.
pub fn Workshop.open(path: Path) -> Workshop {
  io.sync_parent(path)
  folder = io.Folder.open_to_edit(path)
  folder.make_folders("work/pieces", durable: false)
  folder.make_folders("work/marker", durable: false)
  pieces = folder.subfolder("work/pieces")
  Workshop { folder, pieces }
}

// Removes a reserved folder and all that's in it, even if a restored mode is in the way.
pub fn discard(path: Path) {
  io.remove_tree(path) catch io.Error { reason: :denied, .. } {
    folder = io.Folder.open_to_edit(path)
    _ = folder.walk("", below => {
      file_details.set_metadata(folder, below, mode: 0o700)
      true
    })

    io.remove_tree(path)
  }
}

// An empty folder for the source's own use, in the workshop at `path`.
pub fn marker_path(path: Path) -> Path { "{path}/work/marker" }

pub fn Workshop.create_piece(self, number: Int) -> io.File {
  @pieces.create_new("{number}", none, mode: 0o600)
}

pub fn Workshop.discard_piece(self, number: Int) { @pieces.remove("{number}", durable: false) }

// Moves the pieces to where the plan has them. No contents are copied.
pub fn Workshop.arrange(self, plan: Plan, inventory: Inventory, top: Identity) {
  @folder.make_folders(incomplete_name, durable: false)
  tree = @folder.subfolder(incomplete_name)
  items = plan.items.values().sorted_by(item => item.path[..])
  var first_paths = Map<Identity, Text>()
  for item in items {
    match item.entry {
      :folder(_) => tree.make_folders(item.path, durable: false)
      :file(id) => if first_paths.get(id) is some(first) {
        file_details.make_hard_link_in(tree, first, item.path)
      } else {
        @pieces.rename_new("{inventory.captures[id].piece}", item.path, durable: false, into: tree)
        first_paths[id] = item.path
      }
      :link(target, _) => make_link(tree, item.path, target)
      :special | :unreadable(_) => {}
    }
  }

  // A folder comes after what's in it, since its mode may shut us out.
  for item in reverse items {
    match item.entry {
      :folder(id) => restore(tree, item.path, inventory.details[id])
      :file(id) => restore(tree, item.path, details_of_copy(inventory, id))
      :link(_, details) => restore(tree, item.path, details, is_link: true)
      :special | :unreadable(_) => {}
    }
  }

  if inventory.details.get(top) is some(details) { restore(tree, "", details) }
}

// Makes the arranged tree durable, names it for what it is, and last of all saves the account.
pub fn Workshop.deliver(self, plan: Plan, account: Str) {
  // Only a complete tree is named as the copy, and only once it's on the disk.
  claim before io.Folder.rename_new(_, _, _, _, _) {
    plan.is_complete() and io.Folder.sync_tree returned _
  }

  @folder.remove_tree("work", durable: false)
  @folder.sync_tree()
  if plan.is_complete() { @folder.rename_new(incomplete_name, complete_name) }
  @folder.save_new("account.txt", account)
}

// A link is restored exactly, wherever it leads. Nothing here follows one.
fn make_link(tree: io.Folder, path: Str, target: [u8]) {
  tree.with_parent(path, (parent, name) => {
    made = FileControl.any_link_in(target, parent.handle, system.raw_name_bytes(name))
    if made is :failed(reason) { fail reason }
  })
}

// The time has to be that of the contents that were copied, even if the file was edited later.
fn details_of_copy(inventory: Inventory, id: Identity) -> Details {
  Details { ..inventory.details[id], modified: inventory.captures[id].version.modified }
}

// Only root can keep owners. Whatever loses its owner loses its set-ID bits too.
fn restore(tree: io.Folder, path: Str, details: Details, is_link: Bool = false) {
  keeps_owner = Process.user() == 0
  mode = if keeps_owner { details.mode } else { details.mode & 0o1777 }
  file_details.set_metadata(
    tree,
    path,
    mode: if is_link { none } else { mode },
    modified: details.modified,
    user: if keeps_owner { details.user } else { none },
    group: if keeps_owner { details.group } else { none },
  )
}
