// Fills the destination. Each file's contents wait as a numbered piece, until they're arranged.
import error
import file_details
import io
import system
import unix
import ./destination {
  Destination, account_name, complete_name, draft_name, incomplete_name, record_name, work_name,
}
import ./earlier { Earlier, Original }
import ./entries { Details, Identity, Mode, details_of }
import ./inventory { Capture, Inventory }
import ./plan { Plan }
import ./record { FileFacts, Record }

const write_bits = 0o222  // for the owner, the group and others

pub type Workshop { folder: read io.Folder, pieces: io.Folder, is_read_only: Bool }

spec fn is_writable(mode: Mode) -> Bool { mode & 0o200 != 0 or mode & 0o20 != 0 or mode & 0o2 != 0 }

// With `is_read_only`, the regular files in the tree get no write permission.
pub fn Workshop.open(destination: Destination, is_read_only: Bool = false) -> Workshop {
  claim if succeeds { result.is_read_only == is_read_only }

  folder = destination.folder
  folder.make_folders("{work_name}/pieces", durable: false)
  pieces = folder.subfolder("{work_name}/pieces")
  Workshop { folder, pieces, is_read_only }
}

pub fn Workshop.create_piece(self, number: Int) -> io.File {
  @pieces.create_new("{number}", none, mode: 0o600)
}

pub fn Workshop.open_piece(self, number: Int) -> io.File { @pieces.open("{number}") }

// Makes the piece a link to a file of the earlier copy, unless a fresh copy would have another
// owner or mode, or no link can be made.
pub fn Workshop.share_piece(self, number: Int, earlier: Earlier, original: Original) -> Bool {
  // A read-only copy never shares a file that was left writable.
  claim before Earlier.link(_, linked, _, _) {
    not (@is_read_only and is_writable(linked.facts.stored.mode))
  }

  FileFacts { details, stored, .. } = original.facts
  owner = if keeps_owners() { details } else { details_of(file_details.metadata_of(@pieces)) }
  mode = mode_in_copy(@details_for_file(details))
  if (stored.user, stored.group, stored.mode) != (owner.user, owner.group, mode) { return false }

  is_linked = earlier.link(original, @pieces, "{number}")
  if not is_linked { @discard_piece(number) }
  is_linked
}

pub fn Workshop.discard_piece(self, number: Int) { @pieces.remove("{number}", durable: false) }

// Moves the pieces to where the plan has them. Returns the details that each file ends up with.
pub fn Workshop.arrange(
  self,
  plan: Plan,
  edit inventory: Inventory,
  top: Identity,
) -> Map<Identity, Details> {
  @folder.make_folders(incomplete_name, durable: false)
  tree = @folder.subfolder(incomplete_name)
  items = plan.items.values().sorted_by(item => item.path[..])
  for item in items {
    match item.entry {
      :folder(_) => tree.make_folders(item.path, durable: false)
      :link(target, _) => make_link(tree, item.path, target)
      :file(_) | :special | :unreadable(_) => {}
    }
  }

  for id, paths in plan.files() {
    if not @place_file(tree, inventory.captures[id], paths) {
      @replace_with_copy(tree, inventory.captures[id].piece, paths)
      inventory.note_unshared(id)
    }
  }

  // A folder comes after what's in it, since its mode may shut us out.
  var stored = Map<Identity, Details>()
  for item in reverse items {
    match item.entry {
      :folder(id) => restore(tree, item.path, inventory.details[id])
      :file(id) => stored[id] = @finish_file(tree, item.path, inventory, id)
      :link(_, details) => restore(tree, item.path, details, is_link: true)
      :special | :unreadable(_) => {}
    }
  }

  if inventory.details.get(top) is some(details) { restore(tree, "", details) }
  stored
}

// Returns false if the file is shared, and has only been given some of its names. A disk allows a
// file only so many, and a shared one also has those in the earlier copies.
fn Workshop.place_file(self, tree: io.Folder, capture: Capture, paths: [Text]) -> Bool {
  @pieces.rename_new("{capture.piece}", paths[0], durable: false, into: tree)
  add_names(tree, paths) catch e {
    if capture.origin is :shared(_, _) { return false }
    fail e
  }

  true
}

// Gives a shared file's names to a copy of it. Its piece has been placed, so that number is free.
fn Workshop.replace_with_copy(self, tree: io.Folder, piece: Int, paths: [Text]) {
  file = @create_piece(piece)
  tree.open(paths[0]).read_with(part => file.add(part))
  for path in paths { tree.remove(path, durable: false) }
  @pieces.rename_new("{piece}", paths[0], durable: false, into: tree)
  add_names(tree, paths)
}

fn add_names(tree: io.Folder, paths: [Text]) {
  for path in paths[1..] { file_details.make_hard_link_in(tree, paths[0], path) }
}

// Makes the arranged tree durable, names it for what it is, and last of all names the account.
// `last_check` is called just before anything is named, and can fail the delivery.
pub fn Workshop.deliver<E>(
  self,
  plan: Plan,
  account: Str,
  record: Record,
  last_check: fn() fails E,
) {
  // Only a complete tree is named as the copy, and nothing is named until it's on the disk.
  claim before io.Folder.rename_new(_, _, to, _, _) {
    (to == account_name or plan.is_complete()) and io.Folder.sync_tree returned _
  }

  // A record is left just if the copy is complete.
  claim if succeeds {
    (io.Folder.create_new(_, record_name, _, _, _) returned _) == plan.is_complete()
  }

  @folder.remove_tree(work_name, durable: false)

  // A save that failed could leave a file whose name isn't known, and so wouldn't be discarded.
  @folder.create_new(draft_name, none).add(account)
  if plan.is_complete() { @folder.create_new(record_name, none).add(record.encode()) }
  @folder.sync_tree()
  last_check()
  if plan.is_complete() { @folder.rename_new(incomplete_name, complete_name) }
  @folder.rename_new(draft_name, account_name)
}

// A link is restored exactly, wherever it leads. Nothing here follows one.
fn make_link(tree: io.Folder, path: Str, target: [u8]) {
  tree.with_parent(path, (parent, name) => {
    made = FileControl.any_link_in(target, parent.handle, system.raw_name_bytes(name))
    if made is :failed(reason) { fail reason }
  })
}

// Returns the details that the file has in the copy.
fn Workshop.finish_file(
  self,
  tree: io.Folder,
  path: Str,
  inventory: Inventory,
  id: Identity,
) -> Details {
  // Changing a shared file's details would change the earlier copy.
  claim before file_details.set_metadata(_, _, _, _, _, _, _) {
    inventory.captures.get(id)?.origin is some(:copied | :copied_again)
  }

  // In a read-only copy, the disk has reported that any other file has no write permission.
  claim if succeeds and @is_read_only and inventory.captures[id].origin is not :shared(_, _) {
    last file_details.metadata_in(_, path) returned some(found) and not is_writable(found.mode)
  }

  if inventory.captures[id].origin is :shared(_, stored) { return stored }
  restore(tree, path, @details_for_file(inventory.details_of_copy(id)))
  stored = details_of(file_details.metadata_in(tree, path) else fail tree.error(path, :missing))

  // A disk that keeps no modes may still say that it has set one.
  if @is_read_only and (stored.mode & write_bits) != 0 {
    fail error.other("the destination's disk can't make files read-only")
  }

  stored
}

// Returns the details to restore for a regular file that has these in the source.
fn Workshop.details_for_file(self, details: Details) -> Details {
  // A read-only copy's file loses all write permission, and nothing else. Any other loses nothing.
  claim if @is_read_only { not is_writable(result.mode) } else { result == details }
  claim result.mode & 0o7555 == details.mode & 0o7555
  claim result == Details { ..details, mode: result.mode }

  if @is_read_only { Details { ..details, mode: details.mode & ~write_bits } } else { details }
}

// Only root can keep owners.
fn keeps_owners() -> Bool { Process.user() == 0 }

// Whatever loses its owner loses its set-ID bits too.
fn mode_in_copy(details: Details) -> Mode {
  if keeps_owners() { details.mode } else { details.mode & 0o1777 }
}

fn restore(tree: io.Folder, path: Str, details: Details, is_link: Bool = false) {
  keeps_owner = keeps_owners()
  file_details.set_metadata(
    tree,
    path,
    mode: if is_link { none } else { mode_in_copy(details) },
    modified: details.modified,
    user: if keeps_owner { details.user } else { none },
    group: if keeps_owner { details.group } else { none },
  )
}
