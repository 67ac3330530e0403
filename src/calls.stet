// Linux's calls on the source's folders and files, in a form that fails when they do.
import error
import system { FsError, OpenFile }
import unix { Metadata, Watcher }
import ./entries { Identity }

pub fn add_watch(watcher: Watcher, path: Path) -> Int {
  match Watch.add(watcher, path) {
    :ok(number) => number
    :failed(:full) => fail error.other("out of watches, so raise fs.inotify.max_user_watches")
    :failed(reason) => fail reason
  }
}

// Follows no link, and opens only a folder or a regular file.
pub fn open_below(folder: OpenFile, path: [u8]) -> OpenFile {
  match Disk.open(folder.below(path), :read, :default) {
    :ok(handle) => handle
    :failed(reason) => fail reason
  }
}

pub fn link_target(folder: OpenFile, name: [u8]) -> List<u8> {
  match FileInfo.read_link_in(folder, name) {
    :ok(target) => target
    :failed(reason) => fail reason
  }
}

pub fn metadata_of(handle: OpenFile) -> Metadata {
  match FileInfo.stat_of(handle) {
    :ok(metadata) => metadata
    :failed(reason) => fail reason
  }
}

// Also returns the number of the entry's mount. Linux before 5.8 gives neither that nor a birth.
pub fn identify(handle: OpenFile, metadata: Metadata) -> (Identity, Int?) {
  // Whatever kind of entry it is, its identity has all that Linux tells of it.
  claim if succeeds {
    result.0.device == metadata.device and result.0.inode == metadata.inode
  }

  claim if succeeds {
    last FileInfo.id_of returned answer and match answer {
      :ok(told) => result.0.born == told.created and result.1 == told.mount
      else => answer is :unsupported and result.0.born is none
    }
  }

  id = Identity { device: metadata.device, inode: metadata.inode, born: none }
  match FileInfo.id_of(handle) {
    :ok(more) => (Identity { ..id, born: more.created }, more.mount)
    :unsupported => (id, none)
    :failed(reason) => fail reason
  }
}

// Linux shows a rename's result just before it reports it, and keeps the folder locked until it
// has. Reading from the folder waits for that lock, even if the folder has been removed.
pub fn wait_for_changes_under_way(folder: OpenFile) {
  if FileInfo.read_names(folder, false) is :failed(reason) and reason is not :missing {
    fail error.other("a folder in the source can no longer be read: {reason}")
  }
}
