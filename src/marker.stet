// Catches up with Linux's notifications.
//
// The marker is a file of our own in a watched folder. Events arrive in order, so once its renaming
// has been reported, everything that happened earlier has been too. That takes no timeout, and
// doesn't need the source to fall quiet.
import error
import file_details
import io
import system { FsError }
import unix { Change, Metadata, Watcher }
import ./calls { add_watch }

pub type Marker {
  pub readonly folder: io.Folder,
  pub readonly metadata: Metadata,  // the folder's, from just after the marker was made
  watch: Int,
  number: Int = 0,
}

// `folder` is an empty one that nothing else uses, and is at `path`.
pub fn Marker.new(take folder: io.Folder, path: Path, watcher: Watcher) -> Marker {
  _ = folder.create_new("0", none)
  metadata = file_details.metadata_of(folder)
  watch = add_watch(watcher, path) catch FsError(reason) { fail io.error(path, reason) }

  // If the watch were on another folder, catching up would never end.
  if not (file_details.metadata(path, follow: false) is some(there)
      and there.is_same_file(metadata)) {
    fail error.other("the destination was moved or removed")
  }

  Marker { folder, metadata, watch }
}

// Returns the events since the last call.
pub fn Marker.catch_up(edit self, watcher: Watcher) -> List<Change> {
  // It moves the marker before it reads.
  claim before Watch.read(_) { io.Folder.rename returned _ }

  // It goes on until that move is reported, or events are lost.
  claim if succeeds {
    last Marker.advance returned name
      and last Watch.read returned :ok(batch)
      and batch.any(
        change => change.kind is :events_lost or (change.id == @watch and change.name == name.bytes)
      )
  }

  // Every event that it reads is passed on, but for the marker's.
  claim if succeeds {
    every Watch.read(_) returned answer {
      answer is :ok(batch) and every change in batch { change.id == @watch or result.has(change) }
    }
  }

  marker_name = @advance()
  var changes = List<Change>(), is_done = false
  while not is_done {
    :ok(batch) = Watch.read(watcher) else fail error.other("can't read the notifications")
    for change in take batch {
      // When events are lost, the marker's may be among them.
      is_marker = change.id == @watch
      if change.kind is :events_lost or (is_marker and change.name == marker_name.bytes) {
        is_done = true
      }

      if not is_marker { changes.push(change) }
    }
  }

  changes
}

// Renames the marker, and returns its new name.
fn Marker.advance(edit self) -> Text {
  name = "{@number + 1}"
  @folder.rename("{@number}", name, durable: false)
  @number += 1
  name
}
