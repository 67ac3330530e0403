// Marks that show whether a file or a folder has been left alone.
//
// A stamp is the change time, which no program can set. An edit may leave it alone only if it comes
// in the same tick of the disk's clock, or through a memory map that's already in use.
import system { FileTime, OpenFile }
import unix { Process }
import ./calls { identify, metadata_of, open_below, wait_for_changes_under_way }
import ./disk_clock
import ./entries { Identity }
import ./marker { Marker }
import ./top_folder { TopFolder }

// What keeps an edit through a memory map from going unnoticed on this kind of disk.
pub type MapGuard =
  // After a sync, the next such edit sets the file's times. If the whole disk has been synced, this
  // has the time just before that, by the disk's own clock.
  | sync(disk_synced_at: FileTime?)
  | lease  // A sync won't do, so a lease has to show that the file has no writer.

// Any change from now on will get this time or a later one, so an earlier one can be a stamp.
fn settled_before() -> FileTime {
  FileTime.from_nanos(Process.read_clock(:wall) - disk_clock.max_lag)
}

// `file` was opened as `name` in `folder`, and `known` is a stamp that it was given before.
pub fn of_file(
  guard: MapGuard,
  file: OpenFile,
  folder: OpenFile,
  name: Str,
  known: FileTime?,
) -> FileTime? {
  // A stamp is the file's change time, over a second ago.
  claim if succeeds and result is some(stamp) {
    last FileInfo.stat_of returned :ok(metadata)
      and stamp == metadata.changed
      and last Process.read_clock(:wall) returned now
      and stamp < FileTime.from_nanos(now - 1_000_000_000)
  }

  // Either the file has been synced since then, or nobody is known to be writing to it.
  claim if succeeds and result is some(stamp) {
    if guard is :sync(disk_synced_at) {
      stamp == known
        or last Disk.sync returned :done
        or (disk_synced_at is some(time) and stamp < time)
    } else {
      last FileInfo.has_writer_in returned :no | :unknown
    }
  }

  // Asking about writers takes a lease, which can make another program's open fail.
  claim if guard is :sync(_) { FileInfo.has_writer_in never called }

  changed = metadata_of(file).changed
  if changed >= settled_before() { return none }
  is_guarded = match guard {
    :sync(disk_synced_at) => known == changed
      or (disk_synced_at is some(time) and changed < time)
      or Disk.sync(file, false) is :done
    :lease => FileInfo.has_writer_in(folder, system.raw_name_bytes(name)) is :no | :unknown
  }

  if is_guarded { changed } else { none }
}

pub fn of_folder(top: TopFolder, path: Str, id: Identity) -> FileTime? {
  // A stamp is that very folder's change time, over a second ago.
  claim if result is some(stamp) {
    last identify returned found
      and found.0 == id
      and last FileInfo.stat_of returned :ok(metadata)
      and stamp == metadata.changed
      and last Process.read_clock(:wall) returned now
      and stamp < FileTime.from_nanos(now - 1_000_000_000)
  }

  {
    settled = settled_before()
    folder = open_below(top.folder.handle, system.raw_name_bytes(path))
    metadata = metadata_of(folder)
    if identify(folder, metadata).0 != id or metadata.changed >= settled { return none }
    wait_for_changes_under_way(folder)
    some(metadata.changed)
  } catch _ {
    none
  }
}

// Syncing a whole disk is far quicker than syncing each file, but takes a folder there that may be
// edited. Returns a time from before the sync, or none if the disk wasn't synced.
pub fn sync_disk(marker: Marker, device: Int) -> FileTime? {
  claim if result is some(time) {
    marker.metadata.device == device
      and FileControl.sync_filesystem returned :done
      and time == marker.metadata.changed
  }

  if marker.metadata.device != device { return none }
  if FileControl.sync_filesystem(marker.folder.handle) is :done {
    marker.metadata.changed
  } else {
    none
  }
}
