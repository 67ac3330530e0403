// The real source: a folder on a local disk, watched with inotify. This module makes the looks, and
// leaves catching up to `marker`, stamps to `stamps`, and the source's own place to `top_folder`.
import error
import io
import system { FileTime, FsError, OpenFile }
import tasks
import unix { Change, Metadata, Watcher }
import ./births
import ./calls {
  add_watch, identify, link_target, metadata_of, open_below, wait_for_changes_under_way,
}
import ./disk_clock
import ./entries { Details, Identity, details_of }
import ./marker { Marker }
import ./mounts
import ./pins { Pins }
import ./source { Sighting, Source, Version }
import ./stamps { MapGuard }
import ./top_folder { TopFolder }

const spare_descriptors = 32  // for everything but pins

pub type LinuxSource {
  pub readonly top_folder: TopFolder,
  keeps_births: Bool,
  map_guard: MapGuard,
  began: Int,
  watcher: Watcher,
  marker: Marker,
  entered: OpenFile? = none,
  opened: (Identity, OpenFile)? = none,
  pins: Pins<OpenFile> = Pins.new(),
  max_pins: Int,
}

// `real_path` is where `path` led when the run began, and `began` is the real time then, in
// nanoseconds. `marker_folder` is an empty folder that nothing else uses, and is at `marker_path`.
pub fn LinuxSource.open(
  path: Path,
  real_path: Str,
  take marker_folder: io.Folder,
  marker_path: Path,
  began: Int,
) -> LinuxSource {
  // If Linux tells which mount the source is on, that very mount has passed the check.
  claim if succeeds and result.top_folder.mount is some(number) {
    mounts.check_is_trusted(_, number) returned _
  }

  claim if succeeds {
    result.began == began and result.top_folder.real_path == real_path
  }

  claim if succeeds and result.map_guard is :sync(time) {
    stamps.sync_disk(_, result.top_folder.id.device) returned time
  }

  top_folder = TopFolder.open(path, real_path)
  var keeps_births = false, protects_synced_pages = false
  if top_folder.mount is some(number) {
    mount_table = io.read("/proc/self/mountinfo").utf8_lossy()
    mounts.check_is_trusted(mount_table, number)
    keeps_births = mounts.keeps_births(mount_table, number)
    protects_synced_pages = mounts.protects_synced_pages(mount_table, number)
  }

  watcher = match Watch.open() {
    :ok(opened) => opened
    :failed(reason) => fail error.other("can't start watching: {reason}")
  }

  marker = Marker(marker_folder, marker_path, watcher)
  :ok(max_open, _) =
    Process.resource_limit(:files) else fail error.other("can't tell how many files may be open")

  map_guard = if protects_synced_pages {
    MapGuard.sync(stamps.sync_disk(marker, top_folder.id.device))
  } else {
    MapGuard.lease
  }

  LinuxSource {
    top_folder,
    keeps_births,
    map_guard,
    began,
    watcher,
    marker,
    max_pins: max_open - spare_descriptors,
  }
}

pub LinuxSource is Source {
  fn top(self) -> Identity { @top_folder.id }

  fn watch(edit self, path: Str) -> Int {
    claim if succeeds {
      after Watch.add(_, _) returned _ { TopFolder.check_in_place returned _ }
    }

    full_path = @top_folder.path_to(path)
    number = add_watch(@watcher, full_path) catch FsError(reason) {
      @top_folder.check_in_place()
      fail reason
    }

    @top_folder.check_in_place()
    number
  }

  // If this fails, the watch has already ended, or its events just go on coming.
  fn unwatch(edit self, number: Int) { _ = Watch.remove(@watcher, number) }

  fn folder_stamp(edit self, path: Str, id: Identity) -> FileTime? {
    // The claims in `stamps` hold of what this returns.
    claim stamps.of_folder(_, path, id) returned result

    stamps.of_folder(@top_folder, path, id)
  }

  fn enter(edit self, path: Str) -> (Identity, Details) {
    folder = open_below(@top_folder.folder.handle, system.raw_name_bytes(path))
    metadata = metadata_of(folder)
    if metadata.kind is not :folder { fail FsError.not_folder }
    (id, _) = identify(folder, metadata)
    @entered = folder
    (id, details_of(metadata))
  }

  fn list(edit self) -> List<Text> {
    claim if succeeds {
      last FileInfo.read_folder returned :ok(found) and result.size == found.size
    }

    match FileInfo.read_folder(@entered_folder()) {
      :ok(found) => found.map(entry => entry.text())
      :failed(reason) => fail reason
    }
  }

  fn look(edit self, name: Str) -> Sighting {
    // A failure is never taken for an empty place.
    claim if succeeds and result is :nothing { last FileInfo.stat returned :failed(:missing) }

    // A folder or a file has the identity that Linux gives it, and is on the source's own mount.
    claim if succeeds and result is :folder(id, _) | :file(id, _, _) {
      last identify returned found and found == (id, @top_folder.mount)
    }

    // It's still open, or else it has been handed to the pins.
    claim if succeeds and result is :file(id, _, _) { @opened is some((open, _)) and open == id }
    claim if succeeds and result is :folder(id, _) { Pins<OpenFile>.close_or_hold(_, id) called }

    // The file that was open isn't closed without asking whether it has to be pinned.
    claim if (old @opened) is some((id, _)) { Pins<OpenFile>.close_or_hold(_, id) called }

    // An entry's age is judged by the real time.
    claim before Pins<OpenFile>.close_or_hold(_, _, _, now) {
      last Process.read_clock(:wall) returned now
    }

    claim before Pins<OpenFile>.close_old(_, now) { last Process.read_clock(:wall) returned now }

    if @opened.take() is some((id, file)) { @close_or_pin(id, file) }
    @sight(system.raw_name_bytes(name))
  }

  fn is_new(self, id: Identity) -> Bool {
    // A new file was born after the start, and not in the future, on a disk that keeps births.
    claim if result {
      @keeps_births
        and last Process.read_clock(:wall) returned now
        and id.born is some(born)
        and @began < born <= now
    }

    @keeps_births and births.is_new(id, @began, Process.read_clock(:wall))
  }

  fn stamp(edit self, name: Str, known: FileTime?) -> FileTime? {
    // The claims in `stamps` hold of what this returns, and of this disk's own guard.
    claim if succeeds { stamps.of_file returned result }
    claim before stamps.of_file(guard, _, _, _, earlier) {
      guard == old @map_guard and earlier == known
    }

    stamps.of_file(@map_guard, @open_file(), @entered_folder(), name, known)
  }

  fn read(edit self, at: Int, edit into: [u8]) -> Int {
    match Disk.read_at(@open_file(), at, edit into) {
      :ok(size) => size
      :failed(reason) => fail reason
    }
  }

  fn version(edit self) -> Version { version_of(metadata_of(@open_file())) }

  fn catch_up(edit self) -> List<Change> {
    // It waits for the entered folder's lock before it moves the marker.
    claim before io.Folder.rename(_, _, _, _, _) {
      (old @entered) is none or last FileInfo.read_names returned :ok(_) | :failed(:missing)
    }

    // What that reads is passed on, and nothing else is read.
    claim if succeeds {
      Marker.catch_up returned result and Marker.catch_up.calls.size == 1
    }

    claim never uses Watch.read except [Marker.catch_up]

    if @entered is some(folder) { wait_for_changes_under_way(folder) }
    @marker.catch_up(@watcher)
  }
}

// The record outlasts the pins. So a run mustn't end in the tick of a birth that it has seen, or
// the next run could take a newcomer with the same inode for that entry.
pub fn LinuxSource.outlast_births(self) {
  var held = @pins.ids() + [@top_folder.id]
  if @opened is some((id, _)) { held.push(id) }
  now = Process.read_clock(:wall)
  if held.any(id => births.is_recent(id, now)) {
    _ = tasks.sleep(Duration.from_ms(2 * disk_clock.tick / 1_000_000))
  }
}

fn LinuxSource.entered_folder(self) -> read OpenFile { @entered else panic("a folder is entered") }

fn LinuxSource.open_file(self) -> read OpenFile { (@opened else panic("a file is open")).1 }

fn LinuxSource.sight(edit self, name: [u8]) -> Sighting {
  folder = @entered_folder()
  named = match FileInfo.stat(folder.entry(name), false) {
    :ok(found) => found
    :failed(:missing) => return :nothing
    :failed(reason) => fail reason
  }

  if named.kind is :link {
    return :other(:link(link_target(folder, name), details_of(named)))
  }

  if named.kind is not :file | :folder { return :other(:special) }

  // From here on everything comes from one handle, so it's all about the same entry.
  handle = open_below(folder, name)
  metadata = metadata_of(handle)
  (id, mount) = identify(handle, metadata)
  if mount != @top_folder.mount { return :other(:unreadable("something else is mounted here")) }

  // A bind mount can hide this from the check of the paths, and the copy would then copy itself.
  if metadata.is_same_file(@marker.metadata) {
    fail error.other("the destination can't be inside the source")
  }

  if metadata.kind is :folder {
    @close_or_pin(id, handle)
    :folder(id, details_of(metadata))
  } else {
    @opened = (id, handle)
    :file(id, details_of(metadata), version_of(metadata))
  }
}

fn LinuxSource.close_or_pin(edit self, id: Identity, take handle: OpenFile) {
  @pins.close_or_hold(id, handle, Process.read_clock(:wall))
  if @pins.count() < @max_pins { return }
  @pins.close_old(Process.read_clock(:wall))
  if @pins.count() < @max_pins { return }
  _ = tasks.sleep(Duration.from_ms(disk_clock.max_lag / 1_000_000 + 1))
  @pins.close_old(Process.read_clock(:wall))
  if @pins.count() >= @max_pins {
    fail error.other(
      "too many entries have no birth time in the past, so raise the limit on open files"
    )
  }
}

fn version_of(metadata: Metadata) -> Version {
  Version { size: metadata.size, modified: metadata.modified }
}
