// Visits the source's folders, and copies the files in them, until the chart has no doubt left.
part floods

import error
import io
import system { FileTime, FsError }
import tasks
import unix { Change }
import ./chart { Chart, Tick }
import ./earlier { Earlier, Original }
import ./entries { Entry, Identity, Notice, Place }
import ./history { History }
import ./inventory { Capture, Inventory, Origin }
import ./record { Key }
import ./source { Source, Version }
import ./watches { Watches }
import ./workshop { Workshop }

// More would save system calls, but give a notice longer to overtake each look.
const looks_per_catch_up = 64
const bytes_per_catch_up = 1 << 20

pub type Chase {
  pub readonly chart: Chart,
  pub inventory: Inventory = Inventory(),
  pub readonly history: History = History(),
  workshop: read Workshop,
  earlier: read Earlier?,
  heirs: Map<Key, Identity> = Map(),  // the first file that was seen with each key
  watches: Watches = Watches(),
  // Places that were written to while it wasn't known which file is there.
  written: Set<Place> = Set(),
  flood_policy: FloodPolicy = :eager,
  buffer: List<u8>,
  deadline: MonotonicTime,
}

type OutOfTime {}

pub fn Chase.new(
  top: Identity,
  workshop: Workshop,
  time_limit: Duration = forever,
  buffer_size: Size = bytes_per_catch_up,
  earlier: read Earlier? = none,
) -> Chase {
  buffer = List.filled(buffer_size, u8(0))
  Chase { chart: Chart(top), workshop, earlier, buffer, deadline: Clock.monotonic() + time_limit }
}

spec fn has_checked_last() -> Bool {
  after Watches.translate(_, _) returned _ { Chase.check_unwatched returned _ }
}

// At the time limit this returns with the chart unfinished.
pub fn Chase.run(edit self, edit tree: any Source) {
  // Contents are copied only when the inventory asks for it, and it knows nothing of places.
  claim before Chase.copy_contents(_, _, id, version, _) {
    last Inventory.needs_copy(_, id, version) returned true
  }

  // The folders that aren't watched are checked after the last catch-up, even if time has run out.
  claim if succeeds { has_checked_last() }

  claim never uses Workshop.create_piece except [Chase.copy_contents]

  {
    @finish_chart(edit tree)
    @follow_edits(edit tree)
  } catch OutOfTime {} {
    _ = @check_unwatched(edit tree)
  }
}

fn Chase.follow_edits(edit self, edit tree: any Source) {
  claim if succeeds { has_checked_last() }

  loop {
    invariant has_checked_last()

    files = @files_to_reread()
    if files.is_empty() or not @inventory.begin_round() { return }
    for (place, id) in files { @chart.await_file(place, id) }

    // A file that has never held still may be an upload, so give it longer each time to end.
    if files.any(((_, id)) => not @inventory.captures.has(id)) {
      @pause(edit tree, 10ms * (1 << (@inventory.round - 1)))
    }

    @finish_chart(edit tree)
  }
}

// One program that moves a ticket without a pause can fill the system's queue of events in 10 ms.
fn Chase.pause(edit self, edit tree: any Source, length: Duration) {
  end = Clock.monotonic() + length
  while Clock.monotonic() < end {
    _ = tasks.sleep(1ms)
    @catch_up(edit tree)
  }
}

fn Chase.files_to_reread(self) -> List<(Place, Identity)> {
  @chart.known.filter_map((place, entry) => {
    if entry is :file(id) and @inventory.to_reread.has(id) { (place, id) } else { none }
  })
}

fn Chase.finish_chart(edit self, edit tree: any Source) {
  claim if succeeds { Chase.check_unwatched returned true and has_checked_last() }

  loop {
    due = @chart.take_due()
    if due.is_empty() and @check_unwatched(edit tree) { return }
    for folder in due {
      @visit(edit tree, folder)
      @chart.reschedule(folder)
    }
  }
}

fn Chase.visit(edit self, edit tree: any Source, folder: Identity) {
  route = @chart.route(folder) else return
  began = @chart.now
  @enter(edit tree, folder, route.path) catch FsError(reason) {
    @catch_up(edit tree)
    if not @check_unwatched_above(edit tree, folder) { return }
    if @chart.has_stayed(folder, began) { @explain_failed_visit(folder, reason) }
    return
  }

  for names in @chart.names_in_doubt(folder).chunks(looks_per_catch_up) {
    if not @chart.listed.has(folder) { return }  // Notifications were lost.
    @look_at_all(edit tree, folder, names)
  }
}

// Enters the folder, and has it watched and listed, in that order so that no arrival is missed.
fn Chase.enter(edit self, edit tree: any Source, folder: Identity, path: Str) {
  began = @chart.now
  needs_watch = @watches.needs_watch(folder)
  if needs_watch { @watches.begin_trial(tree.watch(path), folder) }
  (id, details) = tree.enter(path)
  if id != folder { fail FsError.changed }
  @inventory.note_details(folder, details)
  if needs_watch {
    // If the folder went away and came back, the watch may be on another.
    @catch_up(edit tree)
    if not @check_unwatched_above(edit tree, folder) { fail FsError.changed }
    if not @chart.has_stayed(folder, began) { fail FsError.changed }
    @watches.pass_trial()
  }

  if not @chart.listed.has(folder) {
    listing_began = @chart.now
    names = tree.list()
    @history.pass(folder, names)
    @catch_up(edit tree)
    @chart.record_listing(folder, names, listing_began)
  }
}

// No notice says that the folder has moved. Either one is still to come, or it can't be read.
fn Chase.explain_failed_visit(edit self, folder: Identity, reason: FsError) {
  home = copy @chart.homes.get(folder) else fail error.other("can't read the source: {reason}")
  @chart.doubt(home.place)
  if reason is not :missing | :not_folder | :changed {
    _ = @chart.record_look(home.place, unreadable(reason), @chart.now)
  }
}

fn Chase.look_at_all(edit self, edit tree: any Source, folder: Identity, names: [Text]) {
  // The looks are dated from before the first of them.
  claim before Chart.record_look(_, _, _, tick) { tick == old @chart.now }

  began = @chart.now
  var looks = List<(Place, Entry?)>()
  for name in names {
    place = Place { folder, name }

    // If a look fails because its entry was just moved, a notice will overtake it.
    found = @look_at(edit tree, place) catch FsError(reason) { unreadable(reason) }
    looks.push((place, found))
  }

  @catch_up(edit tree)
  has_lapsed = @has_lapsed(edit tree, folder)
  for (place, found) in looks {
    if not @chart.record_look(place, found, began) { continue }
    if has_lapsed {
      // What the notices said may have been about an entry that has since been replaced.
      @history.forget_lead(place)
      @written.swap_remove(place)
    }

    @history.see(place, found)
    if @written.swap_remove(place) and found is some(:file(id)) { @inventory.note_edit(id) }
  }
}

fn Chase.look_at(edit self, edit tree: any Source, place: Place) -> Entry? {
  match tree.look(place.name) {
    :folder(id, details) => {
      @inventory.note_details(id, details)
      :folder(id)
    }
    :file(id, details, version) => {
      // Its age is settled at first sight, or a birth in the future could come to look new.
      if not @inventory.details.has(id) and tree.is_new(id) { @inventory.note_new(id) }
      @inventory.note_details(id, details)
      if @inventory.needs_copy(id, version) {
        @written.swap_remove(place)  // The next reading will have the writes so far.
        if @inventory.may_read(id) {
          @copy_contents(edit tree, id, version, tree.stamp(place.name, @recorded_stamp(id)))
        } else {
          @inventory.put_off(id)
        }
      }

      :file(id)
    }
    :other(entry) => entry
    :nothing => none
  }
}

fn Chase.recorded_stamp(self, id: Identity) -> FileTime? {
  (try @earlier).recorded_stamp(try record.key_of(id, @chart.top, is_folder: false))
}

// Reads through the open file, so it doesn't matter where that goes meanwhile.
fn Chase.copy_contents(
  edit self,
  edit tree: any Source,
  id: Identity,
  version: Version,
  stamp: FileTime?,
) {
  proved require @inventory.may_read(id)

  // Each copy of a file's contents is counted as one of its readings.
  claim before Workshop.create_piece(_, _) { Inventory.begin_reading(_, id) called }
  claim Workshop.create_piece.calls.size <= 1

  piece = @inventory.begin_reading(id)
  filled = @fill_piece(edit tree, piece, id, version, stamp) catch FsError(reason) {
    @workshop.discard_piece(piece)
    @inventory.note_failure(id, reason)
    fail reason
  }

  if filled is some(origin) {
    if @inventory.keep(id, version, stamp, origin) is some(replaced) {
      @workshop.discard_piece(replaced.piece)
    }
  } else {
    @workshop.discard_piece(piece)
    @inventory.note_edit(id)
  }
}

// Returns none if the file changed while it was copied.
fn Chase.fill_piece(
  edit self,
  edit tree: any Source,
  piece: Int,
  id: Identity,
  version: Version,
  stamp: FileTime?,
) -> Origin? {
  // A file is shared only if it has the contents and the details of the original that's linked.
  claim if succeeds and result is some(:shared(linked, _)) {
    linked == (old @inventory.details).get(id)
      and last Chase.has_same_contents(_, _, _, original, _, _) returned true
      and original.facts.details == linked
      and Workshop.share_piece(_, piece, _, original) returned true
  }

  // If it has both, it's copied only after sharing has been tried and has failed.
  claim before Workshop.create_piece(_, _) {
    every Chase.has_same_contents(_, _, _, original, _, _) returned is_same {
      not is_same
        or original.facts.details != (old @inventory.details).get(id)
        or Workshop.share_piece returned false
    }
  }

  details = copy @inventory.details[id]
  var origin = Origin.copied
  if @earlier is some(earlier)
      and @original_of(earlier, id) is some(original)
      and @has_same_contents(edit tree, earlier, original, version, stamp) {
    if details == original.facts.details and @workshop.share_piece(piece, earlier, original) {
      return :shared(details, original.facts.stored)
    }

    origin = :copied_again
  }

  file = @workshop.create_piece(piece)
  is_whole = @read_whole(edit tree, version, Chase.catch_up, (at, part) => {
    file.write_at(at, part)
    true
  })

  if is_whole { origin } else { none }
}

// If two files have one key, only the first gets the original, or they'd be one file in the copy.
fn Chase.original_of(edit self, earlier: Earlier, id: Identity) -> Original? {
  key = try record.key_of(id, @chart.top, is_folder: false)
  if @heirs.get_or_insert(key, id) == id { earlier.find(key) } else { none }
}

// A move changes a file's stamp, and an edit needn't change its size or time. So unless the stamp
// is the same, only the bytes can tell.
fn Chase.has_same_contents(
  edit self,
  edit tree: any Source,
  earlier: Earlier,
  original: Original,
  version: Version,
  stamp: FileTime?,
) -> Bool {
  // Size and time are needed, and are never enough.
  claim if succeeds and result {
    version.size == original.facts.size
      and version.modified == original.facts.details.modified
      and ((stamp is not none and stamp == original.facts.stamp) or Chase.read_whole returned true)
  }

  // A file that has lain untouched isn't read.
  claim if stamp is not none and stamp == original.facts.stamp { Chase.read_whole never called }

  facts = original.facts
  if version != Version { size: facts.size, modified: facts.details.modified } { return false }
  if stamp is not none and stamp == facts.stamp { return true }
  file = earlier.open_file(original) else return false
  @read_whole(edit tree, version, Chase.catch_up, (at, part) => has_part(file, at, part))
}

fn has_part(file: io.File, at: Int, part: [u8]) -> Bool {
  theirs = file.read_exact(at, part.size) catch _ { none }
  theirs is some(found) and found == part
}

// Passes on each part of the open file, with its offset. Returns false as soon as `accept` does, or
// if the file changed while it was read.
//
// `between_parts` is called after each full buffer. It should catch up if it may, so that the
// system's queue of events doesn't fill up during a long reading, or while a large piece that
// turned out to be torn is removed.
fn Chase.read_whole<S: Source, E>(
  edit self,
  edit tree: S,
  version: Version,
  between_parts: fn(edit Chase, edit S) fails E,
  accept: fn(Int, [u8]) -> Bool fails E,
) -> Bool {
  var done = 0
  while done < version.size {
    size = tree.read(done, edit @buffer)
    if size == 0 or not accept(done, @buffer[..size]) { return false }
    done += size
    if size == @buffer.size {
      between_parts(edit self, edit tree)
      if tree.version() != version { return false }
    }
  }

  done == version.size and tree.version() == version
}

fn Chase.catch_up(edit self, edit tree: any Source) {
  // Every notice is applied, even if the time has run out.
  claim if succeeds { Watches.translate called }
  claim after Watches.translate(_, _) returned notices {
    every notice in notices { Chart.apply(_, notice) called }
  }

  changes = tree.catch_up()
  @drop_flooded_watches(edit tree, changes)
  heard = @watches.translate(changes)
  for at, notice in heard {
    invariant every earlier in heard[..at] { Chart.apply(_, earlier) called }

    @hear(notice)
  }

  if Clock.monotonic() > @deadline { fail OutOfTime {} }
}

// An edit can keep a file's size and time, so each write is held against the file that it changed.
fn Chase.hear(edit self, notice: Notice) {
  // Neither a move nor a loss of notifications makes anything that was copied count for less.
  claim if notice is not :written(_) { identical(@inventory, old @inventory) }

  // A write marks only the file that's known to be at its place.
  claim every id in @inventory.to_reread {
    (old @inventory.to_reread).has(id)
      or (notice is :written(place) and (old @chart.known).get(place) == :file(id))
  }

  // No write is overlooked. It marks that file, or else waits for a look at its place.
  claim if notice is :written(place) {
    if (old @chart.known).get(place) is some(:file(id)) {
      @inventory.to_reread.has(id)
    } else {
      @written.has(place)
    }
  }

  // It waits for as long as nothing else can have come there.
  claim every place in old @written {
    @written.has(place)
      or notice is :lost
      or (notice is :moved(_, taken) | :arrived(taken) | :created(taken) and taken == place)
  }

  match notice {
    :written(place) => if @chart.known.get(place) is some(:file(id)) {
      @inventory.note_edit(id)
    } else {
      @written.add(place)
    }
    :moved(_, place) | :arrived(place) | :created(place) => { @written.swap_remove(place) }
    :changed(_) => {}
    :lost => @written.clear()
  }

  mover = if notice is :moved(from, _) { @chart.known.get(from)?.identity() } else { none }
  @chart.apply(notice)
  @history.hear(notice, mover)
}

fn unreadable(reason: FsError) -> Entry { :unreadable("{reason.error()}") }
