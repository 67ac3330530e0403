// Visits the source's folders until the chart has no doubt left.
import error
import system { FsError }
import ./chart { Chart, Tick }
import ./entries { Entry, Identity, Place }
import ./source { Source }
import ./watches { Watches }

// More would save system calls, but give a notice longer to overtake each look.
const looks_per_catch_up = 64

pub type Chase { pub readonly chart: Chart, watches: Watches = Watches() }

pub fn Chase.new(top: Identity) -> Chase { Chase { chart: Chart(top) } }

pub fn Chase.run(edit self, edit tree: any Source) {
  loop {
    due = @chart.take_due()
    if due.is_empty() { return }
    for folder in due {
      @visit(edit tree, folder)
      @chart.reschedule(folder)
    }
  }
}

fn Chase.visit(edit self, edit tree: any Source, folder: Identity) {
  route = @chart.route(folder) else return
  began = @chart.now
  @enter(edit tree, folder, route.path) catch FsError(reason) {
    @catch_up(edit tree)
    if @has_stayed(folder, began) { @explain_failed_visit(folder, reason) }
    return
  }

  for names in @chart.names_in_doubt(folder).chunks(looks_per_catch_up) {
    if not @chart.listed.has(folder) { return }  // Notifications were lost.
    @look_at_all(edit tree, folder, names)
  }
}

// Enters the folder, and has it watched and listed, in that order so that no arrival is missed.
fn Chase.enter(edit self, edit tree: any Source, folder: Identity, path: Str) {
  began = @chart.now
  new_watch = if @watches.has(folder) { none } else { some(tree.watch(path)) }
  (id, _) = tree.enter(path)
  if id != folder { fail FsError.changed }
  if new_watch is some(number) {
    // If the folder went away and came back, the watch may be on another.
    @catch_up(edit tree)
    if not @has_stayed(folder, began) { fail FsError.changed }
    @watches.add(number, folder)
  }

  if not @chart.listed.has(folder) {
    listing_began = @chart.now
    names = tree.list()
    @catch_up(edit tree)
    @chart.record_listing(folder, names, listing_began)
  }
}

fn Chase.has_stayed(self, folder: Identity, since: Tick) -> Bool {
  @chart.route(folder) is some(route) and route.since <= since
}

// No notice says that the folder has moved. Either one is still to come, or it can't be read.
fn Chase.explain_failed_visit(edit self, folder: Identity, reason: FsError) {
  home = copy @chart.homes.get(folder) else fail error.other("can't read the source: {reason}")
  @chart.doubt(home.place)
  if reason is not :missing | :not_folder | :changed {
    _ = @chart.record_look(home.place, unreadable(reason), @chart.now)
  }
}

fn Chase.look_at_all(edit self, edit tree: any Source, folder: Identity, names: [Text]) {
  began = @chart.now
  var looks = List<(Place, Entry?)>()
  for name in names {
    // If a look fails because its entry was just moved, a notice will overtake it.
    found = @look_at(edit tree, name) catch FsError(reason) { unreadable(reason) }
    looks.push((Place { folder, name }, found))
  }

  @catch_up(edit tree)
  for (place, found) in looks { _ = @chart.record_look(place, found, began) }
}

fn Chase.look_at(edit self, edit tree: any Source, name: Str) -> Entry? {
  match tree.look(name) {
    :folder(id, _) => :folder(id)
    :file(id, _, _) => :file(id)
    :other(entry) => entry
    :nothing => none
  }
}

fn Chase.catch_up(edit self, edit tree: any Source) {
  for notice in @watches.translate(tree.catch_up()) { @chart.apply(notice) }
}

fn unreadable(reason: FsError) -> Entry { :unreadable("{reason.error()}") }
