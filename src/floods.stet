// Keeps fast writes from holding up the chase.
//
// Linux reports every write in a watched folder, and loses events of all kinds if they come faster
// than they're read. So the watch on a folder that's flooded with writes is dropped. Its stamp then
// has to show that its names haven't changed, or else it's watched and listed again.
part of chase

// Going without a watch only pays if the folder's names hold still until it's checked. So each
// check that fails leads to the next row, where more is watched. Passing a round's last check leads
// back to the first, and so does a loss of events, which shows that watching doesn't work either.
//
// A folder with no stamp is sure to fail its check, but dropping its watch once lets the other work
// be done in peace. A round's last check brings back the watches of the lapsed folders, or of all.
table FloodPolicy | drops_stamped: Bool | drops_unstamped: Bool | rewatches_all: Bool {
  eager           | true                | true                  | false
  wary            | true                | false                 | false
  last_try        | true                | false                 | true
  watch_all       | false               | false                 | true
}

table after_failed_check(policy: FloodPolicy) -> FloodPolicy {
  :eager                  => :wary
  :wary                   => :last_try
  :last_try or :watch_all => :watch_all
}

// This needs the chart's routes, so it comes before any loss among the changes is applied.
fn Chase.drop_flooded_watches(edit self, edit tree: any Source, changes: [Change]) {
  claim before Watches.drop(_, folder, _, kept) { last Chase.stamp_of(_, _, folder) returned kept }

  if changes.any(change => change.kind is :events_lost) { @flood_policy = :eager }
  if not @flood_policy.drops_stamped { return }
  for number in watches.flooded(changes) {
    folder = @watches.folder_of(number)
    stamp = if folder is some(id) { @stamp_of(edit tree, id) } else { none }
    if stamp is none and not @flood_policy.drops_unstamped { continue }
    tree.unwatch(number)
    if folder is some(id) { @watches.drop(id, number, stamp) }
  }
}

fn Chase.stamp_of(self, edit tree: any Source, folder: Identity) -> FileTime? {
  tree.folder_stamp((try @chart.route(folder)).path, folder)
}

// Whether the folder's watch has been dropped, and its names may have changed since.
fn Chase.has_lapsed(self, edit tree: any Source, folder: Identity) -> Bool {
  // Only a stamp that's the same as it was can stand in for a watch.
  claim if not result and @watches.states.get(folder) is some(:dropped(_, kept)) {
    kept is not none and Chase.stamp_of(_, _, folder) returned kept
  }

  some(:dropped(_, stamp)) = @watches.states.get(folder) else return false
  stamp is none or @stamp_of(edit tree, folder) != stamp
}

// No notice tells of a move in a folder whose watch has been dropped. Returns false if one above
// this folder has lapsed, and is now to be watched and listed again.
fn Chase.check_unwatched_above(edit self, edit tree: any Source, folder: Identity) -> Bool {
  lapsed = @chart.folders_above(folder).filter(above => @has_lapsed(edit tree, above))
  if lapsed.is_empty() { return true }
  _ = @find_lapsed(edit tree, lapsed)  // for the edits that were made there meanwhile
  @watch_again(Set.of(lapsed))
  false
}

// Returns false if some folder has to be visited again. Otherwise the chart is right as of the last
// catch-up, and each file that was edited by then is marked.
fn Chase.check_unwatched(edit self, edit tree: any Source) -> Bool {
  // Each such folder that's in sight passes its check, or else no longer counts as listed.
  claim if succeeds {
    every folder, state in old @watches.states {
      state is :watched
        or (old @chart).route(folder) is none
        or Chase.has_lapsed(_, _, folder) returned false
        or not @chart.listed.has(folder)
    }
  }

  // The chart takes in nothing later meanwhile, so all the checks are about one instant.
  claim never uses Chase.catch_up

  folders = @watches.dropped_folders().filter(folder => @chart.route(folder) is not none)
  lapsed = @find_lapsed(edit tree, folders)
  if lapsed.is_empty() {
    @flood_policy = :eager
    return true
  }

  @watch_again(Set.of(if @flood_policy.rewatches_all { folders } else { lapsed }))
  false
}

// Finds the edits and changes of metadata in these folders too.
fn Chase.find_lapsed(edit self, edit tree: any Source, folders: [Identity]) -> List<Identity> {
  claim if succeeds {
    every folder in folders {
      result.has(folder) or Chase.has_lapsed(_, _, folder) returned false
    }
  }

  if folders.is_empty() { return [] }
  var entries = Map.of(folders, folder => (folder, List<(Text, Entry)>()))
  for place, entry in @chart.known {
    if edit entries.get(place.folder) is some(found) { found.push((place.name, entry)) }
  }

  var lapsed = List<Identity>(), compared = Set<Identity>()
  for at, folder in folders {
    invariant every done in folders[..at] {
      lapsed.has(done) or Chase.has_lapsed(_, _, done) returned false
    }

    known = entries[folder]
    is_same = @check_entries(edit tree, folder, known, edit compared) catch FsError(_) { false }
    if not is_same or @has_lapsed(edit tree, folder) { lapsed.push(folder) }
  }

  lapsed
}

// Returns whether each entry is still there. `compared` has the files that are done.
fn Chase.check_entries(
  edit self,
  edit tree: any Source,
  folder: Identity,
  entries: [(Text, Entry)],
  edit compared: Set<Identity>,
) -> Bool {
  (entered, folder_details) = tree.enter((@chart.route(folder) else return false).path)
  if entered != folder { return false }
  @inventory.note_details(folder, folder_details)
  var is_same = true
  for (name, entry) in entries {
    if entry is :unreadable(_) { continue }
    match tree.look(name) {
      :folder(id, details) if entry == :folder(id) => @inventory.note_details(id, details)
      :file(id, details, version) if entry == :file(id) => {
        @inventory.note_details(id, details)
        if not compared.has(id) and not @is_as_copied(edit tree, name, id, version) {
          @inventory.note_edit(id)
        }

        compared.add(id)
      }
      :other(found) if entry == found => {}
      else => is_same = false
    }
  }

  is_same
}

// An edit needn't change a file's size or time, so unless the stamp is the same, only the bytes can
// tell. This doesn't catch up, since the checks so far would have to be made again.
fn Chase.is_as_copied(
  edit self,
  edit tree: any Source,
  name: Str,
  id: Identity,
  version: Version,
) -> Bool {
  if @inventory.needs_copy(id, version) { return false }
  Capture { piece, stamp, .. } = copy @inventory.captures[id]
  if stamp is not none and tree.stamp(name, stamp) == stamp { return true }
  file = @workshop.open_piece(piece) catch _ { return false }
  @read_whole(edit tree, version, (edit _, edit _) => {}, (at, part) => has_part(file, at, part))
}

// Ends a check that has failed.
fn Chase.watch_again(edit self, folders: Set<Identity>) {
  @flood_policy = after_failed_check(@flood_policy)
  for folder in folders { @watches.forget(folder) }
  @chart.unlist(folders)
  @written.retain(place => not folders.has(place.folder))
  @history.rescan(folders)
}
