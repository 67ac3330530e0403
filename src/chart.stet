// What is where in the source, as of the last notice.
//
// Each place in a listed folder is known, in doubt, or known to be empty. A notice puts the places
// that it names in doubt, and only a look that no notice has overtaken takes one out of doubt. So
// the chart may be unfinished, but it's never out of date. The exception is a folder that's no
// longer watched, which the caller has to check, and pass to `unlist` if it may have changed.
import ./entries { Entry, Identity, Notice, Place, path_below }

// A count of notices. The caller notes it before it looks at the source, and passes it back with
// what it saw, after applying the notices that came meanwhile.
pub type Tick = Int

pub data Home { place: Place, since: Tick }

// The way down to a folder, which hasn't changed after `since`.
pub data Route { path: Text, since: Tick }

pub type Chart {
  pub readonly top: Identity,
  pub readonly now: Tick = 0,
  pub readonly known: Map<Place, Entry> = Map(),
  pub readonly homes: Map<Identity, Home> = Map(),
  pub readonly listed: Set<Identity> = Set(),
  // For each folder, the names that need a look, and when each was last disturbed.
  pub readonly doubts: Map<Identity, Map<Text, Tick>> = Map(),
  // The files that are in doubt only because they're to be read again. No notice has touched them.
  pub readonly awaited: Map<Place, Identity> = Map(),
  lost_at: Tick = 0,
  due: Set<Identity>,  // the folders that may need a visit
  // Unfinished folders that can't be reached, under each folder that could bring them back.
  parked: Map<Identity, Set<Identity>> = Map(),
}
  // A folder has one home, so it's never in two places.
  claim every place, entry in @known {
    if entry is :folder(id) { @homes.get(id) is some(home) and home.place == place }
  }

spec fn Chart.can_follow(self, from: Place, to: Place) -> Bool {
  @known.get(from) is some(:folder(_))
    and @listed.has(to.folder)
    and not @known.has(to)
    and @doubted_at(to) is none
}

spec fn Chart.is_disturbed_since(self, place: Place, tick: Tick) -> Bool {
  not @known.has(place) and @doubted_at(place) is some(disturbed) and disturbed > tick
}

pub fn Chart.new(top: Identity) -> Chart { Chart { top, due: Set.of([top]) } }

pub fn Chart.apply(edit self, notice: Notice) {
  // Once notifications are lost, nothing is trusted until it's been seen again.
  claim if notice is :lost {
    @known.is_empty() and @listed.is_empty() and @lost_at > old @now
  }

  // A change overtakes every look at its place that has already begun.
  claim if notice is :arrived(place) | :created(place) | :changed(place) {
    @is_disturbed_since(place, old @now)
  }

  // A folder that moves to an empty place is there at once, and its old place is empty.
  claim if notice is :moved(from, to) and (old self).can_follow(from, to) {
    @known.get(to) == (old @known).get(from) and not @known.has(from)
  }

  // Any other move overtakes the looks at both ends.
  claim if notice is :moved(from, to) and not (old self).can_follow(from, to) {
    @is_disturbed_since(from, old @now) and @is_disturbed_since(to, old @now)
  }

  // No notice loses a ticket. What was known is still there, or in doubt, or has been followed.
  claim if notice is not :lost {
    every place, entry in old @known {
      @known.get(place) == entry
        or @doubted_at(place) is not none
        or (notice is :moved(from, to) and from == place and @known.get(to) == entry)
    }
  }

  // Nor does one put anything in a place, but for the folder that it moves there.
  claim every place, entry in @known {
    (old @known).get(place) == entry
      or (notice is :moved(from, to) and to == place and (old @known).get(from) == entry)
  }

  // Only a look ends a doubt, and only a listing makes a folder count as listed.
  claim if notice is not :lost {
    every place: Place {
      (old self).doubted_at(place) is none or @doubted_at(place) is not none
    }
  }

  claim every folder in @listed { (old @listed).has(folder) }

  @now += 1
  match notice {
    :moved(from, to) => @follow_move(from, to)
    :arrived(place) | :created(place) | :changed(place) => @doubt(place)
    :written(_) => {}
    :lost => self = Chart { top: @top, now: @now, lost_at: @now, due: Set.of([@top]) }
  }
}

// A folder that moves to an empty place is followed without a look, which lets a copy finish while
// tickets keep moving. Any other move puts both places in doubt:
// - Swapping two names is reported just like a move onto a taken name, and a move back.
// - Linux drops an event that repeats the one before, so a file that arrives may have been replaced
//   unannounced. A watched folder's move ends with an event of its own, and a folder that isn't
//   watched yet has its identity checked when it's visited.
fn Chart.follow_move(edit self, from: Place, to: Place) {
  if @known.get(from) is some(:folder(id)) and @is_empty_at(to) {
    @forget(from)
    @put(to, :folder(id))
  } else {
    @doubt(from)
    @doubt(to)
  }
}

fn Chart.is_empty_at(self, place: Place) -> Bool {
  @listed.has(place.folder) and not @known.has(place) and @doubted_at(place) is none
}

fn Chart.doubted_at(self, place: Place) -> Tick? {
  try (try @doubts.get(place.folder)).get(place.name)
}

// Asks for a place to be looked at.
pub fn Chart.doubt(edit self, place: Place) {
  @forget(place)
  @doubts.get_or_insert(place.folder, Map())[place.name] = @now
  @due.add(place.folder)
}

// Asks for another look at a file that's known to be at this place.
pub fn Chart.await_file(edit self, place: Place, id: Identity) {
  @doubt(place)
  @awaited[place] = id
}

fn Chart.forget(edit self, place: Place) {
  @awaited.swap_remove(place)
  if @known.swap_remove(place) is some(:folder(id)) { @homes.swap_remove(id) }
}

fn Chart.put(edit self, place: Place, entry: Entry) {
  @forget(place)
  if entry is :folder(id) {
    if @homes.get(id) is some(home) { @doubt(home.place) }

    // A folder can't be below itself, so something has left a folder that isn't watched.
    if @folders_above(place.folder).has(id) { @doubt(@homes[place.folder].place) }
    @homes[id] = Home { place, since: @now }
    if not @is_finished(id) { @due.add(id) }
    if @parked.swap_remove(id) is some(waiting) { @due.add_all(waiting) }
  }

  @known[place] = entry
}

// Records the names in a watched folder. A name that came or went during the listing has a notice.
pub fn Chart.record_listing(edit self, folder: Identity, names: [Text], began: Tick) {
  // A listing counts unless notifications were lost after it began, and each name then gets a look.
  claim if began < old @lost_at {
    identical(self, old self)
  } else {
    @listed.has(folder) and every name in names { @doubted_at(Place { folder, name }) is not none }
  }

  if began < @lost_at { return }
  for name in names { @doubt(Place { folder, name }) }
  @listed.add(folder)
}

// Forgets what's in these folders, so that they're listed again.
pub fn Chart.unlist(edit self, folders: Set<Identity>) {
  claim every folder in folders { not @listed.has(folder) }
  claim every place, entry in @known {
    not folders.has(place.folder) and (old @known).get(place) == entry
  }

  // No other folder loses anything.
  claim every place, entry in old @known { folders.has(place.folder) or @known.get(place) == entry }

  for place, entry in @known {
    if folders.has(place.folder) and entry is :folder(id) { @homes.swap_remove(id) }
  }

  @known.retain((place, _) => not folders.has(place.folder))
  @awaited.retain((place, _) => not folders.has(place.folder))
  @listed.retain(folder => not folders.has(folder))
  @due.add_all(folders)
}

// Records what a look found at a place that's in doubt. Returns false if the look was overtaken.
pub fn Chart.record_look(edit self, place: Place, found: Entry?, began: Tick) -> Bool {
  // A look counts unless the place was disturbed after it began.
  claim result == ((old self).doubted_at(place) is some(disturbed) and disturbed <= began)
  claim if not result { identical(self, old self) }
  claim if result and found is some(entry) { @known.get(place) == entry }

  // It settles no other place, and whatever it displaces is put in doubt.
  claim every other: Place {
    other == place or (old self).doubted_at(other) is none or @doubted_at(other) is not none
  }

  claim every other, entry in old @known {
    other == place or @known.get(other) == entry or @doubted_at(other) is not none
  }

  edit names = @doubts.get(place.folder) else return false
  if (names.get(place.name) else return false) > began { return false }
  names.swap_remove(place.name)
  if names.is_empty() { @doubts.swap_remove(place.folder) }
  @awaited.swap_remove(place)
  if found is some(entry) { @put(place, entry) }
  true
}

pub fn Chart.is_finished(self, folder: Identity) -> Bool {
  @listed.has(folder) and not @doubts.has(folder)
}

pub fn Chart.names_in_doubt(self, folder: Identity) -> List<Text> {
  (@doubts.get(folder) else return []).keys()
}

// Returns none if the folder, or one above it, has moved out of sight.
pub fn Chart.route(self, folder: Identity) -> Route? {
  if folder == @top { return Route { path: "", since: 0 } }
  home = try @homes.get(folder)
  above = try @route(home.place.folder)
  Route { path: path_below(above.path, home.place.name), since: max(home.since, above.since) }
}

// Whether the folder is in sight, and neither it nor any above it has moved after this tick.
pub fn Chart.has_stayed(self, folder: Identity, since: Tick) -> Bool {
  @route(folder) is some(route) and route.since <= since
}

// Returns the folder that this one is in, the one that that's in, and so on.
pub fn Chart.folders_above(self, folder: Identity) -> List<Identity> {
  var found = List<Identity>(), above = folder
  while above != @top and @homes.get(above) is some(home) {
    above = home.place.folder
    found.push(above)
  }

  found
}

// Returns the folders to visit next. Pass each to `reschedule` afterward. There are none once every
// folder that can be reached is finished.
pub fn Chart.take_due(edit self) -> List<Identity> {
  replace(edit @due, Set()).into_list().filter(folder => not @is_finished(folder))
}

// Makes an unfinished folder due again, as soon as it can be reached.
pub fn Chart.reschedule(edit self, folder: Identity) {
  if @is_finished(folder) { return }
  if @route(folder) is not none {
    @due.add(folder)
    return
  }

  var above = folder
  while @homes.get(above) is some(home) {
    above = home.place.folder
    @parked.get_or_insert(above, Set()).add(folder)
  }
}
