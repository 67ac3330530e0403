// Remembers where each entry started and how often it moved, for the account. The copy doesn't
// depend on it.
import ./entries { Entry, Identity, Notice, Place, path_below }
import ./plan { Plan }

pub data Trail {
  first: Place,                // the earliest place that's known
  moves: Int = 0,              // only those that were noticed, and are sure to be its own
  came_unseen: Bool = false,   // it had moved to `first` from a place that wasn't seen
  has_strayed: Bool = false,   // it's a folder, and has been seen at a place other than `first`
  is_latecomer: Bool = false,  // it came to `first` behind the scan, and no notice says how
}

fn Trail.has_moved(self) -> Bool { @moves > 0 or @has_strayed }

// What the notices say has come to a place, until a look tells what's there. Notices name places
// and not entries, and they can mislead in two ways:
// - A swap is reported as a move and a move back, which may come in pieces or with others between.
// - Linux drops an event that repeats the one before, so what arrived may have been replaced.
data Lead {
  mover: Identity? = none,  // the entry that set out, if it had been seen there
  first: Place? = none,     // or else, where an unknown one set out from
  moves: Int = 1,           // those that aren't in its trail yet
  // Where its last move began. It's none if that wasn't seen, or if it may have left again.
  came_from: Place? = none,
}

pub type History {
  pub readonly trails: Map<Identity, Trail> = Map(),
  pub readonly folders: Set<Identity> = Set(),
  pub readonly rescans: Int = 0,
  // A lead outlasts a departure, since in a swap that's reported after the arrival.
  leads: Map<Place, Lead> = Map(),
  passed: Set<Identity> = Set(),  // the folders that have ever been listed
  // Where the next look may find an entry that didn't move there: the names in each folder's first
  // listing, and those that were since created. This outlasts a loss of notifications.
  expected: Set<Place> = Set(),
}

pub fn History.new() -> History { History {} }

// For a move, `mover` is the entry that the chart had at its start.
pub fn History.hear(edit self, notice: Notice, mover: Identity?) {
  // A known entry's move is counted at once. No notice changes any other trail.
  claim every id, earlier in old @trails {
    has_moved = notice is :moved(_, _) and mover == id
    @trails.get(id) is some(trail)
      and trail.first == earlier.first
      and trail.has_strayed == earlier.has_strayed
      and trail.is_latecomer == earlier.is_latecomer
      and trail.moves == earlier.moves + if has_moved { 1 } else { 0 }
  }

  if notice is :moved(_, to) | :arrived(to) { @expected.swap_remove(to) }
  match notice {
    :moved(from, to) if mover is some(id) => {
      @trails[id].moves += 1
      @leads.swap_remove(from)
      @leads[to] = Lead { mover, moves: 0, came_from: from }
    }
    :moved(from, to) => @leads[to] = @lead_after_move(from, to)
    :arrived(to) => @leads[to] = Lead {}
    :created(place) => {
      @leads.swap_remove(place)
      @expected.add(place)
    }
    :changed(place) => if edit @leads.get(place) is some(lead) {
      (lead.first, lead.came_from) = (none, none)
    }
    :written(_) => {}
    :lost => {
      @leads.clear()
      @rescans += 1
    }
  }
}

// Nothing is reported of a folder whose watch has been dropped, so what came there may have gone.
pub fn History.forget_lead(edit self, place: Place) { @leads.swap_remove(place) }

// Counts a rescan of some folders whose watches were dropped.
pub fn History.rescan(edit self, folders: Set<Identity>) {
  @leads.retain((place, _) => not folders.has(place.folder))
  @rescans += 1
}

// A move carries on the one that ended where it begins, unless the two could be a swap.
fn History.lead_after_move(self, from: Place, to: Place) -> Lead {
  if @leads.get(from) is some(earlier) and earlier.came_from is some(origin) and origin != to {
    return Lead { ..earlier, moves: earlier.moves + 1, came_from: from }
  }

  Lead { first: from, came_from: from }
}

// Takes each listing, even one that the chart won't accept. Only a folder's first counts.
pub fn History.pass(edit self, folder: Identity, names: [Text]) {
  if @passed.has(folder) { return }
  @passed.add(folder)
  for name in names { @expected.add(Place { folder, name }) }
}

// Takes the result of a look that the chart has accepted.
pub fn History.see(edit self, place: Place, found: Entry?) {
  // Whatever is found has a trail, which shows it if a folder isn't where it began.
  claim if found?.identity() is some(id) { @trails.has(id) }
  claim if found is some(:folder(id)) and (old @trails).get(id) is some(earlier) {
    earlier.first == place or @trails[id].has_strayed
  }

  // What first turns up behind the scan, unexpected and unannounced, is a latecomer.
  claim if found?.identity() is some(id) and not (old @trails).has(id) {
    @trails[id].is_latecomer
      == (@passed.has(place.folder)
        and not (old @expected).has(place)
        and not (old @leads).has(place))
  }

  // No other trail changes.
  claim every id, trail in old @trails { found?.identity() == id or @trails.get(id) == trail }

  lead = @leads.swap_remove(place)
  is_latecomer = lead is none and @passed.has(place.folder) and not @expected.has(place)
  if found is not some(:unreadable(_)) { @expected.swap_remove(place) }
  id = found?.identity() else return
  trail = Trail { ..trail_of(id, place, lead), is_latecomer }
  if found is some(:folder(_)) { @folders.add(id) }
  if edit @trails.get(id) is some(known) {
    known.moves += trail.moves

    // A file at another place may only be a hard link.
    if found is some(:folder(_)) and place != known.first { known.has_strayed = true }
  } else {
    @trails[id] = trail
  }
}

// Only the entry that set out is sure to have made all of a lead's moves. Any other made the last.
fn trail_of(id: Identity, place: Place, lead: Lead?) -> Trail {
  some(Lead { mover, first, moves, .. }) = lead else return Trail { first: place }
  if mover == id { return Trail { first: place, moves } }
  if mover is none and first is some(origin) { return Trail { first: origin, moves: 1 } }
  Trail { first: place, moves: 1, came_unseen: true }
}

// Each folder on the way has the name that it started with.
pub fn History.first_path(self, id: Identity) -> Text {
  trail = @trails.get(id) else return ""  // Only the top has no trail.
  path_below(@first_path(trail.first.folder), trail.first.name)
}

// Returns the entries in the copy that were chased, with their paths there. A file has several if
// it has hard links.
pub fn History.chased(self, plan: Plan) -> Map<Identity, List<Text>> {
  // An entry is accounted for if it's known to have moved, or isn't where it was first seen.
  claim every _, item in plan.items {
    if item.entry.identity() is some(id) and @trails.get(id) is some(trail) {
      if trail.moves > 0 or trail.has_strayed or plan.items.get(trail.first)?.entry != item.entry {
        result.has(id)
      }
    }
  }

  var found = Map<Identity, List<Text>>()
  for _, item in plan.items {
    id = item.entry.identity() else continue
    trail = @trails[id]
    if trail.has_moved() or plan.items.get(trail.first)?.entry != item.entry {
      found.get_or_insert(id, []).push(item.path)
    }
  }

  found
}

// Returns what was seen but isn't in the copy: anything that had moved, and each folder that didn't
// just go along with the one above it. Uploads have a list of their own.
pub fn History.gone(self, plan: Plan) -> List<Identity> {
  var present = Set.of(plan.items.filter_map((_, item) => item.entry.identity()))
  present.extend(plan.uploads.filter_map((_, item) => item.entry.identity()))
  @trails.filter_map((id, trail) => {
    is_notable = trail.has_moved() or (@folders.has(id) and plan.folders.has(trail.first.folder))
    if is_notable and not present.has(id) { id } else { none }
  })
}
