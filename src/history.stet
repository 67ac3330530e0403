// Remembers where each entry started and how often it moved, for the account. The copy doesn't
// depend on it.
import ./entries { Entry, Identity, Notice, Place, path_below }
import ./plan { Plan }

pub data Trail {
  first: Place,               // the earliest place that's known
  moves: Int = 0,             // only those that were noticed
  came_unseen: Bool = false,  // it had moved to `first` from a place that wasn't seen
}

pub type History {
  pub readonly trails: Map<Identity, Trail> = Map(),
  pub readonly folders: Set<Identity> = Set(),
  pub readonly rescans: Int = 0,
  // The moves that brought something to a place, until a look tells what it is. A trail outlasts
  // a departure, since in a swap that's reported after the arrival.
  unclaimed: Map<Place, Trail> = Map(),
  // Where each followed folder went. If something else turns up there, Linux dropped the event of
  // its arrival as a repeat.
  expected: Map<Place, Identity> = Map(),
  last_notice: Notice? = none,
}

pub fn History.new() -> History { History {} }

// `followed` is the folder that moved, if the chart could tell without a look.
pub fn History.hear(edit self, notice: Notice, followed: Identity?) {
  match notice {
    :moved(from, to) if followed is some(folder) => {
      @trails[folder].moves += 1
      @expected.swap_remove(from)
      @expected[to] = folder
    }
    :moved(from, to) => {
      // A move straight back may be the second half of a swap, which moves another entry.
      may_be_swap = @last_notice == :moved(to, from)
      earlier = if may_be_swap { none } else { copy @unclaimed.get(from) }
      trail = earlier else Trail { first: from }
      @unclaimed[to] = Trail { ..trail, moves: trail.moves + 1 }
    }
    :arrived(to) => @unclaimed[to] = unseen_arrival(to)
    :created(place) => {
      @unclaimed.swap_remove(place)
      @expected.swap_remove(place)
    }
    :changed(_) | :written(_) => {}
    :lost => {
      @unclaimed.clear()
      @expected.clear()
      @rescans += 1
    }
  }

  @last_notice = notice
}

// Takes the result of a look that the chart has accepted.
pub fn History.see(edit self, place: Place, found: Entry?) {
  (noticed, expected) = (@unclaimed.swap_remove(place), @expected.swap_remove(place))
  id = found?.identity() else return
  is_unexpected = expected is some(folder) and folder != id
  trail = noticed else if is_unexpected { unseen_arrival(place) } else { Trail { first: place } }
  if found is some(:folder(_)) { @folders.add(id) }
  if edit @trails.get(id) is some(known) { known.moves += trail.moves } else { @trails[id] = trail }
}

fn unseen_arrival(place: Place) -> Trail { Trail { first: place, moves: 1, came_unseen: true } }

// Each folder on the way has the name that it started with.
pub fn History.first_path(self, id: Identity) -> Text {
  trail = @trails.get(id) else return ""  // Only the top has no trail.
  path_below(@first_path(trail.first.folder), trail.first.name)
}

// Returns the entries in the copy that were chased, with their paths there. A file has several if
// it has hard links.
pub fn History.chased(self, plan: Plan) -> Map<Identity, List<Text>> {
  // An entry is accounted for if a move was noticed, or if it's no longer where it was first seen.
  claim every _, item in plan.items {
    if item.entry.identity() is some(id) and @trails.get(id) is some(trail) {
      if trail.moves > 0 or plan.items.get(trail.first)?.entry != item.entry { result.has(id) }
    }
  }

  var found = Map<Identity, List<Text>>()
  for _, item in plan.items {
    id = item.entry.identity() else continue
    trail = @trails[id]
    if trail.moves > 0 or plan.items.get(trail.first)?.entry != item.entry {
      found.get_or_insert(id, []).push(item.path)
    }
  }

  found
}

// Returns what was seen but isn't in the copy: anything that had moved, and each folder that didn't
// just go along with the one above it.
pub fn History.gone(self, plan: Plan) -> List<Identity> {
  present = Set.of(plan.items.filter_map((_, item) => item.entry.identity()))
  @trails.filter_map((id, trail) => {
    is_notable = trail.moves > 0 or (@folders.has(id) and plan.folders.has(trail.first.folder))
    if is_notable and not present.has(id) { id } else { none }
  })
}
