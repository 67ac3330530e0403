// Keeps an identity from ever standing for two entries.
//
// Birth times come from a clock that moves in ticks. So an entry that's deleted in the tick of its
// birth can pass both its inode number and its birth time to a new one. An inode isn't reused while
// it's open, so a young entry is held open until that tick is long past.
import ./disk_clock { max_lag }
import ./entries { Identity }

// Whether everything that's born from now on will have a later birth time. On a disk that keeps no
// birth times, that's never so.
pub fn is_safe_to_close(id: Identity, now: Int) -> Bool {
  claim every birth: Int {
    if result and birth >= now - max_lag { id.born is some(born) and born < birth }
  }

  id.born is some(born) and born < now - max_lag
}

pub type Pins<Handle> { held: Map<Identity, Handle> = Map() }

pub fn Pins.new<Handle>() -> Pins<Handle> { Pins {} }

pub fn Pins.count(self) -> Int { @held.size }

pub fn Pins.ids(self) -> List<Identity> { @held.keys() }

// Closes the handle, or keeps it if closing it could let another entry have this identity.
pub fn Pins.close_or_hold(edit self, id: Identity, take handle: Handle, now: Int) {
  claim is_safe_to_close(id, now) or @held.has(id)
  claim every other, _ in old @held { @held.has(other) }

  if not is_safe_to_close(id, now) { @held[id] = handle }
}

pub fn Pins.close_old(edit self, now: Int) {
  claim every id, _ in old @held { @held.has(id) == not is_safe_to_close(id, now) }

  @held.retain((id, _) => not is_safe_to_close(id, now))
}
