// Tells a file that was made during the run from one that may have been there before it.
import ./disk_clock { tick }
import ./entries { Identity }

// A birth within a tick of the start is too near to tell. The disk's clock may also lag, which only
// makes a file older. `began` and `now` are real times, and `now` has to be from after the file was
// seen.
pub fn is_new(id: Identity, began: Int, now: Int) -> Bool {
  claim result == (id.born is some(born) and began + 10_000_000 < born <= now)

  // A file that was there before the run is never new, even if its birth was rounded up to a tick.
  claim every real_birth: Int {
    if real_birth <= began and id.born is some(born) and born <= real_birth + 10_000_000 {
      not result
    }
  }

  id.born is some(born) and born > began + tick and born <= now
}

// Whether an entry that's made now could be given this one's time of birth.
pub fn is_recent(id: Identity, now: Int) -> Bool {
  id.born is some(born) and now - 2 * tick <= born <= now
}
