import ./samples { at, id }

const new = at(1, "t")
const open = at(2, "t")
const done = at(3, "t")
const elsewhere = at(4, "t")

// The tickets 7 and 8 have been seen in new and in open.
fn two_tickets() -> History {
  var history = History()
  history.see(new, :folder(id(7)))
  history.see(open, :folder(id(8)))
  history
}

// Only the first notice is about a place that the chart knew.
fn History.hear_all(edit self, notices: [Notice], first_mover: Identity? = none) {
  for index, notice in notices {
    @hear(notice, if index == 0 { first_mover } else { none })
  }
}

// Finds the ticket at the place. Returns its start, unless that wasn't seen, and its moves.
fn History.trail_at(edit self, place: Place, ticket: Int) -> (Place?, Int) {
  @see(place, :folder(id(ticket)))
  trail = @trails[id(ticket)]
  (if trail.came_unseen { none } else { some(trail.first) }, trail.moves)
}

test "a swap is one move for each ticket, however it's reported" {
  (there, back) = (Notice.moved(new, open), Notice.moved(open, new))
  notices: List<Notice> = match each(0..4) {
    0 => [there, back]
    1 => [there, :written(elsewhere), back]
    2 => [:changed(new), :arrived(open), back]
    else => [there, :changed(open), :arrived(new)]
  }

  var history = two_tickets()
  history.hear_all(notices, id(7))
  expect history.trail_at(open, 7) == (new, 1)
  expect history.trail_at(new, 8) == (open, 1)
}

test "a ticket that had been seen gets each move that it makes before the next look" {
  var history = two_tickets()
  history.hear_all([:moved(new, elsewhere), :moved(elsewhere, done)], id(7))
  expect history.trail_at(done, 7) == (new, 2)
}

test "a ticket that hadn't been seen is traced to its start, but only its last move is sure" {
  var history = History()
  history.hear_all([:moved(new, elsewhere), :moved(elsewhere, done)])
  expect history.trail_at(done, 7) == (new, 1)
}

test "what replaces a ticket unannounced doesn't get that ticket's trail" {
  var history = two_tickets()
  history.hear_all([:moved(new, elsewhere), :moved(elsewhere, done)], id(7))
  expect history.trail_at(done, 9) == (none, 1)
}

test "what's swapped in from outside doesn't get the trail of the ticket that's seen to leave" {
  var history = History()
  history.hear_all([:moved(new, done), :changed(done)])
  expect history.trail_at(done, 9) == (none, 1)
}

test "a known ticket's move counts once, whatever comes before the next look" {
  var history = two_tickets()
  history.hear_all([:moved(new, done), each(Notice.changed(done), :written(done), :lost)], id(7))
  expect history.trail_at(done, 7) == (new, 1)
}

test "a file's second name isn't taken for a move" {
  var history = History()
  for place in [new, done] { history.see(place, :file(id(7))) }
  expect history.trails[id(7)] == Trail { first: new }
}

test "an entry that couldn't be read at first is no latecomer when it can" {
  var history = History()
  history.pass(id(1), ["t"])
  history.see(new, :unreadable("access is denied"))
  history.see(new, :folder(id(7)))
  expect not history.trails[id(7)].is_latecomer
}

test "what's reported to take a listed name is a latecomer, if the trail is then lost" {
  var history = History()
  history.pass(id(1), ["t"])
  history.hear_all([each(Notice.arrived(new), :moved(open, new)), :lost])
  history.pass(id(1), ["t"])
  history.see(new, :folder(id(7)))
  expect history.trails[id(7)].is_latecomer
}
