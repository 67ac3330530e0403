import unix { ChangeKind }
import ./samples { at, id }

fn event(watch: Int, kind: ChangeKind, name: Str, move_id: Int = 0) -> Change {
  Change { id: watch, kind, name: copy name.bytes, move_id }
}

fn Watches.add(edit self, number: Int, folder: Identity) {
  @begin_trial(number, folder)
  @pass_trial()
}

// The watches 1 and 2 are on the folders 10 and 20.
fn translated(changes: [Change]) -> List<Notice> {
  var watches = Watches()
  watches.add(1, id(10))
  watches.add(2, id(20))
  watches.translate(changes)
}

test "the halves of a move are joined" {
  expect translated([event(1, :moved_away, "a", 7), event(2, :moved_here, "b", 7)])
    == [:moved(at(10, "a"), at(20, "b"))]
}

test "the halves of a move are joined across writes, but across nothing else" {
  (away, here) = (event(1, :moved_away, "a", 7), event(2, :moved_here, "b", 7))
  expect translated([away, event(1, :written, "c"), event(1, :closed_after_write, "c"), here])
    == [:moved(at(10, "a"), at(20, "b")), :written(at(10, "c"))]
  expect translated([away, event(1, :created, "c"), here])
    == [:changed(at(10, "a")), :created(at(10, "c")), :arrived(at(20, "b"))]
}

test "the halves of different moves aren't joined" {
  expect translated([event(1, :moved_away, "a", 7), event(2, :moved_here, "a", 8)])
    == [:changed(at(10, "a")), :arrived(at(20, "a"))]
}

test "a move from a watch that has no folder yet is an arrival" {
  expect translated([event(3, :moved_away, "a", 7), event(2, :moved_here, "a", 7)])
    == [:arrived(at(20, "a"))]
}

test "every change to a name is passed on" {
  kind = each(ChangeKind.removed, :moved_away, :metadata_changed)
  expect translated([event(1, :created, "a")]) == [:created(at(10, "a"))]
  expect translated([event(1, kind, "a"), event(1, :written, "a"), event(-1, :events_lost, "")])
    == [:changed(at(10, "a")), :written(at(10, "a")), :lost]
}

test "events about a watched folder itself are left out" {
  expect translated([event(1, :watch_ended, ""), event(1, :metadata_changed, "")]).is_empty()
}

test "a dropped watch's last events count, until its folder is to be watched again" {
  var watches = Watches()
  watches.add(1, id(10))
  watches.drop(id(10), 1, stamp: none)
  expect not watches.needs_watch(id(10)) and watches.folder_of(1) is none
  expect watches.translate([event(1, :created, "a")]) == [:created(at(10, "a"))]
  watches.forget(id(10))
  expect watches.needs_watch(id(10)) and watches.translate([event(1, :created, "a")]).is_empty()
}

test "a watch that's dropped while it's on trial never passes" {
  var watches = Watches()
  watches.begin_trial(1, id(10))
  expect watches.needs_watch(id(10)) and watches.folder_of(1) == id(10)
  watches.drop(id(10), 1, stamp: none)
  watches.pass_trial()
  expect watches.dropped_folders() == [id(10)] and watches.folder_of(1) is none
}

fn writes_to(watch: Int, count: Int) -> List<Change> {
  List.filled_by(
    count,
    at => event(watch, if at % 2 == 0 { :written } else { :closed_after_write }, "a"),
  )
}

test "a folder is flooded by many writes, but not by moves" {
  moves = List.filled(1000, event(3, :moved_away, "a"))
  expect flooded(writes_to(1, 256) + writes_to(2, 255) + moves) == [1]
  expect flooded(writes_to(2, 255) + moves + [event(-1, :events_lost, "")]).is_empty()
}

test "if writes alone fill the queue, some watch is blamed" (counts: List<u8>, first: u8) {
  var changes = writes_to(0, Int(first) + 1)
  for at, count in counts { changes.append(writes_to(at + 1, count)) }
  expect not flooded(changes + [event(-1, :events_lost, "")]).is_empty()
}
