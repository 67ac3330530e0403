import unix { ChangeKind }
import ./samples { at, id }

fn event(watch: Int, kind: ChangeKind, name: Str, move_id: Int = 0) -> Change {
  Change { id: watch, kind, name: copy name.bytes, move_id }
}

// The watches 1 and 2 are on the folders 10 and 20.
fn translated(changes: [Change]) -> List<Notice> {
  var watches = Watches()
  watches.add(1, id(10))
  watches.add(2, id(20))
  watches.translate(changes)
}

test "the halves of a move are joined" {
  expect translated([event(1, :moved_away, "a", 7), event(2, :moved_here, "b", 7)])
    == [:moved(at(10, "a"), at(20, "b"))]
}

test "the halves of different moves aren't" {
  expect translated([event(1, :moved_away, "a", 7), event(2, :moved_here, "a", 8)])
    == [:changed(at(10, "a")), :arrived(at(20, "a"))]
}

test "a move from a watch that has no folder yet is an arrival" {
  expect translated([event(3, :moved_away, "a", 7), event(2, :moved_here, "a", 7)])
    == [:arrived(at(20, "a"))]
}

test "every change to a name is passed on" {
  kind = each(ChangeKind.removed, :moved_away, :metadata_changed)
  expect translated([event(1, :created, "a")]) == [:created(at(10, "a"))]
  expect translated([event(1, kind, "a"), event(1, :written, "a"), event(-1, :events_lost, "")])
    == [:changed(at(10, "a")), :written(at(10, "a")), :lost]
}

test "events about a watched folder itself are left out" {
  expect translated([event(1, :watch_ended, ""), event(1, :metadata_changed, "")]).is_empty()
}
