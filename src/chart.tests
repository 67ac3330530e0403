import ./samples { at, id }

fn Chart.fill(edit self, folder: Int, subfolders: [(Str, Int)]) {
  @record_listing(id(folder), subfolders.map(((name, _)) => Text(name)), @now)
  for (name, inode) in subfolders {
    expect @record_look(at(folder, name), :folder(id(inode)), @now)
  }
}

fn Chart.path(self, folder: Int) -> Text? { (try @route(id(folder))).path }

// The top (1) has the queues new (2) and done (3), and new has the tickets a (4) and b (5).
fn two_queues() -> Chart {
  var chart = Chart(id(1))
  chart.fill(1, [("new", 2), ("done", 3)])
  chart.fill(2, [("a", 4), ("b", 5)])
  for folder in 3..=5 { chart.fill(folder, []) }
  expect chart.take_due().is_empty()
  chart
}

test "a folder that moves to an empty place is followed without a look" {
  var chart = two_queues()
  chart.apply(:moved(at(2, "a"), at(3, "a")))
  chart.apply(:moved(at(1, "done"), at(1, "closed")))
  expect chart.path(4) == "closed/a"
  expect chart.route(id(4))?.since == 2
  expect chart.take_due().is_empty()
}

test "a folder hasn't stayed if one above it has moved, or has been unlisted" {
  var chart = two_queues()
  began = chart.now
  chart.apply(:moved(at(1, "new"), at(1, "open")))
  expect chart.has_stayed(id(3), began) and not chart.has_stayed(id(4), began)
  expect chart.has_stayed(id(4), chart.now)
  chart.unlist(Set.of([id(1)]))
  expect not chart.has_stayed(id(4), chart.now)
}

test "a swap leaves both places in doubt" {
  var chart = two_queues()
  chart.apply(:moved(at(2, "a"), at(2, "b")))
  chart.apply(:moved(at(2, "b"), at(2, "a")))
  expect chart.names_in_doubt(id(2)) == ["a", "b"]
  expect chart.path(4) is none and chart.path(5) is none
}

test "a look that a notice overtakes doesn't count" {
  var chart = two_queues()
  chart.apply(:arrived(at(3, "c")))
  began = chart.now
  chart.apply(:changed(at(3, "c")))
  expect not chart.record_look(at(3, "c"), :folder(id(6)), began)
  expect chart.record_look(at(3, "c"), none, chart.now)
  expect chart.is_finished(id(3))
}

test "a folder that's found somewhere else leaves its old place" {
  var chart = two_queues()
  chart.apply(:arrived(at(3, "a")))
  expect chart.record_look(at(3, "a"), :folder(id(4)), chart.now)
  expect chart.path(4) == "done/a"
  expect chart.names_in_doubt(id(2)) == ["a"]
}

test "work below a folder that's out of sight waits until it's found" {
  var chart = two_queues()
  chart.apply(:changed(at(1, "new")))
  expect chart.record_look(at(1, "new"), none, chart.now)
  chart.apply(:changed(at(4, "note")))
  expect chart.take_due() == [id(4)]
  chart.reschedule(id(4))
  expect chart.take_due().is_empty()

  chart.apply(:arrived(at(3, "back")))
  expect chart.record_look(at(3, "back"), :folder(id(2)), chart.now)
  expect chart.take_due() == [id(4)]
  expect chart.path(4) == "done/back/a"
}

test "work that's out of sight comes back with any folder above it" {
  var chart = two_queues()
  chart.apply(:arrived(at(4, "files")))
  expect chart.record_look(at(4, "files"), :folder(id(6)), chart.now)
  chart.apply(:changed(at(1, "new")))
  expect chart.record_look(at(1, "new"), none, chart.now)
  expect chart.take_due() == [id(6)]
  chart.reschedule(id(6))

  chart.apply(:moved(at(2, "a"), at(3, "a")))
  expect chart.take_due() == [id(6)]
}

test "lost notifications start the scan again, and spoil a listing that's under way" {
  var chart = two_queues()
  began = chart.now
  chart.apply(:lost)
  chart.record_listing(id(1), [], began)
  expect chart.take_due() == [id(1)]
  expect chart.path(4) is none
}

test "a folder that's unlisted is visited again, and what's below it is kept" {
  var chart = two_queues()
  chart.unlist(Set.of([id(2)]))
  expect chart.take_due() == [id(2)] and chart.path(4) is none and chart.path(3) == "done"
  chart.fill(2, [("c", 4)])
  expect chart.path(4) == "new/c" and chart.take_due().is_empty()
}

test "a queue can move into a ticket that has left it unreported, and neither is lost" {
  var chart = two_queues()
  chart.apply(:arrived(at(3, "a")))
  chart.apply(:moved(at(1, "new"), at(4, "new")))
  expect chart.path(2) is none and chart.path(4) is none
  expect chart.record_look(at(3, "a"), :folder(id(4)), chart.now)
  expect chart.path(2) == "done/a/new" and chart.names_in_doubt(id(2)) == ["a"]
}
