import system { FileTime }
import ./samples { at, id }
import ./source { Version }

fn record(edit chart: Chart, place: Place, entry: Entry) {
  chart.doubt(place)
  expect chart.record_look(place, entry, chart.now)
}

// The top (1) has the queue new (2), with the ticket t (3), with the file note (4).
fn finished() -> (Chart, Inventory) {
  var chart = Chart(id(1)), inventory = Inventory()
  for folder in 1..=3 { chart.record_listing(id(folder), [], chart.now) }
  record(edit chart, at(1, "new"), :folder(id(2)))
  record(edit chart, at(2, "t"), :folder(id(3)))
  record(edit chart, at(3, "note"), :file(id(4)))
  _ = inventory.keep(id(4), Version { size: 0, modified: FileTime.from_seconds(0) })
  (chart, inventory)
}

fn Plan.paths(self) -> List<Text> { @items.values().map(item => item.path).sorted() }

test "a finished chart makes a complete plan" {
  (chart, inventory) = finished()
  plan = Plan(chart, inventory)
  expect plan.is_complete() and plan.paths() == ["new", "new/t", "new/t/note"]
}

test "a ticket that's out of sight is a gap until its place has been looked at" {
  var (chart, inventory) = finished()
  chart.apply(:changed(at(2, "t")))
  expect Plan(chart, inventory).gaps.map(gap => gap.path) == ["new"]

  expect chart.record_look(at(2, "t"), none, chart.now)
  plan = Plan(chart, inventory)
  expect plan.is_complete() and plan.paths() == ["new"]
}

test "a file that wasn't copied is a gap, even if it has the inode of one that was" {
  var (chart, inventory) = finished()
  reused = Identity { ..id(4), born: 1 }
  record(edit chart, at(3, "note"), each(Entry.file(reused), :unreadable("denied")))
  plan = Plan(chart, inventory)
  expect plan.gaps.map(gap => gap.path) == ["new/t/note"]
  expect plan.paths() == ["new", "new/t"]
}

test "nothing is complete just after notifications are lost" {
  var (chart, inventory) = finished()
  chart.apply(:lost)
  expect not Plan(chart, inventory).is_complete()
}
