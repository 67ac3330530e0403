// Decides what goes where in the copy, and whether the copy may be called complete. It judges by
// the chart and the inventory alone, so a chase that stopped too soon can't pass as finished.
import ./chart { Chart }
import ./entries { Entry, Identity, Place, path_below }
import ./inventory { Inventory }

pub data Item { path: Text, entry: Entry }

// Something that keeps the copy from being complete.
pub data Gap { path: Text, reason: Text }

pub type Plan {
  pub readonly folders: Map<Identity, Text>,  // the top and each folder below it, with its path
  pub readonly items: Map<Place, Item>,
  pub readonly uploads: Map<Place, Item>,  // the new files that are left out as unfinished
  pub readonly gaps: List<Gap>,
}

pub fn Plan.is_complete(self) -> Bool { @gaps.is_empty() }

// Returns each regular file in the copy, with its paths in sorted order.
pub fn Plan.files(self) -> Map<Identity, List<Text>> {
  var files = Map<Identity, List<Text>>()
  for _, item in @items {
    if item.entry is :file(id) { files.get_or_insert(id, []).push(item.path) }
  }

  for _, edit paths in files { paths.sort() }
  files
}

spec fn is_secured(entry: Entry, chart: Chart, inventory: Inventory) -> Bool {
  match entry {
    :folder(id) => chart.listed.has(id) and not chart.doubts.has(id)
    :file(id) => inventory.captures.has(id) or inventory.new_files.has(id)
    :link(_, _) | :special => true
    :unreadable(_) => false
  }
}

spec fn is_new_and_unread(entry: Entry, inventory: Inventory) -> Bool {
  entry is :file(id) and inventory.new_files.has(id) and not inventory.captures.has(id)
}

pub fn Plan.new(chart: Chart, inventory: Inventory) -> Plan {
  // The copy is complete just when every folder in it has been listed and has no name in doubt, and
  // everything in those has been read, or is a new file.
  claim result.is_complete()
    == (is_secured(:folder(chart.top), chart, inventory) and every place, entry in chart.known {
      if result.folders.has(place.folder) { is_secured(entry, chart, inventory) }
    })

  // Nothing but uploads is left out of a complete copy, from the top down.
  claim result.folders.has(chart.top)
  claim every _, item in result.items {
    if item.entry is :folder(id) { result.folders.has(id) }
  }

  claim if result.is_complete() {
    every place, _ in chart.known {
      if result.folders.has(place.folder) { result.items.has(place) or result.uploads.has(place) }
    }
  }

  // Complete or not, the uploads are just the new files that have had no whole reading.
  claim every place, entry in chart.known {
    if result.folders.has(place.folder) and is_new_and_unread(entry, inventory) {
      result.uploads.has(place)
    }
  }

  claim every place, id in chart.awaited {
    if result.folders.has(place.folder) and is_new_and_unread(:file(id), inventory) {
      result.uploads.has(place)
    }
  }

  claim every place, item in result.uploads {
    is_new_and_unread(item.entry, inventory)
      and (chart.known.get(place) == item.entry
        or chart.awaited.get(place) == item.entry.identity())
  }

  // A complete copy never lacks a file that isn't known to be new.
  claim if result.is_complete() {
    every place, entry in chart.known {
      if result.folders.has(place.folder)
          and entry is :file(id)
          and not inventory.new_files.has(id) {
        result.items.has(place) and inventory.captures.has(id)
      }
    }
  }

  // Complete or not, everything is where it was seen, and no folder is there twice.
  claim every place, item in result.items { chart.known.get(place) == item.entry }
  claim every place, item in result.items {
    every other, twin in result.items {
      if item.entry is :folder(_) and twin.entry == item.entry { other == place }
    }
  }

  folders = folder_paths(chart)
  var items = Map<Place, Item>(), uploads = Map<Place, Item>(), gaps = List<Gap>()
  if lack_of(:folder(chart.top), chart, inventory) is some(reason) {
    gaps.push(Gap { path: "", reason })
  }

  for place, entry in chart.known {
    path = path_below(folders.get(place.folder) else continue, place.name)
    if entry is :folder(id) and not folders.has(id) { panic("a charted folder has a route") }
    if entry is :file(id) and inventory.is_upload(id) {
      uploads[place] = Item { path, entry }
      continue
    }

    lack = lack_of(entry, chart, inventory)
    if lack is some(reason) { gaps.push(Gap { path, reason }) }
    if lack is none or entry is :folder(_) { items[place] = Item { path, entry } }
  }

  // If the time ran out between two readings of an upload, it's still where it was.
  for place, id in chart.awaited {
    if inventory.is_upload(id) and folders.get(place.folder) is some(above) {
      uploads[place] = Item { path: path_below(above, place.name), entry: :file(id) }
    }
  }

  Plan { folders, items, uploads, gaps }
}

fn folder_paths(chart: Chart) -> Map<Identity, Text> {
  var paths = Map<Identity, Text>()
  paths[chart.top] = ""
  for folder, _ in chart.homes {
    if chart.route(folder) is some(route) { paths[folder] = route.path }
  }

  paths
}

fn lack_of(entry: Entry, chart: Chart, inventory: Inventory) -> Text? {
  match entry {
    :folder(id) if not chart.is_finished(id) =>
      "the run stopped before it had seen all that's in it"
    :file(id) if not inventory.captures.has(id) => "it changed each time that it was read"
    :unreadable(reason) => reason
    else => none
  }
}
