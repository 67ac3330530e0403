// Reads a tree back from a test's disk.
import file_details
import io
import system
import ./entries { Details, details_of }

// Both have each path below the folder. Only a regular file has contents. A record isn't UTF-8, so
// bytes are decoded as in a name, which loses none.
pub data Snapshot { contents: Map<Text, Text?>, details: Map<Text, Details> }

pub fn snapshot(folder: Path) -> Snapshot {
  top = io.Folder.open_to_read(folder)
  var found = Snapshot { contents: Map(), details: Map() }
  for entry in top.walk("", _ => true) {
    path = entry.name
    metadata = file_details.metadata_in(top, path) else panic("it was just listed")
    found.details[path] = details_of(metadata)
    found.contents[path] = if metadata.kind is :file {
      some(system.decode_file_name(top.read(path)))
    } else {
      none
    }
  }

  found
}
