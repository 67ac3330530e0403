// The destination while the copy is being made. Each file's contents wait there as a numbered
// piece.
import file_details
import io

pub type Workshop { folder: io.Folder, pieces: io.Folder }

// Fails if anything is at `path`. The folder is private, since tickets hold customers' data.
pub fn Workshop.create(path: Path) -> Workshop {
  file_details.make_folder(path, 0o700)
  folder = io.Folder.open_to_edit(path)
  folder.make_folders("work/pieces", durable: false)
  pieces = folder.subfolder("work/pieces")
  Workshop { folder, pieces }
}

pub fn Workshop.create_piece(self, number: Int) -> io.File {
  @pieces.create_new("{number}", none, mode: 0o600)
}

pub fn Workshop.discard_piece(self, number: Int) { @pieces.remove("{number}", durable: false) }
