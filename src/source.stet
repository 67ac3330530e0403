// What the chase needs of the tree that it copies. Anything there may change between two calls.
import error
import io
import system { FileTime, FsError }
import unix { Change }
import ./entries { Details, Entry, Identity }

// Tells one state of a file's contents from another. A move changes neither field.
pub data Version { size: Int, modified: FileTime }

pub type Sighting =
  | folder(Identity, Details)
  | file(Identity, Details, Version)
  | other(Entry)
  | nothing

// An FsError concerns one entry, and the chase goes on. The other failures end it.
pub trait Source {
  top(self) -> Identity

  // Watches whichever folder has this path just now, and returns the watch's number.
  watch(edit self, path: Str) -> Int fails FsError | error.Error

  // Ends a watch. The events that it has already reported are still to come.
  unwatch(edit self, number: Int)

  // Returns a mark of a folder's state, which any later change to the names in it will change. If
  // it's watched, every earlier change has been reported. There's none if that can't be promised,
  // or if the folder isn't at this path.
  folder_stamp(edit self, path: Str, id: Identity) -> FileTime?

  // Opens whichever folder has this path just now. Later calls stay with it wherever it moves.
  enter(edit self, path: Str) -> (Identity, Details) fails FsError

  // Returns the names in the entered folder. One that comes or goes meanwhile may be left out.
  list(edit self) -> List<Text> fails FsError

  // Looks at a name in the entered folder. No other entry will ever have an identity that this
  // returns. A file stays open until the next look.
  look(edit self, name: Str) -> Sighting fails FsError | error.Error

  // Whether a file that has just been seen is sure to have been born after the run began.
  is_new(self, id: Identity) -> Bool

  // Returns a mark of the open file's state, which any later edit will change, even one that keeps
  // its size and time. There's none if that can't be promised. `name` is from the last look,
  // and `known` is a stamp that this file was given before, which may save some work.
  stamp(edit self, name: Str, known: FileTime?) -> FileTime? fails FsError

  // These two are about the open file. A read returns its size, which is 0 at the end.
  read(edit self, at: Int, edit into: [u8]) -> Int fails FsError
  version(edit self) -> Version fails FsError

  // Returns the events since the last call. They include every change to the entered folder that
  // an earlier call could have seen, or else they say that events were lost.
  catch_up(edit self) -> List<Change> fails io.Error | error.Error
}
