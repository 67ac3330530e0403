import system { OpenFile }
import unix { FileIdentity }

// Adds what Linux tells and the fake disk doesn't, which is an entry's mount and time of birth.
pub shared type Births { pub by_inode: Map<Int, Int> = Map(), pub bind_mounted: Set<Int> = Set() }

pub Births is FileInfo {
  fn id_of(self, handle: OpenFile) -> FileInfo.id_of {
    :ok(metadata) = FileInfo.stat_of(handle) else return :failed(:other)
    :ok(FileIdentity {
      mount: if @bind_mounted.has(metadata.inode) { 2 } else { 1 },
      created: @by_inode.get(metadata.inode) else long_ago,
    })
  }

  forward stat,
    stat_of,
    open_parent,
    read_folder,
    read_names,
    read_link_in,
    disk_space,
    get_attribute,
    read_attributes,
    check_access,
    has_writer_in,
    real_path_of,
    take_cause,
    forget_causes,
    are_new_files_private
}

pub const long_ago = 1_000_000_000
