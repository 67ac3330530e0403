// Refuses a source whose moves could go unnoticed. On a network or FUSE mount, Linux reports only
// the changes that this machine makes, and some file systems don't keep inode numbers steady.
import error

const trusted_kinds: List<Str> = [
  "bcachefs", "btrfs", "ext2", "ext3", "ext4", "f2fs", "overlay", "tmpfs", "xfs", "zfs",
]

// `mount_table` is the text of /proc/self/mountinfo.
pub fn check_is_trusted(mount_table: Str, mount: Int) {
  // Just the kinds that README.md names are accepted. They're spelled out again here, so that a
  // slip in the list above can't let another through.
  claim succeeds
    == (kind_of(mount_table, mount) is some(
      "ext2" | "ext3" | "ext4" | "xfs" | "btrfs" | "zfs" | "f2fs" | "bcachefs" | "tmpfs" | "overlay"
    ))

  kind =
    kind_of(mount_table, mount) else fail error.other("can't tell what the source is stored on")
  if not trusted_kinds.has(kind) {
    fail error.other("moves on {kind} may go unnoticed, so run this where the disk is local")
  }
}

// An overlay gives a file of a lower layer a new time of birth when it's first written to or moved.
pub fn keeps_births(mount_table: Str, mount: Int) -> Bool {
  kind_of(mount_table, mount) != "overlay"
}

// On these kinds, writing a page back to the disk also makes it read-only in every memory map. The
// next edit through one is then noticed by Linux, which sets the file's times.
pub fn protects_synced_pages(mount_table: Str, mount: Int) -> Bool {
  kind_of(mount_table, mount)
    is some("bcachefs" | "btrfs" | "ext2" | "ext3" | "ext4" | "f2fs" | "xfs")
}

// A line begins with the mount's number, and its kind follows a lone dash.
fn kind_of(mount_table: Str, mount: Int) -> Str? {
  line = try mount_table.split('\n').first_where(each => each.starts_with("{mount} "))
  (try line.cut_text(" - ").1).cut(' ').0
}
