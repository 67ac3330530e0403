const sample = """
  32 2 254:0 / / rw,relatime - ext4 /dev/sda1 rw
  3 32 0:51 / /mnt/a\\040-\\040ext4 rw shared:7 master:1 - nfs4 files:/tickets rw
  40 32 0:52 / /mnt/b rw - fuse.sshfs files:/tickets rw
  """

test "a local disk is trusted" { check_is_trusted(sample, 32) }

test "a network mount isn't trusted, and nor is one that isn't listed" {
  expect kind_of(sample, 3) == "nfs4"
  expect check_is_trusted(sample, each(3, 40, 4)) fails error.Error { .. }
}

test "whatever a mount's kind is called, that's what it's judged by" (name: Text) {
  kind = name.replace(" ", "\\040").replace("\n", "\\012")
  expect kind_of("{sample}\n5 32 0:53 / /mnt/ext4 rw - {kind} ext4 rw\n", 5) == kind
}
