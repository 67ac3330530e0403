import system
import ./samples { id, old_details }

fn sample() -> Record {
  file = FileFacts {
    size: 9,
    details: old_details,
    stored: Details { ..old_details, user: 0 },
    stamp: old_details.modified,
  }

  odd_name = system.decode_file_name([10, '"', 0xff])
  members: List<Member> = [
    Member { key: key_of(id(2), id(1), true), paths: ["جديد"], file: none },
    Member { key: none, paths: [odd_name, "جديد/note"], file },
  ]

  Record { top_inode: 1, top_born: 0, members }
}

test "a record reads back as it was written" { expect Record.decode(sample().encode()) == sample() }

test "a record with any bit flipped, or cut short anywhere, or with more after it, isn't read" {
  saved = sample().encode()
  for at in 0..saved.size {
    expect Record.decode(saved[..at]) is none
    for bit in 0..8 {
      var damaged = copy saved
      damaged[at] ^= u8(1 << bit)
      expect Record.decode(damaged) is none
    }
  }

  expect Record.decode(saved + saved) is none
}

test "a key outlasts a restart that renumbers the devices, but not a reuse of its inode" {
  (file, top) = (id(2), id(1))
  key = key_of(file, top, false)
  expect key is not none
  expect key_of(Identity { ..file, device: 9 }, Identity { ..top, device: 9 }, false) == key
  expect key_of(Identity { ..file, born: 1 }, top, false) != key
  expect key_of(Identity { ..file, born: none }, top, false) is none
}
