const ms = 1_000_000

// The run began at 5,000 ms, and it's now 9,000 ms.
fn is_new_if_born(born: Int?) -> Bool {
  is_new(Identity { device: 1, inode: 7, born }, 5000 * ms, 9000 * ms)
}

test is_new_if_born {
  none            => false
  Int.min_value() => false
  4999 * ms       => false
  5000 * ms       => false
  5010 * ms       => false
  5011 * ms       => true
  9000 * ms       => true
  9000 * ms + 1   => false
  Int.max_value() => false
}
