const second = 1_000_000_000

fn born_at(born: Int?) -> Identity { Identity { device: 1, inode: 7, born } }

test "an old entry is closed at once" {
  var pins = Pins.new<Text>()
  pins.close_or_hold(born_at(second), "old", 9 * second)
  expect pins.count() == 0
}

test "a young entry is held until it's over a second old" {
  var pins = Pins.new<Text>()
  pins.close_or_hold(born_at(9 * second), "young", 9 * second)
  pins.close_old(10 * second)
  expect pins.count() == 1
  pins.close_old(10 * second + 1)
  expect pins.count() == 0
}

test "an entry with no birth time, or one in the future, stays held" {
  var pins = Pins.new<Text>()
  pins.close_or_hold(born_at(none), "unknown", 9 * second)
  pins.close_or_hold(born_at(Int.max_value()), "future", 9 * second)
  pins.close_old(9000 * second)
  expect pins.count() == 2
}
