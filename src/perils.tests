import random

test "fire chars at most the last quarter of a book" (size: u8, seed: Int) {
  var rng = random.new(seed)
  struck = Peril.fire.strike(size, edit rng)
  expect struck.is_sorted() and struck.count(is_struck => is_struck) * 4 <= size
}

test "mice eat words in a row, and damp takes about one in twenty" {
  var rng = random.new(1)
  eaten = Peril.mice.strike(2000, edit rng)
  expect eaten.has(true)
  for place in 1..1999 {
    expect not eaten[place] or eaten[place - 1] or eaten[place + 1]
  }

  expect 70 <= Peril.damp.strike(2000, edit rng).count(is_struck => is_struck) <= 130
}
