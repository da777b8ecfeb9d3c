import random

test "changing any one byte changes the checksum" {
  var bytes = List.filled(2 * block_size + 70, each(u8(0), ' '))
  var seen = Set.of([of(bytes)])
  for at in 0..bytes.size {
    bytes[at] ^= 1
    expect seen.add(of(bytes))
    bytes[at] ^= 1
  }
}

test "swapping two words, stripes, blocks or parts changes the checksum" {
  size = each(8, stripe_size, block_size, part_size)
  var rng = random.new(1)
  first = rng.bytes(size)
  second = rng.bytes(size)
  rest = List.filled(block_size, u8(0))
  expect of(concat([first, second, rest])) != of(concat([second, first, rest]))
}
