fn hash_of(key: Str, margin: Int) -> u64 { hash(key + ",".repeat(margin), 0, key.size) }

test "every spelling of a key has one hash" {
  spellings = each(
    ["100", "1e2", "100.0", "0.1E+3"],
    ["0", "-0", "0.0e5"],
    ["-5", "-5.0", "-0.5e1"],
    ["1000000000000000", "1e15", "1000000000000000.0", "10e14"],
    ["10000000000000000", "1e16"],
    [`"ก1"`, `"\u0e011"`, `"\u0E01\u0031"`],
    [`"ผัดกะเพรา/"`, `"\u0e1cัดกะเพรา\/"`],
  )

  for key in spellings {
    expect hash_of(key, 0) == hash_of(spellings[0], short_size)
    expect hash_of(key, short_size) == hash_of(spellings[0], short_size)
  }
}

// Lays the numbers out as a menu would. With `spread` 0, all of their hashes collide.
fn keys_of(numbers: [u8], spread: u64) -> (Text, List<Key>) {
  var menu = "[", keys = List<Key>()
  for number in numbers {
    key_hash = hash_of("{number}", 0) *% spread
    keys.push(Key { hash: key_hash, start: menu.size, item_end: menu.size })
    menu.add("{number},")
  }

  (menu, keys)
}

test "the first repeat is found, even if all hashes collide" (numbers: List<u8>) {
  (menu, keys) = keys_of(List.filled_by(each(0, 2 * max_probes), n => u8(n)) + numbers, each(0, 1))
  var pending = Pending(), seen = Set<List<u8>>()
  for key in keys { pending.add(key) }
  match keys.first_where(key => not seen.add(text_at(menu, key.start))) {
    some(repeated) => expect pending.finish(menu) fails Repeat { key: repeated }
    none => expect pending.finish(menu) succeeds
  }
}

test "a key is found where it was, in a slot or in the overflow" {
  (menu, keys) = keys_of([7, 8, 9], 1)
  var table = Table.of(keys[..2], menu)
  find = Span { start: 0, end: 3 }
  expect table.find("8.0", find, at => text_at(menu, at) == "8".bytes) == keys[1].start
  expect table.find("9.0", find, at => text_at(menu, at) == "9".bytes) is none

  table.slots.fill(keys[0].hash | 1)
  expect table.add(keys[2], menu)
  expect table.find("9.0", find, at => at == keys[2].start) == keys[2].start
}
