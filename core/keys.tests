import json
import random
import /tests/generate { escaped }

fn hash_of(key: Str, margin: Int) -> u64 { hash(key + ",".repeat(margin), 0, key.size) }

test "every spelling of a key has one hash" {
  spellings = each(
    ["100", "1e2", "100.0", "0.1E+3"],
    ["0", "-0", "0.0e5"],
    ["-5", "-5.0", "-0.5e1"],
    ["1000000000000000", "1e15", "1000000000000000.0", "10e14"],
    ["10000000000000000", "1e16"],
    [`"ก1"`, `"\u0e011"`, `"\u0E01\u0031"`],
    [`"ผัดกะเพรา/"`, `"\u0e1cัดกะเพรา\/"`],
  )

  for key in spellings {
    expect hash_of(key, 0) == hash_of(spellings[0], short_size)
    expect hash_of(key, short_size) == hash_of(spellings[0], short_size)
  }
}

// Returns one of a few keys in any spelling, so that two of them are often equal.
fn any_key(edit rng: random.Rng, is_number: Bool) -> Text {
  if is_number {
    (digits, zeros, places) = (["1", "12", "105"][rng.below(3)], rng.below(3), rng.below(3))
    exponent = [0, 0, 1, -1, 14, 15, -7][rng.below(7)] - zeros
    whole = digits + "0".repeat(zeros + if rng.chance(0.3) { max(exponent, 0) } else { 0 })
    power = exponent + zeros - (whole.size - digits.size)
    return (if rng.chance(0.1) { "-" } else { "" })
      + whole
      + (if places == 0 { "" } else { "." + "0".repeat(places) })
      + (if power == 0 { "" } else { "e{power}" })
  }

  // Its size is around that of a short key.
  characters =
    List.filled_by(2, _ => ["ก", "/", "🌶", "\n"][rng.below(4)]) + ["a".repeat(8 + rng.below(2))]
  `"`
    + characters
      .map(text => {
        quoted = json.quote(text)
        inside = quoted[1..quoted.size - 1]
        if rng.chance(0.5) { escaped(inside, rng.chance(0.5)).replace("/", `\/`) } else { inside }
      })
      .join("")
    + `"`
}

// The proofs about the table take this for granted.
test "the hash and both comparisons agree with the standard library about which keys are equal" (
  seed: u64,
) {
  var rng = random.new(seed)
  spellings = List.filled_by(30, _ => any_key(edit rng, seed % 2 == 0))
  for a in spellings {
    for b in spellings {
      are_equal = match (json.parse(a).tree(), json.parse(b).tree()) {
        (:number(x), :number(y)) => x.compare(y) == 0
        (x, y) => x == y
      }

      expect values.same(a, b) == are_equal
      expect (values.canonical(a) == values.canonical(b)) == are_equal
      expect (hash_of(a, 0) == hash_of(b, short_size)) == are_equal
    }
  }
}

// Lays the numbers out as a menu would. With `spread` 0, all of their hashes collide.
fn keys_of(numbers: [u8], spread: u64) -> (Text, List<Key>) {
  var menu = "[", keys = List<Key>()
  for number in numbers {
    key_hash = hash_of("{number}", 0) *% spread
    keys.push(Key { hash: key_hash, start: menu.size, item_end: menu.size })
    menu.add("{number},")
  }

  (menu, keys)
}

test "the first repeat is found, even if all hashes collide" (numbers: List<u8>) {
  (menu, keys) = keys_of(List.filled_by(each(0, 2 * max_probes), n => u8(n)) + numbers, each(0, 1))
  var pending = Pending(), seen = Set<List<u8>>()
  for key in keys { pending.add(key) }
  match keys.first_where(key => not seen.add(text_at(menu, key.start))) {
    some(repeated) => expect pending.finish(menu) fails Repeat { key: repeated }
    none => expect pending.finish(menu) succeeds
  }
}

test "a key is found where it was, in a slot or in the overflow" {
  (menu, keys) = keys_of([7, 8, 9], 1)
  var table = Table.of(keys[..2], menu)
  find = Span { start: 0, end: 3 }
  expect table.find("8.0", find, at => text_at(menu, at) == "8".bytes) == keys[1].start
  expect table.find("9.0", find, at => text_at(menu, at) == "9".bytes) is none

  table.slots.fill(keys[0].hash | 1)
  expect table.add(keys[2], menu)
  expect table.find("9.0", find, at => at == keys[2].start) == keys[2].start
}
