// Finds repeated keys in a menu, and later finds an item by its key. A key is stored as just its
// hash and its offset in the menu, and its text is only read when two hashes agree.

import masks
import xxh
import ./refusal { Fault }
import ./span { Span }
import ./syntax
import ./values

// `item_end` is where the key's item ends, which is when a plain scan would notice a repeat.
pub data Key { hash: u64, start: Int, item_end: Int }

pub fn expect_key(text: [u8], start: Int) {
  if syntax.peek(text, start) is not '"' | '-' | '0'..='9' {
    fail Fault { at: start, reason: :bad_key }
  }
}

const short_size = 16

// Hashes the string or number at `start`. Spellings of one value all have the same hash.
// Fails if it's anything else.
pub inline fn hash(text: [u8], start: Int, size: Int) -> u64 {
  require size >= 0, 0 <= start <= text.size - size

  if 0 < size <= short_size and start <= text.size - short_size {
    unusual = if text[start] == '"' {
      masks.bitmask_x16(k => text[start + k] == '\\')
    } else {
      masks.bitmask_x16(k => not text[start + k].is_digit())
    }

    if unusual.trailing_zeros() >= size { return hash_short(text[start..], size) }
  }

  hash_any(text, start, size)
}

const byte_masks = concat([[u8(0xff); short_size], [u8(0); short_size]])

// Hashes the first `size` bytes.
inline fn hash_short(bytes: [u8], size: Int) -> u64 {
  require 0 <= size <= short_size <= bytes.size

  low = bytes.load_le64(0) & byte_masks.load_le64(short_size - size)
  high = bytes.load_le64(8) & byte_masks.load_le64(short_size - size + 8)
  a = low ^ 0x9e37_79b9_7f4a_7c15
  b = high ^ 0xc2b2_ae3d_27d4_eb4f
  ((a *% b) ^ a.mul_high(b)) *% 0x9e37_79b9_7f4a_7c15
}

// Hashes a value's usual spelling: a string without escapes, or a whole number in plain digits.
fn hash_any(text: [u8], start: Int, size: Int) -> u64 {
  value = text[start..][..size]
  expect_key(text, start)
  if value.starts_with(`"`) and not value.has('\\') { return hash_bytes(value) }
  if not syntax.is_value(value) { fail Fault { at: start, reason: :bad_key } }
  if value[0] == '"' {
    return hash_bytes(concat([`"`, values.unescaped(value), `"`]))
  }

  hash_bytes(values.plain_digits(value, short_size) else values.canonical(value))
}

fn hash_bytes(bytes: [u8]) -> u64 {
  if bytes.size > short_size { return xxh.xxh64(bytes) }

  var padded = [u8(0); short_size]
  padded[..bytes.size].copy_from(bytes)
  hash_short(padded, bytes.size)
}

// Keys that have to differ from one another, in the order that their items ended.
pub type Pending {
  pub readonly keys: List<Key> = [],
  // Each key sets two of these bits, so most short lists are seen to have no repeat without a
  // table.
  seen: u64 = 0,
  may_repeat: Bool = false,
}

// Returns the two bits that stand for a key in a set of 64.
pub inline fn bits(key_hash: u64) -> u64 {
  (u64(1) << Int(key_hash >> 58)) | (u64(1) << Int((key_hash >> 52) & 63))
}

pub fn Pending.new() -> Pending { Pending {} }

pub inline fn Pending.add(edit self, key: Key) {
  own = bits(key.hash)
  @may_repeat = @may_repeat | (@seen & own == own)
  @seen |= own
  @keys.push(key)
}

// Forgets the keys, unless one is repeated.
pub inline fn Pending.finish(edit self, menu: [u8]) fails Repeat {
  require (@keys.last()?.start else 0) <= menu.size

  if @may_repeat { _ = Table.of(@keys, menu) }
  @keys.clear()
  @seen = 0
  @may_repeat = false
}

// The second use of a key.
pub data Repeat { key: Key }

// A key that finds this many slots taken goes in `overflow`, so keys that were made to collide
// can't make a search take long.
const max_probes = 16
const prefetch_distance = 12

// A slot has a key's offset in its low bits, and part of its hash in the rest. An empty one is 0.
pub type Table {
  slots: List<u64>,
  index_shift: Shift,
  offset_bits: Shift,
  // Finds an offset by the key's canonical form.
  overflow: Map<List<u8>, Int> = Map(),
}

type Shift = Int where 0 <= it < 64

pub fn Table.of(keys: [Key], menu: [u8]) -> Table fails Repeat {
  require (keys.last()?.start else 0) <= menu.size

  index_bits = u64(keys.size).bit_width() + 1
  var table = Table {
    slots: List.filled((1 << index_bits) + max_probes, 0),
    index_shift: 64 - index_bits,
    offset_bits: u64(menu.size).bit_width(),
  }

  for position, key in keys {
    if keys.get(position + prefetch_distance) is some(later) {
      table.slots.prefetch(Int(later.hash >> table.index_shift))
    }

    if not table.add(key, menu) { fail Repeat { key } }
  }

  table
}

// Returns false if the table has the key already.
inline fn Table.add(edit self, key: Key, menu: [u8]) -> Bool {
  require key.start <= menu.size

  tag = @tag(key.hash)
  for edit slot in @slots[Int(key.hash >> @index_shift)..][..max_probes] {
    if slot == 0 {
      slot = tag | u64(key.start)
      return true
    }

    if (slot ^ tag) >> @offset_bits == 0
        and values.same(text_at(menu, Int(slot ^ tag)), text_at(menu, key.start)) {
      return false
    }
  }

  @overflow.get_or_insert(values.canonical(text_at(menu, key.start)), key.start) == key.start
}

// The index comes from the hash's top bits, so the tag takes the low ones.
inline fn Table.tag(self, key_hash: u64) -> u64 { key_hash <<% @offset_bits }

// Returns the key that starts at `start`.
pub fn text_at(text: [u8], start: Int) -> [u8] {
  from text
  require 0 <= start <= text.size

  text[start..syntax.skip_value(text, start) catch _ { panic("the key has been scanned") }]
}

// Returns the menu's offset of the key that equals `value`. The menu is gone by now, so `is_at`
// says whether the key at an offset is the one.
pub fn Table.find(self, text: [u8], value: Span, is_at: fn(Int) -> Bool) -> Int? {
  require 0 <= value.start <= value.end <= text.size, syntax.is_value(value.of(text))

  key_hash = hash(text, value.start, value.size())
  tag = @tag(key_hash)
  for slot in @slots[Int(key_hash >> @index_shift)..][..max_probes] {
    if slot == 0 { return none }
    if (slot ^ tag) >> @offset_bits == 0 and is_at(Int(slot ^ tag)) { return Int(slot ^ tag) }
  }

  @overflow.get(values.canonical(value.of(text)))
}
