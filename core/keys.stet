// Finds repeated keys in a menu, and later finds an item by its key. A key is stored as just its
// hash and its offset in the menu, and its text is only read when two hashes agree.

import masks
import xxh
import ./refusal { Fault }
import ./span { Span }
import ./syntax { is_value }
import ./values { are_same, form_of }

// `item_end` is where the key's item ends, which is when a plain scan would notice a repeat.
pub data Key { hash: u64, start: Int, item_end: Int }

pub fn expect_key(text: [u8], start: Int) {
  if syntax.peek(text, start) is not '"' | '-' | '0'..='9' {
    fail Fault { at: start, reason: :bad_key }
  }
}

const short_size = 16

// Hashes the string or number at `start`. Spellings of one value all have the same hash.
// Fails if it's anything else.
pub inline fn hash(text: [u8], start: Int, size: Int) -> u64 {
  require size >= 0, 0 <= start <= text.size - size

  if 0 < size <= short_size and start <= text.size - short_size {
    unusual = if text[start] == '"' {
      masks.bitmask_x16(k => text[start + k] == '\\')
    } else {
      masks.bitmask_x16(k => not text[start + k].is_digit())
    }

    if unusual.trailing_zeros() >= size { return hash_short(text[start..], size) }
  }

  hash_any(text, start, size)
}

const byte_masks = concat([[u8(0xff); short_size], [u8(0); short_size]])

// Hashes the first `size` bytes.
inline fn hash_short(bytes: [u8], size: Int) -> u64 {
  require 0 <= size <= short_size <= bytes.size

  low = bytes.load_le64(0) & byte_masks.load_le64(short_size - size)
  high = bytes.load_le64(8) & byte_masks.load_le64(short_size - size + 8)
  a = low ^ 0x9e37_79b9_7f4a_7c15
  b = high ^ 0xc2b2_ae3d_27d4_eb4f
  ((a *% b) ^ a.mul_high(b)) *% 0x9e37_79b9_7f4a_7c15
}

// Hashes a value's usual spelling: a string without escapes, or a whole number in plain digits.
fn hash_any(text: [u8], start: Int, size: Int) -> u64 {
  value = text[start..][..size]
  expect_key(text, start)
  if value.starts_with(`"`) and not value.has('\\') { return hash_bytes(value) }
  if not is_value(value) { fail Fault { at: start, reason: :bad_key } }
  if value[0] == '"' {
    return hash_bytes(concat([`"`, values.unescaped(value), `"`]))
  }

  hash_bytes(values.plain_digits(value, short_size) else values.canonical(value))
}

fn hash_bytes(bytes: [u8]) -> u64 {
  if bytes.size > short_size { return xxh.xxh64(bytes) }

  var padded = [u8(0); short_size]
  padded[..bytes.size].copy_from(bytes)
  hash_short(padded, bytes.size)
}

// Keys that have to differ from one another, in the order that their items ended.
pub type Pending {
  pub readonly keys: List<Key> = [],
  // Each key sets two of these bits, so most short lists are seen to have no repeat without a
  // table.
  seen: u64 = 0,
  may_repeat: Bool = false,
}
  claim every key in @keys { @seen & bits(key.hash) == bits(key.hash) }
  claim @may_repeat or every j in 0..@keys.size {
    every i in 0..j { @keys[i].hash != @keys[j].hash }
  }

// Returns the two bits that stand for a key in a set of 64.
pub inline fn bits(key_hash: u64) -> u64 {
  (u64(1) << Int(key_hash >> 58)) | (u64(1) << Int((key_hash >> 52) & 63))
}

pub fn Pending.new() -> Pending { Pending {} }

pub inline fn Pending.add(edit self, key: Key) {
  claim @keys == old @keys + [key]

  own = bits(key.hash)
  @may_repeat = @may_repeat | (@seen & own == own)
  @seen |= own
  @keys.push(key)
}

// Forgets the keys, unless one is repeated.
pub inline fn Pending.finish(edit self, menu: [u8]) fails Repeat {
  require (@keys.last()?.start else 0) <= menu.size
  claim if succeeds { are_distinct(old @keys, menu) and @keys.is_empty() }

  if @may_repeat { _ = Table.of(@keys, menu) }
  @keys.clear()
  @seen = 0
  @may_repeat = false
}

// Two keys are the same if their hashes agree, and both ways of comparing values say so. That those
// three never disagree about equal keys is only tested.
pub spec fn is_repeat(first: Key, second: Key, menu: [u8]) -> Bool {
  first.start != second.start
    and first.hash == second.hash
    and are_same(key_text(first, menu), key_text(second, menu))
    and form_at(first, menu) == form_at(second, menu)
}

pub spec fn key_text(key: Key, menu: [u8]) -> [u8] {
  is_scanned = 0 <= key.start <= menu.size and text_at(menu, key.start) returns _
  if is_scanned { text_at(menu, key.start) } else { [] }
}

pub spec fn form_at(key: Key, menu: [u8]) -> [u8] { form_of(key_text(key, menu)) }

pub spec fn are_distinct(keys: [Key], menu: [u8]) -> Bool {
  every j in 0..keys.size {
    every i in 0..j { not is_repeat(keys[i], keys[j], menu) }
  }
}

// The second use of a key.
pub data Repeat { key: Key }

// A key that finds this many slots taken goes in `overflow`, so keys that were made to collide
// can't make a search take long.
const max_probes = 16
const prefetch_distance = 12

// A slot has a key's offset in its low bits, and part of its hash in the rest. An empty one is 0.
pub type Table {
  slots: List<u64>,
  index_shift: Shift,
  offset_bits: Shift,
  // Finds an offset by the key's canonical form.
  overflow: Map<List<u8>, Int> = Map(),
}

type Shift = Int where 0 <= it < 64

spec fn Table.slot(self, key_hash: u64, probe: Int) -> u64 {
  @slots.get(Int(key_hash >> @index_shift) + probe) else 0
}

// Whether a search for the key would reach it, in a slot or else in the overflow.
pub spec fn Table.holds(self, key: Key, form: [u8]) -> Bool {
  0 < key.start
    and u64(key.start) >> @offset_bits == 0
    and ((any probe in 0..max_probes {
      @slot(key.hash, probe) == @tag(key.hash) | u64(key.start)
        and every earlier in 0..probe { @slot(key.hash, earlier) != 0 }
    })
      or ((every probe in 0..max_probes { @slot(key.hash, probe) != 0 })
        and @overflow.get(form) == key.start))
}

pub fn Table.of(keys: [Key], menu: [u8]) -> Table fails Repeat {
  require (keys.last()?.start else 0) <= menu.size
  claim if succeeds {
    every key in keys { result.holds(key, form_at(key, menu)) }
  }

  claim if succeeds { are_distinct(keys, menu) }

  index_bits = u64(keys.size).bit_width() + 1
  var table = Table {
    slots: List.filled((1 << index_bits) + max_probes, 0),
    index_shift: 64 - index_bits,
    offset_bits: u64(menu.size).bit_width(),
  }

  for position, key in keys {
    // The table holds each earlier key, so `add` would refuse a repeat of one.
    invariant every added in keys[..position] { table.holds(added, form_at(added, menu)) }

    if keys.get(position + prefetch_distance) is some(later) {
      table.slots.prefetch(Int(later.hash >> table.index_shift))
    }

    if not table.add(key, menu) { fail Repeat { key } }
  }

  table
}

// Returns false if the table has the key already.
inline fn Table.add(edit self, key: Key, menu: [u8]) -> Bool {
  require 0 < key.start <= menu.size
  proved require u64(menu.size) >> @offset_bits == 0
  claim if result { @holds(key, form_at(key, menu)) }
  claim every other: Key {
    if (old self).holds(other, form_at(other, menu)) { @holds(other, form_at(other, menu)) }
  }

  claim every other: Key {
    if (old self).holds(other, form_at(other, menu)) and is_repeat(other, key, menu) { not result }
  }

  tag = @tag(key.hash)
  proof slot_gives_offset(key.hash, @offset_bits)
  for probe, edit slot in @slots[Int(key.hash >> @index_shift)..][..max_probes] {
    invariant every earlier in 0..probe { (old self).slot(key.hash, earlier) != 0 }
    invariant every other: Key {
      if (old self).holds(other, form_at(other, menu)) and is_repeat(other, key, menu) {
        every earlier in 0..probe { (old self).slot(key.hash, earlier) != tag | u64(other.start) }
      }
    }

    if slot == 0 {
      slot = tag | u64(key.start)
      return true
    }

    if (slot ^ tag) >> @offset_bits == 0
        and values.same(text_at(menu, Int(slot ^ tag)), text_at(menu, key.start)) {
      return false
    }
  }

  @overflow.get_or_insert(values.canonical(text_at(menu, key.start)), key.start) == key.start
}

// The index comes from the hash's top bits, so the tag takes the low ones.
inline fn Table.tag(self, key_hash: u64) -> u64 { key_hash <<% @offset_bits }

// A slot is a tag and an offset, and gives that offset back to a key with the same hash.
proof fn slot_gives_offset(key_hash: u64, offset_bits: Shift) {
  spec tag = key_hash <<% offset_bits
  claim every offset: u64 {
    if offset >> offset_bits == 0 { (tag | offset) ^ tag == offset }
  } by bits
}

// Returns the key that starts at `start`.
pub fn text_at(text: [u8], start: Int) -> [u8] {
  from text
  require 0 <= start <= text.size

  text[start..syntax.skip_value(text, start) catch _ { panic("the key has been scanned") }]
}

// Returns the menu's offset of the key that equals `value`. The menu is gone by now, so `is_at`
// says whether the key at an offset is the one. It's last called with the offset that's returned.
pub fn Table.find(self, text: [u8], value: Span, is_at: fn(Int) -> Bool) -> Int? {
  require 0 <= value.start <= value.end <= text.size, is_value(value.of(text))
  claim if succeeds and result is some(offset) { is_at(offset) }
  claim if succeeds and result is none {
    every key: Key {
      not (key.hash == hash(text, value.start, value.size())
        and @holds(key, form_of(value.of(text)))
        and is_at(key.start))
    }
  }

  key_hash = hash(text, value.start, value.size())
  tag = @tag(key_hash)
  proof slot_gives_offset(key_hash, @offset_bits)
  for probe, slot in @slots[Int(key_hash >> @index_shift)..][..max_probes] {
    invariant every earlier in 0..probe {
      @slot(key_hash, earlier) != 0
        and ((@slot(key_hash, earlier) ^ tag) >> @offset_bits != 0
          or not is_at(Int(@slot(key_hash, earlier) ^ tag)))
    }

    if slot == 0 { return none }
    if (slot ^ tag) >> @offset_bits == 0 and is_at(Int(slot ^ tag)) { return Int(slot ^ tag) }
  }

  offset = try @overflow.get(values.canonical(value.of(text)))
  if is_at(offset) { offset } else { none }
}
