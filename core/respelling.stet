// Recognizes in vectors the commonest way that an app respells a value: by escaping its Thai text.

// The text comes from outside, so no index or sum here may fail.
must only panic explicitly

import masks
import cpu/simd512
import ./grammar { byte_at }
import ./vectors { common_size, fits, width }

// Returns the size of the value at `at` in `edited`, if it's the value of this size at `start` in
// `view`, with perhaps some of its three-byte characters escaped. Thai's are all of that size. It
// returns 0 if it isn't sure. The view's value has to be valid.
pub inline fn same_value_size(view: [u8], start: Int, size: u16, edited: [u8], at: Int) -> Int {
  claim if result != 0 and is_whole(view, start, size) {
    is_respelled(view, start, start + size, edited, at, at + result)
  }

  if not (fits(view, start) and fits(edited, at)) { return 0 }

  if common_size(view[start..], edited[at..]) >= size {
    // A number may have gone on.
    return if size < width and (edited[at + size] <= ',' or edited[at + size] == '}') {
      size
    } else {
      mixed_size(view, start, size, edited, at)
    }
  }

  if view[start] == '"' and edited.load_le16(at) == u16('"') | (u16('\\') << 8) {
    var old_at = start + 1, new_at = at + 1, left = Int(size) - 2
    while fits(view, old_at) and fits(edited, new_at) {
      matched = escaped_size(view[old_at..], edited[new_at..])
      if left <= 3 * escapes_per_vector {
        if 0 <= left
            and 2 * left <= matched
            and edited[new_at + 2 * left] == '"'
            and left % 3 == 0 {
          proof add_escapes(view, start, old_at, edited, at, new_at, left / 3)
          return 2 * Int(size) - 2
        }

        break
      }

      if matched < 6 * escapes_per_vector { break }
      proof add_escapes(view, start, old_at, edited, at, new_at, escapes_per_vector)
      old_at += 3 * escapes_per_vector
      new_at += 6 * escapes_per_vector
      left -= 3 * escapes_per_vector
    }
  }

  mixed_size(view, start, size, edited, at)
}

// Takes turns at passing over bytes that are the same, and characters that are escaped.
simd fn mixed_size(view: [u8], start: Int, size: u16, edited: [u8], at: Int) -> Int {
  require 0 <= start < view.size, 0 <= at <= edited.size
  claim if result != 0 and is_whole(view, start, size) {
    is_respelled(view, start, start + size, edited, at, at + result)
  }

  simd512.enable()
  var old_at = start, new_at = at
  while view[start] == '"' and fits(view, old_at) and fits(edited, new_at) {
    // What's been passed over so far is the old text, with perhaps some of it escaped.
    invariant start <= old_at and is_respelled(view, start, old_at, edited, at, new_at)

    // It stays inside the old string.
    invariant not is_whole(view, start, size) or old_at < start + size

    common = common_size(view[old_at..], edited[new_at..])
    left = start + size - old_at
    proof add_same(view, start, old_at, edited, at, new_at, max(min(common, left), 0))
    if common >= left { return new_at + left - at }

    escapes = min(escaped_size(view[old_at..], edited[new_at..]) / 6, escapes_per_vector)
    if common + escapes == 0 { break }
    proof add_escapes(view, start, old_at, edited, at, new_at, escapes)
    prove escapes == 0 or (common == 0 and is_escape_of(view[old_at..], 0, edited[new_at..], 0))

    prove if is_whole(view, start, size) and escapes > 0 { 3 * escapes < left } by {
      prove (left - 1) / 3 >= escapes or is_lead(byte_at(view, old_at + 3 * ((left - 1) / 3)))
    }

    old_at += common + 3 * escapes
    new_at += common + 6 * escapes
  }

  0
}

const escapes_per_vector = width / 6

// Makes a table with a value for each byte of a run of escapes such as \u0e01. The values go up by
// `step` from one escape to the next.
fn for_each_place(values: [u8; 6], step: u8 = 0) -> [u8; width] {
  var table = [u8(0); width]
  for k in 0..6 * escapes_per_vector {
    table[k] = u8.of(Int(values[k % 6]) + Int(step) * (k / 6)) else panic("a table has bytes")
  }

  table
}

// A digit's bits come from these two offsets in the characters' UTF-8. The other tables are masks.
const first = for_each_place([0, 0, 0, 1, 1, 2], step: 3)
const second = for_each_place([2, 2, 2, 2, 2, 2], step: 3)
const low_bits = for_each_place([0, 0, 0x0f, 0, 0, 0x0f])
const middle_bits = for_each_place([0, 0, 0, 0x0f, 0, 0])
const upper_half = for_each_place([0, 0, 0, 0, 0x0c, 0])
const lower_half = for_each_place([0, 0, 0, 0, 0x03, 0])
const digit_mask = for_each_place([0, 0, 0xff, 0xff, 0xff, 0xff])
const marks = for_each_place(['\\', 'u', 0, 0, 0, 0])
const lead_mask = for_each_place([0xf0, 0, 0, 0, 0, 0])

const hex_digits: [u8; 16] = [
  '0', '1', '2', '3', '4', '5', '6', '7', '8', '9', 'a', 'b', 'c', 'd', 'e', 'f',
]

// Returns how many bytes of `escaped` agree with the escapes of the three-byte characters that
// `text` starts with. Only the first `escapes_per_vector` of them count.
inline fn escaped_size(text: [u8], escaped: [u8]) -> Int {
  require text.size >= width, escaped.size >= width
  claim every n in 0..escapes_per_vector {
    6 * n + 6 > result or is_escape_of(text, 3 * n, escaped, 6 * n)
  }

  var bytes = [u8(0); 32], wrong = [u8(0); width]
  for k in 0..32 { bytes[k] = text[k] }

  for k in 0..width {
    wrong[k] = difference(k, bytes[first[k]], bytes[second[k]], escaped[k])
  }

  prove every n in 0..escapes_per_vector {
    if every k in 6 * n..6 * n + 6 { wrong[k] == 0 } { is_escape_of(text, 3 * n, escaped, 6 * n) }
  } by {
    six_lanes_agree(text, escaped, n)
  }

  masks.bitmask_x64(k => wrong[k] != 0).trailing_zeros()
}

// Returns 0 if `byte` is right for its place in a run of escapes, given two bytes of the character.
inline fn difference(k: masks.Lane64, a: u8, b: u8, byte: u8) -> u8 {
  digit = (a & low_bits[k])
    | ((a >> 2) & middle_bits[k])
    | ((a <<% 2) & upper_half[k])
    | ((b >> 4) & lower_half[k])
  expected = (hex_digits[digit & 15] & digit_mask[k]) | marks[k]
  lower_case = byte | ((byte >> 1) & 0x20 & digit_mask[k])
  (lower_case ^ expected) | ((a ^ 0xe0) & lead_mask[k])
}

spec fn is_lead(byte: u8) -> Bool { 0xe0 <= byte < 0xf0 }

// What's known of a value of the view: a string has its closing quote, and that isn't inside a
// character.
spec fn is_whole(view: [u8], start: Int, size: Int) -> Bool {
  end = start + size
  size > 0
    and (byte_at(view, start) != '"'
      or (size >= 2
        and byte_at(view, end - 1) == '"'
        and every i in max(end - 3, start)..end { not is_lead(byte_at(view, i)) }))
}

// Whether `escaped` has the \u escape of the three-byte character that `text` has.
spec fn is_escape_of(text: [u8], start: Int, escaped: [u8], at: Int) -> Bool {
  (a, b, c) = (byte_at(text, start), byte_at(text, start + 1), byte_at(text, start + 2))
  is_lead(a)
    and byte_at(escaped, at) == '\\'
    and byte_at(escaped, at + 1) == 'u'
    and digit_of(byte_at(escaped, at + 2)) == a % 16
    and digit_of(byte_at(escaped, at + 3)) == b % 64 / 4
    and digit_of(byte_at(escaped, at + 4)) == b % 4 * 4 + c % 64 / 16
    and digit_of(byte_at(escaped, at + 5)) == c % 16
}

// Whether a span of `edited` is a span of `view`, with perhaps some characters escaped.
spec fn is_respelled(
  view: [u8],
  start: Int,
  end: Int,
  edited: [u8],
  at: Int,
  new_end: Int,
) -> Bool {
  decreases max(end - start, 0)

  if end <= start { return end == start and new_end == at }
  (byte_at(view, end - 1) == byte_at(edited, new_end - 1)
      and is_respelled(view, start, end - 1, edited, at, new_end - 1))
    or (is_escape_of(view, end - 3, edited, new_end - 6)
      and is_respelled(view, start, end - 3, edited, at, new_end - 6))
}

proof fn add_same(
  view: [u8],
  start: Int,
  end: Int,
  edited: [u8],
  at: Int,
  new_end: Int,
  count: Int,
) {
  require count >= 0, start <= end, is_respelled(view, start, end, edited, at, new_end)
  require 0 <= end <= view.size - count, 0 <= new_end <= edited.size - count
  require every k in 0..count { view[end..][k] == edited[new_end..][k] }
  decreases count
  claim is_respelled(view, start, end + count, edited, at, new_end + count)

  if count > 0 { add_same(view, start, end, edited, at, new_end, count - 1) }
}

proof fn add_escapes(
  view: [u8],
  start: Int,
  end: Int,
  edited: [u8],
  at: Int,
  new_end: Int,
  count: Int,
) {
  require count >= 0, start <= end, is_respelled(view, start, end, edited, at, new_end)
  require 0 <= end <= view.size, 0 <= new_end <= edited.size
  require every n in 0..count { is_escape_of(view[end..], 3 * n, edited[new_end..], 6 * n) }
  decreases count
  claim is_respelled(view, start, end + 3 * count, edited, at, new_end + 6 * count)

  if count > 0 {
    add_escapes(view, start, end, edited, at, new_end, count - 1)
  }
}

proof fn six_lanes_agree(text: [u8], escaped: [u8], n: Int) {
  require text.size >= width, escaped.size >= width, 0 <= n < escapes_per_vector
  require every k in 6 * n..6 * n + 6 {
    difference(k, text[first[k]], text[second[k]], escaped[k]) == 0
  }

  claim is_escape_of(text, 3 * n, escaped, 6 * n)

  (a, b, c) = (text[3 * n], text[3 * n + 1], text[3 * n + 2])
  prove difference(0, a, c, escaped[6 * n]) == 0 by { cases n }
  prove difference(1, a, c, escaped[6 * n + 1]) == 0
  prove difference(2, a, c, escaped[6 * n + 2]) == 0
  prove difference(3, b, c, escaped[6 * n + 3]) == 0
  prove difference(4, b, c, escaped[6 * n + 4]) == 0
  prove difference(5, c, c, escaped[6 * n + 5]) == 0
  first_lanes(a, c, escaped[6 * n])
  first_lanes(a, c, escaped[6 * n + 2])
  first_lanes(b, c, escaped[6 * n + 3])
  first_lanes(b, c, escaped[6 * n + 4])
  first_lanes(c, c, escaped[6 * n + 5])
}

proof fn first_lanes(a: u8, b: u8, byte: u8) {
  claim if difference(0, a, b, byte) == 0 { is_lead(a) and byte == '\\' }
  claim if difference(1, a, b, byte) == 0 { byte == 'u' }
  claim if difference(2, a, b, byte) == 0 { digit_of(byte) == a % 16 }
  claim if difference(3, a, b, byte) == 0 { digit_of(byte) == a % 64 / 4 }
  claim if difference(4, a, b, byte) == 0 { digit_of(byte) == a % 4 * 4 + b % 64 / 16 }
  claim if difference(5, a, b, byte) == 0 { digit_of(byte) == a % 16 }
}
