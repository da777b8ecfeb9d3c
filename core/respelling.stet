// Recognizes in vectors the commonest way that an app respells a value: by escaping its Thai text.

// The text comes from outside, so no index or sum here may fail.
must only panic explicitly

import masks
import cpu/simd512
import ./vectors { common_size, fits, width }

// Returns the size of the value at `at` in `edited`, if it's the value of this size at `start` in
// `view`, with perhaps some of its three-byte characters escaped. Thai's are all of that size. It
// returns 0 if it isn't sure. The view's value has to be valid.
pub inline fn same_value_size(view: [u8], start: Int, size: u16, edited: [u8], at: Int) -> Int {
  if not (fits(view, start) and fits(edited, at)) { return 0 }

  if common_size(view[start..], edited[at..]) >= size {
    // A number may have gone on.
    return if size < width and (edited[at + size] <= ',' or edited[at + size] == '}') {
      size
    } else {
      mixed_size(view, start, size, edited, at)
    }
  }

  if view[start] == '"' and edited.load_le16(at) == u16('"') | (u16('\\') << 8) {
    var old_at = start + 1, new_at = at + 1, left = Int(size) - 2
    while fits(view, old_at) and fits(edited, new_at) {
      matched = escaped_size(view[old_at..], edited[new_at..])
      if left <= 3 * escapes_per_vector {
        if 0 <= left
            and 2 * left <= matched
            and edited[new_at + 2 * left] == '"'
            and left % 3 == 0 {
          return 2 * Int(size) - 2
        }

        break
      }

      if matched < 6 * escapes_per_vector { break }
      old_at += 3 * escapes_per_vector
      new_at += 6 * escapes_per_vector
      left -= 3 * escapes_per_vector
    }
  }

  mixed_size(view, start, size, edited, at)
}

// Takes turns at passing over bytes that are the same, and characters that are escaped.
simd fn mixed_size(view: [u8], start: Int, size: u16, edited: [u8], at: Int) -> Int {
  require 0 <= start < view.size, 0 <= at <= edited.size

  simd512.enable()
  var old_at = start, new_at = at
  while view[start] == '"' and fits(view, old_at) and fits(edited, new_at) {
    common = common_size(view[old_at..], edited[new_at..])
    left = start + size - old_at
    if common >= left { return new_at + left - at }

    escapes = min(escaped_size(view[old_at..], edited[new_at..]) / 6, escapes_per_vector)
    if common + escapes == 0 { break }
    old_at += common + 3 * escapes
    new_at += common + 6 * escapes
  }

  0
}

const escapes_per_vector = width / 6

// Makes a table with a value for each byte of a run of escapes such as \u0e01. The values go up by
// `step` from one escape to the next.
fn for_each_place(values: [u8; 6], step: u8 = 0) -> [u8; width] {
  var table = [u8(0); width]
  for k in 0..6 * escapes_per_vector {
    table[k] = u8.of(Int(values[k % 6]) + Int(step) * (k / 6)) else panic("a table has bytes")
  }

  table
}

// A digit's bits come from these two offsets in the characters' UTF-8. The other tables are masks.
const first = for_each_place([0, 0, 0, 1, 1, 2], step: 3)
const second = for_each_place([2, 2, 2, 2, 2, 2], step: 3)
const low_bits = for_each_place([0, 0, 0x0f, 0, 0, 0x0f])
const middle_bits = for_each_place([0, 0, 0, 0x0f, 0, 0])
const upper_half = for_each_place([0, 0, 0, 0, 0x0c, 0])
const lower_half = for_each_place([0, 0, 0, 0, 0x03, 0])
const digit_mask = for_each_place([0, 0, 0xff, 0xff, 0xff, 0xff])
const marks = for_each_place(['\\', 'u', 0, 0, 0, 0])
const lead_mask = for_each_place([0xf0, 0, 0, 0, 0, 0])

const hex_digits: [u8; 16] = [
  '0', '1', '2', '3', '4', '5', '6', '7', '8', '9', 'a', 'b', 'c', 'd', 'e', 'f',
]

// Returns how many bytes of `escaped` agree with the escapes of the three-byte characters that
// `text` starts with. Only the first `escapes_per_vector` of them count.
inline fn escaped_size(text: [u8], escaped: [u8]) -> Int {
  require text.size >= width, escaped.size >= width

  var bytes = [u8(0); 32], wrong = [u8(0); width]
  for k in 0..32 { bytes[k] = text[k] }
  for k in 0..width {
    a = bytes[first[k]]
    b = bytes[second[k]]
    digit = (a & low_bits[k])
      | ((a >> 2) & middle_bits[k])
      | ((a <<% 2) & upper_half[k])
      | ((b >> 4) & lower_half[k])
    expected = (hex_digits[digit & 15] & digit_mask[k]) | marks[k]
    lower_case = escaped[k] | ((escaped[k] >> 1) & 0x20 & digit_mask[k])
    wrong[k] = (lower_case ^ expected) | ((a ^ 0xe0) & lead_mask[k])
  }

  masks.bitmask_x64(k => wrong[k] != 0).trailing_zeros()
}
