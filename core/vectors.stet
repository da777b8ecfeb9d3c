// Scans, compares and copies short runs of bytes a whole vector at a time, so that their lengths
// cost no branches. Near the end of a text, or at anything unusual, each falls back on plain code.
// They're only fast inside a `simd fn`.

// The text comes from outside, so no index or sum here may fail.
must only panic explicitly

import masks
import cpu/simd512
import ./grammar { digits_end, has_hex_escape, is_digit, is_plain, scalar_end, string_end }
import ./span { Span }
import ./syntax

pub const width = 64

// The longest value that `short_value_size` measures, and the text that it needs.
pub const reach = 2 * width

// Returns the size of the value that a block starts with, if it's a string without escapes, `true`,
// `false` or a short number with no sign. Otherwise it returns 0. A number's size leaves out any
// exponent, so the caller has to check what follows.
pub inline fn short_value_size(block: [u8]) -> ShortSize {
  require block.size >= reach
  claim if result != 0 and block[result] is not 'e' | 'E' { scalar_end(block, 0) == result }

  first = block[0]
  if first == '"' {
    size = string_size(block, 1)
    proof grammar.passes_over(block, 1, max(size - 1, 1))
    if size <= width { return size }
    rest = string_size(block[width..], 0)

    proof grammar.passes_over(block, width, width + max(rest - 1, 0))
    return if 0 < rest < width { width + rest } else { 0 }
  }

  whole = digit_count(block)
  if 0 < whole < 8 {
    // It starts with a zero and another digit.
    if block.load_le16(0) & 0xf0ff == 0x3030 { return 0 }

    prove whole == 1 or block[0] != '0' by {
      prove is_digit(block[0]) and (whole == 1 or is_digit(block[1]))
    }

    prove digits_end(block, 0) == whole
    if block[whole] != '.' { return whole }
    places = digit_count(block[whole + 1..])

    return if 0 < places < 8 { whole + 1 + places } else { 0 }
  }

  if block[..4] == "true".bytes { 4 } else if block[..5] == "false".bytes { 5 } else { 0 }
}

// Counts the digits that a text starts with, up to 8. The next value can't be found until this is
// known, and a word gives it sooner than a vector would.
inline fn digit_count(text: [u8]) -> Int {
  require text.size >= 8
  claim 0 <= result <= 8
  claim every k in 0..8 {
    if k < result { is_digit(text[k]) }
  }

  claim result == 8 or not is_digit(text[result])

  values = text.load_le64(0) ^ 0x3030_3030_3030_3030
  others = (values | (values +% 0x7676_7676_7676_7676)) & 0x8080_8080_8080_8080
  others.trailing_zeros() / 8
}

pub type ShortSize = Int where 0 <= it < reach

// Returns how much of a vector is inside a string, with its closing quote. It's more than `width`
// if the string goes on, and 0 at an escape or a control character. `opening` is the first quote's
// bit.
inline fn string_size(block: [u8], opening: u64) -> Int {
  require block.size >= width
  proved require opening == 0 or (opening == 1 and block[0] == '"')
  claim result == 0 or Int(opening) < result <= width + 1
  claim every k in Int(opening)..result - 1 { is_plain(block[k]) }
  claim if 0 < result <= width { block[result - 1] == '"' }

  quotes = masks.bitmask_x64(k => block[k] == '"') ^ opening
  others = masks.bitmask_x64(k => block[k] == '\\' or block[k] < ' ')
  if others & (quotes ^ (quotes -% 1)) != 0 { return 0 }

  proof none_up_to_first(quotes, others)

  quotes.trailing_zeros() + 1
}

// Does what `syntax.skip_value` does, and is quicker for long strings and for \u escapes.
pub simd fn skip_value(text: [u8], start: Int) -> Int {
  require 0 <= start <= text.size
  claim terminates
  claim succeeds == (syntax.skip_value(text, start) returns _)
  claim if succeeds {
    start < result <= text.size and result == syntax.skip_value(text, start)
  }

  if syntax.peek(text, start) == '"' {
    var at = start + 1
    while at <= text.size - width {
      invariant string_end(text, at) == string_end(text, start + 1)

      quotes = masks.bitmask_x64(k => text[at + k] == '"')
      inside = quotes ^ (quotes -% 1)
      backslashes = masks.bitmask_x64(k => text[at + k] == '\\')
      below_space = masks.bitmask_x64(k => text[at + k] < ' ')
      (escapes, controls) = (backslashes & inside, below_space & inside)
      letters = masks.bitmask_x64(k => text[at + k] == 'u')
      hex = masks.bitmask_x64(k => text[at + k].is_digit() or text[at + k] | 0x20 is 'a'..='f')
      digits = (escapes <<% 2) | (escapes <<% 3) | (escapes <<% 4) | (escapes <<% 5)
      if controls | ((escapes <<% 1) & ~letters) | (digits & ~hex) != 0 { break }

      spec checked = if quotes == 0 { width - `\u000`.size } else { quotes.trailing_zeros() }

      proof escapes_are_whole(quotes, backslashes, below_space, letters, hex)
      prove every i in at..at + checked {
        is_plain(text[i]) or (text[i] == '\\' and has_hex_escape(text, i))
      } by {
        spec k = i - at
        prove not has_bit(quotes, k) and not has_bit(below_space, k)
        prove if text[i] == '\\' {
          has_bit(letters, k + 1)
            and has_bit(hex, k + 2)
            and has_bit(hex, k + 3)
            and has_bit(hex, k + 4)
            and has_bit(hex, k + 5)
        }
      }

      proof grammar.passes_over(text, at, at + checked)
      if quotes != 0 { return at + quotes.trailing_zeros() + 1 }

      // An escape that this vector cuts off is checked again in the next.
      at += width - `\u000`.size
    }
  }

  syntax.skip_value(text, start)
}

// Appends a span of `source`.
pub inline fn append(edit out: List<u8>, source: [u8], span: Span) {
  require 0 <= span.start <= span.end <= source.size
  claim out == old out + span.of(source)

  if span.size() <= width and span.start <= source.size - width {
    end = out.size + span.size()
    out.extend(source[span.start..][..width])
    out.truncate(end)
  } else {
    out.extend(span.of(source))
  }
}

// Whether two texts have the same `size` bytes at these offsets. Near their ends, it may say no.
pub inline fn have_in_common(a: [u8], a_start: Size, b: [u8], b_start: Size, size: Int) -> Bool {
  claim if result {
    every i in 0..size {
      a_start + i < a.size and b_start + i < b.size and a[a_start + i] == b[b_start + i]
    }
  }

  var at = 0
  while fits(a, a_start + at) and fits(b, b_start + at) {
    common = common_size(a[a_start + at..], b[b_start + at..])
    if at + common >= size { return true }
    if common < width { break }
    at += width
  }

  false
}

// Whether a vector can be loaded at `at`.
pub inline fn fits(text: [u8], at: Int) -> Bool { 0 <= at <= text.size - width }

// Returns how many bytes two vectors start with in common.
pub inline fn common_size(a: [u8], b: [u8]) -> Int {
  require a.size >= width, b.size >= width
  claim 0 <= result <= width and every k in 0..result { a[k] == b[k] }
  claim result == width or a[result] != b[result]

  masks.bitmask_x64(k => a[k] != b[k]).trailing_zeros()
}

// Returns the end of the object or list at `start` by counting brackets, and checks nothing else.
// It returns none if that could be wrong for valid JSON, or if the nesting may be too deep.
pub simd fn skip_brackets(text: [u8], start: Int) -> Int? {
  claim terminates
  claim if result is some(end) { end > start }

  simd512.enable()
  var at = start, depth = 0, in_string: u64 = 0, is_escaped: u64 = 0
  while fits(text, at) and depth + width < syntax.max_nesting {
    invariant depth >= start - at and (at == start or 0 <= start <= at <= text.size)

    quotes = masks.bitmask_x64(k => text[at + k] == '"')
    escapes = masks.bitmask_x64(k => text[at + k] == '\\')
    if quotes & ((escapes <<% 1) | is_escaped) != 0 { return none }

    var strings = quotes
    for shift in [1, 2, 4, 8, 16, 32] { strings ^= strings <<% shift }
    strings ^= in_string
    opening = masks.bitmask_x64(k => text[at + k] | 0x20 == '{') & ~strings
    var closing = masks.bitmask_x64(k => text[at + k] | 0x20 == '}') & ~strings
    if closing.count_ones() >= depth {
      var closed = 0
      while closing != 0 {
        invariant 0 <= closed and closed + closing.count_ones() <= width
        invariant 0 <= closed <= width

        closed += 1
        if closed == depth + (opening & (closing -% 1) & ~closing).count_ones() {
          return at + closing.trailing_zeros() + 1
        }

        closing &= closing - 1
      }

      depth -= closed
    } else {
      depth -= closing.count_ones()
    }

    depth += opening.count_ones()
    in_string = 0 -% (strings >> 63)
    is_escaped = escapes >> 63
    at += width
  }

  none
}

// The mask of all up to the first quote has no bit of `others`, so none comes before that quote.
proof fn none_up_to_first(quotes: u64, others: u64) {
  require others & (quotes ^ (quotes -% 1)) == 0
  claim every k in 0..64 {
    if k < quotes.trailing_zeros() { not has_bit(quotes, k) and not has_bit(others, k) }
  } by bits

  claim quotes == 0 or has_bit(quotes, quotes.trailing_zeros()) by bits
}

// What the one test in `skip_value` says of each byte that it passes over.
proof fn escapes_are_whole(quotes: u64, backslashes: u64, controls: u64, letters: u64, hex: u64) {
  spec inside = quotes ^ (quotes -% 1)
  spec escapes = backslashes & inside
  spec digits = (escapes <<% 2) | (escapes <<% 3) | (escapes <<% 4) | (escapes <<% 5)

  require (controls & inside) | ((escapes <<% 1) & ~letters) | (digits & ~hex) == 0
  require every k in 0..64 {
    not (has_bit(quotes, k) and (has_bit(letters, k) or has_bit(hex, k)))
  }

  claim every k in 0..64 {
    if k < quotes.trailing_zeros() and (quotes != 0 or k < 59) {
      not has_bit(controls, k)
        and (not has_bit(backslashes, k)
          or (has_bit(letters, k + 1)
            and has_bit(hex, k + 2)
            and has_bit(hex, k + 3)
            and has_bit(hex, k + 4)
            and has_bit(hex, k + 5)))
    }
  } by bits
}
