// Compares JSON values by what they mean. An app parses a view and writes it again, and that
// mustn't count as an edit if it only respells 60.50, escapes Thai text or reorders an object's
// members.
//
// The scanner has to have accepted each value that's passed in.

// The text comes from outside, so no index or sum here may fail.
must only panic explicitly

import scan
import ./grammar { is_string, string_end }
import ./syntax { Cursor, is_value }

pub fn same(a: [u8], b: [u8]) -> Bool {
  require is_value(a), is_value(b)

  if a == b { return true }
  if has_one_spelling(a) and has_one_spelling(b) { return false }
  if millionths(a) is some(x) and millionths(b) is some(y) { return x == y }
  canonical(a) == canonical(b)
}

// For claims, these are `same` and `canonical` with an answer for every input.
pub spec fn are_same(a: [u8], b: [u8]) -> Bool {
  is_value(a) and is_value(b) and same(a, b) returns _ and same(a, b)
}

pub spec fn form_of(value: [u8]) -> [u8] {
  if canonical(value) returns _ { canonical(value) } else { [] }
}

// Whether it's a word, or a string with no escapes. Two of those are equal only if their bytes are.
fn has_one_spelling(value: [u8]) -> Bool {
  require value.size > 0

  value[0] is 't' | 'f' | 'n' or (value[0] == '"' and not value.has('\\'))
}

pub fn is_number(value: [u8]) -> Bool { syntax.peek(value, 0) is '-' | '0'..='9' }

// Compares two numbers exactly.
pub fn is_at_most(a: [u8], b: [u8]) -> Bool {
  require is_value(a), is_value(b), is_number(a), is_number(b)

  if millionths(a) is some(left) and millionths(b) is some(right) { return left <= right }

  x = Number.parse(a)
  y = Number.parse(b)
  if x.sign != y.sign { return x.sign < y.sign }
  if x.sign > 0 { x.magnitude() <= y.magnitude() } else { y.magnitude() <= x.magnitude() }
}

// Returns a million times a number such as a price, which has no sign or exponent, at most 12
// characters and at most 6 places. Returns none for any other value.
fn millionths(value: [u8]) -> Int? {
  scales = [1_000_000, 100_000, 10_000, 1000, 100, 10, 1]
  if value.size > 12 { return none }

  var digits = 0, places = 0
  for at, byte in value {
    if byte == '.' {
      places = value.size - at - 1
    } else {
      digits = digits * 10 + (try byte.to_digit(10))
    }
  }

  digits * (try scales.get(places))
}

// Returns bytes that are equal for two values exactly when the values mean the same.
pub fn canonical(value: [u8]) -> List<u8> {
  claim terminates

  if not is_value(value) { panic("the scanner has accepted the value") }

  var out = List<u8>()
  add_canonical(edit out, value) catch _ { panic("the scanner has accepted the value") }
  out
}

fn add_canonical(edit out: List<u8>, value: [u8]) {
  require value.size > 0
  proved require value[0] != '"' or is_string(value)
  decreases (value.size, 1)

  match value[0] {
    '"' => {
      out.push('"')
      add_unescaped(edit out, value)
    }
    '{' | '[' => add_container(edit out, value)
    't' | 'f' | 'n' => out.push(value[0])
    else => {
      number = Number.parse(value)
      out.push(if number.sign < 0 { '-' } else { '+' })
      out.extend(number.digits)
      out.push('e')
      out.extend_number(number.exponent, 10)
    }
  }
}

fn add_container(edit out: List<u8>, value: [u8]) {
  require value.size > 0
  decreases (value.size, 0)

  var parts = List<(List<u8>, List<u8>)>(), cursor = Cursor.inside(value, 0)
  while cursor.next(value) {
    decreases value.size - cursor.at

    end = syntax.skip_value(value, cursor.at)
    prove value[cursor.at] != '"' or is_string(value[cursor.at..end]) by {
      if value[cursor.at] == '"' {
        grammar.string_stands_alone(value, cursor.at, cursor.at + 1, end)
      }
    }

    var part = List<u8>()

    // allow(deep-input): the scanner has limited the value's depth.
    add_canonical(edit part, value[cursor.at..end])
    name = if value[0] == '{' { unescaped(cursor.name.of(value)) } else { [] }
    parts.push((name, part))
    cursor.at = end
  }

  // The sort is stable, so a list's items keep their order.
  parts.sort_by(part => part.0[..])
  out.push(value[0])
  for (name, part) in parts {
    out.put_le64(u64(name.size))
    out.extend(name)
    out.put_le64(u64(part.size))
    out.extend(part)
  }
}

// Returns the contents of a quoted string.
pub fn unescaped(quoted: [u8]) -> List<u8> {
  proved require is_string(quoted)
  claim never panics
  claim terminates

  var out = List<u8>()
  add_unescaped(edit out, quoted)
  out
}

fn add_unescaped(edit out: List<u8>, quoted: [u8]) {
  proved require is_string(quoted)

  var at = 1
  while quoted[at..].find('\\') is some(offset) {
    invariant 0 < at and string_end(quoted, at) == quoted.size
    decreases quoted.size - at

    prove every i in at..at + offset + 1 { string_end(quoted, i) == quoted.size }
    out.extend(quoted[at..][..offset])
    at += offset + add_escape(edit out, quoted, at + offset)
  }

  out.extend(quoted[at..quoted.size - 1])
}

// Appends what the escape at `at` stands for, and returns the escape's length.
fn add_escape(edit out: List<u8>, quoted: [u8], at: Int) -> Int {
  proved require 0 <= at < quoted.size
    and quoted[at] == '\\'
    and string_end(quoted, at) == quoted.size
  claim result > 0 and string_end(quoted, at + result) == quoted.size

  text = quoted[at..]
  if text[1] != 'u' {
    out.push(match text[1] {
      'b' => 8
      'f' => 12
      'n' => '\n'
      'r' => '\r'
      't' => '\t'
      c => c
    })

    return 2
  }

  if scan.unicode_escape(text) is some((character, size)) {
    out.extend("{character}")
    return size
  }

  // Half of a surrogate pair has no UTF-8, so it's marked by a byte that UTF-8 never has.
  out.push(0xff)
  out.extend(text[2..6].lower_ascii())
  6
}

// Writes a whole number that isn't negative as plain digits, unless it takes more than `max_size`.
pub fn plain_digits(value: [u8], max_size: Int) -> List<u8>? {
  require value.size > 0

  var number = Number.parse(value)
  if number.sign == 0 { return ['0'] }
  if number.sign < 0 or not (number.digits.size <= number.exponent <= max_size) { return none }
  number.digits.grow_to(number.exponent, '0')
  take number.digits
}

// An exact number, sign × 0.digits × 10^exponent. The digits neither start nor end with a zero.
type Number { sign: Int, exponent: Int, digits: List<u8> }

// The scanner allows an exponent 18 digits, so adding a number's length to one can't overflow.
type Exponent = Int where -1_000_000_000_000_000_000 < it < 1_000_000_000_000_000_000

fn Number.magnitude(self) -> (Int, [u8]) { (@exponent, @digits) }

fn Number.parse(text: [u8]) -> Number {
  require text.size > 0

  (mantissa, power) = text.cut_in(ascii_set("eE"))
  (whole, fraction) = mantissa.trim_start_chars("-").cut('.')
  var digits = copy whole
  if fraction is some(places) { digits.extend(places) }

  zeros = digits.skip(0, "0")
  if zeros == digits.size { return Number { sign: 0, exponent: 0, digits: [] } }

  written = (power else "0").to_int() else panic("the scanner has accepted the number")
  shift = Exponent.of(written) else panic("the scanner limits an exponent's length")
  Number {
    sign: if text[0] == '-' { -1 } else { 1 },
    exponent: whole.size - zeros + shift,
    digits: copy digits[zeros..].trim_end_chars("0"),
  }
}
