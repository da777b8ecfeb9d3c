// Compares JSON values by what they mean. An app parses a view and writes it again, and that
// mustn't count as an edit if it only respells 60.50, escapes Thai text or reorders an object's
// members.
//
// The scanner has to have accepted each value that's passed in.

// The text comes from outside, so no index or sum here may fail.
must only panic explicitly

import scan
import ./grammar { is_string, string_end }
import ./syntax { Cursor, is_value }

pub fn same(a: [u8], b: [u8]) -> Bool {
  require is_value(a), is_value(b)

  if a == b { return true }
  if has_one_spelling(a) and has_one_spelling(b) { return false }
  if millionths(a) is some(x) and millionths(b) is some(y) { return x == y }
  if not is_container(a) and not is_container(b) { return canonical(a) == canonical(b) }
  if a[0] != b[0] { return false }

  var long_forms = LongForms()
  container_form(a, edit long_forms) == container_form(b, edit long_forms)
}

fn is_container(value: [u8]) -> Bool { syntax.peek(value, 0) is '{' | '[' }

// For claims, these are `same` and `canonical` with an answer for every input.
pub spec fn are_same(a: [u8], b: [u8]) -> Bool {
  is_value(a) and is_value(b) and same(a, b) returns _ and same(a, b)
}

pub spec fn form_of(value: [u8]) -> [u8] {
  if canonical(value) returns _ { canonical(value) } else { [] }
}

// Whether it's a word, or a string with no escapes. Two of those are equal only if their bytes are.
fn has_one_spelling(value: [u8]) -> Bool {
  require value.size > 0

  value[0] is 't' | 'f' | 'n' or (value[0] == '"' and not value.has('\\'))
}

pub fn is_number(value: [u8]) -> Bool { syntax.peek(value, 0) is '-' | '0'..='9' }

// Compares two numbers exactly.
pub fn is_at_most(a: [u8], b: [u8]) -> Bool {
  require is_value(a), is_value(b), is_number(a), is_number(b)

  if millionths(a) is some(left) and millionths(b) is some(right) { return left <= right }

  x = Number.parse(a)
  y = Number.parse(b)
  if x.sign != y.sign { return x.sign < y.sign }
  if x.sign > 0 { x.magnitude() <= y.magnitude() } else { y.magnitude() <= x.magnitude() }
}

// Returns a million times a number such as a price, which has no sign or exponent, at most 12
// characters and at most 6 places. Returns none for any other value.
fn millionths(value: [u8]) -> Int? {
  scales = [1_000_000, 100_000, 10_000, 1000, 100, 10, 1]
  if value.size > 12 { return none }

  var digits = 0, places = 0
  for at, byte in value {
    if byte == '.' {
      places = value.size - at - 1
    } else {
      digits = digits * 10 + (try byte.to_digit(10))
    }
  }

  digits * (try scales.get(places))
}

// Returns bytes that are equal for two strings, numbers or words exactly when they mean the same.
pub fn canonical(value: [u8]) -> List<u8> {
  claim terminates

  if is_container(value) or not is_value(value) { panic("a key is a scanned string or number") }

  var out = List<u8>()
  add_canonical(edit out, value)
  out
}

fn add_canonical(edit out: List<u8>, value: [u8]) {
  require value.size > 0
  proved require value[0] != '"' or is_string(value)

  match value[0] {
    '"' => {
      out.push('"')
      add_unescaped(edit out, value)
    }
    't' | 'f' | 'n' => out.push(value[0])
    else => Number.parse(value).add_form(edit out)
  }
}

// If the value is a string that spells a number in JSON, returns that number's canonical form. It
// may return none for a number that's too large or too small to equal any that the scanner accepts.
pub fn spelled_number(value: [u8]) -> List<u8>? {
  if syntax.peek(value, 0) != '"' or not is_value(value) { return none }

  text = unescaped(value)
  (mantissa, power) = text.cut_in(ascii_set("eE"))
  if not is_number(mantissa) or not is_value(mantissa) { return none }

  // The exponent is read here, since one in a string can be longer than the scanner allows.
  written = power else "0"
  digits = written[Int(syntax.peek(written, 0) is '+' | '-')..]
  if digits.is_empty() or not digits.all(byte => byte.is_digit()) { return none }

  var number = Number.parse(mantissa), form = List<u8>()
  if number.sign != 0 {
    number.exponent = try number.exponent.checked_add(try written.to_int())
  }

  number.add_form(edit form)
  form
}

// Numbers the long forms of objects and lists. The form around one just has its number, so nothing
// is copied again at every level of a deep value.
type LongForms = Map<List<u8>, u64>

const long_form_size = 256

// Does for an object or a list what `canonical` does, among the values that share `long_forms`.
fn container_form(value: [u8], edit long_forms: LongForms) -> List<u8> {
  require value.size > 0

  (read_container(value, 0, edit long_forms) catch _ { panic("the scanner has accepted it") }).0
}

// Returns the form of the object or list at `start`, and its end.
fn read_container(text: [u8], start: Int, edit long_forms: LongForms) -> (List<u8>, Int) {
  require 0 <= start < text.size
  decreases text.size - start
  claim terminates
  claim if succeeds { start < result.1 <= text.size }

  var parts = List<(List<u8>, List<u8>)>(), cursor = Cursor.inside(text, start)
  while cursor.next(text) {
    decreases text.size - cursor.at

    at = cursor.at
    name = if text[start] == '{' { unescaped(cursor.name.of(text)) } else { [] }
    var part = List<u8>()
    if is_container(text[at..]) {
      // allow(deep-input): the scanner has limited the value's depth.
      (part, cursor.at) = read_container(text, at, edit long_forms)
    } else {
      end = syntax.skip_value(text, at)
      prove text[at] != '"' or is_string(text[at..end]) by {
        if text[at] == '"' { grammar.string_stands_alone(text, at, at + 1, end) }
      }

      add_canonical(edit part, text[at..end])
      cursor.at = end
    }

    parts.push((name, part))
  }

  // The sort is stable, so a list's items keep their order.
  parts.sort_by(part => part.0[..])
  var form: List<u8> = [text[start]]
  for (name, part) in parts {
    form.put_le64(u64(name.size))
    form.extend(name)
    form.put_le64(u64(part.size))
    form.extend(part)
  }

  if form.size >= long_form_size {
    number = long_forms.get_or_insert(form, u64(long_forms.size))
    form = concat(["#", number.le_bytes()])
  }

  (form, cursor.at)
}

// Returns the contents of a quoted string.
pub fn unescaped(quoted: [u8]) -> List<u8> {
  proved require is_string(quoted)
  claim never panics
  claim terminates

  var out = List<u8>()
  add_unescaped(edit out, quoted)
  out
}

fn add_unescaped(edit out: List<u8>, quoted: [u8]) {
  proved require is_string(quoted)

  var at = 1
  while quoted[at..].find('\\') is some(offset) {
    invariant 0 < at and string_end(quoted, at) == quoted.size
    decreases quoted.size - at

    prove every i in at..at + offset + 1 { string_end(quoted, i) == quoted.size }
    out.extend(quoted[at..][..offset])
    at += offset + add_escape(edit out, quoted, at + offset)
  }

  out.extend(quoted[at..quoted.size - 1])
}

// Appends what the escape at `at` stands for, and returns the escape's length.
fn add_escape(edit out: List<u8>, quoted: [u8], at: Int) -> Int {
  proved require 0 <= at < quoted.size
    and quoted[at] == '\\'
    and string_end(quoted, at) == quoted.size
  claim result > 0 and string_end(quoted, at + result) == quoted.size

  text = quoted[at..]
  if text[1] != 'u' {
    out.push(match text[1] {
      'b' => 8
      'f' => 12
      'n' => '\n'
      'r' => '\r'
      't' => '\t'
      c => c
    })

    return 2
  }

  if scan.unicode_escape(text) is some((character, size)) {
    out.extend("{character}")
    return size
  }

  // Half of a surrogate pair has no UTF-8, so it's marked by a byte that UTF-8 never has.
  out.push(0xff)
  out.extend(text[2..6].lower_ascii())
  6
}

// Writes a whole number that isn't negative as plain digits, unless it takes more than `max_size`.
pub fn plain_digits(value: [u8], max_size: Int) -> List<u8>? {
  require value.size > 0

  var number = Number.parse(value)
  if number.sign == 0 { return ['0'] }
  if number.sign < 0 or not (number.digits.size <= number.exponent <= max_size) { return none }
  number.digits.grow_to(number.exponent, '0')
  take number.digits
}

// An exact number, sign × 0.digits × 10^exponent. The digits neither start nor end with a zero.
type Number { sign: Int, exponent: Int, digits: List<u8> }

// The scanner allows an exponent 18 digits, so adding a number's length to one can't overflow.
type Exponent = Int where -1_000_000_000_000_000_000 < it < 1_000_000_000_000_000_000

fn Number.magnitude(self) -> (Int, [u8]) { (@exponent, @digits) }

fn Number.add_form(self, edit out: List<u8>) {
  out.push(if @sign < 0 { '-' } else { '+' })
  out.extend(@digits)
  out.push('e')
  out.extend_number(@exponent, 10)
}

fn Number.parse(text: [u8]) -> Number {
  require text.size > 0

  (mantissa, power) = text.cut_in(ascii_set("eE"))
  (whole, fraction) = mantissa.trim_start_chars("-").cut('.')
  var digits = copy whole
  if fraction is some(places) { digits.extend(places) }

  zeros = digits.skip(0, "0")
  if zeros == digits.size { return Number { sign: 0, exponent: 0, digits: [] } }

  written = (power else "0").to_int() else panic("the scanner has accepted the number")
  shift = Exponent.of(written) else panic("the scanner limits an exponent's length")
  Number {
    sign: if text[0] == '-' { -1 } else { 1 },
    exponent: whole.size - zeros + shift,
    digits: copy digits[zeros..].trim_end_chars("0"),
  }
}
