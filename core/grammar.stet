// JSON's rules for strings, numbers and words. They're only for proofs, which show that the plain
// scanner and the vector code both follow them.

pub spec fn byte_at(text: [u8], at: Int) -> u8 {
  if 0 <= at < text.size { text[at] } else { 0 }
}

pub spec fn is_hex(byte: u8) -> Bool { byte is '0'..='9' | 'a'..='f' | 'A'..='F' }

// JSON's rule for a string. Returns the offset after its closing quote, reading on from `at`, or
// none if it's malformed.
pub spec fn string_end(text: [u8], at: Int) -> Int? {
  decreases max(text.size - at, 0)
  claim if result is some(end) { 0 <= at < end <= text.size }

  byte = byte_at(text, at)
  if byte == '"' { return at + 1 }
  if byte < ' ' { return none }
  if byte != '\\' { return string_end(text, at + 1) }
  if byte_at(text, at + 1) is '"' | '\\' | '/' | 'b' | 'f' | 'n' | 'r' | 't' {
    return string_end(text, at + 2)
  }

  if has_hex_escape(text, at) { string_end(text, at + 6) } else { none }
}

// Whether the backslash at `at` is followed by a u and four digits.
pub spec fn has_hex_escape(text: [u8], at: Int) -> Bool {
  byte_at(text, at + 1) == 'u'
    and is_hex(byte_at(text, at + 2))
    and is_hex(byte_at(text, at + 3))
    and is_hex(byte_at(text, at + 4))
    and is_hex(byte_at(text, at + 5))
}

pub spec fn is_string(text: [u8]) -> Bool {
  byte_at(text, 0) == '"' and string_end(text, 1) == text.size
}

// A string is still one when it's cut out of its text.
pub proof fn string_stands_alone(text: [u8], start: Int, at: Int, end: Int) {
  require 0 <= start <= at, string_end(text, at) == end
  decreases end - at
  claim string_end(text[start..end], at - start) == end - start

  if text[at] != '"' {
    next = if text[at] != '\\' { at + 1 } else if text[at + 1] == 'u' { at + 6 } else { at + 2 }
    string_stands_alone(text, start, next, end)
  }
}

// Whether the byte stands for itself in a string.
pub spec fn is_plain(byte: u8) -> Bool { byte >= ' ' and byte is not '"' | '\\' }

// The rest of a \u escape is plain, so a scanner can pass over one a byte at a time.
pub proof fn passes_over(text: [u8], start: Int, end: Int) {
  require 0 <= start <= end <= text.size
  require every i in start..end {
    is_plain(text[i]) or (text[i] == '\\' and has_hex_escape(text, i))
  }

  decreases end - start
  claim string_end(text, start) == string_end(text, end)

  if start < end { passes_over(text, start + 1, end) }
}

pub spec fn is_digit(byte: u8) -> Bool { byte is '0'..='9' }

pub spec fn digits_end(text: [u8], at: Int) -> Int {
  decreases max(text.size - at, 0)
  claim result >= at and not is_digit(byte_at(text, result))
  claim every i in at..result { is_digit(byte_at(text, i)) }

  if is_digit(byte_at(text, at)) { digits_end(text, at + 1) } else { at }
}

// An exponent of this many digits fits in an Int, with room to add the length of its number.
pub const max_exponent_digits = 18

pub spec fn number_end(text: [u8], start: Int) -> Int? {
  whole = if byte_at(text, start) == '-' { start + 1 } else { start }
  if not is_digit(byte_at(text, whole)) { return none }

  point = if byte_at(text, whole) == '0' { whole + 1 } else { digits_end(text, whole) }
  has_point = byte_at(text, point) == '.'
  if has_point and not is_digit(byte_at(text, point + 1)) { return none }

  letter = if has_point { digits_end(text, point + 1) } else { point }
  if byte_at(text, letter) is not 'e' | 'E' { return letter }

  exponent = if byte_at(text, letter + 1) is '+' | '-' { letter + 2 } else { letter + 1 }
  end = digits_end(text, exponent)
  if exponent < end <= exponent + max_exponent_digits { end } else { none }
}

spec fn word_end(text: [u8], start: Int, word: [u8]) -> Int? {
  if appears_at(text, word, start) { start + word.size } else { none }
}

// Returns the end of a value that isn't an object or a list, or none if it's malformed.
pub spec fn scalar_end(text: [u8], start: Int) -> Int? {
  match byte_at(text, start) {
    '"' => string_end(text, start + 1)
    't' => word_end(text, start, "true")
    'f' => word_end(text, start, "false")
    'n' => word_end(text, start, "null")
    else => number_end(text, start)
  }
}
