// Checks JSON and finds where its parts end, without building anything. Each `skip_` function takes
// the offset where a part starts, and returns the offset just after it.

// The text comes from outside, so no index or sum here may fail.
must only panic explicitly

import ./grammar {
  byte_at, digits_end, is_string, max_exponent_digits, number_end, scalar_end, string_end,
}
import ./refusal { Fault }
import ./span { Span }

// JSON has no place for a zero byte, so the end of the text is refused wherever one would be.
pub inline fn peek(text: [u8], at: Int) -> u8 { text.get(at) else 0 }

const spaces = ascii_set(" \t\r\n")
const digits = ascii_set("0123456789")
const string_stops = ascii_set_where(c => c < ' ' or c is '"' | '\\')

pub inline fn skip_space(text: [u8], at: Int) -> Int {
  require 0 <= at <= text.size

  if peek(text, at) > ' ' { at } else { text.skip(at, spaces) }
}

// Returns where a document's value starts. Files from Windows often have a byte order mark first.
pub fn skip_preamble(text: [u8]) -> Int {
  skip_space(text, if text.starts_with([0xef, 0xbb, 0xbf]) { 3 } else { 0 })
}

pub fn expect_end(text: [u8], at: Int) {
  require 0 <= at <= text.size

  if skip_space(text, at) < text.size { fail Fault { at, reason: :not_json } }
}

pub fn skip_string(text: [u8], start: Int) -> Int {
  require 0 <= start <= text.size
  claim terminates
  claim succeeds == (byte_at(text, start) == '"' and string_end(text, start + 1) is not none)
  claim if succeeds {
    start < result <= text.size and string_end(text, start + 1) == result
  }

  claim if succeeds { is_string(text[start..result]) } by {
    grammar.string_stands_alone(text, start, start + 1, result)
  }

  if peek(text, start) != '"' { fail Fault { at: start, reason: :not_json } }

  var at = start + 1
  loop {
    invariant string_end(text, at) == string_end(text, start + 1)

    spec from = at
    at += text[at..].find_in_or_end(string_stops)
    prove every i in from..at + 1 { string_end(text, i) == string_end(text, from) }
    match (peek(text, at), peek(text, at + 1)) {
      ('"', _) => return at + 1
      ('\\', '"' | '\\' | '/' | 'b' | 'f' | 'n' | 'r' | 't') => at += 2
      ('\\', 'u') if text.slice(at + 2, at + 6)?.parse_digits(16) is not none => at += 6
      else => fail Fault { at: start, reason: :not_json }
    }
  }
}

fn skip_digits(text: [u8], at: Int) -> Int {
  require 0 <= at <= text.size
  claim succeeds == grammar.is_digit(byte_at(text, at))
  claim if succeeds { at < result <= text.size and result == digits_end(text, at) }

  if not peek(text, at).is_digit() { fail Fault { at, reason: :not_json } }
  text.skip(at, digits)
}

fn skip_number(text: [u8], start: Int) -> Int {
  require 0 <= start <= text.size
  claim succeeds == (number_end(text, start) is not none)
  claim if succeeds {
    start < result <= text.size and number_end(text, start) == result
  }

  var at = start + Int(peek(text, start) == '-')
  at = if peek(text, at) == '0' { at + 1 } else { skip_digits(text, at) }
  if peek(text, at) == '.' { at = skip_digits(text, at + 1) }
  if peek(text, at) is not 'e' | 'E' { return at }

  exponent = at + 1 + Int(peek(text, at + 1) is '+' | '-')
  end = skip_digits(text, exponent)
  if end - exponent > max_exponent_digits { fail Fault { at: start, reason: :huge_exponent } }
  end
}

fn skip_word(text: [u8], at: Int, word: [u8]) -> Int {
  require 0 <= at <= text.size

  if not text[at..].starts_with(word) { fail Fault { at, reason: :not_json } }
  at + word.size
}

pub fn skip_value(text: [u8], start: Int) -> Int {
  require 0 <= start <= text.size
  claim terminates
  claim if succeeds { start < result <= text.size }
  claim if byte_at(text, start) is not '{' | '[' {
    if succeeds { scalar_end(text, start) == result } else { scalar_end(text, start) is none }
  }

  skip_nested(text, start, start, 0)
}

// Whether the text is exactly one value, with no space around it.
pub fn is_value(text: [u8]) -> Bool {
  claim if byte_at(text, 0) is not '{' | '[' { result == (scalar_end(text, 0) == text.size) }

  (skip_value(text, 0) == text.size) catch _ { false }
}

// Values are compared by recursion, so this protects the stack.
pub const max_nesting = 256

fn skip_nested(text: [u8], at: Int, outermost: Int, depth: Int) -> Int {
  require 0 <= at <= text.size, 0 <= depth <= max_nesting
  decreases max_nesting - depth
  claim if succeeds { at < result <= text.size }
  claim if byte_at(text, at) is not '{' | '[' {
    if succeeds { scalar_end(text, at) == result } else { scalar_end(text, at) is none }
  }

  match peek(text, at) {
    '"' => skip_string(text, at)
    't' => skip_word(text, at, "true")
    'f' => skip_word(text, at, "false")
    'n' => skip_word(text, at, "null")
    '{' | '[' => {
      if depth == max_nesting { fail Fault { at: outermost, reason: :too_deep } }

      var cursor = Cursor.inside(text, at)
      while cursor.next(text) {
        decreases text.size - cursor.at

        cursor.at = skip_nested(text, cursor.at, outermost, depth + 1)
      }

      cursor.at
    }
    else => skip_number(text, at)
  }
}

// Steps through the members of an object or the items of a list. After each `next`, the caller
// reads the value that starts at `at`, and sets `at` to its end.
pub data Cursor {
  at: Int,
  closer: u8,
  // How many values have been reached.
  count: Int = 0,
  // The current member's name, with its quotes.
  name: Span = Span { start: 0, end: 0 },
}

// Whether the current member's name is a string of the text.
pub spec fn Cursor.has_name(self, text: [u8]) -> Bool {
  0 <= @name.start <= @name.end <= text.size and is_string(text[@name.start..@name.end])
}

// `at` is the offset of an opening brace or bracket.
pub inline fn Cursor.inside(text: [u8], at: Int) -> Cursor {
  require 0 <= at < text.size

  Cursor { at: at + 1, closer: if text[at] == '{' { '}' } else { ']' } }
}

pub inline fn Cursor.in_object(text: [u8], at: Int) -> Cursor {
  if peek(text, at) != '{' { fail Fault { at, reason: :not_object } }
  Cursor.inside(text, at)
}

pub inline fn Cursor.in_list(text: [u8], at: Int) -> Cursor {
  if peek(text, at) != '[' { fail Fault { at, reason: :not_list } }
  Cursor.inside(text, at)
}

// Moves to the next value. If there's none, it moves past the closing mark and returns false.
pub inline fn Cursor.next(edit self, text: [u8]) -> Bool {
  require 0 <= @at <= text.size, @closer != 0
  claim @closer == old @closer
  claim if succeeds { old @at <= @at <= text.size and (result or old @at < @at) }
  claim if succeeds and result {
    @count == old @count + 1 and (@closer != '}' or @has_name(text))
  }

  var at = skip_space(text, @at)
  if peek(text, at) == @closer {
    @at = at + 1
    return false
  }

  if @count > 0 { at = skip_mark(text, at, ',') }
  if @closer == '}' {
    @name = Span { start: at, end: skip_string(text, at) }
    at = skip_mark(text, skip_space(text, @name.end), ':')
  }

  @at = at
  @count += 1
  true
}

// Skips a comma or a colon, and the space after it.
inline fn skip_mark(text: [u8], at: Int, mark: u8) -> Int {
  require 0 <= at <= text.size
  claim if succeeds { at < result <= text.size }

  if peek(text, at) != mark { fail Fault { at, reason: :not_json } }
  skip_space(text, at + 1)
}
