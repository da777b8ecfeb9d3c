// Scans, compares and copies short runs of bytes a whole vector at a time, so that their lengths
// cost no branches. Near the end of a text, or at anything unusual, each falls back on plain code.
// They're only fast inside a `simd fn`.

import hint
import masks
import ./span { Span }
import ./syntax

pub const width = 64

// Does what `syntax.skip_value` does.
pub inline fn skip_value(text: [u8], start: Int) -> Int {
  require 0 <= start <= text.size

  if start < text.size - width {
    first = text[start]
    if first == '"' {
      var at = start + 1
      while at <= text.size - width {
        quotes = masks.bitmask_x64(k => text[at + k] == '"')
        others = masks.bitmask_x64(k => text[at + k] == '\\' or text[at + k] < ' ')
        if others & (quotes -% 1) & ~quotes != 0 { break }
        if quotes != 0 { return at + quotes.trailing_zeros() + 1 }
        at += width
      }
    } else if first.is_digit() {
      digits = u32(masks.bitmask_x16(k => text[start + k].is_digit()))
      whole = (~digits).trailing_zeros()
      is_plain = whole == 1 or first != '0'
      if text[start + whole] == '.' {
        size = (~(digits | (digits + 1))).trailing_zeros()
        if is_plain and whole + 1 < size < 16 and text[start + size] | 0x20 != 'e' {
          return start + size
        }
      } else if is_plain and whole < 16 and text[start + whole] | 0x20 != 'e' {
        return start + whole
      }
    } else if text[start..start + 4] == "true".bytes {
      return start + 4
    } else if text[start..start + 5] == "false".bytes {
      return start + 5
    }
  }

  hint.cold_path()
  syntax.skip_value(text, start)
}

// Does what `syntax.skip_space` does.
pub inline fn skip_space(text: [u8], at: Int) -> Int {
  require 0 <= at <= text.size

  if at <= text.size - width {
    others = ~masks.bitmask_x64(k => text[at + k] is ' ' | '\n')
    if others != 0 and text[at + others.trailing_zeros()] > ' ' {
      return at + others.trailing_zeros()
    }
  }

  syntax.skip_space(text, at)
}

// Whether `text` continues at `at` with this span of `source`.
pub inline fn continues_with(text: [u8], at: Int, source: [u8], span: Span) -> Bool {
  require 0 <= at <= text.size, 0 <= span.start <= span.end <= source.size

  if at <= text.size - width and span.start <= source.size - width {
    matched = masks.bitmask_x64(k => text[at + k] != source[span.start + k]).trailing_zeros()
    if matched >= span.size() { return true }
    if matched < width { return false }
  }

  text[at..].starts_with(span.of(source))
}

// Appends a span of `source`.
pub inline fn append(edit out: List<u8>, source: [u8], span: Span) {
  require 0 <= span.start <= span.end <= source.size

  if span.size() <= width and span.start <= source.size - width {
    end = out.size + span.size()
    out.extend(source[span.start..][..width])
    out.truncate(end)
  } else {
    out.extend(span.of(source))
  }
}
