// A range of bytes, whose end isn't included.

pub data Span { start: Int, end: Int }

// Marks a value that isn't there. No JSON value is empty.
pub const absent = Span { start: 0, end: 0 }

pub fn Span.size(self) -> Int { @end - @start }

pub fn Span.has(self, at: Int) -> Bool { @start <= at < @end }

pub fn Span.moved(self, by: Int) -> Span { Span { start: @start + by, end: @end + by } }

pub fn Span.of(self, text: [u8]) -> [u8] {
  from text
  require 0 <= @start <= @end <= text.size

  text[@start..@end]
}

// For claims, it's `of` with an answer for every span.
pub spec fn Span.within(self, text: [u8]) -> [u8] {
  if 0 <= @start <= @end <= text.size { text[@start..@end] } else { [] }
}
