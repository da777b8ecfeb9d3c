// A range of bytes, whose end isn't included.

pub data Span { start: Int, end: Int }

pub fn Span.size(self) -> Int { @end - @start }

pub fn Span.moved(self, by: Int) -> Span { Span { start: @start + by, end: @end + by } }

pub fn Span.of(self, text: [u8]) -> [u8] {
  from text
  require 0 <= @start <= @end <= text.size

  text[@start..@end]
}
