// Turns a byte offset into a path, so that the machine needn't track paths as it runs.

// The text comes from outside, so no index or sum here may fail.
must only panic explicitly

import ./refusal { Fault, Refusal }
import ./syntax { Cursor }
import ./values

pub fn explain(fault: Fault, text: [u8]) -> Refusal {
  require 0 <= fault.at <= text.size

  var path = ""
  for cursor in containers_around(text, fault.at) {
    if cursor.closer == ']' {
      path.add("/{cursor.count - 1}")
    } else {
      name = values.unescaped(cursor.name.of(text))
      path.add(step(name.utf8_lossy()))
    }
  }

  if fault.member is some(name) { path.add(step(name)) }
  Refusal { path, reason: fault.reason }
}

internal fn step(name: Str) -> Text { "/" + name.replace("~", "~0").replace("/", "~1") }

// Returns a cursor for each level down to the value at `offset`, outermost first. If the text is
// malformed before that, they lead to the innermost value that has the mistake.
fn containers_around(text: [u8], offset: Int) -> List<Cursor> {
  require offset <= text.size
  claim terminates
  claim every cursor in result { is_at_value(cursor, text) }

  var open = List<Cursor>(), at = syntax.skip_preamble(text)
  while at < offset {
    decreases text.size - at

    if text[at] is '{' | '[' {
      open.push(Cursor.inside(text, at))
      at += 1
    } else {
      at = syntax.skip_value(text, at) catch _ { return open }
    }

    // Moves on to the next value, leaving each container that has ended.
    loop {
      var cursor = open.pop() else return open
      cursor.at = at
      has_value = cursor.next(text) catch _ { return open }
      at = cursor.at
      if has_value {
        open.push(cursor)
        break
      }
    }
  }

  open
}

spec fn is_at_value(cursor: Cursor, text: [u8]) -> Bool {
  cursor.count > 0 and (cursor.closer == ']' or (cursor.closer == '}' and cursor.has_name(text)))
}
