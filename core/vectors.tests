import random
import ./refusal

// The margin lets the vector code run, and without it the plain code does.
fn with_margin(text: Str) -> Text { text + each("", ",".repeat(2 * width)) }

fn expect_same_scan(text: [u8]) {
  expect skip_space(text, 0) == syntax.skip_space(text, 0)
  end = syntax.skip_value(text, 0) catch fault {
    expect skip_value(text, 0) fails refusal.Fault { at: fault.at, reason: fault.reason, .. }
    return
  }

  expect skip_value(text, 0) == end
}

test "short values are scanned as the plain scanner does it" {
  parts = ["", "0", "12", ".", "e", "E", "-", "\"", "\\", "\n", " ", "\t", "true", "false", "ก"]
  for a in parts {
    for b in parts {
      for c in parts { expect_same_scan(a + b + c + "5" + ",".repeat(2 * width)) }
    }
  }
}

test "so are values of every length" {
  for size in 0..2 * width + 2 {
    expect_same_scan(`"` + "a".repeat(size) + `"` + ",".repeat(2 * width))
    expect_same_scan(" ".repeat(size) + "1")
  }

  size = each(0, 1, 13, 14, 15, 16, 17, width - 1, width, width + 1)
  expect_same_scan(
    with_margin(each("", "0", "1.", `"`) + "1".repeat(size) + each(".", ".5", "e1", `\""`))
  )
}

test "spans are compared and copied exactly" (seed: u64, start: u8, size: u8) {
  var rng = random.new(seed)
  span = Span { start, end: Int(start) + size }
  source = rng.bytes(span.end + rng.below(2 * width))
  var text = rng.bytes(3)
  append(edit text, source, span)
  expect text[3..] == span.of(source)

  text += rng.bytes(rng.below(2 * width))
  expect continues_with(text, 3, source, span)
  if size > 0 {
    text[3 + rng.below(size)] ^= 1
    expect not continues_with(text, 3, source, span)
  }
}
