import random
import /tests/generate { Maker }
import ./refusal { Fault }

const margin = ",".repeat(reach)

fn expect_same_scan(text: [u8]) {
  size = short_value_size(text)
  end = syntax.skip_value(text, 0) catch fault {
    expect skip_value(text, 0) fails Fault { at: fault.at, reason: fault.reason, .. }

    // A short size may stop early, but never where a value could end.
    expect size == 0 or text[size] is 'e' | 'E'
    return
  }

  expect skip_value(text, 0) == end
  expect size == 0 or size == end or text[size] is 'e' | 'E'
}

test "short values are scanned as the plain scanner does it" {
  parts = ["", "0", "12", ".", "e", "E", "-", "\"", "\\", "\n", " ", `\u0e1`, "true", "false", "ก"]
  ending = each("5", `c"`)
  for a in parts {
    for b in parts {
      for c in parts { expect_same_scan(a + b + c + ending + margin) }
    }
  }
}

test "values of every length are scanned as the plain scanner does it" {
  for size in 0..reach + 2 {
    for ending in ["", `\u0e1C`, `\u0e1g`, `\u0e`, `\n`, "\t", `\"`, `\\u0e1c`] {
      expect_same_scan(`"` + "a".repeat(size) + ending + `"` + margin)
    }
  }

  size = each(0, 1, 6, 7, 8, 9, 13, 14, 15, 16, 17, width - 1, width, width + 1)
  expect_same_scan(
    each("", "0", "1.", `"`) + "1".repeat(size) + each(".", ".5", "e1", `\""`) + margin
  )
}

test "the usual values have short sizes" {
  value = each("0", "60", "60.50", "0.5", "true", "false", `""`, `"` + "ก".repeat(41) + `"`)
  expect short_value_size(value + margin) == value.size
}

test "spans are copied exactly" (seed: u64, start: u8, size: u8) {
  var rng = random.new(seed)
  span = Span { start, end: Int(start) + size }
  source = rng.bytes(span.end + rng.below(2 * width))
  var text = rng.bytes(3)
  append(edit text, source, span)
  expect text[3..] == span.of(source)
}

test "counting brackets finds where a valid value ends, or gives up" (seed: u64) {
  var maker = Maker(seed)
  text = maker.spelled(maker.menu(maker.calls(2, false).0)).trim() + "]}" + margin
  end = skip_brackets(text, 0)
  expect end == syntax.skip_value(text, 0) or (end is none and text.contains(`\"`))
}

test "counting brackets gives up before the limit on nesting" {
  depth = syntax.max_nesting + 1
  expect skip_brackets("[".repeat(depth) + "]".repeat(depth) + margin, 0) is none
}
