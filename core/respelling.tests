import /tests/generate { escaped }
import ./syntax
import ./values

const margin = ",".repeat(width)

fn size_after(before: Str, after: Str) -> Int {
  same_value_size(before + margin, 0, u16(before.size), after + margin, 0)
}

test "Thai text is recognized at every length, however it's escaped" {
  (prefix, suffix) = each(("", ""), ("", " 12"), ("a\\n", "\\\\"))
  for count in 0..3 * escapes_per_vector {
    value = `"` + prefix + "ผัดกะเพรา€".repeat(3).first_chars(count) + suffix + `"`
    for spelling in [value, escaped(value, false), escaped(value, true)] {
      expect size_after(value, spelling) == spelling.size
    }
  }
}

test "a value with any one byte changed isn't taken for the same" {
  value = each(`"ผัดกะเพราหมูสับ"`, `"ผัด 1"`, `"é\u0e01ก"`, "60", "60.5")
  var text = (escaped(value, false) + margin).into_bytes()
  for at in 0..text.size - width + 1 {
    was = text[at]
    for byte in concat([`"\/05:@AEFGaefgUu. `, [0x10, 0x15, 0xc5, 0xe5]]) {
      text[at] = byte
      size = same_value_size(value + margin, 0, u16(value.size), text, 0)
      expect size == 0 or (syntax.skip_value(text, 0) == size and values.same(value, text[..size]))
    }

    text[at] = was
  }
}
