import json

fn is_json(text: Str) -> Bool {
  expect_end(text, skip_value(text, skip_preamble(text))) catch _ { return false }
  true
}

test "valid JSON is accepted" {
  expect is_json(each("0", "-0.5e+10", "true", " null\n", "[]", "[ 1 , [ ] ]", `""`))
  expect is_json(each(`{"ชื่อ" : "ผัดไทย", "a": {}}`, `"\u0E1c\n\\\"\/"`, "\u{feff}1"))
}

test "invalid JSON is refused" {
  expect not is_json(each("", "01", "1.", "-", "1e", "+1", "tru", "[1,]", "[,1]", "[1 2]", "[1}"))
  expect not is_json(each(`{"a"}`, `{"a":1,}`, `{a:1}`, `"a`, `"\x"`, `"\u0e1"`, `"\u+e1c"`))
  expect not is_json(each("\"\n\"", "1 1", "[", `"\`))
}

test "any one change to a text is judged as the standard library judges it" {
  sample = `{"a":[-1.5e3,0,true],"b":{"c":null},"d":"x\n"}`
  at = each(0..sample.size)
  changed = sample[..at] + each("", " ", ",", "0", "\"", "]", "}", "\\") + sample[at + 1..]
  expect is_json(changed)
    == ({
      _ = json.parse(changed)
      true
    } catch _ {
      false
    })
}

test "nesting and exponents have limits" {
  expect is_json("[".repeat(256) + "]".repeat(256))
  expect skip_value("[".repeat(100_000), 0) fails Fault { at: 0, reason: :too_deep, .. }
  expect is_json("1e-" + "9".repeat(18))
  expect skip_value("1e" + "9".repeat(19), 0) fails Fault { reason: :huge_exponent, .. }
}
