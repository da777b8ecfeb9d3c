import /tests/generate { Maker }
import /tests/plain/values as plain

test same {
  "60.50", "6.05e1"                                => true
  "0", "-0.0e7"                                    => true
  "100", "1E+2"                                    => true
  "0.01", "1e-2"                                   => true
  "1", "-1"                                        => false
  "1", "10"                                        => false
  "9007199254740993", "9007199254740992"           => false
  "1", `"1"`                                       => false
  "null", "false"                                  => false
  `"ผัด"`, `"\u0e1c\u0E31\u0e14"`                   => true
  `"🌶/\n"`, `"\ud83c\udf36\/\u000a"`               => true
  `"\ud83c"`, `"\uD83C"`                           => true
  `"\ud83c"`, `"\ud83d"`                           => false
  `{"a":1,"b":[2]}`, `{ "b": [2.0], "\u0061": 1 }` => true
  `{"a":1,"b":2}`, `{"a":2,"b":1}`                 => false
  `"\b\f\r\t"`, `"\u0008\u000c\u000d\u0009"`       => true
  "[1,2]", "[2,1]"                                 => false
  `["a","b"]`, `["a\"b"]`                          => false
  "[]", "\{}"                                      => false
}

// These look alike, but the second has its tone mark and vowel typed in the other order.
expect not same(`"น้ำ"`, `"นำ้"`)

test "numbers are the same only if they're equal" (a: i16, b: i16) {
  expect same("{a}", "{b}.00") == (a == b)
  expect same("{a}e-1", "{Int(a) * 10}e-2")
}

fn spells(string: Str, number: Str) -> Bool { spelled_number(string) == canonical(number) }

test spells {
  `"3"`, "3"                                         => true
  `"3.0"`, "3"                                       => true
  `"3"`, "0.3E+1"                                    => true
  `"\u0033"`, "3"                                    => true
  `"-30e-1"`, "-3"                                   => true
  `"-0"`, "0"                                        => true
  `"-3"`, "3"                                        => false
  `"9007199254740993"`, "9007199254740992"           => false
  `"3e0000000000000000000000001"`, "30"              => true
  `"0e9999999999999999999999999"`, "0"               => true
  `"1e1000000000000000000"`, "10e999999999999999999" => true
  `"1e9223372036854775807"`, "1"                     => false
  `"1e18446744073709551616"`, "1"                    => false
}

test "a string only spells a number as JSON writes one" {
  text =
    each("", "03", "+3", " 3", "3 ", "3.", ".3", "-", "0e", "0e+", "0e+-1", "0e1e1", "๓", "true")
  expect spelled_number("\"{text}\"") is none
}

expect spelled_number("3") is none

test "numbers are ordered by their values" (a: i16, b: i16) {
  expect is_at_most("{a}", "{b}") == (a <= b)
  expect is_at_most("{a}e-1", "{b}.0") == (a <= Int(b) * 10)
}

expect not is_at_most("9223372036854775808", "9223372036854775807")

test "prices are compared as any other numbers are" {
  numbers = ["0", "0.0", "60", "60.5", "60.50", "0.000001", "0.0000010", "999999999999", "1e12"]
  for a in numbers {
    for b in numbers {
      expect same(a, b) == plain.same(a, b)
      expect is_at_most(a, b) == plain.is_at_most(a, b)
    }
  }
}

test "large objects and lists are compared as the plain version does it" (seed: u64) {
  var maker = Maker(seed)
  calls = maker.calls(3, false).0
  tree = maker.menu(calls)
  text = tree.json()
  expect same(text, maker.messy(tree).trim())
  for other in [maker.revalued(tree, 0.02), maker.rearranged(tree), maker.edited(tree, tree)] {
    expect same(text, other.json()) == plain.same(text, other.json())
  }
}
