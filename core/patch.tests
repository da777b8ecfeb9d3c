import ./span { Span }

const original = "0123456789"

type Offset = Int where 0 <= it <= 10
type Step = keep(Offset, Offset) | write(Text)

fn empty_patch() -> Patch { Patch(original.size, checksum.of(original)) }

test "a patch gives its pieces in order" (steps: List<Step>) {
  var patch = empty_patch(), expected = ""
  for step in steps {
    match step {
      :keep(a, b) => {
        patch.keep(Span { start: min(a, b), end: max(a, b) })
        expected.add(original[min(a, b)..max(a, b)])
      }
      :write(text) => {
        patch.write(text)
        expected.add(text)
      }
    }
  }

  expect patch.apply(original) == expected
}

test "neighboring spans become one piece" {
  var patch = empty_patch()
  for start in 0..10 { patch.keep(Span { start, end: start + 1 }) }
  expect patch.pieces.size == 1 and patch.rebuilt_size() == 0
}

test "another menu is refused" {
  expect empty_patch().apply(each("", "0123456780", "01234567890")) fails StaleMenu {}
}

test "another menu is refused even if the patch would cut one of its characters" {
  var patch = empty_patch()
  patch.keep(Span { start: 0, end: 1 })
  expect patch.apply("ก3456789") fails StaleMenu {}
}
