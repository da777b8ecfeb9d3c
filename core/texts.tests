type Step = push(Text) | add(Text) | truncate(u8) | split_off(u8)

test "a builder gives what a plain text would" (steps: List<Step>) {
  var builder = Builder(0), expected = ""
  for step in steps {
    match step {
      :push(text) => {
        builder.bytes.extend(text)
        expected.add(text)
      }
      :add(text) => {
        builder.add(text)
        expected.add(text)
      }
      :truncate(size) | :split_off(size) => {
        end = expected.first_bytes(size).size
        if step is :truncate(_) {
          builder.truncate(end)
        } else {
          expect builder.split_off(end) == expected[end..].bytes
        }

        expected.truncate(end)
      }
    }

    expect builder.size() == expected.size
  }

  expect builder.finish() == expected
}

expect with_room(2 * huge_page_size + 1) == ""
