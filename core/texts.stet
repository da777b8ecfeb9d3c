// Builds large texts.

const page_size = 4096
const huge_page_size = 2 << 20

// From this size on, copying a text is worth several cores.
pub const large_size = 2 * huge_page_size

// Returns an empty text with this capacity. The system clears each new page when it's first written
// to, which is most of the cost of a large copy, so that's done here on all cores.
pub fn with_room(size: Int) -> Text {
  claim result.size == 0

  var bytes = List<u8>()
  if size < large_size {
    bytes.reserve_exact(size)
  } else {
    bytes = List.filled(size, 0)
    bytes.parallel_chunks(huge_page_size, (_, edit chunk) => {
      for at in 0..chunk.size by page_size { chunk[at] = 1 }
    })

    bytes.clear()
  }

  bytes.into_text() else panic("it's empty")
}

// A text that's being written as bytes. It can also take in finished texts, whose UTF-8 isn't
// checked again. `bytes` comes after `checked`.
pub type Builder { checked: Text = "", pub bytes: List<u8> = [] }

pub spec fn Builder.contents(self) -> [u8] { @checked.bytes + @bytes }

pub fn Builder.new(capacity: Int) -> Builder {
  var builder = Builder {}
  builder.bytes.reserve(capacity)
  builder
}

pub fn Builder.size(self) -> Int {
  claim result == @contents().size

  @checked.size + @bytes.size
}

// Makes room for the text to reach this size by `add`.
pub fn Builder.reserve(edit self, size: Int) { @checked.reserve(size - @checked.size) }

pub fn Builder.add(edit self, text: Str) {
  claim @contents() == (old self).contents() + text.bytes

  @checked.add(@bytes.utf8() else panic("the machine only cuts text at ASCII marks"))
  @checked.add(text)
  @bytes.clear()
}

// Removes and returns all from `start` on.
pub fn Builder.split_off(edit self, start: Int) -> List<u8> {
  claim @contents() + result == (old self).contents() and @contents().size == start

  if start >= @checked.size { return @bytes.split_off(start - @checked.size) }

  removed = concat([@checked[start..], @bytes])
  @truncate(start)
  removed
}

pub fn Builder.truncate(edit self, size: Int) {
  claim @contents() == (old self).contents().first_items(size)

  @checked.truncate(size)
  @bytes.truncate(size - @checked.size)
}

pub fn Builder.finish(take self) -> Text {
  claim result.bytes == (old self).contents()

  if @checked.is_empty() {
    return (take @bytes).into_text() else panic("the machine only cuts text at ASCII marks")
  }

  @add("")
  take @checked
}
