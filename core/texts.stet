// Builds large texts.

const page_size = 4096
const huge_page_size = 2 << 20

// Returns an empty text with this capacity. The system clears each new page when it's first written
// to, which is most of the cost of a large copy, so that's done here on all cores.
pub fn with_room(size: Int) -> Text {
  var bytes = List<u8>()
  if size < 2 * huge_page_size {
    bytes.reserve_exact(size)
  } else {
    bytes = List.filled(size, 0)
    bytes.parallel_chunks(huge_page_size, (_, edit chunk) => {
      for at in 0..chunk.size by page_size { chunk[at] = 1 }
    })

    bytes.clear()
  }

  bytes.into_text() else panic("it's empty")
}

// A text that's being written as bytes. It can also take in finished texts, which aren't copied or
// checked again until the end.
pub type Builder { pieces: List<Text> = [], pieces_size: Int = 0, pub bytes: List<u8> = [] }

pub fn Builder.new(capacity: Int) -> Builder {
  var builder = Builder {}
  builder.bytes.reserve(capacity)
  builder
}

pub fn Builder.size(self) -> Int { @pieces_size + @bytes.size }

pub fn Builder.add(edit self, take text: Text) {
  @pieces_size = @size() + text.size
  @pieces.push(from_bytes(@bytes.take()))
  @pieces.push(text)
}

// Removes and returns all from `start` on.
pub fn Builder.split_off(edit self, start: Int) -> List<u8> {
  @reopen(start)
  @bytes.split_off(start - @pieces_size)
}

pub fn Builder.truncate(edit self, size: Int) {
  @reopen(size)
  @bytes.truncate(size - @pieces_size)
}

// Turns the pieces from `start` on back into bytes.
fn Builder.reopen(edit self, start: Int) {
  if start >= @pieces_size { return }

  var first = @pieces.size, bytes = List<u8>()
  while start < @pieces_size {
    first -= 1
    @pieces_size -= @pieces[first].size
  }

  for piece in take @pieces.split_off(first) { bytes.extend(piece) }
  bytes.extend(@bytes)
  @bytes = bytes
}

pub fn Builder.finish(take self) -> Text {
  size = @size()
  last = from_bytes(take @bytes)
  if @pieces.is_empty() { return last }

  var text = with_room(size)
  for piece in take @pieces { text.add(piece) }
  text.add(last)
  text
}

fn from_bytes(take bytes: List<u8>) -> Text {
  bytes.into_text() else panic("the machine only cuts text at ASCII marks")
}
