// What running forward sets aside: every byte of the menu that isn't in the view.
//
// Each object has a *record*, which has these in order:
// - a header of five words, with the fields of `Header`
// - three words for each of its routine's shown fields, with those of `Field`
// - its hidden values and its lists, in the menu's order. A value is a varint size and its bytes. A
//   list is a zero byte, a word for its size, and then its items' records.
//
// An item that a filter hides has its whole text in place of that last part. Every number in a
// record is a size, or an offset from the start of its own object. So it's usually small, and stays
// right when the object is moved.

import leb128
import ./bytecode { Program, Routine }
import ./keys
import ./layouts { Layouts, StepId }
import ./span { Span }
import ./vectors

pub data Side {
  menu_size: Int,
  menu_checksum: u64,
  // What comes after the menu's last brace.
  trailer: List<u8>,
  // A side record can be saved without its lens, and needs these to be read.
  routines: List<Routine>,
  // The first record of the first part is the whole menu's. Each other part has a run of a long
  // list's items, and the first has a link in their place.
  parts: List<Records>,
  // An object that's smaller than this in the menu has no link in it.
  long_list_size: Int,
  // For each routine whose keys are unique in the menu, a table of them.
  keys: List<keys.Table?>,
}

pub data Records {
  layouts: Layouts,
  bytes: List<u8> = [],
  // A word has 16 bits. One that's too small for its number is all ones, and the number is here.
  wide: Map<Int, Int> = Map(),
}

// `shape` is the object's last step, and `gap` is the step before it. The size in the menu includes
// that gap, and the size in the view is 0 if a filter hides the object.
pub data Header {
  shape: StepId,
  gap: StepId,
  record_size: RecordSize,
  view_size: Int,
  menu_size: Int,
}

// So a walk over a list's records always moves on.
pub type RecordSize = Int where it >= header_size

// A link is just a header, whose `gap` is the number of a part.
pub fn Header.is_link(self) -> Bool { @shape == 0 }

pub fn Header.is_hidden(self) -> Bool { @view_size == 0 }

// Where a value is. Its size is the one in the view, and is 0 if the object lacks the field.
pub data Field { view_offset: Int, size: Int, menu_offset: Int }

// Returns the value's span, given where its object starts in the view.
pub fn Field.in_view(self, origin: Int) -> Span {
  Span { start: origin + @view_offset, end: origin + @view_offset + @size }
}

pub const word_size = 2
pub const wide_mark = 0xffff
pub const header_size = 5 * word_size
pub const shape_at = 0
pub const gap_at = word_size
pub const record_size_at = 2 * word_size
pub const view_size_at = 3 * word_size
pub const menu_size_at = 4 * word_size
pub const field_size = 3 * word_size
pub const view_offset_at = 0
pub const size_at = word_size
pub const menu_offset_at = 2 * word_size
pub const list_mark_size = 1 + word_size

// Returns where a field's words are. For a routine's `field_count`, that's where they all end.
pub inline fn field_start(record: Int, register: Int) -> Int {
  record + header_size + field_size * register
}

inline fn Records.put_words<count>(edit self, at: Int, words: [Int; count]) {
  var bits = 0
  for k in 0..count { bits |= words[k] }
  if 0 <= bits < wide_mark {
    edit room = @bytes[at..][..count * word_size]
    for k in 0..count { room.store_le16(k * word_size, u16.wrap(words[k])) }
  } else {
    for k in 0..count { @put_any_word(at + k * word_size, words[k]) }
  }
}

fn Records.put_any_word(edit self, at: Int, number: Int) {
  @bytes.store_le16(at, u16(min(number, wide_mark)))
  if number >= wide_mark { @wide[at] = number }
}

inline fn Records.words<count>(self, at: Int) -> [Size; count] {
  room = @bytes[at..][..count * word_size]
  var words = [Size(0); count], bits: u16 = 0
  for k in 0..count {
    word = room.load_le16(k * word_size)
    words[k] = word
    bits |= word
  }

  if bits == wide_mark {
    for k in 0..count {
      if words[k] == wide_mark { words[k] = @wide_word(at + k * word_size) }
    }
  }

  words
}

fn Records.wide_word(self, at: Int) -> Size { @wide[at] }

const zeros = [u8(0); vectors.width]

// Starts the record of an object that has no fields yet, and returns its offset.
pub inline fn Records.start(edit self, field_count: Int) -> Int {
  record = @bytes.size
  end = field_start(record, field_count)
  @bytes.extend(zeros)
  if end <= @bytes.size { @bytes.truncate(end) } else { @bytes.grow_to(end, 0) }
  record
}

pub inline fn Records.put_header(edit self, record: Int, header: Header) {
  Header { shape, gap, record_size, view_size, menu_size } = header
  @put_words(record, [Int(shape), Int(gap), record_size, view_size, menu_size])
}

pub inline fn Records.header(self, record: Int) -> Header {
  [shape, gap, record_size, view_size, menu_size] = @words<5>(record)
  Header { shape: u32(shape), gap: u32(gap), record_size, view_size, menu_size }
}

pub inline fn Records.put_field(edit self, record: Int, register: Int, field: Field) {
  @put_words(field_start(record, register), [field.view_offset, field.size, field.menu_offset])
}

pub inline fn Records.field(self, record: Int, register: Int) -> Field {
  [view_offset, size, menu_offset] = @words<3>(field_start(record, register))
  Field { view_offset, size, menu_offset }
}

pub fn Records.add_hidden(edit self, value: [u8]) {
  put_count(edit @bytes, value.size)
  @bytes.extend(value)
}

pub inline fn put_count(edit out: List<u8>, count: Int) {
  if 0 <= count < 0x80 { out.push(u8(count)) } else { leb128.put(edit out, u64(count)) }
}

// Returns where the list's records start, for `end_list`.
pub inline fn Records.start_list(edit self) -> Int {
  @bytes.extend([u8(0); list_mark_size])
  @bytes.size
}

pub inline fn Records.end_list(edit self, start: Int) {
  @put_words(start - word_size, [@bytes.size - start])
}

pub fn Records.add_link(edit self, part: Int) {
  link = Header { shape: 0, gap: u32(part), record_size: header_size, view_size: 0, menu_size: 0 }
  @put_header(@start(0), link)
}

pub fn Records.all(self) -> Span { Span { start: 0, end: @bytes.size } }

// Replaces all that's inside the last record with its object's text.
pub fn Records.hide(edit self, record: Int, field_count: Int, text: [u8]) {
  @bytes.truncate(field_start(record, field_count))
  @bytes.extend(text)
}

// Returns where a record has its hidden values and lists, or its text if a filter hides it.
pub inline fn contents(record: Int, header: Header, field_count: Int) -> Span {
  Span { start: field_start(record, field_count), end: record + header.record_size }
}

// Spans of `Records.bytes`.
pub type Content = value(Span) | list(Span)

// Takes the first value or list from the contents of a shown object.
pub inline fn Records.next_content(self, edit rest: Span) -> Content {
  claim rest.start > old rest.start and rest.end == old rest.end

  first = @bytes[rest.start]
  var start = rest.start + 1, size = Int(first)
  if first == 0 {
    size = @words<1>(start)[0]
    start += word_size
  } else if first >= 0x80 {
    start = rest.start
    size = Int(leb128.read(@bytes, edit start) else panic("a record is read as it was written"))
  }

  rest.start = start + size
  span = Span { start, end: rest.start }
  if first == 0 { :list(span) } else { :value(span) }
}

// Takes the next list that has items, and returns their routine and their records.
pub inline fn Records.next_list(self, edit rest: Span) -> (Int, Span)? {
  claim terminates
  claim rest.end == old rest.end and (result is none or old rest.start < min(rest.start, rest.end))

  while rest.size() > 0 {
    if @next_content(edit rest) is :list(items) and items.size() > 0 {
      return (@layouts.steps[@words<1>(items.start)[0]].routine, items)
    }
  }

  none
}

// Returns a shown object's size in the menu, without the text from each list's first item to its
// last.
pub fn Records.own_size(self, record: Int, program: Program) -> Int {
  claim terminates

  header = @header(record)
  var size = header.menu_size - @layouts.gap(header.gap).size
  var rest =
    contents(record, header, program.routines[@layouts.steps[header.shape].routine].field_count)
  while @next_list(edit rest) is some((_, items)) {
    size += @layouts.gap(@header(items.start).gap).size
    var item = items.start
    while item < items.end {
      inner = @header(item)
      size -= inner.menu_size
      item += inner.record_size
    }
  }

  size
}

// Takes the next hidden value.
pub inline fn Records.next_hidden(self, edit rest: Span) -> Span? {
  while rest.size() > 0 {
    if @next_content(edit rest) is :value(value) { return value }
  }

  none
}
