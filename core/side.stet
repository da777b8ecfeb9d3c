// What running forward sets aside: every byte of the menu that isn't in the view.
//
// An object's *shape* is its text with a 0 in place of each value, so it holds the names, their
// order and the spaces between them. Most dishes have the same shape, which is stored once. A
// mapped list appears there without its items.
//
// An object's *record* is a series of varints. It has the number of the shape, and then for each of
// the routine's fields, its size and offset in the object's view, or just 0 if it isn't there. It
// ends with the size and the bytes of each hidden value, in the menu's order.

import leb128
import ./syntax { Span }

pub data Side {
  menu_size: Int,
  menu_checksum: u64,
  // What comes after the menu's last brace.
  trailer: List<u8> = [],
  shapes: List<List<u8>> = [],
  records: List<u8> = [],
  // Row 0 is the whole menu. Then each item of a mapped list has one, in the order they start.
  rows: List<Row> = [],
  // Finds a row by what `Program.make_key` gives.
  keys: Map<List<u8>, Int> = Map(),
}

pub data Row {
  routine: Int,
  // The row of the object that has this one's list.
  parent: Int,
  // The rows after this one and before `end` are inside it.
  end: Int = 0,
  // The number of the shape that holds the comma and the spaces before it.
  gap: Int,
  // Where it is in the menu, the view and the records.
  menu: Span = absent,
  view: Span = absent,
  record: Int = 0,
}

// Marks a field that isn't there. No JSON value is empty.
pub const absent = Span { start: 0, end: 0 }

pub inline fn put_count(edit out: List<u8>, count: Int) { leb128.put(edit out, u64(count)) }

pub fn put_bytes(edit out: List<u8>, bytes: [u8]) {
  put_count(edit out, bytes.size)
  out.extend(bytes)
}

// Starts a record, and returns its offset. The caller adds the hidden values with `put_bytes`.
// `origin` is where the object starts in the view that `fields` refer to.
pub fn Side.start_record(edit self, shape: Int, fields: [Span], origin: Int) -> Int {
  offset = @records.size
  put_count(edit @records, shape)
  for field in fields {
    put_count(edit @records, field.size())
    if field != absent { put_count(edit @records, field.start - origin) }
  }

  offset
}

// A position in a record, from which to read its fields and then its hidden values.
pub data Record { shape: Int, at: Int }

pub fn Side.record(self, offset: Int) -> Record {
  var at = offset
  shape = @next_count(edit at)
  Record { shape, at }
}

pub fn Side.next_field(self, edit record: Record) -> Span {
  size = @next_count(edit record.at)
  if size == 0 { return absent }
  start = @next_count(edit record.at)
  Span { start, end: start + size }
}

pub fn Side.next_hidden(self, edit record: Record) -> [u8] {
  size = @next_count(edit record.at)
  record.at += size
  @records[record.at - size..record.at]
}

fn Side.next_count(self, edit at: Int) -> Int {
  Int(leb128.read(@records, edit at) else panic("a record is read as it was written"))
}
