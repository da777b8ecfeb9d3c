// What running forward sets aside: every byte of the menu that isn't in the view.
//
// An object's *shape* is its text with a 0 in place of each value, so it holds the names, their
// order and the spaces between them. Most dishes have the same shape, which is stored once. A
// mapped list appears there without its items.
//
// An object's *record* is a series of varints. It has the number of the shape, and then for each of
// the routine's fields, its size and offset in the object's view, or just 0 if it isn't there. It
// ends with the size and the bytes of each hidden value, in the menu's order. An item that a
// filter hides has just the size and the bytes of its whole text.

import leb128
import /core/span { Span }

pub data Side {
  menu_size: Int,
  menu_checksum: u64,
  // What comes after the menu's last brace.
  trailer: List<u8> = [],
  shapes: List<List<u8>> = [],
  records: List<u8> = [],
  // Row 0 is the whole menu. Then each item of a mapped list has one, in the order they start.
  rows: List<Row> = [],
  // Finds a row by what `items.make_key` gives.
  keys: Map<List<u8>, Int> = Map(),
}

pub data Row {
  routine: Int,
  // The row of the object that has this one's list.
  parent: Int,
  // The rows after this one and before `end` are inside it.
  end: Int = 0,
  // The number of the shape that holds the comma and the spaces before it.
  gap: Int,
  // Whether a filter hides it, or an item around it.
  is_hidden: Bool = false,
  // Whether it's shown, and has a field that isn't.
  has_hidden_field: Bool = false,
  // Where it is in the menu, the view and the records. A hidden row's view is an empty span at the
  // start of the list that it's missing from.
  menu: Span = absent,
  view: Span = absent,
  record: Int = 0,
}

// Returns the first item of one of an object's lists. A parent past the rows is new, and has none.
pub fn Side.first_item(self, parent: Int, routine: Int) -> Int? {
  end = (try @rows.get(parent)).end
  var row = parent + 1
  while row < end {
    if @rows[row].routine == routine { return row }
    row = @rows[row].end
  }

  none
}

// Returns the item that follows this one in its list.
pub fn Side.next_item(self, row: Int) -> Int? {
  item = @rows[row]
  next = try @rows.get(item.end)
  if next.parent == item.parent and next.routine == item.routine { item.end } else { none }
}

// Returns the first shown item of a list, starting at this one.
pub fn Side.skip_hidden(self, start: Int?) -> Int? {
  var row = try start
  while @rows[row].is_hidden { row = try @next_item(row) }
  row
}

// A value in a shape is an object, or else one of these.
pub fn placeholder_size(shape: [u8]) -> Int {
  match shape[0] {
    '[' => shape.find_or_end(']') + 1
    'n' => "null".size
    else => 1
  }
}

// Marks a field that isn't there. No JSON value is empty.
pub const absent = Span { start: 0, end: 0 }

pub inline fn put_count(edit out: List<u8>, count: Int) { leb128.put(edit out, u64(count)) }

pub fn put_bytes(edit out: List<u8>, bytes: [u8]) {
  put_count(edit out, bytes.size)
  out.extend(bytes)
}

// Starts a record, and returns its offset. The caller adds the hidden values with `put_bytes`.
// `origin` is where the object starts in the view that `fields` refer to.
pub fn Side.start_record(edit self, shape: Int, fields: [Span], origin: Int) -> Int {
  offset = @records.size
  put_count(edit @records, shape)
  for field in fields {
    put_count(edit @records, field.size())
    if field != absent { put_count(edit @records, field.start - origin) }
  }

  offset
}

// A position in a record, from which to read its fields and then its hidden values.
pub data Record { shape: Int, at: Int, origin: Int }

pub fn Side.record(self, row: Int) -> Record {
  var at = @rows[row].record
  shape = @next_count(edit at)
  Record { shape, at, origin: @rows[row].view.start }
}

// Returns where the next field is in the view.
pub fn Side.next_field(self, edit record: Record) -> Span {
  size = @next_count(edit record.at)
  if size == 0 { return absent }
  start = record.origin + @next_count(edit record.at)
  Span { start, end: start + size }
}

pub fn Side.next_hidden(self, edit record: Record) -> [u8] {
  size = @next_count(edit record.at)
  record.at += size
  @records[record.at - size..record.at]
}

// Returns the whole text of an item that a filter hides.
pub fn Side.hidden_text(self, row: Int) -> [u8] {
  var at = @rows[row].record
  size = @next_count(edit at)
  @records[at..at + size]
}

fn Side.next_count(self, edit at: Int) -> Int {
  Int(leb128.read(@records, edit at) else panic("a record is read as it was written"))
}
