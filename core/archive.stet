// The side record as bytes, for keeping beside a view in place of the menu.
//
// Every number is a varint, apart from the checksums. In order, it has:
// - the format's mark, and the menu's checksum and size
// - the trailer, the shapes and the records
// - each row that's shown, or is hidden in a shown list
// - a checksum of all that, of the view and of the lens's bytecode
//
// A *shape* is an object's text with a 0 for each value and no items in its mapped lists, or else
// the gap before an item. A saved record has the number of its shape, and then for each of the
// routine's fields, its size and offset in the object's view, or just 0 if it isn't there. It ends
// with the size and the bytes of each hidden value, in the menu's order. An item that a filter
// hides has just the size and the bytes of its whole text.
//
// It leaves out the keys and the menu's offsets, which running forward finds again.

import leb128
import xxh
import cpu/simd512
import ./layouts { Layouts, StepId }
import ./side { Records, Side, put_count }
import ./vectors
import ./span { Span }

const format_mark = "LNS1"
const checksum_size = 8

pub data BadSideRecord {}

pub BadSideRecord is Shown {
  fn text(self) -> Text { "the side record is damaged, or is for another view or lens" }
}

type Writer {
  side: read Side,
  shapes: Map<List<u8>, Int> = Map(),
  records: List<u8> = [],
  rows: List<u8> = [],
  previous: SavedRow = SavedRow {},
}

internal spec fn menu_checksum_in(record: [u8]) -> u64? { record.le64(format_mark.size) }

internal fn save(lens_checksum: u64, view: [u8], side: Side) -> List<u8> {
  claim menu_checksum_in(result) == side.menu_checksum

  var writer = Writer { side }
  writer.records.reserve(side.parts.sum(part => part.bytes.size))
  _ = writer.add_part(0, 0, 0)

  var out = copy format_mark.bytes
  out.put_le64(side.menu_checksum)
  put_count(edit out, side.menu_size)
  put_bytes(edit out, side.trailer)
  put_count(edit out, writer.shapes.size)
  for shape, _ in writer.shapes { put_bytes(edit out, shape) }
  out.reserve_exact(leb128.max_size + writer.records.size + writer.rows.size + checksum_size)
  put_bytes(edit out, writer.records)
  out.extend(writer.rows)
  out.put_le64(seal(lens_checksum, view, out))
  out
}

fn put_bytes(edit out: List<u8>, bytes: [u8]) {
  put_count(edit out, bytes.size)
  out.extend(bytes)
}

fn Writer.add_part(edit self, part: Int, routine: Int, view_start: Int) -> Int {
  records = @side.parts[part]
  var numbers = List<Int?>.filled(records.layouts.steps.size, none)

  // allow(may-not-terminate): only the first part has links.
  @add_items(records, edit numbers, routine, records.all(), view_start)
}

// Adds the rows and the records of a list's items, and returns where they end in the view.
// `numbers` has the number of the shape for each step that's been given one.
simd fn Writer.add_items(
  edit self,
  records: Records,
  edit numbers: [Int?],
  routine: Int,
  items: Span,
  view_start: Int,
) -> Int {
  simd512.enable()
  field_count = @side.routines[routine].field_count
  var record = items.start, in_view = view_start
  while record < items.end {
    header = records.header(record)
    if header.is_link() {
      in_view = @add_part(header.gap, routine, in_view)
      record += header.record_size
      continue
    }

    gap = @shape_number(records.layouts, edit numbers, header.gap)
    @add_row(SavedRow {
      routine,
      is_hidden: header.is_hidden(),
      gap,
      record: @records.size,
      view: in_view,
    })

    contents = side.contents(record, header, field_count)
    if header.is_hidden() {
      put_bytes(edit @records, contents.of(records.bytes))
    } else {
      put_count(edit @records, @shape_number(records.layouts, edit numbers, header.shape))
      for register in 0..field_count {
        field = records.field(record, register)
        put_count(edit @records, field.size)
        if field.size != 0 { put_count(edit @records, field.view_offset) }
      }

      var rest = copy contents
      while records.next_hidden(edit rest) is some(value) {
        put_count(edit @records, value.size())
        vectors.append(edit @records, records.bytes, value)
      }

      rest = copy contents
      while records.next_list(edit rest) is some((inner, inner_items)) {
        list = records.field(record, @side.routines[inner].list_register)

        // allow(may-not-terminate): it only goes as deep as the lens's plan does.
        _ = @add_items(records, edit numbers, inner, inner_items, in_view + list.view_offset + 1)
      }

      in_view += header.view_size + 1
    }

    record += header.record_size
  }

  in_view
}

inline fn Writer.add_row(edit self, row: SavedRow) {
  put_count(edit @rows, row.routine * 2 + Int(row.is_hidden))
  put_count(edit @rows, row.gap)
  put_count(edit @rows, Int(leb128.zigzag(row.record - @previous.record)))
  put_count(edit @rows, Int(leb128.zigzag(row.view - @previous.view)))
  @previous = row
}

inline fn Writer.shape_number(
  edit self,
  layouts: Layouts,
  edit numbers: [Int?],
  step: StepId,
) -> Int {
  if numbers[step] is some(known) { return known }

  text = if layouts.steps[step].kind == :item {
    copy layouts.gap(step)
  } else {
    layouts.shape(step)
  }

  number = @shapes.get_or_insert(text, @shapes.size)
  numbers[step] = number
  number
}

fn seal(lens_checksum: u64, view: [u8], body: [u8]) -> u64 {
  xxh.xxh64(body, xxh.xxh64(view, lens_checksum))
}

// A saved side record that has passed its checksum. Its rows and records are read as they're
// needed.
internal data Saved {
  menu_checksum: u64,
  menu_size: Size,
  trailer: [u8],
  // Spans of `bytes`.
  shapes: List<Span>,
  bytes: [u8],
  records: [u8],
  rows: Reader,
} where every shape in shapes { 0 <= shape.start <= shape.end <= bytes.size }

internal fn load(lens_checksum: u64, view: [u8], bytes: [u8]) -> Saved {
  from bytes
  claim if succeeds { menu_checksum_in(bytes) == result.menu_checksum }

  body = bytes.slice(0, bytes.size - checksum_size) else fail BadSideRecord {}
  if bytes.le64(body.size) != seal(lens_checksum, view, body) { fail BadSideRecord {} }

  var reader = Reader {
    bytes: body.strip_prefix(format_mark) else fail BadSideRecord {},
    at: checksum_size,
  }

  menu_checksum = reader.bytes.le64(0) else fail BadSideRecord {}
  menu_size = reader.count()
  trailer = reader.sized().of(reader.bytes)
  var shapes = List<Span>()
  for _ in 0..reader.count() { shapes.push(reader.sized()) }
  records = reader.sized().of(reader.bytes)
  Saved { menu_checksum, menu_size, trailer, shapes, bytes: reader.bytes, records, rows: reader }
}

// `gap` is the number of a shape, and `record` and `view` are the offsets where the row's start.
internal data SavedRow {
  routine: Int = 0,
  is_hidden: Bool = false,
  gap: Int = 0,
  record: Size = 0,
  view: Size = 0,
}

internal data Reader { bytes: [u8], at: Int }

internal inline fn Reader.row_after(edit self, previous: SavedRow) -> SavedRow? {
  claim @bytes == old @bytes
  claim if succeeds {
    if result is none { @at == old @at } else { old @at < @at <= @bytes.size }
  }

  if @at == @bytes.size { return none }

  kind = @count()
  SavedRow {
    routine: kind / 2,
    is_hidden: kind % 2 == 1,
    gap: @count(),
    record: @offset_after(previous.record),
    view: @offset_after(previous.view),
  }
}

inline fn Reader.offset_after(edit self, previous: Size) -> Size {
  offset = leb128.from_zigzag(@varint()).checked_add(previous) else fail BadSideRecord {}
  Size.of(offset) else fail BadSideRecord {}
}

inline fn Reader.varint(edit self) -> u64 {
  if @bytes.get(@at) is some(byte) and byte < 0x80 {
    @at += 1
    return byte
  }

  leb128.read(@bytes, edit @at) else fail BadSideRecord {}
}

internal inline fn Reader.count(edit self) -> Size { Size.of(@varint()) else fail BadSideRecord {} }

// Passes over a size and that many bytes, and returns where they are.
internal inline fn Reader.sized(edit self) -> Span {
  size = @count()
  if size > @bytes.size - @at { fail BadSideRecord {} }
  @at += size
  Span { start: @at - size, end: @at }
}
