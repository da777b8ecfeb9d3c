// The side record as bytes, for keeping beside a view in place of the menu.
//
// Every number is a varint, apart from the checksums. In order, it has:
// - the format's mark, and the menu's checksum and size
// - the trailer, the shapes and the records
// - each row that's shown, or is hidden in a shown list
// - a checksum of all that, of the view and of the lens's bytecode
//
// It leaves out the keys and the menu's offsets, which running forward finds again.

import leb128
import xxh
import ./side { Row, Side, put_bytes, put_count }
import ./span { Span }

const format_mark = "LNS1"
const checksum_size = 8

pub data BadSideRecord {}

pub BadSideRecord is Shown {
  fn text(self) -> Text { "the side record is damaged, or is for another view or lens" }
}

internal fn save(lens_checksum: u64, view: [u8], side: Side) -> List<u8> {
  var out = copy format_mark.bytes
  out.put_le64(side.menu_checksum)
  put_count(edit out, side.menu_size)
  put_bytes(edit out, side.trailer)
  put_count(edit out, side.shapes.size)
  for shape in side.shapes { put_bytes(edit out, shape) }
  put_bytes(edit out, side.records)

  var previous = Row { routine: 0, parent: 0, gap: 0 }
  for row in side.rows {
    if side.rows[row.parent].is_hidden { continue }
    put_count(edit out, row.routine * 2 + Int(row.is_hidden))
    put_count(edit out, row.gap)
    leb128.put_zigzag(edit out, row.record - previous.record)
    leb128.put_zigzag(edit out, row.view.start - previous.view.start)
    previous = row
  }

  out.put_le64(seal(lens_checksum, view, out))
  out
}

fn seal(lens_checksum: u64, view: [u8], body: [u8]) -> u64 {
  xxh.xxh64(body, xxh.xxh64(view, lens_checksum))
}

// A saved side record that has passed its checksum. Its rows and records are read as they're
// needed.
internal data Saved {
  menu_size: Size,
  trailer: [u8],
  shapes: List<[u8]>,
  records: [u8],
  rows: Reader,
}

internal fn load(lens_checksum: u64, view: [u8], bytes: [u8]) -> Saved {
  from bytes

  body = bytes.slice(0, bytes.size - checksum_size) else fail BadSideRecord {}
  if bytes.le64(body.size) != seal(lens_checksum, view, body) { fail BadSideRecord {} }

  var reader = Reader {
    bytes: body.strip_prefix(format_mark) else fail BadSideRecord {},
    at: checksum_size,
  }

  menu_size = reader.count()
  trailer = reader.sized().of(reader.bytes)
  var shapes = List<[u8]>()
  for _ in 0..reader.count() { shapes.push(reader.sized().of(reader.bytes)) }
  records = reader.sized().of(reader.bytes)
  Saved { menu_size, trailer, shapes, records, rows: reader }
}

// `gap` is the number of a shape, and `record` and `view` are the offsets where the row's start.
internal data SavedRow {
  routine: Int = 0,
  is_hidden: Bool = false,
  gap: Int = 0,
  record: Int = 0,
  view: Int = 0,
}

internal data Reader { bytes: [u8], at: Int }

internal inline fn Reader.row_after(edit self, previous: SavedRow) -> SavedRow? {
  if @at == @bytes.size { return none }

  kind = @count()
  SavedRow {
    routine: kind / 2,
    is_hidden: kind % 2 == 1,
    gap: @count(),
    record: previous.record + leb128.from_zigzag(@varint()),
    view: previous.view + leb128.from_zigzag(@varint()),
  }
}

inline fn Reader.varint(edit self) -> u64 {
  if @bytes.get(@at) is some(byte) and byte < 0x80 {
    @at += 1
    return byte
  }

  leb128.read(@bytes, edit @at) else fail BadSideRecord {}
}

internal inline fn Reader.count(edit self) -> Size { Size.of(@varint()) else fail BadSideRecord {} }

// Passes over a size and that many bytes, and returns where they are.
internal inline fn Reader.sized(edit self) -> Span {
  size = @count()
  if size > @bytes.size - @at { fail BadSideRecord {} }
  @at += size
  Span { start: @at - size, end: @at }
}
