// The side record as bytes, for keeping beside a view in place of the menu.
//
// Every number is a varint, apart from the checksums. In order, it has:
// - the format's mark, and the menu's checksum and size
// - the trailer, the shapes and the records
// - each row that's shown, or is hidden in a shown list
// - a checksum of all that, of the view and of the lens's bytecode
//
// It leaves out the keys and the menu's offsets, which running forward finds again.

import leb128
import xxh
import /core/bytecode { Program }
import ./side { Row, Side, put_bytes, put_count }
import /core/span { Span }

const format_mark = "LNS1"
const checksum_size = 8

pub data BadSideRecord {}

pub BadSideRecord is Shown {
  fn text(self) -> Text { "the side record is damaged, or is for another view or lens" }
}

pub fn save(lens_checksum: u64, view: [u8], side: Side) -> List<u8> {
  var out = copy format_mark.bytes
  out.put_le64(side.menu_checksum)
  put_count(edit out, side.menu_size)
  put_bytes(edit out, side.trailer)
  put_count(edit out, side.shapes.size)
  for shape in side.shapes { put_bytes(edit out, shape) }
  put_bytes(edit out, side.records)

  var previous = Row { routine: 0, parent: 0, gap: 0 }
  for row in side.rows {
    if side.rows[row.parent].is_hidden { continue }
    put_count(edit out, row.routine * 2 + Int(row.is_hidden))
    put_count(edit out, row.gap)
    leb128.put_zigzag(edit out, row.record - previous.record)
    leb128.put_zigzag(edit out, row.view.start - previous.view.start)
    previous = row
  }

  out.put_le64(seal(lens_checksum, view, out))
  out
}

fn seal(lens_checksum: u64, view: [u8], body: [u8]) -> u64 {
  xxh.xxh64(body, xxh.xxh64(view, lens_checksum))
}

// The result is only fit for `restore.run`.
pub fn load(program: Program, lens_checksum: u64, view: [u8], bytes: [u8]) -> Side {
  body = bytes.slice(0, bytes.size - checksum_size) else fail BadSideRecord {}
  if bytes.le64(body.size) != seal(lens_checksum, view, body) { fail BadSideRecord {} }

  var reader = Reader {
    bytes: body.strip_prefix(format_mark) else fail BadSideRecord {},
    at: checksum_size,
  }

  menu_checksum = reader.bytes.le64(0) else fail BadSideRecord {}
  var side = Side { menu_checksum, menu_size: reader.count(), trailer: reader.sized() }
  for _ in 0..reader.count() { side.shapes.push(reader.sized()) }
  side.records = reader.sized()

  var previous = Row { routine: 0, parent: 0, gap: 0 }
  while reader.at < reader.bytes.size {
    kind = reader.count()
    gap = reader.count()
    record = previous.record + reader.difference()
    start = previous.view.start + reader.difference()
    view_span = Span { start, end: start }
    previous = Row {
      routine: kind / 2,
      is_hidden: kind % 2 == 1,
      parent: 0,
      gap,
      record,
      view: view_span,
    }

    side.rows.push(previous)
  }

  link_rows(program, edit side.rows)
  side
}

// Only one routine has the list that another handles. So a row's parent is the latest of that
// routine's rows.
fn link_rows(program: Program, edit rows: [Row]) {
  var owners = List.filled(program.routines.size, 0)
  for number, routine in program.routines {
    for instruction in program.code[routine.menu..routine.tests] {
      if instruction.opcode == :list { owners[instruction.operand] = number }
    }
  }

  var latest = List.filled(program.routines.size, 0)
  for index, edit row in rows {
    row.parent = latest[owners[row.routine]]
    row.end = index + 1
    latest[row.routine] = index
  }

  for index in reverse 1..rows.size {
    parent = rows[index].parent
    rows[parent].end = max(rows[parent].end, rows[index].end)
  }
}

type Reader { bytes: [u8], at: Int }

fn Reader.varint(edit self) -> u64 { leb128.read(@bytes, edit @at) else fail BadSideRecord {} }

fn Reader.count(edit self) -> Size { Size.of(@varint()) else fail BadSideRecord {} }

fn Reader.difference(edit self) -> Int { leb128.from_zigzag(@varint()) }

fn Reader.sized(edit self) -> List<u8> {
  size = @count()
  bytes = @bytes.slice(@at, @at + size) else fail BadSideRecord {}
  @at += size
  copy bytes
}
