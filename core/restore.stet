// Joins a view and its saved side record into the menu that they came from, without the original.
//
// A record may have a right checksum and wrong contents, so nothing that it says is taken on trust.

import cpu/simd512
import ./archive { BadSideRecord, Reader, Saved, SavedRow }
import ./bytecode { Instruction, Program }
import ./checksum
import ./span { Span }
import ./syntax { Cursor }
import ./vectors

// A shape is parsed into pieces when it's first used. `text` is a span of the saved bytes.
data Piece { text: Span, then: Filling }

type Filling = field(u32) | hidden | items(u32) | nothing

// A routine, and the span of `Machine.pieces` that a shape has for it.
data Parsed { routine: Int, pieces: Span }

type Machine {
  program: read Program,
  saved: Saved,
  view: [u8],
  menu: List<u8> = [],
  // The next row to restore.
  row: SavedRow?,
  // Where the fields of each object that's being restored are in the view, outermost first.
  fields: List<Span> = [],
  pieces: List<Piece> = [],
  // For each shape, how its first routine parsed it. The few that have several are also in the map.
  parsed: List<Parsed?>,
  parsed_again: Map<(Int, Int), Span> = Map(),
}
  claim @parsed.size == @saved.shapes.size
  claim every piece in @pieces {
    if piece.then is :items(inner) { inner < @program.routines.size }
  }

// A record may lie about its menu's size, so at most this many times the input's is reserved.
const max_expansion = 16

internal fn run(program: Program, take saved: Saved, view: [u8]) -> List<u8> {
  claim if succeeds {
    result.size == old saved.menu_size and checksum.matches(result, old saved.menu_checksum)
  }

  (menu_size, menu_checksum) = (saved.menu_size, saved.menu_checksum)
  var machine = Machine {
    program,
    view,
    row: saved.rows.row_after(SavedRow {}),
    parsed: List.filled(saved.shapes.size, none),
    saved,
  }

  likely_size = min(menu_size, max_expansion * (view.size + machine.saved.bytes.size))
  machine.menu.reserve_exact(likely_size + vectors.width)
  machine.restore_items(0)
  machine.menu.extend(machine.saved.trailer)
  if machine.menu.size != menu_size or not checksum.matches(machine.menu, menu_checksum) {
    fail BadSideRecord {}
  }

  take machine.menu
}

inline fn append(edit menu: List<u8>, source: [u8], span: Span) {
  if not (0 <= span.start <= span.end <= source.size) { fail BadSideRecord {} }
  vectors.append(edit menu, source, span)
}

spec fn Machine.rows_left(self) -> Int {
  max(@saved.rows.bytes.size - @saved.rows.at, 0) + Int(@row is not none)
}

// Restores rows for as long as they're this routine's, which is to the end of their list.
simd fn Machine.restore_items(edit self, routine: Int) {
  require 0 <= routine < @program.routines.size
  decreases @rows_left()
  claim terminates
  claim @rows_left() <= (old self).rows_left()
  claim if succeeds { @fields.size == old @fields.size }

  simd512.enable()
  bytes = @saved.bytes
  field_count = @program.routines[routine].field_count
  first_field = @fields.size
  @fields.grow_by(field_count, Span { start: 0, end: 0 })
  while (copy @row) is some(row) and row.routine == routine {
    decreases @rows_left()

    @row = @saved.rows.row_after(row)
    if @menu.size > @saved.menu_size { fail BadSideRecord {} }
    append(edit @menu, bytes, @saved.shapes.get(row.gap) else fail BadSideRecord {})

    var record = Reader { bytes: @saved.records, at: row.record }
    if row.is_hidden {
      @menu.extend(record.sized().of(record.bytes))
      continue
    }

    pieces = @pieces_of(routine, record.count())
    for edit field in @fields[first_field..] {
      size = record.count()
      start = if size == 0 { 0 } else { row.view + record.count() }
      field = Span { start, end: start + size }
    }

    for at in pieces.start..pieces.end {
      piece = copy @pieces.get(at) else fail BadSideRecord {}
      append(edit @menu, bytes, piece.text)
      match piece.then {
        :field(register) =>
          append(edit @menu, @view, @fields.get(first_field + register) else fail BadSideRecord {})
        :hidden => append(edit @menu, record.bytes, record.sized())

        // allow(deep-input): it only goes as deep as the lens's plan does.
        :items(inner) => @restore_items(inner)
        :nothing => {}
      }
    }
  }

  @fields.truncate(first_field)
}

inline fn Machine.pieces_of(edit self, routine: Int, shape: Int) -> Span {
  if not (0 <= shape < @parsed.size) { fail BadSideRecord {} }
  if @parsed[shape] is some(parsed) and parsed.routine == routine { return parsed.pieces }

  copy @parsed_again.get((routine, shape)) else @parse(routine, shape)
}

fn Machine.parse(edit self, routine: Int, shape: Int) -> Span {
  Span { start, end } = @saved.shapes[shape]
  first = @pieces.size
  var copied = start
  _ = @parse_block(@program.routines[routine].menu, start, edit copied) catch _ {
    fail BadSideRecord {}
  }

  @pieces.push(Piece { text: Span { start: copied, end }, then: :nothing })

  pieces = Span { start: first, end: @pieces.size }
  if @parsed[shape] is none {
    @parsed[shape] = Parsed { routine, pieces }
  } else {
    @parsed_again[(routine, shape)] = pieces
  }

  pieces
}

// Adds a piece for each value of the object at `start`, and returns the object's end. `copied` is
// where the next piece's text starts.
fn Machine.parse_block(edit self, block: Int, start: Int, edit copied: Int) -> Int {
  require 0 <= block < @program.code.size
  decreases @program.code.size - block
  claim if succeeds { start < result <= @saved.bytes.size }

  bytes = @saved.bytes
  var cursor = Cursor.in_object(bytes, start)
  while cursor.next(bytes) {
    decreases bytes.size - cursor.at

    at = cursor.at
    address = @program.find_shown(block, cursor.name.of(bytes)) else {
      cursor.at = @add_piece(at, :hidden, edit copied)
      continue
    }

    Instruction { opcode, register, operand, .. } = @program.code[address]
    match (opcode, syntax.peek(bytes, at)) {
      (:value, _) => cursor.at = @add_piece(at, :field(register), edit copied)
      (:object | :list, 'n') if bytes[at..].starts_with("null") => cursor.at += "null".size

      // allow(deep-input): it only goes as deep as the lens's plan does.
      (:object, '{') => cursor.at = @parse_block(address + 1, at, edit copied)
      (:list, '[') => {
        @pieces.push(Piece { text: Span { start: copied, end: at + 1 }, then: :items(operand) })
        copied = at + 1
        closer = syntax.skip_space(bytes, at + 1)
        if syntax.peek(bytes, closer) != ']' { fail BadSideRecord {} }
        cursor.at = closer + 1
      }
      else => fail BadSideRecord {}
    }
  }

  cursor.at
}

// Adds the piece that ends at a value's 0, and returns the offset after that.
fn Machine.add_piece(edit self, at: Int, then: Filling, edit copied: Int) -> Int {
  proved require then is not :items(_)

  if syntax.peek(@saved.bytes, at) != '0' { fail BadSideRecord {} }
  @pieces.push(Piece { text: Span { start: copied, end: at }, then })
  copied = at + 1
  copied
}
