// Joins a view and its side record into the menu that they came from, without the original.

import /core/bytecode { Program }
import ./side { Record, Side }
import /core/syntax { Cursor }
import /core/span { Span }

type Machine { program: read Program, side: read Side, view: [u8], menu: List<u8> = [] }

// An object that's being restored, and where its shown fields are in the view.
type Frame { row: Int, record: Record, fields: List<Span> }

pub fn run(program: Program, side: Side, view: [u8]) -> List<u8> {
  var machine = Machine { program, side, view }
  machine.restore_row(0)
  machine.menu.extend(side.trailer)
  take machine.menu
}

fn Machine.restore_row(edit self, row: Int) {
  @menu.extend(@side.shapes[@side.rows[row].gap])
  if @side.rows[row].is_hidden { return @menu.extend(@side.hidden_text(row)) }

  routine = @program.routines[@side.rows[row].routine]
  var record = @side.record(row)
  fields = List.filled_by(routine.field_count, _ => @side.next_field(edit record))
  var frame = Frame { row, record, fields }

  // allow(may-not-terminate): it only goes as deep as the lens's plan does.
  _ = @restore_block(routine.menu, @side.shapes[record.shape], edit frame)
}

// Fills in the object at the start of `shape`, and returns its size there.
fn Machine.restore_block(edit self, block: Int, shape: [u8], edit frame: Frame) -> Int {
  var cursor = Cursor.inside(shape, 0), copied = 0
  while cursor.next(shape) catch _ { panic("a shape is valid JSON") } {
    @menu.extend(shape[copied..cursor.at])
    cursor.at += if @program.find_shown(block, cursor.name.of(shape)) is some(address) {
      @restore_value(address, shape[cursor.at..], edit frame)
    } else {
      @menu.extend(@side.next_hidden(edit frame.record))
      1
    }

    copied = cursor.at
  }

  @menu.extend(shape[copied..cursor.at])
  cursor.at
}

// Fills in the value at the start of `shape`, and returns its size there.
fn Machine.restore_value(edit self, address: Int, shape: [u8], edit frame: Frame) -> Int {
  instruction = @program.code[address]
  match shape[0] {
    '{' => return @restore_block(address + 1, shape, edit frame)
    '[' => {
      @menu.push('[')
      var next = @side.first_item(frame.row, instruction.operand)
      while next is some(row) {
        @restore_row(row)
        next = @side.next_item(row)
      }

      @menu.extend(shape[1..side.placeholder_size(shape)])
    }
    'n' => @menu.extend("null")
    else => @menu.extend(frame.fields[instruction.register].of(@view))
  }

  side.placeholder_size(shape)
}
