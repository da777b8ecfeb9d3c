// Runs a program forward. One pass over the menu splits it into the view and the side record.

import xxh
import /core/bytecode { Instruction, Program }
import ./items
import /core/refusal { Fault }
import ./side { Row, Side, absent }
import /core/syntax { Cursor }
import /core/span { Span }

type Machine {
  program: read Program,
  menu: [u8],
  side: Side,
  shape_numbers: Map<List<u8>, Int> = Map(),
  // A routine never calls itself, so each has one frame, whose buffers serve for all its objects.
  frames: List<Frame>,
  key: List<u8> = [],
}

type Frame {
  // The object that's being read.
  row: Int = 0,
  // Matching sets a register to a span of the menu, and building changes it to a span of the view.
  registers: List<Span> = [],
  shape: List<u8> = [],
  hidden: List<Span> = [],
  // The view of the list so far, and its rows. Their view spans are relative to this buffer until
  // the object that has the list copies it into its own view.
  view: List<u8> = [],
  rows: Span = absent,
  // Neighbors are usually laid out alike, so these are tried before the table of shapes.
  last_shape: Int = 0,
  last_gap: Int = 0,
}

pub fn run(program: Program, menu: [u8]) -> (List<u8>, Side) {
  var machine = Machine {
    program,
    menu,
    side: Side { menu_size: menu.size, menu_checksum: xxh.xxh64(menu) },
    frames: List.filled(program.routines.size, Frame {}),
  }

  var frame = Frame {}
  start = syntax.skip_preamble(menu)
  frame.last_gap = machine.shape_number(menu[..start], 0)
  end = machine.split_object(0, 0, start, edit frame)
  syntax.expect_end(menu, end)
  machine.side.trailer = copy menu[end..]
  (take frame.view, take machine.side)
}

// Runs a routine on the object at `start`, and returns its end.
fn Machine.split_object(edit self, number: Int, parent: Int, start: Int, edit frame: Frame) -> Int {
  routine = @program.routines[number]
  frame.row = @side.rows.size
  frame.registers.clear()
  frame.registers.grow_by(routine.register_count, absent)
  frame.shape.clear()
  frame.hidden.clear()
  record_start = @side.records.size
  @side.rows.push(Row { routine: number, parent, gap: frame.last_gap })

  // allow(may-not-terminate): it only goes as deep as the lens's plan does.
  end = @match_block(routine.menu, start, edit frame)
  if routine.key is some(key) {
    value = frame.registers[key.register]
    if value == absent { fail Fault { at: start, reason: :no_key } }
    items.make_key(@program, edit @key, number, parent, @menu, value)
    if @side.keys.get_or_insert(@key, frame.row) != frame.row {
      fail Fault { at: value.start, reason: :repeated_key }
    }
  }

  if @program.tests_of(routine)
      .all(test => items.passes(@program, test, frame.registers[test.register].of(@menu))) {
    @save_shown(number, edit frame)
  } else {
    @save_hidden(frame.row, Span { start, end }, record_start)
  }

  row_count = @side.rows.size
  edit row = @side.rows[frame.row]
  row.menu = Span { start, end }
  row.end = row_count
  end
}

// Adds the object to the view, and writes its record.
fn Machine.save_shown(edit self, number: Int, edit frame: Frame) {
  routine = @program.routines[number]
  if frame.view.last() == '}' { frame.view.push(',') }
  start = frame.view.size
  @build_block(routine.view, edit frame)
  @side.rows[frame.row].view = Span { start, end: frame.view.size }

  frame.last_shape = @shape_number(frame.shape, frame.last_shape)
  record = @side.start_record(frame.last_shape, frame.registers[..routine.field_count], start)
  for value in frame.hidden { side.put_bytes(edit @side.records, value.of(@menu)) }
  @side.rows[frame.row].record = record
  @side.rows[frame.row].has_hidden_field = not frame.hidden.is_empty()
}

// Replaces the records of all that's inside an item with the item's text. The rows inside it stay,
// so that their keys can't be given to new items.
fn Machine.save_hidden(edit self, row: Int, text: Span, record_start: Int) {
  for edit inner in @side.rows[row..] {
    inner = Row { ..inner, is_hidden: true, view: absent, record: record_start }
  }

  @side.records.truncate(record_start)
  side.put_bytes(edit @side.records, text.of(@menu))
}

fn Machine.shape_number(edit self, shape: [u8], guess: Int) -> Int {
  if @side.shapes.get(guess) is some(guessed) and guessed == shape { return guess }

  number = @shape_numbers.get_or_insert(shape, @side.shapes.size)
  if number == @side.shapes.size { @side.shapes.push(shape) }
  number
}

// Matches the object at `start` against a menu block, and returns its end.
fn Machine.match_block(edit self, block: Int, start: Int, edit frame: Frame) -> Int {
  var cursor = Cursor.in_object(@menu, start), copied = start
  while cursor.next(@menu) {
    frame.shape.extend(@menu[copied..cursor.at])
    cursor.at = match @program.find_member(block, cursor.name.of(@menu)) {
      some(address) => @match_member(address, cursor.at, edit frame)
      none => @hide_value(cursor.at, edit frame)
    }

    copied = cursor.at
  }

  frame.shape.extend(@menu[copied..cursor.at])
  cursor.at
}

fn Machine.match_member(edit self, address: Int, start: Int, edit frame: Frame) -> Int {
  instruction = @program.code[address]
  if frame.registers[instruction.register] != absent {
    fail Fault { at: start, reason: :repeated_name }
  }

  end = match instruction.opcode {
    :value => {
      frame.shape.push('0')
      syntax.skip_value(@menu, start)
    }
    // Many programs write null for an object or a list that they don't have.
    :object | :list if @menu[start..].starts_with("null") => {
      frame.shape.extend("null")
      start + 4
    }
    :object => @match_block(address + 1, start, edit frame)
    :list => @match_list(instruction.operand, start, edit frame)
    :hidden | :preset => @hide_value(start, edit frame)
    else => panic("a menu block only has members")
  }

  frame.registers[instruction.register] = Span { start, end }
  end
}

fn Machine.hide_value(self, start: Int, edit frame: Frame) -> Int {
  end = syntax.skip_value(@menu, start)
  frame.shape.push('0')
  frame.hidden.push(Span { start, end })
  end
}

// Runs a routine on each item of the list at `start`, and leaves the list's view in its frame.
fn Machine.match_list(edit self, number: Int, start: Int, edit parent: Frame) -> Int {
  var cursor = Cursor.in_list(@menu, start), previous_end = start + 1
  var frame = replace(edit @frames[number], Frame {})
  frame.view.clear()
  frame.view.push('[')
  frame.rows.start = @side.rows.size
  while cursor.next(@menu) {
    frame.last_gap = @shape_number(@menu[previous_end..cursor.at], frame.last_gap)
    cursor.at = @split_object(number, parent.row, cursor.at, edit frame)
    previous_end = cursor.at
  }

  frame.view.push(']')
  frame.rows.end = @side.rows.size
  @frames[number] = frame
  parent.shape.push('[')
  parent.shape.extend(@menu[previous_end..cursor.at])
  cursor.at
}

// Writes the object that a view block describes.
fn Machine.build_block(edit self, block: Int, edit frame: Frame) {
  frame.view.push('{')
  var address = block
  while @program.code[address].opcode != :end {
    instruction = @program.code[address]
    if instruction.opcode == :object {
      @start_member(instruction, edit frame.view)

      // allow(may-not-terminate): it only goes as deep as the lens's plan does.
      @build_block(address + 1, edit frame)
    } else {
      frame.registers[instruction.register] = @build_member(instruction, edit frame)
    }

    address = @program.after(address)
  }

  frame.view.push('}')
}

// Writes a value or a list, if the object has it, and returns where it is in the view.
fn Machine.build_member(edit self, instruction: Instruction, edit frame: Frame) -> Span {
  value = frame.registers[instruction.register]
  if value == absent or (instruction.opcode == :list and @menu[value.start] != '[') {
    return absent
  }

  @start_member(instruction, edit frame.view)
  start = frame.view.size
  if instruction.opcode == :list {
    list = @frames[instruction.operand]
    frame.view.extend(list.view)
    for edit row in @side.rows[list.rows.start..list.rows.end] { row.view = row.view.moved(start) }
  } else {
    frame.view.extend(value.of(@menu))
  }

  Span { start, end: frame.view.size }
}

fn Machine.start_member(self, instruction: Instruction, edit view: List<u8>) {
  if view.last() != '{' { view.push(',') }
  view.extend(@program.names[instruction.name].quoted)
  view.push(':')
}
