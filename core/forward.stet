// Runs a program forward. One pass over the menu splits it into the view and the side record.

import ./bytecode { Instruction, Program }
import ./patch
import ./refusal { Fault }
import ./side { Side, absent }
import ./syntax { Cursor, Span }

type Machine {
  program: read Program,
  menu: [u8],
  view: List<u8> = [],
  side: Side,
  shape_numbers: Map<List<u8>, Int> = Map(),
  // Matching sets a register to a span of the menu, and building changes it to a span of the view.
  registers: List<Span> = [],
  // The shape and the hidden values of the object that's being read.
  shape: List<u8> = [],
  hidden: List<Span> = [],
}

internal fn run(program: Program, menu: [u8]) -> (List<u8>, Side) {
  var machine = Machine {
    program,
    menu,
    side: Side { menu_size: menu.size, menu_checksum: patch.checksum(menu) },
  }

  start = syntax.skip_preamble(menu)
  end = machine.split_object(start)
  syntax.expect_end(menu, end)
  machine.side.preamble = copy menu[..start]
  machine.side.trailer = copy menu[end..]
  (take machine.view, take machine.side)
}

fn Machine.split_object(edit self, start: Int) -> Int {
  routine = @program.routines[0]
  @registers.grow_by(routine.register_count, absent)
  end = @match_block(routine.menu, start)
  @build_block(routine.view)

  _ = @side.start_record(@shape_number(), @registers[..routine.field_count])
  for value in @hidden { side.put_bytes(edit @side.records, value.of(@menu)) }
  end
}

fn Machine.shape_number(edit self) -> Int {
  number = @shape_numbers.get_or_insert(@shape, @side.shapes.size)
  if number == @side.shapes.size { @side.shapes.push(@shape) }
  number
}

// Matches the object at `start` against a menu block, and returns its end.
fn Machine.match_block(edit self, block: Int, start: Int) -> Int {
  var cursor = Cursor.in_object(@menu, start), copied = start
  while cursor.next(@menu) {
    @shape.extend(@menu[copied..cursor.at])
    cursor.at = match @program.find_member(block, cursor.name.of(@menu)) {
      some(address) => @match_member(address, cursor.at)
      none => @hide_value(cursor.at)
    }

    copied = cursor.at
  }

  @shape.extend(@menu[copied..cursor.at])
  cursor.at
}

fn Machine.match_member(edit self, address: Int, start: Int) -> Int {
  instruction = @program.code[address]
  if @registers[instruction.register] != absent { fail Fault { at: start, reason: :repeated_name } }

  end = match instruction.opcode {
    :value => {
      @shape.push('0')
      syntax.skip_value(@menu, start)
    }
    // Many programs write null for an object that they don't have.
    :object if @menu[start..].starts_with("null") => {
      @shape.extend("null")
      start + 4
    }
    :object => @match_block(address + 1, start)
    :end => panic("only a member's instruction has a name")
  }

  @registers[instruction.register] = Span { start, end }
  end
}

fn Machine.hide_value(edit self, start: Int) -> Int {
  end = syntax.skip_value(@menu, start)
  @shape.push('0')
  @hidden.push(Span { start, end })
  end
}

// Writes the object that a view block describes.
fn Machine.build_block(edit self, block: Int) {
  @view.push('{')
  var address = block
  while @program.code[address].opcode != :end {
    instruction = @program.code[address]
    if instruction.opcode == :object {
      @start_member(instruction)
      @build_block(address + 1)
    } else if @registers[instruction.register] != absent {
      @start_member(instruction)
      start = @view.size
      @view.extend(@registers[instruction.register].of(@menu))
      @registers[instruction.register] = Span { start, end: @view.size }
    }

    address = @program.after(address)
  }

  @view.push('}')
}

fn Machine.start_member(edit self, instruction: Instruction) {
  if @view.last() != '{' { @view.push(',') }
  @view.extend(@program.names[instruction.name].quoted)
  @view.push(':')
}
