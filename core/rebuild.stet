// The second half of running backward: builds the menu blocks of the objects that changed, from
// their registers and from the shapes and hidden values in the side record.

import ./bytecode { Program }
import ./changes { Change }
import ./patch { Patch }
import ./side { Record, Side, absent }
import ./syntax { Cursor, Span }

type Machine { program: read Program, side: read Side, view: [u8], edited: [u8], patch: Patch }

// An object that's being rebuilt. `is_placed` says which registers its shape has had a member for.
type Frame { record: Record, is_placed: List<Bool> }

// How an object's shape spaces its members, so that new ones can be spaced in the same way.
type Spacing {
  first_gap: Span = absent,
  later_gap: Span = absent,
  colon: Span = absent,
  is_started: Bool = false,
}

internal fn run(program: Program, side: Side, view: [u8], edited: [u8], root: Change?) -> Patch {
  var machine = Machine {
    program,
    side,
    view,
    edited,
    patch: Patch(side.menu_size, side.menu_checksum),
  }

  if root is some(change) {
    machine.patch.write(side.shapes[side.rows[0].gap])
    machine.build_object(change)
    machine.patch.write(side.trailer)
  } else {
    machine.patch.keep(Span { start: 0, end: side.menu_size })
  }

  take machine.patch
}

fn Machine.build_object(edit self, change: Change) {
  routine = @program.routines[0]
  var record = @side.record(@side.rows[0].record)
  for _ in 0..routine.field_count { _ = @side.next_field(edit record) }

  var frame = Frame { record, is_placed: List.filled(routine.register_count, false) }
  _ = @build_block(routine.menu, @side.shapes[record.shape], change, edit frame)
}

// Follows the object at the start of `shape`, and returns its size there.
fn Machine.build_block(
  edit self,
  block: Int,
  shape: [u8],
  change: Change,
  edit frame: Frame,
) -> Int {
  var cursor = Cursor.inside(shape, 0), spacing = Spacing {}, previous_end = 1
  @patch.write("\{")
  while cursor.next(shape) catch _ { panic("a shape is valid JSON") } {
    gap = Span { start: previous_end, end: cursor.name.start }
    if cursor.count == 1 { spacing.first_gap = gap } else { spacing.later_gap = gap }
    spacing.colon = Span { start: cursor.name.end, end: cursor.at }

    match @program.find_member(block, cursor.name.of(shape)) {
      some(address) if @is_removed(address, change) => cursor.at += 1
      some(address) => {
        @start_member(cursor.name.of(shape), shape, edit spacing)
        cursor.at += @build_value(address, shape[cursor.at..], change, edit frame)
      }
      none => {
        @start_member(cursor.name.of(shape), shape, edit spacing)
        @patch.write(@side.next_hidden(edit frame.record))
        cursor.at += 1
      }
    }

    previous_end = cursor.at
  }

  // The members that are new go at the end.
  var address = block
  while @program.code[address].opcode != :end {
    instruction = @program.code[address]
    if not frame.is_placed[instruction.register] and @has_content(address, change) {
      @start_member(@program.names[instruction.name].quoted, shape, edit spacing)
      _ = @build_value(address, "null", change, edit frame)
    }

    address = @program.after(address)
  }

  @patch.write(shape[previous_end..cursor.at])
  cursor.at
}

fn Machine.is_removed(self, address: Int, change: Change) -> Bool {
  instruction = @program.code[address]
  instruction.opcode == :value and change.slots[instruction.register] is :empty
}

// Whether there's anything to write for a member, or for the members inside it.
fn Machine.has_content(self, address: Int, change: Change) -> Bool {
  @program.code[address..@program.after(address)].any(instruction => {
    instruction.opcode == :value and change.slots[instruction.register] is not :empty
  })
}

fn Machine.start_member(edit self, name: [u8], shape: [u8], edit spacing: Spacing) {
  if spacing.is_started and spacing.later_gap != absent {
    @patch.write(spacing.later_gap.of(shape))
  } else {
    if spacing.is_started { @patch.write(",") }
    @patch.write(spacing.first_gap.of(shape))
  }

  @patch.write(name)
  @patch.write(if spacing.colon == absent { ":".bytes } else { spacing.colon.of(shape) })
  spacing.is_started = true
}

// Writes a member's value in place of the one at the start of `shape`, and returns that one's size.
fn Machine.build_value(
  edit self,
  address: Int,
  shape: [u8],
  change: Change,
  edit frame: Frame,
) -> Int {
  instruction = @program.code[address]
  frame.is_placed[instruction.register] = true
  if shape[0] == '{' { return @build_block(address + 1, shape, change, edit frame) }

  match change.slots[instruction.register] {
    :kept(span) => @patch.write(span.of(@view))
    :edited(span) => @patch.write(span.of(@edited))
    :empty if @has_content(address, change) =>
      _ = @build_block(address + 1, "\{}", change, edit frame)
    :empty => @patch.write("null")
  }

  if shape[0] == 'n' { "null".size } else { 1 }
}
