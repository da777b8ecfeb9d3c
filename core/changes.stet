// The first half of running backward: matches an edited view against the view blocks, and finds
// what has changed. Everything that can be refused is refused here, before any text is written.

import ./bytecode { Program }
import ./refusal { Fault }
import ./side { Side, absent }
import ./syntax { Cursor, Span }
import ./values

// What's in one register after the edit.
internal type Slot =
  | empty
  // A span of the old view. A value that was only respelled keeps the menu's spelling.
  | kept(Span)
  // A span of the edited view.
  | edited(Span)

// An object that has to be rebuilt.
internal data Change { slots: List<Slot> }

type Machine { program: read Program, side: read Side, view: [u8], edited: [u8] }

// Returns none if the edited view means the same as the old one.
internal fn find(program: Program, side: Side, view: [u8], edited: [u8]) -> Change? {
  if edited == view { return none }

  machine = Machine { program, side, view, edited }
  routine = program.routines[0]
  var slots = List.filled(routine.register_count, Slot.empty)
  end = machine.match_block(routine.view, syntax.skip_preamble(edited), edit slots)
  syntax.expect_end(edited, end)
  if machine.keep_unchanged(edit slots[..routine.field_count]) { none } else { Change { slots } }
}

// Matches the object at `start` against a view block, and returns its end.
fn Machine.match_block(self, block: Int, start: Int, edit slots: [Slot]) -> Int {
  var cursor = Cursor.in_object(@edited, start)
  while cursor.next(@edited) {
    at = cursor.at
    address = @program.find_member(block, cursor.name.of(@edited))
      else fail Fault { at, reason: :unknown_field }

    instruction = @program.code[address]
    if slots[instruction.register] is not :empty { fail Fault { at, reason: :repeated_name } }
    cursor.at = match instruction.opcode {
      :value => syntax.skip_value(@edited, at)
      :object => @match_block(address + 1, at, edit slots)
      :list => panic("lists can't run backward yet")
      :end => panic("only a member's instruction has a name")
    }

    slots[instruction.register] = :edited(Span { start: at, end: cursor.at })
  }

  @expect_groups(block, start, slots)
  cursor.at
}

// A view always has its groups, so one that the edit removed would come back.
fn Machine.expect_groups(self, block: Int, start: Int, slots: [Slot]) {
  var address = block
  while @program.code[address].opcode != :end {
    instruction = @program.code[address]
    if instruction.opcode == :object and slots[instruction.register] is :empty {
      fail Fault { at: start, reason: :missing, member: @program.names[instruction.name].text }
    }

    address = @program.after(address)
  }
}

// Marks the fields that mean what they did before, and returns whether they all do.
fn Machine.keep_unchanged(self, edit fields: [Slot]) -> Bool {
  var record = @side.record(@side.rows[0].record), is_same = true
  for edit slot in fields {
    before = @side.next_field(edit record)
    match slot {
      :empty if before == absent => {}
      :edited(after) if before != absent and values.same(before.of(@view), after.of(@edited)) => {
        slot = :kept(before)
      }
      else => is_same = false
    }
  }

  is_same
}
