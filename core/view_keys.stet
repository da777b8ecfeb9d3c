// Finds the key in the text of an edited item, before anything else about that item is known.

import ./bytecode { Program }
import ./refusal { Fault }
import ./span { Span }
import ./syntax { Cursor }
import ./vectors

// Returns the key of the item at `start`, which routine `number` handles. Unless `is_checked`, it
// passes over objects and lists without checking them.
internal fn find(
  program: Program,
  number: Int,
  edited: [u8],
  start: Int,
  is_checked: Bool,
) -> Span {
  claim terminates

  routine = program.routines[number]
  key = routine.key else panic("an item's routine has a key")
  var cursor = Cursor.in_object(edited, start)
  while cursor.next(edited) {
    address = program.find_member(routine.view, cursor.name.of(edited))
    is_key = address is some(found) and program.code[found].register == key.register
    can_skip = not is_checked and not is_key and syntax.peek(edited, cursor.at) is '{' | '['
    end = if can_skip { vectors.skip_brackets(edited, cursor.at) } else { none }
    value = Span {
      start: cursor.at,
      end: end else skip_member(program, edited, address, cursor.at),
    }

    if is_key { return value }
    cursor.at = value.end
  }

  fail Fault { at: start, reason: :no_key }
}

// Returns the end of a member's value, given its address if the view has such a member. It goes
// into groups and mapped lists itself, since they don't count toward a value's depth.
fn skip_member(program: Program, edited: [u8], address: Int?, start: Int) -> Int {
  require 0 <= start <= edited.size
  decreases (edited.size - start, 1)
  claim terminates
  claim if succeeds { start < result <= edited.size }

  known = address else return vectors.skip_value(edited, start)
  instruction = program.code[known]

  // allow(deep-input): it only goes as deep as the lens's plan does.
  if instruction.opcode == :object { return skip_object(program, edited, known + 1, start) }
  if instruction.opcode != :list or syntax.peek(edited, start) != '[' {
    return vectors.skip_value(edited, start)
  }

  var cursor = Cursor.inside(edited, start)
  while cursor.next(edited) {
    decreases edited.size - cursor.at

    cursor.at = skip_object(program, edited, program.routines[instruction.operand].view, cursor.at)
  }

  cursor.at
}

fn skip_object(program: Program, edited: [u8], block: Int, start: Int) -> Int {
  require 0 <= start <= edited.size
  decreases (edited.size - start, 0)
  claim if succeeds { start < result <= edited.size }

  if syntax.peek(edited, start) != '{' { return vectors.skip_value(edited, start) }

  var cursor = Cursor.inside(edited, start)
  while cursor.next(edited) {
    decreases edited.size - cursor.at

    cursor.at =
      skip_member(program, edited, program.find_member(block, cursor.name.of(edited)), cursor.at)
  }

  cursor.at
}
