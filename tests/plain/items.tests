// Tests and identifies the items of a mapped list.

import leb128
import /core/bytecode { Instruction, Program }
import /core/refusal { Fault }
import /core/span { Span }
import /core/syntax
import ./values

// Runs a test on the value in its register, which is empty if the object lacks that field.
pub fn passes(program: Program, test: Instruction, value: [u8]) -> Bool {
  if value.is_empty() { return test.opcode == :differs }

  constant = program.constants[test.operand]
  match test.opcode {
    :equals => values.same(value, constant)
    :differs => not values.same(value, constant)
    :at_least => values.is_number(value) and values.is_at_most(constant, value)
    :at_most => values.is_number(value) and values.is_at_most(value, constant)
    else => panic("only a test is among a routine's tests")
  }
}

// Whether two keys are equal, or one is a string that spells the other.
pub fn are_alike(a: [u8], b: [u8]) -> Bool { values.same(a, b) or spells(a, b) or spells(b, a) }

// This leaves out a string whose exponent has more than 18 digits, which core/values.tests tries.
fn spells(string: [u8], number: [u8]) -> Bool {
  if string[0] != '"' or not values.is_number(number) { return false }

  text = values.unescaped(string)
  syntax.is_value(text) and values.same(text, number)
}

// Sets `out` to bytes that identify an item among all of the menu's. `parent` numbers the object
// that has the item's list, and `value` is where the item's key is in `text`.
pub fn make_key(
  program: Program,
  edit out: List<u8>,
  routine: Int,
  parent: Int,
  text: [u8],
  value: Span,
) {
  if text[value.start] is not '"' | '-' | '0'..='9' {
    fail Fault { at: value.start, reason: :bad_key }
  }

  out.clear()
  leb128.put(edit out, u64(routine))
  if program.routines[routine].key?.uniqueness == :within_list { leb128.put(edit out, u64(parent)) }
  values.add_canonical(edit out, value.of(text))
}
