// The machine's instructions.
//
// A routine handles one kind of object, and has two blocks that name the same registers. One gives
// the object's form in the menu, and the other its form in the view. Running forward matches the
// menu block, which fills the registers, and then builds the view block from them. Running backward
// matches the view block and builds the menu block. So the two directions can't disagree about
// where a field goes. Between the two come the filters' tests, which both directions run.

import ./grammar { is_string }
import ./values

pub type Opcode =
  // The member `name` is `register`.
  | value
  // The member `name` is an object, whose block comes next. `operand` is the address after that.
  | object
  // The member `name` is a list, and routine number `operand` handles each of its items.
  | list
  // The member `name` is `register`, and goes in the side record.
  | hidden
  // The same, but in a new item the register starts as constant number `operand`.
  | preset
  // These test `register` against constant number `operand`.
  | equals
  | differs
  | at_least
  | at_most
  // Ends a block.
  | end

inline fn Opcode.has_constant(self) -> Bool {
  self is :preset | :equals | :differs | :at_least | :at_most
}

// `block` is the address of the block that it's in.
pub data Instruction {
  opcode: Opcode,
  name: u32 = 0,
  register: u32 = 0,
  operand: u32 = 0,
  block: u32 = 0,
}

// `menu`, `tests` and `view` are the addresses of its parts, and `end` is after them. Its first
// registers are for shown fields, and the rest are for hidden ones and objects.
pub data Routine {
  menu: Int,
  tests: Int,
  view: Int,
  end: Int,
  field_count: Int,
  register_count: Int,
  has_lists: Bool,
  key: ItemKey?,
  // The register of the list that has its items, in the routine that has that list.
  list_register: Int,
}

// Which of a routine's two blocks a text follows.
pub type Document = menu | view

// Returns the address of one of the two blocks.
pub inline fn Routine.block(self, document: Document) -> Int {
  match document {
    :menu => @menu
    :view => @view
  }
}

pub data ItemKey { register: Int, uniqueness: Uniqueness }

// Where two items can't have the same key.
pub type Uniqueness =
  // In all the lists that one `map` call covers. So an item can move from one of them to another.
  | within_menu
  // In one list. Items of different lists are unrelated, as two dishes' "large" options are.
  | within_list

// Whether its items' keys only have to be unique in their own list.
pub inline fn Routine.is_keyed_per_list(self) -> Bool { @key?.uniqueness == :within_list }

pub data Name { text: Text, quoted: Text }

// Routine 0 handles the whole document. The `where` is checked once, when a plan is compiled, and
// then shows that no instruction leads outside the program, and that every block ends.
pub data Program {
  code: List<Instruction>,
  routines: List<Routine>,
  names: List<Name>,
  // JSON values.
  constants: List<Text>,
}
  where code.size > 0 and code[code.size - 1].opcode == :end,
    routines.size > 0,
    every routine in routines {
      0 <= routine.menu < routine.tests <= routine.view < routine.end <= code.size
        and 0 <= routine.field_count <= routine.register_count <= code.size
    },
    every address, instruction in code {
      (instruction.opcode == :end or instruction.name < names.size)
        and (not instruction.opcode.has_constant() or instruction.operand < constants.size)
        and (instruction.opcode != :object or address < instruction.operand < code.size)
        and (instruction.opcode != :list or instruction.operand < routines.size)
    }

// Returns the address of the block's next member, which skips the block inside an object.
pub inline fn Program.after(self, address: Int) -> Int {
  require 0 <= address < @code.size, @code[address].opcode != :end
  claim address < result < @code.size

  if @code[address].opcode == :object { @code[address].operand } else { address + 1 }
}

// Returns the address of the block's instruction for a member, given its name as JSON spells it.
pub fn Program.find_member(self, block: Int, quoted: [u8]) -> Int? {
  require 0 <= block < @code.size
  proved require is_string(quoted)
  claim if result is some(found) { block <= found < @code.size and @is_named(found, quoted) }

  found = @find_name(block, name => name.quoted.bytes == quoted)
  if found is not none or not quoted.has('\\') { return found }

  text = values.unescaped(quoted)
  @find_name(block, name => name.text.bytes == text)
}

// Whether the instruction is for the member that has this name, in any spelling.
pub spec fn Program.is_named(self, address: Int, quoted: [u8]) -> Bool {
  is_string(quoted)
    and @code.get(address) is some(instruction)
    and instruction.opcode != :end
    and @names.get(instruction.name) is some(name)
    and (name.quoted.bytes == quoted or name.text.bytes == values.unescaped(quoted))
}

// The same for a menu block, but returns none for any member whose value is in the side record.
pub fn Program.find_shown(self, block: Int, quoted: [u8]) -> Int? {
  require 0 <= block < @code.size
  proved require is_string(quoted)
  claim never panics
  claim terminates
  claim if result is some(found) { block <= found < @code.size and @code[found].opcode != :end }

  address = try @find_member(block, quoted)
  if @code[address].opcode is :hidden | :preset { none } else { address }
}

fn Program.find_name(self, block: Int, matches: fn(Name) -> Bool) -> Int? {
  require 0 <= block < @code.size
  claim if result is some(found) {
    block <= found < @code.size
      and @code[found].opcode != :end
      and matches(@names[@code[found].name])
  }

  var address = block
  while @code[address].opcode != :end {
    if matches(@names[@code[address].name]) { return address }
    address = @after(address)
  }

  none
}

pub fn Program.tests_of(self, routine: Routine) -> [Instruction] {
  from self

  @code[routine.tests..routine.view]
}

// Runs a test on the value in its register, which is empty if the object lacks that field.
pub fn Program.passes(self, test: Instruction, value: [u8]) -> Bool {
  claim if value.is_empty() { result == (test.opcode == :differs) }
  claim if result and test.opcode is :at_least | :at_most { values.is_number(value) }

  if value.is_empty() { return test.opcode == :differs }

  constant = @constants[test.operand]
  match test.opcode {
    :equals => values.same(value, constant)
    :differs => not values.same(value, constant)
    :at_least => values.is_number(value) and values.is_at_most(constant, value)
    :at_most => values.is_number(value) and values.is_at_most(value, constant)
    else => panic("only a test is among a routine's tests")
  }
}

// For claims, it's `passes` with an answer for every input.
pub spec fn Program.lets_through(self, test: Instruction, value: [u8]) -> Bool {
  @passes(test, value) returns _ and @passes(test, value)
}

// Runs all of a routine's tests of one register.
pub fn Program.passes_all(self, routine: Int, register: u32, value: [u8]) -> Bool {
  @tests_of(@routines[routine]).all(test => test.register != register or @passes(test, value))
}

// A lens's checksum is of this text, so saved side records depend on its format.
pub fn Program.listing(self) -> Text {
  var out = ""
  for address, instruction in @code {
    for number, routine in @routines {
      if address == routine.menu { out.add("routine {number}{routine.key_text()}\n menu:\n") }
      if address == routine.tests and address < routine.view { out.add(" tests:\n") }
      if address == routine.view { out.add(" view:\n") }
    }

    out.add("  {address.zero_pad(3)} {instruction.opcode.name}{@operands(instruction)}\n")
  }

  out
}

fn Routine.key_text(self) -> Text {
  if @key is some(key) { ", key r{key.register} {key.uniqueness.name}" } else { "" }
}

fn Program.operands(self, instruction: Instruction) -> Text {
  Instruction { opcode, name, register, operand, .. } = instruction
  match opcode {
    :value | :object | :hidden => " {@names[name].quoted} r{register}"
    :list => " {@names[name].quoted} r{register} routine {operand}"
    :preset => " {@names[name].quoted} r{register} {@constants[operand]}"
    :equals | :differs | :at_least | :at_most => " r{register} {@constants[operand]}"
    :end => ""
  }
}
