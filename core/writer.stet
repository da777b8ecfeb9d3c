// Writes a view, or a part of one, from objects that are known by their ids.

import ./bytecode { Instruction, Program }
import ./outline { Id }

// Says what's in each object of a view.
internal trait Source {
  // It's empty if the field is missing.
  value_of(self, id: Id, register: Int) -> [u8]
  shows_list(self, owner: Id, register: Int) -> Bool
  shown_items(self, owner: Id, routine: Int) -> List<Id>
}

internal fn object(program: Program, source: any Source, routine: Int, id: Id) -> Text {
  var out = List<u8>()
  write_block(program, source, program.routines[routine].view, id, edit out)
  as_text(out)
}

// Returns what an object has for one of its fields or lists, or none if that's missing.
internal fn member(
  program: Program,
  source: any Source,
  id: Id,
  instruction: Instruction,
) -> Text? {
  if instruction.opcode == :value {
    value = source.value_of(id, instruction.register)
    return if value.is_empty() { none } else { as_text(copy value) }
  }

  if not source.shows_list(id, instruction.register) { return none }

  var out = List<u8>()
  write_list(program, source, id, instruction.operand, edit out)
  as_text(out)
}

fn as_text(take bytes: List<u8>) -> Text {
  bytes.into_text() else panic("the machine only cuts text at ASCII marks")
}

fn write_block(program: Program, source: any Source, block: Int, id: Id, edit out: List<u8>) {
  out.push('{')
  var address = block
  while program.code[address].opcode != :end {
    // allow(may-not-terminate): it only goes as deep as the lens's plan does.
    write_member(program, source, address, id, edit out)
    address = program.after(address)
  }

  out.push('}')
}

fn write_member(program: Program, source: any Source, address: Int, id: Id, edit out: List<u8>) {
  instruction = program.code[address]
  name = program.names[instruction.name].quoted
  match instruction.opcode {
    :value => {
      value = source.value_of(id, instruction.register)
      if value.is_empty() { return }
      start_member(name, edit out)
      out.extend(value)
    }
    :object => {
      start_member(name, edit out)
      write_block(program, source, address + 1, id, edit out)
    }
    :list => {
      if not source.shows_list(id, instruction.register) { return }
      start_member(name, edit out)
      write_list(program, source, id, instruction.operand, edit out)
    }
    else => panic("a view block only has values, objects and lists")
  }
}

fn start_member(name: Str, edit out: List<u8>) {
  if out.last() != '{' { out.push(',') }
  out.extend(name)
  out.push(':')
}

fn write_list(program: Program, source: any Source, owner: Id, routine: Int, edit out: List<u8>) {
  out.push('[')
  for position, id in source.shown_items(owner, routine) {
    if position > 0 { out.push(',') }
    write_block(program, source, program.routines[routine].view, id, edit out)
  }

  out.push(']')
}
