// Turns a plan into bytecode. The plan's calls have already checked it, so this can't fail.

import json
import ./bytecode { Instruction, Name, Program, Routine }
import ./plan { Plan }

// An instruction, and the path of the member that it's for.
data Leaf { path: List<Text>, instruction: Instruction }

internal fn compile(plan: Plan) -> Program {
  var program = Program {}
  add_routine(edit program, plan)
  program
}

fn add_routine(edit program: Program, plan: Plan) {
  var in_menu = List<Leaf>(), in_view = List<Leaf>()
  for register, field in plan.fields {
    instruction = Instruction { opcode: :value, register: u32(register) }
    in_menu.push(Leaf { path: field.in_menu, instruction })
    in_view.push(Leaf { path: field.in_view, instruction })
  }

  var register_count: Int = plan.fields.size
  menu = add_block(edit program, in_menu, 0, edit register_count)
  view = add_block(edit program, in_view, 0, edit register_count)
  program.routines.push(Routine { menu, view, field_count: plan.fields.size, register_count })
}

// Adds the block for leaves whose paths agree before `depth`, and returns its address. Each object
// in it gets a register of its own, which records that the object was seen.
fn add_block(edit program: Program, leaves: [Leaf], depth: Int, edit register_count: Int) -> Int {
  block = program.code.size
  for text, members in leaves.group_by(leaf => copy leaf.path[depth]) {
    name = add_name(edit program, text)
    if members[0].path.size == depth + 1 {
      program.code.push(Instruction { ..members[0].instruction, name })
      continue
    }

    address = program.code.size
    program.code.push(Instruction { opcode: :object, name, register: u32(register_count) })
    register_count += 1
    _ = add_block(edit program, members, depth + 1, edit register_count)
    program.code[address].operand = u32(program.code.size)
  }

  program.code.push(Instruction { opcode: :end })
  block
}

fn add_name(edit program: Program, text: Str) -> u32 {
  if program.names.find_where(name => name.text == text) is some(known) { return u32(known) }
  program.names.push(Name { text, quoted: json.quote(text) })
  u32(program.names.size - 1)
}
