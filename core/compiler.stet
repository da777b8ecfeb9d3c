// Turns a plan into bytecode. The plan's calls have already checked it, so this can't fail.

import json
import ./bytecode { Instruction, ItemKey, Name, Program, Routine }
import ./plan { Plan }

// An instruction, and the path of the member that it's for.
data Leaf { path: List<Text>, instruction: Instruction }

// A routine that has its number, and is waiting for its code.
data Job { plan: Plan, key: ItemKey? }

internal fn compile(plan: Plan) -> Program {
  var program = Program {}, jobs: List<Job> = [Job { plan, key: none }]
  while program.routines.size < jobs.size {
    add_routine(edit program, copy jobs[program.routines.size], edit jobs)
  }

  program
}

fn add_routine(edit program: Program, job: Job, edit jobs: List<Job>) {
  var in_menu = List<Leaf>(), in_view = List<Leaf>()
  for register, field in job.plan.fields {
    var instruction = Instruction { opcode: :value, register: u32(register) }
    if field.items is some(items) {
      instruction = Instruction { ..instruction, opcode: :list, operand: u32(jobs.size) }
      key = ItemKey { register: items.key, uniqueness: items.uniqueness }
      jobs.push(Job { plan: items.plan, key })
    }

    in_menu.push(Leaf { path: field.in_menu, instruction })
    in_view.push(Leaf { path: field.in_view, instruction })
  }

  field_count = job.plan.fields.size
  var register_count: Int = field_count
  menu = add_block(edit program, in_menu, 0, edit register_count)
  view = add_block(edit program, in_view, 0, edit register_count)
  program.routines.push(Routine { menu, view, field_count, register_count, key: job.key })
}

// Adds the block for leaves whose paths agree before `depth`, and returns its address. Each object
// in it gets a register of its own, which records that the object was seen.
fn add_block(edit program: Program, leaves: [Leaf], depth: Int, edit register_count: Int) -> Int {
  block = program.code.size
  for text, members in leaves.group_by(leaf => copy leaf.path[depth]) {
    name = add_name(edit program, text)
    if members[0].path.size == depth + 1 {
      program.code.push(Instruction { ..members[0].instruction, name })
      continue
    }

    address = program.code.size
    program.code.push(Instruction { opcode: :object, name, register: u32(register_count) })
    register_count += 1
    _ = add_block(edit program, members, depth + 1, edit register_count)
    program.code[address].operand = u32(program.code.size)
  }

  program.code.push(Instruction { opcode: :end })
  block
}

fn add_name(edit program: Program, text: Str) -> u32 {
  if program.names.find_where(name => name.text == text) is some(known) { return u32(known) }
  program.names.push(Name { text, quoted: json.quote(text) })
  u32(program.names.size - 1)
}
