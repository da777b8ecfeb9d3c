// Turns a plan into bytecode. The plan's calls have already checked it, so this can't fail.

import json
import ./bytecode { Instruction, ItemKey, Name, Opcode, Program, Routine, Uniqueness }
import ./plan { Field, Plan, Test }

// An instruction, and the path of the member that it's for.
data Leaf { path: List<Text>, instruction: Instruction }

// A routine that has its number, and is waiting for its code. The root's has no key.
data Job { plan: Plan, key: (Text, Uniqueness)?, list_register: Int = 0 }

// A program that's being written, so its instructions may refer to what isn't there yet.
data Draft {
  code: List<Instruction> = [],
  routines: List<Routine> = [],
  names: List<Name> = [],
  constants: List<Text> = [],
}

internal fn compile(plan: Plan) -> Program {
  var program = Draft {}, jobs: List<Job> = [Job { plan, key: none }]
  while program.routines.size < jobs.size {
    add_routine(edit program, copy jobs[program.routines.size], edit jobs)
  }

  Draft { code, routines, names, constants } = take program
  Program { code, routines, names, constants }
}

fn add_routine(edit program: Draft, job: Job, edit jobs: List<Job>) {
  fields = job.plan.fields.sorted_by(field => not field.is_shown())
  var in_menu = List<Leaf>(), in_view = List<Leaf>(), key: ItemKey? = none
  for register, field in fields {
    instruction = Instruction {
      ..field_instruction(edit program, field, register, edit jobs),
      register: u32(register),
    }

    in_menu.push(Leaf { path: field.in_menu, instruction })
    if field.is_shown() { in_view.push(Leaf { path: field.in_view, instruction }) }
    if job.key is some((name, uniqueness)) and field.in_view == [name] {
      key = ItemKey { register, uniqueness }
    }
  }

  var register_count: Int = fields.size
  menu = add_block(edit program, in_menu, 0, edit register_count)
  tests = program.code.size
  for register, field in fields {
    for test in field.tests { add_test(edit program, test, u32(register)) }
  }

  view = add_block(edit program, in_view, 0, edit register_count)
  program.routines.push(Routine {
    menu,
    tests,
    view,
    end: program.code.size,
    field_count: in_view.size,
    register_count,
    has_lists: fields.any(field => field.items is not none),
    key,
    list_register: job.list_register,
  })
}

fn field_instruction(
  edit program: Draft,
  field: Field,
  register: Int,
  edit jobs: List<Job>,
) -> Instruction {
  // Only a field that the plan shows whole is copied to the view whole.
  claim if result.opcode == :value { field.is_shown() and field.items is none }

  if field.items is some(items) {
    jobs.push(Job { plan: items.plan, key: (items.key, items.uniqueness), list_register: register })
    Instruction { opcode: :list, operand: u32(jobs.size - 1) }
  } else if field.preset is some(value) {
    Instruction { opcode: :preset, operand: add_constant(edit program, value) }
  } else {
    Instruction { opcode: if field.is_shown() { :value } else { :hidden } }
  }
}

fn add_test(edit program: Draft, test: Test, register: u32) {
  (opcode, constant) = match test {
    :equals(value) => (Opcode.equals, copy value)
    :differs(value) => (Opcode.differs, copy value)
    :at_least(limit) => (Opcode.at_least, "{limit}")
    :at_most(limit) => (Opcode.at_most, "{limit}")
  }

  operand = add_constant(edit program, constant)
  program.code.push(Instruction { opcode, register, operand })
}

fn add_constant(edit program: Draft, value: Str) -> u32 {
  program.constants.push(value)
  u32(program.constants.size - 1)
}

// Adds the block for leaves whose paths agree before `depth`, and returns its address. Each object
// in it gets a register of its own, which records that the object was seen.
fn add_block(edit program: Draft, leaves: [Leaf], depth: Int, edit register_count: Int) -> Int {
  block = program.code.size
  for text, members in leaves.group_by(leaf => copy leaf.path[depth]) {
    name = add_name(edit program, text)
    if members[0].path.size == depth + 1 {
      program.code.push(Instruction { ..members[0].instruction, name, block: u32(block) })
      continue
    }

    address = program.code.size
    program.code.push(Instruction {
      opcode: :object,
      name,
      register: u32(register_count),
      block: u32(block),
    })

    register_count += 1

    // allow(may-not-terminate): each level uses up a step of the paths.
    _ = add_block(edit program, members, depth + 1, edit register_count)
    program.code[address].operand = u32(program.code.size)
  }

  program.code.push(Instruction { opcode: :end, block: u32(block) })
  block
}

fn add_name(edit program: Draft, text: Str) -> u32 {
  if program.names.find_where(name => name.text == text) is some(known) { return u32(known) }
  program.names.push(Name { text, quoted: json.quote(text) })
  u32(program.names.size - 1)
}
