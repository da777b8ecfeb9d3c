// Works out from the view blocks what to write at each step of a menu, when the step is first seen.
//
// A *joint* is the view's text between two of its values, such as `,"price":{"baht":`. While an
// object has its fields in the view's order, each value is written after its joint as soon as it's
// read. Otherwise the values are written bare, and are put in order when the object ends.

import ./bytecode { Program, Routine }
import ./layouts { Layouts, StepId }
import ./span { Span, absent }

pub data Recipe {
  // A span of `Recipes.joints`. An object's last joint ends with the comma that would follow it.
  joint: Span = absent,
  // How far the view block has been written, or none if a field has come out of order.
  address: u32?,
  // At the end of an object that's out of order, the span of `Recipes.moves` that comes before the
  // joint.
  moves: Span = absent,
  // At the end of an object, whether it lacks a field that a filter needs.
  fails_filter: Bool = false,
}

// Writes a joint, and then a field's value.
pub data Move { joint: Span, register: u32 }

pub type Recipes {
  // There's one for each step.
  pub readonly all: List<Recipe> = [],
  pub readonly moves: List<Move> = [],
  pub readonly joints: List<u8> = [],
}

pub fn Recipes.new(program: Program) -> Recipes {
  var recipes = Recipes {}
  recipes.all.reserve(16 * program.routines.size)
  recipes.joints.reserve(128 * program.routines.size)
  recipes
}

// Adds the recipes for any steps that are new.
pub inline fn Recipes.catch_up(edit self, program: Program, layouts: Layouts) {
  for id in @all.size..layouts.steps.size { @all.push(@recipe_for(program, layouts, u32(id))) }
}

fn Recipes.recipe_for(edit self, program: Program, layouts: Layouts, id: StepId) -> Recipe {
  step = layouts.steps[id]
  routine = program.routines[step.routine]
  match step.kind {
    :root | :item => Recipe { address: u32(routine.view) }
    :hidden => Recipe { address: @all[step.parent].address }
    :shown | :list => {
      var address = Int(@all[step.parent].address else return Recipe { address: none })
      joint = @add_joint(program, routine, edit address, register => register == step.register)
      if joint.register is none {
        Recipe { address: none }
      } else {
        Recipe { joint: joint.text, address: u32(address) }
      }
    }
    :end => Recipe {
      ..@ending(program, layouts, id),
      fails_filter: program.tests_of(routine).any(test => {
        not layouts.has_member(id, test.register) and not program.passes(test, "")
      }),
    }
  }
}

fn Recipes.ending(edit self, program: Program, layouts: Layouts, id: StepId) -> Recipe {
  step = layouts.steps[id]
  routine = program.routines[step.routine]
  reached = @all[step.parent].address
  var address = Int(reached else u32(routine.view))
  first_move = @moves.size
  loop {
    decreases program.code.size - address

    joint = @add_joint(
      program,
      routine,
      edit address,
      register => reached is none and layouts.has_member(id, register),
    )
    register = joint.register else return Recipe {
      joint: joint.text,
      address: reached,
      moves: Span { start: first_move, end: @moves.size },
    }

    @moves.push(Move { joint: joint.text, register })
  }
}

// `register` is the field that it leads to, or none if it ends the object.
data Joint { text: Span, register: u32? }

// Writes the view block from `address` up to the next field that's wanted, leaving out the others.
fn Recipes.add_joint(
  edit self,
  program: Program,
  routine: Routine,
  edit address: Int,
  is_wanted: fn(u32) -> Bool,
) -> Joint {
  claim terminates
  claim old address < address <= program.code.size

  start = @joints.size
  var is_first_member = address == routine.view
  if is_first_member { @joints.push('{') }
  loop {
    instruction = program.code[address]
    address += 1
    if instruction.opcode == :end {
      @joints.push('}')
      is_first_member = false
      if instruction.block != routine.view { continue }

      @joints.push(',')
      return Joint { text: Span { start, end: @joints.size }, register: none }
    }

    if instruction.opcode != :object and not is_wanted(instruction.register) { continue }
    if not is_first_member { @joints.push(',') }
    @joints.extend(program.names[instruction.name].quoted)
    @joints.push(':')
    if instruction.opcode != :object {
      return Joint { text: Span { start, end: @joints.size }, register: instruction.register }
    }

    @joints.push('{')
    is_first_member = true
  }
}
