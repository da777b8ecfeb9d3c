// Learns how a document lays out its objects, so that it's only parsed where it does something new.
//
// A *step* is the text from the end of one value to the start of the next, such as `, "price": `.
// The first time that one appears, it's parsed and matched against the bytecode. After that, one
// comparison recognizes it. Steps form a tree, in which the path to a step is all of the object so
// far. So a known step can't repeat a name, and an object's last step stands for its whole shape.

import ./bytecode { Document, Program }
import ./refusal { Fault }
import ./span { Span, absent }
import ./syntax { Cursor }

// What a step leads to.
pub type Kind =
  // Nothing. It's a root of the tree, and has no text.
  | root
  // An item. The text is the gap before it and its opening brace.
  | item
  | shown
  | hidden
  // A mapped list. The text ends with its opening bracket, and the next step has the closing one.
  | list
  // The end of the object.
  | end

// A position in `Layouts.steps`. No step leads to number 0, so that means none.
pub type StepId = u32

pub data Step {
  kind: Kind,
  // A span of `Layouts.texts`.
  text: Span = absent,
  is_key: Bool = false,
  is_tested: Bool = false,
  // The first of the steps that have followed this one, and the next that has followed its parent.
  next: StepId = 0,
  sibling: StepId = 0,
  parent: StepId = 0,
  // The object's routine, and the block that the step ends in.
  routine: u32,
  block: u32 = 0,
  // The member's register, and for a list the routine of its items.
  register: u32 = 0,
  item_routine: u32 = 0,
  // The last of the object's marks so far.
  mark: u32 = 0,
}

// A member that the bytecode names, linked to the one before it in its object. Mark 0 ends a chain.
data Mark { register: u32, is_null: Bool, previous: u32 }

pub type Layouts {
  document: Document,
  pub readonly steps: List<Step>,
  pub readonly texts: List<u8>,
  marks: List<Mark>,
  // The steps that didn't fit in their parent's chain, by that parent's number and their text.
  rare: Map<List<u8>, StepId> = Map(),
}
  // Each kind of link only goes one way, so no walk along one can go round in a circle.
  claim every id, step in @steps {
    (step.sibling == 0 or step.sibling > id) and (step.kind == :root or step.parent < id)
  }
  // A list's step has at least its bracket.
  claim every step in @steps { step.text.start + Int(step.kind == :list) <= step.text.end }
  claim every at in 1..@marks.size { @marks[at].previous < at }

// How many steps are tried after one, before the text is parsed.
const max_siblings = 8

// Each routine has three roots: for an object's members, and for the gaps before its items.
pub inline fn members_root(routine: Int) -> StepId { u32(3 * routine) }

pub inline fn gap_root(routine: Int, is_first: Bool) -> StepId {
  u32(3 * routine + 2 - Int(is_first))
}

pub fn Layouts.new(program: Program, document: Document) -> Layouts {
  var layouts = Layouts { document, steps: [], texts: [], marks: [] }
  layouts.steps.reserve(16 * program.routines.size)
  layouts.texts.reserve(256 * program.routines.size)
  layouts.marks.reserve(16 * program.routines.size)
  for number in 0..program.routines.size {
    block = program.routines[number].block(document)
    layouts.steps.grow_by(3, Step { kind: :root, routine: u32(number), block: u32(block) })
  }

  layouts.marks.push(Mark { register: 0, is_null: false, previous: 0 })
  layouts
}

pub fn Layouts.text_of(self, step: StepId) -> [u8] { @steps[step].text.of(@texts) }

// Returns the step that's at `at`, if it's a usual one after `from`.
fn Layouts.known(self, from: StepId, text: [u8], at: Int) -> StepId? {
  claim terminates
  claim if result is some(found) { text[at..].starts_with(@text_of(found)) }

  var id = @steps[from].next
  while id != 0 {
    decreases if id == 0 { 0 } else { max(@steps.size - id, 0) + 1 }

    // A step that ends in spaces has to have all of them.
    if text[at..].strip_prefix(@text_of(id)) is some(rest)
        and (@steps[id].kind is not :shown | :hidden or syntax.peek(rest, 0) > ' ') {
      return id
    }

    id = @steps[id].sibling
  }

  none
}

// Returns the step to the next item of a list, or none if the list ends here.
pub fn Layouts.next_item(edit self, routine: Int, is_first: Bool, text: [u8], at: Int) -> StepId? {
  if @known(gap_root(routine, is_first), text, at) is some(id) { return id }

  var cursor = Cursor { at, closer: ']', count: Int(not is_first) }
  if not cursor.next(text) { return none }
  step = Step { kind: :item, routine: u32(routine), parent: gap_root(routine, is_first) }
  @find_or_add(step, text[at..Cursor.in_object(text, cursor.at).at])
}

// Returns the step to the document's own object.
pub fn Layouts.preamble(edit self, text: [u8]) -> StepId {
  end = Cursor.in_object(text, syntax.skip_preamble(text)).at
  @find_or_add(Step { kind: :item, routine: 0, parent: gap_root(0, true) }, text[..end])
}

// Returns the step at `at`, which follows `from`. After a list's step, it fails unless the list
// ends there, and after a root for gaps, unless it doesn't.
pub fn Layouts.next(edit self, program: Program, from: StepId, text: [u8], at: Int) -> StepId {
  require 0 <= at <= text.size
  claim terminates

  if @known(from, text, at) is some(id) { return id }

  before = @steps[from]
  if before.kind == :root and from != members_root(before.routine) {
    return @next_item(before.routine, from == gap_root(before.routine, true), text, at)
      else fail Fault { at, reason: :not_json }
  }

  var step = Step {
    kind: :end,
    parent: from,
    routine: before.routine,
    block: before.block,
    mark: before.mark,
  }

  var cursor = Cursor { at, closer: '}', count: Int(before.kind != :root) }
  if before.kind == :list {
    cursor.at = syntax.skip_space(text, at) + 1
    if syntax.peek(text, cursor.at - 1) != ']' { fail Fault { at, reason: :not_json } }
  }

  mark_count = @marks.size
  while step.kind == :end {
    invariant at + Int(step.kind == :list) <= cursor.at
    invariant step.kind != :end or cursor.closer == '}'
    decreases text.size - cursor.at + Int(step.kind == :end)

    if cursor.next(text) {
      @read_member(program, text, edit cursor, edit step)
    } else if step.block == program.routines[step.routine].block(@document) {
      break
    } else {
      // An inner object has ended. Its instruction comes just before its block.
      step.block = program.code[step.block - 1].block
      cursor.count = 1
    }
  }

  step_count = @steps.size
  id = @find_or_add(step, text[at..cursor.at])
  if id < step_count { @marks.truncate(mark_count) }
  id
}

// Sets the step's kind if it stops at the cursor's member. It goes on into an object, or past a
// null.
fn Layouts.read_member(
  edit self,
  program: Program,
  text: [u8],
  edit cursor: Cursor,
  edit step: Step,
) {
  proved require cursor.has_name(text)

  // A value only goes in the view if the block names its member as one that's shown.
  claim if succeeds and step.kind is :shown | :list and old step.kind == :end {
    any address in Int(old step.block)..program.code.size {
      program.is_named(address, (old cursor).name.within(text))
        and program.code[address].opcode == (if step.kind == :shown { :value } else { :list })
        and program.code[address].register == step.register
    }
  }

  address = program.find_member(step.block, cursor.name.of(text)) else {
    step.kind = :hidden
    return
  }

  instruction = program.code[address]
  register = instruction.register
  if @find_mark(step, register) is not none { fail Fault { at: cursor.at, reason: :repeated_name } }

  // Many programs write null for an object or a list that they don't have.
  is_null = instruction.opcode is :object | :list and text[cursor.at..].starts_with("null")
  @marks.push(Mark { register, is_null, previous: step.mark })
  step.mark = u32(@marks.size - 1)
  step.register = register
  match instruction.opcode {
    _ if is_null => cursor.at += "null".size
    :object => {
      cursor = Cursor.in_object(text, cursor.at)
      step.block = u32(address + 1)
    }
    :list => {
      cursor = Cursor.in_list(text, cursor.at)
      step.kind = :list
      step.item_routine = instruction.operand
    }
    :value | :hidden | :preset => {
      routine = program.routines[step.routine]
      step.kind = if instruction.opcode == :value { :shown } else { :hidden }
      step.is_key = routine.key?.register == Int(register)
      step.is_tested = program.tests_of(routine).any(test => test.register == register)
    }
    else => panic("a block only has members")
  }
}

fn Layouts.find_mark(self, step: Step, register: u32) -> Mark? {
  claim terminates

  var at = step.mark
  while at != 0 {
    if @marks[at].register == register { return @marks[at] }
    at = @marks[at].previous
  }

  none
}

// Whether the object has had this member by the end of the step. A null for an object or a list
// doesn't count.
pub fn Layouts.has_member(self, step: StepId, register: u32) -> Bool {
  @find_mark(@steps[step], register) is some(mark) and not mark.is_null
}

pub fn Layouts.has_null(self, step: StepId, register: u32) -> Bool {
  @find_mark(@steps[step], register)?.is_null == true
}

fn Layouts.find_or_add(edit self, step: Step, text: [u8]) -> StepId {
  proved require step.sibling == 0, step.kind != :list or text.size > 0
  claim terminates

  var id = @steps[step.parent].next, last: StepId = 0, sibling_count = 0
  while id != 0 {
    decreases if id == 0 { 0 } else { max(@steps.size - id, 0) + 1 }

    if @text_of(id) == text { return id }
    (last, id) = (id, @steps[id].sibling)
    sibling_count += 1
  }

  id = u32(@steps.size)
  if sibling_count == 0 {
    @steps[step.parent].next = id
  } else if sibling_count < max_siblings {
    @steps[last].sibling = id
  } else {
    found = @rare.get_or_insert(concat([step.parent.le_bytes(), text]), id)
    if found != id { return found }
  }

  start = @texts.size
  @texts.extend(text)
  @steps.push(Step { ..step, text: Span { start, end: start + text.size } })
  id
}

// Returns the text of the object that ends with `last`, with a 0 for each value and no items.
pub fn Layouts.shape(self, last: StepId) -> List<u8> {
  claim terminates

  var size = 1, id = last
  while @steps[id].kind != :root {
    size += @steps[id].size_in_shape()
    id = @steps[id].parent
  }

  var shape = List.filled(size, u8('0'))
  shape[0] = '{'
  id = last
  while @steps[id].kind != :root {
    size -= @steps[id].size_in_shape()
    shape[size..][..@steps[id].text.size()].copy_from(@text_of(id))
    id = @steps[id].parent
  }

  shape
}

fn Step.size_in_shape(self) -> Int { @text.size() + Int(@kind is :shown | :hidden) }

// Returns the first step of the object that ends with `last`.
pub fn Layouts.first_step(self, last: StepId) -> StepId {
  require @steps[last].kind != :root
  claim terminates

  var id = last
  while @steps[@steps[id].parent].kind != :root { id = @steps[id].parent }

  id
}

// Returns the comma and the spaces before an item.
pub fn Layouts.gap(self, step: StepId) -> [u8] {
  text = @text_of(step)
  text[..text.size - 1]
}
