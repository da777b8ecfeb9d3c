// The second half of running backward: builds the menu blocks of the objects that changed, from
// their registers and from the shapes and hidden values in the side record.

import /core/bytecode { Program }
import ./changes { Change, Entry }
import ./side { Record, Side, absent, placeholder_size }
import /core/syntax { Cursor }
import /core/span { Span }

// Each piece is a span of the original menu, or new text.
pub data Patch { pieces: List<Piece> = [] }

pub type Piece = kept(Span) | written(List<u8>)

fn Patch.keep(edit self, span: Span) { @pieces.push(:kept(span)) }

fn Patch.write(edit self, bytes: [u8]) { @pieces.push(:written(bytes)) }

type Machine { program: read Program, side: read Side, view: [u8], edited: [u8], patch: Patch }

// An object that's being rebuilt. `is_placed` says which registers its shape has had a member for.
// A new item has no record.
type Frame { record: Record?, is_placed: List<Bool> }

// How an object's shape spaces its members, so that new ones can be spaced in the same way.
type Spacing {
  first_gap: Span = absent,
  later_gap: Span = absent,
  colon: Span = absent,
  is_started: Bool = false,
}

// A list that's being rebuilt.
type ListFrame {
  // The row of the old list's first item.
  first: Int?,
  // For each row from `first` on, whether the edited list still has it.
  is_staying: List<Bool> = [],
  // The row of the item that was written last.
  previous: Int? = none,
  is_started: Bool = false,
}

const empty_object = `{}`

pub fn run(program: Program, side: Side, view: [u8], edited: [u8], root: Entry) -> Patch {
  var machine = Machine { program, side, view, edited, patch: Patch {} }

  if root is :changed(change) {
    machine.patch.write(side.shapes[side.rows[0].gap])
    machine.build_object(change)
    machine.patch.write(side.trailer)
  } else {
    machine.patch.keep(Span { start: 0, end: side.menu_size })
  }

  take machine.patch
}

fn Machine.build_object(edit self, change: Change) {
  routine = @program.routines[change.routine]
  var frame = Frame { record: none, is_placed: List.filled(routine.register_count, false) }
  var shape = empty_object.bytes
  if change.row is some(row) {
    var record = @side.record(row)
    for _ in 0..routine.field_count { _ = @side.next_field(edit record) }
    shape = @side.shapes[record.shape]
    frame.record = record
  }

  // allow(may-not-terminate): it only goes as deep as the lens's plan does.
  _ = @build_block(routine.menu, shape, change, edit frame)
}

// Follows the object at the start of `shape`, and returns its size there.
fn Machine.build_block(
  edit self,
  block: Int,
  shape: [u8],
  change: Change,
  edit frame: Frame,
) -> Int {
  var cursor = Cursor.inside(shape, 0), spacing = Spacing {}, previous_end = 1
  @patch.write("\{")
  while cursor.next(shape) catch _ { panic("a shape is valid JSON") } {
    gap = Span { start: previous_end, end: cursor.name.start }
    if cursor.count == 1 { spacing.first_gap = gap } else { spacing.later_gap = gap }
    spacing.colon = Span { start: cursor.name.end, end: cursor.at }

    match @program.find_shown(block, cursor.name.of(shape)) {
      some(address) if @is_removed(address, change) and shape[cursor.at] != 'n' => {
        cursor.at += placeholder_size(shape[cursor.at..])
      }
      some(address) => {
        @start_member(cursor.name.of(shape), shape, edit spacing)
        cursor.at += @build_value(address, shape[cursor.at..], change, edit frame)
      }
      none => {
        @start_member(cursor.name.of(shape), shape, edit spacing)
        edit record = frame.record else panic("a new item's shape has no members")
        @patch.write(@side.next_hidden(edit record))
        cursor.at += 1
      }
    }

    previous_end = cursor.at
  }

  // The members that are new go at the end.
  var address = block
  while @program.code[address].opcode != :end {
    instruction = @program.code[address]
    if not frame.is_placed[instruction.register] and @has_content(address, change) {
      @start_new_member(@program.names[instruction.name].quoted, shape, edit spacing)
      _ = @build_value(address, "null", change, edit frame)
    }

    address = @program.after(address)
  }

  @patch.write(shape[previous_end..cursor.at])
  cursor.at
}

fn Machine.is_removed(self, address: Int, change: Change) -> Bool {
  instruction = @program.code[address]
  instruction.opcode != :object and change.slots[instruction.register] is :empty
}

// Whether there's anything to write for a member, or for the members inside it.
fn Machine.has_content(self, address: Int, change: Change) -> Bool {
  @program.code[address..@program.after(address)].any(instruction => {
    instruction.opcode is :value | :list | :preset
      and change.slots[instruction.register] is not :empty
  })
}

fn Machine.start_member(edit self, name: [u8], shape: [u8], edit spacing: Spacing) {
  if spacing.is_started and spacing.later_gap != absent {
    @patch.write(spacing.later_gap.of(shape))
  } else {
    if spacing.is_started { @patch.write(",") }
    @patch.write(spacing.first_gap.of(shape))
  }

  @patch.write(name)
  @patch.write(if spacing.colon == absent { ":".bytes } else { spacing.colon.of(shape) })
  spacing.is_started = true
}

// Spaces a new member as the old ones were, apart from a gap of more than 256 bytes.
fn Machine.start_new_member(edit self, name: [u8], shape: [u8], edit spacing: Spacing) {
  if spacing.is_started and spacing.later_gap != absent {
    gap = spacing.later_gap.of(shape)
    @patch.write(if gap.size <= 256 { gap } else { ",".bytes })
  } else {
    if spacing.is_started { @patch.write(",") }
    if spacing.first_gap.size() <= 256 { @patch.write(spacing.first_gap.of(shape)) }
  }

  colon = spacing.colon.of(shape)
  @patch.write(name)
  @patch.write(if 1 <= colon.size <= 256 { colon } else { ":".bytes })
  spacing.is_started = true
}

// Writes a member's value in place of the one at the start of `shape`, and returns that one's size.
fn Machine.build_value(
  edit self,
  address: Int,
  shape: [u8],
  change: Change,
  edit frame: Frame,
) -> Int {
  instruction = @program.code[address]
  frame.is_placed[instruction.register] = true
  if shape[0] == '{' { return @build_block(address + 1, shape, change, edit frame) }

  match change.slots[instruction.register] {
    :kept(span) => @patch.write(span.of(@view))
    :edited(span) => @patch.write(span.of(@edited))
    :preset(constant) => @patch.write(@program.constants[constant])
    :list(listed) => {
      @build_items(instruction.operand, change.row, listed.entries)
      @patch.write(if shape[0] == '[' { shape[1..placeholder_size(shape)] } else { "]".bytes })
    }
    :empty if @has_content(address, change) =>
      _ = @build_block(address + 1, empty_object, change, edit frame)
    :empty => @patch.write("null")
  }

  placeholder_size(shape)
}

// Writes a list up to the end of its last item. A hidden item follows the nearest shown one before
// it that's still in the list, or comes first if there's none.
fn Machine.build_items(edit self, routine: Int, parent: Int?, entries: [Entry]) {
  first = if parent is some(row) { @side.first_item(row, routine) } else { none }
  var list = ListFrame { first }
  if first is some(start) and parent is some(owner) {
    list.is_staying.grow_by(@side.rows[owner].end - start, false)
    for entry in entries {
      if entry.row() is some(row) and @side.rows[row].parent == owner {
        list.is_staying[row - start] = true
      }
    }
  }

  @patch.write("[")
  @build_hidden_items(first, edit list)
  for entry in entries {
    @build_item(entry, edit list)
    if entry.row() is some(row) and @side.rows[row].parent == parent {
      @build_hidden_items(@side.next_item(row), edit list)
    }
  }
}

// Writes the old list's hidden items from `start` on, up to the next item that stays in the list.
fn Machine.build_hidden_items(edit self, start: Int?, edit list: ListFrame) {
  first = list.first else return
  var next = start
  while next is some(row) and not list.is_staying[row - first] {
    if @side.rows[row].is_hidden { @build_item(:same(row), edit list) }
    next = @side.next_item(row)
  }
}

// Items that are still neighbors keep the gap between them, so a run of unchanged ones becomes a
// single piece of the patch.
fn Machine.build_item(edit self, entry: Entry, edit list: ListFrame) {
  row = entry.row()
  if list.previous is some(before) and row is some(after) and @side.next_item(before) == after {
    @patch.keep(Span { start: @side.rows[before].menu.end, end: @side.rows[after].menu.start })
  } else {
    @write_new_gap(list)
  }

  match entry {
    :same(same) => @patch.keep(@side.rows[same].menu)
    :changed(change) => @build_object(change)
  }

  list.previous = row
  list.is_started = true
}

// Spaces an item as the old list spaced its own, unless that takes more than 256 bytes.
fn Machine.write_new_gap(edit self, list: ListFrame) {
  if list.is_started and list.first is some(row) and @side.next_item(row) is some(second) {
    gap = @side.shapes[@side.rows[second].gap]
    return @patch.write(if gap.size <= 256 { gap[..] } else { ",".bytes })
  }

  if list.is_started { @patch.write(",") }
  if list.first is some(row) {
    gap = @side.shapes[@side.rows[row].gap]
    if not list.is_started or gap.size <= 256 { @patch.write(gap) }
  }
}
