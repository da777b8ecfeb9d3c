// The second half of running backward: builds the menu blocks of the objects that changed, from
// their registers and from the shapes and hidden values in the side record. A *shape* is an
// object's text with a 0 in place of each value, and no items in its mapped lists.

import ./bytecode { Program }
import ./changes { Change, Changes, Entry }
import ./patch { Patch }
import ./quick_backward { Replacement, Revision }
import ./rows { Row, Rows }
import ./side { Side }
import ./spacing { Spacing }
import ./syntax { Cursor }
import ./span { Span, absent }

type Machine {
  program: read Program,
  rows: read Rows,
  replacements: [Replacement],
  edited: [u8],
  patch: Patch,
}
  claim every method { @patch.continues(old @patch) }

// An object that's being rebuilt. `is_placed` says which registers its shape has had a member for.
// `rest` is the part of its record that hasn't been read.
type Frame { rest: Span, is_placed: List<Bool> }

// What's left to do in an object once its old members are written. `closing` is the span of its
// shape from the last one's value to the brace.
type Ending { spacing: Spacing, is_empty: Bool, closing: Span }

// A list that's being rebuilt.
type ListFrame {
  // The row of the old list's first item.
  first: Int?,
  spacing: Spacing,
  // For each row from `first` on, whether the edited list still has it.
  is_staying: List<Bool> = [],
  // The row of the item that was written last.
  previous: Int? = none,
  is_started: Bool = false,
}

const empty_object = `{}`

// A new member isn't in its object's shape. A null there also stands for a member that's missing,
// so a new one is built as if it replaced a null, and its list or object starts out empty.
const missing_member = "null"

internal fn run(program: Program, side: Side, changes: Changes, edited: [u8]) -> Patch {
  // However the view was spelled, if nothing has changed then neither does the menu.
  claim if changes.root is :same(_) {
    result.rebuilt_size() == 0
      and every menu: [u8] { menu.size != side.menu_size or result.output(menu) == menu }
  }

  var machine = Machine {
    program,
    rows: changes.rows,
    replacements: changes.replacements,
    edited,
    patch: Patch(side.menu_size, side.menu_checksum),
  }

  if changes.root is :changed(change) {
    machine.patch.write(changes.rows.gap(0))
    machine.build_object(change)
    machine.patch.write(side.trailer)
  } else {
    machine.patch.keep(Span { start: 0, end: side.menu_size })
  }

  take machine.patch
}

fn Machine.build_object(edit self, change: Change) {
  routine = @program.routines[change.routine]
  var frame = Frame {
    rest: change.row.map(row => @rows.contents(row)) else absent,
    is_placed: List.filled(routine.register_count, false),
  }

  shape = change.row.map(row => @rows.shape(row)) else copy empty_object.bytes

  // allow(may-not-terminate): it only goes as deep as the lens's plan does.
  _ = @build_block(routine.menu, shape, change, edit frame)
}

// Follows the object at the start of `shape`, and returns its size there.
fn Machine.build_block(
  edit self,
  block: Int,
  shape: [u8],
  change: Change,
  edit frame: Frame,
) -> Int {
  require shape.first() == '{'
  claim result > 0

  @patch.write("\{")
  ending = @build_old_members(block, shape, change, edit frame)
  @build_new_members(block, ending, change, edit frame)
  @patch.write(ending.closing.of(shape))
  ending.closing.end
}

// Writes each of the shape's members that the edit hasn't removed, with its own gaps.
inline fn Machine.build_old_members(
  edit self,
  block: Int,
  shape: [u8],
  change: Change,
  edit frame: Frame,
) -> Ending {
  from shape
  require shape.first() == '{'
  claim result.closing.end > 0

  var cursor = Cursor.inside(shape, 0), spacing = Spacing {}, is_empty = true, previous_end = 1
  while cursor.next(shape) catch _ { panic("a shape is valid JSON") } {
    decreases max(shape.size - cursor.at + 1, 0)

    spacing.learn(shape, previous_end, cursor)
    (name, value) = (cursor.name.of(shape), shape[cursor.at..])
    shown = @program.find_shown(block, name)
    if shown is some(address) and @is_removed(address, change) and value[0] != 'n' {
      cursor.at += placeholder_size(value)
    } else {
      spacing.write_name(name, is_empty, edit @patch)
      is_empty = false
      cursor.at += match shown {
        some(address) => @build_value(address, value, change, edit frame)
        none => @copy_hidden_value(change, edit frame)
      }
    }

    previous_end = cursor.at
  }

  Ending { spacing, is_empty, closing: Span { start: previous_end, end: cursor.at } }
}

// Writes the record's next hidden value, and returns the size of its 0 in the shape.
inline fn Machine.copy_hidden_value(edit self, change: Change, edit frame: Frame) -> Int {
  claim result > 0

  records = @rows.records(change.row else panic("a new item's shape has no members"))
  value = records.next_hidden(edit frame.rest) else panic("a record has its shape's values")
  @patch.write(value.of(records.bytes))
  "0".size
}

// Writes the members that the shape lacks, which go at the end.
inline fn Machine.build_new_members(
  edit self,
  block: Int,
  ending: Ending,
  change: Change,
  edit frame: Frame,
) {
  spacing = ending.spacing.for_copies()
  var address = block, is_empty = ending.is_empty
  while @program.code[address].opcode != :end {
    instruction = @program.code[address]
    if not frame.is_placed[instruction.register] and @has_content(address, change) {
      spacing.write_name(@program.names[instruction.name].quoted, is_empty, edit @patch)
      is_empty = false
      _ = @build_value(address, missing_member, change, edit frame)
    }

    address = @program.after(address)
  }
}

// A value in a shape is an object, or else one of these.
fn placeholder_size(shape: [u8]) -> Int {
  match shape[0] {
    '[' => shape.find_or_end(']') + 1
    'n' => "null".size
    else => 1
  }
}

fn Machine.is_removed(self, address: Int, change: Change) -> Bool {
  instruction = @program.code[address]
  instruction.opcode != :object and change.slots[instruction.register] is :empty
}

// Whether there's anything to write for a member, or for the members inside it.
fn Machine.has_content(self, address: Int, change: Change) -> Bool {
  @program.code[address..@program.after(address)].any(instruction => {
    instruction.opcode is :value | :list | :preset
      and change.slots[instruction.register] is not :empty
  })
}

// Writes a member's value in place of the one at the start of `shape`, and returns that one's size.
fn Machine.build_value(
  edit self,
  address: Int,
  shape: [u8],
  change: Change,
  edit frame: Frame,
) -> Int {
  claim result > 0

  instruction = @program.code[address]
  frame.is_placed[instruction.register] = true
  if shape[0] == '{' { return @build_block(address + 1, shape, change, edit frame) }

  match change.slots[instruction.register] {
    :kept(span) => @patch.write(span.of(@rows.view))
    :edited(span) => @patch.write(span.of(@edited))
    :preset(constant) => @patch.write(@program.constants[constant])
    :list(listed) => {
      @build_items(instruction.operand, change.row, listed.entries)
      @patch.write(if shape[0] == '[' { shape[1..placeholder_size(shape)] } else { "]".bytes })
    }
    :empty if @has_content(address, change) =>
      _ = @build_block(address + 1, empty_object, change, edit frame)
    :empty => @patch.write("null")
  }

  placeholder_size(shape)
}

// Writes a list up to the end of its last item. A hidden item follows the nearest shown one before
// it that's still in the list, or comes first if there's none.
fn Machine.build_items(edit self, routine: Int, parent: Int?, entries: [Entry]) {
  // Whatever was moved, added or deleted, the list keeps the text of each of its hidden items.
  // `match_list` shows that its entries meet the condition.
  claim if parent is some(owner)
      and @rows.first_item(owner, routine) is some(start)
      and not names_hidden(entries, @rows.all) {
    every row in start..@rows.all.size {
      if are_neighbors(@rows.all, start, row) and @rows.all[row].is_hidden {
        @patch.keeps(@rows.all[row].menu)
      }
    }
  }

  first = if parent is some(row) { @rows.first_item(row, routine) } else { none }
  var list = ListFrame { first, spacing: Spacing.of_list(@rows, first) }
  if first is some(start) and parent is some(owner) {
    list.is_staying.grow_by(@rows.all[owner].items.end - start, false)
    for done, entry in entries {
      invariant every k, is_staying in list.is_staying {
        if is_staying {
          @rows.all[start + k].parent == owner
            and any j in 0..done { entries[j].row() == start + k }
        }
      }

      if entry.row() is some(row) and @rows.all[row].parent == owner {
        list.is_staying[row - start] = true
      }
    }
  }

  @patch.write("[")
  @build_hidden_items(first, edit list)
  spec staying = list.is_staying
  for done, entry in entries {
    invariant if first is some(start) {
      keeps_run(@patch, @rows.all, start, staying, start) and every j in 0..done {
        if entries[j].row() is some(row)
            and are_neighbors(@rows.all, start, row)
            and @rows.all[row].parent == parent {
          keeps_run(@patch, @rows.all, start, staying, row + 1)
        }
      }
    }

    @build_item(entry, edit list)
    if entry.row() is some(row) and @rows.all[row].parent == parent {
      @build_hidden_items(@rows.next_item(row), edit list)
    }
  }

  spec start = first else @rows.all.size
  prove every row in start..@rows.all.size {
    if are_neighbors(@rows.all, start, row)
        and @rows.all[row].is_hidden
        and not names_hidden(entries, @rows.all) {
      @patch.keeps(@rows.all[row].menu)
    }
  } by {
    prove keeps_run(@patch, @rows.all, start, staying, start + run_start(staying, row - start))
  }
}

spec fn names_hidden(entries: [Entry], all: [Row]) -> Bool {
  any entry in entries { entry.row() is some(row) and all.get(row)?.is_hidden == true }
}

// Whether all the rows from `first` to `last` are of one list.
spec fn are_neighbors(all: [Row], first: Int, last: Int) -> Bool {
  0 <= first <= last < all.size and every row in first..=last {
    all[row].parent == all[first].parent and all[row].routine == all[first].routine
  }
}

// Whether the patch keeps the hidden items from `start` up to the next item that stays, in the list
// that begins at `first`.
spec fn keeps_run(patch: Patch, all: [Row], first: Int, is_staying: [Bool], start: Int) -> Bool {
  every row in start..all.size {
    if are_neighbors(all, first, row)
        and all[row].is_hidden
        and every k in start..=row { is_staying.get(k - first) != true } {
      patch.keeps(all[row].menu)
    }
  }
}

// Returns the position after the last item that stays and is before `end`, or else 0.
spec fn run_start(is_staying: [Bool], end: Int) -> Int {
  decreases max(end, 0)
  claim 0 <= result <= max(end, 0) and (result == 0 or is_staying.get(result - 1) == true)
  claim every k in result..end { is_staying.get(k) != true }

  if end <= 0 {
    0
  } else if is_staying.get(end - 1) == true {
    end
  } else {
    run_start(is_staying, end - 1)
  }
}

// Writes the old list's hidden items from `start` on, up to the next item that stays in the list.
fn Machine.build_hidden_items(edit self, start: Int?, edit list: ListFrame) {
  claim list.first == old list.first and list.is_staying == old list.is_staying
  claim if list.first is some(first) and start is some(from) {
    keeps_run(@patch, @rows.all, first, list.is_staying, from)
  }

  first = list.first else return
  var next = start
  while next is some(row) and not list.is_staying[row - first] {
    invariant if start is some(from) {
      (next is not some(at) or at >= from) and every done in from..@rows.all.size {
        if are_neighbors(@rows.all, first, done)
            and @rows.all[done].is_hidden
            and (next is not some(at) or done < at) {
          @patch.keeps(@rows.all[done].menu)
        }
      }
    }

    decreases if next is some(at) { list.is_staying.size + first - at + 1 } else { 0 }

    if @rows.all[row].is_hidden { @build_item(:same(row), edit list) }
    next = @rows.next_item(row)
  }
}

// Items that are still neighbors keep the gap between them, so a run of unchanged ones becomes a
// single piece of the patch.
fn Machine.build_item(edit self, entry: Entry, edit list: ListFrame) {
  claim list.first == old list.first and list.is_staying == old list.is_staying
  claim if entry is :same(same) { @patch.keeps(@rows.all[same].menu) }
  claim if entry is :same(same)
      and old list.previous is some(before)
      and @rows.next_item(before) == same {
    @patch.rebuilt_size() == (old @patch).rebuilt_size()
  }

  row = entry.row()
  if list.previous is some(before) and row is some(after) and @rows.next_item(before) == after {
    @patch.keep(Span { start: @rows.all[before].menu.end, end: @rows.all[after].menu.start })
  } else if list.is_started {
    list.spacing.for_copies().write_gap(false, edit @patch)
  } else {
    // The old list's first gap stays where it was, so it isn't a copy.
    list.spacing.write_gap(true, edit @patch)
  }

  match entry {
    :same(same) => @patch.keep(@rows.all[same].menu)
    :revised(revised, revision) => @replace_values(@rows.all[revised].menu, revision)
    :changed(change) => @build_object(change)
  }

  list.previous = row
  list.is_started = true
}

// Gives the same text as building the changed objects would, without copying what they keep.
fn Machine.replace_values(edit self, item: Span, revision: Revision) {
  claim every menu: [u8] {
    if @patch.fits(menu) {
      @patch.output(menu)
        == (old @patch).output(menu) + spliced(
          menu,
          item,
          @replacements[revision.replacements.start..revision.replacements.end],
          @edited,
        )
    }
  }

  replaced = @replacements[revision.replacements.start..revision.replacements.end]
  var start = item.start
  for done, replacement in replaced {
    invariant every menu: [u8] {
      if @patch.fits(menu) {
        @patch.output(menu)
          == (old @patch).output(menu)
            + spliced(menu, Span { ..item, end: start }, replaced[..done], @edited)
      }
    }

    invariant start == if done == 0 { item.start } else { replaced[done - 1].menu.end }

    @patch.keep(Span { start, end: replacement.menu.start })
    @patch.write(replacement.edited.of(@edited))
    start = replacement.menu.end
  }

  @patch.keep(Span { start, end: item.end })
  @patch.count_as_rebuilt(revision.kept_size)
}

// A span of the menu, with some of its values replaced by the edited view's.
spec fn spliced(menu: [u8], span: Span, replacements: [Replacement], edited: [u8]) -> [u8] {
  last = replacements.last() else return span.within(menu)
  spliced(
    menu,
    Span { ..span, end: last.menu.start },
    replacements[..replacements.size - 1],
    edited,
  )
    + last.edited.within(edited)
    + Span { start: last.menu.end, end: span.end }.within(menu)
}
