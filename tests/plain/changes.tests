// The first half of running backward: matches an edited view against the view blocks, and finds
// what has changed. Everything that can be refused is refused here, before any text is written.
//
// An item whose bytes are those of its old view isn't parsed, however much is inside it.

import /core/bytecode { Program, Routine }
import /core/refusal { Fault }
import ./items
import ./side { Side, absent }
import /core/syntax { Cursor }
import ./values
import /core/span { Span }

// An object of the edited view.
pub type Entry =
  // It means what the view of this row did.
  | same(Int)
  | changed(Change)

pub fn Entry.row(self) -> Int? {
  match self {
    :same(row) => row
    :changed(change) => change.row
  }
}

// An object that has to be rebuilt. A new item has no row.
pub data Change { routine: Int, row: Int?, slots: List<Slot> }

// What's in one register after the edit.
pub type Slot =
  | empty
  // A span of the old view. A value that was only respelled keeps the menu's spelling.
  | kept(Span)
  // A span of the edited view.
  | edited(Span)
  | list(Listed)
  // The number of a constant.
  | preset(Int)

pub data Listed { entries: List<Entry>, is_same: Bool }

type Machine {
  program: read Program,
  side: read Side,
  view: [u8],
  edited: [u8],
  // Which rows the edited view has had so far. Each can only be used once.
  is_used: List<Bool>,
  new_keys: Set<List<u8>> = Set(),
  key: List<u8> = [],
  added: List<Added> = [],
}

data Added { routine: Int, parent: Int, key: Span }

// An object that's being matched. `number` is its row, or a number past the rows if it's new.
data Frame { number: Int, slots: List<Slot> }

pub fn find(program: Program, side: Side, view: [u8], edited: [u8]) -> Entry {
  if edited == view { return :same(0) }

  var machine = Machine { program, side, view, edited, is_used: List.filled(side.rows.size, false) }
  (root, end) = machine.match_object(0, 0, syntax.skip_preamble(edited))
  syntax.expect_end(edited, end)
  machine.expect_hidden_items_kept()
  machine.expect_nothing_lost()
  root
}

// The editor can't see what a filter hides, so can't have meant to delete it. This fault's offset
// is in the old view, since the edited one no longer has the list.
fn Machine.expect_hidden_items_kept(self) {
  for row, is_used in @is_used {
    if not is_used and @side.rows[row].is_hidden {
      fail Fault { at: @side.rows[row].view.start, reason: :holds_hidden_items }
    }
  }
}

// An added item may really be a deleted one with a like key, which would lose its hidden fields.
fn Machine.expect_nothing_lost(self) {
  for added in @added {
    for row, item in @side.rows {
      in_same_list = item.routine == added.routine and item.parent == added.parent
      if (in_same_list or not (@is_per_list(item.routine) or @is_per_list(added.routine)))
          and @loses_something(row)
          and items.are_alike(@key_of(row), added.key.of(@edited)) {
        fail Fault { at: added.key.start, reason: :loses_hidden_fields }
      }
    }
  }
}

fn Machine.is_per_list(self, routine: Int) -> Bool {
  @program.routines[routine].key?.uniqueness == :within_list
}

// Whether the row is deleted, and has a hidden field or an item that loses one.
fn Machine.loses_something(self, row: Int) -> Bool {
  if @is_used[row] { return false }
  if @side.rows[row].has_hidden_field { return true }
  for inner in row + 1..@side.rows[row].end {
    if @side.rows[inner].parent == row and @loses_something(inner) { return true }
  }

  false
}

fn Machine.key_of(self, row: Int) -> [u8] {
  key = @program.routines[@side.rows[row].routine].key else panic("an item's routine has a key")
  var record = @side.record(row)
  for _ in 0..key.register { _ = @side.next_field(edit record) }
  @side.next_field(edit record).of(@view)
}

// Runs a routine on the object at `start`, and also returns its end.
fn Machine.match_object(edit self, number: Int, row: Int?, start: Int) -> (Entry, Int) {
  routine = @program.routines[number]
  var frame = Frame {
    number: row else { @side.rows.size + @new_keys.size },
    slots: List.filled(routine.register_count, Slot.empty),
  }

  // allow(may-not-terminate): it only goes as deep as the lens's plan does.
  end = @match_block(routine.view, start, edit frame)
  if row is none { @load_presets(routine, edit frame.slots) }
  @expect_shown(routine, row is none, start, frame.slots)
  if row is some(known) {
    @is_used[known] = true
    if @keep_unchanged(known, edit frame.slots[..routine.field_count]) {
      return (:same(known), end)
    }
  }

  (:changed(Change { routine: number, row, slots: take frame.slots }), end)
}

fn Machine.load_presets(self, routine: Routine, edit slots: [Slot]) {
  for instruction in @program.code[routine.menu..routine.tests] {
    if instruction.opcode == :preset { slots[instruction.register] = :preset(instruction.operand) }
  }
}

// Refuses an item that the filters would leave out of the next view.
fn Machine.expect_shown(self, routine: Routine, is_new: Bool, start: Int, slots: [Slot]) {
  for test in @program.tests_of(routine) {
    // An old item's hidden fields have passed already, and an edit can't change them.
    if not is_new and test.register >= routine.field_count { continue }

    (value, at) = match slots[test.register] {
      :edited(span) => (span.of(@edited), span.start)
      :preset(constant) => (@program.constants[constant].bytes, start)
      :empty => (absent.of(@edited), start)
      :kept(_) | :list(_) => panic("tests are of values, and run before any is marked as kept")
    }

    if not items.passes(@program, test, value) { fail Fault { at, reason: :filtered_out } }
  }
}

// Matches the object at `start` against a view block, and returns its end.
fn Machine.match_block(edit self, block: Int, start: Int, edit frame: Frame) -> Int {
  var cursor = Cursor.in_object(@edited, start)
  while cursor.next(@edited) {
    address = @program.find_member(block, cursor.name.of(@edited))
      else fail Fault { at: cursor.at, reason: :unknown_field }

    cursor.at = @match_member(address, cursor.at, edit frame)
  }

  @expect_groups(block, start, frame.slots)
  cursor.at
}

fn Machine.match_member(edit self, address: Int, start: Int, edit frame: Frame) -> Int {
  instruction = @program.code[address]
  if frame.slots[instruction.register] is not :empty {
    fail Fault { at: start, reason: :repeated_name }
  }

  end = match instruction.opcode {
    :value => syntax.skip_value(@edited, start)
    :object => @match_block(address + 1, start, edit frame)
    :list => {
      (listed, list_end) = @match_list(instruction.operand, frame.number, start)
      frame.slots[instruction.register] = :list(listed)
      return list_end
    }
    else => panic("a view block only has values, objects and lists")
  }

  frame.slots[instruction.register] = :edited(Span { start, end })
  end
}

// A view always has its groups, so one that the edit removed would come back.
fn Machine.expect_groups(self, block: Int, start: Int, slots: [Slot]) {
  var address = block
  while @program.code[address].opcode != :end {
    instruction = @program.code[address]
    if instruction.opcode == :object and slots[instruction.register] is :empty {
      fail Fault { at: start, reason: :missing, member: @program.names[instruction.name].text }
    }

    address = @program.after(address)
  }
}

fn Machine.match_list(edit self, routine: Int, parent: Int, start: Int) -> (Listed, Int) {
  var cursor = Cursor.in_list(@edited, start), entries = List<Entry>(), is_same = true
  first = @side.first_item(parent, routine)
  @keep_hidden_items(first)

  var expected = @side.skip_hidden(first)
  while cursor.next(@edited) {
    // An item usually follows the one that it followed before, and then its key isn't needed.
    row = if expected is some(guess) and @is_intact(guess, cursor.at) {
      expected
    } else {
      @identify(routine, parent, cursor.at)
    }

    (entry, end) = @match_item(routine, row, cursor.at)
    is_same = is_same and entry is :same(_) and row == expected
    if row is some(known) { expected = @side.skip_hidden(@side.next_item(known)) }
    entries.push(entry)
    cursor.at = end
  }

  (Listed { entries, is_same: is_same and expected is none }, cursor.at)
}

// A list that's still in the view keeps its hidden items.
fn Machine.keep_hidden_items(edit self, first: Int?) {
  var next = first
  while next is some(row) {
    if @side.rows[row].is_hidden { @is_used[row..@side.rows[row].end].fill(true) }
    next = @side.next_item(row)
  }
}

fn Machine.match_item(edit self, routine: Int, row: Int?, start: Int) -> (Entry, Int) {
  if row is some(known) and @is_intact(known, start) {
    @is_used[known..@side.rows[known].end].fill(true)
    return (:same(known), start + @side.rows[known].view.size())
  }

  @match_object(routine, row, start)
}

// Whether the item at `start` can be taken whole as this row. If something inside the row has been
// used elsewhere, the item is parsed, so that the refusal has the path of what's repeated.
fn Machine.is_intact(self, row: Int, start: Int) -> Bool {
  @edited[start..].starts_with(@side.rows[row].view.of(@view))
    and not @is_used[row..@side.rows[row].end].has(true)
}

// Returns the row that has the key of the item at `start`, or none if the item is new.
fn Machine.identify(edit self, routine: Int, parent: Int, start: Int) -> Int? {
  value = @find_key(routine, start)
  items.make_key(@program, edit @key, routine, parent, @edited, value)
  row = copy @side.keys.get(@key)
  if row is some(known) and @side.rows[known].is_hidden {
    fail Fault { at: value.start, reason: :key_is_hidden }
  }

  is_repeated = if row is some(known) { @is_used[known] } else { not @new_keys.add(@key) }
  if is_repeated { fail Fault { at: value.start, reason: :repeated_key } }
  if row is none { @added.push(Added { routine, parent, key: value }) }
  row
}

fn Machine.find_key(self, number: Int, start: Int) -> Span {
  routine = @program.routines[number]
  key = routine.key else panic("an item's routine has a key")
  var cursor = Cursor.in_object(@edited, start)
  while cursor.next(@edited) {
    address = @program.find_member(routine.view, cursor.name.of(@edited))
    is_key = address is some(found) and @program.code[found].register == key.register
    value = Span { start: cursor.at, end: @skip_member(address, cursor.at) }
    if is_key { return value }
    cursor.at = value.end
  }

  fail Fault { at: start, reason: :no_key }
}

// Returns the end of a member's value, given its address if the view has such a member. It goes
// into groups and mapped lists itself, since they don't count toward a value's depth.
fn Machine.skip_member(self, address: Int?, start: Int) -> Int {
  known = address else return syntax.skip_value(@edited, start)
  instruction = @program.code[known]
  if instruction.opcode == :object { return @skip_object(known + 1, start) }
  if instruction.opcode != :list or syntax.peek(@edited, start) != '[' {
    return syntax.skip_value(@edited, start)
  }

  var cursor = Cursor.inside(@edited, start)
  while cursor.next(@edited) {
    cursor.at = @skip_object(@program.routines[instruction.operand].view, cursor.at)
  }

  cursor.at
}

fn Machine.skip_object(self, block: Int, start: Int) -> Int {
  if syntax.peek(@edited, start) != '{' { return syntax.skip_value(@edited, start) }

  var cursor = Cursor.inside(@edited, start)
  while cursor.next(@edited) {
    cursor.at = @skip_member(@program.find_member(block, cursor.name.of(@edited)), cursor.at)
  }

  cursor.at
}

// Marks the fields that mean what they did before, and returns whether they all do.
fn Machine.keep_unchanged(self, row: Int, edit fields: [Slot]) -> Bool {
  var record = @side.record(row), is_same = true
  for edit slot in fields {
    before = @side.next_field(edit record)
    match slot {
      :empty if before == absent => {}
      :list(listed) if before != absent and listed.is_same => {}
      :edited(after) if before != absent and values.same(before.of(@view), after.of(@edited)) => {
        slot = :kept(before)
      }
      else => is_same = false
    }
  }

  is_same
}
