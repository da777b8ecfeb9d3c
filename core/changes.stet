// The first half of running backward: matches an edited view against the view blocks, and finds
// what has changed. Everything that can be refused is refused here, before any text is written.
//
// An item whose bytes are those of its old view isn't parsed, however much is inside it. One that
// was only respelled or had values changed is left to quick_backward.stet.

import ./ahead { Ahead, Effort, Guess }
import ./bytecode { Instruction, Program, Routine }
import ./forecast { Forecast }
import ./identity { Identity, identity_of }
import ./losses { Added }
import ./quick_backward { Comparer, Replacement, Revision }
import ./refusal { Fault }
import ./rows { Parent, Row, Rows, extends, is_shown }
import ./syntax { Cursor }
import ./uses { Use, Uses, is_taken, keeps_taken }
import ./values
import ./vectors
import ./view_keys
import ./span { Span, absent }

// An object of the edited view.
internal type Entry =
  // It means what the view of this row did.
  | same(Int)
  // It's this row with some values replaced.
  | revised(Int, Revision)
  | changed(Change)

internal fn Entry.row(self) -> Int? {
  match self {
    :same(row) | :revised(row, _) => row
    :changed(change) => change.row
  }
}

// An object that has to be rebuilt. A new item has no row.
internal data Change { routine: Int, row: Int?, slots: List<Slot> }

// What's in one register after the edit.
internal type Slot =
  | empty
  // A span of the old view. A value that was only respelled keeps the menu's spelling.
  | kept(Span)
  // A span of the edited view.
  | edited(Span)
  | list(Listed)
  // The number of a constant.
  | preset(Int)

internal data Listed { entries: List<Entry>, is_same: Bool }

type Machine {
  program: read Program,
  rows: Rows,
  view: [u8],
  edited: [u8],
  comparer: Comparer,
  ahead: Ahead = Ahead(),
  uses: Uses = Uses(),
  new_items: Set<Identity<Parent>> = Set(),
  added: List<Added> = [],
}
  // Nothing that's known about a row is forgotten, and a row that's been taken stays so.
  claim every method {
    extends(@rows.all, old @rows.all) and keeps_taken(@uses.marks, old @uses.marks)
  }

// An object that's being matched.
data Frame { object: Parent, slots: List<Slot> }

// The whole menu's entry, and what it refers to.
internal data Changes { root: Entry, rows: Rows, replacements: List<Replacement> = [] }

internal fn find(program: Program, take rows: Rows, view: [u8], edited: [u8]) -> Changes {
  claim if succeeds and edited != view { Uses.visit_deleted(parent: 0) returned _ }
  claim if succeeds and edited != view { losses.expect_none returned _ }

  if edited == view { return Changes { root: :same(0), rows } }

  var machine = Machine { program, rows, view, edited, comparer: Comparer(program) }
  (root, end) = machine.match_object(0, 0, syntax.skip_preamble(edited))
  syntax.expect_end(edited, end)

  // Visiting the deleted items refuses any that's hidden. The others only need to be listed if an
  // added item could be one of them.
  var deleted = List<Int>()
  has_added = not machine.added.is_empty()
  machine.uses.visit_deleted(edit machine.rows, 0, row => if has_added { deleted.push(row) })
  losses.expect_none(program, machine.rows, deleted, machine.added, edited)

  replacements = (take machine.comparer).into_replacements()
  Changes { root, rows: take machine.rows, replacements }
}

// Runs a routine on the object at `start`, and also returns its end.
fn Machine.match_object(edit self, number: Int, row: Int?, start: Int) -> (Entry, Int) {
  // An old object is left alone only if no field has changed, and is rebuilt only if one has.
  claim if succeeds and result.0 is not :changed(_) { Machine.keep_unchanged returned true }
  claim if succeeds and result.0 is :changed(_) and row is not none {
    Machine.keep_unchanged returned false
  }

  claim if succeeds and result.0 is :changed(change) {
    change.routine == number
      and passes_filters(@program, @program.routines[number], row is none, change.slots, @edited)
  }

  claim if succeeds {
    result.0.row() == row and (row is not some(known) or is_taken(@uses.marks, known))
  }

  routine = @program.routines[number]
  var frame = Frame {
    object: if row is some(known) { :row(known) } else { :added(@added.size) },
    slots: List.filled(routine.register_count, Slot.empty),
  }

  // allow(may-not-terminate): it only goes as deep as the lens's plan does.
  end = @match_block(routine.view, start, edit frame)
  if row is none { @load_presets(routine, edit frame.slots) }
  @expect_shown(routine, row is none, start, frame.slots)
  if row is some(known) {
    @uses.mark(@rows, known, :used)
    if @keep_unchanged(known, edit frame.slots[..routine.field_count]) {
      return (:same(known), end)
    }
  }

  (:changed(Change { routine: number, row, slots: take frame.slots }), end)
}

fn Machine.load_presets(self, routine: Routine, edit slots: [Slot]) {
  for instruction in @program.code[routine.menu..routine.tests] {
    if instruction.opcode == :preset { slots[instruction.register] = :preset(instruction.operand) }
  }
}

// Refuses an item that the filters would leave out of the next view.
fn Machine.expect_shown(self, routine: Routine, is_new: Bool, start: Int, slots: [Slot]) {
  claim if succeeds { passes_filters(@program, routine, is_new, slots, @edited) }

  for test in @program.tests_of(routine) {
    // An old item's hidden fields have passed already, and an edit can't change them.
    if not is_new and test.register >= routine.field_count { continue }

    (value, at) = match slots[test.register] {
      :edited(span) => (span.of(@edited), span.start)
      :preset(constant) => (@program.constants[constant].bytes, start)
      :empty => (absent.of(@edited), start)
      :kept(_) | :list(_) => panic("tests are of values, and run before any is marked as kept")
    }

    if not @program.passes(test, value) { fail Fault { at, reason: :filtered_out } }
  }
}

// Whether all that an edit decides about an item passes its filters. A kept value passed before.
spec fn passes_filters(
  program: Program,
  routine: Routine,
  is_new: Bool,
  slots: [Slot],
  edited: [u8],
) -> Bool {
  every address in routine.tests..routine.view {
    if program.code.get(address) is some(test) and (is_new or test.register < routine.field_count) {
      match slots.get(test.register) {
        some(:edited(span)) => program.lets_through(test, span.within(edited))
        some(:preset(constant)) =>
          program.constants.get(constant) is some(value) and program.lets_through(test, value)
        some(:empty) => program.lets_through(test, "")
        some(:kept(_)) => not is_new
        some(:list(_)) | none => false
      }
    }
  }
}

// Matches the object at `start` against a view block, and returns its end.
fn Machine.match_block(edit self, block: Int, start: Int, edit frame: Frame) -> Int {
  claim if succeeds { result > start }

  var cursor = Cursor.in_object(@edited, start)
  while cursor.next(@edited) {
    decreases max(@edited.size - cursor.at + 1, 0)

    address = @program.find_member(block, cursor.name.of(@edited))
      else fail Fault { at: cursor.at, reason: :unknown_field }

    spec previous = cursor.at
    cursor.at = @match_member(address, cursor.at, edit frame)

    // Nothing enforces a `decreases` by itself, so each pass is shown to move on.
    prove previous < cursor.at
  }

  @expect_groups(block, start, frame.slots)
  cursor.at
}

fn Machine.match_member(edit self, address: Int, start: Int, edit frame: Frame) -> Int {
  claim if succeeds { result > start }

  instruction = @program.code[address]
  if frame.slots[instruction.register] is not :empty {
    fail Fault { at: start, reason: :repeated_name }
  }

  end = match instruction.opcode {
    :value => vectors.skip_value(@edited, start)
    :object => @match_block(address + 1, start, edit frame)
    :list => {
      (listed, list_end) = @match_list(instruction.operand, frame.object, start)
      frame.slots[instruction.register] = :list(listed)
      return list_end
    }
    else => panic("a view block only has values, objects and lists")
  }

  frame.slots[instruction.register] = :edited(Span { start, end })
  end
}

// A view always has its groups, so one that the edit removed would come back.
fn Machine.expect_groups(self, block: Int, start: Int, slots: [Slot]) {
  var address = block
  while @program.code[address].opcode != :end {
    instruction = @program.code[address]
    if instruction.opcode == :object and slots[instruction.register] is :empty {
      fail Fault { at: start, reason: :missing, member: @program.names[instruction.name].text }
    }

    address = @program.after(address)
  }
}

fn Machine.match_list(edit self, routine: Int, parent: Parent, start: Int) -> (Listed, Int) {
  claim if succeeds { result.1 > start }

  // No entry is a hidden item, and no item is used twice, in this list or an earlier one.
  claim if succeeds {
    are_fresh(result.0.entries, @rows.all, old @uses.marks, @uses.marks)
  }

  claim if succeeds and result.0.is_same {
    every entry in result.0.entries { entry is :same(_) }
  }

  var cursor = Cursor.in_list(@edited, start), entries = List<Entry>(), is_same = true
  first = if parent is :row(owner) { @rows.open_list(owner, routine) } else { none }
  @uses.keep_hidden_items(@rows, first)

  var forecast = Forecast(@rows, first), effort = Effort(first, start)
  while cursor.next(@edited) {
    // Each item takes a row that no earlier one has, and it stays taken.
    invariant are_fresh(entries, @rows.all, old @uses.marks, @uses.marks)
    invariant not is_same or every entry in entries { entry is :same(_) }
    invariant forecast.next is not some(row) or is_shown(@rows.all, row)
    decreases max(@edited.size - cursor.at + 1, 0)

    @look_ahead(edit effort, cursor.at, forecast.next)
    (entry, end) = @match_item(routine, parent, first, forecast.guess(), cursor.at)
    if end <= cursor.at { panic("an item has some text") }

    is_same = is_same and entry is :same(_) and entry.row() == forecast.next
    forecast.follow(@rows, entry.row())
    effort.note(Span { start: cursor.at, end }, @is_intact(entry, end - cursor.at))
    entries.push(entry)
    cursor.at = end
  }

  (Listed { entries, is_same: is_same and forecast.next is none }, cursor.at)
}

// Whether the entries' rows are shown ones that all differ, and that were taken between two times.
spec fn are_fresh(entries: [Entry], all: [Row], before: [Use], after: [Use]) -> Bool {
  every j, entry in entries {
    if entry.row() is some(row) {
      is_shown(all, row)
        and not is_taken(before, row)
        and is_taken(after, row)
        and every i in 0..j { entries[i].row() != row }
    }
  }
}

// Has other cores compare the rest of a list, if that looks worthwhile. It changes no answer.
inline fn Machine.look_ahead(edit self, edit effort: Effort, start: Int, row: Int?) {
  if not @ahead.is_due(effort, @rows, start) { return }

  next = Guess { start, row: row else return }
  @ahead.compare_rest(@program, edit @rows, @edited, edit @comparer, edit effort, next)
}

// Whether an item of this size seems to have its old view's bytes, and so took no work to match.
inline fn Machine.is_intact(self, entry: Entry, size: Int) -> Bool {
  entry is :same(row) and size == @rows.all[row].view.size()
}

fn Machine.match_item(
  edit self,
  routine: Int,
  parent: Parent,
  first: Int?,
  expected: Int?,
  start: Int,
) -> (Entry, Int) {
  proved require expected is not some(row) or is_shown(@rows.all, row)
  claim if succeeds and result.0.row() is some(row) {
    is_shown(@rows.all, row) and not is_taken(old @uses.marks, row) and is_taken(@uses.marks, row)
  }

  if expected is some(guess) and @match_whole(guess, start) is some(matched) { return matched }

  {
    key = view_keys.find(@program, routine, @edited, start, is_checked: false)
    row = @identify(routine, parent, first, key)
    if row is some(known) and row != expected and @match_whole(known, start) is some(matched) {
      return matched
    }

    @match_object(routine, row, start)
  } catch fault {
    // A mistake in the text before the key comes first.
    _ = view_keys.find(@program, routine, @edited, start, is_checked: true)
    fail fault
  }
}

// Takes the item at `start` as this row and all that's inside it, if only values have changed. If
// something inside the row has been used elsewhere, the item has to be parsed, so that the refusal
// has the path of what's repeated.
fn Machine.match_whole(edit self, row: Int, start: Int) -> (Entry, Int)? {
  claim if result is some((entry, _)) {
    entry.row() == row and not is_taken(old @uses.marks, row) and is_taken(@uses.marks, row)
  } else {
    @uses.marks == old @uses.marks
  }

  if @uses.of(row) != :unused { return none }

  before = @rows.all[row].view
  if @edited[start..].starts_with(before.of(@view)) {
    @uses.mark(@rows, row, :whole)
    return (:same(row), start + before.size())
  }

  revision = try (@ahead.find(Guess { start, row })
    else @comparer.compare(@program, @rows, row, @edited, start))
  @uses.mark(@rows, row, :whole)
  (
    if revision.replacements.size() == 0 { :same(row) } else { :revised(row, revision) },
    revision.end,
  )
}

// Returns the row that has the key at `value`, or none if the item is new. `first` is
// the first row of the old list.
fn Machine.identify(edit self, routine: Int, parent: Parent, first: Int?, value: Span) -> Int? {
  claim if succeeds and result is some(row) {
    is_shown(@rows.all, row) and not is_taken(@uses.marks, row)
  }

  claim if succeeds and result is some(row) {
    @rows.has_key(row, values.form_of(value.of(@edited)))
      or values.same(@rows.key(row), value.of(@edited))
  }

  row = @rows.find_item(routine, first, @edited, value)
  if row is some(known) and @rows.all[known].is_hidden {
    fail Fault { at: value.start, reason: :key_is_hidden }
  }

  is_repeated = match row {
    some(known) => @uses.is_used(@rows, known)
    none => not @new_items.add(identity_of(@program, routine, parent, value.of(@edited)))
  }

  if is_repeated { fail Fault { at: value.start, reason: :repeated_key } }
  if row is none { @added.push(Added { routine, parent, key: value }) }
  row
}

// Marks the fields that mean what they did before, and returns whether they all do.
fn Machine.keep_unchanged(self, row: Int, edit fields: [Slot]) -> Bool {
  claim result == every register, slot in old fields { @is_unchanged(row, register, slot) }
  claim every register, slot in old fields {
    if slot is :edited(_) and @is_unchanged(row, register, slot) {
      fields[register] == :kept(@rows.field(row, register))
    } else {
      identical(fields[register], slot)
    }
  }

  var is_same = true
  for register, edit slot in fields {
    before = @rows.field(row, register)
    match slot {
      :empty if before == absent => {}
      :list(listed) if before != absent and listed.is_same => {}
      :edited(after) if before != absent and values.same(before.of(@view), after.of(@edited)) => {
        slot = :kept(before)
      }
      else => is_same = false
    }
  }

  is_same
}

spec fn Machine.is_unchanged(self, row: Int, register: Int, slot: Slot) -> Bool {
  @rows.field(row, register) returns _ and match (slot, @rows.field(row, register)) {
    (:empty, before) => before == absent
    (:list(listed), before) => before != absent and listed.is_same
    (:edited(after), before) =>
      before != absent and values.are_same(before.within(@view), after.within(@edited))
    (:kept(_) | :preset(_), _) => false
  }
}
