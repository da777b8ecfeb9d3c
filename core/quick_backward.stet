// Compares an edited item with its old view, for the usual case in which it has the same fields and
// the same items in the same order, however it's spelled. It never refuses anything: if the item
// differs in any other way than in its values, it's left to changes.stet.

import cpu/simd512
import ./bytecode { Program }
import ./layouts { Layouts, StepId, gap_root, members_root }
import ./quick { Entry, EntryId, Table }
import ./respelling
import ./rows { Rows }
import ./side { Records, field_size, header_size, list_mark_size }
import ./span { Span }
import ./values
import ./vectors { width }
import ./syntax

// A value of the menu, and its new text in the edited view.
pub data Replacement { menu: Span, edited: Span }

// `replacements` is a span of `Comparer.replacements`, in the menu's order. `kept_size` counts the
// bytes that the changed objects still have in common with the menu, apart from their items.
pub data Revision { end: Int, replacements: Span, kept_size: Int }

type Kind =
  | value
  | item
  | end
  | list
  // It's the start of a long step.
  | more
  | unknown

data Action {
  kind: Kind,
  is_key: Bool = false,
  is_tested: Bool = false,
  // For an item, whether its gap is as the lens writes it, so that the rest may be too.
  is_tight: Bool = false,
  // For a list, whether its routine has no other.
  is_only_list: Bool = false,
  // At the end of an object, how many of its routine's fields it lacks.
  missing_count: u16 = 0,
  // Where the field's words are in the record, and where all of the fields end.
  slot: u16 = 0,
  fields_end: u16 = 0,
  step: StepId = 0,
  routine: u32 = 0,
  register: u32 = 0,
  item_routine: u32 = 0,
  // The root of the steps to the next item, which for a list is its first.
  gap_root: StepId = 0,
}

// Where an old object starts. The offsets are from the item that's being compared.
data Place { record: u16 = 0, view: u16 = 0, menu: u16 = 0 }

// A list that's being compared. `end` is where its items' records end.
data OpenList {
  owner: Place = Place {},
  end: u16 = 0,
  // Its own step, and the first entry to try after it.
  step: StepId = 0,
  after: EntryId = 0,
  // The record of the last owner that's been counted in `kept_size`.
  counted: Int = -1,
}

const max_depth = 8

type Depth = Int where 0 <= it <= max_depth

// How far the comparison has got. It stops at each step that it doesn't know, and then resumes.
data State {
  // The last step that's been acted on, and where it ends with its value.
  step: StepId = 0,
  at: Int = 0,
  // On resuming, the entry to act on, whose text ends at `at`.
  entry: EntryId = 0,
  place: Place = Place {},
  depth: Depth = 0,
  lists: [OpenList; max_depth + 1] = [OpenList {}; max_depth + 1],
  kept_size: Int = 0,
  replacements: List<Replacement> = [],
}

type Stop = done | differs | unknown_step

// The old item, whose sizes all fit in a word, and the edited view. Only rare work needs the rest.
data Texts {
  records: [u8],
  view: [u8],
  edited: [u8],
  program: read Program,
  all_records: read Records,
  // Where the item's record and its gap start.
  record: Int,
  menu: Int,
}

pub type Comparer { layouts: Layouts, table: Table<Action>, state: State = State {} }

pub fn Comparer.new(program: Program) -> Comparer {
  unknown = Action { kind: :unknown }
  Comparer {
    layouts: Layouts(program, :view),
    table: Table.new(program.routines.size, unknown, unknown),
  }
}

pub fn Comparer.into_replacements(take self) -> List<Replacement> { take @state.replacements }

// Takes over another comparer's replacements, and returns where they start.
pub fn Comparer.add_replacements(edit self, replacements: [Replacement]) -> Int {
  @state.replacements.extend(replacements)
  @state.replacements.size - replacements.size
}

// Compares the item at `start` with a shown row.
pub fn Comparer.compare(
  edit self,
  program: Program,
  rows: Rows,
  row: Int,
  edited: [u8],
  start: Int,
) -> Revision? {
  item = rows.all[row]
  records = rows.records(row)
  header = records.header(item.record)
  if max(header.record_size, max(header.view_size, header.menu_size)) >= side.wide_mark {
    return none
  }

  if header.menu_size >= rows.side.long_list_size or syntax.peek(edited, start) != '{' {
    return none
  }

  texts = Texts {
    records: records.bytes[item.record..][..header.record_size],
    view: rows.view[item.view.start..],
    edited,
    program,
    all_records: records,
    record: item.record,
    menu: item.menu.end - header.menu_size,
  }

  first = @state.replacements.size
  @state = State {
    at: start + 1,
    step: members_root(item.routine),
    replacements: @state.replacements.take(),
  }

  var stop = Stop.unknown_step
  while stop == :unknown_step {
    stop = if @take_step(program, edited) {
      follow(edit @state, @table.entries, texts)
    } else {
      :differs
    }
  }

  if stop == :differs {
    @state.replacements.truncate(first)
    return none
  }

  edit found = @state.replacements[first..]
  if not found.is_sorted_by(each => each.menu.start) { found.sort_by(each => each.menu.start) }
  Revision {
    end: @state.at,
    replacements: Span { start: first, end: first + found.size },
    kept_size: @state.kept_size,
  }
}

// Reads the next step without the table, and returns whether it's one that `follow` can take.
fn Comparer.take_step(edit self, program: Program, edited: [u8]) -> Bool {
  id = @layouts.next(program, @state.step, edited, @state.at) catch _ { return false }
  for added in @table.step_count()..@layouts.steps.size {
    match action_for(program, @layouts, u32(added)) {
      some(action) => @table.add(@layouts, [action], Action { kind: :more })
      none => @table.skip()
    }
  }

  @state.entry = @table.last_entry(id)
  @state.at += @layouts.steps[id].text.size()
  @state.entry != quick.give_up
}

// Returns none for a step that the lens's own views can't have.
fn action_for(program: Program, layouts: Layouts, id: StepId) -> Action? {
  step = layouts.steps[id]
  routine = program.routines[step.routine]
  action = Action {
    kind: :value,
    is_key: step.is_key,
    is_tested: step.is_tested,
    slot: try u16.of(side.field_start(0, step.register)),
    fields_end: try u16.of(side.field_start(0, routine.field_count)),
    step: id,
    routine: step.routine,
    register: step.register,
    item_routine: step.item_routine,
    gap_root: gap_root(
      if step.kind == :list { step.item_routine } else { step.routine },
      step.kind == :list,
    ),
  }

  block = program.code[routine.view..routine.end]
  match step.kind {
    :root | :hidden => none
    :shown => action
    :item => Action {
      ..action,
      kind: :item,
      is_tight: layouts.gap(id) == "".bytes or layouts.gap(id) == ",".bytes,
    }
    :list => Action {
      ..action,
      kind: :list,
      is_only_list: block.count(member => member.opcode == :list) == 1,
    }
    :end => {
      var missing_count: u16 = 0
      for member in block {
        if member.opcode == :end or layouts.has_member(id, member.register) { continue }
        if member.opcode == :object or layouts.has_null(id, member.register) { return none }
        missing_count += 1
      }

      Action { ..action, kind: :end, missing_count }
    }
  }
}

// Acts on the state's entry, and goes on for as long as the steps are known.
simd fn follow(edit state: State, entries: [Entry<Action>], texts: Texts) -> Stop {
  proved require quick.chains_end(entries)

  simd512.enable()
  Texts { records, view, edited, .. } = texts
  var id = state.entry, at = state.at
  loop {
    entry = entries[id]
    action = entry.action
    var next = entry.next
    if action.kind == :value {
      field = records[Int(state.place.record) + action.slot..][..field_size]
      start = Int(state.place.view) + field.load_le16(side.view_offset_at)
      size = field.load_le16(side.size_at)
      if size == 0 { return :differs }

      var new_size = respelling.same_value_size(view, start, size, edited, at)
      if new_size == 0 {
        new_size = compare_value(edit state, texts, action, at) else return :differs
      }

      at += new_size
      (state.step, state.at) = (action.step, at)
    } else if action.kind == :item {
      if action.is_tight and intact_size(state.place, texts, at - 1) is some(size) {
        at += size - 1
        next = state.pass_item(records, action)
      } else {
        state.step = members_root(action.routine)
      }

      state.at = at
    } else if action.kind == :end {
      if action.missing_count != 0
          and action.missing_count
            != missing_count(records, state.place.record, action.fields_end) {
        return :differs
      }

      state.at = at
      if state.depth == 0 { return :done }
      next = state.pass_item(records, action)
    } else if action.kind == :list {
      next = state.enter_list(texts, action, entry.next) else return :differs
      state.at = at
    } else if action.kind == :unknown {
      return :unknown_step
    }

    if not vectors.fits(edited, at) { return :unknown_step }
    edited.prefetch(at + quick.prefetch_distance)
    id = quick.find(entries, next, edited[at..])
    at += entries[id].size
  }
}

// Returns the old item's size, if the text at `start` is just the same.
inline fn intact_size(place: Place, texts: Texts, start: Int) -> Int? {
  size = texts.records.load_le16(Int(place.record) + side.view_size_at)
  if vectors.have_in_common(texts.view, place.view, texts.edited, start, size) {
    size
  } else {
    none
  }
}

// Each of these three moves on in the old view, and returns the first entry to try next.

inline fn State.enter_list(edit self, texts: Texts, action: Action, after: EntryId) -> EntryId? {
  owner = @place
  field = texts.records[Int(owner.record) + action.slot..][..field_size]
  if field.load_le16(side.size_at) == 0 or @depth == max_depth { return none }

  (start, end) = list_records(texts, owner.record, action)
  @depth += 1
  edit list = @lists[@depth]
  list = OpenList { owner, end, step: action.step, after, counted: list.counted }
  @place = Place {
    record: start,
    view: owner.view + field.load_le16(side.view_offset_at) + 1,
    menu: owner.menu + field.load_le16(side.menu_offset_at) + 1,
  }

  @skip_hidden(texts.records, action.gap_root)
}

inline fn State.pass_item(edit self, records: [u8], action: Action) -> EntryId {
  header = records[@place.record..][..header_size]
  @place.record += header.load_le16(side.record_size_at)
  @place.view += header.load_le16(side.view_size_at) + 1
  @place.menu += header.load_le16(side.menu_size_at)
  @skip_hidden(records, action.gap_root)
}

// If the old list has no more shown items, the edited one has to end too.
inline fn State.skip_hidden(edit self, records: [u8], gap: StepId) -> EntryId {
  list = @lists[@depth]
  while @place.record < list.end {
    header = records[@place.record..][..header_size]
    if header.load_le16(side.view_size_at) != 0 {
      @step = gap
      return quick.first_at(gap)
    }

    @place.record += header.load_le16(side.record_size_at)
    @place.menu += header.load_le16(side.menu_size_at)
  }

  (@place, @step) = (list.owner, list.step)
  after = list.after
  @depth -= 1
  after
}

inline fn missing_count(records: [u8], record: u16, fields_end: u16) -> Int {
  var count = 0
  for slot in header_size..Int(fields_end) by field_size {
    count += Int(records.load_le16(record + slot + side.size_at) == 0)
  }

  count
}

// Returns where the records of an object's list start and end.
inline fn list_records(texts: Texts, record: u16, action: Action) -> (u16, u16) {
  if action.is_only_list {
    var at = Int(record) + action.fields_end
    while 0 < texts.records[at] < 0x80 { at += 1 + Int(texts.records[at]) }
    if texts.records[at] == 0 {
      start = u16(at + list_mark_size)
      return (start, start + texts.records.load_le16(at + 1))
    }
  }

  any_list_records(texts, record, action)
}

fn any_list_records(texts: Texts, record: u16, action: Action) -> (u16, u16) {
  claim terminates

  var rest = texts.contents(record, action.routine)
  while texts.all_records.next_list(edit rest) is some((routine, items)) {
    if routine == action.item_routine {
      return (u16(items.start - texts.record), u16(items.end - texts.record))
    }
  }

  (0, 0)
}

fn Texts.contents(self, record: u16, routine: Int) -> Span {
  start = @record + record
  side.contents(start, @all_records.header(start), @program.routines[routine].field_count)
}

// Compares a value that may have changed, and returns its size in the edited view.
fn compare_value(edit state: State, texts: Texts, action: Action, at: Int) -> Int? {
  // A value is replaced exactly if it has changed, and then it isn't a key and passes its filters.
  claim if result is some(size) {
    spec edited = Span { start: at, end: at + size }
    spec field = texts.all_records.field(texts.record + old state.place.record, action.register)
    spec start = texts.menu + old state.place.menu + field.menu_offset
    if values.same(field.in_view(old state.place.view).of(texts.view), edited.of(texts.edited)) {
      state.replacements == old state.replacements
    } else {
      state.replacements
          == old state.replacements
            + [Replacement { menu: Span { start, end: start + field.size }, edited }]
        and not action.is_key
        and (not action.is_tested
          or texts.program.passes_all(action.routine, action.register, edited.of(texts.edited)))
    }
  }

  edited = Span { start: at, end: vectors.skip_value(texts.edited, at) catch _ { return none } }
  field = texts.all_records.field(texts.record + state.place.record, action.register)
  value = edited.of(texts.edited)
  if values.same(field.in_view(state.place.view).of(texts.view), value) { return value.size }
  if action.is_key { return none }
  if action.is_tested and not texts.program.passes_all(action.routine, action.register, value) {
    return none
  }

  start = texts.menu + state.place.menu + field.menu_offset
  state.replacements.push(Replacement { menu: Span { start, end: start + field.size }, edited })
  state.kept_size -= field.size

  // This object has changed, and so has each one around it.
  var record = state.place.record
  for depth in reverse 0..=state.depth {
    edit list = state.lists[depth]
    if list.counted == record { break }
    list.counted = record
    state.kept_size += texts.all_records.own_size(texts.record + record, texts.program)
    record = list.owner.record
  }

  value.size
}
