// Splits a run of small items whose steps are all known, as forward.stet would. It never refuses
// anything: it stops before an item that has something new, unusual or wrong in it.

import cpu/simd512
import ./bytecode { Program }
import ./keys { Key, Pending }
import ./layouts { Layouts, StepId, gap_root }
import ./quick { Entry, EntryId, Table }
import ./recipes { Recipes }
import ./side { field_size, header_size, list_mark_size, word_size }
import ./vectors { reach, width }

type Kind =
  | value
  | end
  | item
  | list
  | end_of_list
  // Just writes its joint.
  | more
  | put_in_order
  | give_up

const joint_room = 32

type JointSize = u8 where it <= joint_room

data Action {
  joint: [u8; joint_room] = [0; joint_room],
  joint_size: JointSize = 0,
  kind: Kind,
  // These say the same of a value as its step's kind, and are quicker to test.
  is_shown_value: Bool = false,
  is_hidden_value: Bool = false,
  // Whether it's a key or is tested.
  needs_value: Bool = false,
  // Where the field's words are in the record. For an item or its end, where all the fields end.
  slot: u8 = 0,
  is_key: Bool = false,
  is_tested: Bool = false,
  // What the tests say of the two values that they most often get.
  passes_true: Bool = false,
  passes_false: Bool = false,
  // At the end of an object.
  fails_filter: Bool = false,
  is_unique_in_list: Bool = false,
  step: u16 = 0,
  // For an item, the size of its step, which may have taken several entries.
  gap_size: u16 = 0,
  routine: u32 = 0,
  register: u32 = 0,
  // For a list, the first entry for the gap before its first item.
  first_gap: EntryId = 0,
}

// A run is written to buffers that stay in the cache, and whose offsets all fit in a word.
const buffer_size = 8192
const margin = 512
const max_text_size = 32768
const max_keys = 256
const max_depth = 8

// A larger item is likely to overflow a buffer, which would waste the work on it.
const max_item_size = 4096

type RecordStart = u16 where it <= buffer_size

// Where an object starts in the text and the buffers, and what's known of it so far.
data Item {
  text: u16 = 0,
  view: u16 = 0,
  record: RecordStart = 0,
  key_start: u16 = 0,
  key_size: u16 = 0,
  is_shown: Bool = true,
}

// A list that's inside the run's items.
data OpenList {
  owner: Item = Item {},
  // The first entry to try after it.
  next: EntryId = 0,
  slot: u8 = 0,
  view: u16 = 0,
  records: u16 = 0,
  outer_seen: u64 = 0,
}

data RunKey { hash: u64 = 0, start: u16 = 0, item_end: u16 = 0, routine: u32 = 0 }

data Buffers {
  view: [u8; buffer_size + margin] = [0; buffer_size + margin],
  records: [u8; buffer_size + margin] = [0; buffer_size + margin],
  keys: [RunKey; max_keys] = [RunKey {}; max_keys],
  lists: [OpenList; max_depth] = [OpenList {}; max_depth],
  item: Item = Item {},
  // The innermost list's `keys.bits`.
  seen: u64 = 0,
  key_count: Size = 0,
  // How much of each the whole items have taken.
  done: Sizes = Sizes {},
}

data Sizes { text: Size = 0, view: Int = 0, records: Int = 0, keys: Int = 0 }

pub type Runner {
  table: Table<Action>,
  // For each routine, whether its last item that was split by the plain code was small.
  is_small: List<Bool>,
  buffers: Box<Buffers>? = none,
}

pub fn Runner.new(program: Program) -> Runner {
  Runner {
    table: Table.new(
      program.routines.size,
      Action { kind: :give_up },
      Action { kind: :end_of_list },
    ),
    is_small: List.filled(program.routines.size, false),
  }
}

pub fn Runner.suits(self, routine: Int) -> Bool { @is_small[routine] }

pub fn Runner.note_size(edit self, routine: Int, item_size: Int) {
  @is_small[routine] = item_size <= max_item_size
}

// Adds the entries for any steps that are new.
pub fn Runner.catch_up(edit self, program: Program, layouts: Layouts, recipes: Recipes) {
  for id in @table.step_count()..layouts.steps.size {
    action = action_for(program, layouts, recipes, u32(id)) else {
      @table.skip()
      continue
    }

    var joint = recipes.all[id].joint.of(recipes.joints), actions = List<Action>()
    if action.kind == :end and recipes.all[id].address is none {
      actions.push(Action { kind: :put_in_order, step: action.step })
    }

    while joint.size > joint_room {
      actions.push(Action { kind: :more }.with_joint(joint[..joint_room]))
      joint = joint[joint_room..]
    }

    actions.push(action.with_joint(joint))
    @table.add(layouts, actions, Action { kind: :more })
  }
}

fn Action.with_joint(take self, joint: [u8]) -> Action {
  @joint[..joint.size].copy_from(joint)
  @joint_size = u8(joint.size)
  self
}

// Returns none for a step that has to be left to the plain code.
fn action_for(program: Program, layouts: Layouts, recipes: Recipes, id: StepId) -> Action? {
  step = layouts.steps[id]
  routine = program.routines[step.routine]
  key = try routine.key
  if id >= side.wide_mark { return none }

  action = Action {
    kind: :more,
    slot: try u8.of(side.field_start(0, routine.field_count)),
    step: u16(id),
    routine: step.routine,
    register: step.register,
    needs_value: step.is_key or step.is_tested,
    is_key: step.is_key,
    is_tested: step.is_tested,
    passes_true: step.is_tested and program.passes_all(step.routine, step.register, "true"),
    passes_false: step.is_tested and program.passes_all(step.routine, step.register, "false"),
  }

  match step.kind {
    :root => none
    :item => Action { ..action, kind: :item, gap_size: try u16.of(step.text.size()) }
    :hidden => Action { ..action, kind: :value, is_hidden_value: true }
    :shown => Action {
      ..action,
      kind: :value,
      is_shown_value: true,
      slot: u8(side.field_start(0, step.register)),
    }
    :list => Action {
      ..action,
      kind: :list,
      slot: u8(side.field_start(0, step.register)),
      first_gap: quick.first_at(gap_root(step.item_routine, true)),
    }
    :end if not layouts.has_member(id, u32(key.register)) => none
    :end => Action {
      ..action,
      kind: :end,
      fails_filter: recipes.all[id].fails_filter,
      is_unique_in_list: routine.is_keyed_per_list(),
    }
  }
}

// Splits as many of a list's items as it can, from the gap at `start`, and returns where they end.
pub fn Runner.run(
  edit self,
  program: Program,
  recipes: Recipes,
  routine: Int,
  is_first: Bool,
  menu: [u8],
  start: Int,
  edit view: List<u8>,
  edit records: List<u8>,
  edit keys: [Pending],
) -> Int {
  claim result >= start

  var at = start
  while menu.size - at > margin {
    if @buffers is none { @buffers = Box.of(Buffers {}) }
    edit buffers = @buffers else panic("they've just been made")
    first = quick.first_at(gap_root(routine, is_first and at == start))
    is_full = fill(
      edit buffers,
      program,
      recipes,
      @table.entries,
      first,
      menu[at..].first_items(max_text_size),
    )
    done = buffers.done
    view.extend(buffers.view[..done.view])
    records.extend(buffers.records[..done.records])
    for key in buffers.keys[..done.keys] {
      keys[key.routine].add(Key {
        hash: key.hash,
        start: at + key.start,
        item_end: at + key.item_end,
      })
    }

    at += done.text
    if not is_full or done.text == 0 { break }
  }

  at
}

// Splits items into the buffers, and returns whether it stopped because it ran out of room.
simd fn fill(
  edit buffers: Buffers,
  program: Program,
  recipes: Recipes,
  entries: [Entry<Action>],
  first: EntryId,
  text: [u8],
) -> Bool {
  require text.size <= max_text_size
  proved require quick.chains_end(entries)

  simd512.enable()
  buffers.done = Sizes {}
  buffers.key_count = 0
  var id = first, at = 0, in_view = 0, in_records = 0, depth = 0
  while at <= text.size - width - reach {
    text.prefetch(at + quick.prefetch_distance)
    id = quick.find(entries, id, text[at..])
    entry = entries[id]
    action = entry.action
    at += entry.size
    if action.is_shown_value {
      if in_view > buffer_size { break }
      in_view = buffers.write_joint(action, in_view)
      var size: Int = copy_short_value(edit buffers.view[in_view..], text[at..])
      if size == 0 {
        size = copy_any_value(edit buffers.view[in_view..], text, at) else return false
      }

      buffers.put_field(action, in_view, size, at)
      if action.needs_value { buffers.note_value(program, action, text, at, size) }
      in_view += size
      at += size
      id = entry.next
      continue
    }

    if in_records > buffer_size { break }
    if action.is_hidden_value {
      var size: Int = copy_short_value(edit buffers.records[in_records + 1..], text[at..])
      if size != 0 {
        buffers.records[in_records] = u8(size)
        in_records += 1 + size
      } else {
        (size, in_records) =
          copy_any_hidden(edit buffers.records, in_records, text, at) else return false
      }

      if action.needs_value { buffers.note_value(program, action, text, at, size) }
      at += size
      id = entry.next
      continue
    }

    if in_view > buffer_size { break }
    var next = entry.next
    match action.kind {
      :item => in_records = buffers.start_item(action, at, in_view, in_records)
      :end => {
        if not buffers.add_key(action, text, at, depth) { return buffers.key_count == max_keys }
        (in_view, in_records) = buffers.end_item(action, text, at, in_view, in_records) else break
        if depth == 0 {
          buffers.done = Sizes {
            text: at,
            view: in_view,
            records: in_records,
            keys: buffers.key_count,
          }
        }
      }
      :list if depth < max_depth => {
        (in_view, in_records) =
          buffers.start_list(action, entry.next, depth, at, in_view, in_records)
        depth += 1
        next = action.first_gap
      }
      :end_of_list if depth > 0 => {
        depth -= 1
        in_view = buffers.end_list(depth, in_view, in_records)
        next = buffers.lists[depth].next
      }
      :more => in_view = buffers.write_joint(action, in_view)
      :put_in_order =>
        in_view = put_in_order(edit buffers, recipes, action.step, in_view) else break
      else => return false
    }

    id = next
  }

  true
}

// The methods from here on take offsets in the text and the buffers, and return the new ones.

inline fn Buffers.write_joint(edit self, action: Action, in_view: Int) -> Int {
  @view[in_view..][..joint_room].copy_from(action.joint)
  in_view + action.joint_size
}

inline fn Buffers.put_field(edit self, action: Action, in_view: Int, size: Int, at: Int) {
  edit field = @records[Int(@item.record) + action.slot..][..field_size]
  field.store_le16(side.view_offset_at, u16(in_view) -% @item.view)
  field.store_le16(side.size_at, u16(size))
  field.store_le16(side.menu_offset_at, u16(at) -% @item.text)
}

inline fn Buffers.note_value(
  edit self,
  program: Program,
  action: Action,
  text: [u8],
  at: Int,
  size: Int,
) {
  if action.is_key { (@item.key_start, @item.key_size) = (u16(at), u16(size)) }
  if action.is_tested {
    @item.is_shown &= passes(program, action, text[at..][..size])
  }
}

inline fn Buffers.start_item(
  edit self,
  action: Action,
  at: Int,
  in_view: Int,
  in_records: Int,
) -> Int {
  @item = Item { text: u16(at - action.gap_size), view: u16(in_view), record: u16(in_records) }
  @records[in_records..][..width].fill(0)
  if action.slot > width { @records[in_records..][..action.slot].fill(0) }
  @records.store_le16(in_records + side.gap_at, action.step)
  in_records + action.slot
}

// Returns false if the key is bad or may be repeated in an inner list, or there's no room for it.
inline fn Buffers.add_key(
  edit self,
  action: Action,
  text: [u8],
  item_end: Int,
  depth: Int,
) -> Bool {
  hash = keys.hash(text, @item.key_start, @item.key_size) catch _ { return false }
  if action.is_unique_in_list and depth > 0 {
    bits = keys.bits(hash)
    if @seen & bits == bits { return false }
    @seen |= bits
  } else {
    if @key_count >= max_keys { return false }
    @keys[@key_count] = RunKey {
      hash,
      start: @item.key_start,
      item_end: u16(item_end),
      routine: action.routine,
    }

    @key_count += 1
  }

  true
}

// Returns none if there's no room.
inline fn Buffers.end_item(
  edit self,
  action: Action,
  text: [u8],
  at: Int,
  in_view: Int,
  in_records: Int,
) -> (Int, Int)? {
  item = @item
  var view_end: Int = item.view, records_end = in_records, view_size: u16 = 0
  if item.is_shown and not action.fails_filter {
    view_end = @write_joint(action, in_view)
    view_size = u16(view_end - 1) -% item.view
  } else {
    records_end = try hide(edit @records, Int(item.record) + action.slot, text[item.text..at])
  }

  edit header = @records[item.record..][..header_size]
  header.store_le16(side.shape_at, action.step)
  header.store_le16(side.record_size_at, u16(records_end) -% item.record)
  header.store_le16(side.view_size_at, view_size)
  header.store_le16(side.menu_size_at, u16(at) -% item.text)
  (view_end, records_end)
}

inline fn Buffers.start_list(
  edit self,
  action: Action,
  next: EntryId,
  depth: Int,
  at: Int,
  in_view: Int,
  in_records: Int,
) -> (Int, Int) {
  bracket = @write_joint(action, in_view)
  items = in_records + list_mark_size
  @view[bracket] = '['
  @records[in_records] = 0
  @put_field(action, bracket, 0, at - 1)
  @lists[depth] = OpenList {
    owner: @item,
    next,
    slot: action.slot,
    view: u16(bracket),
    records: u16(items),
    outer_seen: @seen,
  }

  @seen = 0
  (bracket + 1, items)
}

inline fn Buffers.end_list(edit self, depth: Int, in_view: Int, in_records: Int) -> Int {
  list = @lists[depth]
  @item = list.owner
  @seen = list.outer_seen

  // The bracket replaces the last item's comma, if there is one.
  end = max(in_view, Int(list.view) + 2)
  @view[end - 1] = ']'
  @records.store_le16(Int(list.records) - word_size, u16(in_records) -% list.records)
  @records.store_le16(Int(list.owner.record) + list.slot + side.size_at, u16(end) -% list.view)
  end
}

inline fn copy_short_value(edit out: [u8], text: [u8]) -> vectors.ShortSize {
  require out.size >= reach, text.size >= reach

  out[..width].copy_from(text[..width])
  size = vectors.short_value_size(text)
  if size > width { out[width..reach].copy_from(text[width..reach]) }
  size
}

fn copy_any_value(edit out: [u8], text: [u8], start: Int) -> u16? {
  size = (vectors.skip_value(text, start) catch _ { return none }) - start
  if size > out.size { return none }
  out[..size].copy_from(text[start..][..size])
  u16(size)
}

// Returns the value's size, and where it ends in the records.
fn copy_any_hidden(edit records: [u8], at: Int, text: [u8], start: Int) -> (u16, u16)? {
  size = try copy_any_value(edit records[at + 2..], text, start)
  if size < 0x80 {
    records[at] = u8(size)
    records.copy_items(at + 2, at + 1, size)
    return (size, u16(at + 1 + size))
  }

  records[at] = u8.wrap(size) | 0x80
  records[at + 1] = u8(size >> 7)
  (size, u16(at + 2 + size))
}

inline fn passes(program: Program, action: Action, value: [u8]) -> Bool {
  if value[0] is 't' | 'f' {
    return if value[0] == 't' { action.passes_true } else { action.passes_false }
  }

  passes_any(program, action, value)
}

fn passes_any(program: Program, action: Action, value: [u8]) -> Bool {
  program.passes_all(action.routine, action.register, value)
}

// Writes the object that `text` has after its gap, and returns where that ends.
fn hide(edit records: [u8], at: Int, text: [u8]) -> u16? {
  object = text[text.find_or_end('{')..]
  if at + object.size > records.size { return none }
  records[at..][..object.size].copy_from(object)
  u16(at + object.size)
}

// Writes the view's last object again, with its fields in the view's order, and returns its end.
simd fn put_in_order(edit buffers: Buffers, recipes: Recipes, step: StepId, end: Int) -> u16? {
  start = Int(buffers.item.view)
  moves = recipes.all[step].moves
  var at = end
  for move in recipes.moves[moves.start..moves.end] {
    field = side.field_start(buffers.item.record, move.register)
    size = Int(buffers.records.load_le16(field + side.size_at))
    if at + move.joint.size() + size > buffer_size { return none }
    buffers.view[at..][..move.joint.size()].copy_from(move.joint.of(recipes.joints))
    at += move.joint.size()
    buffers.view.copy_items(start + buffers.records.load_le16(field), at, size)
    buffers.records.store_le16(field, u16(at - end))
    at += size
  }

  buffers.view.copy_items(end, start, at - end)
  u16(start + at - end)
}
