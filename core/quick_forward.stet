// Splits a run of small items whose steps are all known, as forward.stet would. It never refuses
// anything: it stops before an item that has something new, unusual or wrong in it.

import hint
import cpu/simd512
import ./bytecode { Program }
import ./keys { Key, Pending }
import ./layouts { Layouts, StepId, gap_root }
import ./quick { Entry, EntryId, Table }
import ./recipes { Recipes }
import ./side { field_size, header_size, list_mark_size, word_size }
import ./vectors { reach, width }

type Kind =
  | shown
  | hidden
  | end
  | item
  | list
  | end_of_list
  // Just writes its joint.
  | more
  | put_in_order
  | give_up

const joint_room = 32

type JointSize = u8 where it <= joint_room

data Action {
  joint: [u8; joint_room] = [0; joint_room],
  joint_size: JointSize = 0,
  kind: Kind,
  // Where the field's words are in the record. For an item or its end, where all the fields end.
  slot: u8 = 0,
  is_key: Bool = false,
  is_tested: Bool = false,
  // What the tests say of the two values that they most often get.
  passes_true: Bool = false,
  passes_false: Bool = false,
  // At the end of an object.
  fails_filter: Bool = false,
  is_unique_in_list: Bool = false,
  step: u16 = 0,
  // For an item, the size of its step, which may have taken several entries.
  gap_size: u16 = 0,
  routine: u32 = 0,
  register: u32 = 0,
  // For a list, the first entry for the gap before its first item.
  first_gap: EntryId = 0,
}

// A run is written to buffers that stay in the cache, and whose offsets all fit in a word.
const buffer_size = 8192
const margin = 512
const max_text_size = 32768
const max_keys = 256
const max_depth = 8

// A larger item is likely to overflow a buffer, which would waste the work on it.
const max_item_size = 4096

// Where an object starts in the text and the buffers, and what's known of it so far.
data Item {
  text: u16 = 0,
  view: u16 = 0,
  record: u16 = 0,
  key_start: u16 = 0,
  key_size: u16 = 0,
  is_shown: Bool = true,
}

// A list that's inside the run's items.
data OpenList {
  owner: Item = Item {},
  entry: EntryId = 0,
  view: u16 = 0,
  records: u16 = 0,
  outer_seen: u64 = 0,
}

data RunKey { hash: u64 = 0, start: u16 = 0, item_end: u16 = 0, routine: u32 = 0 }

data Buffers {
  view: [u8; buffer_size + margin] = [0; buffer_size + margin],
  records: [u8; buffer_size + margin] = [0; buffer_size + margin],
  keys: [RunKey; max_keys] = [RunKey {}; max_keys],
  lists: [OpenList; max_depth] = [OpenList {}; max_depth],
  item: Item = Item {},
  // The innermost list's `keys.bits`.
  seen: u64 = 0,
  key_count: Size = 0,
  // How much of each the whole items have taken.
  done: Sizes = Sizes {},
}

data Sizes { text: Int = 0, view: Int = 0, records: Int = 0, keys: Int = 0 }

pub type Runner {
  table: Table<Action>,
  // For each routine, whether its last item that was split by the plain code was small.
  is_small: List<Bool>,
  buffers: Box<Buffers>? = none,
}

pub fn Runner.new(program: Program) -> Runner {
  Runner {
    table: Table.new(
      program.routines.size,
      Action { kind: :give_up },
      Action { kind: :end_of_list },
    ),
    is_small: List.filled(program.routines.size, false),
  }
}

pub fn Runner.suits(self, routine: Int) -> Bool { @is_small[routine] }

pub fn Runner.note_size(edit self, routine: Int, item_size: Int) {
  @is_small[routine] = item_size <= max_item_size
}

// Adds the entries for any steps that are new.
pub fn Runner.catch_up(edit self, program: Program, layouts: Layouts, recipes: Recipes) {
  for id in @table.step_count()..layouts.steps.size {
    action = action_for(program, layouts, recipes, u32(id)) else {
      @table.skip()
      continue
    }

    var joint = recipes.all[id].joint.of(recipes.joints), actions = List<Action>()
    if action.kind == :end and recipes.all[id].address is none {
      actions.push(Action { kind: :put_in_order, step: action.step })
    }

    while joint.size > joint_room {
      actions.push(Action { kind: :more }.with_joint(joint[..joint_room]))
      joint = joint[joint_room..]
    }

    actions.push(action.with_joint(joint))
    @table.add(layouts, actions, Action { kind: :more })
  }
}

fn Action.with_joint(take self, joint: [u8]) -> Action {
  @joint[..joint.size].copy_from(joint)
  @joint_size = u8(joint.size)
  self
}

// Returns none for a step that has to be left to the plain code.
fn action_for(program: Program, layouts: Layouts, recipes: Recipes, id: StepId) -> Action? {
  step = layouts.steps[id]
  routine = program.routines[step.routine]
  key = try routine.key
  if id >= side.wide_mark { return none }

  action = Action {
    kind: :more,
    slot: try u8.of(side.field_start(0, routine.field_count)),
    step: u16(id),
    routine: step.routine,
    register: step.register,
    is_key: step.is_key,
    is_tested: step.is_tested,
    passes_true: step.is_tested and program.passes_all(step.routine, step.register, "true"),
    passes_false: step.is_tested and program.passes_all(step.routine, step.register, "false"),
  }

  match step.kind {
    :root => none
    :item => Action { ..action, kind: :item, gap_size: try u16.of(step.text.size()) }
    :hidden => Action { ..action, kind: :hidden }
    :shown => Action { ..action, kind: :shown, slot: u8(side.field_start(0, step.register)) }
    :list => Action {
      ..action,
      kind: :list,
      slot: u8(side.field_start(0, step.register)),
      first_gap: quick.first_at(gap_root(step.item_routine, true)),
    }
    :end if not layouts.has_member(id, u32(key.register)) => none
    :end => Action {
      ..action,
      kind: :end,
      fails_filter: recipes.all[id].fails_filter,
      is_unique_in_list: key.uniqueness == :within_list,
    }
  }
}

// Splits as many of a list's items as it can, from the gap at `start`, and returns where they end.
pub fn Runner.run(
  edit self,
  program: Program,
  recipes: Recipes,
  routine: Int,
  is_first: Bool,
  menu: [u8],
  start: Int,
  edit view: List<u8>,
  edit records: List<u8>,
  edit keys: [Pending],
) -> Int {
  var at = start
  while menu.size - at > margin {
    if @buffers is none { @buffers = Box.of(Buffers {}) }
    edit buffers = @buffers else panic("they've just been made")
    first = quick.first_at(gap_root(routine, is_first and at == start))
    is_full = fill(
      edit buffers,
      program,
      recipes,
      @table.entries,
      first,
      menu[at..].first_items(max_text_size),
    )
    done = buffers.done
    view.extend(buffers.view[..done.view])
    records.extend(buffers.records[..done.records])
    for key in buffers.keys[..done.keys] {
      keys[key.routine].add(Key {
        hash: key.hash,
        start: at + key.start,
        item_end: at + key.item_end,
      })
    }

    at += done.text
    if not is_full or done.text == 0 { break }
  }

  at
}

// Splits items into the buffers, and returns whether it stopped because it ran out of room.
simd fn fill(
  edit buffers: Buffers,
  program: Program,
  recipes: Recipes,
  entries: [Entry<Action>],
  first: EntryId,
  text: [u8],
) -> Bool {
  require text.size <= max_text_size

  simd512.enable()
  buffers.done = Sizes {}
  buffers.key_count = 0
  var id = first, at = 0, in_view = 0, in_records = 0, depth = 0
  while at <= text.size - width - reach and in_view <= buffer_size and in_records <= buffer_size {
    id = quick.find(entries, id, text[at..])
    entry = entries[id]
    action = entry.action
    at += entry.size
    if action.kind == :shown {
      buffers.view[in_view..][..joint_room].copy_from(action.joint)
      in_view += action.joint_size
      var size: Int = copy_short_value(edit buffers.view[in_view..], text[at..])
      if size == 0 {
        hint.cold_path()
        size = copy_any_value(edit buffers.view[in_view..], text, at) else return false
      }

      field = Int(buffers.item.record) + action.slot
      buffers.records.store_le16(field, u16(in_view) -% buffers.item.view)
      buffers.records.store_le16(field + word_size, u16(size))
      buffers.records.store_le16(field + 2 * word_size, u16(at) -% buffers.item.text)
      if action.is_key {
        (buffers.item.key_start, buffers.item.key_size) = (u16(at), u16(size))
      }

      if action.is_tested {
        buffers.item.is_shown &= passes(program, action, text[at..][..size])
      }

      in_view += size
      at += size
    } else if action.kind == :hidden {
      var size: Int = copy_short_value(edit buffers.records[in_records + 1..], text[at..])
      if size != 0 {
        buffers.records[in_records] = u8(size)
        in_records += 1 + size
      } else {
        hint.cold_path()
        (size, in_records) =
          copy_any_hidden(edit buffers.records, in_records, text, at) else return false
      }

      if action.is_tested {
        buffers.item.is_shown &= passes(program, action, text[at..][..size])
      }

      at += size
    } else if action.kind == :item {
      buffers.item = Item {
        text: u16(at - action.gap_size),
        view: u16(in_view),
        record: u16(in_records),
      }

      buffers.records[in_records..][..width].fill(0)
      if action.slot > width { buffers.records[in_records..][..action.slot].fill(0) }
      buffers.records.store_le16(in_records + word_size, action.step)
      in_records += action.slot
    } else if action.kind == :end {
      item = buffers.item
      key_hash = keys.hash(text, item.key_start, item.key_size) catch _ { return false }
      if action.is_unique_in_list and depth > 0 {
        bits = keys.bits(key_hash)
        if buffers.seen & bits == bits { return false }
        buffers.seen |= bits
      } else {
        if buffers.key_count >= max_keys { return true }
        buffers.keys[buffers.key_count] = RunKey {
          hash: key_hash,
          start: item.key_start,
          item_end: u16(at),
          routine: action.routine,
        }

        buffers.key_count += 1
      }

      record = Int(item.record)
      var view_size: u16 = 0
      if item.is_shown and not action.fails_filter {
        buffers.view[in_view..][..joint_room].copy_from(action.joint)
        in_view += action.joint_size
        view_size = u16(in_view) -% item.view -% 1
      } else {
        in_view = item.view
        in_records =
          hide(edit buffers.records, record + action.slot, text[item.text..at]) else return true
      }

      buffers.records.store_le16(record, action.step)
      buffers.records.store_le16(record + side.record_size_at, u16(in_records) -% item.record)
      buffers.records.store_le16(record + side.view_size_at, view_size)
      buffers.records.store_le16(record + side.menu_size_at, u16(at) -% item.text)
      if depth == 0 {
        buffers.done = Sizes {
          text: at,
          view: in_view,
          records: in_records,
          keys: buffers.key_count,
        }
      }
    } else if action.kind == :list {
      if depth == max_depth { return false }
      buffers.view[in_view..][..joint_room].copy_from(action.joint)
      in_view += action.joint_size
      buffers.view[in_view] = '['
      buffers.records[in_records] = 0
      in_records += list_mark_size
      field = Int(buffers.item.record) + action.slot
      buffers.records.store_le16(field, u16(in_view) -% buffers.item.view)
      buffers.records.store_le16(field + 2 * word_size, u16(at) -% buffers.item.text -% 1)
      buffers.lists[depth] = OpenList {
        owner: buffers.item,
        entry: id,
        view: u16(in_view),
        records: u16(in_records),
        outer_seen: buffers.seen,
      }

      buffers.seen = 0
      in_view += 1
      depth += 1
      id = action.first_gap
      continue
    } else if action.kind == :end_of_list {
      if depth == 0 { return false }
      depth -= 1
      list = buffers.lists[depth]
      buffers.item = list.owner
      buffers.seen = list.outer_seen

      // The bracket replaces the last item's comma.
      in_view = max(in_view, Int(list.view) + 2)
      buffers.view[in_view - 1] = ']'
      buffers.records.store_le16(Int(list.records) - word_size, u16(in_records) -% list.records)
      buffers.records.store_le16(
        Int(list.owner.record) + entries[list.entry].action.slot + word_size,
        u16(in_view) -% list.view,
      )
      id = entries[list.entry].next
      continue
    } else if action.kind == :more {
      buffers.view[in_view..][..joint_room].copy_from(action.joint)
      in_view += action.joint_size
    } else if action.kind == :put_in_order {
      in_view = put_in_order(edit buffers, recipes, action.step, in_view) else return true
    } else {
      return false
    }

    id = entry.next
  }

  true
}

inline fn copy_short_value(edit out: [u8], text: [u8]) -> vectors.ShortSize {
  require out.size >= reach, text.size >= reach

  out[..width].copy_from(text[..width])
  size = vectors.short_value_size(text)
  if size > width { out[width..reach].copy_from(text[width..reach]) }
  size
}

fn copy_any_value(edit out: [u8], text: [u8], start: Int) -> u16? {
  hint.no_inline()
  size = (vectors.skip_value(text, start) catch _ { return none }) - start
  if size > out.size { return none }
  out[..size].copy_from(text[start..][..size])
  u16(size)
}

// Returns the value's size, and where it ends in the records.
fn copy_any_hidden(edit records: [u8], at: Int, text: [u8], start: Int) -> (u16, u16)? {
  hint.no_inline()
  size = try copy_any_value(edit records[at + 2..], text, start)
  if size < 0x80 {
    records[at] = u8(size)
    records.copy_items(at + 2, at + 1, size)
    return (size, u16(at + 1 + size))
  }

  records[at] = u8.wrap(size) | 0x80
  records[at + 1] = u8(size >> 7)
  (size, u16(at + 2 + size))
}

inline fn passes(program: Program, action: Action, value: [u8]) -> Bool {
  if value[0] is 't' | 'f' {
    return if value[0] == 't' { action.passes_true } else { action.passes_false }
  }

  hint.cold_path()
  passes_any(program, action, value)
}

fn passes_any(program: Program, action: Action, value: [u8]) -> Bool {
  hint.no_inline()
  program.passes_all(action.routine, action.register, value)
}

// Writes the object that `text` has after its gap, and returns where that ends.
fn hide(edit records: [u8], at: Int, text: [u8]) -> u16? {
  hint.no_inline()
  object = text[text.find_or_end('{')..]
  if at + object.size > records.size { return none }
  records[at..][..object.size].copy_from(object)
  u16(at + object.size)
}

// Writes the view's last object again, with its fields in the view's order, and returns its end.
simd fn put_in_order(edit buffers: Buffers, recipes: Recipes, step: StepId, end: Int) -> u16? {
  hint.no_inline()
  start = Int(buffers.item.view)
  moves = recipes.all[step].moves
  var at = end
  for move in recipes.moves[moves.start..moves.end] {
    field = side.field_start(buffers.item.record, move.register)
    size = Int(buffers.records.load_le16(field + word_size))
    if at + move.joint.size() + size > buffer_size { return none }
    buffers.view[at..][..move.joint.size()].copy_from(move.joint.of(recipes.joints))
    at += move.joint.size()
    buffers.view.copy_items(start + buffers.records.load_le16(field), at, size)
    buffers.records.store_le16(field, u16(at - end))
    at += size
  }

  buffers.view.copy_items(end, start, at - end)
  u16(start + at - end)
}
