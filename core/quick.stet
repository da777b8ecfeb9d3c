// A table of the learned steps that a vector loop can follow with no calls and few tests. Each
// entry matches up to a vector of text, and says what to do then. The loops that run forward and
// backward each have their own kind of action.

import masks
import ./layouts { Layouts, StepId, gap_root, members_root }
import ./vectors { width }

pub type EntryId = u32
pub type TextSize = u8 where it <= width

pub data Entry<Action: Plain> {
  text: [u8; width] = [0; width],
  // A bit for each byte of the text. An entry with no text always matches.
  mask: u64 = 0,
  action: Action,
  // The first entry to try after this one, and the one to try if this one doesn't match.
  next: EntryId = give_up,
  sibling: EntryId = give_up,
  size: TextSize = 0,
}

// These end the chains. A chain of the gaps before an item ends with `end_of_list`.
pub const give_up: EntryId = 0
pub const end_of_list: EntryId = 1

// Returns the first entry to try at one of the roots of `Layouts`.
pub inline fn first_at(root: StepId) -> EntryId { root + 2 }

// How far ahead in its text a loop asks for memory.
pub const prefetch_distance = 1024

// A chain has at most this many entries. A step that doesn't fit is left to the plain code.
const max_siblings = 8

pub type Table<Action: Plain> {
  pub readonly entries: List<Entry<Action>>,
  // For each step so far, its last entry, or `give_up` if it has none.
  lasts: List<EntryId> = [],
  // The entries from `first_at(0)` up to this one are the roots'.
  roots_end: Int,
}
  claim chains_end(@entries)
  claim @entries.first() is some(first) and first.size == 0 and first.sibling == give_up
  claim every id, entry in @entries {
    entry.sibling > id or not (first_at(0) <= entry.sibling < @roots_end)
  }

// A chain only goes back to an entry that has no text, and that one always matches.
pub spec fn chains_end<Action: Plain>(entries: [Entry<Action>]) -> Bool {
  every id, entry in entries {
    (entry.size > 0 or entry.mask == 0)
      and (entry.sibling > id or entries.get(entry.sibling)?.size == 0)
  }
}

pub fn Table.new(routine_count: Int, giving_up: Action, ending_list: Action) -> Table<Action> {
  var table = Table { entries: List<Entry<Action>>(), roots_end: 2 + 3 * routine_count }
  table.entries.reserve(16 * routine_count)
  table.lasts.reserve(16 * routine_count)
  table.entries.push(Entry { action: giving_up })
  table.entries.push(Entry { action: ending_list })

  // Until a root has a step, its first entry is a copy of the one that ends its chain.
  for _ in 0..routine_count {
    table.entries.push(Entry { action: giving_up })
    table.entries.grow_by(2, Entry { action: ending_list, sibling: end_of_list })
    table.lasts.grow_by(3, give_up)
  }

  table
}

// Returns the first entry of a chain that a vector of text starts with.
pub inline fn find<Action: Plain>(entries: [Entry<Action>], first: EntryId, text: [u8]) -> EntryId {
  require text.size >= width
  proved require chains_end(entries)
  claim terminates
  claim every k in 0..width {
    not has_bit(entries[result].mask, k) or text[k] == entries[result].text[k]
  }

  var id = first
  loop {
    decreases if entries.get(id)?.size == 0 { 0 } else { max(entries.size - id, 0) + 1 }

    entry = entries[id]
    if masks.bitmask_x64(k => text[k] != entry.text[k]) & entry.mask == 0 { return id }
    id = entry.sibling
  }
}

// The number of the next step to add or skip.
pub fn Table.step_count(self) -> Int { @lasts.size }

// Returns the entry that has a step's last action, or `give_up` if the step was left out.
pub fn Table.last_entry(self, step: StepId) -> EntryId { @lasts[step] }

// Leaves out the next step, and all that follow it.
pub fn Table.skip(edit self) { @lasts.push(give_up) }

// Adds the next step, with these actions. A long text starts with entries whose action is
// `nothing`.
pub fn Table.add(edit self, layouts: Layouts, actions: [Action], nothing: Action) {
  id = u32(@lasts.size)
  step = layouts.steps[id]
  var text = layouts.text_of(id), last = give_up
  var first = if layouts.steps[step.parent].kind == :root { first_at(step.parent) } else { give_up }
  if first == give_up {
    last = @lasts[step.parent]
    if last == give_up { return @skip() }
  }

  while text.size >= width {
    last = @link(first, last, text[..width], nothing) else return @skip()
    (first, text) = (give_up, text[width..])
  }

  for action in actions {
    last = @link(first, last, text, action) else return @skip()
    (first, text) = (give_up, text[text.size..])
  }

  if step.kind == :item { @entries[last].next = first_at(members_root(step.routine)) }
  if step.kind == :end {
    @entries[last].next = first_at(gap_root(step.routine, false))
  }

  @lasts.push(last)
}

// Finds or adds an entry in the chain that starts at `root`, or if that's `give_up`, after
// `before`.
fn Table.link(edit self, root: EntryId, before: EntryId, text: [u8], action: Action) -> EntryId? {
  require root == give_up or first_at(0) <= root < @roots_end
  claim terminates

  var id = if root == give_up { @entries[before].next } else { root }, previous = give_up, count = 0
  while @entries[id].size > 0 {
    invariant if count == 0 {
      root == give_up or id == root
    } else {
      previous < @entries.size
        and @entries[previous].size > 0
        and @entries[previous].sibling == id
        and (root == give_up or @entries[root].size > 0)
    }

    decreases if @entries.get(id)?.size == 0 { 0 } else { max(@entries.size - id, 0) + 1 }

    if text.size == width and @entries[id].text == text { return id }
    (previous, id) = (id, @entries[id].sibling)
    count += 1
  }

  if count == max_siblings { return none }

  if id != root and first_at(0) <= id < @roots_end {
    panic("no step comes after an item or its end")
  }

  var entry = Entry {
    action,
    size: u8(text.size),
    sibling: if id == root { @entries[id].sibling } else { id },
  }

  entry.text[..text.size].copy_from(text)
  entry.mask = if text.is_empty() { 0 } else { u64.max_value() >> (width - text.size) }
  if root != give_up and count == 0 {
    @entries[root] = entry
    return root
  }

  id = u32(@entries.size)
  @entries.push(entry)
  if count == 0 { @entries[before].next = id } else { @entries[previous].sibling = id }
  id
}
