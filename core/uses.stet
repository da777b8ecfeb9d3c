// Tracks which of the old menu's items an edited view still has, and so which it has deleted.

import ./refusal { Fault }
import ./rows { Row, Rows, extends, is_shown }

// How the edited view has used a row so far. Each can only be used once.
internal type Use =
  | unused
  // It hasn't been used, but something inside it has.
  | entered
  | used
  // It's been used with everything inside it, and those rows aren't marked.
  | whole

// A row past the end of `marks` is unused.
internal type Uses { internal readonly marks: List<Use> = [] }

internal spec fn is_taken(uses: [Use], row: Int) -> Bool { uses.get(row) is some(:used | :whole) }

// Whether each row that was taken before still is.
internal spec fn keeps_taken(after: [Use], before: [Use]) -> Bool {
  every row in 0..before.size { not is_taken(before, row) or is_taken(after, row) }
}

internal fn Uses.new() -> Uses { Uses {} }

internal inline fn Uses.of(self, row: Int) -> Use { copy @marks.get(row) else :unused }

internal inline fn Uses.mark(edit self, rows: Rows, row: Int, use: Use) {
  proved require use is :used | :whole
  claim terminates
  claim @of(row) == use and keeps_taken(@marks, old @marks)

  if @marks.size < rows.all.size { @marks.grow_to(rows.all.size, :unused) }
  @marks[row] = use
  var outer = rows.all[row].parent
  while @marks[outer] == :unused {
    decreases @marks.count(each => each == :unused)

    @marks[outer] = :entered
    outer = rows.all[outer].parent
  }
}

// Whether the row has been used, by itself or along with an item around it.
internal fn Uses.is_used(self, rows: Rows, row: Int) -> Bool {
  claim terminates
  claim if is_taken(@marks, row) { result }

  var outer = row
  while outer != 0 and @of(outer) != :whole { outer = rows.all[outer].parent }
  outer != 0 or @of(row) is :used | :whole
}

// A list that's still in the view keeps its hidden items. `first` is its first row.
internal fn Uses.keep_hidden_items(edit self, rows: Rows, first: Int?) {
  claim terminates
  claim keeps_taken(@marks, old @marks)

  var next = first
  while next is some(row) {
    decreases if next is some(at) { max(rows.all.size - at, 0) + 1 } else { 0 }

    if rows.all[row].is_hidden { @mark(rows, row, :whole) }
    next = rows.next_item(row)
  }
}

// Visits the row of each deleted item under an object, after those that are inside it.
//
// It fails if one is hidden, since the editor can't have meant to delete what it couldn't see. That
// fault's offset is in the old view, because the edited one no longer has the list.
internal fn Uses.visit_deleted(self, edit rows: Rows, parent: Int, visit: fn(Int)) {
  claim extends(rows.all, old rows.all)
  claim if succeeds { keeps_hidden_items(rows.all, @marks, parent) }

  items = rows.open(parent)
  for row in items.start..items.end {
    invariant extends(rows.all, old rows.all) and rows.all[parent].items == items
    invariant every earlier in items.start..row { is_kept(rows.all, @marks, earlier) }

    if @of(row) == :whole { continue }
    if rows.all[row].is_hidden {
      fail Fault { at: rows.all[row].view.start, reason: :holds_hidden_items }
    }

    spec before = rows.all

    // allow(may-not-terminate): it only goes as deep as the lens's plan does.
    @visit_deleted(edit rows, row, visit)
    prove every earlier in items.start..row { is_kept(rows.all, @marks, earlier) } by {
      stays_kept(before, rows.all, @marks, earlier)
    }

    if @of(row) != :used { visit(row) }
  }
}

// Whether every hidden item under an object, at any depth, has been taken whole or is inside an
// item that has.
spec fn keeps_hidden_items(all: [Row], uses: [Use], parent: Int) -> Bool {
  decreases (max(all.size - parent, 0), 0)

  items = all.get(parent)?.items else return false
  parent < items.start <= items.end <= all.size
    and every row in items.start..items.end { is_kept(all, uses, row) }
}

spec fn is_kept(all: [Row], uses: [Use], row: Int) -> Bool {
  decreases (max(all.size - row, 0), 1)

  uses.get(row) == :whole or (is_shown(all, row) and keeps_hidden_items(all, uses, row))
}

proof fn stays_kept(before: [Row], after: [Row], uses: [Use], row: Int) {
  require extends(after, before), is_kept(before, uses, row)
  decreases max(before.size - row, 0)
  claim is_kept(after, uses, row)

  if uses.get(row) != :whole {
    items = before[row].items
    prove every item in items.start..items.end { is_kept(after, uses, item) } by {
      stays_kept(before, after, uses, item)
    }
  }
}
