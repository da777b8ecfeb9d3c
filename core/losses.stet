// An edit that deletes one item and adds another with a like key may only have moved it, or written
// its key another way. There's no telling, so the edit is refused if hidden fields would be lost.

import ./bytecode { Program }
import ./identity { scope_of }
import ./refusal { Fault }
import ./rows { Parent, Rows }
import ./span { Span }
import ./values { form_of }

// An item that an edit adds. `key` is a span of the edited view.
internal data Added { routine: Int, parent: Parent, key: Span }

type Scope = identity.Scope<Parent>

// Keys, and the numbers that those of them that are strings spell. "3" and "3.0" are each like 3
// but not like one another, so the two sets are kept apart.
type Keys { forms: Set<(Scope, List<u8>)> = Set(), spelled: Set<(Scope, List<u8>)> = Set() }

fn Keys.add(edit self, scope: Scope, key: [u8]) {
  claim every place: Scope, other: [u8] {
    @holds_like(place, other)
      == ((old self).holds_like(place, other) or (place == scope and are_alike(key, other)))
  }

  @forms.add((scope, values.canonical(key)))
  if values.spelled_number(key) is some(number) { @spelled.add((scope, number)) }
}

fn Keys.has_like(self, scope: Scope, key: [u8]) -> Bool {
  claim result == @holds_like(scope, key)

  own = (scope, values.canonical(key))
  @forms.has(own)
    or @spelled.has(own)
    or (values.spelled_number(key) is some(number) and @forms.has((scope, number)))
}

spec fn Keys.holds_like(self, scope: Scope, key: [u8]) -> Bool {
  (any (place, form) in @forms {
    place == scope and (form == form_of(key) or form == number_in(key))
  }) or any (place, number) in @spelled { place == scope and number == form_of(key) }
}

// `deleted` has the rows of the deleted items, each after those that are inside it.
internal fn expect_none(
  program: Program,
  rows: Rows,
  deleted: [Int],
  added: [Added],
  edited: [u8],
) {
  claim fails == any item in added {
    any at, row in deleted {
      loses_hidden(rows, deleted, at) and could_be(program, rows, row, item, edited)
    }
  }

  var lost = Keys {}

  // The rows that have lost an item with something hidden. A row that stays doesn't pass that on.
  var holders = Set<Int>()
  for done, row in deleted {
    invariant every holder: Int {
      holders.has(holder) == any at in 0..done {
        rows.all.get(deleted[at])?.parent == holder and loses_hidden(rows, deleted, at)
      }
    }

    invariant every at in 0..done { not (holders.is_empty() and loses_hidden(rows, deleted, at)) }
    invariant every item in added {
      if 0 <= item.routine < program.routines.size {
        lost.holds_like(scope_of(program, item.routine, item.parent), item.key.within(edited))
          == any at in 0..done {
            loses_hidden(rows, deleted, at) and could_be(program, rows, deleted[at], item, edited)
          }
      }
    }

    if not holders.has(row) and not rows.has_hidden_field(row) { continue }

    item = rows.all[row]
    holders.add(item.parent)
    lost.add(scope_of(program, item.routine, Parent.row(item.parent)), rows.key(row))
  }

  if holders.is_empty() { return }

  for item in added {
    if lost.has_like(scope_of(program, item.routine, item.parent), item.key.of(edited)) {
      fail Fault { at: item.key.start, reason: :loses_hidden_fields }
    }
  }
}

// Whether the deleted item at this position has a hidden field, or one that's deleted with it has.
spec fn loses_hidden(rows: Rows, deleted: [Int], at: Int) -> Bool {
  decreases max(at, 0)

  row = deleted.get(at) else return false
  (rows.has_hidden_field(row) returns _ and rows.has_hidden_field(row)) or any inner in 0..at {
    rows.all.get(deleted[inner])?.parent == row and loses_hidden(rows, deleted, inner)
  }
}

// Whether an added item could be this row, moved or with its key written another way.
spec fn could_be(program: Program, rows: Rows, row: Int, added: Added, edited: [u8]) -> Bool {
  item = rows.all.get(row) else return false
  is_same_list = item.routine == added.routine and added.parent == :row(item.parent)
  (is_same_list
      or not (is_within_list(program, item.routine) or is_within_list(program, added.routine)))
    and rows.key(row) returns _
    and are_alike(rows.key(row), added.key.within(edited))
}

spec fn is_within_list(program: Program, routine: Int) -> Bool {
  program.routines.get(routine)?.key?.uniqueness == :within_list
}

// Whether two keys are equal, or one is a string that spells the other.
spec fn are_alike(a: [u8], b: [u8]) -> Bool {
  form_of(a) == form_of(b) or number_in(a) == form_of(b) or form_of(a) == number_in(b)
}

spec fn number_in(key: [u8]) -> List<u8>? {
  if values.spelled_number(key) returns _ { values.spelled_number(key) } else { none }
}
