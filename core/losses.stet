// An edit that deletes one item and adds another with a like key may only have moved it, or written
// its key another way. There's no telling, so the edit is refused if hidden fields would be lost.

import ./bytecode { Program }
import ./refusal { Fault }
import ./rows { Rows }
import ./span { Span }
import ./values

// An item that an edit adds. `parent` numbers the object that has its list, which is negative if
// that's new too, and `key` is a span of the edited view.
internal data Added { routine: Int, parent: Int, key: Span }

// The items whose keys are compared with one another.
type Scope =
  // Those of every `map` that isn't `:within_list`.
  | menu
  // Those of one list, given its routine and its parent.
  | list(Int, Int)

fn scope_of(program: Program, routine: Int, parent: Int) -> Scope {
  is_per_list = program.routines[routine].key?.uniqueness == :within_list
  if is_per_list { :list(routine, parent) } else { :menu }
}

// Two keys are *alike* if they're equal, or if one is a string that spells the other. "3" and "3.0"
// are each like 3 but not like one another, so the numbers that strings spell are kept apart.
type Keys { forms: Set<(Scope, List<u8>)> = Set(), spelled: Set<(Scope, List<u8>)> = Set() }

fn Keys.add(edit self, scope: Scope, key: [u8]) {
  @forms.add((scope, values.canonical(key)))
  if values.spelled_number(key) is some(number) { @spelled.add((scope, number)) }
}

fn Keys.has_like(self, scope: Scope, key: [u8]) -> Bool {
  own = (scope, values.canonical(key))
  @forms.has(own)
    or @spelled.has(own)
    or (values.spelled_number(key) is some(number) and @forms.has((scope, number)))
}

// `deleted` has the rows of the deleted items, each after those that are inside it.
internal fn expect_none(
  program: Program,
  rows: Rows,
  deleted: [Int],
  added: [Added],
  edited: [u8],
) {
  var lost = Keys {}

  // The rows that have lost an item with something hidden. A row that stays doesn't pass that on.
  var holders = Set<Int>()
  for row in deleted {
    if not holders.has(row) and not rows.has_hidden_field(row) { continue }

    item = rows.all[row]
    holders.add(item.parent)
    lost.add(scope_of(program, item.routine, item.parent), rows.key(row))
  }

  if holders.is_empty() { return }

  for item in added {
    if lost.has_like(scope_of(program, item.routine, item.parent), item.key.of(edited)) {
      fail Fault { at: item.key.start, reason: :loses_hidden_fields }
    }
  }
}
