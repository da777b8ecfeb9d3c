// An edit that deletes one item and adds another with a like key may only have meant to move it. It
// can't show which, so it's refused if the difference matters, because hidden fields would be lost.

import ./bytecode { Program }
import ./refusal { Fault }
import ./rows { Rows }
import ./span { Span }
import ./values

// An item that an edit adds. `parent` numbers the object that has its list, which is negative if
// that's new too, and `key` is a span of the edited view.
internal data Added { routine: Int, parent: Int, key: Span }

// The items whose keys are compared with one another.
type Scope =
  // Those of every `map` that isn't `:within_list`.
  | menu
  // Those of one list, given its routine and its parent.
  | list(Int, Int)

fn scope_of(program: Program, routine: Int, parent: Int) -> Scope {
  is_per_list = program.routines[routine].key?.uniqueness == :within_list
  if is_per_list { :list(routine, parent) } else { :menu }
}

// `deleted` has the rows of the deleted items, each after those that are inside it.
internal fn expect_none(
  program: Program,
  rows: Rows,
  deleted: [Int],
  added: [Added],
  edited: [u8],
) {
  var lost = Set<(Scope, List<u8>)>()

  // The rows that have lost an item with something hidden. A row that stays doesn't pass that on.
  var holders = Set<Int>()
  for row in deleted {
    if not holders.has(row) and not rows.has_hidden_field(row) { continue }

    item = rows.all[row]
    holders.add(item.parent)
    lost.add((scope_of(program, item.routine, item.parent), values.canonical(rows.key(row))))
  }

  if lost.is_empty() { return }

  for item in added {
    scope = scope_of(program, item.routine, item.parent)
    if lost.has((scope, values.canonical(item.key.of(edited)))) {
      fail Fault { at: item.key.start, reason: :loses_hidden_fields }
    }
  }
}
