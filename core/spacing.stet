// Spaces the members and items that an edit writes as the menu spaced their neighbors.

import ./patch { Patch }
import ./rows { Rows }
import ./syntax { Cursor }

// The gaps of one object or list. The defaults are for one that was empty, or that's new.
internal data Spacing {
  // What comes before the first member or item.
  first: [u8] = "",
  // What comes between two of them, with its comma. It's none if there weren't two.
  later: [u8]? = none,
  // What comes between a member's name and its value.
  colon: [u8] = ":",
}

// A list is spaced by its first two items.
internal fn Spacing.of_list(rows: Rows, first_item: Int?) -> Spacing {
  first = first_item else return Spacing {}
  second = rows.next_item(first) else return Spacing { first: rows.gap(first) }
  Spacing { first: rows.gap(first), later: rows.gap(second) }
}

// An object is spaced by its first member and its latest. The cursor is at that one's value, and
// the gap before its name begins at `start`.
internal inline fn Spacing.learn(edit self, text: [u8], start: Int, cursor: Cursor) {
  from text

  gap = text[start..cursor.name.start]
  if cursor.count == 1 { @first = gap } else { @later = gap }
  @colon = text[cursor.name.end..cursor.at]
}

// This is far more than any indentation. A longer gap would let a small menu grow huge.
const max_copied_gap = 256

// Returns the spacing for what's added or moved, in which a long gap is just its comma or colon.
internal inline fn Spacing.for_copies(self) -> Spacing {
  Spacing {
    first: gap_to_copy(@first, ""),
    later: if @later is some(gap) { gap_to_copy(gap, ",") } else { none },
    colon: gap_to_copy(@colon, ":"),
  }
}

fn gap_to_copy(gap: [u8], mark: [u8]) -> [u8] {
  if gap.size <= max_copied_gap { gap } else { mark }
}

// Writes what comes before an item, or before a member's name.
internal inline fn Spacing.write_gap(self, is_first: Bool, edit patch: Patch) {
  claim patch.continues(old patch)

  if not is_first {
    if @later is some(gap) { return patch.write(gap) }
    patch.write(",")
  }

  if not @first.is_empty() { patch.write(@first) }
}

// Writes all that comes before a member's value.
internal fn Spacing.write_name(self, name: [u8], is_first: Bool, edit patch: Patch) {
  claim patch.continues(old patch)

  @write_gap(is_first, edit patch)
  patch.write(name)
  patch.write(@colon)
}
