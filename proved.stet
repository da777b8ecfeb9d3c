// Laws about several calls. This file is only here for its proofs, and users can't import it.

import ./core/checksum
import ./core/keys { Key, Table }
import ./core/span { Span }
import ./core/values
import ./lenses { Lens, Patch }

// For any menu that a lens accepts, putting its view back is accepted, rebuilds nothing, and gives
// the same menu.
pub fn unedited_view_gives_original(lens: Lens, menu: Str) -> Bool {
  claim succeeds and result

  split = lens.forward(menu) catch _ { return true }
  patch = lens.backward(split, split.view)
  patch.rebuilt_size() == 0 and patch.apply(menu) == menu
}

// Whatever is restored from a menu's side record has that menu's checksum, with any view or lens.
pub fn restored_menu_has_its_checksum(lens: Lens, menu: Str, reader: Lens, view: Str) -> Bool {
  claim succeeds and result

  split = lens.forward(menu) catch _ { return true }
  restored = reader.restore(view, split.side_record()) catch _ { return true }
  checksum.matches(restored, checksum.of(menu))
}

// A table finds each of a menu's keys where it is, however many hashes collide, given a spelling
// that has the key's hash and its canonical form.
pub fn every_key_is_found(all: [Key], menu: [u8], wanted: Size, text: [u8], value: Span) -> Bool {
  require wanted < all.size, 0 <= value.start <= value.end <= text.size
  claim succeeds and result

  key = all[wanted]
  table = Table.of(all, menu) catch _ { return true }
  key_hash = keys.hash(text, value.start, value.size()) catch _ { return true }
  form = values.canonical(keys.text_at(menu, key.start))
  if key_hash != key.hash or values.canonical(value.of(text)) != form { return true }

  table.find(text, value, at => at == key.start) == key.start
}

// Merging an unedited view into any menu that the lens accepts rebuilds nothing, and gives that
// menu.
pub fn unedited_view_merges_to_current(lens: Lens, old_menu: Str, menu: Str) -> Bool {
  claim succeeds and result

  split = lens.forward(old_menu) catch _ { return true }
  _ = lens.forward(menu) catch _ { return true }
  patch = lens.merge(split, split.view, menu)
  patch.rebuilt_size() == 0 and patch.apply(menu) == menu
}

// Merging into an unchanged menu gives the patch that `backward` does.
pub fn unchanged_menu_merges_as_backward(lens: Lens, menu: Str, edited: Str) -> (Patch, Patch)? {
  claim succeeds and if result is some((put_back, merged)) { identical(merged, put_back) }

  split = lens.forward(menu) catch _ { return none }
  patch = lens.backward(split, edited) catch _ { return none }
  (patch, lens.merge(split, edited, menu))
}
