// Laws about several calls. This file is only here for its proofs, and users can't import it.

import ./core/checksum
import ./lenses { Lens }

// For any menu that a lens accepts, putting its view back is accepted, rebuilds nothing, and gives
// the same menu.
pub fn unedited_view_gives_original(lens: Lens, menu: Str) -> Bool {
  claim succeeds and result

  split = lens.forward(menu) catch _ { return true }
  patch = lens.backward(split, split.view)
  patch.rebuilt_size() == 0 and patch.apply(menu) == menu
}

// Whatever is restored from a menu's side record has that menu's checksum, with any view or lens.
pub fn restored_menu_has_its_checksum(lens: Lens, menu: Str, reader: Lens, view: Str) -> Bool {
  claim succeeds and result

  split = lens.forward(menu) catch _ { return true }
  restored = reader.restore(view, split.side_record()) catch _ { return true }
  checksum.matches(restored, checksum.of(menu))
}
