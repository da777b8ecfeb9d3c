// The result of `backward` or `merge`: new text for the branches that changed, and references to
// the original menu for all the rest. For `backward`, the *original* is the menu that was split,
// and for `merge` it's the current one that the call was given.

import parallel
import ./checksum
import ./span { Span }
import ./texts

pub type Patch {
  // Identifies the menu that this patch is for.
  menu_size: Int,
  menu_checksum: u64,
  pieces: List<Piece> = [],
  new_text: List<u8> = [],
  // How much of the changed objects' own text is kept from the menu.
  kept_in_changes: Int = 0,
}
  claim every piece in @pieces {
    0
      <= piece.span.start
      <= piece.span.end
      <= if piece.is_new { @new_text.size } else { @menu_size }
  }

// A span of the original menu, or of the patch's new text.
data Piece { is_new: Bool, span: Span }

// The menu has changed since the patch's `forward` or `merge` was given it, so the patch would undo
// or garble that change.
pub data StaleMenu {}

pub StaleMenu is Shown {
  fn text(self) -> Text { "the menu isn't the one that the view was made from" }
}

internal fn Patch.new(menu_size: Int, menu_checksum: u64) -> Patch {
  Patch { menu_size, menu_checksum }
}

// Continues the new menu with a span of the original.
internal fn Patch.keep(edit self, span: Span) {
  require 0 <= span.start <= span.end <= @menu_size
  claim @keeps(span) and @continues(old self)
  claim every menu: [u8] {
    if menu.size == @menu_size {
      @output(menu) == (old self).output(menu) + menu[span.start..span.end]
    }
  }

  @add_piece(Piece { is_new: false, span })
}

// Continues the new menu with new text.
internal fn Patch.write(edit self, bytes: [u8]) {
  claim @continues(old self)
  claim every menu: [u8] {
    if menu.size == @menu_size { @output(menu) == (old self).output(menu) + bytes }
  }

  start = @new_text.size
  @new_text.extend(bytes)
  @add_piece(Piece { is_new: true, span: Span { start, end: @new_text.size } })
}

inline fn Patch.add_piece(edit self, piece: Piece) {
  proved require 0
    <= piece.span.start
    <= piece.span.end
    <= if piece.is_new { @new_text.size } else { @menu_size }

  if edit @pieces.last() is some(last)
      and last.is_new == piece.is_new
      and last.span.end == piece.span.start {
    last.span.end = piece.span.end
  } else {
    @pieces.push(piece)
  }
}

internal fn Patch.count_as_rebuilt(edit self, size: Int) { @kept_in_changes += size }

// How many bytes of the new menu had to be rebuilt. It's 0 if the patch changes nothing.
pub fn Patch.rebuilt_size(self) -> Int { @new_text.size + @kept_in_changes }

// Returns the new menu. A patch from `backward` takes the menu that was split, and one from `merge`
// takes the current menu that it was made for.
pub fn Patch.apply(self, menu: Str) -> Text fails StaleMenu {
  claim fails == (menu.size != @menu_size or checksum.of(menu) != @menu_checksum)
  claim if succeeds { result.bytes == @output(menu) }

  if menu.size != @menu_size { fail StaleMenu {} }

  // A large menu is checked while it's being copied.
  var out = texts.with_room(@pieces.sum(piece => piece.span.size()))
  (is_whole, menu_checksum) = if menu.size < texts.large_size {
    (@join(menu, edit out), checksum.of(menu))
  } else {
    parallel.both_complete(() => @join(menu, edit out), () => checksum.of(menu))
  }

  if menu_checksum != @menu_checksum { fail StaleMenu {} }
  if not is_whole { panic("the machine only cuts text at ASCII marks") }
  out
}

// Joining texts needs no second look at the menu's UTF-8, which would take longer than the copy. It
// returns false if a piece would cut a character, as it may in the wrong menu.
fn Patch.join(self, menu: Str, edit out: Text) -> Bool {
  require menu.size == @menu_size, out.size == 0
  claim if result { out.bytes == @output(menu) }

  new_text = @new_text.utf8() else return false
  for piece in @pieces {
    source = if piece.is_new { new_text } else { menu }
    out.add(source.slice(piece.span.start, piece.span.end) else return false)
  }

  true
}

// Whether the new menu has this span of the original, in one piece.
internal spec fn Patch.keeps(self, span: Span) -> Bool {
  any piece in @pieces {
    not piece.is_new and piece.span.start <= span.start and span.end <= piece.span.end
  }
}

// Whether it's for the same menu as an earlier patch, and keeps all that that did.
internal spec fn Patch.continues(self, earlier: Patch) -> Bool {
  @menu_size == earlier.menu_size and every span: Span { not earlier.keeps(span) or @keeps(span) }
}

internal spec fn Patch.fits(self, menu: [u8]) -> Bool { menu.size == @menu_size }

// What `keeps` means for the text.
pub proof fn kept_text_appears(patch: Patch, menu: [u8], span: Span) {
  require patch.fits(menu), patch.keeps(span), 0 <= span.start <= span.end
  claim any at in 0..=patch.output(menu).size {
    appears_at(patch.output(menu), span.within(menu), at)
  }

  if patch.pieces.find_where(
    piece => not piece.is_new and piece.span.start <= span.start and span.end <= piece.span.end
  ) is some(k) {
    piece_appears(patch.pieces, k, menu, patch.new_text)
    spec at =
      joined(patch.pieces[..k], menu, patch.new_text).size + span.start - patch.pieces[k].span.start
    prove appears_at(patch.output(menu), span.within(menu), at)
  }
}

proof fn piece_appears(pieces: [Piece], k: Int, menu: [u8], new_text: [u8]) {
  require 0 <= k < pieces.size, not pieces[k].is_new
  decreases pieces.size
  claim appears_at(
    joined(pieces, menu, new_text),
    pieces[k].span.within(menu),
    joined(pieces[..k], menu, new_text).size,
  )

  if k < pieces.size - 1 { piece_appears(pieces[..pieces.size - 1], k, menu, new_text) }
}

// The text that the patch stands for.
internal spec fn Patch.output(self, menu: [u8]) -> [u8] { joined(@pieces, menu, @new_text) }

spec fn joined(pieces: [Piece], menu: [u8], new_text: [u8]) -> [u8] {
  last = pieces.last() else return []
  source = if last.is_new { new_text } else { menu }
  start = last.span.start
  end = last.span.end
  joined(pieces[..pieces.size - 1], menu, new_text)
    + if 0 <= start <= end <= source.size { source[start..end] } else { [] }
}
