// The machine as it was before it was tuned, which reads every byte with one simple scanner. The
// tuned one has to give the same views, menus and refusals.

import xxh
import /core/bytecode { Program }
import /core/pointer
import ./archive
import ./changes
import ./forward
import ./rebuild
import ./restore
import ./side { Side }

pub data Lens { program: Program }

pub data Split { view: List<u8>, side: Side }

pub data Rebuilt { menu: List<u8> = [], rebuilt_size: Int = 0 }

pub fn Lens.forward(self, menu: Str) -> Split {
  (view, side) = forward.run(@program, menu) catch fault { fail pointer.explain(fault, menu) }
  Split { view, side }
}

// Runs backward, and applies the patch to the menu.
pub fn Lens.put(self, split: Split, edited: Str, menu: Str) -> Rebuilt {
  root = changes.find(@program, split.side, split.view, edited) catch fault {
    fail pointer.explain(
      fault,
      if fault.reason == :holds_hidden_items { split.view[..] } else { edited.bytes },
    )
  }

  var result = Rebuilt {}
  for piece in rebuild.run(@program, split.side, split.view, edited, root).pieces {
    match piece {
      :kept(span) => result.menu.extend(span.of(menu))
      :written(text) => {
        result.menu.extend(text)
        result.rebuilt_size += text.size
      }
    }
  }

  result
}

pub fn Lens.side_record(self, split: Split) -> List<u8> {
  archive.save(@checksum(), split.view, split.side)
}

pub fn Lens.restore(self, view: Str, side_record: [u8]) -> List<u8> {
  restore.run(@program, archive.load(@program, @checksum(), view, side_record), view)
}

fn Lens.checksum(self) -> u64 { xxh.xxh64(@program.listing()) }
