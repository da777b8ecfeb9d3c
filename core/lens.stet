// A compiled lens, and the calls that run it.

import ./bytecode { Program }
import ./changes
import ./forward
import ./patch { Patch }
import ./pointer
import ./rebuild
import ./refusal { Refusal }
import ./side { Side }

pub type Lens { internal program: Program }

// A menu in two parts: the view that the app gets, and the side record that it mustn't get.
pub type Split { pub readonly view: Text, side: Side }

// Fails if the menu isn't JSON, or doesn't have the form that the lens describes.
pub fn Lens.forward(self, menu: Str) -> Split fails Refusal {
  (view, side) = forward.run(@program, menu) catch fault { fail pointer.explain(fault, menu) }
  Split { view: view.into_text() else panic("the machine only cuts text at ASCII marks"), side }
}

// Returns the patch that makes the menu's view equal to `edited`, or fails if no menu's would be.
pub fn Lens.backward(self, split: Split, edited: Str) -> Patch fails Refusal {
  root = changes.find(@program, split.side, split.view, edited) catch fault {
    fail pointer.explain(
      fault,
      if fault.reason == :holds_hidden_items { split.view } else { edited },
    )
  }

  rebuild.run(@program, split.side, split.view, edited, root)
}

// Returns the lens's bytecode, with one instruction on each line.
pub fn Lens.listing(self) -> Text { @program.listing() }
