// A compiled lens, and the calls that run it.

import xxh
import ./archive { BadSideRecord }
import ./bytecode { Program }
import ./changes
import ./checksum
import ./conflicts { Conflict }
import ./forward
import ./merge
import ./patch { Patch }
import ./pointer
import ./rebuild
import ./refusal { Refusal }
import ./restore
import ./rows { Rows }
import ./side { Side }
import ./three_way { ThreeWay }

pub type Lens { program: Program, checksum: u64 }

internal fn Lens.of(take program: Program) -> Lens {
  Lens { checksum: xxh.xxh64(program.listing()), program }
}

// A menu in two parts: the view that the app gets, and the side record that it mustn't get.
pub type Split { pub readonly view: Text, side: Side, lens_checksum: u64 }

// Fails if the menu isn't JSON, or doesn't have the form that the lens describes.
pub fn Lens.forward(self, menu: Str) -> Split fails Refusal {
  (view, side) = forward.run(@program, menu) catch fault { fail pointer.explain(fault, menu) }
  Split { view, side, lens_checksum: @checksum }
}

// Returns the patch that makes the menu's view equal to `edited`. Fails if no menu's would be, or
// if the edit may lose hidden data that it didn't mean to.
pub fn Lens.backward(self, split: Split, edited: Str) -> Patch fails Refusal {
  require split.is_from(self)

  found = changes.find(
    @program,
    Rows(@program, split.side, split.view),
    split.view,
    edited,
  ) catch fault {
    fail pointer.explain(
      fault,
      if fault.reason == :holds_hidden_items { split.view } else { edited },
    )
  }

  rebuild.run(@program, split.side, found, edited)
}

// Says why there's no merge. If several of these apply, it's the first.
pub type MergeFailure =
  // What `backward` gives for the edit and its own split.
  | bad_edit(Refusal)
  // What `forward` gives for the current menu. That path can have hidden names.
  | bad_menu(Refusal)
  | conflicts(List<Conflict>)

pub MergeFailure is Shown {
  fn text(self) -> Text {
    match self {
      :bad_edit(refusal) => "in the edit, {refusal}"
      :bad_menu(refusal) => "in the current menu, {refusal}"
      :conflicts(all) => all.map(conflict => conflict.text()).join("; ")
    }
  }
}

// Returns a patch for `menu`, the current one, that has the changes that both it and `edited` have
// made since the split.
pub fn Lens.merge(self, split: Split, edited: Str, menu: Str) -> Patch fails MergeFailure {
  require split.is_from(self)

  patch = @backward(split, edited) catch refusal { fail :bad_edit(refusal) }
  if split.is_of(menu) { return patch }

  current = @forward(menu) catch refusal { fail :bad_menu(refusal) }
  view = if edited == split.view { copy current.view } else { @merged_view(split, edited, menu) }
  @backward(current, view) catch _ {
    panic("whatever it would refuse has been found as a conflict")
  }
}

fn Lens.merged_view(self, split: Split, edited: Str, menu: Str) -> Text fails MergeFailure {
  claim if succeeds { conflicts.find returned [] }

  old_menu = @menu_of(split)
  texts = ThreeWay(@program, old_menu, edited, menu)
  found = conflicts.find(texts)
  if not found.is_empty() { fail :conflicts(found) }
  merge.view(texts)
}

// A merge has to see what was hidden in the old menu too, but a split doesn't keep that menu's
// text. `restore` is the only code that puts it together again, and it reads a saved record.
fn Lens.menu_of(self, split: Split) -> Text {
  @restore(split.view, split.side_record()) catch _ { panic("the record is the split's own") }
}

// Whether this lens made the split, or one with the same bytecode did.
pub fn Split.is_from(self, lens: Lens) -> Bool { @lens_checksum == lens.checksum }

// Whether this is still the menu that was split, by the test that a patch uses.
fn Split.is_of(self, menu: Str) -> Bool {
  menu.size == @side.menu_size and checksum.of(menu) == @side.menu_checksum
}

// Returns the side record as bytes. They and the view are all that `restore` needs.
pub fn Split.side_record(self) -> List<u8> { archive.save(@lens_checksum, @view, @side) }

// Returns the menu that was split into this view and side record. The record has to come from your
// own storage: its checksums catch damage and mix-ups, but a forged one can stand for any text.
pub fn Lens.restore(self, view: Str, side_record: [u8]) -> Text fails BadSideRecord {
  claim never panics except ["deep recursion"]
  claim terminates
  claim if succeeds {
    archive.menu_checksum_in(side_record) is some(saved) and checksum.matches(result, saved)
  }

  loaded = archive.load(@checksum, view, side_record)
  restore.run(@program, loaded, view).into_text() else fail BadSideRecord {}
}

// Returns the lens's bytecode, with one instruction on each line.
pub fn Lens.listing(self) -> Text { @program.listing() }
