// Compares the three texts of a merge, and says which side decides each field, list and item.
// conflicts.stet looks here for what neither side can decide, and merge.stet writes the rest.

import ./bytecode { Program }
import ./order { Leader }
import ./outline { Id, Numbering, Outline }
import ./values

// The old menu, the app's edited view and the kitchen's current menu. Their ids are below `count`.
internal data ThreeWay {
  program: read Program,
  before: Outline,
  app: Outline,
  kitchen: Outline,
  count: Int,
}

// The machine has to have accepted all three texts.
internal fn ThreeWay.new(program: Program, old_menu: [u8], edited: [u8], menu: [u8]) -> ThreeWay {
  var numbering = Numbering()
  before = Outline(program, :menu, old_menu, edit numbering)
  app = Outline(program, :view, edited, edit numbering)
  kitchen = Outline(program, :menu, menu, edit numbering)
  ThreeWay { program, before, app, kitchen, count: numbering.count() }
}

// Compares two fields as JSON. A missing one is empty.
internal fn are_equal(a: [u8], b: [u8]) -> Bool {
  a == b or (not a.is_empty() and not b.is_empty() and values.same(a, b))
}

// Returns a field of the merged view, which is empty if it's missing, or none if the sides changed
// it differently.
internal fn ThreeWay.value(self, id: Id, register: Int) -> [u8]? {
  merged_value(@before.field(id, register), @app.field(id, register), @kitchen.field(id, register))
}

fn merged_value(before: [u8], app: [u8], kitchen: [u8]) -> [u8]? {
  claim if result is some(value) {
    (value == app or value == kitchen) and keeps_changes(value, before, app, kitchen)
  }

  claim if result is none {
    not keeps_changes(app, before, app, kitchen) and not means(app, before)
  }

  if are_equal(app, before) { return kitchen }
  if are_equal(kitchen, before) or are_equal(app, kitchen) { app } else { none }
}

// Whether each side that changed a field finds its own value there.
spec fn keeps_changes(value: [u8], before: [u8], app: [u8], kitchen: [u8]) -> Bool {
  (means(app, before) or means(value, app)) and (means(kitchen, before) or means(value, kitchen))
}

spec fn means(a: [u8], b: [u8]) -> Bool { a == b or values.are_same(a, b) }

// Whether an object of the merged view has this list.
internal fn ThreeWay.has_list(self, owner: Id, register: Int) -> Bool {
  is_in_app = @app.has(owner, register)
  if is_in_app == @before.has(owner, register) { @kitchen.has(owner, register) } else { is_in_app }
}

// Returns the object whose list has this item in the merged view, or none if it's left out.
internal fn ThreeWay.place(self, id: Id) -> Id? {
  if @app.place(id) == @before.place(id) { @kitchen.place(id) } else { @app.place(id) }
}

// Returns none if the sides reordered the list differently.
internal fn ThreeWay.leader(self, owner: Id, routine: Int) -> Leader? {
  order.leader(
    @before.items(owner, routine),
    @app.items(owner, routine),
    @kitchen.items(owner, routine).filter(id => @kitchen.shows(id)),
  )
}
