// Writes the view that has both the app's changes and the kitchen's. It takes for granted that they
// don't conflict.

import ./bytecode { Program }
import ./order { Leader }
import ./outline { Id, Numbering, Outline, root }
import ./values
import ./writer

// The old menu, the app's edited view and the kitchen's current menu. Their ids are below `count`.
internal data Versions {
  program: read Program,
  before: Outline,
  app: Outline,
  kitchen: Outline,
  count: Int,
}

// The machine has to have accepted all three texts.
internal fn Versions.new(program: Program, old_menu: [u8], edited: [u8], menu: [u8]) -> Versions {
  var numbering = Numbering()
  before = Outline(program, :menu, old_menu, edit numbering)
  app = Outline(program, :view, edited, edit numbering)
  kitchen = Outline(program, :menu, menu, edit numbering)
  Versions { program, before, app, kitchen, count: numbering.count() }
}

// Compares two fields as JSON. A missing one is empty.
internal fn are_equal(a: [u8], b: [u8]) -> Bool {
  a == b or (not a.is_empty() and not b.is_empty() and values.same(a, b))
}

// Returns a field of the merged view, which is empty if it's missing, or none if the sides changed
// it differently.
internal fn Versions.value(self, id: Id, register: Int) -> [u8]? {
  merged_value(@before.field(id, register), @app.field(id, register), @kitchen.field(id, register))
}

fn merged_value(before: [u8], app: [u8], kitchen: [u8]) -> [u8]? {
  claim if result is some(value) {
    (value == app or value == kitchen) and keeps_changes(value, before, app, kitchen)
  }

  claim if result is none {
    not keeps_changes(app, before, app, kitchen) and not means(app, before)
  }

  if are_equal(app, before) { return kitchen }
  if are_equal(kitchen, before) or are_equal(app, kitchen) { app } else { none }
}

// Whether each side that changed a field finds its own value there.
spec fn keeps_changes(value: [u8], before: [u8], app: [u8], kitchen: [u8]) -> Bool {
  (means(app, before) or means(value, app)) and (means(kitchen, before) or means(value, kitchen))
}

spec fn means(a: [u8], b: [u8]) -> Bool { a == b or values.are_same(a, b) }

// Whether an object of the merged view has this list.
internal fn Versions.has_list(self, owner: Id, register: Int) -> Bool {
  is_in_app = @app.has(owner, register)
  if is_in_app == @before.has(owner, register) { @kitchen.has(owner, register) } else { is_in_app }
}

// Returns the object whose list has this item in the merged view, or none if it's left out.
internal fn Versions.place(self, id: Id) -> Id? {
  if @app.place(id) == @before.place(id) { @kitchen.place(id) } else { @app.place(id) }
}

// Returns none if the sides reordered the list differently.
internal fn Versions.leader(self, owner: Id, routine: Int) -> Leader? {
  order.leader(
    @before.items(owner, routine),
    @app.items(owner, routine),
    @kitchen.items(owner, routine).filter(id => @kitchen.shows(id)),
  )
}

// Returns a list of the merged view.
internal fn Versions.items(self, owner: Id, routine: Int) -> List<Id> {
  claim every id: Id {
    result.has(id)
      == (@place(id) == owner
        and (@app.items(owner, routine).has(id) or @kitchen.items(owner, routine).has(id)))
  }

  app = @app.items(owner, routine).filter(id => @place(id) == owner)
  kitchen = @kitchen.items(owner, routine).filter(id => @place(id) == owner)
  match @leader(owner, routine) else panic("there are no conflicts") {
    :app => order.weave(app, kitchen)
    :kitchen => order.weave(kitchen, app)
  }
}

Versions is writer.Source {
  fn value_of(self, id: Id, register: Int) -> [u8] {
    @value(id, register) else panic("there are no conflicts")
  }

  fn shows_list(self, owner: Id, register: Int) -> Bool { @has_list(owner, register) }

  fn shown_items(self, owner: Id, routine: Int) -> List<Id> { @items(owner, routine) }
}

// It's spelled as `forward` would spell it, so `backward` needn't parse what the app left alone.
internal fn Versions.view(self) -> Text { writer.object(@program, self, 0, root) }
