// The calls that describe a lens. Each one says where fields of the menu appear in the view.

import ./bytecode { Uniqueness }
import ./compiler
import ./lens { Lens }
import ./syntax

// Describes the view of one JSON object. Whatever a plan doesn't show is hidden, so a field that a
// restaurant adds later can't leak into the app.
pub type Plan { internal fields: List<Field> }

// The paths start at the plan's object. A hidden field has no path in the view, and is only listed
// if it has a test or a preset.
internal data Field {
  in_menu: List<Text>,
  in_view: List<Text> = [],
  items: Items? = none,
  tests: List<Test> = [],
  preset: Text? = none,
}

// How to map a list. `key` is a name in the item's view.
internal data Items { plan: Plan, key: Text, uniqueness: Uniqueness }

// What a filter asks of a field. The texts are JSON, such as `true` or `"lunch"` with its quotes.
// A missing field only passes `differs`, and only numbers pass the last two.
pub type Test = equals(Text) | differs(Text) | at_least(Int) | at_most(Int)

pub data BadPlan { field: Text, mistake: Mistake }

pub table Mistake | message: Str {
  already_used    | "is already used in another way"
  name_taken      | "is already a name in the view"
  not_in_view     | "isn't in the view"
  empty_group     | "would be an empty group"
  not_a_key       | "isn't a value at the top of the item's view, so it can't be a key"
  bad_json        | "is given a value that isn't JSON"
  not_in_list     | "has a filter or a preset, but isn't in an item of a mapped list"
}

pub BadPlan is Shown {
  fn text(self) -> Text { "the field {@field} {@mistake.message}" }
}

// Whether the view has the field that's at this path of the menu, as a list that's mapped in this
// way. With no `items`, it's whether the view has the field with all that it contains.
spec fn Plan.shows(self, path: [Text], items: Items?) -> Bool {
  any field in @fields {
    field.in_view.size > 0 and field.in_menu == path and identical(field.items, items)
  }
}

// Whether the view has just the fields that an earlier plan's had, and just as much of each.
spec fn Plan.shows_same_as(self, earlier: Plan) -> Bool {
  every path: List<Text>, items: Items? { @shows(path, items) == earlier.shows(path, items) }
}

// Whether the name leads to a field of the view, as its own name or that of a group around it.
spec fn Plan.view_has(self, name: Str) -> Bool {
  any field in @fields {
    any step in field.in_view { step == name }
  }
}

// Whether the plan shows, filters or presets this field at the top of the menu's object.
spec fn Plan.uses_in_menu(self, name: Str) -> Bool {
  any field in @fields {
    field.in_menu is [only] and only == name and field.items is none
  }
}

pub fn Plan.new() -> Plan {
  claim every path: List<Text>, items: Items? { not result.shows(path, items) }

  Plan { fields: [] }
}

// Shows these fields of the menu under their own names, each with all that it contains.
pub fn Plan.show(take self, names: [Str]) -> Plan fails BadPlan {
  claim if succeeds {
    every path: List<Text>, items: Items? {
      result.shows(path, items)
        == ((old self).shows(path, items)
          or (items is none and any name in names { path is [only] and only == name }))
    }
  }

  for name in names {
    position = @value_field(name)
    @fields[position].expect_not_shown_or_preset()
    @expect_free_in_view(name)

    // The view's fields are in the order that they were shown, even if a filter named one earlier.
    field = @fields.remove(position)
    @fields.push(Field { ..field, in_view: [name] })
  }

  self
}

// Gives another name to a field of the view.
pub fn Plan.rename(take self, name: Str, new_name: Str) -> Plan fails BadPlan {
  claim if succeeds { result.shows_same_as(old self) }

  @expect_in_view(name)
  if new_name != name { @expect_free_in_view(new_name) }
  for edit field in @fields {
    if field.is_under(name) { field.in_view[0] = new_name }
  }

  self
}

// Moves fields of the view into an object called `name`, which may be the name of one of them.
pub fn Plan.group(take self, name: Str, members: [Str]) -> Plan fails BadPlan {
  claim if succeeds { result.shows_same_as(old self) }

  if members.is_empty() { fail BadPlan { field: name, mistake: :empty_group } }
  for member in members { @expect_in_view(member) }
  if not members.has(name) { @expect_free_in_view(name) }
  for edit field in @fields {
    if members.any(member => field.is_under(member)) { field.in_view.insert(0, name) }
  }

  self
}

// Looks into the menu's object `name`, and puts what `inner` shows of it beside the other fields.
pub fn Plan.ungroup(take self, name: Str, inner: Plan) -> Plan fails BadPlan {
  claim if succeeds {
    every path: List<Text>, items: Items? {
      result.shows(path, items)
        == ((old self).shows(path, items)
          or (path is [first, ..] and first == name and inner.shows(path[1..], items)))
    }
  }

  @expect_unused_in_menu(name)
  for field in inner.fields {
    if field.in_view.first() is some(first) { @expect_free_in_view(first) }
  }

  for field in inner.fields {
    var lifted = copy field
    lifted.in_menu.insert(0, name)
    @fields.push(lifted)
  }

  self
}

// Shows the list `name`, with each of its objects as `item` shows it. `key` is the field of an
// item's view that tells it from the others.
pub fn Plan.map(
  take self,
  name: Str,
  key: Str,
  item: Plan,
  unique: Uniqueness = :within_menu,
) -> Plan fails BadPlan {
  claim if succeeds {
    every path: List<Text>, mapped: Items? {
      result.shows(path, mapped)
        == ((old self).shows(path, mapped)
          or (path is [only]
            and only == name
            and mapped is some(how)
            and identical(how.plan, item)
            and how.key == key
            and how.uniqueness == unique))
    }
  }

  @expect_unused_in_menu(name)
  @expect_free_in_view(name)
  if not item.fields.any(field => field.in_view == [key] and field.items is none) {
    fail BadPlan { field: key, mistake: :not_a_key }
  }

  items = Items { plan: item, key, uniqueness: unique }
  @fields.push(Field { in_menu: [name], in_view: [name], items })
  self
}

// For the plan of a list's items: hides each item whose field `name` doesn't pass the test. That's
// the menu's name for the field, which may be shown or hidden. So it fails if the view has that
// name so far, even inside a group, unless the plan already shows, filters or presets the menu's
// field of that name.
pub fn Plan.filter(take self, name: Str, test: Test) -> Plan fails BadPlan {
  claim if succeeds { result.shows_same_as(old self) }
  claim if (old self).view_has(name) and not (old self).uses_in_menu(name) { fails }

  if test is :equals(value) | :differs(value) { expect_json(name, value) }
  @expect_not_only_in_view(name)
  position = @value_field(name)
  @fields[position].tests.push(test)
  self
}

// For the plan of a list's items: gives each item that an edit adds this hidden field, whose value
// is JSON. A shown field can't have one, since the next view would differ from the edit. As with
// `filter`, `name` is the menu's, and one that only the view has is refused, even inside a group.
pub fn Plan.preset(take self, name: Str, value: Str) -> Plan fails BadPlan {
  claim if succeeds { result.shows_same_as(old self) }
  claim if (old self).view_has(name) and not (old self).uses_in_menu(name) { fails }

  expect_json(name, value)
  @expect_not_only_in_view(name)
  position = @value_field(name)
  @fields[position].expect_not_shown_or_preset()
  @fields[position].preset = value
  self
}

pub fn Plan.compile(self) -> Lens fails BadPlan {
  if @fields.first_where(field => not field.tests.is_empty() or field.preset is not none)
      is some(field) {
    fail BadPlan { field: field.in_menu.join("/"), mistake: :not_in_list }
  }

  Lens.of(compiler.compile(self))
}

fn expect_json(name: Str, value: Str) {
  if not syntax.is_value(value) { fail BadPlan { field: name, mistake: :bad_json } }
}

// Returns the position of the field for a member that's taken whole. A new one starts out hidden.
fn Plan.value_field(edit self, name: Str) -> Int {
  claim @shows_same_as(old self)
  claim if succeeds {
    0 <= result < @fields.size
      and @fields[result].in_menu is [only]
      and only == name
      and @fields[result].items is none
  }

  known = @fields.find_where(field => field.in_menu == [name] and field.items is none)
  if known is some(position) { return position }

  @expect_unused_in_menu(name)
  @fields.push(Field { in_menu: [name] })
  @fields.size - 1
}

internal fn Field.is_shown(self) -> Bool { not @in_view.is_empty() }

fn Field.is_under(self, view_name: Str) -> Bool { @in_view.first() == view_name }

// Whether the plan does anything with the menu's member of this name, or with a field inside it.
fn Plan.reaches_in_menu(self, menu_name: Str) -> Bool {
  @fields.any(field => field.in_menu[0] == menu_name)
}

// The next two checks are about the menu. A field of it can't be shown twice, since an edit could
// make the two disagree.
fn Plan.expect_unused_in_menu(self, menu_name: Str) {
  if @reaches_in_menu(menu_name) { fail BadPlan { field: menu_name, mistake: :already_used } }
}

fn Field.expect_not_shown_or_preset(self) {
  if @is_shown() or @preset is not none {
    fail BadPlan { field: @in_menu[0], mistake: :already_used }
  }
}

// The next two are about the top of the view, so they don't see inside its groups.
fn Plan.expect_free_in_view(self, view_name: Str) {
  if @fields.any(field => field.is_under(view_name)) {
    fail BadPlan { field: view_name, mistake: :name_taken }
  }
}

fn Plan.expect_in_view(self, view_name: Str) {
  if not @fields.any(field => field.is_under(view_name)) {
    fail BadPlan { field: view_name, mistake: :not_in_view }
  }
}

// This one is about both, and does see inside groups. A filter or a preset that was given a view's
// name by mistake would be for a field that no item has. A name that the plan already uses for a
// field of the menu still means that field.
fn Plan.expect_not_only_in_view(self, name: Str) {
  if not @reaches_in_menu(name) and @fields.any(field => field.in_view.has(name)) {
    fail BadPlan { field: name, mistake: :name_taken }
  }
}
