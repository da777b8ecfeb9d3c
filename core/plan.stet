// The calls that describe a lens. Each one says where fields of the menu appear in the view.

import ./bytecode { Uniqueness }
import ./compiler
import ./lens { Lens }

// Describes the view of one JSON object. Whatever a plan doesn't show is hidden, so a field that a
// restaurant adds later can't leak into the app.
pub type Plan { internal fields: List<Field> }

// The paths start at the plan's object.
internal data Field { in_menu: List<Text>, in_view: List<Text>, items: Items? = none }

// How to map a list. `key` is the position of the key among the plan's fields.
internal data Items { plan: Plan, key: Int, uniqueness: Uniqueness }

pub data BadPlan { field: Text, mistake: Mistake }

pub table Mistake | message: Str {
  already_used    | "is already used in another way"
  name_taken      | "is already a name in the view"
  not_in_view     | "isn't in the view"
  empty_group     | "would be an empty group"
  not_a_key       | "isn't a value at the top of the item's view, so it can't be a key"
}

pub BadPlan is Shown {
  fn text(self) -> Text { "the field {@field} {@mistake.message}" }
}

pub fn Plan.new() -> Plan { Plan { fields: [] } }

// Shows these fields of the menu under their own names, each with all that it contains.
pub fn Plan.show(take self, names: [Str]) -> Plan fails BadPlan {
  for name in names {
    @expect_unused(name)
    @expect_free(name)
    @fields.push(Field { in_menu: [name], in_view: [name] })
  }

  self
}

// Gives another name to a field of the view.
pub fn Plan.rename(take self, name: Str, new_name: Str) -> Plan fails BadPlan {
  @expect_shown(name)
  if new_name != name { @expect_free(new_name) }
  for edit field in @fields {
    if field.is_under(name) { field.in_view[0] = new_name }
  }

  self
}

// Moves fields of the view into an object called `name`, which may be the name of one of them.
pub fn Plan.group(take self, name: Str, members: [Str]) -> Plan fails BadPlan {
  if members.is_empty() { fail BadPlan { field: name, mistake: :empty_group } }
  for member in members { @expect_shown(member) }
  if not members.has(name) { @expect_free(name) }
  for edit field in @fields {
    if members.any(member => field.is_under(member)) { field.in_view.insert(0, name) }
  }

  self
}

// Looks into the menu's object `name`, and puts what `inner` shows of it beside the other fields.
pub fn Plan.ungroup(take self, name: Str, inner: Plan) -> Plan fails BadPlan {
  @expect_unused(name)
  for field in inner.fields {
    if field.in_view.first() is some(first) { @expect_free(first) }
  }

  for field in inner.fields {
    var lifted = copy field
    lifted.in_menu.insert(0, name)
    @fields.push(lifted)
  }

  self
}

// Shows the list `name`, with each of its objects as `item` shows it. `key` is the field of an
// item's view that tells it from the others.
pub fn Plan.map(
  take self,
  name: Str,
  key: Str,
  item: Plan,
  unique: Uniqueness = :within_menu,
) -> Plan fails BadPlan {
  @expect_unused(name)
  @expect_free(name)
  position = item.fields.find_where(field => field.in_view == [key] and field.items is none)
    else fail BadPlan { field: key, mistake: :not_a_key }

  items = Items { plan: item, key: position, uniqueness: unique }
  @fields.push(Field { in_menu: [name], in_view: [name], items })
  self
}

pub fn Plan.compile(self) -> Lens { Lens { program: compiler.compile(self) } }

fn Field.is_under(self, view_name: Str) -> Bool { @in_view.first() == view_name }

// A field of the menu can't be shown twice, since an edit could make the two disagree.
fn Plan.expect_unused(self, menu_name: Str) {
  if @fields.any(field => field.in_menu[0] == menu_name) {
    fail BadPlan { field: menu_name, mistake: :already_used }
  }
}

fn Plan.expect_free(self, view_name: Str) {
  if @fields.any(field => field.is_under(view_name)) {
    fail BadPlan { field: view_name, mistake: :name_taken }
  }
}

fn Plan.expect_shown(self, view_name: Str) {
  if not @fields.any(field => field.is_under(view_name)) {
    fail BadPlan { field: view_name, mistake: :not_in_view }
  }
}
