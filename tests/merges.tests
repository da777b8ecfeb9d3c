// Edits that are merged into a menu that the kitchen has changed.

import lenses { Lens, Plan, StaleMenu, Uniqueness }
import ./menus { b, c, dish, dishes, note, one, out, section, sections, three, two }

// Returns the merged menu, or else says why there's none.
fn outcome(lens: Lens, old_menu: Str, edited: Str, menu: Str) -> Text {
  split = lens.forward(old_menu)
  patch = lens.merge(split, edited, menu) catch failure {
    return match failure {
      :bad_edit(refusal) => "edit: {refusal.reason.name} {refusal.path}"
      :bad_menu(refusal) => "menu: {refusal.reason.name} {refusal.path}"
      :conflicts(all) => all.map(each => "{each.kind.name} {each.path}").sorted().join(", ")
    }
  }

  merged = patch.apply(menu)
  again = lens.merge(split, edited, merged)
  expect again.apply(merged) == merged and again.rebuilt_size() == 0
  merged
}

fn dishes_plan(unique: Uniqueness = :within_menu) -> Plan {
  Plan().map("dishes", "id", Plan().show(["id", "baht"]).filter("out", :differs("true")), unique)
}

const new_note = `,"note":"ไม่ใส่ถั่ว"`
const noted_one: Text = dish(1, 60, note)

fn merge_dishes(app: [Text], kitchen: [Text]) -> Text {
  outcome(dishes_plan().compile(), dishes([noted_one, two, three]), dishes(app), dishes(kitchen))
}

test "a merge has both sides' prices and new dishes, and is a patch for the current menu" {
  app = [dish(1, 65), two, three, dish(5, 30)]
  kitchen = [dish(1, 60, new_note), dish(2, 55), three, dish(4, 40)]
  expect merge_dishes(app, kitchen)
    == dishes([dish(1, 65, new_note), dish(2, 55), three, dish(5, 30), dish(4, 40)])

  lens = dishes_plan().compile()
  old_menu = dishes([noted_one, two, three])
  patch = lens.merge(lens.forward(old_menu), dishes(app), dishes(kitchen))
  expect patch.apply(old_menu) fails StaleMenu {}
}

test "every conflict is listed, and none speaks of a note" {
  (app, kitchen) = ([dish(2, 52), dish(3, 95)], [dish(1, 60, new_note), dish(2, 55)])
  expect merge_dishes(app, kitchen) == "clash /dishes/0/baht, deleted /dishes/0, gone /dishes/1"

  lens = dishes_plan().compile()
  split = lens.forward(dishes([noted_one, two, three]))
  var message = ""
  _ = lens.merge(split, dishes(app), dishes(kitchen)) catch failure { message = "{failure}" }
  expect message
    == "/dishes/0 was deleted by the app, but changed by the kitchen; "
      + "/dishes/0/baht was changed in one way by the app, and in another by the kitchen; "
      + "/dishes/1 was changed by the app, but has left the view"
}

test "a dish that has sold out stays hidden, and can't be edited or deleted" {
  kitchen = [noted_one, dish(2, 50, out), three]
  expect merge_dishes([dish(1, 65), two, three], kitchen)
    == dishes([dish(1, 65, note), dish(2, 50, out), three])
  expect merge_dishes([one, dish(2, 52), three], kitchen) == "gone /dishes/1"
  expect merge_dishes([one, three], kitchen) == "deleted /dishes/1"
}

test "the app's order is kept, unless the kitchen has another" {
  expect merge_dishes([three, one, two], [noted_one, dish(4, 40), two, three])
    == dishes([three, noted_one, dish(4, 40), two])
  expect merge_dishes([three, one, two], [two, noted_one, three]) == "clash /dishes"
}

test "both sides can add a key only if they add the same dish" {
  app = [one, two, three, dish(4, 40)]
  kitchen = [noted_one, two, three, `{"id":4,"baht":40.0,"note":"เผ็ด"}`]
  expect merge_dishes(app, kitchen) == dishes(kitchen)
  expect merge_dishes(app, [noted_one, two, three, each(dish(4, 45), dish(4, 40, out))])
    == "taken /dishes/3"
}

test "a refused edit comes first, and then a refused menu" {
  kitchen = [noted_one, two, three, two]
  expect merge_dishes([`{"id":"1","baht":60}`, two, three], kitchen)
    == "edit: loses_hidden_fields /dishes/0/id"
  expect merge_dishes([dish(1, each(65, 60)), two, three], kitchen)
    == "menu: repeated_key /dishes/3/id"
}

// The old menu has dish 1 in section a, and nothing in sections b and c.
fn merge_sections(app: [Text], kitchen: [Text], unique: Uniqueness = :within_menu) -> Text {
  plan = dishes_plan(unique).show(["id"]).filter("out", :differs("true"))
  old_menu = sections([section("a", [noted_one]), b, c])
  outcome(Plan().map("sections", "id", plan).compile(), old_menu, sections(app), sections(kitchen))
}

test "a dish can move out of a section that's deleted" {
  app = [section("b", [one]), c]
  expect merge_sections(app, [section("a", [dish(1, 70, note)]), b, c])
    == sections([section("b", [dish(1, 70, note)]), c])
  expect merge_sections(app, [section("a", []), b, section("c", [noted_one])])
    == "clash /sections/0/dishes/0"
  expect merge_sections(app, [section("a", [noted_one, dish(2, 50, out)]), b, c])
    == "deleted /sections/0"
}

test "a price that's changed on a hidden dish doesn't show as a clash" {
  expect merge_dishes([one, dish(2, 52), three], [noted_one, dish(2, each(52, 55), out), three])
    == "gone /dishes/1"
}

test "an item inside a hidden one is hidden, and isn't taken for deleted" {
  unique = each(Uniqueness.all)
  kitchen = [section("a", [noted_one, two], out), b, c]
  expect merge_sections([section("a", [dish(1, 65)]), b, c], kitchen, unique)
    == "gone /sections/0/dishes/0"
  expect merge_sections([section("a", [one, two]), b, c], kitchen, unique)
    == "gone /sections/0, taken /sections/0/dishes/1"
  expect merge_sections([b, c], kitchen, unique)
    == "deleted /sections/0, deleted /sections/0/dishes/0"

  emptied = [section("a", [], out), b, c]
  expect merge_sections([section("a", []), b, c], emptied, unique) == sections(emptied)
}

test "a list can't be removed if the other side adds to it, even a hidden dish" {
  (a, bare_b) = (section("a", [one]), `{"id":"b"}`)
  expect merge_sections([bare_b, a, c], [a, section("b", [each(two, dish(2, 50, out))]), c])
    == "clash /sections/0/dishes"
  expect merge_sections(
    [a, section("b", [two]), c],
    [a, each(bare_b, `{"id":"b","dishes":null}`), c],
  ) == "clash /sections/1/dishes"
  expect merge_sections([`{"id":"a"}`, b, c], [section("a", []), b, c])
    == sections([`{"id":"a"}`, b, c])
}

test "a section that both sides add is one section, and its lists merge" {
  a = section("a", [one])
  expect merge_sections(
    [a, section("d", [two, three])],
    [a, section("d", [two, dish(4, 40)], note)],
  ) == sections([a, section("d", [two, three, dish(4, 40)], note)])
  expect merge_sections([a, section("b", [two]), c], [a, b, section("c", [two])])
    == "taken /sections/1/dishes/0"
}

test "a deleted dish's path counts only the dishes that the old view showed" {
  lens = dishes_plan().compile()
  old_menu = dishes([dish(1, 60, out), two, three])
  expect outcome(lens, old_menu, dishes([two]), dishes([one, two, dish(3, 95)]))
    == "deleted /dishes/1"
  expect outcome(lens, old_menu, dishes([two]), dishes([one, two, three])) == dishes([one, two])
}

test "a value that's shown whole is one value, and its path has the view's names" {
  lens = Plan().show(["secret"]).rename("secret", "a/b").group("~", ["a/b"]).compile()
  old_menu = `{"secret":{"x":1,"y":1}}`
  edited = each(`{"~":{"a/b":{"x":2,"y":1}}}`, `{"~":{}}`)
  expect outcome(lens, old_menu, edited, `{"secret":{"x":1,"y":2}}`) == "clash /~0/a~1b"
}

test "a move to another map's list is a deletion and an addition, and loses no new note" {
  item = Plan().show(["id"])
  lens = Plan().map("lunch", "id", item).map("dinner", "id", item).compile()
  (old_menu, edited) = (`{"lunch":[{"id":2}],"dinner":[]}`, `{"lunch":[],"dinner":[{"id":2}]}`)
  expect outcome(lens, old_menu, edited, old_menu.replace("2", "2" + note)) == "deleted /lunch/0"
  expect outcome(lens, old_menu, edited, `{"lunch":[],"dinner":[]}`) == edited
}

test "a merge knows a dish by its key alone, even if the kitchen reuses or requotes that" {
  lens = Plan().map("dishes", "id", Plan().show(["id", "name", "baht"])).compile()
  old_menu = `{"dishes":[{"id":1,"name":"ผัดไทย","baht":60},{"id":2}]}`
  edited = `{"dishes":[{"id":1,"name":"ผัดไทย","baht":65}]}`
  menu = `{"dishes":[{"id":1,"name":"ต้มยำ","baht":60},{"id":"2"}]}`
  expect outcome(lens, old_menu, edited, menu)
    == `{"dishes":[{"id":1,"name":"ต้มยำ","baht":65},{"id":"2"}]}`
}
