// The kitchen's version that comes with each conflict.

import lenses { Plan, Uniqueness }
import ./menus { b, c, dish, dishes, note, one, out, section, sections, three, two }

// Lists a merge's conflicts, each with its version.
fn conflicts(plan: Plan, old_menu: Str, edited: Str, menu: Str) -> List<Text> {
  lens = plan.compile()
  _ = lens.merge(lens.forward(old_menu), edited, menu) catch :conflicts(all) {
    return all
      .map(each => "{each.kind.name} {each.path} {each.kitchen_version else "none"}")
      .sorted()
  }

  []
}

fn dish_plan() -> Plan { Plan().show(["id", "name", "baht"]) }

fn in_dishes(edited: Str, menu: Str, item: Plan = dish_plan()) -> List<Text> {
  conflicts(Plan().map("dishes", "id", item), dishes([one, two, three]), edited, menu)
}

test "a conflict has the kitchen's dish or price, unless the kitchen deleted the dish" {
  expect in_dishes(dishes([dish(2, 52), dish(3, 95)]), dishes([dish(1, 70), dish(2, 55)]))
    == ["clash /dishes/0/baht 55", `deleted /dishes/0 {"id":1,"baht":70}`, "gone /dishes/1 none"]
}

test "a removed field has no version, and a null one has null" {
  kitchen = dishes([`{"id":1}`, `{"id":2,"baht":null}`, three])
  expect in_dishes(dishes([dish(1, 65), dish(2, 52), three]), kitchen)
    == ["clash /dishes/0/baht none", "clash /dishes/1/baht null"]
}

test "a taken key has the kitchen's dish, wherever that is in the list" {
  (app, kitchen) = (`{"id":4,"name":"ต้มยำ","baht":120}`, `{"id":4,"name":"ส้มตำ","baht":45}`)
  expect in_dishes(dishes([one, two, three, app]), dishes([kitchen, one, two, three]))
    == ["taken /dishes/3 {kitchen}"]
}

test "a list has the kitchen's order and prices, and a removed one has no version" {
  expect in_dishes(dishes([three, one, dish(2, 52)]), dishes([two, dish(1, 70), three]))
    == [`clash /dishes [{"id":2,"baht":50},{"id":1,"baht":70},{"id":3,"baht":90}]`]
  expect in_dishes(dishes([one, two, three, dish(4, 40)]), each("\{}", `{"dishes":null}`))
    == ["clash /dishes none"]
}

test "a version has the view's names and groups" {
  item = dish_plan().rename("baht", "price").group("cost", ["price"])
  edited = dishes([`{"id":2,"cost":{"price":52}}`, `{"id":3,"cost":{"price":90}}`])
  expect in_dishes(edited, dishes([dish(1, 70), dish(2, 55), three]), item)
    == ["clash /dishes/0/cost/price 55", `deleted /dishes/0 {"id":1,"cost":{"price":70}}`]
}

test "a version can have a value at the limit on nesting" {
  deep = "[".repeat(256) + "]".repeat(256)
  first = "\{\"id\":1,\"baht\":{deep}}"
  expect in_dishes(dishes([dish(2, 52), three]), dishes([first, first.replace("1", "2"), three]))
    == ["clash /dishes/0/baht {deep}", "deleted /dishes/0 {first}"]
}

fn in_stock(plan: Plan) -> Plan { plan.filter("out", :differs("true")) }

test "a version has no hidden field, even if that's all that the kitchen changed" {
  kitchen = dishes([dish(1, 60, note + `,"out":false`), two, three])
  expect in_dishes(dishes([two, three]), kitchen, in_stock(dish_plan()))
    == ["deleted /dishes/0 {one}"]
}

test "a dish that the kitchen hid has no version, whatever the conflict's kind" {
  kitchen = dishes([dish(1, 70, out), dish(2, 55, out), three, dish(4, 45, out)])
  expect in_dishes(dishes([dish(2, 52), three, dish(4, 40)]), kitchen, in_stock(dish_plan()))
    == ["deleted /dishes/0 none", "gone /dishes/0 none", "taken /dishes/2 none"]
}

test "a list's version leaves out its hidden dishes" {
  (item, hidden) = (in_stock(dish_plan()), dish(4, 45, out))
  expect in_dishes(dishes([three, one, two]), dishes([hidden, two, dish(1, 60, note), three]), item)
    == ["clash /dishes [{two},{one},{three}]"]
  expect in_dishes("\{}", dishes([hidden]), item) == ["clash /dishes []"]
}

// The old menu has dish 1 in section a, and nothing in sections b and c.
fn in_sections(app: [Text], kitchen: [Text], unique: Uniqueness = :within_menu) -> List<Text> {
  item = Plan().show(["id"]).map("dishes", "id", in_stock(dish_plan()), unique)
  plan = Plan().map("sections", "id", in_stock(item))
  conflicts(plan, sections([section("a", [one]), b, c]), sections(app), sections(kitchen))
}

test "a section comes with the kitchen's dishes, including one that the app moved out" {
  kitchen = section("a", each([one, two].list(), [one, dish(3, 90, out), two].list()))
  expect in_sections([section("b", [one]), c], [kitchen, b, c])
    == [`deleted /sections/0 {"id":"a","dishes":[{"id":1,"baht":60},{"id":2,"baht":50}]}`]
}

test "a dish is found in the section that the kitchen moved it to" {
  kitchen = [section("a", []), b, section("c", [dish(1, 70)])]
  expect in_sections([section("b", [one]), c], kitchen)
    == [`clash /sections/0/dishes/0 {"id":1,"baht":70}`]

  edited = [section("a", [dish(1, 65)]), b, c]
  expect in_sections(edited, kitchen) == ["clash /sections/0/dishes/0/baht 70"]

  // Here the dish in section c is another one.
  expect in_sections(edited, kitchen, :within_list) == ["gone /sections/0/dishes/0 none"]
}

test "a dish in a hidden section has no version" {
  kitchen = [section("a", []), b, section("c", [dish(1, 70), two], out)]
  expect in_sections([section("a", []), section("b", [two]), c], kitchen)
    == ["deleted /sections/0/dishes/0 none", "taken /sections/1/dishes/0 none"]
}
