import ./compiler
import ./plan { Plan }

const dishes = 1
const options = 2
const baht = 1

fn dish_program() -> Program {
  dish = Plan()
    .show(["id"])
    .ungroup("pricing", Plan().show(["baht"]))
    .map("options", "id", Plan().show(["id"]), :within_list)
    .group("a/b", ["baht", "options"])
    .filter("out", :differs("true"))

  compiler.compile(Plan().map("rows", "id", dish).rename("rows", "dishes"))
}

test "an item has one id in a menu and a view, however its key is spelled" {
  program = dish_program()
  var numbering = Numbering()
  menu =
    Outline(program, :menu, `{"rows":[{"id":1,"pricing":{"baht":60}},{"id":"ก"}]}`, edit numbering)
  edited =
    `{"dishes":[{"id":"\u0e01","a/b":{}}, {"id":"1","a/b":{}}, {"a/b":{"baht":65},"id":1.0}]}`
  view = Outline(program, :view, edited, edit numbering)
  expect menu.items(root, dishes) == [1, 2] and view.items(root, dishes) == [2, 3, 1]
  expect menu.field(1, baht) == "60" and view.field(1, baht) == "65"
  expect menu.field(2, baht).is_empty() and menu.place(3) is none
}

test "a key that's only unique in its list has an id for each owner" {
  program = dish_program()
  var numbering = Numbering()
  text = `{"rows":[{"options":[{"id":1}],"id":1},{"options":[{"id":1}],"id":2}]}`
  menu = Outline(program, :menu, text, edit numbering)
  expect menu.items(1, options) == [2] and menu.items(3, options) == [4]
  expect menu.place(4) == 3
}

test "an item inside a hidden one is listed, and hidden" {
  program = dish_program()
  var numbering = Numbering()
  text =
    `{"rows":[{"id":1,"options":[{"id":1}],"out":true},{"id":2,"pricing":null,"options":null}]}`
  menu = Outline(program, :menu, text, edit numbering)
  expect menu.items(1, options) == [2]
  expect [1, 2, 3].map(id => menu.shows(id)) == [false, false, true]
  expect menu.field(1, 0).is_empty() and menu.field(3, each(1, 2)).is_empty()
}
