import lenses { BadPlan, Plan, Refusal, Test }

fn is_shown(test: Test, fields: Str) -> Bool {
  lens = Plan().map("items", "id", Plan().show(["id"]).filter("x", test)).compile()
  lens.forward(`{"items":[{"id":1` + fields + "}]}").view == `{"items":[{"id":1}]}`
}

test is_shown {
  :equals("true"), `,"x":true`    => true
  :equals("true"), `,"x":false`   => false
  :equals("true"), ""             => false
  :equals(`"ก"`), `,"x":"\u0e01"` => true
  :differs("0"), `,"x":0.0`       => false
  :differs("0"), ""               => true
  :at_least(1), `,"x":1`          => true
  :at_least(1), `,"x":0.999`      => false
  :at_least(1), `,"x":"5"`        => false
  :at_most(1), `,"x":10e-1`       => true
  :at_most(1), `,"x":2`           => false
  :at_most(1), ""                 => false
}

const menu = `{"sections":[` + wok + `,{"id":"staff","open":false,"dishes":[{"id":5}]}]}`

const wok =
  `{"id":"wok","dishes":[{"id":1,"baht":60,"on":true},` + hidden + `,{"id":3,"baht":70,"on":true}]}`

const hidden = `{"id":2,"baht":65,"on":false,"note":"กุ้งหมด"}`

const one = `{"id":1,"baht":60}`
const three = `{"id":3,"baht":70}`

fn dish_plan() -> Plan {
  Plan().filter("baht", :at_least(1)).show(["id", "baht"]).filter("on", :equals("true"))
}

fn put(edited: Str, dish: Plan) -> Text {
  section = Plan().show(["id"]).map("dishes", "id", dish).filter("open", :differs("false"))
  lens = Plan().map("sections", "id", section).compile()
  lens.backward(lens.forward(menu), edited).apply(menu)
}

fn put_dishes(dishes: [Str]) -> Text {
  put(
    `{"sections":[{"id":"wok","dishes":[` + dishes.join(",") + "]}]}",
    dish_plan().preset("on", "true"),
  )
}

// Returns the ids of all the menu's dishes after an edit.
fn ids_after(dishes: [Str]) -> Text {
  put_dishes(dishes)
    .split_text(`"id":`)
    .filter(part => part[0].is_digit())
    .map(part => part[..1])
    .join(" ")
}

test "a hidden dish stays after the dish that it followed" {
  expect put_dishes([one, three]) == menu
  expect ids_after([three, one]) == "3 1 2 5"
  expect ids_after([three]) == "2 3 5"
  expect ids_after([one, `{"id":4,"baht":1}`, three]) == "1 2 4 3 5"
  expect put_dishes([]) == menu.replace(wok, `{"id":"wok","dishes":[` + hidden + "]}")
}

test "a new dish gets the presets, and is refused if it would be hidden without them" {
  expect put_dishes([`{"id":4,"baht":1}`]).contains(`{"id":4,"baht":1,"on":true}`)
  expect put(
    `{"sections":[{"id":"wok","dishes":[{"id":4,"baht":1}]}]}`,
    dish_plan(),
  ) fails Refusal { path: "/sections/0/dishes/0", reason: :filtered_out }
}

test "an edit that would hide a dish is refused" {
  expect put_dishes([one, `{"id":3,"baht":0}`]) fails Refusal {
    path: "/sections/0/dishes/1/baht",
    reason: :filtered_out,
  }

  expect put_dishes([`{"id":3}`]) fails Refusal {
    path: "/sections/0/dishes/0",
    reason: :filtered_out,
  }
}

test "a new dish can't take the key of a hidden one, even in a hidden section" {
  expect put_dishes([each(`{"id":2,"baht":1}`, `{"id":5,"baht":1}`)]) fails Refusal {
    path: "/sections/0/dishes/0/id",
    reason: :key_is_hidden,
  }
}

test "a list with hidden items can't be removed" {
  expect put(each(`{"sections":[]}`, `{"sections":[{"id":"wok"}]}`), dish_plan()) fails Refusal {
    path: "/sections/0/dishes",
    reason: :holds_hidden_items,
  }
}

test "a filter or a preset that makes no sense is refused" {
  plan = Plan().show(["a"]).map("b", "a", Plan().show(["a"]))
  expect plan.filter("c", :equals(each("lunch", "", "1 2"))) fails BadPlan {
    field: "c",
    mistake: :bad_json,
  }

  expect plan.filter("a", :at_least(1)).compile() fails BadPlan {
    field: "a",
    mistake: :not_in_list,
  }
}

test "a filter in an ungrouped object has to be in an item too" {
  plan = Plan().ungroup("stock", Plan().filter("price", :differs("0")))
  var message = ""
  _ = plan.compile() catch mistake { message = "{mistake}" }
  expect message
    == "the field stock/price has a filter or a preset, but isn't in an item of a mapped list"
}
