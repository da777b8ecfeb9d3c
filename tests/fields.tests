import lenses { Lens, Plan, Refusal }

fn dish_lens() -> Lens {
  Plan()
    .show(["id", "ชื่อ", "tags"])
    .rename("ชื่อ", "name")
    .ungroup("pricing", Plan().show(["baht"]))
    .group("label", ["name", "baht"])
    .compile()
}

const dish = `
  {
    "id": 7,
    "note": "ไม่ใส่ถั่ว",
    "\u0e0a\u0e37\u0e48\u0e2d": "ผัด\u0e44ทย",
    "pricing": { "cost": 31, "baht": 60.50 }
  }

  `

test "the view has the named fields, renamed and regrouped, and no others" {
  expect dish_lens().forward(dish).view == `{"id":7,"label":{"name":"ผัด\u0e44ทย","baht":60.50}}`
}

test "a missing field is left out of the view, but a group is always there" {
  expect dish_lens().forward(each(`{}`, `{"pricing":null}`, `{"pricing":{}}`)).view
    == `{"label":{}}`
}

test "a menu that doesn't fit is refused with its path" {
  lens = dish_lens()
  expect lens.forward("[]") fails Refusal { path: "", reason: :not_object }
  expect lens.forward(`{"pricing":5}`) fails Refusal { path: "/pricing", reason: :not_object }
  expect lens.forward(`{"id":1,"id":2}`) fails Refusal { path: "/id", reason: :repeated_name }
  expect lens.forward(`{"note":[1,x]}`) fails Refusal { path: "/note/1", reason: :not_json }
  expect lens.forward(`{} {}`) fails Refusal { path: "", reason: :not_json }
}

fn put(menu: Str, edited: Str) -> Text {
  lens = dish_lens()
  lens.backward(lens.forward(menu), edited).apply(menu)
}

test "an unedited view gives the original, even if the app has respelled it" {
  respelled = ` {"label": {"baht": 60.5, "name": "\u0e1cัดไทย"}, "id": 7} `
  expect put(dish, each(dish_lens().forward(dish).view, respelled)) == dish
}

test "an edit changes only its own bytes" {
  expect put(dish, `{"id":7,"label":{"name":"ผัดไทย","baht":65}}`) == dish.replace("60.50", "65")
  expect put("\u{feff}" + `{"id":1} `, `{"id":2,"label":{}}`) == "\u{feff}" + `{"id":2} `
}

test put {
  `{"id": 1, "x": 2}`, `{"label":{}}`               => `{"x": 2}`
  `{ "x": 2, "id": 1 }`, `{"label":{}}`             => `{ "x": 2 }`
  `{ "x": 2 }`, `{"tags":["a"],"label":{}}`         => `{ "x": 2, "tags": ["a"] }`
  `{"x":1, "x":2}`, `{"id":null,"label":{}}`        => `{"x":1, "x":2, "id":null}`
  `{}`, `{"label":{"baht":5}}`                      => `{"pricing":{"baht":5}}`
  `{"pricing":null}`, `{"label":{"baht":5}}`        => `{"pricing":{"baht":5}}`
  `{"pricing":null}`, `{"id":1,"label":{}}`         => `{"pricing":null,"id":1}`
  `{"pricing":{"baht":5,"cost":3}}`, `{"label":{}}` => `{"pricing":{"cost":3}}`
}

test "an edit that wouldn't show in the next view is refused with its path" {
  expect put(dish, `{"note":"","label":{}}`) fails Refusal { path: "/note", reason: :unknown_field }
  expect put(dish, `{"label":{"cost":1}}`) fails Refusal {
    path: "/label/cost",
    reason: :unknown_field,
  }

  expect put(dish, `{"id":7}`) fails Refusal { path: "/label", reason: :missing }
  expect put(dish, `{"label":null}`) fails Refusal { path: "/label", reason: :not_object }
  expect put(dish, `{"id":7,"id":8}`) fails Refusal { path: "/id", reason: :repeated_name }
  expect put(dish, `{"label":{"baht":6.}}`) fails Refusal { path: "/label/baht", reason: :not_json }
}
