import lenses { Lens, Plan, Refusal }

fn dish_lens() -> Lens {
  Plan()
    .show(["id", "ชื่อ", "tags"])
    .rename("ชื่อ", "name")
    .ungroup("pricing", Plan().show(["baht"]))
    .group("label", ["name", "baht"])
    .compile()
}

const dish = `
  {
    "id": 7,
    "note": "ไม่ใส่ถั่ว",
    "\u0e0a\u0e37\u0e48\u0e2d": "ผัด\u0e44ทย",
    "pricing": { "cost": 31, "baht": 60.50 }
  }

  `

test "the view has the named fields, renamed and regrouped, and no others" {
  expect dish_lens().forward(dish).view == `{"id":7,"label":{"name":"ผัด\u0e44ทย","baht":60.50}}`
}

test "a missing field is left out of the view, but a group is always there" {
  expect dish_lens().forward(each(`{}`, `{"pricing":null}`, `{"pricing":{}}`)).view
    == `{"label":{}}`
}

test "a menu that doesn't fit is refused with its path" {
  lens = dish_lens()
  expect lens.forward("[]") fails Refusal { path: "", reason: :not_object }
  expect lens.forward(`{"pricing":5}`) fails Refusal { path: "/pricing", reason: :not_object }
  expect lens.forward(`{"id":1,"id":2}`) fails Refusal { path: "/id", reason: :repeated_name }
  expect lens.forward(`{"note":[1,x]}`) fails Refusal { path: "/note/1", reason: :not_json }
  expect lens.forward(`{} {}`) fails Refusal { path: "", reason: :not_json }
}
