import lenses { BadPlan, Lens, Plan, Refusal }

fn menu_lens() -> Lens {
  option = Plan().show(["size"])
  dish =
    Plan().show(["sku", "name"]).rename("sku", "id").map("options", "size", option, :within_list)
  section = Plan().show(["id"]).map("dishes", "id", dish)
  Plan().map("sections", "id", section).compile()
}

const menu = `
  {"sections": [
    {"id": "wok", "station": 1, "dishes": [
      {"sku": 1, "name": "ผัดไทย", "note": "ถั่วแยก"},
      {"sku": 2, "name": "กะเพรา", "note": "ไฟแรง"},
      {"sku": 3, "name": "ข้าวผัด", "options": [{"size": "L", "rice": 300}]}
    ]},
    {"id": "pot", "station": 2, "dishes": [
      {"sku": 4, "name": "ต้มยำ", "options": [{"size": "L", "prawns": 6}]}
    ]}
  ]}
  `

const pad_thai = `{"id":1,"name":"ผัดไทย"}`
const basil = `{"id":2,"name":"กะเพรา"}`
const rice = `{"id":3,"name":"ข้าวผัด","options":[{"size":"L"}]}`
const soup = `{"id":4,"name":"ต้มยำ","options":[{"size":"L"}]}`

fn view_with(wok: [Str], pot: [Str]) -> Text {
  `{"sections":[{"id":"wok","dishes":[`
    + wok.join(",")
    + `]},{"id":"pot","dishes":[`
    + pot.join(",")
    + "]}]}"
}

test "a lens maps over lists inside lists" {
  expect menu_lens().forward(menu).view == view_with([pad_thai, basil, rice], [soup])
}

test "an empty list is shown, and a null one is left out" {
  expect menu_lens().forward(`{"sections": [ ]}`).view == `{"sections":[]}`
  expect menu_lens().forward(`{"sections": null}`).view == `{}`
}

fn refusal_of(menu_text: Str) -> Text {
  lens = menu_lens()
  _ = lens.forward(menu_text) catch refusal { return "{refusal.path} {refusal.reason.name}" }
  "accepted"
}

test refusal_of {
  `{"sections":{}}`                           => "/sections not_list"
  `{"sections":[1]}`                          => "/sections/0 not_object"
  `{"sections":[{"id":1},{}]}`                => "/sections/1 no_key"
  `{"sections":[{"id":null}]}`                => "/sections/0/id bad_key"
  `{"sections":[{"id":"ก"},{"id":"\u0e01"}]}` => "/sections/1/id repeated_key"
  `{"sections":[{"id":1},{"id":"1"}]}`        => "accepted"
}

test "a dish's key has to be unique in the whole menu" {
  expect menu_lens().forward(menu.replace(`"sku": 4`, `"sku": 1.0`)) fails Refusal {
    path: "/sections/1/dishes/0/sku",
    reason: :repeated_key,
  }
}

test "a key has to be a value at the top of the item's view" {
  item = Plan().show(["a", "b"]).group("g", ["b"]).map("c", "a", Plan().show(["a"]))
  expect Plan().map("items", each("b", "c", "g", "z"), item) fails BadPlan {
    mistake: :not_a_key,
    ..,
  }
}
