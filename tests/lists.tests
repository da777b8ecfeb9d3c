import json
import lenses { BadPlan, Lens, Patch, Plan, Refusal }

fn menu_lens() -> Lens {
  option = Plan().show(["size"])
  dish =
    Plan().show(["sku", "name"]).rename("sku", "id").map("options", "size", option, :within_list)
  section = Plan().show(["id"]).map("dishes", "id", dish)
  Plan().map("sections", "id", section).compile()
}

const menu = `
  {"sections": [
    {"id": "wok", "station": 1, "dishes": [
      {"sku": 1, "name": "ผัดไทย", "note": "ถั่วแยก"},
      {"sku": 2, "name": "กะเพรา", "note": "ไฟแรง"},
      {"sku": 3, "name": "ข้าวผัด", "options": [{"size": "L", "rice": 300}]}
    ]},
    {"id": "pot", "station": 2, "dishes": [
      {"sku": 4, "name": "ต้มยำ", "options": [{"size": "L", "prawns": 6}]}
    ]}
  ]}
  `

const pad_thai = `{"id":1,"name":"ผัดไทย"}`
const basil = `{"id":2,"name":"กะเพรา"}`
const rice = `{"id":3,"name":"ข้าวผัด","options":[{"size":"L"}]}`
const soup = `{"id":4,"name":"ต้มยำ","options":[{"size":"L"}]}`

fn view_with(wok: [Str], pot: [Str]) -> Text {
  `{"sections":[{"id":"wok","dishes":[`
    + wok.join(",")
    + `]},{"id":"pot","dishes":[`
    + pot.join(",")
    + "]}]}"
}

test "a lens maps over lists inside lists" {
  expect menu_lens().forward(menu).view == view_with([pad_thai, basil, rice], [soup])
}

test "an empty list is shown, and a null one is left out" {
  expect menu_lens().forward(`{"sections": [ ]}`).view == `{"sections":[]}`
  expect menu_lens().forward(`{"sections": null}`).view == `{}`
}

fn refusal_of(menu_text: Str) -> Text {
  lens = menu_lens()
  _ = lens.forward(menu_text) catch refusal { return "{refusal.path} {refusal.reason.name}" }
  "accepted"
}

test refusal_of {
  `{"sections":{}}`                           => "/sections not_list"
  `{"sections":[1]}`                          => "/sections/0 not_object"
  `{"sections":[{"id":1},{}]}`                => "/sections/1 no_key"
  `{"sections":[{"id":null}]}`                => "/sections/0/id bad_key"
  `{"sections":[{"id":"ก"},{"id":"\u0e01"}]}` => "/sections/1/id repeated_key"
  `{"sections":[{"id":1},{"id":"1"}]}`        => "accepted"
}

test "a dish's key has to be unique in the whole menu" {
  expect menu_lens().forward(menu.replace(`"sku": 4`, `"sku": 1.0`)) fails Refusal {
    path: "/sections/1/dishes/0/sku",
    reason: :repeated_key,
  }
}

test "a key has to be a value at the top of the item's view" {
  item = Plan().show(["a", "b"]).group("g", ["b"]).map("c", "a", Plan().show(["a"]))
  expect Plan().map("items", each("b", "c", "g", "z"), item) fails BadPlan {
    mistake: :not_a_key,
    ..,
  }
}

fn patch_for(edited: Str) -> Patch {
  lens = menu_lens()
  lens.backward(lens.forward(menu), edited)
}

fn put(edited: Str) -> Text { patch_for(edited).apply(menu) }

const pad_thai_line = `{"sku": 1, "name": "ผัดไทย", "note": "ถั่วแยก"}`
const basil_line = `{"sku": 2, "name": "กะเพรา", "note": "ไฟแรง"}`
const indent = "\n    "

test "reordered dishes keep their own notes" {
  expect put(view_with([basil, pad_thai, rice], [soup]))
    == menu.replace("{pad_thai_line},{indent}{basil_line}", "{basil_line},{indent}{pad_thai_line}")
}

test "a dish that's renamed and moved to another section keeps its note" {
  expect put(view_with([pad_thai, rice], [`{"name":"กะเพราไก่","id":2}`, soup]))
    == menu
      .replace("{basil_line},{indent}", "")
      .replace(`{"sku": 4`, basil_line.replace("กะเพรา", "กะเพราไก่") + "," + indent + `{"sku": 4`)
}

test "a dish that takes another's place doesn't get its note" {
  expect put(view_with([`{"id":9,"name":"ผัดไทย"}`, basil, rice], [soup]))
    == menu.replace(pad_thai_line, `{"sku":9,"name":"ผัดไทย"}`)
}

test "options with the same key in different dishes are unrelated" {
  large_basil = `{"id":2,"name":"กะเพรา","options":[{"size":"L"}]}`
  expect put(view_with([pad_thai, large_basil, `{"id":3,"name":"ข้าวผัด"}`], [soup]))
    == menu
      .replace(`"ไฟแรง"`, `"ไฟแรง", "options": [{"size":"L"}]`)
      .replace(`, "options": [{"size": "L", "rice": 300}]`, "")
}

test "only the objects on the way to an edit are rebuilt" {
  patch = patch_for(view_with([pad_thai, basil.replace("กะเพรา", "x"), rice], [soup]))
  around =
    `{"sections": [` + "\n  " + `{"id": "wok", "station": 1, "dishes": [` + indent + "\n  ]}\n]}"
  expect patch.rebuilt_size() == around.size + basil_line.replace("กะเพรา", "x").size
}

test "nothing is rebuilt for a view that was only laid out anew" {
  patch = patch_for(json.pretty(view_with([pad_thai, basil, rice], [soup])))
  expect patch.rebuilt_size() == 0 and patch.apply(menu) == menu
}

test "a repeated key is refused at its second use" {
  expect put(view_with([pad_thai, pad_thai], [])) fails Refusal {
    path: "/sections/0/dishes/1/id",
    reason: :repeated_key,
  }

  expect put(view_with([`{"id":9}`], [`{"id":9}`])) fails Refusal {
    path: "/sections/1/dishes/0/id",
    reason: :repeated_key,
  }

  // The second section's bytes haven't changed, so this would be missed if it were only skipped.
  expect put(view_with([soup], [soup])) fails Refusal {
    path: "/sections/1/dishes/0/id",
    reason: :repeated_key,
  }
}

test "an item needs a key" {
  expect put(view_with([pad_thai, `{}`], [])) fails Refusal {
    path: "/sections/0/dishes/1",
    reason: :no_key,
  }

  expect put(view_with([`{"id":[]}`], [])) fails Refusal {
    path: "/sections/0/dishes/0/id",
    reason: :bad_key,
  }

  expect put(`{"sections":null}`) fails Refusal { path: "/sections", reason: :not_list }
}

test "the limit on nesting is for a shown value, and not the lists and groups around it" {
  option = Plan().show(["id", "tags"]).group("more", ["tags"])
  dish = Plan().map("options", "id", option, :within_list).show(["id"])
  lens = Plan().map("dishes", "id", dish).compile()
  deep = "[".repeat(256) + "]".repeat(256)
  (first, second) = (`{"options":[{"id":1,"tags":` + deep + `}],"id":1}`, `{"id":2}`)
  split = lens.forward(`{"dishes":[` + "{second},{first}]}")

  moved = `{"dishes":[{"options":[{"id":1,"more":{"tags":` + deep + `}}],"id":1},{"id":2}]}`
  expect lens.backward(split, moved).apply(`{"dishes":[` + "{second},{first}]}")
    == `{"dishes":[` + "{first},{second}]}"

  expect lens.backward(split, moved.replace(deep, "[{deep}]")) fails Refusal {
    path: "/dishes/0/options/0/more/tags",
    reason: :too_deep,
  }
}

test "a price's exponent can have 18 digits, but not 19" {
  lens = Plan().map("dishes", "id", Plan().show(["id", "name", "baht"])).compile()
  cheap = `{"dishes":[{"id":1,"baht":60}]}`
  (split, dear) = (lens.forward(cheap), cheap.replace("60", "1e100000000000000000"))
  expect lens.backward(split, dear).apply(cheap) == dear
  expect lens.backward(split, cheap.replace("60", "1e1000000000000000000")) fails Refusal {
    path: "/dishes/0/baht",
    reason: :huge_exponent,
  }
}
