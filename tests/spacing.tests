// How an edit spaces the fields that it adds.

import lenses { Plan }
import ./menus { dishes }

fn spaces(count: Int) -> Text { " ".repeat(count) }

test "forty new fields don't each copy a long run of spaces" {
  names = List.filled_by(40, n => "f{n + 1}")
  dish = Plan().show(["id"]).show(names.map(name => name[..]))
  lens = Plan().map("dishes", "id", dish).compile()
  gained = names.map(name => ",\"{name}\":1").join("")
  expect gained.size == 311

  id = each(`_"id":1`, `"id"_:1`, `"id":_1`).replace("_", spaces(100_000))
  (menu, expected) = (dishes(["\{{id}}"]), dishes(["\{{id}{gained}}"]))
  (split, edited) = (lens.forward(menu), dishes([`{"id":1` + gained + "}"]))
  expect lens.backward(split, edited).apply(menu) == expected

  current = `{"open":true,` + menu[1..]
  expect lens.merge(split, edited, current).apply(current) == `{"open":true,` + expected[1..]
}

// Returns what's added after a dish's members when it's given a price. Each _ is `count` spaces.
fn gain(members: Str, count: Int) -> Text {
  lens = Plan().map("dishes", "id", Plan().show(["id", "baht"])).compile()
  start = `{"dishes":[{` + members.replace("_", spaces(count))
  menu = start + "}]}"
  result = lens.backward(lens.forward(menu), dishes([`{"id":1,"baht":60}`])).apply(menu)
  gained = result.strip_prefix(start)?.strip_suffix("}]}") else panic("an old field was respaced")
  gained.replace(spaces(count), "_")
}

test gain {
  `"id": 1, "note": "x"`, 300 => `, "baht": 60`
  `"id": 1,_"note": "x"`, 300 => `,"baht": 60`
  `"id": 1, "note":_"x"`, 255 => `, "baht":_60`
  `"id": 1, "note":_"x"`, 256 => `, "baht":60`
  `"id": 1,_"note": "x"`, 255 => `,_"baht": 60`
  `"id": 1,_"note": "x"`, 256 => `,"baht": 60`
  `"id": 1_,_"note"_:_0`, 127 => `_,_"baht"_:_60`
  `"id": 1_,_"note"_:_0`, 128 => `,"baht":60`
  ` "id": 1,_"note": 0`, 256  => `,"baht": 60`
  `_"id":_1, "note": 0`, 300  => `, "baht": 60`
  `_"id": 1`, 256             => `,_"baht": 60`
  `_"id": 1`, 257             => `,"baht": 60`
}

// Each _ in the menu and the result is 300 spaces.
fn put(menu: Str, edited: Str) -> Text {
  lens = Plan().show(["a", "b", "c"]).compile()
  padded = menu.replace("_", spaces(300))
  lens.backward(lens.forward(padded), edited).apply(padded).replace(spaces(300), "_")
}

test put {
  `{_"a"_:_1_,_"x"_:_2_}`, `{"a":5,"b":6}` => `{_"a"_:_5_,_"x"_:_2,"b":6_}`
  `{_"a":1, "x":2}`, `{"b":6}`             => `{_"x":2, "b":6}`
  `{_"a":1}`, `{"b":6,"c":7}`              => `{"b":6,"c":7}`
  `{ "a":1,_"b":2}`, `{"c":7}`             => `{ "c":7}`
}
