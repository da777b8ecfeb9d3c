// How an edit spaces the fields and items that it adds or moves, and which gaps it doesn't copy.

import lenses { Plan }
import ./generate { Maker, plan_for }
import ./menus { dishes }
import ./model

fn spaces(count: Int) -> Text { " ".repeat(count) }

test "forty new fields don't each copy a long run of spaces" {
  names = List.filled_by(40, n => "f{n + 1}")
  dish = Plan().show(["id"]).show(names.map(name => name[..]))
  lens = Plan().map("dishes", "id", dish).compile()
  gained = names.map(name => ",\"{name}\":1").join("")
  expect gained.size == 311

  id = each(`_"id":1`, `"id"_:1`, `"id":_1`).replace("_", spaces(100_000))
  (menu, expected) = (dishes(["\{{id}}"]), dishes(["\{{id}{gained}}"]))
  (split, edited) = (lens.forward(menu), dishes([`{"id":1` + gained + "}"]))
  expect lens.backward(split, edited).apply(menu) == expected

  current = `{"open":true,` + menu[1..]
  expect lens.merge(split, edited, current).apply(current) == `{"open":true,` + expected[1..]
}

// Returns what's added after a dish's members when it's given a price. Each _ is `count` spaces.
fn gain(members: Str, count: Int) -> Text {
  lens = Plan().map("dishes", "id", Plan().show(["id", "baht"])).compile()
  start = `{"dishes":[{` + members.replace("_", spaces(count))
  menu = start + "}]}"
  result = lens.backward(lens.forward(menu), dishes([`{"id":1,"baht":60}`])).apply(menu)
  gained = result.strip_prefix(start)?.strip_suffix("}]}") else panic("an old field was respaced")
  gained.replace(spaces(count), "_")
}

test gain {
  `"id": 1, "note": "x"`, 300 => `, "baht": 60`
  `"id": 1,_"note": "x"`, 300 => `,"baht": 60`
  `"id": 1, "note":_"x"`, 255 => `, "baht":_60`
  `"id": 1, "note":_"x"`, 256 => `, "baht":60`
  `"id": 1,_"note": "x"`, 255 => `,_"baht": 60`
  `"id": 1,_"note": "x"`, 256 => `,"baht": 60`
  `"id": 1_,_"note"_:_0`, 127 => `_,_"baht"_:_60`
  `"id": 1_,_"note"_:_0`, 128 => `,"baht":60`
  ` "id": 1,_"note": 0`, 256  => `,"baht": 60`
  `_"id":_1, "note": 0`, 300  => `, "baht": 60`
  `_"id": 1`, 256             => `,_"baht": 60`
  `_"id": 1`, 257             => `,"baht": 60`
}

// Each _ in the menu and the result is 300 spaces.
fn put(menu: Str, edited: Str) -> Text {
  lens = Plan().show(["a", "b", "c"]).compile()
  padded = menu.replace("_", spaces(300))
  lens.backward(lens.forward(padded), edited).apply(padded).replace(spaces(300), "_")
}

test put {
  `{_"a"_:_1_,_"x"_:_2_}`, `{"a":5,"b":6}` => `{_"a"_:_5_,_"x"_:_2,"b":6_}`
  `{_"a":1, "x":2}`, `{"b":6}`             => `{_"x":2, "b":6}`
  `{_"a":1}`, `{"b":6,"c":7}`              => `{"b":6,"c":7}`
  `{ "a":1,_"b":2}`, `{"c":7}`             => `{ "c":7}`
}

test "a very long gap between two dishes isn't copied to the others" {
  lens = Plan().map("dishes", "id", Plan().show(["id"])).compile()
  gap = "," + " ".repeat(each(255, 256, 1000))
  padded = `{"dishes":[{"id":1}` + gap + `{"id":2},{"id":3}]}`
  reversed = `{"dishes":[{"id":3},{"id":2},{"id":1}]}`
  expect lens.backward(lens.forward(padded), reversed).apply(padded)
    == if gap.size <= 256 { reversed.replace(",", gap) } else { reversed }
}

test "an edit doesn't multiply a long run of spaces, wherever the menu has it" {
  lens = Plan()
    .map("sections", "id", Plan().show(["id"]).map("dishes", "id", Plan().show(["id", "baht"])))
    .compile()

  // The run goes at each _ in turn, and a list has one dish or two before the edit.
  dishes = each(`_{_"id"_:_1_,_"note"_:_0_}_`, `_{"id":1}_,_{_"id"_:_2_}_`)
  places = (
    `_{_"sections"_:_[_{_"id":1,"dishes":_[` + dishes + `]_}_,_{"id":2,"dishes":[_]}_]_}_`
  ).split('_').list()

  ids = List.filled_by(50, n => 50 - n)
  many_dishes = ids.map(id => "\{\"id\":{id},\"baht\":5}").join(",")
  edited = `{"sections":[`
    + each(
      `{"id":1,"dishes":[` + many_dishes + "]}",
      `{"id":2,"dishes":[` + many_dishes + "]}",
      ids.map(id => "\{\"id\":{id},\"dishes\":[\{\"id\":{id}}]}").join(","),
    )
    + "]}"

  for at in 1..places.size {
    menu = places[..at].join("") + " ".repeat(10_000) + places[at..].join("")
    result = lens.backward(lens.forward(menu), edited).apply(menu)
    expect result.size <= menu.size + edited.size
  }
}

test "no edit or merge copies a long run of spaces, under any lens" (seed: u64) {
  set_time_limit(120s)

  var maker = Maker(seed)
  calls = maker.varied_calls(seed, 2)
  lens = plan_for(calls).compile()
  full = maker.menu(calls)
  (view, other) = (model.get(calls, full), model.get(calls, maker.menu(calls)))
  sparse = model.put(calls, full, maker.thinned(view)) else full
  menu = maker.padded(sparse, numbered_run)
  split = lens.forward(menu)

  // The kitchen lays its menu out anew, so a merge has other runs to copy.
  current = maker.padded(sparse, numbered_run)
  for edited in [view, maker.thinned(view), maker.rearranged(view), maker.edited(view, other)] {
    patch = lens.backward(split, edited.json()) catch _ { continue }
    expect_no_run_twice(patch.apply(menu))
    expect_no_run_twice(lens.merge(split, edited.json(), current).apply(current))
  }
}

const long_run = "\r" + " ".repeat(256)

// Each run ends with its own number, in tabs and newlines.
fn numbered_run(number: Int) -> Text {
  long_run + number.to_radix(2, 1).replace("0", "\t").replace("1", "\n") + "\r"
}

fn expect_no_run_twice(menu: Str) {
  numbers = menu.split_text(long_run)[1..].map(rest => copy rest.cut('\r').0)
  expect Set.of(numbers).size == numbers.size
}
