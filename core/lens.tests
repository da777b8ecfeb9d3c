// Compares the machine with its plain version, byte for byte, and with the models on long lists.

import json
import ./keys
import ./plan { Plan }
import /tests/generate { Maker, escaped, plan_for }
import /tests/meals { Meals }
import /tests/model
import /tests/plain/lens as plain
import /tests/rules { expect_right_edit, expect_right_split, parsed }

// Splits a menu as if its lists were long, so that small ones are cut into parts too.
fn Lens.forward_in_parts(self, menu: Str, long_list_size: Int) -> Split {
  (view, side) = forward.run(@program, menu, long_list_size) catch fault {
    fail pointer.explain(fault, menu)
  }

  Split { view, side, lens_checksum: @checksum }
}

fn Lens.plain(self) -> plain.Lens { plain.Lens { program: @program } }

// Returns whether the menu was accepted.
fn expect_same_split(lens: Lens, menu: Str, long_list_size: Int) -> Bool {
  expected = lens.plain().forward(menu) catch refusal {
    expect lens.forward_in_parts(menu, long_list_size) fails Refusal {
      path: refusal.path,
      reason: refusal.reason,
    }

    return false
  }

  split = lens.forward_in_parts(menu, long_list_size)
  expect split.view.bytes == expected.view
  expect lens.restore(split.view, split.side_record()) == menu

  // Each version reads what the other saved.
  expect lens.restore(split.view, lens.plain().side_record(expected)) == menu
  expect lens.plain().restore(split.view, split.side_record()) == menu.bytes
  true
}

// Returns the edited menu, or none if the edit was refused.
fn expect_same_edit(lens: Lens, menu: Str, edited: Str, long_list_size: Int) -> Text? {
  split = lens.forward_in_parts(menu, long_list_size)
  before = lens.plain().forward(menu)
  expected = lens.plain().put(before, edited, menu) catch refusal {
    expect lens.backward(split, edited) fails Refusal { path: refusal.path, reason: refusal.reason }
    return none
  }

  changes = lens.backward(split, edited)
  result = changes.apply(menu)
  expect result.bytes == expected.menu and changes.rebuilt_size() == expected.rebuilt_size
  result
}

fn long_list_size_for(seed: u64) -> Int { [100, 1500, 1 << 20][Int(seed % 3)] }

fn maker_and_calls(seed: u64) -> (Maker, List<model.Call>) {
  if seed % 4 == 0 {
    var maker = Maker(seed)
    calls = maker.calls(3, false).0
    return (maker, calls)
  }

  var maker = Maker.regular(seed)
  calls = maker.dish_calls(1 + Int(seed % 4 == 1), seed % 5 == 0)
  (maker, calls)
}

test "a menu is split or refused as the plain version does it" (seed: u64) {
  set_time_limit(120s)

  var (maker, calls) = maker_and_calls(seed)
  lens = plan_for(calls).compile()
  menu = maker.spelled(maker.menu(calls))
  expect expect_same_split(lens, menu, long_list_size_for(seed))
  for _ in 0..6 {
    _ = expect_same_split(lens, maker.damaged(menu), long_list_size_for(seed))
  }
}

test "an edit has the plain version's result or refusal" (seed: u64) {
  set_time_limit(120s)

  var (maker, calls) = maker_and_calls(seed)
  lens = plan_for(calls).compile()
  var menu = maker.spelled(maker.menu(calls))
  other = model.get(calls, maker.menu(calls))
  for round in 0..9 {
    view = json.parse(lens.forward(menu).view).tree()
    edited = if round % 3 == 0 { maker.revalued(view, 0.2) } else { maker.edited(view, other) }
    text = if round % 2 == 0 { edited.json() } else { maker.spelled(edited) }
    _ = expect_same_edit(lens, menu, maker.damaged(text), long_list_size_for(seed))
    if expect_same_edit(lens, menu, text, long_list_size_for(seed)) is some(result) {
      menu = result
    }
  }
}

test "a move between maps, or a change of quotes, gets the plain version's answer" (seed: u64) {
  var meals = Meals(seed), maker = Maker(seed)
  lens = plan_for(meals.calls()).compile()
  menu = maker.requoted(meals.menu(), 0.5).json()
  var view = parsed(lens.forward(menu).view)
  for _ in 0..3 {
    _ = meals.move_item(edit view)
    for edited in [view.json(), maker.spelled(maker.requoted(view, 0.2))] {
      _ = expect_same_edit(lens, menu, edited, long_list_size_for(seed))
    }
  }
}

test "adding fields beside gaps of about 256 bytes gets the plain version's answer" (seed: u64) {
  set_time_limit(120s)

  var maker = Maker(seed)
  calls = maker.varied_calls(seed, 2)
  lens = plan_for(calls).compile()
  full = maker.menu(calls)
  view = model.get(calls, full)
  sparse = model.put(calls, full, maker.thinned(view)) else full
  menu = maker.padded(sparse, number => " ".repeat(254 + number % 4))
  for edited in [view, maker.thinned(view), maker.rearranged(view)] {
    _ = expect_same_edit(lens, menu, edited.json(), long_list_size_for(seed))
  }
}

test "a menu that's cut off anywhere is refused as the plain version does it" {
  item = Plan().show(["id"]).map("more", "id", Plan().show(["id"]), :within_list)
  lens = Plan().map("dishes", "id", item).compile()
  dishes = List.filled_by(30, id => `{"id":` + "{id}" + `,"more":[{"id":1},{"id":2}]}`)
  menu = `{"dishes":[` + dishes.join(",") + "]}"
  for size in 0..=menu.size {
    expect expect_same_split(lens, menu[..size], 40) == (size == menu.size)
  }
}

// The tests from here on take the quick loops to their limits, which generated menus don't reach.

fn odd_lens() -> Lens {
  choice = Plan().show(["id"]).filter("on", :differs("false"))
  Plan()
    .map(
      "dishes",
      "id",
      Plan()
        .show(["id", "name", "baht"])
        .map("options", "id", choice, :within_list)
        .map("sides", "id", choice)
        .filter("on", :equals("true")),
    )
    .compile()
}

// Returns a menu of like dishes, in which `part` of the 20th is replaced.
fn odd_menu(part: Str, replacement: Str, count: Int = 30) -> Text {
  dishes = List.filled_by(count, id => {
    dish = `{"id":#,"baht":5,"name":"ก","on":true,"note":"x","options":[{"id":1},{"id":2}],`
      + `"sides":[{"id":"s#","on":true}]}`

    (if id == 20 { dish.replace(part, replacement) } else { dish }).replace("#", "{id}")
  })

  `{"dishes":[` + dishes.join(",") + "]}"
}

fn expect_same_answers(lens: Lens, menu: Str) {
  for long_list_size in [300, 1 << 20] {
    if not expect_same_split(lens, menu, long_list_size) { continue }

    view = lens.forward(menu).view
    for edited in [json.pretty(escaped(view, false)), view.replace(`"baht":5`, `"baht":50`)] {
      expect expect_same_edit(lens, menu, edited, long_list_size) is not none
    }
  }
}

test "one odd dish among like ones gets the plain version's answer" {
  (part, replacement) = each(
    (`"on":true,`, `"on":false,`),
    (`"on":true,`, `"on":1,`),
    (`"on":true,`, ""),
    (`,"on":true}`, `,"on":false}`),
    (`"id":#,`, ""),
    (`"id":#,`, `"id":true,`),
    (`"id":#,`, `"id":3.0,`),
    (`"id":#,`, `"id":3,"id":3,`),
    (`"s#"`, `"\u00737"`),
    (`{"id":2}`, `{"id":1e0}`),
    (`{"id":2}`, `{"id":1},{"id":2,}`),
    (`[{"id":1},{"id":2}]`, "null"),
    (`[{"id":1},{"id":2}]`, "[ ]"),
    (":5", ":5e1"),
    (":5", ":05"),
    (":5", ":123456789.5"),
  )

  expect_same_answers(odd_lens(), odd_menu(part, replacement))
}

test "of several repeated keys, the refusal is for the one whose item ends first" {
  menu = odd_menu(`"id":#`, `"id":3`).replace(each(`"s19"`, `"s20"`, `"s21"`), `"s4"`)
  expect not expect_same_split(odd_lens(), menu + each("", "x"), each(300, 1 << 20))
}

test "values and objects can outgrow a vector, a buffer and a word" {
  set_time_limit(120s)

  long = `"` + "a".repeat(each(126, 127, 4200, 8000, 8700, 65_533, 70_000)) + `"`
  (part, replacement) = each(
    (`"ก"`, long),
    (`"x"`, long),
    (`"ก","on":true`, long + `,"on":false`),
    (`{"id":#`, " ".repeat(long.size) + `{"id":#`),
  )

  expect_same_answers(odd_lens(), odd_menu(part, replacement))
}

test "a run can fill its buffers with views, records or keys" {
  set_time_limit(120s)

  tiny = List.filled_by(600, id => `{"id":` + "{id}}")
  long_name = Plan().show(["id"]).rename("id", "n".repeat(100))
  expect_same_answers(odd_lens(), odd_menu("?", "", count: 150))
  expect_same_answers(
    odd_lens(),
    `{"dishes":[{"id":1,"on":true,"sides":[` + tiny.join(",") + "]}]}",
  )
  expect_same_answers(
    Plan().map("dishes", "n".repeat(100), long_name).compile(),
    `{"dishes":[` + tiny.join(",") + "]}",
  )
}

test "an item can have many fields" {
  names = List.filled_by(each(9, 10, 40, 41), n => "f{n}")
  lens = Plan().map("dishes", "f0", Plan().show(names.map(name => name[..]))).compile()
  dishes = List.filled_by(30, id => {
    "\{"
      + names.filter(name => name != "f{id % 3 + 7}").map(name => "\"{name}\":{id}").join(",")
      + "}"
  })

  expect_same_answers(lens, `{"dishes":[` + dishes.join(",") + "]}")
}

test "lists can nest deeper than the quick loops follow" {
  var plan = Plan().show(["id", "baht"]), inside = `"baht":5`
  for _ in 0..each(8, 9, 10) {
    plan = Plan().show(["id"]).map("in", "id", plan, :within_list)
    inside = `"in":[{"id":1,` + inside + "}]"
  }

  dishes = List.filled_by(12, id => `{"id":` + "{id},{inside}}")
  expect_same_answers(
    Plan().map("dishes", "id", plan).compile(),
    `{"dishes":[` + dishes.join(",") + "]}",
  )
}

test "a list can end with a hidden item that has a long list of its own" {
  sides = List.filled_by(100, id => `{"id":` + "{id}}").join(",")
  menu = `{"dishes":[{"id":1,"on":true},{"id":2,"sides":[` + sides + `],"on":false}]}`
  expect expect_same_split(odd_lens(), menu, 100)
}

// The tests from here on use the models, since the plain version shares the scanner and the
// compiler with the machine.

// Splits and edits a menu with one long list, whose items are nearly all laid out alike. Returns
// how many parts it was cut into.
fn expect_right_long_list(seed: u64, size: Int, long_list_size: Int) -> Int {
  var maker = Maker.long(seed, size)
  calls = maker.dish_calls(Int(seed % 2), seed % 5 == 0)
  lens = plan_for(calls).compile()
  menu = maker.spelled(maker.menu(calls))
  split = lens.forward_in_parts(menu, long_list_size)
  view = json.parse(split.view).tree()
  expect_right_split(calls, lens, menu, split, maker.spelled(view))

  revalued = maker.revalued(view, 0.1)
  rearranged = maker.rearranged(revalued)
  for edited in [revalued, rearranged, maker.edited(rearranged, view)] {
    _ = expect_right_edit(calls, lens, menu, split, maker.spelled(edited))
  }

  split.side.parts.size
}

test "a long, regular list follows the models, whole or in parts" (seed: u64) {
  set_time_limit(120s)

  _ = expect_right_long_list(seed, 20 + Int(seed % 101), long_list_size_for(seed))
}

test "a list that's long enough for several cores at the real limit follows the models" {
  set_time_limit(120s)

  // An odd seed's items have lists of their own.
  (seed, size) = each((u64(1), 1200), (u64(2), 5000))
  expect expect_right_long_list(seed, size, 256 << 10) > 2
}

// A part can begin or end at any item, and any item that's in it or around it can be hidden.
test "every choice of hidden items follows the models, wherever the lists are cut" {
  set_time_limit(120s)

  shown: List<model.Call> = [:show("id"), :filter("on", :between(1, 1))]
  side = model.Mapping { name: "sides", key: "id", calls: shown, is_per_list: false }
  dish = model.Mapping { ..side, name: "dishes", calls: shown + [model.Call.map(side)] }
  calls: List<model.Call> = [:map(dish)]
  lens = plan_for(calls).compile()
  (dishes_on, sides_on) = (each(0..8), each(0..8))

  // An inner list is only cut if the dishes before it were too short for the outer one to be.
  first_long = each(0..3)
  dishes = List.filled_by(3, n => {
    sides = List.filled_by(
      if n < first_long { 1 } else { 9 },
      k => "\{\"id\":{9 * n + k},\"on\":{(sides_on >> (k / 3)) & 1}}",
    )
    "\{\"id\":{n},\"sides\":[{sides.join(",")}],\"on\":{(dishes_on >> n) & 1}}"
  })

  menu = `{"dishes":[` + dishes.join(",") + "]}"
  var maker = Maker(u64(8 * dishes_on + sides_on))
  for long_list_size in 10..menu.size by 17 {
    split = lens.forward_in_parts(menu, long_list_size)
    expect_right_split(calls, lens, menu, split, json.pretty(split.view))
    _ = expect_right_edit(calls, lens, menu, split, maker.rearranged(parsed(split.view)).json())
  }
}

test "dishes whose keys overflow the table keep their own notes" (seed: u64) {
  set_time_limit(120s)

  // These all start at the same slot, and there are more of them than are searched from there.
  var ids = List<Int>(), id = 0
  while ids.size < 40 {
    if keys.hash("{id}", 0, "{id}".size) >> 56 == 0 { ids.push(id) }
    id += 1
  }

  shown: List<model.Call> = [:show("id"), :filter("on", :between(1, 9))]
  calls: List<model.Call> = [
    :map(model.Mapping { name: "dishes", key: "id", calls: shown, is_per_list: false }),
  ]
  lens = plan_for(calls).compile()
  dishes = List.filled_by(ids.size, n => "\{\"id\":{ids[n]},\"on\":{n % 4},\"note\":{n}}")
  menu = `{"dishes":[` + dishes.join(",") + "]}"
  split = lens.forward(menu)

  var maker = Maker(seed)
  edited = maker.rearranged(parsed(split.view)).json()
  expect expect_right_edit(calls, lens, menu, split, edited) is not none

  // The one that's added is usually repeated, and otherwise hidden.
  added = ",\{\"id\":{ids[Int(seed % 40)]}}]"
  expect expect_right_edit(calls, lens, menu, split, split.view.replace("]", added)) is none
  expect lens.forward(menu.replace("]", added)) fails Refusal {
    path: "/dishes/40/id",
    reason: :repeated_key,
  }
}
