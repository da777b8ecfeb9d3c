// Compares the machine with its plain version, byte for byte.

import json
import ./plan { Plan }
import /tests/generate { Maker, plan_for }
import /tests/model
import /tests/plain/lens as plain

// Splits a menu as if its lists were long, so that small ones are cut into parts too.
fn Lens.forward_in_parts(self, menu: Str, long_list_size: Int) -> Split {
  (view, side) = forward.run(@program, menu, long_list_size) catch fault {
    fail pointer.explain(fault, menu)
  }

  Split { view, side, lens_checksum: @checksum }
}

fn Lens.plain(self) -> plain.Lens { plain.Lens { program: @program } }

// Returns whether the menu was accepted.
fn expect_same_split(lens: Lens, menu: Str, long_list_size: Int) -> Bool {
  expected = lens.plain().forward(menu) catch refusal {
    expect lens.forward_in_parts(menu, long_list_size) fails Refusal {
      path: refusal.path,
      reason: refusal.reason,
    }

    return false
  }

  split = lens.forward_in_parts(menu, long_list_size)
  expect split.view.bytes == expected.view
  expect lens.restore(split.view, split.side_record()) == menu

  // Each version reads what the other saved.
  expect lens.restore(split.view, lens.plain().side_record(expected)) == menu
  expect lens.plain().restore(split.view, split.side_record()) == menu.bytes
  true
}

// Returns the edited menu, or none if the edit was refused.
fn expect_same_edit(lens: Lens, menu: Str, edited: Str, long_list_size: Int) -> Text? {
  split = lens.forward_in_parts(menu, long_list_size)
  before = lens.plain().forward(menu)
  expected = lens.plain().put(before, edited, menu) catch refusal {
    expect lens.backward(split, edited) fails Refusal { path: refusal.path, reason: refusal.reason }
    return none
  }

  changes = lens.backward(split, edited)
  result = changes.apply(menu)
  expect result.bytes == expected.menu and changes.rebuilt_size() == expected.rebuilt_size
  result
}

fn long_list_size_for(seed: u64) -> Int { [100, 1500, 1 << 20][Int(seed % 3)] }

fn maker_and_calls(seed: u64) -> (Maker, List<model.Call>) {
  if seed % 4 == 0 {
    var maker = Maker(seed)
    calls = maker.calls(3, false).0
    return (maker, calls)
  }

  var maker = Maker.regular(seed)
  item =
    maker.calls(1 + Int(seed % 4 == 1), true).0 + [model.Call.show("sku"), :rename("sku", "id")]
  (
    maker,
    [:map(model.Mapping { name: "dishes", key: "id", calls: item, is_per_list: seed % 5 == 0 })],
  )
}

test "a menu is split or refused as the plain version does it" (seed: u64) {
  set_time_limit(120s)

  var (maker, calls) = maker_and_calls(seed)
  lens = plan_for(calls).compile()
  menu = maker.spelled(maker.menu(calls))
  expect expect_same_split(lens, menu, long_list_size_for(seed))
  for _ in 0..6 {
    _ = expect_same_split(lens, maker.damaged(menu), long_list_size_for(seed))
  }
}

test "an edit has the plain version's result or refusal" (seed: u64) {
  set_time_limit(120s)

  var (maker, calls) = maker_and_calls(seed)
  lens = plan_for(calls).compile()
  var menu = maker.spelled(maker.menu(calls))
  other = model.get(calls, maker.menu(calls))
  for round in 0..9 {
    view = json.parse(lens.forward(menu).view).tree()
    edited = if round % 3 == 0 { maker.revalued(view, 0.2) } else { maker.edited(view, other) }
    text = if round % 2 == 0 { edited.json() } else { maker.spelled(edited) }
    _ = expect_same_edit(lens, menu, maker.damaged(text), long_list_size_for(seed))
    if expect_same_edit(lens, menu, text, long_list_size_for(seed)) is some(result) {
      menu = result
    }
  }
}

test "a menu that's cut off anywhere is refused as the plain version does it" {
  item = Plan().show(["id"]).map("more", "id", Plan().show(["id"]), :within_list)
  lens = Plan().map("dishes", "id", item).compile()
  dishes = List.filled_by(30, id => `{"id":` + "{id}" + `,"more":[{"id":1},{"id":2}]}`)
  menu = `{"dishes":[` + dishes.join(",") + "]}"
  for size in 0..=menu.size {
    expect expect_same_split(lens, menu[..size], 40) == (size == menu.size)
  }
}
