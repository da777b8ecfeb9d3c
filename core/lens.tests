// Compares the machine with its plain version, byte for byte.

import json
import /tests/generate { Maker, plan_for }
import /tests/model
import /tests/plain/lens as plain

fn Lens.plain(self) -> plain.Lens { plain.Lens { program: @program } }

// Returns whether the menu was accepted.
fn expect_same_split(lens: Lens, menu: Str) -> Bool {
  expected = lens.plain().forward(menu) catch refusal {
    expect lens.forward(menu) fails Refusal { path: refusal.path, reason: refusal.reason }
    return false
  }

  split = lens.forward(menu)
  expect split.view.bytes == expected.view
  expect lens.restore(split.view, split.side_record()) == menu

  // Each version reads what the other saved.
  expect lens.restore(split.view, lens.plain().side_record(expected)) == menu
  expect lens.plain().restore(split.view, split.side_record()) == menu.bytes
  true
}

// Returns the edited menu, or none if the edit was refused.
fn expect_same_edit(lens: Lens, menu: Str, edited: Str) -> Text? {
  split = lens.forward(menu)
  before = lens.plain().forward(menu)
  expected = lens.plain().put(before, edited, menu) catch refusal {
    expect lens.backward(split, edited) fails Refusal { path: refusal.path, reason: refusal.reason }
    return none
  }

  changes = lens.backward(split, edited)
  result = changes.apply(menu)
  expect result.bytes == expected.menu and changes.rebuilt_size() == expected.rebuilt_size
  result
}

fn maker_and_calls(seed: u64) -> (Maker, List<model.Call>) {
  if seed % 4 == 0 {
    var maker = Maker(seed)
    calls = maker.calls(3, false).0
    return (maker, calls)
  }

  var maker = Maker.regular(seed)
  item =
    maker.calls(1 + Int(seed % 4 == 1), true).0 + [model.Call.show("sku"), :rename("sku", "id")]
  (
    maker,
    [:map(model.Mapping { name: "dishes", key: "id", calls: item, is_per_list: seed % 5 == 0 })],
  )
}

test "a menu is split or refused as the plain version does it" (seed: u64) {
  set_time_limit(120s)

  var (maker, calls) = maker_and_calls(seed)
  lens = plan_for(calls).compile()
  menu = maker.spelled(maker.menu(calls))
  expect expect_same_split(lens, menu)
  for _ in 0..6 { _ = expect_same_split(lens, maker.damaged(menu)) }
}

test "an edit has the plain version's result or refusal" (seed: u64) {
  set_time_limit(120s)

  var (maker, calls) = maker_and_calls(seed)
  lens = plan_for(calls).compile()
  var menu = maker.spelled(maker.menu(calls))
  other = model.get(calls, maker.menu(calls))
  for round in 0..9 {
    view = json.parse(lens.forward(menu).view).tree()
    edited = if round % 3 == 0 { maker.revalued(view, 0.2) } else { maker.edited(view, other) }
    text = if round % 2 == 0 { edited.json() } else { maker.spelled(edited) }
    _ = expect_same_edit(lens, menu, maker.damaged(text))
    if expect_same_edit(lens, menu, text) is some(result) { menu = result }
  }
}
