// Tries the package's rules on generated lenses, menus and edits.

import json { Tree }
import ./faults
import ./generate { Maker, plan_for }
import ./model { with_sorted_names }

fn parsed(text: Str) -> Tree { with_sorted_names(json.parse(text).tree()) }

test "the view is the model's, and putting it back gives the original bytes" (seed: u64) {
  var maker = Maker(seed)
  calls = maker.calls(3, false).0
  lens = plan_for(calls).compile()
  menu = maker.messy(maker.menu(calls))
  split = lens.forward(menu)
  expect parsed(split.view) == with_sorted_names(model.get(calls, parsed(menu)))
  expect lens.restore(split.view, split.side_record()) == menu

  for view in [split.view, maker.messy(parsed(split.view))] {
    patch = lens.backward(split, view)
    expect patch.apply(menu) == menu and patch.rebuilt_size() == 0
  }
}

test "an edit is accepted exactly when the model accepts it, and has the same effect" (seed: u64) {
  set_time_limit(120s)

  var maker = Maker(seed)
  calls = maker.calls(3, false).0
  lens = plan_for(calls).compile()
  var menu = maker.messy(maker.menu(calls))
  other = model.get(calls, maker.menu(calls))
  for round in 0..8 {
    split = lens.forward(menu)
    edited = maker.edited(json.parse(split.view).tree(), other)
    expected = model.put(calls, parsed(menu), edited)
    mistakes = faults.of(calls, parsed(menu), edited)
    expect mistakes.is_empty() == (expected is not none)

    // Plain text leaves most items' bytes as they were, and messy text makes all of them be parsed.
    text = if round % 2 == 0 { edited.json() } else { maker.messy(edited) }
    patch = lens.backward(split, text) catch refusal {
      expect mistakes.has(refusal)
      continue
    }

    menu = patch.apply(menu)
    expect parsed(lens.forward(menu).view) == with_sorted_names(edited)
    expect parsed(menu) == expected.map(tree => with_sorted_names(tree))
  }
}
