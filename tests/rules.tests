// Checks one call of the machine against the models, which share no code with it.

import json { Tree }
import lenses { Lens, Split }
import ./faults
import ./model { Call, with_sorted_names }

pub fn parsed(text: Str) -> Tree { with_sorted_names(json.parse(text).tree()) }

// The view has just what the plan shows, and the menu comes back from it byte for byte.
pub fn expect_right_split(calls: [Call], lens: Lens, menu: Str, split: Split, respelled: Str) {
  expect parsed(split.view) == with_sorted_names(model.get(calls, parsed(menu)))
  expect lens.restore(split.view, split.side_record()) == menu
  for view in [split.view[..], respelled] {
    patch = lens.backward(split, view)
    expect patch.apply(menu) == menu and patch.rebuilt_size() == 0
  }
}

// The edit has the model's result, or is refused for one of its faults. Returns the edited menu.
pub fn expect_right_edit(calls: [Call], lens: Lens, menu: Str, split: Split, text: Str) -> Text? {
  (before, edited) = (parsed(menu), parsed(text))
  expected = model.put(calls, before, edited)
  mistakes = faults.of(calls, before, edited)
  expect mistakes.is_empty() == (expected is not none)

  patch = lens.backward(split, text) catch refusal {
    expect mistakes.has(refusal)
    return none
  }

  result = patch.apply(menu)
  expect parsed(lens.forward(result).view) == edited
  expect parsed(result) == expected.map(tree => with_sorted_names(tree))
  result
}
