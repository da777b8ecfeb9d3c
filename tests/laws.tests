// Tries the package's rules on generated lenses, menus and edits.

import json
import lenses { Plan, Refusal }
import ./faults
import ./generate { Maker, plan_for }
import ./meals { Meals, notes }
import ./model
import ./rules { expect_right_edit, expect_right_split, parsed }

test "the view is the model's, and putting it back gives the original bytes" (seed: u64) {
  var maker = Maker(seed)
  calls = maker.calls(3, false).0
  lens = plan_for(calls).compile()
  menu = maker.messy(maker.menu(calls))
  split = lens.forward(menu)
  expect_right_split(calls, lens, menu, split, maker.messy(parsed(split.view)))
}

test "an edit is accepted exactly when the model accepts it, and has the same effect" (seed: u64) {
  set_time_limit(120s)

  var maker = Maker(seed)
  calls = maker.calls(3, false).0
  lens = plan_for(calls).compile()
  var menu = maker.messy(maker.menu(calls))
  other = model.get(calls, maker.menu(calls))
  for round in 0..8 {
    split = lens.forward(menu)
    edited = maker.edited(json.parse(split.view).tree(), other)

    // Plain text leaves most items' bytes as they were, and messy text makes all of them be parsed.
    text = if round % 2 == 0 { edited.json() } else { maker.messy(edited) }
    if expect_right_edit(calls, lens, menu, split, text) is some(result) { menu = result }
  }
}

test "a moved dish keeps its own notes, or the edit is refused" (seed: u64) {
  set_time_limit(120s)

  var meals = Meals(seed)
  calls = meals.calls()
  lens = plan_for(calls).compile()
  menu = meals.menu()
  split = lens.forward(menu.json())
  for _ in 0..4 {
    var view = parsed(split.view)
    is_within_list = meals.move_item(edit view)
    patch = lens.backward(split, view.json()) catch _ { continue }
    kept = notes(parsed(patch.apply(menu.json())))
    expect notes(menu).has_all(kept)
    expect is_within_list or kept == notes(menu)
  }
}

test "no note is lost because a key gained or lost its quotes" (seed: u64) {
  set_time_limit(120s)

  var meals = Meals(seed), maker = Maker(seed)
  lens = plan_for(meals.calls()).compile()
  menu = maker.requoted(meals.menu(), 0.5)
  split = lens.forward(menu.json())
  for chance in [0.05, 0.1, 0.3, 1.0] {
    edited = maker.messy(maker.requoted(parsed(split.view), chance))
    patch = lens.backward(split, edited) catch _ { continue }
    expect notes(parsed(patch.apply(menu.json()))) == notes(menu)
  }
}

test "a move or a change of quotes is only refused if the model refuses it" (seed: u64) {
  set_time_limit(120s)

  var meals = Meals(seed), maker = Maker(seed)
  calls = meals.calls()
  lens = plan_for(calls).compile()
  menu = maker.requoted(meals.menu(), 0.5).json()
  split = lens.forward(menu)
  var view = parsed(split.view)
  for _ in 0..3 {
    _ = meals.move_item(edit view)
    _ = expect_right_edit(calls, lens, menu, split, view.json())

    // A string that's requoted twice can become another string for the same number.
    requoted = maker.requoted(maker.requoted(view, 0.2), 0.2)
    _ = expect_right_edit(calls, lens, menu, split, requoted.json())
  }
}

test "under any lens, a change of quotes is only refused if the model refuses it" (seed: u64) {
  set_time_limit(120s)

  var maker = Maker(seed)
  calls = maker.calls(3, false).0
  lens = plan_for(calls).compile()
  menu = maker.messy(maker.menu(calls))
  split = lens.forward(menu)
  view = parsed(split.view)
  for edited in [view, maker.edited(view, view)] {
    _ = expect_right_edit(calls, lens, menu, split, maker.messy(maker.requoted(edited, 0.2)))
  }
}

test "exactly the objects whose views changed are rebuilt" (seed: u64) {
  set_time_limit(120s)

  var maker = if seed % 2 == 0 { Maker(seed) } else { Maker.long(seed, 12) }
  calls = maker.dish_calls(Int(seed % 3), seed % 5 == 0)
  lens = plan_for(calls).compile()
  menu = maker.menu(calls)
  split = lens.forward(menu.json())
  view = json.parse(split.view).tree()
  for edited in [maker.revalued(view, 0.05), maker.rearranged(view), maker.edited(view, view)] {
    after = model.put(calls, menu, edited) else continue

    // With its members in another order, an unchanged item has to be compared by its meaning.
    for text in [edited.json(), model.with_sorted_names(edited).json()] {
      expect lens.backward(split, text).rebuilt_size() == model.rebuilt_size(calls, menu, after)
    }
  }
}

test "a value at the limit on nesting is carried as any other is" (seed: u64) {
  set_time_limit(120s)

  var maker = Maker.long(seed, 4)
  calls = maker.dish_calls(1 + Int(seed % 2), seed % 5 == 0)
  lens = plan_for(calls).compile()
  menu = maker.menu(calls).json()
  split = lens.forward(menu)
  deep_menu = deepened(menu)
  deep_split = lens.forward(deep_menu)
  expect deep_split.view == deepened(split.view)
  expect lens.restore(deep_split.view, deep_split.side_record()) == deep_menu

  edited = maker.rearranged(maker.revalued(json.parse(split.view).tree(), 0.1))
  for text in [edited.json(), model.with_sorted_names(edited).json()] {
    patch = lens.backward(split, text) catch refusal {
      expect lens.backward(deep_split, deepened(text)) fails Refusal {
        path: refusal.path,
        reason: refusal.reason,
      }

      continue
    }

    // A preset stays as it is, so the zeros are put back before the two are compared.
    result = lens.backward(deep_split, deepened(text)).apply(deep_menu)
    expect result.replace(deepest, "0") == patch.apply(menu)
  }
}

const deepest = "[".repeat(256) + "]".repeat(256)

// No generated key is 0, and no generated filter tells 0 from a list.
fn deepened(text: Str) -> Text {
  text.replace(":0,", ":{deepest},").replace(":0}", ":{deepest}}")
}

test "a malformed value is refused with its own path, in a menu or a view" (seed: u64) {
  var maker = Maker.long(seed, 12)
  calls = maker.dish_calls(Int(seed % 2), false)
  lens = plan_for(calls).compile()
  menu = maker.menu(calls)
  split = lens.forward(menu.json())
  if maker.malformed(menu) is some((text, place)) {
    expect lens.forward(text) fails Refusal { path: faults.pointer(place), .. }
  }

  if maker.malformed(parsed(split.view)) is some((text, place)) {
    expect lens.backward(split, text) fails Refusal { path: faults.pointer(place), .. }
  }
}

test "damaged text is judged as the standard library's parser judges it" (seed: u64) {
  set_time_limit(120s)

  var maker = Maker.long(seed, 12)
  calls = maker.dish_calls(Int(seed % 2), false)
  lens = plan_for(calls).compile()
  menu = maker.spelled(maker.menu(calls))
  split = lens.forward(menu)
  view = maker.spelled(parsed(split.view))
  for _ in 0..8 {
    (bad_menu, bad_view) = (maker.damaged(menu), maker.damaged(view))
    expect_same_verdict(bad_menu, () => _ = lens.forward(bad_menu))
    expect_same_verdict(bad_view, () => _ = lens.backward(split, bad_view))
  }
}

fn expect_same_verdict(text: Str, call: fn() fails Refusal) {
  is_json = {
    _ = json.parse_with(text, json.Options { allow_duplicates: true })
    true
  } catch _ {
    false
  }

  call() catch refusal {
    expect not is_json or refusal.reason != :not_json
    return
  }

  expect is_json
}
