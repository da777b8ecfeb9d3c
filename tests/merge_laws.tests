// Tries the rules of a merge on generated lenses, menus and changes.

import json { Tree }
import lenses { Conflict, Lens, MergeFailure }
import ./generate { Maker, plan_for }
import ./merge_model { Merge, Nodes, nodes_of, shown }
import ./model { Call, with_sorted_names }
import ./rivals { Rivals }
import ./rules { parsed }

fn listed(conflicts: [Conflict]) -> List<Text> {
  conflicts
    .map(each => "{each}: {each.kitchen_version.map(text => parsed(text).json()) else "none"}")
    .sorted()
}

fn first_refusal(lens: Lens, old_menu: Str, edited: Str, menu: Str) -> MergeFailure? {
  split = lens.forward(old_menu)
  _ = lens.backward(split, edited) catch refusal { return :bad_edit(refusal) }
  _ = lens.forward(menu) catch refusal { return :bad_menu(refusal) }
  none
}

// The merge has the model's result, or fails with just the model's conflicts.
fn expect_right_merge(calls: [Call], lens: Lens, old_menu: Str, edited: Str, menu: Str) {
  split = lens.forward(old_menu)
  refusal = first_refusal(lens, old_menu, edited, menu)
  expected = Merge(calls, parsed(old_menu), parsed(edited), parsed(menu))
  patch = lens.merge(split, edited, menu) catch failure {
    match failure {
      :conflicts(all) => {
        expect refusal is none and listed(all) == listed(expected.conflicts())
        expect_only_current_view(all, lens.forward(menu).view)
      }
      else => expect refusal == failure
    }

    return
  }

  expect refusal is none and expected.conflicts() == []

  merged = patch.apply(menu)
  expect parsed(merged)
    == model.put(calls, parsed(menu), expected.view(calls)).map(tree => with_sorted_names(tree))

  result = nodes_of(calls, parsed(merged), true)
  for side in [expected.app, expected.kitchen] {
    expect_changes_kept(expected.before, side, result)
  }

  again = lens.merge(split, edited, merged)
  expect again.apply(merged) == merged and again.rebuilt_size() == 0
}

// Whatever the rules say, a version is a piece of the view that the app could fetch now. So it has
// nothing hidden, and nothing of the app's.
fn expect_only_current_view(conflicts: [Conflict], view: Str) {
  for conflict in conflicts {
    if conflict.kitchen_version is some(version) { expect view.contains(version) }
  }
}

// Whatever the rules say, nothing that a side did is undone. That includes what's hidden.
fn expect_changes_kept(before: Nodes, side: Nodes, result: Nodes) {
  for id, was in before { expect was.is_hidden or side.has(id) or not result.has(id) }
  for id, node in side {
    (was, now) = (before.get(id), result.get(id))
    if node.owner != was?.owner { expect now?.owner == node.owner }
    if node.is_hidden { expect now?.is_hidden == true and now?.values == node.values }
    if node.hidden_fields.size > 0 and node.hidden_fields != was?.hidden_fields {
      expect now?.hidden_fields == node.hidden_fields
    }

    for name in node.values.keys() + (was?.values.keys() else []) {
      value = node.values.get(name)
      if value != was?.values.get(name) {
        expect now is some(kept) and kept.values.get(name) == value
      }
    }
  }
}

// Returns a menu with a few changes, which often include the app's own.
fn changed_menu(
  edit maker: Maker,
  calls: [Call],
  menu: Tree,
  edited: Tree,
  other: Tree,
  round: Int,
) -> Tree {
  match round % 4 {
    0 => maker.edited(model.put(calls, menu, edited) else menu, other)
    1 => maker.rearranged(menu, 0.5)
    else => maker.edited(menu, other)
  }
}

test "a merge has the model's result or its conflicts, under any lens" (seed: u64) {
  set_time_limit(120s)

  var maker = Maker(seed)
  calls = maker.varied_calls(seed, 3)
  lens = plan_for(calls).compile()
  (old_menu, other) = (maker.menu(calls), maker.menu(calls))
  old_text = maker.messy(old_menu)
  for round in 0..4 {
    edited = maker.edited(model.get(calls, old_menu), model.get(calls, other))
    menu = changed_menu(edit maker, calls, old_menu, edited, other, round)
    expect_right_merge(calls, lens, old_text, maker.spelled(edited), maker.spelled(menu))
  }
}

test "if one side has changed nothing, a merge gives the other's bytes" (seed: u64) {
  set_time_limit(120s)

  var maker = Maker(seed)
  calls = maker.calls(3, false).0
  lens = plan_for(calls).compile()
  (old_menu, other) = (maker.messy(maker.menu(calls)), maker.messy(maker.menu(calls)))
  split = lens.forward(old_menu)
  view = parsed(split.view)
  for unedited in [copy split.view, maker.messy(view)] {
    expect lens.merge(split, unedited, other).apply(other) == other
  }

  for _ in 0..4 {
    edited = maker.spelled(maker.edited(view, model.get(calls, parsed(other))))
    patch = lens.backward(split, edited) catch _ { continue }

    // With a space at its end, the menu is only found to be unchanged by comparing all its items.
    for end in ["", " "] {
      menu = old_menu + end
      expect lens.merge(split, edited, menu).apply(menu) == patch.apply(old_menu) + end
    }
  }
}

// Makes some changes, and leaves out any that would repeat a key.
fn after_changes(lens: Lens, take tree: Tree, count: Int, change: fn(Tree) -> Tree) -> Tree {
  for _ in 0..count {
    next = change(tree)
    _ = lens.forward(next.json()) catch _ { continue }
    tree = next
  }

  tree
}

test "a merge follows the model when both sides change the same few items" (seed: u64) {
  set_time_limit(120s)

  var rivals = Rivals(seed)
  calls = rivals.calls()
  lens = plan_for(calls).compile()
  plain = after_changes(lens, model.empty(), 4 + Int(seed % 16), tree => rivals.with_new_item(tree))
  old_menu = after_changes(lens, plain, 8, tree => rivals.changed(tree, true))
  for round in 0..18 {
    // The sides often start with the same changes.
    common = after_changes(lens, old_menu, round % 2 * 2, tree => rivals.changed(tree, false))
    edited = after_changes(
      lens,
      model.get(calls, common),
      1 + round % 3,
      tree => rivals.changed(tree, false),
    )
    menu = after_changes(lens, common, 1 + round / 3, tree => rivals.changed(tree, true))
    expect_right_merge(calls, lens, old_menu.json(), edited.json(), menu.json())
  }
}
