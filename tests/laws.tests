// Tries the package's rules on generated lenses, menus and edits.

import json { Tree }
import lenses { Plan, Refusal }
import ./generate { Maker }
import ./model { Call, unordered, with_sorted_names }

fn plan_for(calls: [Call]) -> Plan {
  var plan = Plan()
  for call in calls {
    plan = match call {
      :show(name) => plan.show([name])
      :rename(name, new_name) => plan.rename(name, new_name)
      :group(name, members) => plan.group(name, members.map(member => member[..]))
      :ungroup(name, inner) => plan.ungroup(name, plan_for(inner))
      :map(mapping) => plan.map(
        mapping.name,
        mapping.key,
        plan_for(mapping.calls),
        if mapping.is_per_list { :within_list } else { :within_menu },
      )
      :filter(name, low, high) => plan.filter(name, :at_least(low)).filter(name, :at_most(high))
      :preset(name, value) => plan.preset(name, "{value}")
    }
  }

  plan
}

fn parsed(text: Str) -> Tree { with_sorted_names(json.parse(text).tree()) }

test "the view is the model's, and putting it back gives the original bytes" (seed: u64) {
  var maker = Maker(seed)
  calls = maker.calls(3, false).0
  lens = plan_for(calls).compile()
  menu = maker.messy(maker.menu(calls))
  split = lens.forward(menu)
  expect parsed(split.view) == with_sorted_names(model.get(calls, parsed(menu)))
  expect lens.restore(split.view, split.side_record()) == menu

  for view in [split.view, maker.messy(parsed(split.view))] {
    patch = lens.backward(split, view)
    expect patch.apply(menu) == menu and patch.rebuilt_size() == 0
  }
}

test "an edit is accepted exactly when the model accepts it, and has the same effect" (seed: u64) {
  set_time_limit(120s)

  var maker = Maker(seed)
  calls = maker.calls(3, false).0
  lens = plan_for(calls).compile()
  var menu = maker.messy(maker.menu(calls))
  other = model.get(calls, maker.menu(calls))
  for round in 0..8 {
    split = lens.forward(menu)
    edited = maker.edited(json.parse(split.view).tree(), other)
    expected = model.put(calls, parsed(menu), edited)

    // Plain text leaves most items' bytes as they were, and messy text makes all of them be parsed.
    text = if round % 2 == 0 { edited.json() } else { maker.messy(edited) }
    patch = lens.backward(split, text) catch refusal {
      expect expected is none
      expect leads_somewhere(refusal, edited, parsed(split.view))
      continue
    }

    menu = patch.apply(menu)
    expect parsed(lens.forward(menu).view) == with_sorted_names(edited)
    expect unordered(parsed(menu)) == expected.map(tree => unordered(tree))
  }
}

fn leads_somewhere(refusal: Refusal, edited: Tree, old_view: Tree) -> Bool {
  var steps =
    refusal.path.split('/').list()[1..].map(step => step.replace("~1", "/").replace("~0", "~"))
  var tree = if refusal.reason == :holds_hidden_items { old_view } else { edited }
  if refusal.reason == :missing { _ = steps.pop() }
  tree.edit_at(steps.map(step => step[..]), _ => true) is not none
}
