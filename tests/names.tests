// Tries filters and presets on generated plans that have so few names that they often collide.

import json { Tree }
import lenses { BadPlan, Mistake, Plan }
import random
import ./generate { plan_for }
import ./model { Call, Mapping }

const names: List<Text> = ["a", "b", "c", "d", "e", "f"]

fn any_name(edit rng: random.Rng) -> Text { names[rng.below(names.size)] }

// Returns the calls of a plan that shows something. Those that it refuses are left out.
fn any_calls(edit rng: random.Rng, depth: Int) -> List<Call> {
  var calls: List<Call> = [:show(any_name(edit rng))]
  for _ in 0..rng.below(8 * depth + 4) {
    (name, other) = (any_name(edit rng), any_name(edit rng))
    call: Call = match rng.below(12) {
      0 => :show(name)
      1 => :filter(name, :between(0, 9))
      2 => :preset(name, :null)
      3 if depth > 0 => :ungroup(name, any_calls(edit rng, depth - 1))
      4 if depth > 0 => {
        item = any_calls(edit rng, depth - 1) + [:show("id")]
        :map(Mapping { name, key: "id", calls: item, is_per_list: false })
      }
      5..=6 => :rename(name, other)
      7 => :group(name, [other, any_name(edit rng)])
      else => :group(name, [other])
    }

    _ = plan_for(calls + [call]) catch _ { continue }
    calls.push(call)
  }

  calls
}

// Returns an object that has every field that's shown, with nothing inside its values and lists.
fn full_object(calls: [Call]) -> Tree {
  var object = model.empty()
  for call in calls {
    match call {
      :show(name) => _ = object.put(name, :null)
      :ungroup(name, inner) => _ = object.put(name, full_object(inner))
      :map(mapping) => _ = object.put(mapping.name, :list([]))
      else => {}
    }
  }

  object
}

// Returns why a filter or a preset can't have this name, going by the text of the model's view.
fn mistake_in(calls: [Call], name: Str, is_preset: Bool) -> Mistake? {
  is_used = calls.any(call => match call {
    :ungroup(used, _) => used == name
    :map(mapping) => mapping.name == name
    :show(used) | :preset(used, _) => is_preset and used == name
    else => false
  })

  if is_used { return :already_used }
  if calls.any(call => call is :show(used) | :filter(used, _) | :preset(used, _) and used == name) {
    return none
  }

  view = model.get(calls, full_object(calls)).json()
  if view.contains(json.quote(name)) { :name_taken } else { none }
}

test "a new hidden field can have any name that the item's view doesn't" (seed: u64) {
  var rng = random.new(seed)
  calls = any_calls(edit rng, 2)
  plan = plan_for(calls)
  for name in names {
    if mistake_in(calls, name, false) is some(mistake) {
      expect plan.filter(name, :differs("0")) fails BadPlan { field: name, mistake }
    } else {
      expect plan.filter(name, :differs("0")) succeeds
    }

    if mistake_in(calls, name, true) is some(mistake) {
      expect plan.preset(name, "0") fails BadPlan { field: name, mistake }
    } else {
      expect plan.preset(name, "0") succeeds
    }
  }
}

test "a field that a group lists twice is in the view once" {
  calls: List<Call> = [:show("a"), :rename("a", "b"), :group("c", ["b", "b"])]
  (plan, menu) = (plan_for(calls), full_object(calls))
  expect plan.compile().forward(menu.json()).view == `{"c":{"b":null}}`
  expect model.get(calls, menu).json() == `{"c":{"b":null}}`
  expect plan.filter("b", :differs("0")) fails BadPlan { field: "b", mistake: :name_taken }
}

test "a filter in an ungrouped object can have a name that the outer view has" {
  stock = Plan().filter("price", :differs("0"))
  dish = Plan().show(["id", "baht"]).rename("baht", "price").ungroup("stock", stock)
  menu = `{"dishes":[{"id":1,"baht":60,"stock":{"price":0}},{"id":2,"baht":0,"stock":{"price":5}}]}`
  expect Plan().map("dishes", "id", dish).compile().forward(menu).view
    == `{"dishes":[{"id":2,"price":0}]}`
}
