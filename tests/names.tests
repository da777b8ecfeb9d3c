// Plans whose names collide, in the menu, in the view or between the two.

import json { Tree }
import lenses { BadPlan, Mistake, Plan }
import random
import ./generate { plan_for }
import ./model { Call, Mapping }

test "a field of the menu can't be shown twice" {
  plan = Plan().show(["a"]).rename("a", "b")
  expect plan.show(["a"]) fails BadPlan { field: "a", mistake: :already_used }
  expect plan.ungroup("a", Plan()) fails BadPlan { field: "a", mistake: :already_used }
}

test "two fields of the view can't have one name" {
  plan = Plan().show(["a", "b"])
  expect plan.rename("a", "b") fails BadPlan { field: "b", mistake: :name_taken }
  expect plan.group("b", ["a"]) fails BadPlan { field: "b", mistake: :name_taken }
  expect plan.ungroup("c", Plan().show(["b"])) fails BadPlan { field: "b", mistake: :name_taken }
  expect plan.rename("a", "c").show(["c"]) fails BadPlan { field: "c", mistake: :name_taken }
  expect plan.group("a", ["a", "b"]).rename("a", "a") succeeds
}

test "a filter can't be on a mapped list, nor a preset on a field that's shown" {
  plan = Plan().show(["a"]).map("b", "a", Plan().show(["a"]))
  expect plan.filter("b", :at_least(1)) fails BadPlan { field: "b", mistake: :already_used }
  expect plan.preset("a", "1") fails BadPlan { field: "a", mistake: :already_used }
  expect plan.preset("c", "1").show(["c"]) fails BadPlan { field: "c", mistake: :already_used }
}

test "a filter can't name a field by its name in the view" {
  plan = Plan().show(["baht"]).rename("baht", "price")
  expect plan.filter("price", :differs("0")) fails BadPlan { field: "price", mistake: :name_taken }
  expect plan.filter("baht", :differs("0")) succeeds
}

fn priced_dish() -> Plan { Plan().show(["id", "baht"]) }

fn with_cost(dish: Plan) -> Plan { dish.rename("baht", "price").group("cost", ["price"]) }

fn view_with(dish: Plan) -> Text {
  lens = Plan().map("dishes", "id", dish).compile()
  lens.forward(`{"dishes":[{"id":1,"baht":60,"price":0},{"id":2,"baht":0,"price":5}]}`).view
}

fn expect_taken(dish: Plan, name: Str) {
  expect dish.filter(name, :differs("0")) fails BadPlan { field: name, mistake: :name_taken }
  expect dish.preset(name, "1") fails BadPlan { field: name, mistake: :name_taken }
}

test "a filter or a preset can't use a name that's inside one of the view's groups" {
  expect "{BadPlan { field: "price", mistake: :name_taken }}"
    == "the field price is already a name in the view"

  dish = with_cost(priced_dish())
  expect_taken(dish, "price")
  expect_taken(dish.group("money", ["cost"]), each("price", "cost"))
}

test "a field that's lifted and then grouped isn't taken for a hidden one" {
  dish = Plan().show(["id"]).ungroup("cost", Plan().show(["price"])).group("money", ["price"])
  expect_taken(dish, "price")
}

test "a grouped field is filtered by its name in the menu" {
  expect view_with(with_cost(priced_dish()).filter("baht", :differs("0")))
    == `{"dishes":[{"id":1,"cost":{"price":60}}]}`
}

test "a filter that comes before the view has its name means the menu's field" {
  dish = with_cost(priced_dish().filter("price", :differs("0")))
  expect view_with(each(dish, dish.filter("price", :at_most(9))))
    == `{"dishes":[{"id":2,"cost":{"price":0}}]}`
}

test "a name inside an item's own list doesn't stop a filter" {
  dish = priced_dish().map("options", "size", Plan().show(["size", "price"]))
  expect view_with(dish.filter("price", :differs("0"))) == `{"dishes":[{"id":2,"baht":0}]}`
}

test "a name that's inside a group can still be shown from the menu, and then filtered" {
  expect view_with(with_cost(priced_dish()).show(["price"]).filter("price", :differs("0")))
    == `{"dishes":[{"id":2,"cost":{"price":0},"price":5}]}`
}

test "a filter in an ungrouped object can have a name that the outer view has" {
  stock = Plan().filter("price", :differs("0"))
  dish = Plan().show(["id", "baht"]).rename("baht", "price").ungroup("stock", stock)
  menu = `{"dishes":[{"id":1,"baht":60,"stock":{"price":0}},{"id":2,"baht":0,"stock":{"price":5}}]}`
  expect Plan().map("dishes", "id", dish).compile().forward(menu).view
    == `{"dishes":[{"id":2,"price":0}]}`
}

// The tests from here on generate plans that have so few names that they often collide.

const names: List<Text> = ["a", "b", "c", "d", "e", "f"]

fn any_name(edit rng: random.Rng) -> Text { names[rng.below(names.size)] }

// Returns the calls of a plan that shows something. Those that it refuses are left out.
fn any_calls(edit rng: random.Rng, depth: Int) -> List<Call> {
  var calls: List<Call> = [:show(any_name(edit rng))]
  for _ in 0..rng.below(8 * depth + 4) {
    (name, other) = (any_name(edit rng), any_name(edit rng))
    call: Call = match rng.below(12) {
      0 => :show(name)
      1 => :filter(name, :between(0, 9))
      2 => :preset(name, :null)
      3 if depth > 0 => :ungroup(name, any_calls(edit rng, depth - 1))
      4 if depth > 0 => {
        item = any_calls(edit rng, depth - 1) + [:show("id")]
        :map(Mapping { name, key: "id", calls: item, is_per_list: false })
      }
      5..=6 => :rename(name, other)
      7 => :group(name, [other, any_name(edit rng)])
      else => :group(name, [other])
    }

    _ = plan_for(calls + [call]) catch _ { continue }
    calls.push(call)
  }

  calls
}

// Returns an object that has every field that's shown, with nothing inside its values and lists.
fn full_object(calls: [Call]) -> Tree {
  var object = model.empty()
  for call in calls {
    match call {
      :show(name) => _ = object.put(name, :null)
      :ungroup(name, inner) => _ = object.put(name, full_object(inner))
      :map(mapping) => _ = object.put(mapping.name, :list([]))
      else => {}
    }
  }

  object
}

// Returns why a filter or a preset can't have this name, going by the text of the model's view.
fn mistake_in(calls: [Call], name: Str, is_preset: Bool) -> Mistake? {
  is_used = calls.any(call => match call {
    :ungroup(used, _) => used == name
    :map(mapping) => mapping.name == name
    :show(used) | :preset(used, _) => is_preset and used == name
    else => false
  })

  if is_used { return :already_used }
  if calls.any(call => call is :show(used) | :filter(used, _) | :preset(used, _) and used == name) {
    return none
  }

  view = model.get(calls, full_object(calls)).json()
  if view.contains(json.quote(name)) { :name_taken } else { none }
}

test "a new hidden field can have any name that the item's view doesn't" (seed: u64) {
  var rng = random.new(seed)
  calls = any_calls(edit rng, 2)
  plan = plan_for(calls)
  for name in names {
    if mistake_in(calls, name, false) is some(mistake) {
      expect plan.filter(name, :differs("0")) fails BadPlan { field: name, mistake }
    } else {
      expect plan.filter(name, :differs("0")) succeeds
    }

    if mistake_in(calls, name, true) is some(mistake) {
      expect plan.preset(name, "0") fails BadPlan { field: name, mistake }
    } else {
      expect plan.preset(name, "0") succeeds
    }
  }
}

test "a field that a group lists twice is in the view once" {
  calls: List<Call> = [:show("a"), :rename("a", "b"), :group("c", ["b", "b"])]
  (plan, menu) = (plan_for(calls), full_object(calls))
  expect plan.compile().forward(menu.json()).view == `{"c":{"b":null}}`
  expect model.get(calls, menu).json() == `{"c":{"b":null}}`
  expect plan.filter("b", :differs("0")) fails BadPlan { field: "b", mistake: :name_taken }
}
