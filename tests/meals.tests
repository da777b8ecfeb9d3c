// Makes up menus of two meals whose items all have the same form in the view, so that an edit can
// move one to a list of any `map` call. Each item has a key of its own, and its note names that
// key.

import json { Tree }
import random
import ./generate { steps }
import ./model { Call, Mapping }

const meal_names = ["lunch", "dinner"]
const level_count = 3

pub type Meals {
  rng: random.Rng,
  // The names of the mappings that are `:within_list`.
  per_list_names: Set<Text> = Set(),
  item_count: Int = 0,
}

pub fn Meals.new(seed: u64) -> Meals {
  var meals = Meals { rng: random.new(seed) }
  for meal in meal_names {
    for level in 0..level_count {
      if meals.rng.chance(0.3) { meals.per_list_names.add(list_name(meal, level)) }
    }
  }

  meals
}

// In the view, every inner list is called "items".
fn list_name(meal: Str, level: Int) -> Text { meal + "_items".repeat(level) }

pub fn Meals.calls(self) -> List<Call> { meal_names.map(meal => Call.map(@mapping(meal, 0))) }

fn Meals.mapping(self, meal: Str, level: Int) -> Mapping {
  var calls: List<Call> = [
    :show("id"),
    :ungroup("pricing", [:show("baht")]),
    :filter("tested", :differs(:bool(false))),
    :preset("preset", :bool(true)),
  ]

  if level + 1 < level_count {
    calls.push(:map(@mapping(meal, level + 1)))
    calls.push(:rename(list_name(meal, level + 1), "items"))
  }

  name = list_name(meal, level)
  Mapping { name, key: "id", calls, is_per_list: @per_list_names.has(name) }
}

pub fn Meals.menu(edit self) -> Tree {
  var menu = model.empty()
  for meal in meal_names { _ = menu.put(meal, @items(meal, 0)) }
  menu
}

fn Meals.items(edit self, meal: Str, level: Int) -> Tree {
  var items = List<Tree>()
  for _ in 0..@rng.between(Int(level == 0), 3) { items.push(@item(meal, level)) }
  :list(items)
}

// Most items have no note, and the others have one in any of the places that a plan can hide it.
fn Meals.item(edit self, meal: Str, level: Int) -> Tree {
  @item_count += 1
  note = json.from_text("note of {@item_count}")
  var item = json.from_members([("id", json.from_int(@item_count))])
  match @rng.below(12) {
    0 => _ = item.put("note", note)
    1 => _ = item.put("tested", note)
    2 => _ = item.put("preset", note)
    3 => _ = item.put("pricing", json.from_members([("baht", json.from_int(60)), ("note", note)]))
    4 => _ = item.put("pricing", json.from_members([("baht", json.from_int(60))]))
    5 => _ = item.put("pricing", if @rng.chance(0.5) { :null } else { model.empty() })
    else => {}
  }

  if level + 1 < level_count {
    _ = item.put(list_name(meal, level + 1), @items(meal, level + 1))
  }

  item
}

// Moves an item to a list that's no deeper than its own. Returns whether either of the two lists is
// `:within_list`.
pub fn Meals.move_item(edit self, edit view: Tree) -> Bool {
  from = copy @rng.choice(item_paths(view, [])) else panic("each meal starts with an item")
  item = view.remove_at(steps(from)) else panic("the path is one of the view's")
  inner_lists = item_paths(view, []).map(path => path + ["items"])
  lists = meal_names.map(meal => List<Text>() + [meal]) + inner_lists
  to = copy @rng.choice(lists.filter(path => path.size < from.size)) else panic("a meal will do")
  _ = view.push_at(steps(to), item)
  [from[..from.size - 1], to].any(path => @per_list_names.has(list_name(path[0], path.size / 2)))
}

fn item_paths(object: Tree, path: [Text]) -> List<List<Text>> {
  var found = List<List<Text>>()
  for name in ["lunch", "dinner", "items"] {
    for at, item in object.list_at(name) else [] {
      found.push(path + [name, "{at}"])
      found += item_paths(item, path + [name, "{at}"])
    }
  }

  found
}

// Returns each note in a menu, with the number that its item's key is or spells.
pub fn notes(tree: Tree, key: Int? = none) -> Set<(Int?, Text)> {
  var found = Set<(Int?, Text)>()
  match tree {
    :text(text) if text.starts_with("note of") => found.add((key, text))
    :list(items) => for item in items { found.add_all(notes(item)) }
    :object(fields) => for value in fields.values {
      found.add_all(
        notes(value, tree.get("id")?.json().trim_chars(`"`).to_float()?.to_int() else key)
      )
    }
    else => {}
  }

  found
}
