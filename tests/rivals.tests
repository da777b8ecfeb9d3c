// Makes up small menus with few keys and values, so that two sides' changes often meet. A view has
// the same form as its menu, and so both sides are changed in the same ways.

import json { Tree }
import random
import ./generate { steps }
import ./model { Call, Mapping }

const list_names = ["sections", "dishes", "options"]

pub type Rivals {
  rng: random.Rng,
  // For each level, whether its `map` is `:within_list`.
  is_per_list: List<Bool>,
}

pub fn Rivals.new(seed: u64) -> Rivals {
  var rng = random.new(seed)
  is_per_list = List.filled_by(list_names.size, _ => rng.chance(0.3))
  Rivals { rng, is_per_list }
}

pub fn Rivals.calls(self, level: Int = 0) -> List<Call> {
  name = list_names.get(level) else return []
  own: List<Call> = [:show("id"), :show("baht"), :filter("out", :differs(json.from_int(1)))]
  calls = own + @calls(level + 1)
  [:map(Mapping { name, key: "id", calls, is_per_list: @is_per_list[level] })]
}

// Returns the tree after one change, which may repeat a key. Only a menu has hidden fields.
pub fn Rivals.changed(edit self, take tree: Tree, is_menu: Bool) -> Tree {
  level = @rng.below(list_names.size)
  item = @pick(tree, level + 1) else return @with_new_item(tree)
  list = item[..item.size - 1]
  match @rng.below(if is_menu { 13 } else { 11 }) {
    0 | 1 => return @with_new_item(tree)
    2 => _ = tree.remove_at(steps(item))
    3 | 4 => if tree.remove_at(steps(item)) is some(moved) { @insert(edit tree, level, moved) }
    5..=7 => _ =
      tree.edit_at(steps(list), found => if edit found is :list(items) { @rng.shuffle(edit items) })
    8 => if @pick(tree, level) is some(owner) {
      path = owner + [list_names[level]]
      if tree.remove_at(steps(path)) is none { _ = tree.put_at(steps(path), :list([])) }
    }
    9 | 10 => @change_field(edit tree, item + ["baht"])
    11 => @change_field(edit tree, item + ["note"])
    else => @change_field(edit tree, item + ["out"])
  }

  tree
}

pub fn Rivals.with_new_item(edit self, take tree: Tree) -> Tree {
  level = @rng.below(list_names.size)
  key = json.from_int(@rng.below(4 + 2 * level))
  @insert(edit tree, level, json.from_members([("id", key)]))
  tree
}

fn Rivals.change_field(edit self, edit tree: Tree, path: [Text]) {
  if tree.remove_at(steps(path)) is none or @rng.chance(0.5) {
    _ = tree.put_at(steps(path), json.from_int(@rng.between(1, 2)))
  }
}

// Puts an item anywhere in a list of its level, and adds that list if it's missing.
fn Rivals.insert(edit self, edit tree: Tree, level: Int, item: Tree) {
  path = (@pick(tree, level) else return) + [list_names[level]]
  var items = if tree.remove_at(steps(path)) is some(:list(found)) { copy found } else { [] }
  items.insert(@rng.below(items.size + 1), item)
  _ = tree.put_at(steps(path), :list(items))
}

// Returns the path of an object that's inside this many lists.
fn Rivals.pick(edit self, tree: Tree, depth: Int) -> List<Text>? {
  @rng.choice(paths(tree, 0, depth))
}

fn paths(object: Tree, level: Int, depth: Int) -> List<List<Text>> {
  if level == depth { return [[]] }

  var found = List<List<Text>>()
  for at, item in object.list_at(list_names[level]) else [] {
    start: List<Text> = [list_names[level], "{at}"]
    found += paths(item, level + 1, depth).map(rest => start + rest)
  }

  found
}
