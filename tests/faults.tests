// Lists all that's wrong with an edited view, each with the path and the reason that a refusal
// should give. It goes by the rules in README.md, where the model goes by trying the edit.

import json { Tree }
import lenses { Reason, Refusal }
import ./model { Call, Item, Mapping, empty }

// A field that a plan shows, and its path from the plan's object on each side.
pub data Leaf { in_menu: List<Text>, in_view: List<Text>, mapping: Mapping? = none }

pub fn leaves(calls: [Call]) -> List<Leaf> {
  var found = List<Leaf>()
  for call in calls {
    match call {
      :show(name) => found.push(Leaf { in_menu: [name], in_view: [name] })
      :map(mapping) =>
        found.push(Leaf { in_menu: [mapping.name], in_view: [mapping.name], mapping })
      :ungroup(name, inner) =>
        found += leaves(inner).map(leaf => Leaf { ..leaf, in_menu: [name] + leaf.in_menu })
      :rename(name, new_name) => for edit leaf in found {
        if leaf.in_view[0] == name { leaf.in_view[0] = new_name }
      }
      :group(name, members) => for edit leaf in found {
        if members.has(leaf.in_view[0]) { leaf.in_view.insert(0, name) }
      }
      :filter(_, _) | :preset(_, _) => {}
    }
  }

  found
}

pub fn pointer(steps: [Text]) -> Text {
  steps.map(step => "/" + step.replace("~", "~0").replace("/", "~1")).join("")
}

pub fn member_at(object: Tree, steps: [Text]) -> Tree? {
  [first, ..] = steps else return object
  member_at(try object.get(first), steps[1..])
}

// Returns the menu's path of each field that a filter rejects.
fn rejected(calls: [Call], object: Tree) -> List<List<Text>> {
  var found = List<List<Text>>()
  for call in calls {
    if call is :filter(name, _) and not model.passes([call], object) { found.push([name]) }
    if call is :ungroup(name, inner) {
      found += rejected(inner, object.get(name) else empty()).map(path => [name] + path)
    }
  }

  found
}

type Search {
  known: Map<Text, Item>,
  // The identities of the edited view's items so far, and of the lists that it has.
  items: Set<Text> = Set(),
  lists: Set<Text> = Set(),
  // The keys that the menu didn't have, and their paths.
  added: List<(model.Key, Text)> = [],
  faults: List<Refusal> = [],
}

pub fn of(calls: [Call], menu: Tree, edited: Tree) -> List<Refusal> {
  var search = Search { known: model.items_by_identity(calls, menu) }
  search.check_object(leaves(calls), edited, "", "")
  search.check_removals(calls, menu, "", "")
  deleted =
    search.known.values().filter(item => not (item.is_hidden or search.items.has(item.identity)))
  for (key, path) in search.added {
    if model.hides_a_loss(key, deleted) {
      search.faults.push(Refusal { path, reason: :loses_hidden_fields })
    }
  }

  take search.faults
}

fn Search.add(edit self, path: Str, reason: Reason) { @faults.push(Refusal { path, reason }) }

fn Search.check_object(edit self, fields: [Leaf], object: Tree, path: Str, owner: Str) {
  :object(members) = object else return @add(path, :not_object)
  for name in members.names {
    if not fields.any(leaf => leaf.in_view[0] == name) {
      @add(path + pointer([name]), :unknown_field)
    }
  }

  for name, group in fields.group_by(leaf => copy leaf.in_view[0]) {
    inner_path = path + pointer([name])
    if group[0].in_view.size > 1 {
      inner = group.map(leaf => Leaf { ..leaf, in_view: leaf.in_view[1..] })
      match object.get(name) {
        some(value) => @check_object(inner, value, inner_path, owner)
        none => @add(inner_path, :missing)
      }
    } else if group[0].mapping is some(mapping) and object.get(name) is some(value) {
      @check_list(mapping, value, inner_path, owner)
    }
  }
}

fn Search.check_list(edit self, mapping: Mapping, list: Tree, path: Str, owner: Str) {
  :list(views) = list else return @add(path, :not_list)
  _ = @lists.add("{owner}/{mapping.name}")
  fields = leaves(mapping.calls)
  for at, view in views {
    item_path = "{path}/{at}"
    id = model.identity(mapping, owner, view)
    @check_object(fields, view, item_path, id)
    if view is not :object(_) { continue }

    key_path = item_path + pointer([mapping.key])
    match view.get(mapping.key) {
      none => @add(item_path, :no_key)
      some(:text(_) | :number(_)) => if @known.get(id)?.is_hidden == true {
        @add(key_path, :key_is_hidden)
      } else if not @items.add(id) {
        @add(key_path, :repeated_key)
      } else {
        if not @known.has(id) { @added.push((model.key_of(mapping, owner, view), key_path)) }
        @check_filters(mapping, fields, view, item_path, owner)
      }
      else => @add(key_path, :bad_key)
    }
  }
}

// The fault is at the value that's rejected, or at its item if the view doesn't have that.
fn Search.check_filters(
  edit self,
  mapping: Mapping,
  fields: [Leaf],
  view: Tree,
  path: Str,
  owner: Str,
) {
  for in_menu in rejected(mapping.calls, model.undo_item(mapping, view, owner, @known)) {
    shown = fields.first_where(
      leaf => leaf.in_menu == in_menu and member_at(view, leaf.in_view) is not none
    )
    @add(path + (shown.map(leaf => pointer(leaf.in_view)) else ""), :filtered_out)
  }
}

// Finds the lists that had hidden items and are gone. Their paths are in the old view.
fn Search.check_removals(edit self, calls: [Call], object: Tree, path: Str, owner: Str) {
  for leaf in leaves(calls) {
    mapping = leaf.mapping else continue
    some(:list(items)) = member_at(object, leaf.in_menu) else continue
    list_path = path + pointer(leaf.in_view)
    shown = items.filter(item => model.passes(mapping.calls, item))
    if shown.size < items.size and not @lists.has("{owner}/{mapping.name}") {
      @add(list_path, :holds_hidden_items)
    }

    for at, item in shown {
      id = model.identity(mapping, owner, model.get(mapping.calls, item))
      @check_removals(mapping.calls, item, "{list_path}/{at}", id)
    }
  }
}
