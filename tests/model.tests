// A slow, plain version of a lens, which runs its calls one at a time on trees. It shares no code
// with the machine, and decides whether to accept an edit by trying it.

import json { Tree }

pub type Call =
  | show(Text)
  | rename(Text, Text)
  | group(Text, List<Text>)
  | ungroup(Text, List<Call>)
  | map(Mapping)
  | filter(Text, Condition)
  | preset(Text, Tree)

// What a filter asks of a field. `between` includes both of its limits.
pub type Condition = between(Int, Int) | equals(Tree) | differs(Tree)

// No two mappings of one lens have the same name.
pub data Mapping { name: Text, key: Text, calls: List<Call>, is_per_list: Bool }

pub fn empty() -> Tree { json.from_members([]) }

pub fn get(calls: [Call], object: Tree) -> Tree {
  var view = empty()
  for call in calls {
    match call {
      :show(name) => set(edit view, name, object.get(name))
      :rename(name, new_name) => set(edit view, new_name, view.remove(name))
      :group(name, members) => {
        var group = empty()
        for member in members {
          if view.remove(member) is some(value) { _ = group.put(member, value) }
        }

        _ = view.put(name, group)
      }
      :ungroup(name, inner) => merge(edit view, get(inner, object.get(name) else empty()))
      :map(mapping) => if object.get(mapping.name) is :list(items) {
        shown = items.filter(item => passes(mapping.calls, item))
        _ = view.put(mapping.name, :list(shown.map(item => get(mapping.calls, item))))
      }
      :filter(_, _) | :preset(_, _) => {}
    }
  }

  view
}

fn set(edit object: Tree, name: Str, take value: Tree?) {
  if value is some(given) { _ = object.put(name, given) } else { _ = object.remove(name) }
}

fn merge(edit object: Tree, other: Tree) {
  :object(fields) = other else return
  for at, name in fields.names { _ = object.put(name, fields.values[at]) }
}

pub fn passes(calls: [Call], object: Tree) -> Bool {
  calls.all(call => match call {
    :filter(name, :between(low, high)) => object.get(name)?.as_int() is some(n) and low <= n <= high
    :filter(name, :equals(value)) => object.get(name) == value
    :filter(name, :differs(value)) => object.get(name) != value
    :ungroup(name, inner) => passes(inner, object.get(name) else empty())
    else => true
  })
}

// An item of a mapped list. Two items with the same `identity` are the same dish. An item
// that's inside a hidden one is hidden too.
pub data Item {
  identity: Text,
  calls: List<Call>,
  value: Tree,
  is_hidden: Bool,
  key: Key,
  // The identity of the item before it in its list.
  previous: Text?,
}

// An item's key, and the list that it's in. `owner` is the identity of what has that list.
pub data Key { value: Tree?, owner: Text, list_name: Text, is_per_list: Bool }

pub fn key_of(mapping: Mapping, owner: Str, view: Tree) -> Key {
  Key {
    value: view.get(mapping.key),
    owner,
    list_name: mapping.name,
    is_per_list: mapping.is_per_list,
  }
}

pub fn identity(mapping: Mapping, owner: Str, view: Tree) -> Text {
  "{if mapping.is_per_list { owner } else { "" }}/{mapping.name}={view.get(mapping.key)?.json() else ""}"
}

fn all_items(calls: [Call], object: Tree, owner: Str) -> List<Item> {
  var found = List<Item>()
  for call in calls {
    if call is :ungroup(name, inner) {
      found += all_items(inner, object.get(name) else empty(), owner)
    }

    :map(mapping) = call else continue
    var previous: Text? = none
    for value in object.list_at(mapping.name) else [] {
      view = get(mapping.calls, value)
      id = identity(mapping, owner, view)
      is_hidden = not passes(mapping.calls, value)
      found.push(Item {
        identity: id,
        calls: mapping.calls,
        value,
        is_hidden,
        key: key_of(mapping, owner, view),
        previous,
      })

      previous = id
      for inner in all_items(mapping.calls, value, id) {
        found.push(Item { ..inner, is_hidden: is_hidden or inner.is_hidden })
      }
    }
  }

  found
}

pub fn items_by_identity(calls: [Call], menu: Tree) -> Map<Text, Item> {
  Map.of(all_items(calls, menu, ""), item => (item.identity, item))
}

// Returns the edited menu, or none to refuse the edit.
pub fn put(calls: [Call], menu: Tree, edited: Tree) -> Tree? {
  before = items_by_identity(calls, menu)
  result = undo(calls, menu, edited, Place { identity: "", is_new: false }, before)
  items = all_items(calls, result, "")
  after = items_by_identity(calls, result)

  if with_sorted_names(get(calls, result)) != with_sorted_names(edited) { return none }
  if not items.all(item => item.key.value is :text(_) | :number(_)) { return none }
  if after.size < items.size { return none }
  if before.any((id, item) => item.is_hidden and after.get(id)?.value != item.value) { return none }

  deleted = before.values().filter(item => not after.has(item.identity))
  if after.any((id, item) => not before.has(id) and hides_a_loss(item.key, deleted)) { return none }
  result
}

// Whether an item that's added with this key may really be a deleted one, that had something
// hidden.
pub fn hides_a_loss(added: Key, deleted: [Item]) -> Bool {
  deleted.any(item => {
    in_same_list = item.key.owner == added.owner and item.key.list_name == added.list_name
    are_alike(item.key.value else :null, added.value else :null)
      and (in_same_list or not (item.key.is_per_list or added.is_per_list))
      and loses_something(item, deleted)
  })
}

fn are_alike(a: Tree, b: Tree) -> Bool { a == b or spells(a, b) or spells(b, a) }

// Generated numbers are small, so a float holds them exactly.
fn spells(string: Tree, number: Tree) -> Bool {
  :text(text) = string else return false
  number is :number(_)
    and text == text.trim()
    and Tree.read_json(text)?.as_float() == number.as_float()
}

fn loses_something(item: Item, deleted: [Item]) -> Bool {
  has_hidden_field(item.calls, item.value)
    or deleted.any(inner => inner.key.owner == item.identity and loses_something(inner, deleted))
}

fn has_hidden_field(calls: [Call], object: Tree) -> Bool {
  :object(fields) = object else return false
  fields.names.any(name => not calls.any(call => match call {
    :show(shown) => shown == name
    :map(mapping) => mapping.name == name
    :ungroup(outer, inner) =>
      outer == name and not has_hidden_field(inner, object.get(name) else empty())
    else => false
  }))
}

data Place { identity: Text, is_new: Bool }

// Undoes the calls from last to first, whether or not the view makes sense.
fn undo(calls: [Call], original: Tree, edited: Tree, place: Place, known: Map<Text, Item>) -> Tree {
  var object = original, view = edited
  for call in reverse calls {
    match call {
      :show(name) => set(edit object, name, view.get(name))
      :rename(name, new_name) => set(edit view, name, view.remove(new_name))
      :group(name, _) => merge(edit view, view.remove(name) else empty())
      :ungroup(name, inner) => {
        had_object = object.get(name) is :object(_)
        start = if had_object { copy object.get(name) } else { none }
        result = undo(inner, start else empty(), view, place, known)
        if had_object or result != empty() { _ = object.put(name, result) }
      }
      :map(mapping) => if view.get(mapping.name) is :list(views) {
        items =
          undo_list(mapping, object.list_at(mapping.name) else [], views, place.identity, known)
        _ = object.put(mapping.name, :list(items))
      } else if object.get(mapping.name) is :list(_) {
        _ = object.remove(mapping.name)
      }
      :preset(name, value) => if place.is_new { _ = object.put(name, value) }
      :filter(_, _) => {}
    }
  }

  object
}

// A hidden item goes after the nearest shown one before it that's still in the list, or else first.
fn undo_list(
  mapping: Mapping,
  originals: [Tree],
  views: [Tree],
  owner: Str,
  known: Map<Text, Item>,
) -> List<Tree> {
  ids = views.map(view => identity(mapping, owner, view))
  var first = List<Tree>(), after = Map<Text, List<Tree>>(), anchor: Text? = none
  for item in originals {
    id = identity(mapping, owner, get(mapping.calls, item))
    if passes(mapping.calls, item) {
      if ids.has(id) { anchor = id }
    } else if anchor is some(shown) {
      after.get_or_insert(shown, []).push(item)
    } else {
      first.push(item)
    }
  }

  var items = first
  for at, view in views {
    items.push(undo_item(mapping, view, owner, known))
    items += copy after.get(ids[at]) else []
  }

  items
}

pub fn undo_item(mapping: Mapping, view: Tree, owner: Str, known: Map<Text, Item>) -> Tree {
  id = identity(mapping, owner, view)
  original = known.get(id)
  place = Place { identity: id, is_new: original is none }
  undo(mapping.calls, original?.value else empty(), view, place, known)
}

// Returns how many bytes an edit has to rebuild, in a menu that has no spaces. That's each object
// whose view changed, without its items, and the comma between two items that weren't neighbors.
pub fn rebuilt_size(calls: [Call], before: Tree, after: Tree) -> Int {
  if has_same_view(calls, before, after) { return 0 }

  known = items_by_identity(calls, before)
  var size = after.json().size
  for item in all_items(calls, after, "") {
    original = known.get(item.identity)
    if original is some(was) and has_same_view(item.calls, was.value, item.value) {
      size -= own_size(item.calls, item.value)
    }

    if item.previous is not none and item.previous == original?.previous { size -= ",".size }
  }

  size
}

// An object's size without the items of its mapped lists, and the commas between those.
fn own_size(calls: [Call], object: Tree) -> Int { object.json().size - items_size(calls, object) }

fn items_size(calls: [Call], object: Tree) -> Int {
  calls.sum(call => match call {
    :ungroup(name, inner) => items_size(inner, object.get(name) else empty())
    :map(mapping) if object.get(mapping.name) is some(list) and list is :list(_) =>
      list.json().size - "[]".size
    else => 0
  })
}

fn has_same_view(calls: [Call], a: Tree, b: Tree) -> Bool {
  with_sorted_names(get(calls, a)) == with_sorted_names(get(calls, b))
}

pub fn with_sorted_names(take tree: Tree) -> Tree {
  tree.sort()
  tree
}
