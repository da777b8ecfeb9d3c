// A slow, plain merge of trees, which follows the rules in README.md. It shares no code with the
// machine.

import json { Tree }
import lenses { Conflict, ConflictKind }
import ./faults { leaves, member_at, pointer }
import ./model { Call, empty }

// An item, or the whole document. Its values and lists are found by their paths from it in the
// view.
pub data Node {
  path: Text,
  owner: Text,
  is_hidden: Bool,
  // All that the view has of it, if it's shown.
  view: Tree = empty(),
  values: Map<Text, Tree> = Map(),
  lists: Map<Text, List<Text>> = Map(),
  hidden_fields: Map<Text, Tree> = Map(),
}

// Finds a node by its identity. The whole document's is empty.
pub type Nodes = Map<Text, Node>

pub fn nodes_of(calls: [Call], tree: Tree, is_menu: Bool) -> Nodes {
  var nodes = Nodes()
  add_nodes(edit nodes, calls, tree, is_menu, "", Node { path: "", owner: "", is_hidden: false })
  nodes
}

fn add_nodes(
  edit nodes: Nodes,
  calls: [Call],
  tree: Tree,
  is_menu: Bool,
  id: Str,
  take node: Node,
) {
  node.view = if is_menu { model.get(calls, tree) } else { copy tree }
  if is_menu { node.hidden_fields = hidden_fields(calls, tree, "") }
  for leaf in leaves(calls) {
    name = pointer(leaf.in_view)
    value = member_at(tree, if is_menu { leaf.in_menu } else { leaf.in_view }) else continue
    mapping = leaf.mapping else {
      node.values[name] = value
      continue
    }

    :list(items) = value else continue
    var ids = List<Text>()
    for item in items {
      view = if is_menu { model.get(mapping.calls, item) } else { copy item }
      inner = model.identity(mapping, id, view)
      add_nodes(edit nodes, mapping.calls, item, is_menu, inner, Node {
        path: "{node.path}{name}/{ids.count(earlier => not nodes[earlier].is_hidden)}",
        owner: id,
        is_hidden: node.is_hidden or (is_menu and not model.passes(mapping.calls, item)),
      })

      ids.push(inner)
    }

    node.lists[name] = ids
  }

  nodes[id] = node
}

fn hidden_fields(calls: [Call], object: Tree, path: Str) -> Map<Text, Tree> {
  var found = Map<Text, Tree>(), rest = object
  for call in calls {
    match call {
      :show(name) => _ = rest.remove(name)
      :map(mapping) => _ = rest.remove(mapping.name)
      :ungroup(name, inner) => {
        for at, value in hidden_fields(
          inner,
          rest.remove(name) else empty(),
          path + pointer([name]),
        ) {
          found[at] = value
        }
      }
      else => {}
    }
  }

  :object(fields) = rest else return found
  for at, name in fields.names { found[path + pointer([name])] = fields.values[at] }
  found
}

pub fn Node.list(self, name: Str) -> List<Text> { copy @lists.get(name) else [] }

fn is_touched(before: Node, after: Node) -> Bool {
  after.values != before.values
    or after.owner != before.owner
    or after.lists.keys() != before.lists.keys()
    or after.lists.any((name, ids) => {
      old_ids = before.list(name)
      adds_to(before, after, name)
        or ids.filter(id => old_ids.has(id)) != old_ids.filter(id => ids.has(id))
    })
}

fn adds_to(before: Node, after: Node, name: Str) -> Bool {
  after.list(name).any(id => not before.list(name).has(id))
}

pub data Merge { before: Nodes, app: Nodes, kitchen: Nodes }

pub fn Merge.new(calls: [Call], old_menu: Tree, edited: Tree, menu: Tree) -> Merge {
  Merge {
    before: nodes_of(calls, old_menu, true),
    app: nodes_of(calls, edited, false),
    kitchen: nodes_of(calls, menu, true),
  }
}

pub fn shown(nodes: Nodes, id: Str) -> Node? {
  node = try nodes.get(id)
  if node.is_hidden { none } else { node }
}

pub fn Merge.conflicts(self) -> List<Conflict> {
  var found = List<Conflict>()
  for id, was in @before {
    if was.is_hidden or @app.has(id) { continue }
    now = @kitchen.get(id) else continue
    if now.is_hidden or is_touched(was, now) or now.hidden_fields != was.hidden_fields {
      found.push(Conflict { path: was.path, kind: :deleted, kitchen_version: @version(id, "") })
    }
  }

  for id, edited in @app {
    found += @conflicts_at(id, edited).map(((rest, kind)) => Conflict {
      path: edited.path + rest,
      kind,
      kitchen_version: @version(id, rest),
    })
  }

  found
}

// Returns what the current view has at a path from one of its nodes.
fn Merge.version(self, id: Str, path: Str) -> Text? {
  steps = path.split('/').list()[1..].map(step => step.replace("~1", "/").replace("~0", "~"))
  member_at((try shown(@kitchen, id)).view, steps)?.json()
}

// The paths start at the edited node.
fn Merge.conflicts_at(self, id: Str, edited: Node) -> List<(Text, ConflictKind)> {
  was = @before.get(id) else {
    other = @kitchen.get(id) else return []
    is_one = not other.is_hidden and other.owner == edited.owner and other.values == edited.values
    return if is_one { [] } else { [("", :taken)] }
  }

  now = shown(@kitchen, id) else return if is_touched(was, edited) { [("", :gone)] } else { [] }
  var clashes = Set.of(edited.values.keys() + now.values.keys()).keys().filter(name => {
    all_differ([was, edited, now].map(node => node.values.get(name)?.json() else ""))
  })

  if all_differ([was.owner, edited.owner, now.owner]) { clashes.push("") }
  clashes += was.lists.keys().filter(name => {
    all_differ(@common_orders(id, name))
      or (not edited.lists.has(name) and adds_to(was, now, name))
      or (not now.lists.has(name) and adds_to(was, edited, name))
  })

  clashes.map(path => (copy path, ConflictKind.clash))
}

fn all_differ<T: Equal>(three: [T]) -> Bool {
  three[0] != three[1] and three[0] != three[2] and three[1] != three[2]
}

// Returns a node in the old view, the edited one and the current one.
fn Merge.in_views(self, id: Str) -> List<Node?> {
  [shown(@before, id), shown(@app, id), shown(@kitchen, id)]
}

fn Merge.common_orders(self, id: Str, name: Str) -> List<List<Text>> {
  @in_views(id).map(node => {
    (node?.list(name) else []).filter(item => @in_views(item).all(each => each?.owner == id))
  })
}

fn changed<T: Equal + Copy>(three: [T]) -> T {
  if three[2] != three[0] { three[2] } else { three[1] }
}

// Returns an object of the merged view, if there are no conflicts.
pub fn Merge.view(self, calls: [Call], id: Str = "") -> Tree {
  // This has the groups, with nothing in them yet.
  var view = model.get(calls, empty())
  nodes = @in_views(id)
  for leaf in leaves(calls) {
    (name, steps) = (pointer(leaf.in_view), leaf.in_view.map(step => step[..]))
    if changed(nodes.map(node => copy node?.values.get(name))) is some(value) {
      _ = view.put_at(steps, value)
    }

    if leaf.mapping is some(mapping) and changed(nodes.map(node => node?.lists.has(name) == true)) {
      _ = view.put_at(steps, :list(@order(id, name).map(item => @view(mapping.calls, item))))
    }
  }

  view
}

fn Merge.order(self, id: Str, name: Str) -> List<Text> {
  lists = @in_views(id).map(node => node?.list(name) else [])
  orders = @common_orders(id, name)
  only_app_reordered = orders[1] != orders[0] and orders[2] == orders[0]
  (first, other) = if only_app_reordered { (lists[1], lists[2]) } else { (lists[2], lists[1]) }
  var merged = first.filter(item => @ends_up_in(item, id))
  for at, item in other {
    if merged.has(item) or not @ends_up_in(item, id) { continue }
    nearest = other[..at].filter_map(earlier => merged.find(earlier)).last()
    merged.insert((nearest else -1) + 1, item)
  }

  merged
}

fn Merge.ends_up_in(self, item: Str, owner: Str) -> Bool {
  changed(@in_views(item).map(node => copy node?.owner)) == owner
}
