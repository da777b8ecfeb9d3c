// Decides the order of a merged list.

import ./outline { Id }

// Whose order a merged list follows.
internal type Leader = app | kitchen

// Given a list's items in the three views, returns none if the sides reordered it differently.
internal fn leader(before: [Id], app: [Id], kitchen: [Id]) -> Leader? {
  old_order = also_in(also_in(before, app), kitchen)
  (app_order, kitchen_order) = (also_in(app, old_order), also_in(kitchen, old_order))
  if app_order == old_order or app_order == kitchen_order { return :kitchen }
  if kitchen_order == old_order { :app } else { none }
}

fn also_in(items: [Id], others: [Id]) -> List<Id> {
  known = Set.of(others)
  items.filter(id => known.has(id))
}

internal fn was_added_to(before: [Id], after: [Id]) -> Bool { also_in(after, before) != after }

// Whether anything has happened to a list but that items were taken out.
internal fn was_added_to_or_reordered(before: [Id], after: [Id]) -> Bool {
  also_in(before, after) != after
}

// Returns the leader's items in their order. Each one that only the other side has goes directly
// after the one before it on that side, or else first.
internal fn weave(leading: [Id], other: [Id]) -> List<Id> {
  placed = Set.of(leading)
  var woven = List<Id>(), followers = Map<Id, List<Id>>(), anchor: Id? = none
  for id in other {
    if placed.has(id) {
      anchor = id
    } else if anchor is some(previous) {
      followers.get_or_insert(previous, []).push(id)
    } else {
      woven.push(id)
    }
  }

  for id in leading {
    woven.push(id)
    if followers.get(id) is some(run) { woven.extend(run) }
  }

  woven
}
