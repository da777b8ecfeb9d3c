// Decides the order of a merged list.

import ./outline { Id }

// Whose order a merged list follows.
internal type Leader = app | kitchen

// Given a list's items in the three views, returns none if the sides reordered it differently.
internal fn leader(before: [Id], app: [Id], kitchen: [Id]) -> Leader? {
  old_order = also_in(also_in(before, app), kitchen)
  (app_order, kitchen_order) = (also_in(app, old_order), also_in(kitchen, old_order))
  if app_order == old_order or app_order == kitchen_order { return :kitchen }
  if kitchen_order == old_order { :app } else { none }
}

fn also_in(items: [Id], others: [Id]) -> List<Id> {
  known = Set.of(others)
  items.filter(id => known.has(id))
}

internal fn was_added_to(before: [Id], after: [Id]) -> Bool { also_in(after, before) != after }

// Whether anything has happened to a list but that items were taken out.
internal fn was_added_to_or_reordered(before: [Id], after: [Id]) -> Bool {
  also_in(before, after) != after
}

// Returns the leader's items in their order. Each one that only the other side has goes directly
// after the one before it on that side, or else first.
internal fn weave(leading: [Id], other: [Id]) -> List<Id> {
  claim every id: Id { result.has(id) == (leading.has(id) or other.has(id)) }

  placed = Set.of(leading)
  var woven = List<Id>(), followers = Map<Id, List<Id>>(), anchor: Id? = none
  for done, id in other {
    invariant anchor is not some(last) or leading.has(last)
    invariant every key, _ in followers { leading.has(key) }
    invariant every item: Id {
      (other[..done].has(item) and not leading.has(item))
        == (woven.has(item) or any key: Id { follows(followers, key, item) })
    }

    if placed.has(id) {
      anchor = id
    } else if anchor is some(previous) {
      followers.get_or_insert(previous, []).push(id)
    } else {
      woven.push(id)
    }
  }

  spec first = woven
  for done, id in leading {
    invariant every item: Id {
      woven.has(item)
        == (first.has(item)
          or any key in leading[..done] { key == item or follows(followers, key, item) })
    }

    woven.push(id)
    if followers.get(id) is some(run) { woven.extend(run) }
  }

  woven
}

spec fn follows(followers: Map<Id, List<Id>>, key: Id, item: Id) -> Bool {
  followers.get(key) is some(run) and run.has(item)
}
