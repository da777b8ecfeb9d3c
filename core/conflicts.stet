// Finds all the places where the app's changes and the kitchen's can't both be kept.

import ./bytecode { Instruction }
import ./order
import ./outline { Id, Outline }
import ./three_way { ThreeWay, are_equal }
import ./touches

// A conflict only has what views show, so it can be sent to the app.
pub data Conflict {
  // A JSON Pointer into the edited view, or into the old view if the kind is `:deleted`.
  path: Text,
  kind: ConflictKind,
  // The JSON that the current menu's view has for that field, list or item, wherever it now is.
  // It's none if the kitchen removed it or hid it.
  kitchen_version: Text?,
}

pub table ConflictKind | message: Str {
  clash                | "was changed in one way by the app, and in another by the kitchen"
  gone                 | "was changed by the app, but has left the view"
  deleted              | "was deleted by the app, but changed by the kitchen"
  taken                | "was added by the app, but its key is now taken"
}

pub Conflict is Shown {
  fn text(self) -> Text { "{@path} {@kind.message}" }
}

internal fn find(texts: ThreeWay) -> List<Conflict> {
  claim if result.is_empty() {
    every id in 0..texts.count { suits_both_sides(texts, id) }
  }

  claim every conflict in result { is_from(texts.kitchen, conflict.kitchen_version) }

  var found = List<Conflict>()
  for id in 0..texts.count {
    if of_item(texts, id) is some(kind) {
      path = if kind == :deleted { texts.before.path(id) } else { texts.app.path(id) }
      found.push(Conflict { path, kind, kitchen_version: texts.kitchen.item_view(id) })
    }

    if not (texts.app.shows(id) and texts.kitchen.shows(id) and texts.before.shows(id)) { continue }

    for member in texts.app.view_code(id) {
      if is_clash(texts, id, member) {
        found.push(Conflict {
          path: texts.app.member_path(id, member),
          kind: :clash,
          kitchen_version: texts.kitchen.member_view(id, member),
        })
      }
    }
  }

  found
}

// Whether an item that either side added, moved or deleted ends up as that side has it, and one
// that the kitchen hides is neither put in the view nor deleted.
spec fn suits_both_sides(texts: ThreeWay, id: Id) -> Bool {
  (every place in [texts.app.place(id), texts.kitchen.place(id)] {
    place == texts.before.place(id) or place == texts.place(id)
  })
    and if texts.kitchen.find(id)?.is_hidden == true {
      texts.place(id) is none and texts.app.shows(id) == texts.before.shows(id)
    }
}

// Whether a version, if there is one, is what this side gives for an item that it shows, or for one
// of that item's members. The whole document counts as an item.
spec fn is_from(side: Outline, version: Text?) -> Bool {
  version is none or any id: Id {
    side.shows(id)
      and (version == side.item_view(id)
        or any member: Instruction { version == side.member_view(id, member) })
  }
}

// Returns the conflict that has the item's own path.
fn of_item(texts: ThreeWay, id: Id) -> ConflictKind? {
  claim if result is none { suits_both_sides(texts, id) }

  ThreeWay { before, app, kitchen, .. } = texts
  is_in_menu = kitchen.find(id) is not none
  match (before.place(id), app.place(id), kitchen.place(id)) {
    (some(from), some(a), some(b)) if a != from and b != from and a != b => :clash
    (some(_), some(_), none) if touches.by_app(texts, id) => :gone
    (some(_), none, some(_)) if touches.by_kitchen(texts, id) => :deleted
    (some(_), none, none) if is_in_menu => :deleted
    (none, some(_), _) if is_in_menu and not is_same_addition(texts, id) => :taken
    else => none
  }
}

fn is_same_addition(texts: ThreeWay, id: Id) -> Bool {
  ThreeWay { app, kitchen, .. } = texts
  app.place(id) == kitchen.place(id) and app.view_code(id).all(member => {
    member.opcode != :value
      or are_equal(app.field(id, member.register), kitchen.field(id, member.register))
  })
}

fn is_clash(texts: ThreeWay, id: Id, member: Instruction) -> Bool {
  ThreeWay { before, app, kitchen, .. } = texts
  match member.opcode {
    :value => texts.value(id, member.register) is none
    :list if texts.has_list(id, member.register) => texts.leader(id, member.operand) is none
    :list =>
      adds_to(app, before, id, member.operand) or adds_to(kitchen, before, id, member.operand)
    else => false
  }
}

fn adds_to(side: Outline, before: Outline, owner: Id, routine: Int) -> Bool {
  order.was_added_to(before.items(owner, routine), side.items(owner, routine))
}
