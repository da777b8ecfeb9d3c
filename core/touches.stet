// Says whether one side of a merge touched an item, so that the other can't delete or hide it.

import ./order
import ./outline { Id, Outline }
import ./three_way { ThreeWay, are_equal }
import ./values

// In both of these, the old view and that side's have to show the item.
internal fn by_app(texts: ThreeWay, id: Id) -> Bool { is_touched(texts, texts.app, id) }

internal fn by_kitchen(texts: ThreeWay, id: Id) -> Bool {
  is_touched(texts, texts.kitchen, id) or not has_same_hidden_fields(texts, id)
}

// A new position in the same list doesn't count, and nor does editing or taking out an inner item.
fn is_touched(texts: ThreeWay, side: Outline, id: Id) -> Bool {
  before = texts.before
  side.place(id) != before.place(id) or before.view_code(id).any(instruction => {
    (register, routine) = (instruction.register, instruction.operand)
    match instruction.opcode {
      :value => not are_equal(side.field(id, register), before.field(id, register))
      :list => side.has(id, register) != before.has(id, register)
        or order.was_added_to_or_reordered(before.items(id, routine), side.items(id, routine))
      else => false
    }
  })
}

fn has_same_hidden_fields(texts: ThreeWay, id: Id) -> Bool {
  (before, after) = (texts.before.hidden_fields(id), texts.kitchen.hidden_fields(id))
  if before.size != after.size { return false }

  for at, field in before {
    if field.name != after[at].name or not values.same(field.value, after[at].value) {
      return false
    }
  }

  true
}
