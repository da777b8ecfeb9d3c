// Writes the view that has both the app's changes and the kitchen's. conflicts.stet has to have
// found that they don't conflict.

import ./order
import ./outline { Id, root }
import ./three_way { ThreeWay }
import ./writer

// It's spelled as `forward` would spell it, so `backward` needn't parse what the app left alone.
internal fn view(texts: ThreeWay) -> Text {
  writer.object(texts.program, MergedView { texts }, 0, root)
}

type MergedView { texts: read ThreeWay }

MergedView is writer.Source {
  fn value_of(self, id: Id, register: Int) -> [u8] {
    @texts.value(id, register) else panic("there are no conflicts")
  }

  fn shows_list(self, owner: Id, register: Int) -> Bool { @texts.has_list(owner, register) }

  fn shown_items(self, owner: Id, routine: Int) -> List<Id> { merged_items(@texts, owner, routine) }
}

// Returns a list of the merged view.
fn merged_items(texts: ThreeWay, owner: Id, routine: Int) -> List<Id> {
  claim every id: Id {
    result.has(id)
      == (texts.place(id) == owner
        and (texts.app.items(owner, routine).has(id)
          or texts.kitchen.items(owner, routine).has(id)))
  }

  app = texts.app.items(owner, routine).filter(id => texts.place(id) == owner)
  kitchen = texts.kitchen.items(owner, routine).filter(id => texts.place(id) == owner)
  match texts.leader(owner, routine) else panic("there are no conflicts") {
    :app => order.weave(app, kitchen)
    :kitchen => order.weave(kitchen, app)
  }
}
