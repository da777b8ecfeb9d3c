// Reverses a list of 100,000 dishes, and changes all the keys of another. Anything quadratic would
// take far too long.

import lenses { Plan, Refusal }

const dish_count = 100_000

fn dish(id: Int) -> Text {
  `{"id":` + "{id},\"name\":\"จานที่ {id}\",\"on\":{id % 2 == 0},\"note\":\"ครัว {id}\"}"
}

fn dish_view(id: Int) -> Text { `{"id":` + "{id},\"name\":\"จานที่ {id}\"}" }

fn menu_of(dishes: [Text]) -> Text { `{"dishes":[` + dishes.join(",") + "]}" }

fn check(holds: Bool, rule: Str) {
  if not holds { panic("broken: {rule}") }
}

fn check_reversal() {
  item = Plan().show(["id", "name"]).filter("on", :equals("true"))
  lens = Plan().map("dishes", "id", item).compile()
  menu = menu_of(List.filled_by(dish_count, id => dish(id)))
  split = lens.forward(menu)
  check(lens.restore(split.view, split.side_record()) == menu, "the side record restores the menu")

  one_edit = lens.backward(split, split.view.replace("จานที่ 5000\"", "ใหม่\""))
  check(one_edit.apply(menu) == menu.replace("จานที่ 5000\"", "ใหม่\""), "an edit changes one name")
  check(one_edit.rebuilt_size() < 100, "only the edited dish is rebuilt")

  // Each odd dish is hidden, and follows the even one before it.
  shown = List.filled_by(dish_count / 2, n => dish_count - 2 - 2 * n)
  edited = menu_of(shown.map(id => dish_view(id)))
  reversed = lens.backward(split, edited).apply(menu)
  check(
    reversed == menu_of(shown.map(id => "{dish(id)},{dish(id + 1)}")),
    "dishes keep their notes",
  )
  check(lens.forward(reversed).view == edited, "the edit appears in the next view")
}

// Returns a lunch of dishes with the ids from 1 on. `members` gives a dish's id and any note.
fn lunch_of(members: fn(Int) -> Text) -> Text {
  dishes = List.filled_by(dish_count, n => `{"id":` + members(n + 1) + `,"baht":60}`)
  `{"lunch":[` + dishes.join(",") + `],"dinner":[]}`
}

fn check_new_keys() {
  item = Plan().show(["id", "baht"])
  lens = Plan().map("lunch", "id", item).map("dinner", "id", item).compile()
  menu = lunch_of(id => "{id},\"note\":\"ครัว {id}\"")
  split = lens.forward(menu)

  refusal = {
    _ = lens.backward(split, lunch_of(id => "\"{id}\""))
    panic("broken: ids in quotes are refused")
  } catch found {
    found
  }

  check(refusal == Refusal { path: "/lunch/0/id", reason: :loses_hidden_fields }, "an id is named")

  renumbered = lunch_of(id => "{id + dish_count}")
  result = lens.backward(split, renumbered).apply(menu)
  check(result == renumbered, "new ids make new dishes, with no notes")
}

fn main() {
  check_reversal()
  check_new_keys()
}
