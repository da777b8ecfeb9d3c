// Reverses one list of 100,000 dishes, where anything quadratic would take far too long.

import lenses { Plan }

const dish_count = 100_000

fn dish(id: Int) -> Text {
  `{"id":` + "{id},\"name\":\"จานที่ {id}\",\"on\":{id % 2 == 0},\"note\":\"ครัว {id}\"}"
}

fn dish_view(id: Int) -> Text { `{"id":` + "{id},\"name\":\"จานที่ {id}\"}" }

fn menu_of(dishes: [Text]) -> Text { `{"dishes":[` + dishes.join(",") + "]}" }

fn check(holds: Bool, rule: Str) {
  if not holds { panic("broken: {rule}") }
}

fn main() {
  item = Plan().show(["id", "name"]).filter("on", :equals("true"))
  lens = Plan().map("dishes", "id", item).compile()
  menu = menu_of(List.filled_by(dish_count, id => dish(id)))
  split = lens.forward(menu)
  check(lens.restore(split.view, split.side_record()) == menu, "the side record restores the menu")

  one_edit = lens.backward(split, split.view.replace("จานที่ 5000\"", "ใหม่\""))
  check(one_edit.apply(menu) == menu.replace("จานที่ 5000\"", "ใหม่\""), "an edit changes one name")
  check(one_edit.rebuilt_size() < 100, "only the edited dish is rebuilt")

  // Each odd dish is hidden, and follows the even one before it.
  shown = List.filled_by(dish_count / 2, n => dish_count - 2 - 2 * n)
  edited = menu_of(shown.map(id => dish_view(id)))
  reversed = lens.backward(split, edited).apply(menu)
  check(
    reversed == menu_of(shown.map(id => "{dish(id)},{dish(id + 1)}")),
    "dishes keep their notes",
  )
  check(lens.forward(reversed).view == edited, "the edit appears in the next view")
}
