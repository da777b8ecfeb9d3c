// Edits a menu that's large enough for every call to use several cores, and one with more shapes
// than a word can number.

import json
import lenses { Lens, Plan, Refusal, StaleMenu }

const section_count = 400
const section_size = 50

fn check(holds: Bool, rule: Str) {
  if not holds { panic("broken: {rule}") }
}

fn menu_lens() -> Lens {
  dish = Plan().show(["id", "name", "baht"]).filter("on", :equals("true"))
  Plan().map("sections", "id", Plan().show(["id"]).map("dishes", "id", dish)).compile()
}

// `note` gives the name of a dish's hidden field.
fn menu_text(note: fn(Int) -> Text) -> Text {
  sections = List.filled_by(section_count, section => {
    dishes = List.filled_by(section_size, n => {
      id = section * section_size + n
      "\{\"{note(id)}\":\"ไฟแรง\",\"id\":{id},\"name\":\"ผัดไทย\",\"baht\":60,\"on\":{id % 10 != 0}}"
    })

    "\{\"id\":{section},\"dishes\":[{dishes.join(",")}]}"
  })

  json.pretty(`{"sections":[` + sections.join(",") + "]}")
}

fn check_edits(menu: Str) {
  lens = menu_lens()
  split = lens.forward(menu)
  check(
    split.view.count("ผัดไทย") == section_count * section_size * 9 / 10,
    "the view has each dish",
  )
  check(lens.restore(split.view, split.side_record()) == menu, "the side record restores the menu")

  respelled = json.pretty(split.view).replace("ผัด", `\u0e1c\u0e31\u0e14`)
  check(lens.backward(split, respelled).rebuilt_size() == 0, "respelling isn't an edit")

  patch = lens.backward(split, respelled.replace(`"baht": 60`, `"baht": 100`))
  shown = "\n          \"on\": true"
  check(patch.apply(menu) == menu.replace("60,{shown}", "100,{shown}"), "only shown prices rise")

  stale = patch.apply(menu.replace(`"id": 12345`, `"id": 12346`)) catch StaleMenu(_) { "" }
  check(stale.is_empty(), "a patch refuses another menu")

  repeated = menu.replace(`"id": 15001`, `"id": 7`)
  path = lens.forward(repeated).view catch Refusal(refusal) { copy refusal.path }
  check(path == "/sections/300/dishes/1/id", "a repeated key is refused at its second use")
}

fn main() {
  check_edits(menu_text(_ => "kitchen_note_for_the_cook_on_duty"))
  check_edits(menu_text(id => "note_{id}"))
}
