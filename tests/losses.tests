// Edits that delete one item and add another, which may really be the same one.

import lenses { Lens, Plan, Refusal }

// Returns the edited menu, or the path at which the edit would lose hidden fields.
fn outcome(lens: Lens, menu: Str, edited: Str) -> Text {
  patch = lens.backward(lens.forward(menu), edited) catch refusal {
    expect refusal.reason == :loses_hidden_fields
    return copy refusal.path
  }

  patch.apply(menu)
}

fn meals_lens() -> Lens {
  dish = Plan().show(["id", "baht"])
  Plan().map("lunch", "id", dish).map("dinner", "id", dish).compile()
}

fn meals_of(lunch: [Str], dinner: [Str]) -> Text {
  `{"lunch":[` + lunch.join(",") + `],"dinner":[` + dinner.join(",") + "]}"
}

const noted_one = `{"id":1,"baht":60,"note":"ถั่วแยก"}`
const noted_three = `{"id":3,"baht":90,"note":"เผ็ดน้อย"}`
const one = `{"id":1,"baht":60}`
const two = `{"id":2,"baht":50}`
const three = `{"id":3,"baht":90}`

fn put(lunch: [Str], dinner: [Str]) -> Text {
  outcome(meals_lens(), meals_of([noted_one, two], [noted_three]), meals_of(lunch, dinner))
}

test "a dish with a note can't move to another map's list" {
  expect put([two], [three, each(one, `{"id":1,"baht":70}`)]) == "/dinner/1/id"
}

test "a dish with nothing hidden can" {
  expect put([one], [three, two]) == meals_of([noted_one], [noted_three, two])
}

test "another map's list can gain a dish with the key of one that stays" {
  added = `{"id":1,"baht":70}`
  expect put([one, two], [three, added]) == meals_of([noted_one, two], [noted_three, added])
}
