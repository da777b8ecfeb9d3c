// Edits that delete one item and add another, which may really be the same one.

import lenses { Lens, Plan, Uniqueness }

// Returns the edited menu, or the path at which the edit would lose hidden fields.
fn outcome(lens: Lens, menu: Str, edited: Str) -> Text {
  patch = lens.backward(lens.forward(menu), edited) catch refusal {
    expect refusal.reason == :loses_hidden_fields
    return copy refusal.path
  }

  patch.apply(menu)
}

fn meals_lens() -> Lens {
  dish = Plan().show(["id", "baht"])
  Plan().map("lunch", "id", dish).map("dinner", "id", dish).compile()
}

fn meals_of(lunch: [Str], dinner: [Str]) -> Text {
  `{"lunch":[` + lunch.join(",") + `],"dinner":[` + dinner.join(",") + "]}"
}

const noted_one = `{"id":1,"baht":60,"note":"ถั่วแยก"}`
const noted_three = `{"id":3,"baht":90,"note":"เผ็ดน้อย"}`
const one = `{"id":1,"baht":60}`
const two = `{"id":2,"baht":50}`
const three = `{"id":3,"baht":90}`

fn put(lunch: [Str], dinner: [Str]) -> Text {
  outcome(meals_lens(), meals_of([noted_one, two], [noted_three]), meals_of(lunch, dinner))
}

test "a dish with a note can't move to another map's list" {
  expect put([two], [three, each(one, `{"id":1,"baht":70}`)]) == "/dinner/1/id"
}

test "a dish with nothing hidden can move to another map's list" {
  expect put([one], [three, two]) == meals_of([noted_one], [noted_three, two])
}

test "another map's list can gain a dish with the key of one that stays" {
  added = `{"id":1,"baht":70}`
  expect put([one, two], [three, added]) == meals_of([noted_one, two], [noted_three, added])
}

// Gives dish 3 another key.
fn put_with_key(key: Str) -> Text { put([one, two], [three.replace("3", key)]) }

test "a dish with a note can't have its key put in quotes" {
  expect put_with_key(each(`"3"`, `"3.0"`)) == "/dinner/0/id"
}

test "a key that isn't alike makes a new dish" {
  key = each(`"03"`, "4")
  expect put_with_key(key) == meals_of([noted_one, two], [three.replace("3", key)])
}

test "a key can't lose its quotes on the way to another list" {
  menu = meals_of([`{"id":"7","baht":60,"note":"ถั่วแยก"}`], [])
  expect outcome(meals_lens(), menu, meals_of([], [`{"id":7,"baht":60}`])) == "/dinner/0/id"
}

fn put_options(edited: Str) -> Text {
  dish = Plan().show(["id"]).map("options", "size", Plan().show(["size"]), :within_list)
  menu = `{"dishes":[{"id":1,"options":[{"size":"L","rice":300}]},{"id":2,"options":[]}]}`
  outcome(Plan().map("dishes", "id", dish).compile(), menu, edited)
}

test "an option that moves to another dish is another option" {
  moved = `{"dishes":[{"id":1,"options":[]},{"id":2,"options":[{"size":"L"}]}]}`
  expect put_options(moved) == moved
}

test "a dish's key can't be put in quotes if its option would lose a field" {
  expect put_options(`{"dishes":[{"id":"1","options":[{"size":"L"}]},{"id":2,"options":[]}]}`)
    == "/dishes/0/id"
}

test "a section's key can be put in quotes, since its dishes are kept" {
  section = Plan().show(["id"]).map("dishes", "id", Plan().show(["id"]))
  lens = Plan().map("sections", "id", section).compile()
  menu = `{"sections":[{"id":10,"dishes":[{"id":1,"note":"ถั่วแยก"}]}]}`
  expect outcome(lens, menu, `{"sections":[{"id":"10","dishes":[{"id":1}]}]}`)
    == menu.replace("10", `"10"`)
}

// Lunch's only dish has these members beside its key, and moves to dinner.
fn move_with(members: Str) -> Text {
  dish = Plan()
    .show(["id"])
    .ungroup("pricing", Plan().show(["baht"]))
    .map("options", "size", Plan().show(["size"]), :within_list)
    .filter("on", :differs("false"))
    .preset("station", "1")

  lens = Plan().map("lunch", "id", dish).map("dinner", "id", dish).compile()
  result = outcome(lens, meals_of([`{"id":1,` + members + "}"], []), meals_of([], [`{"id":1}`]))
  if result.starts_with("/") { result } else { "accepted" }
}

test move_with {
  `"note":null`                         => "/dinner/0/id"
  `"on":true`                           => "/dinner/0/id"
  `"station":1`                         => "/dinner/0/id"
  `"pricing":{"baht":60,"cost":31}`     => "/dinner/0/id"
  `"options":[{"size":"L"}],"note":0`   => "/dinner/0/id"
  `"options":[{"size":"L","rice":300}]` => "/dinner/0/id"
  `"options":[{"size":"L"}]`            => "accepted"
  `"pricing":{"baht":60}`               => "accepted"
  `"pricing":{}`                        => "accepted"
  `"pricing":null,"options":null`       => "accepted"
}

// Lunch's only dish, which has a note, gets another key.
fn is_refused(unique: Uniqueness, key: Str, new_key: Str) -> Bool {
  lens = Plan().map("lunch", "id", Plan().show(["id"]), unique).compile()
  menu = `{"lunch":[{"id":` + key + `,"note":0}]}`
  outcome(lens, menu, `{"lunch":[{"id":` + new_key + "}]}") == "/lunch/0/id"
}

test "in one list, a number is like its strings, and they aren't like one another" {
  unique = each(Uniqueness.all)
  expect is_refused(unique, "3.0", `"3"`) and is_refused(unique, `"30e-1"`, "3")
  expect not is_refused(unique, `"3"`, `"3.0"`)
}

test "a move drops the note if either list is within_list" {
  (lunch, dinner) = (each(Uniqueness.all), each(Uniqueness.all))
  dish = Plan().show(["id", "baht"])
  lens = Plan().map("lunch", "id", dish, lunch).map("dinner", "id", dish, dinner).compile()
  moved = meals_of([], [one])
  expect outcome(lens, meals_of([noted_one], []), moved)
    == if lunch == :within_list or dinner == :within_list { moved } else { "/dinner/0/id" }
}

test "what a kept dish loses isn't lost along with its old section" {
  dish = Plan().show(["id"]).map("options", "size", Plan().show(["size"]), :within_list)
  lens = Plan().map("sections", "id", Plan().show(["id"]).map("dishes", "id", dish)).compile()
  menu = `{"sections":[{"id":10,"dishes":[{"id":1,"options":[{"size":"L","rice":300}]}]}]}`
  edited = `{"sections":[{"id":"10","dishes":[{"id":1,"options":[]}]}]}`
  expect outcome(lens, menu, edited) == edited
}

test "a dish can be replaced in two edits" {
  deleted = put([two], [three])
  expect deleted == meals_of([two], [noted_three])
  expect outcome(meals_lens(), deleted, meals_of([two], [three, one]))
    == meals_of([two], [noted_three, one])
}

fn put_sections(unique: Uniqueness, edited: Str) -> Text {
  section = Plan().show(["id"]).map("dishes", "id", Plan().show(["id"]), unique)
  menu = `{"sections":[{"id":"a","dishes":[{"id":1,"note":"ถั่วแยก"}]}]}`
  outcome(Plan().map("sections", "id", section).compile(), menu, edited)
}

test "a new section can't take a deleted dish's key, unless the dishes are within_list" {
  edited = `{"sections":[{"id":"a","dishes":[]},{"id":1}]}`
  expect put_sections(:within_menu, edited) == "/sections/1/id"
  expect put_sections(:within_list, edited) == edited
}

test "changing a section's key keeps its dishes' notes, unless they're within_list" {
  edited = `{"sections":[{"id":"b","dishes":[{"id":1}]}]}`
  expect put_sections(:within_menu, edited)
    == `{"sections":[{"id":"b","dishes":[{"id":1,"note":"ถั่วแยก"}]}]}`
  expect put_sections(:within_list, edited) == edited
}

test "a dish that's moved over another map's dish with its key is taken for an edit of that one" {
  menu = `{"lunch":[{"id":1,"baht":60,"note":"ก"}],"dinner":[{"id":1,"baht":90,"note":"ข"}]}`
  expect outcome(meals_lens(), menu, `{"lunch":[],"dinner":[{"id":1,"baht":60}]}`)
    == `{"lunch":[],"dinner":[{"id":1,"baht":60,"note":"ข"}]}`
}

test "a large key can come back respelled, but one that's rounded makes a new dish" {
  lens = Plan().map("dishes", "id", Plan().show(["id", "name", "baht"])).compile()
  menu = `{"dishes":[{"id":9007199254740993,"note":"ก"}]}`
  expect outcome(lens, menu, `{"dishes":[{"id":9.007199254740993e15}]}`) == menu

  rounded = `{"dishes":[{"id":9007199254740992}]}`
  expect outcome(lens, menu, rounded) == rounded
}
