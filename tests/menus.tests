// Writes the small menus and views that the examples use.

// `rest` is any further members, each with a comma before it.
pub fn dish(id: Int, baht: Int, rest: Str = "") -> Text { "\{\"id\":{id},\"baht\":{baht}{rest}}" }

pub fn dishes(items: [Text]) -> Text { `{"dishes":[` + items.join(",") + "]}" }

pub fn section(id: Str, items: [Text], rest: Str = "") -> Text {
  "\{\"id\":\"{id}\",\"dishes\":[{items.join(",")}]{rest}}"
}

pub fn sections(items: [Text]) -> Text { `{"sections":[` + items.join(",") + "]}" }

pub const note = `,"note":"ถั่วแยก"`
pub const out = `,"out":true`

pub const one: Text = dish(1, 60)
pub const two: Text = dish(2, 50)
pub const three: Text = dish(3, 90)

// Two empty sections.
pub const b: Text = section("b", [])
pub const c: Text = section("c", [])
