import ./compiler
import ./plan { Plan }

const options = `[{"id":1},{"id":2}]`

const dish =
  `{"id":1,"baht":60,"note":"ก","x":1,"x":2,"more":{"cost":30},"options":` + options + "}"

// Whether the kitchen touches the dish by replacing a part of its text. It also moves down its
// list.
fn is_touch(part: Str, replacement: Str) -> Bool {
  option = Plan().show(["id", "extra"]).filter("out", :differs("true"))
  plan = Plan()
    .show(["id", "baht"])
    .ungroup("more", Plan().show(["spice"]))
    .ungroup("other", Plan().show(["size"]))
    .map("options", "id", option)

  program = compiler.compile(Plan().map("dishes", "id", plan))
  before = `{"dishes":[` + dish + `,{"id":2}]}`
  after = `{"dishes":[{"id":2},` + dish.replace(part, replacement) + "]}"
  expect dish.contains(part)
  by_kitchen(ThreeWay(program, before, `{}`, after), 1)
}

test "changing, adding or removing a field is a touch, even if it's hidden" {
  expect is_touch("60", "65") and is_touch(`"baht":60,`, "") and is_touch("30", `30,"spice":1`)
  expect is_touch("ก", "ข") and is_touch(`"note":"ก",`, "") and is_touch("60", `60,"new":null`)
  expect is_touch("30", "31") and is_touch(`"x":1`, `"x":2`) and is_touch(`"note"`, `"notes"`)
  expect is_touch(`"more":{"cost":30}`, each(`"cost":30`, `"other":{"cost":30}`))
}

test "another spelling isn't a touch" {
  expect not is_touch("60", " 60.0") and not is_touch("30", "3e1")
  expect not is_touch(`"note":"ก","x":1`, `"x":1, "\u006eote":"\u0e01"`)
  expect not is_touch("60", each(`60,"other":null`, `60,"other":{}`))
}

test "removing, adding to or reordering a list is a touch, even with a hidden item" {
  expect is_touch(options, "null")
  expect is_touch("]", each(`,{"id":3}]`, `,{"id":3,"out":true}]`))
  expect is_touch(options, each(`[{"id":2},{"id":1}]`, `[{"id":2,"out":true},{"id":1}]`))
}

test "editing, hiding or taking out an inner item isn't a touch" {
  expect not is_touch(`{"id":2}`, each(`{"id":2,"extra":5}`, `{"id":2,"out":true}`))
  expect not is_touch(options, each(`[{"id":2}]`, "[]"))
}
