import ./compiler
import ./plan { Plan }

fn merged_view(plan: Plan, old_menu: Str, edited: Str, menu: Str) -> Text {
  program = compiler.compile(plan)
  view(ThreeWay(program, old_menu, edited, menu))
}

test "each field has the value of the side that changed it, and being missing is a value" {
  plan = Plan().show(["a", "b", "c", "d"])
  before = `{"a":1,"b":1,"c":1}`
  expect merged_view(plan, before, `{"a":2,"b":1,"c":1}`, `{"a":1,"b":3}`) == `{"a":2,"b":3}`
  expect merged_view(plan, before, `{"b":1.0,"c":1}`, `{"a":1,"b":3,"c":1,"d":null}`)
    == `{"b":3,"c":1,"d":null}`
}

test "a group merges member by member" {
  plan = Plan().show(["a", "b"]).group("g", ["a", "b"])
  before = `{"a":1,"b":1}`
  expect merged_view(plan, before, `{"g":{"a":2,"b":1}}`, `{"a":1,"b":3}`) == `{"g":{"a":2,"b":3}}`
  expect merged_view(plan, before, `{"g":{"b":1}}`, `{"a":1}`) == `{"g":{}}`
}

fn section_plan() -> Plan {
  dish = Plan().show(["id"]).filter("out", :differs("true"))
  Plan().map("s", "id", Plan().show(["id"]).map("d", "id", dish))
}

test "either side's additions, deletions and moves are carried out" {
  before = `{"s":[{"id":"a","d":[{"id":1},{"id":2},{"id":3}]},{"id":"b"}]}`
  first = `{"s":[{"id":"a","d":[{"id":2},{"id":4},{"id":3}]},{"id":"b","d":[{"id":1}]}]}`
  second = `{"s":[{"id":"a","d":[{"id":1},{"id":3}]},{"id":"b"}]}`
  (edited, menu) = each((first, second), (second, first))
  expect merged_view(section_plan(), before, edited, menu)
    == `{"s":[{"id":"a","d":[{"id":4},{"id":3}]},{"id":"b","d":[{"id":1}]}]}`
}

test "the current menu says which items are hidden" {
  before = `{"s":[{"id":"a","d":[{"id":1},{"id":2,"out":true}]}]}`
  edited = `{"s":[{"id":"a","d":[{"id":1}]}]}`
  menu = `{"s":[{"id":"a","d":[{"id":1,"out":true},{"id":2}]}]}`
  expect merged_view(section_plan(), before, edited, menu) == `{"s":[{"id":"a","d":[{"id":2}]}]}`
}
