import ./compiler
import ./plan { Plan }

test "the side record has the shape and the hidden values, and none of the shown ones" {
  program = compiler.compile(Plan().show(["name", "price"]))
  (view, kept) = run(program, ` { "note": "hot", "name": "tea" }`)
  expect view == `{"name":"tea"}`.bytes
  expect kept.preamble == " ".bytes and kept.shapes.size == 1
  expect kept.shapes[0] == `{ "note": 0, "name": 0 }`.bytes
  expect kept.records == concat([[0, 5, 8, 0, 5], `"hot"`])
}
