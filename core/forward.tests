import ./compiler
import ./plan { Plan }

test "the side record has the shape and the hidden values, and none of the shown ones" {
  program = compiler.compile(Plan().show(["name", "price"]))
  (view, kept) = run(program, ` { "note": "hot", "name": "tea" }`)
  expect view == `{"name":"tea"}`.bytes
  expect kept.shapes[0] == " ".bytes and kept.shapes.size == 2
  expect kept.shapes[1] == `{ "note": 0, "name": 0 }`.bytes
  expect kept.records == concat([[1, 5, 8, 0, 5], `"hot"`])
}

test "dishes that are laid out alike share a shape" {
  program = compiler.compile(Plan().map("dishes", "id", Plan().show(["id"])))
  (view, kept) = run(program, `{"dishes": [{"id": 1}, {"id": 2, "x": 0}, {"id": 3} ]}`)
  expect kept.shapes.map(shape => shape.utf8_lossy())
    == ["", `{"id": 0}`, ", ", `{"id": 0, "x": 0}`, `{"dishes": [ ]}`]

  expect kept.rows[3].view.of(view) == `{"id":3}`.bytes
}
