import ./compiler
import ./plan { Plan }
import ./rows { Rows }

test "the side record has the shape and the hidden values, and none of the shown ones" {
  program = compiler.compile(Plan().show(["name", "price"]))
  (view, kept) = run(program, ` { "note": "hot", "name": "tea" }`)
  rows = Rows(program, kept, view)
  expect view == `{"name":"tea"}`
  expect rows.gap(0) == " ".bytes and rows.shape(0) == `{ "note": 0, "name": 0 }`.bytes
  expect kept.parts[0].field(0, 0) == Field { view_offset: 8, size: 5, menu_offset: 26 }
  expect kept.parts[0].field(0, 1).size == 0
  expect rows.contents(0).of(kept.parts[0].bytes) == concat([[5], `"hot"`])
  expect rows.contents(0) == Span { start: 22, end: kept.parts[0].bytes.size }
}

test "dishes that are laid out alike share a shape" {
  program = compiler.compile(Plan().map("dishes", "id", Plan().show(["id"])))
  (view, kept) = run(program, `{"dishes": [{"id": 1}, {"id": 2, "x": 0}, {"id": 3} ]}`)
  var rows = Rows(program, kept, view)
  expect rows.open(0) == Span { start: 1, end: 4 }
  expect [0, 1, 2].map(row => rows.shape(row).utf8_lossy())
    == [`{"dishes": [ ]}`, `{"id": 0}`, `{"id": 0, "x": 0}`]

  expect rows.gap(1).is_empty() and rows.gap(2) == ", ".bytes
  expect kept.parts[0].header(rows.all[1].record).shape
    == kept.parts[0].header(rows.all[3].record).shape
  expect rows.all[3].view.of(view) == `{"id":3}`.bytes
}
