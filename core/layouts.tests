import ./compiler
import ./plan { Plan }

fn program() -> Program {
  compiler.compile(
    Plan()
      .show(["id"])
      .ungroup("pricing", Plan().show(["baht"]))
      .map("options", "id", Plan().show(["id"]))
  )
}

// Returns the last step of an object whose lists are empty.
fn Layouts.read(edit self, text: Str) -> StepId {
  var at = @text_of(@preamble(text)).size, id = members_root(0)
  while @steps[id].kind != :end {
    id = @next(program(), id, text, at)
    at += @text_of(id).size
    if @steps[id].kind is :shown | :hidden { at = syntax.skip_value(text, at) }
  }

  id
}

fn Layouts.path(self, last: StepId) -> List<StepId> {
  if @steps[last].kind == :root { [] } else { @path(@steps[last].parent) + [last] }
}

test "a step runs from one value to the next, through inner objects and nulls" {
  var layouts = Layouts(program(), :menu)
  last = layouts.read(`{"options": null, "pricing": {"baht": 5, "x": [1]}, "id": 1 }`)
  expect layouts.path(last).map(id => (layouts.steps[id].kind, layouts.text_of(id).utf8_lossy()))
    == [
      (:shown, `"options": null, "pricing": {"baht": `),
      (:hidden, `, "x": `),
      (:shown, `}, "id": `),
      (:end, " }"),
    ]

  expect [u32(0), 1, 2].map(register => layouts.has_member(last, register)) == [true, true, false]
}

test "objects have the same last step exactly when they have the same shape" {
  var layouts = Layouts(program(), :menu)
  shapes = List.filled_by(2 * max_siblings, n => `{"id":` + " ".repeat(n) + `0,"options":[ ]}`)
  lasts = shapes.map(shape => layouts.read(shape))
  step_count = layouts.steps.size
  for n, shape in shapes {
    expect layouts.read(shape.replace("0", `"ก"`)) == lasts[n]
    expect layouts.shape(lasts[n]) == shape.bytes
  }

  expect layouts.steps.size == step_count
}

test "a name that the lens uses can't be repeated" {
  var layouts = Layouts(program(), :menu)
  _ = layouts.read(`{"x":1,"x":2}`)
  expect layouts.read(`{"pricing":null,"x":1,"pricing":{}}`) fails Fault {
    at: 32,
    reason: :repeated_name,
    ..,
  }
}
