// Times menus that aren't like the day's: tiny, irregular, escaped, flat and without indentation.

import json
import lenses { Lens, Plan }
import random

fn menu_lens() -> Lens {
  dish = Plan().show(["id", "name", "tags", "baht"]).filter("baht", :at_least(1))
  Plan().map("dishes", "id", dish).compile()
}

const thai = "ผัดกะเพราหมูสับ"
const escaped = `\u0e1c\u0e31\u0e14\u0e01\u0e30\u0e40\u0e1e\u0e23\u0e32\u0e2b\u0e21\u0e39`

fn members(id: Int, name: Str) -> List<Text> {
  [
    "\"id\":{id}",
    "\"name\":\"{name}\"",
    `"tags":["hot",{"level":-1}]`,
    "\"baht\":{id % 90}.50",
    "\"note\":\"{name}\"",
  ]
}

fn menu_of(count: Int, dish: fn(Int) -> List<Text>) -> Text {
  `{"dishes":[` + List.filled_by(count, id => "\{" + dish(id).join(",") + "}").join(",") + "]}"
}

// Returns the best time of several runs, in microseconds.
fn time<E>(rounds: Int, work: fn() -> Int fails E) -> Text fails E {
  var best = 1h
  for _ in 0..rounds {
    start = Clock.monotonic()
    if work() < 0 { panic("a size can't be negative") }
    best = min(best, Clock.monotonic() - start)
  }

  (best.float_seconds() * 1e6).to_fixed(1).pad_start(11)
}

fn report(title: Str, menu: Str) {
  lens = menu_lens()
  rounds = (50_000_000 / menu.size).clamp(5, 2000)
  split = lens.forward(menu)
  var line = title.pad_end(24) + time(rounds, () => lens.forward(menu).view.size)
  line += time(rounds, () => lens.restore(split.view, split.side_record()).size)
  for edited in [
    split.view.replace_first(".50", ".75"),
    json.pretty(split.view),
    split.view.replace(`"tags":["hot",{"level":-1}],`, ""),
  ] {
    line += time(rounds, () => lens.backward(split, edited).apply(menu).size)
  }

  Console.print(line)
}

fn main() {
  var rng = random.new(1)
  Console.print("µs                          forward    restore   one edit   respaced  tags gone")
  report("2 dishes", menu_of(2, id => members(id + 1, thai)))
  report("10 dishes", menu_of(10, id => members(id + 1, thai)))
  report("one list of 50,000", menu_of(50_000, id => members(id, thai)))
  report("escaped", menu_of(50_000, id => members(id, escaped)))
  report("members in any order", menu_of(50_000, id => {
    var shuffled = members(id, thai)
    rng.shuffle(edit shuffled)
    shuffled
  }))

  report("no two shapes alike", menu_of(50_000, id => ["\"x{id}\":0"] + members(id, thai)))
}
