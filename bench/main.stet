// Times each call on a generated menu. The argument is the number of dishes.

import json
import lenses { Lens, Plan }

const dishes_per_section = 100

fn menu_lens() -> Lens {
  dish = Plan()
    .show(["sku", "name_th", "spice"])
    .rename("sku", "id")
    .rename("name_th", "name")
    .ungroup("pricing", Plan().show(["baht"]))
    .filter("in_stock", :equals("true"))
    .preset("in_stock", "true")

  Plan().map("sections", "id", Plan().show(["id"]).map("dishes", "id", dish)).compile()
}

// One dish in ten is hidden.
fn dish_text(number: Int) -> Text {
  json.object()
    .put("sku", "D{number}")
    .put("name_th", "ผัดกะเพราหมูสับไข่ดาว {number}")
    .put("spice", number % 4)
    .put("pricing", json.object().put("baht", 50 + number % 90).put("cost", 31).finish_raw())
    .put("in_stock", number % 10 != 9)
    .put("kitchen_note", "ไฟแรง ใส่ใบกะเพราทีหลัง {number}")
    .finish()
}

fn menu_text(count: Int) -> Text {
  var sections = List<Text>()
  for first in 0..count by dishes_per_section {
    dishes = List.filled_by(min(dishes_per_section, count - first), n => dish_text(first + n))
    sections.push(`{"id":` + "{first}" + `,"dishes":[` + dishes.join(",") + "]}")
  }

  json.pretty(`{"sections":[` + sections.join(",") + "]}")
}

fn with_dishes_reversed(view: Str) -> Text {
  var tree = json.parse(view).tree()
  _ = tree.edit_at(["sections"], sections => if edit sections is :list(all) {
    for edit section in all {
      _ = section.edit_at(["dishes"], dishes => if edit dishes is :list(items) { items.reverse() })
    }
  })

  tree.json()
}

// Prints the best time of five runs, and the number that `work` returns.
fn time<E>(title: Str, unit: Str, work: fn() -> Int fails E) fails E {
  var best = 1h, amount = 0
  for _ in 0..5 {
    start = Clock.monotonic()
    amount = work()
    best = min(best, Clock.monotonic() - start)
  }

  milliseconds = (best.float_seconds() * 1000.0).to_fixed(1)
  Console.print("{title.pad_end(32)}{milliseconds.pad_start(8)} ms  {amount.with_commas()} {unit}")
}

type DishCount = Int where it >= 1

fn dish_count() -> DishCount? {
  match Env.args() {
    [] => 100_000
    [argument] => DishCount.of(try argument.to_int())
    else => none
  }
}

fn main() -> u8 {
  count = dish_count() else {
    Log.line("usage: bench [NUMBER_OF_DISHES]")
    return 2
  }

  lens = menu_lens()
  menu = menu_text(count)
  Console.print("{count.with_commas()} dishes, {menu.size.with_commas()} bytes")

  split = lens.forward(menu)
  time("forward", "bytes of view", () => lens.forward(menu).view.size)

  one_edit = split.view.replace_first(`"baht":50`, `"baht":55`)
  for (title, edited) in [
    ("one price", one_edit),
    ("every dish moved", with_dishes_reversed(split.view)),
    ("every price", split.view.replace(`"baht":`, `"baht":1`)),
    ("view laid out anew", json.pretty(one_edit)),
  ] {
    time("backward, {title}", "bytes rebuilt", () => lens.backward(split, edited).rebuilt_size())
  }

  patch = lens.backward(split, one_edit)
  time("apply", "bytes of menu", () => patch.apply(menu).size)

  record = split.side_record()
  time("side_record", "bytes", () => split.side_record().size)
  time("restore", "bytes of menu", () => lens.restore(split.view, record).size)
  0
}
